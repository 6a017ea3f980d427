import server/scenarios { day, move_clock, start }
import ../main
import ./helpers {
  correct, corrections_of, listing, moves, officer, operations, plan, product_standing, refusal_in,
  restart_after_power_loss, shown, staff_settings, standing,
}

with scenarios

// Commit b65c7d4, the last build without corrections, wrote these on 2027-01-08. The journal's
// padding is cut off.
const store_before_corrections = embed "store_before_corrections/"

// Commit 48c0615 wrote these in the same way. It had corrections and embargoes, and was the last
// build that couldn't move a visit to another program.
const store_before_program_moves = embed "store_before_program_moves/"

fn with_store(store: [(Str, [u8])], scene: fn()) {
  paths = store.map(((name, _)) => "data/{name}")
  files = List.filled_by(store.size, i => (paths[i][..], store[i].1))
  scenarios.run(main.main, autostart: false, settings: staff_settings, files: files, () => {
    move_clock(day * -52)
    start([])
    scene()
  })
}

test "data from before corrections and embargoes opens with the same dates, and can use both" {
  with_store(store_before_corrections, () => {
    expect standing("a") == "awaiting_series 2028-04-17" and shown("a", "waiting_for") == "b2"
    expect standing("c") == "exclusive 2208-06-01" and shown("c", "notice_until") == "null"
    expect standing("ancient") == "public 2027-01-08"
    expect product_standing("m") == "held 2208-06-01 by c"
    expect operations().get("/products/m").json_at("products.0.embargo_until") == "null"
    embargoed = `{"id":"n","products":[{"id":"m","version":1}],"embargo_until":"2030-01-01"}`
    expect operations().post("/products", embargoed).status() == 201

    expect moves(correct(officer(), "c", `"extended_until":null`)) == "c 2208-06-01 to 2028-01-08"
    expect moves(correct(operations(), "b2", `"series":null`)) == "a 2028-04-17 to 2028-01-08"
    expect moves(correct(operations(), "b", `"failure":null`)) == ""
    expect moves(correct(operations(), "a", `"delivered_on":"2020-01-01","backdated":true`))
      == "a 2028-01-08 to 2027-01-22"

    restart_after_power_loss()
    expect shown("a", "notice_until") == "2027-01-22"
    expect corrections_of("a").int_at("corrections.size") == 2
    expect product_standing("m") == "held 2028-01-08 by c"
    expect product_standing("n") == "held 2030-01-01 by c"
  })
}

test "a version that's already saved shows its inherited embargo, and older records still read" {
  with_store(store_before_program_moves, () => {
    expect standing("a") == "exclusive 2027-01-22"
      and product_standing("n") == "held 2027-06-01 by a"
    expect operations().get("/products/n").text_at("products.0.inherited_embargo_until")
      == "2027-06-01"
    expect refusal_in(operations().post("/products/n/reprocessing", listing(["a"])))
      == "409 embargo_running"

    plan("blue", 100, [])
    expect correct(officer(), "a", `"program":"blue"`).status() == 200
    restart_after_power_loss()
    expect moves(corrections_of("a"), "corrections.0.moved") == "a 2027-02-07 to 2027-01-22"
    expect moves(corrections_of("a"), "corrections.1.moved") == "a 2027-01-22 to 2027-03-20"
  })
}

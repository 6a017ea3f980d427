import server/scenarios { day, move_clock, power_loss, start }
import ../main
import ./helpers {
  correct, corrections_of, moves, officer, operations, product_standing, shown, staff_settings,
  standing,
}

with scenarios

// The last build without corrections wrote these on 2027-01-08. The journal's padding is cut off.
const first_journal: [u8] = embed "old_store/state.0"
const second_journal: [u8] = embed "old_store/state.1"
const journal_end: [u8] = embed "old_store/state.end"

test "data from before corrections and embargoes opens with the same dates, and can use both" {
  files = [
    ("data/state.0", first_journal),
    ("data/state.1", second_journal),
    ("data/state.end", journal_end),
  ]
  scenarios.run(main.main, autostart: false, settings: staff_settings, files: files, () => {
    move_clock(day * -52)
    start([])
    expect standing("a") == "awaiting_series 2028-04-17" and shown("a", "waiting_for") == "b2"
    expect standing("c") == "exclusive 2208-06-01" and shown("c", "notice_until") == "null"
    expect standing("ancient") == "public 2027-01-08"
    expect product_standing("m") == "held 2208-06-01 by c"
    expect operations().get("/products/m").json_at("products.0.embargo_until") == "null"
    embargoed = `{"id":"n","products":[{"id":"m","version":1}],"embargo_until":"2030-01-01"}`
    expect operations().post("/products", embargoed).status() == 201

    expect moves(correct(officer(), "c", `"extended_until":null`)) == "c 2208-06-01 to 2028-01-08"
    expect moves(correct(operations(), "b2", `"series":null`)) == "a 2028-04-17 to 2028-01-08"
    expect moves(correct(operations(), "b", `"failure":null`)) == ""
    expect moves(correct(operations(), "a", `"delivered_on":"2020-01-01","backdated":true`))
      == "a 2028-01-08 to 2027-01-22"

    power_loss()
    start([])
    expect shown("a", "notice_until") == "2027-01-22"
    expect corrections_of("a").int_at("corrections.size") == 2
    expect product_standing("m") == "held 2028-01-08 by c"
    expect product_standing("n") == "held 2030-01-01 by c"
  })
}

// Writes that are sent again with the same idempotency key.
import server/scenarios { wait }
import ./helpers {
  confirm, correct, corrections_of, deliver, jump_clock, moves, officer, operations, plan,
  product_standing, sign_in_team, standing, waive, with_server,
}

with scenarios

test "whatever fails, a waiver is saved whole or not at all, and a retry gets its answer" {
  with_server(() => {
    plan("red", 10, ["a", "b"])
    for id in ["a", "b"] { deliver(id) }
    red = sign_in_team("red").with_header("idempotency-key", "k")
    reply = simulate(() => waive(red, ["a", "b"]))

    expect standing("a") == standing("b")
    if reply.end is :status(200) { expect standing("a") == "public 2027-03-01" }
    expect waive(red, ["a", "b"]).json_at("observations") == `["a","b"]`
  })
}

test "whatever fails, a correction is saved with its notice and its record, or not at all" {
  with_server(() => {
    plan("red", 365, ["a"])
    deliver("a")
    olga = operations().with_header("idempotency-key", "k")
    fields = `"delivered_on":"2020-01-01","backdated":true`
    reply = simulate(() => correct(olga, "a", fields))

    outcome = "{corrections_of("a").int_at("corrections.size")} {standing("a")}"
    expect outcome is "0 exclusive 2028-02-29" | "1 exclusive 2027-03-15"
    if reply.end is :status(200) { expect outcome == "1 exclusive 2027-03-15" }
    expect moves(correct(olga, "a", fields)) == "a 2028-02-29 to 2027-03-15"
    expect corrections_of("a").int_at("corrections.size") == 1
  })
}

test "a retry gets its first reply although the embargo has ended since" {
  with_server(() => {
    plan("red", 0, ["a"])
    deliver("a")
    olga = operations().with_header("idempotency-key", "k")
    body = `{"id":"m","observations":["a"],"embargo_until":"2027-03-02"}`
    first = olga.post("/products", body)
    expect first.text_at("status") == "held"

    wait(16h)
    expect product_standing("m") == "public 2027-03-02"
    expect olga.post("/products", body).body == first.body
  })
}

test "a write that had to wait can be sent again with its idempotency key" {
  with_server(() => {
    plan("red", 10, ["a"])
    olga = operations().with_header("idempotency-key", "k")
    jump_clock(8)
    expect olga.post("/observations/a/delivery", `{}`).status() == 503
    expect confirm(officer(), "2027-03-09").status() == 200
    expect olga.post("/observations/a/delivery", `{}`).text_at("delivered_on") == "2027-03-09"
  })
}

test "a preview doesn't use up an idempotency key" {
  with_server(() => {
    plan("red", 365, ["a"])
    deliver("a")
    olga = operations().with_header("idempotency-key", "k")
    preview = correct(olga, "a", `"delivered_on":null,"preview":true`)
    expect correct(olga, "a", `"delivered_on":null`).body == preview.body
    expect standing("a") == "no_data null"
  })
}

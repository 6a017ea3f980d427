// Corrections that change which visits a clock waits for.
import server/scenarios
import ./helpers {
  correct, deliver, deliver_on, link, moves, operations, pass_days, plan, refusal_in,
  report_failure, shown, standing, with_red_and_blue, with_server,
}

with scenarios

test "an abandoned visit can be given the repeat that's approved later" {
  with_server(() => {
    plan("red", 365, ["a", "b", "c"])
    expect link("s", ["a", "b"]).status() == 200
    deliver("a")
    expect report_failure("b", repeat: none).status() == 200
    expect standing("a") == "exclusive 2028-02-29"

    pass_days(7)
    record = correct(operations(), "b", `"failure":null`)
    expect record.text_at("field") == "failure" and record.json_at("now") == "null"
    expect record.json_at("was") == `{"abandoned_on":"2027-03-01"}`
    expect moves(record) == "a 2028-02-29 to 2028-06-08"

    expect report_failure("b", repeat: "b2").status() == 200
    deliver("b2")
    for id in ["a", "b2"] { expect standing(id) == "exclusive 2028-03-07" }
  })
}

test "a withdrawn failure's repeat becomes a visit of its own, with its later attempts" {
  with_server(() => {
    plan("red", 365, ["a", "b", "c"])
    deliver("a")
    expect report_failure("a", repeat: "a2").status() == 200
    expect report_failure("a2", repeat: "a3").status() == 200
    expect standing("a") == "awaiting_series 2028-06-08"

    expect correct(operations(), "a", `"failure":null`).json_at("was") == `{"repeated_by":"a2"}`
    expect standing("a") == "exclusive 2028-02-29"
    deliver("a2")
    expect standing("a2") == "awaiting_series 2028-06-08" and shown("a2", "waiting_for") == "a3"
    expect standing("a") == "exclusive 2028-02-29"
  })
}

test "a withdrawn failure's repeat stays in its series when the first visit is unlinked" {
  with_server(() => {
    plan("red", 365, ["a"])
    expect link("s", ["a"]).status() == 200
    for (id, repeat) in [("a", "a2"), ("a2", "a3"), ("a3", "a4")] {
      expect report_failure(id, repeat).status() == 200
    }

    expect correct(operations(), "a2", `"failure":null`).status() == 200
    expect correct(operations(), "a", `"series":null`).status() == 200
    expect operations().get("/series/s").json_at("observations") == `["a3","a4"]`
  })
}

test "correcting public data moves the rest of its series, and an empty series is unknown" {
  with_server(() => {
    plan("red", 365, ["a", "b", "c"])
    expect link("s", ["a", "b"]).status() == 200
    deliver("a")
    expect deliver_on("c", "2025-01-01", backdated: true).text_at("status") == "public"
    expect link("s", ["c"]).status() == 200
    expect standing("a") == "exclusive 2028-02-29"

    expect moves(correct(operations(), "c", `"delivered_on":"2027-02-20"`))
      == "a 2028-02-29 to 2028-05-30"
    record = correct(operations(), "c", `"series":null`)
    expect record.text_at("field") == "series" and record.text_at("was") == "s"
    expect record.json_at("now") == "null" and moves(record) == "a 2028-05-30 to 2028-06-08"
    refusal = correct(operations(), "c", `"delivered_on":null`)
    expect refusal_in(refusal) == "409 already_public"
    expect standing("c") == "public 2027-03-01"

    expect report_failure("b", repeat: "b2").status() == 200
    expect moves(correct(operations(), "b2", `"series":null`)) == "a 2028-06-08 to 2028-02-29"
    expect shown("b", "series") == "null"
    expect moves(correct(operations(), "a", `"series":null`)) == ""
    expect operations().get("/series/s").status() == 404

    plan("blue", 10, ["other"])
    expect link("s", ["other"]).text_at("program") == "blue"
  })
}

test "a mistyped repeat holds its series until it's unlinked too" {
  with_red_and_blue(["v", "w"], () => {
    expect link("s", ["v", "w"]).status() == 200
    deliver("v")
    expect report_failure("w", repeat: "typo").status() == 200
    expect correct(operations(), "w", `"failure":null`).status() == 200
    expect refusal_in(report_failure("w", repeat: "typo")) == "409 id_taken"

    expect report_failure("w", repeat: "w2").status() == 200
    deliver("w2")
    expect standing("v") == "awaiting_series 2028-03-30" and shown("v", "waiting_for") == "typo"
    expect moves(correct(operations(), "typo", `"series":null`))
      == "v 2028-03-30 to 2027-03-31, w2 2028-03-30 to 2027-03-31"
  })
}

import server/scenarios
import ./helpers {
  bad_field_in, deliver, link, operations, pass_days, plan, refusal_in, report_failure, standing,
  with_server,
}

with scenarios

test "a series waits through repeated failures for the attempt that works" {
  with_server(() => {
    plan("red", 10, ["a", "b"])
    expect link("s", ["a", "b"]).status() == 200
    deliver("a")
    expect report_failure("b", repeat: "b2").json_at("failure") == `{"repeated_by":"b2"}`
    expect report_failure("b2", repeat: "b3").status() == 200
    deliver("b2")  // A failed attempt may still have some data.
    pass_days(20)
    expect operations().get("/series/s").json_at("waiting_for") == `["b3"]`

    deliver("b3")
    for id in ["a", "b2", "b3"] { expect standing(id) == "exclusive 2027-03-31" }
    expect standing("b") == "no_data null"
  })
}

test "a lone visit's data waits for its repeats, which don't move the limit" {
  with_server(() => {
    plan("red", 10, ["a"])
    deliver("a")
    pass_days(9)
    expect report_failure("a", repeat: "a2").status() == 200
    pass_days(50)
    expect report_failure("a2", repeat: "a3").status() == 200
    expect standing("a") == "awaiting_series 2027-06-19"
  })
}

test "a series stops waiting on the day that a visit is abandoned" {
  with_server(() => {
    plan("red", 10, ["a", "b"])
    expect link("s", ["a", "b"]).status() == 200
    deliver("a")
    pass_days(20)
    expect report_failure("b", repeat: none).json_at("failure") == `{"abandoned_on":"2027-03-21"}`
    expect standing("a") == "exclusive 2027-03-31"

    // Nothing was waiting for this one, so no clock starts again.
    pass_days(5)
    expect report_failure("a", repeat: none).text_at("release_on") == "2027-03-31"
  })
}

test "a series that was abandoned before its first data came is dated from that delivery" {
  with_server(() => {
    plan("red", 10, ["a"])
    expect link("s", ["a"]).status() == 200
    expect report_failure("a", repeat: none).status() == 200
    pass_days(20)
    deliver("a")
    expect standing("a") == "exclusive 2027-03-31"

    series = operations().get("/series/s")
    expect series.text_at("clock_starts_on") == "2027-03-21"
    expect series.text_at("finished_on") == "2027-03-21"
  })
}

test "data that's found to have failed after its release stays public" {
  with_server(() => {
    plan("red", 10, ["a"])
    deliver("a")
    pass_days(10)
    expect report_failure("a", repeat: "a2").status() == 200
    deliver("a2")
    expect standing("a") == "public 2027-03-11"
    expect standing("a2") == "exclusive 2027-03-21"
  })
}

test "linking one attempt at a visit links them all" {
  with_server(() => {
    plan("red", 10, ["a"])
    expect report_failure("a", repeat: "a2").status() == 200
    expect link("s", ["a2"]).json_at("observations") == `["a","a2"]`
  })
}

test "a visit fails once, and its repeat is a new observation or an explicit null" {
  with_server(() => {
    plan("red", 10, ["a"])
    expect bad_field_in(operations().post("/observations/a/failure", `{}`)) == "repeat"
    expect refusal_in(report_failure("a", repeat: "a")) == "409 id_taken"
    expect report_failure("a", repeat: "a2").status() == 200
    expect refusal_in(report_failure("a", repeat: "a3")) == "409 already_failed"
  })
}

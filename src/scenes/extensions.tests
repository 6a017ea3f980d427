import server/scenarios { day, kill, move_clock, start }
import ./helpers {
  bad_field_in, deliver, extend, link, operations, pass_days, plan, refusal_in, set_terms, standing,
  with_server,
}

with scenarios

test "an extension delays just the chosen observations, even before their delivery" {
  with_server(() => {
    plan("red", 10, ["a", "b", "c"])
    expect link("s", ["a", "b", "c"]).status() == 200
    deliver("a")
    expect extend(["a", "b"], until: "2027-04-01").int_at("observations.size") == 2
    for id in ["b", "c"] { deliver(id) }
    expect standing("a") == "exclusive 2027-04-01"
    expect standing("b") == "exclusive 2027-04-01"
    expect standing("c") == "exclusive 2027-03-11"
  })
}

test "an extension never brings a release forward, and outlasts a shorter period" {
  with_server(() => {
    plan("red", 10, ["a"])
    deliver("a")
    expect bad_field_in(extend(["a"], until: "2027-03-01")) == "until"
    expect extend(["a"], until: "2027-03-05").text_at("observations.0.release_on") == "2027-03-11"
    expect refusal_in(extend(["a"], until: "2027-03-04")) == "409 extended_further"

    // This one is longer than any notice.
    expect set_terms("red", "red", period: 30).status() == 200
    expect extend(["a"], until: "2027-03-20").status() == 200
    expect set_terms("red", "red", period: 0).status() == 200
    expect standing("a") == "exclusive 2027-03-20"
  })
}

test "public data can't be extended, even after the clock is set back" {
  with_server(() => {
    plan("red", 10, ["a", "b"])
    deliver("a")
    pass_days(10)
    expect standing("a") == "public 2027-03-11"

    kill()
    pass_days(-5)
    start([])
    deliver("b")
    refusal = extend(["b", "a"], until: "2027-04-01")
    expect refusal_in(refusal) == "409 already_public" and refusal.text_at("id") == "a"
    expect standing("a") == "public 2027-03-11"
    expect standing("b") == "exclusive 2027-03-21"
  })
}

test "operations staff can't grant an extension" {
  with_server(() => {
    plan("red", 10, ["a"])
    extension = `{"observations":["a"],"until":"2027-04-01"}`
    expect operations().post("/extensions", extension).status() == 403
  })
}

test "data that a refusal has called public stays public" {
  with_server(() => {
    plan("red", 1, ["a"])
    deliver("a")
    move_clock(day)  // The midnight job hasn't noticed yet.
    expect refusal_in(extend(["a"], until: "2027-04-01")) == "409 already_public"

    pass_days(-1)
    expect extend(["a"], until: "2027-04-01").status() == 409
    expect standing("a") == "public 2027-03-02"
  })
}

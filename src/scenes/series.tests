import server/scenarios
import ./helpers {
  deliver, deliver_on, link, operations, pass_days, plan, refusal_in, standing, with_server,
}

with scenarios

test "a series' clocks start together, at its last delivery" {
  with_server(() => {
    plan("red", 10, ["a", "b"])
    expect link("s", ["a", "b"]).json_at("limit_on") == "null"
    deliver("a")
    pass_days(30)
    expect standing("a") == "awaiting_series 2027-06-19"
    expect operations().get("/series/s").json_at("waiting_for") == `["b"]`

    deliver("b")
    expect standing("a") == "exclusive 2027-04-10"
    expect standing("b") == "exclusive 2027-04-10"
    expect operations().get("/series/s").text_at("finished_on") == "2027-03-31"
  })
}

test "an unfinished series starts at its limit, and later data gets a whole period" {
  with_server(() => {
    plan("red", 10, ["a", "late", "never"])
    expect link("s", ["a", "late", "never"]).status() == 200
    deliver("a")
    pass_days(99)
    expect standing("a") == "awaiting_series 2027-06-19"
    pass_days(1)
    expect standing("a") == "exclusive 2027-06-19"

    pass_days(5)
    deliver("late")
    pass_days(5)
    expect standing("a") == "public 2027-06-19"
    expect standing("late") == "exclusive 2027-06-24"
    expect standing("never") == "no_data null"
  })
}

test "deliveries count by their dates, and not the order they're recorded in" {
  with_server(() => {
    plan("red", 30, ["a", "b"])
    expect link("s", ["a", "b"]).status() == 200
    expect deliver_on("a", "2027-02-20").status() == 200
    expect deliver_on("b", "2027-02-10").text_at("clock_starts_on") == "2027-02-20"
    expect operations().get("/series/s").text_at("limit_on") == "2027-05-21"
  })
}

test "linking stops a running clock, and leaves public data public" {
  with_server(() => {
    plan("red", 10, ["old", "new", "planned"])
    deliver("old")
    pass_days(10)
    deliver("new")
    expect link("s", ["old", "new", "planned"]).status() == 200
    expect standing("old") == "public 2027-03-11"
    expect standing("new") == "awaiting_series 2027-06-19"
  })
}

test "an observation joins one series, in its own program, and a refusal links nothing" {
  with_server(() => {
    plan("red", 10, ["a", "b"])
    plan("blue", 10, ["x"])
    expect link("s", ["a", "a"]).status() == 200
    expect refusal_in(link("t", ["b", "a"])) == "409 already_linked"
    expect refusal_in(link("s", ["b", "x"])) == "409 other_program"
    expect link("t", []).status() == 400
    expect operations().get("/series/s").json_at("observations") == `["a"]`
    expect operations().get("/series/t").status() == 404
  })
}

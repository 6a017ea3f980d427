// How the service's date follows a clock that it trusts.
import server/scenarios { day, hour, move_clock, wait }
import ./helpers {
  deliver, extend, pass_days, plan, refusal_in, restart, standing, today, with_server,
}

with scenarios

test "the date changes at midnight UTC" {
  with_server(() => {
    wait(hour * 14 + 59m, jumps: 5)
    expect today() == "2027-03-01"
    wait(63s)
    expect today() == "2027-03-02"
  })
}

test "the date catches up after a stop" {
  with_server(() => {
    restart(days_later: 3)
    expect today() == "2027-03-04"
  })
}

test "the date waits for a clock that was set back" {
  with_server(() => {
    pass_days(5)
    pass_days(-3)
    restart()
    expect today() == "2027-03-06"
    pass_days(4)
    expect today() == "2027-03-07"
  })
}

test "a write goes by the new day, even before the midnight job has run" {
  with_server(() => {
    plan("red", 1, ["a", "b"])
    deliver("a")
    move_clock(day)
    expect today() == "2027-03-01"
    expect refusal_in(extend(["a"], until: "2027-04-01")) == "409 already_public"
    deliver("b")
    expect standing("b") == "exclusive 2027-03-03"
  })
}

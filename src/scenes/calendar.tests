import server/scenarios {
  DiskFault, becomes_true, day, hour, move_clock, program_is_running, set_disk_fault, wait,
}
import ./helpers {
  clear_disk, deliver, extend, fill_disk, pass_days, plan, refusal_in, restart, sign_in_team,
  standing, today, waive, with_server,
}

with scenarios

test "the date changes at midnight UTC" {
  with_server(() => {
    wait(hour * 14 + 59m, jumps: 5)
    expect today() == "2027-03-01"
    wait(63s)
    expect today() == "2027-03-02"
  })
}

test "the date catches up after a stop" {
  with_server(() => {
    restart(days_later: 3)
    expect today() == "2027-03-04"
  })
}

test "the date waits for a clock that was set back" {
  with_server(() => {
    pass_days(5)
    pass_days(-3)
    restart()
    expect today() == "2027-03-06"
    pass_days(4)
    expect today() == "2027-03-07"
  })
}

test "a write goes by the new day, even before the midnight job has run" {
  with_server(() => {
    plan("red", 1, ["a", "b"])
    deliver("a")
    move_clock(day)
    expect today() == "2027-03-01"
    expect refusal_in(extend(["a"], until: "2027-04-01")) == "409 already_public"
    deliver("b")
    expect standing("b") == "exclusive 2027-03-03"
  })
}

test "a full disk refuses writes, but doesn't hold up a release" {
  with_server(() => {
    plan("red", 1, ["a"])
    deliver("a")
    red = sign_in_team("red")
    fill_disk()
    expect waive(red, ["a"]).status() == 507
    pass_days(1)
    expect standing("a") == "public 2027-03-02"
  })
}

test "a release waits while the date can't be saved at all, and follows when it can" {
  with_server(() => {
    plan("red", 1, ["a"])
    deliver("a")
    (fault, status) = each((DiskFault.full, 507), (DiskFault.error, 503))
    set_disk_fault(fault)
    pass_days(1)
    expect standing("a") == "exclusive 2027-03-02"
    expect extend(["a"], until: "2027-04-01").status() == status
    set_disk_fault(:ok)
    expect becomes_true(1m, () => standing("a") == "public 2027-03-02")
  })
}

test "the server starts on a full disk, and a release follows when there's room" {
  with_server(() => {
    plan("red", 1, ["a"])
    deliver("a")
    has_reserve = each(false, true)
    if has_reserve { fill_disk() } else { set_disk_fault(:full) }
    restart(days_later: 1)
    expect program_is_running()

    // Whether a starting store can use its reserve to save the day depends on its journal's size.
    if has_reserve and today() == "2027-03-02" {
      expect standing("a") == "public 2027-03-02"
    } else {
      expect standing("a") == "exclusive 2027-03-02"
    }

    if has_reserve { clear_disk() } else { set_disk_fault(:ok) }
    expect becomes_true(2m, () => standing("a") == "public 2027-03-02")
  })
}

// A disk that's full or failing, alone and together with stops and a clock that jumps.
import random
import server/scenarios {
  DiskFault, becomes_true, checkpoint, day, kill, main_host, move_clock, power_loss,
  program_is_running, served_routes, set_disk_fault, start, wait,
}
import ./comparisons { date }
import ./helpers {
  before_first_start, confirm, correct, dates, dates_in, deliver, deliver_on, extend, jump_clock,
  link, officer, operations, pass_days, plan, refusal_in, restart, set_terms, sign_in_team,
  standing, today, try_observe, waive, with_red_and_blue, with_server,
}

with scenarios

// Without the store's reserve, nothing at all can be written.
fn fill_disk(has_reserve: Bool = true) {
  if has_reserve {
    main_host().edit_disk(disk => disk.free_bytes = 0)
  } else {
    set_disk_fault(:full, optional: true)
  }
}

fn clear_disk() {
  main_host().edit_disk(disk => disk.free_bytes = 1 << 40)
  set_disk_fault(:ok)
}

test "a full disk refuses writes, but doesn't hold up a release" {
  with_server(() => {
    plan("red", 1, ["a"])
    deliver("a")
    red = sign_in_team("red")
    fill_disk()
    expect waive(red, ["a"]).status() == 507
    pass_days(1)
    expect standing("a") == "public 2027-03-02"
  })
}

test "a full disk, which doesn't stop a release, doesn't stop an extension either" {
  with_server(() => {
    plan("red", 1, ["a", "b"])
    for id in ["a", "b"] { deliver(id) }
    fill_disk()
    expect extend(["a"], until: "2027-04-01").status() == 200
    pass_days(1)
    expect standing("a") == "exclusive 2027-04-01"
    expect standing("b") == "public 2027-03-02"
  })
}

test "a jump can be confirmed on a full disk" {
  with_server(() => {
    fill_disk()
    jump_clock(20)
    expect dates_in(confirm(officer(), "2027-03-21")) == "2027-03-21 null"
  })
}

test "every route of the policy officer's works on a full disk, and the other writes wait" {
  with_server(() => {
    plan("red", 1, ["a", "extended"])
    deliver("a")
    expect extend(["extended"], until: "2027-04-01").status() == 200
    red = sign_in_team("red")
    fill_disk()
    expect try_observe("red", "b").status() == 507 and waive(red, ["a"]).status() == 507
    expect correct(operations(), "a", `"delivered_on":null`).status() == 507
    expect correct(operations(), "a", `"delivered_on":null,"preview":true`).status() == 200

    for (method, pattern) in served_routes() {
      match "{method} {pattern}" {
        "POST /extensions" => expect extend(["a"], until: "2027-04-01").status() == 200
        "POST /observations/:id/corrections" =>
          expect correct(officer(), "extended", `"extended_until":null`).status() == 200
        "PUT /programs/:id" => expect set_terms("red", "red", period: 10).status() == 200
        "POST /teams/:id/key" => expect officer().post("/teams/red/key", "").status() == 201
        "POST /today" => expect confirm(officer(), "2027-03-01").status() == 200
        // A new write of the officer's fails here, until it has a case above.
        else => if method != "GET" {
          expect officer().call(method, pattern.replace(":id", "a"), "").status() == 403
        }
      }
    }

    pass_days(1)
    expect standing("a") == "exclusive 2027-04-01"
    expect red.get("/today").status() == 401
  })
}

test "a release waits while the date can't be saved at all, and follows when it can" {
  with_server(() => {
    plan("red", 1, ["a"])
    deliver("a")
    (fault, status) = each((DiskFault.full, 507), (DiskFault.error, 503))
    set_disk_fault(fault)
    pass_days(1)
    expect standing("a") == "exclusive 2027-03-02"
    expect extend(["a"], until: "2027-04-01").status() == status
    set_disk_fault(:ok)
    expect becomes_true(1m, () => standing("a") == "public 2027-03-02")
  })
}

test "after 8 days on which nothing can be written, the date has to be confirmed" {
  with_red_and_blue(["a"], () => {
    expect deliver_on("a", "2027-02-04").text_at("release_on") == "2027-03-06"
    set_disk_fault(:full)
    for _ in 0..8 { pass_days(1) }
    set_disk_fault(:ok)
    wait(1m)

    expect dates() == "2027-03-01 2027-03-09" and standing("a") == "exclusive 2027-03-06"
    expect refusal_in(try_observe("red", "b")) == "503 date_unconfirmed"
    expect confirm(officer(), "2027-03-09").status() == 200
    expect standing("a") == "public 2027-03-06"
  })
}

test "the server starts though nothing can be written, and a release waits until it can" {
  with_server(() => {
    plan("red", 1, ["a"])
    deliver("a")
    set_disk_fault(:full)
    restart(days_later: 1)
    expect program_is_running() and standing("a") == "exclusive 2027-03-02"

    set_disk_fault(:ok)
    expect becomes_true(2m, () => standing("a") == "public 2027-03-02")
  })
}

test "the server starts on a full disk, and a release follows when there's room" {
  with_server(() => {
    plan("red", 1, ["a"])
    deliver("a")

    // Whether a starting store can use its reserve to save the day depends on its journal's size.
    // It can with about 1 to 100 more observations, so the run with 20 has to.
    extra = each(0, 20, 200)
    for i in 0..extra { expect try_observe("red", "v{i}").status() == 201 }
    fill_disk()
    restart(days_later: 1)
    expect program_is_running()
    if extra == 20 or today() == "2027-03-02" {
      expect standing("a") == "public 2027-03-02"
    } else {
      expect standing("a") == "exclusive 2027-03-02"
    }

    clear_disk()
    expect becomes_true(2m, () => standing("a") == "public 2027-03-02")
  })
}

// The midnight job has no missed run to make up for yet, so it wouldn't set the date.
test "a disk that fails during the very first start doesn't leave the server without a date" {
  before_first_start(() => {
    since = checkpoint()
    set_disk_fault(:error_after(each(0..20)), optional: true)
    start([])
    set_disk_fault(:ok)

    // It can't go on if it couldn't even create its store.
    if not program_is_running() {
      expect since.exit_codes() == [1] and not since.was_logged("releases are waiting")
      start([])
    }

    expect becomes_true(2m, () => today() == "2027-03-01")
  })
}

test "whatever happens to its machine, the server answers, and its date catches up when it can" {
  set_time_limit(5m)
  var rng = random.new(each(0..40))

  // The reserve usually saves the day, so it's the runs without one that fall over 7 days behind.
  (has_reserve, longest_step) = each((true, 3), (false, 7))
  with_server(() => {
    var clock = 0, latest = 0, shown = today()
    for _ in 0..10 {
      (is_full, is_stopped) = (rng.below(2) == 0, rng.below(2) == 0)
      if is_full { fill_disk(has_reserve) } else { clear_disk() }
      if is_stopped {
        if rng.below(2) == 0 { kill() } else { power_loss() }
      }

      days = rng.below(longest_step + 2) - 1
      move_clock(day * days)
      clock += days
      latest = max(latest, clock)
      if is_stopped { start([]) } else { wait(3s) }

      expect program_is_running()

      // A disk that couldn't be written for over 7 days leaves a jump to confirm.
      if date(clock - 7) > shown {
        expect dates() == "{shown} {date(clock)}"
        if not is_full {
          expect becomes_true(2m, () => confirm(officer(), date(clock)).status() == 200)
        }
      }

      if not is_full { expect becomes_true(2m, () => today() >= date(clock)) }
      earlier = replace(edit shown, today())
      expect earlier <= shown <= date(latest)
    }
  })
}

test "terms and links that change nothing need no room on the disk" {
  with_red_and_blue(["a"], () => {
    expect link("s", ["a"]).status() == 200
    fill_disk(has_reserve: false)
    expect set_terms("red", "red", period: 30, limit: 365).status() == 200
    expect link("s", ["a"]).status() == 200
    expect set_terms("red", "red", period: 31, limit: 365).status() == 507
  })
}

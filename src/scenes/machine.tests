// Mixes the things that can happen to the server's machine: stops, a full disk and a clock that
// jumps either way.
import random
import server/scenarios {
  becomes_true, checkpoint, day, kill, move_clock, power_loss, program_is_running, served_routes,
  set_disk_fault, start, wait,
}
import ./comparisons { date }
import ./helpers {
  before_first_start, clear_disk, confirm, correct, dates, deliver, extend, fill_disk, officer,
  operations, pass_days, plan, set_terms, sign_in_team, standing, today, try_deliver, try_observe,
  waive, with_server,
}

with scenarios

test "whatever happens to its machine, the server answers, and its date catches up when it can" {
  set_time_limit(5m)
  var rng = random.new(each(0..40))
  with_server(() => {
    var clock = 0, latest = 0, shown = today()
    for _ in 0..10 {
      (is_full, is_stopped) = (rng.below(2) == 0, rng.below(2) == 0)
      if is_full { fill_disk() } else { clear_disk() }
      if is_stopped {
        if rng.below(2) == 0 { kill() } else { power_loss() }
      }

      days = rng.below(5) - 1
      move_clock(day * days)
      clock += days
      latest = max(latest, clock)
      if is_stopped { start([]) } else { wait(3s) }

      expect program_is_running()

      // A disk that couldn't be written for over 7 days leaves a jump to confirm.
      if date(clock - 7) > shown {
        expect dates() == "{shown} {date(clock)}"
        if not is_full {
          expect becomes_true(2m, () => confirm(officer(), date(clock)).status() == 200)
        }
      }

      if not is_full { expect becomes_true(2m, () => today() >= date(clock)) }
      earlier = replace(edit shown, today())
      expect earlier <= shown <= date(latest)
    }
  })
}

test "however the clock jumps, the date follows it by up to 7 days, and further once confirmed" {
  set_time_limit(5m)
  var rng = random.new(each(0..40))
  leads = [-400, -8, -7, -1, 0, 1, 2, 7, 8, 9, 400]
  with_server(() => {
    visits = List.filled_by(12, i => "v{i}")
    plan("red", 10, visits)
    var clock = 0, saved = 0
    for visit in visits {
      is_stopped = rng.below(3) == 0
      if is_stopped { power_loss() }

      earlier = replace(edit clock, saved + leads[rng.below(leads.size)])
      move_clock(day * (clock - earlier))
      if is_stopped { start([]) } else { wait(3s) }

      is_trusted = (clock - saved).abs() <= 7
      if is_trusted { saved = max(saved, clock) }
      expect today() == date(saved)

      // The officer's other changes confirm nothing.
      expect officer().post("/teams/red/key", "").status() == 201
      expect dates() == "{date(saved)} {if is_trusted { "null" } else { date(clock) }}"

      delivery = try_deliver(visit)
      expect delivery.status() == if is_trusted { 200 } else { 503 }
      if is_trusted { expect delivery.text_at("delivered_on") == date(saved) }

      if rng.below(2) == 0 {
        named = clock + rng.below(3) - 1
        is_confirmed = named == clock and saved - clock <= 7
        expect confirm(officer(), date(named)).status() == if is_confirmed { 200 } else { 409 }
        if is_confirmed { saved = max(saved, clock) }
        expect today() == date(saved)
      }
    }
  })
}

// The midnight job has no missed run to make up for yet, so it wouldn't set the date.
test "a disk that fails during the very first start doesn't leave the server without a date" {
  before_first_start(() => {
    since = checkpoint()
    set_disk_fault(:error_after(each(0..20)), optional: true)
    start([])
    set_disk_fault(:ok)

    // It can't go on if it couldn't even create its store.
    if not program_is_running() {
      expect since.exit_codes() == [1] and not since.was_logged("releases are waiting")
      start([])
    }

    expect becomes_true(2m, () => today() == "2027-03-01")
  })
}

test "every route of the policy officer's works on a full disk, and the other writes wait" {
  with_server(() => {
    plan("red", 1, ["a", "extended"])
    deliver("a")
    expect extend(["extended"], until: "2027-04-01").status() == 200
    red = sign_in_team("red")
    fill_disk()
    expect try_observe("red", "b").status() == 507 and waive(red, ["a"]).status() == 507
    expect correct(operations(), "a", `"delivered_on":null`).status() == 507
    expect correct(operations(), "a", `"delivered_on":null,"preview":true`).status() == 200

    for (method, pattern) in served_routes() {
      match "{method} {pattern}" {
        "POST /extensions" => expect extend(["a"], until: "2027-04-01").status() == 200
        "POST /observations/:id/corrections" =>
          expect correct(officer(), "extended", `"extended_until":null`).status() == 200
        "PUT /programs/:id" => expect set_terms("red", "red", period: 10).status() == 200
        "POST /teams/:id/key" => expect officer().post("/teams/red/key", "").status() == 201
        "POST /today" => expect confirm(officer(), "2027-03-01").status() == 200
        // A new write of the officer's fails here, until it has a case above.
        else => if method != "GET" {
          expect officer().call(method, pattern.replace(":id", "a"), "").status() == 403
        }
      }
    }

    pass_days(1)
    expect standing("a") == "exclusive 2027-04-01"
    expect red.get("/today").status() == 401
  })
}

// A clock that's far from the service's date, and confirming it.
import random
import server/scenarios { anonymous, day, hour, move_clock, power_loss, served_routes, start, wait }
import ./comparisons { date }
import ./helpers {
  before_first_start, combine, confirm, correct, dates, dates_in, deliver, extend, jump_clock,
  listing, officer, operations, plan, product_standing, refusal_in, restart, set_terms, shown,
  sign_in_team, standing, today, try_deliver, waive, with_red_and_blue, with_server,
}

with scenarios

test "a clock that's two years ahead for a while releases nothing" {
  with_server(() => {
    plan("red", 365, ["a", "b"])
    deliver("a")
    expect combine("m", ["a"]).status() == 201
    red = sign_in_team("red")

    jump_clock(731)
    for is_restarted in [false, true] {
      if is_restarted { restart() }
      expect standing("a") == "exclusive 2028-02-29"
      expect product_standing("m") == "held 2028-02-29 by a"
      expect dates() == "2027-03-01 2029-03-01"
      for refusal in [try_deliver("b"), waive(red, ["a"])] {
        expect refusal_in(refusal) == "503 date_unconfirmed"
      }

      expect anonymous().get("/healthz").status() == 200
    }

    move_clock(day * -730)
    expect try_deliver("b").text_at("delivered_on") == "2027-03-02"
    expect dates() == "2027-03-02 null"
    expect standing("a") == "exclusive 2028-02-29"
  })
}

test "the date catches up after a stop of 7 days, but not of 8" {
  with_server(() => {
    restart(days_later: 7)
    expect dates() == "2027-03-08 null"
    restart(days_later: 8)
    expect dates() == "2027-03-08 2027-03-16"
  })
}

test "after a long stop, the policy officer can extend data, and then confirm the clock's date" {
  with_server(() => {
    plan("red", 10, ["a", "b"])
    for id in ["a", "b"] { deliver(id) }
    red = sign_in_team("red")
    restart(days_later: 20)
    for id in ["a", "b"] { expect standing(id) == "exclusive 2027-03-11" }
    expect extend(["b"], until: "2027-04-01").status() == 200

    for client in [operations(), red] { expect confirm(client, "2027-03-21").status() == 403 }
    for date in ["2027-03-01", "2027-03-20", "2027-03-22"] {
      refusal = confirm(officer(), date)
      expect refusal_in(refusal) == "409 wrong_date"
    }

    expect dates() == "2027-03-01 2027-03-21"
    expect dates_in(confirm(officer(), "2027-03-21")) == "2027-03-21 null"
    for is_restarted in [false, true] {
      if is_restarted { restart() }
      expect standing("a") == "public 2027-03-11"
      expect standing("b") == "exclusive 2027-04-01"
    }

    again = confirm(officer(), "2027-03-21")
    expect again.status() == 200 and dates_in(again) == "2027-03-21 null"
  })
}

test "days pass as usual after a confirmation, which doesn't cover the next jump" {
  with_server(() => {
    jump_clock(20)
    expect confirm(officer(), "2027-03-21").status() == 200
    wait(hour * 15, jumps: 5)
    expect dates() == "2027-03-22 null"
    jump_clock(71)
    expect dates() == "2027-03-22 2027-06-01"
  })
}

test "once the clock is put right, the date goes on with no write or restart" {
  with_server(() => {
    jump_clock(731)
    if each(false, true) { restart() }
    jump_clock(-730)
    expect dates() == "2027-03-02 null"
    wait(hour * 15, jumps: 5)
    expect dates() == "2027-03-03 null"
  })
}

test "a clock that's over 7 days behind holds up writes until it's put right" {
  with_red_and_blue(["a", "b"], () => {
    red = sign_in_team("red")
    jump_clock(-7)
    expect dates() == "2027-03-01 null"
    deliver("a")
    expect shown("a", "delivered_on") == "2027-03-01"

    jump_clock(-1)
    expect dates() == "2027-03-01 2027-02-21"
    restart()
    expect dates() == "2027-03-01 2027-02-21"
    expect extend(["a"], until: "2027-05-01").status() == 200
    refusals = [
      try_deliver("b"),
      waive(red, ["a"]),
      correct(officer(), "a", `"extended_until":null`),
    ]

    for refusal in refusals {
      expect refusal_in(refusal) == "503 date_unconfirmed" and refusal.contains("7 days behind")
    }

    for date in ["2027-03-01", "2027-02-21"] {
      refusal = confirm(officer(), date)
      expect refusal_in(refusal) == "409 wrong_date" and refusal.contains("7 days behind")
    }

    jump_clock(9)
    expect dates() == "2027-03-02 null"
    deliver("b")
    expect shown("b", "delivered_on") == "2027-03-02"
  })
}

test "a store that first started under a fast clock gives a warning once that's put right" {
  before_first_start(() => {
    move_clock(day * 731)
    start([])
    expect dates() == "2029-03-01 null"
    restart(days_later: -731)
    expect dates() == "2029-03-01 2027-03-01"
  })
}

// A body that the route would accept, or none if the route is the policy officer's.
fn sample_body(pattern: Str) -> Text? {
  match pattern {
    "/observations" => `{"id":"b","program":"red"}`
    "/observations/:id/corrections" => `{"reason":"typo","delivered_on":null}`
    "/observations/:id/delivery" => `{"on":"2027-03-09"}`
    "/observations/:id/failure" => `{"repeat":null}`
    "/observations/:id/reprocessing" => ""
    "/products" => `{"id":"m","observations":["a"]}`
    "/products/:id/reprocessing" | "/series/:id/observations" | "/waivers" => listing(["a"])
    else => none
  }
}

test "an unconfirmed date holds up operations' and teams' writes, but not terms or extensions" {
  with_server(() => {
    plan("red", 10, ["a"])
    jump_clock(each(8, -8))
    red = sign_in_team("red")
    for (method, pattern) in served_routes() {
      if method == "GET" { continue }

      (path, body) = (pattern.replace(":id", "a"), sample_body(pattern))
      statuses = [operations(), red].map(client => client.call(method, path, body else "").status())

      // A new write for operations or teams fails here, until it has a sample.
      expect statuses.max() == if body is none { 403 } else { 503 }
    }

    expect operations().post("/observations", `{"id":"b"}`).status() == 400
    expect waive(red, []).status() == 400
    expect set_terms("red", "red", period: 20).status() == 200
    expect extend(["a"], until: "2027-03-02").status() == 200
  })
}

test "however the clock jumps, the date follows it by up to 7 days, and further once confirmed" {
  set_time_limit(5m)
  var rng = random.new(each(0..40))
  leads = [-400, -8, -7, -1, 0, 1, 2, 7, 8, 9, 400]
  with_server(() => {
    visits = List.filled_by(12, i => "v{i}")
    plan("red", 10, visits)
    var clock = 0, saved = 0
    for visit in visits {
      is_stopped = rng.below(3) == 0
      if is_stopped { power_loss() }

      earlier = replace(edit clock, saved + leads[rng.below(leads.size)])
      move_clock(day * (clock - earlier))
      if is_stopped { start([]) } else { wait(3s) }

      is_trusted = (clock - saved).abs() <= 7
      if is_trusted { saved = max(saved, clock) }
      expect today() == date(saved)

      // The officer's other changes confirm nothing.
      expect officer().post("/teams/red/key", "").status() == 201
      expect dates() == "{date(saved)} {if is_trusted { "null" } else { date(clock) }}"

      delivery = try_deliver(visit)
      expect delivery.status() == if is_trusted { 200 } else { 503 }
      if is_trusted { expect delivery.text_at("delivered_on") == date(saved) }

      if rng.below(2) == 0 {
        named = clock + rng.below(3) - 1
        is_confirmed = named == clock and saved - clock <= 7
        expect confirm(officer(), date(named)).status() == if is_confirmed { 200 } else { 409 }
        if is_confirmed { saved = max(saved, clock) }
        expect today() == date(saved)
      }
    }
  })
}

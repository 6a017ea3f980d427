import server/scenarios { anonymous, day, hour, kill, move_clock, start, wait }
import ./helpers {
  combine, confirm, dates, dates_in, deliver, extend, jump_clock, officer, operations, plan,
  product_standing, sign_in_team, standing, waive, with_server,
}

with scenarios

fn restart(days_later: Int = 0) {
  kill()
  move_clock(day * days_later)
  start([])
}

test "a clock that's two years ahead for a while releases nothing" {
  with_server(() => {
    plan("red", 365, ["a", "b"])
    deliver("a")
    expect combine("m", ["a"]).status() == 201
    red = sign_in_team("red")

    jump_clock(731)
    for is_restarted in [false, true] {
      if is_restarted { restart() }
      expect standing("a") == "exclusive 2028-02-29"
      expect product_standing("m") == "held 2028-02-29 by a"
      expect dates() == "2027-03-01 2029-03-01"
      for refusal in [operations().post("/observations/b/delivery", `{}`), waive(red, ["a"])] {
        expect refusal.status() == 503 and refusal.text_at("error") == "date_unconfirmed"
      }

      expect anonymous().get("/healthz").status() == 200
    }

    move_clock(day * -730)
    expect operations().post("/observations/b/delivery", `{}`).text_at("delivered_on")
      == "2027-03-02"
    expect dates() == "2027-03-02 null"
    expect standing("a") == "exclusive 2028-02-29"
  })
}

test "the date catches up after a stop of 7 days, but not of 8" {
  with_server(() => {
    restart(days_later: 7)
    expect dates() == "2027-03-08 null"
    restart(days_later: 8)
    expect dates() == "2027-03-08 2027-03-16"
  })
}

test "after a long stop, the policy officer can extend data, and then confirm the clock's date" {
  with_server(() => {
    plan("red", 10, ["a", "b"])
    for id in ["a", "b"] { deliver(id) }
    red = sign_in_team("red")
    restart(days_later: 20)
    for id in ["a", "b"] { expect standing(id) == "exclusive 2027-03-11" }
    expect extend(["b"], until: "2027-04-01").status() == 200

    for client in [operations(), red] { expect confirm(client, "2027-03-21").status() == 403 }
    for date in ["2027-03-01", "2027-03-20", "2027-03-22"] {
      refusal = confirm(officer(), date)
      expect refusal.status() == 409 and refusal.text_at("error") == "wrong_date"
    }

    expect dates() == "2027-03-01 2027-03-21"
    expect dates_in(confirm(officer(), "2027-03-21")) == "2027-03-21 null"
    for is_restarted in [false, true] {
      if is_restarted { restart() }
      expect standing("a") == "public 2027-03-11"
      expect standing("b") == "exclusive 2027-04-01"
    }

    again = confirm(officer(), "2027-03-21")
    expect again.status() == 200 and dates_in(again) == "2027-03-21 null"
  })
}

test "days pass as usual after a confirmation, which doesn't cover the next jump" {
  with_server(() => {
    jump_clock(20)
    expect confirm(officer(), "2027-03-21").status() == 200
    wait(hour * 15, jumps: 5)
    expect dates() == "2027-03-22 null"
    jump_clock(71)
    expect dates() == "2027-03-22 2027-06-01"
  })
}

test "once the clock is put right, the date goes on with no write or restart" {
  with_server(() => {
    jump_clock(731)
    if each(false, true) { restart() }
    jump_clock(-730)
    expect dates() == "2027-03-02 null"
    wait(hour * 15, jumps: 5)
    expect dates() == "2027-03-03 null"
  })
}

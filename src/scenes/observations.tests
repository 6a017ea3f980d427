import server/scenarios
import ./helpers {
  deliver, deliver_on, officer, pass_days, plan, refusal_in, restart_after_power_loss, set_terms,
  standing, try_observe, with_server,
}

with scenarios

test "the clock starts at delivery, and the data is public once the period has passed" {
  with_server(() => {
    plan("red", 10, ["a"])
    pass_days(2)
    expect standing("a") == "no_data null"

    deliver("a")
    restart_after_power_loss()
    pass_days(9)
    expect standing("a") == "exclusive 2027-03-13"
    pass_days(1)
    expect standing("a") == "public 2027-03-13"
  })
}

test "a delivery can be recorded late, but not early or twice" {
  with_server(() => {
    plan("red", 10, ["a", "old"])
    expect deliver_on("a", "2027-03-02").status() == 400
    expect deliver_on("a", "2027-02-30").status() == 400
    expect deliver_on("a", "2027-02-27").text_at("release_on") == "2027-03-09"
    expect refusal_in(deliver_on("a", "2027-03-01")) == "409 already_delivered"

    expect deliver_on("old", "1999-01-01", backdated: true).status() == 200
    expect standing("old") == "public 2027-03-01"
  })
}

test "a new period applies to everything that isn't public yet" {
  with_server(() => {
    plan("red", 0, ["a", "b"])
    deliver("a")
    expect set_terms("red", "red", period: 10).status() == 200
    deliver("b")
    expect set_terms("red", "red", period: 20).status() == 200
    expect standing("a") == "public 2027-03-01"
    expect standing("b") == "exclusive 2027-03-21"

    pass_days(7)
    expect set_terms("red", "red", period: 5).status() == 200
    expect standing("b") == "exclusive 2027-03-21"
  })
}

test "operations staff record an observation once, in a known program" {
  with_server(() => {
    plan("red", 10, ["a"])
    expect officer().post("/observations", `{"id":"b","program":"red"}`).status() == 403
    expect refusal_in(try_observe("red", "a")) == "409 id_taken"
    expect try_observe("blue", "b").body
      == `{"error":"not_found","message":"blue isn't a known program","id":"blue"}`
  })
}

import server/scenarios
import ./helpers {
  bad_field_in, deliver, deliver_on, link, operations, plan, refusal_in, standing, with_server,
}

with scenarios

test "a delivery that's over 30 days old has to say that it's backdated" {
  with_server(() => {
    plan("red", 365, ["a", "b"])
    expect deliver_on("a", "2027-01-30").text_at("release_on") == "2028-01-30"

    refusal = deliver_on("b", "2027-01-29", backdated: each(none, some(false)))
    expect refusal_in(refusal) == "409 old_delivery" and refusal.text_at("id") == "b"
    expect standing("b") == "no_data null"
    expect deliver_on("b", "2027-01-29", backdated: true).text_at("release_on") == "2028-01-29"
  })
}

test "a mistyped delivery takes no time from the rest of its series" {
  with_server(() => {
    plan("red", 365, ["a", "b"])
    expect link("s", ["a", "b"]).status() == 200
    deliver("a")
    expect standing("a") == "awaiting_series 2028-06-08"

    for date in ["0027-03-01", "1969-12-31", "2027-03-02"] {
      for backdated in [none, some(false), some(true)] {
        refusal = deliver_on("b", date, backdated)
        expect bad_field_in(refusal) == "on"
      }
    }

    expect refusal_in(deliver_on("b", "2026-02-28")) == "409 old_delivery"
    expect standing("a") == "awaiting_series 2028-06-08"
  })
}

test "old records can be loaded as backdated, from 1970 on" {
  with_server(() => {
    plan("red", 365, ["a"])
    expect deliver_on("a", each("2026-02-28", "1970-01-01"), backdated: true).status() == 200
    expect standing("a") == "public 2027-03-01"
  })
}

test "an unknown or delivered observation is refused as that, however old the date" {
  with_server(() => {
    plan("red", 365, ["a"])
    expect deliver_on("a", "2026-02-28", backdated: true).status() == 200
    for date in ["2026-02-28", "0027-03-01"] {
      expect refusal_in(deliver_on("a", date)) == "409 already_delivered"
      expect deliver_on("typo", date).status() == 404
    }
  })
}

test "backdated is a boolean, and makes no difference to a recent date" {
  with_server(() => {
    plan("red", 365, ["a"])
    path = "/observations/a/delivery"
    expect bad_field_in(operations().post(path, `{"backdated":"true"}`)) == "backdated"
    expect operations().post(path, `{"backdated":true}`).status() == 200
    expect standing("a") == "exclusive 2028-02-29"
  })
}

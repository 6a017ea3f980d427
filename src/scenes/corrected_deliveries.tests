import server/scenarios
import ./helpers {
  bad_field_in, correct, deliver, deliver_on, link, moves, operations, pass_days, plan, refusal_in,
  set_terms, shown, standing, with_server,
}

with scenarios

test "a delivery's new date is checked like the first, and releases nothing for 14 days" {
  with_server(() => {
    plan("red", 365, ["a", "b", "c"])
    deliver("a")
    expect correct(operations(), "a", `"delivered_on":"2027-02-20"`).status() == 200
    expect standing("a") == "exclusive 2028-02-20" and shown("a", "notice_until") == "null"

    for date in [`"2027-03-02"`, `"1969-12-31","backdated":true`] {
      refusal = correct(operations(), "a", "\"delivered_on\":{date}")
      expect bad_field_in(refusal) == "delivered_on"
    }

    too_old = correct(operations(), "a", `"delivered_on":"2026-02-20"`)
    expect refusal_in(too_old) == "409 old_delivery"
    expect moves(correct(operations(), "a", `"delivered_on":"2026-02-20","backdated":true`))
      == "a 2028-02-20 to 2027-03-15"
    expect standing("a") == "exclusive 2027-03-15" and shown("a", "notice_until") == "2027-03-15"

    expect set_terms("red", "red", period: 0).status() == 200
    expect standing("a") == "exclusive 2027-03-15" and shown("a", "notice_until") == "2027-03-15"
    pass_days(13)
    expect standing("a") == "exclusive 2027-03-15"
    pass_days(1)
    expect standing("a") == "public 2027-03-15"
  })
}

test "a date that's brought forward to just 14 days away needs no notice" {
  with_server(() => {
    plan("red", 20, ["a"])
    deliver("a")
    (date, notice) = each(("2027-02-23", "null"), ("2027-02-22", "2027-03-15"))
    expect correct(operations(), "a", "\"delivered_on\":\"{date}\"").status() == 200
    expect standing("a") == "exclusive 2027-03-15" and shown("a", "notice_until") == notice
  })
}

test "the rest of a series gets notice too, which outlasts a withdrawal and a new delivery" {
  with_server(() => {
    plan("red", 5, ["a", "b", "c"])
    expect link("s", ["a", "b", "c"]).status() == 200
    for id in ["a", "b"] { deliver(id) }
    expect moves(correct(operations(), "b", `"delivered_on":"2020-01-01","backdated":true`))
      == "a 2027-06-14 to 2027-03-15, b 2027-06-14 to 2027-03-15"

    for id in ["a", "b"] {
      expect correct(operations(), id, `"delivered_on":null`).status() == 200
      expect standing(id) == "no_data null" and shown(id, "notice_until") == "2027-03-15"
    }

    expect deliver_on("a", "2020-01-01", backdated: true).status() == 200
    expect standing("a") == "exclusive 2027-03-15"
  })
}

test "public data keeps its dates, and a delivery that's no later than its release" {
  with_server(() => {
    plan("red", 2, ["a"])
    deliver("a")
    pass_days(5)
    for value in ["null", `"2027-03-04"`] {
      refusal = correct(operations(), "a", "\"delivered_on\":{value}")
      expect refusal_in(refusal) == "409 already_public"
    }

    expect moves(correct(operations(), "a", `"delivered_on":"2027-03-03"`)) == ""
    expect standing("a") == "public 2027-03-03" and shown("a", "clock_starts_on") == "2027-03-01"
    expect shown("a", "delivered_on") == "2027-03-03" and shown("a", "notice_until") == "null"
  })
}

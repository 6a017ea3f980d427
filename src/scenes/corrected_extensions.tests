import server/scenarios
import ./helpers {
  bad_field_in, combine, correct, deliver, extend, moves, officer, operations, pass_days, plan,
  product_standing, refusal_in, set_terms, shown, sign_in_team, standing, waive, with_server,
}

with scenarios

test "only the policy officer's correction shortens an extension, and its records come in pages" {
  with_server(() => {
    plan("red", 365, ["a", "b", "c"])
    red = sign_in_team("red")
    deliver("a")
    expect extend(["a"], until: "2208-06-01").status() == 200
    expect refusal_in(extend(["a"], until: "2028-06-01")) == "409 extended_further"

    shorter = `"extended_until":"2028-06-01"`
    for client in [operations(), red] { expect correct(client, "a", shorter).status() == 403 }
    shortened = correct(officer(), "a", shorter)
    expect shortened.text_at("field") == "extended_until" and shortened.text_at("by") == "paul"
    expect shortened.text_at("was") == "2208-06-01" and shortened.text_at("now") == "2028-06-01"
    expect standing("a") == "exclusive 2028-06-01"

    refusal = correct(officer(), "a", `"extended_until":"2027-03-01"`)
    expect bad_field_in(refusal) == "extended_until"
    withdrawn = correct(officer(), "a", `"extended_until":null`)
    expect moves(withdrawn) == "a 2028-06-01 to 2028-02-29"

    first = red.get("/observations/a/corrections?limit=1")
    second = red.get("/observations/a/corrections?limit=1&from={first.text_at("next")}")
    expect first.json_at("corrections") == "[{shortened.body}]"
    expect second.json_at("corrections") == "[{withdrawn.body}]"
      and second.json_at("next") == "null"
    expect correct(officer(), "a", `"delivered_on":null`).status() == 403
  })
}

test "notice keeps a date that was already near, holds products, and gives way to a waiver" {
  with_server(() => {
    plan("red", 365, ["a", "b", "c"])
    expect set_terms("red", "red", period: 10).status() == 200
    for id in ["a", "b"] { deliver(id) }
    expect moves(correct(operations(), "a", `"delivered_on":"2027-02-10"`)) == ""
    expect standing("a") == "exclusive 2027-03-11" and shown("a", "notice_until") == "2027-03-11"

    expect extend(["b"], until: "2027-12-01").status() == 200
    expect combine("m", ["b"]).status() == 201
    pass_days(19)
    expect correct(officer(), "b", `"extended_until":null`).status() == 200
    expect standing("b") == "exclusive 2027-04-03"
    expect product_standing("m") == "held 2027-04-03 by b"

    expect waive(sign_in_team("red"), ["b"]).text_at("products.0.id") == "m"
    expect standing("b") == "public 2027-03-20" and product_standing("m") == "public 2027-03-20"
  })
}

test "a later notice replaces an earlier one, but a correction that moves nothing doesn't" {
  with_server(() => {
    plan("red", 10, ["a"])
    deliver("a")
    expect extend(["a"], until: "2027-12-01").status() == 200
    expect correct(officer(), "a", `"extended_until":"2027-03-02"`).status() == 200
    pass_days(5)
    expect moves(correct(officer(), "a", `"extended_until":null`)) == ""
    expect extend(["a"], until: "2027-12-01").status() == 200
    expect shown("a", "notice_until") == "2027-03-15"

    expect correct(officer(), "a", `"extended_until":null`).status() == 200
    expect standing("a") == "exclusive 2027-03-20" and shown("a", "notice_until") == "2027-03-20"
  })
}

test "the extension of public data can't be corrected" {
  with_server(() => {
    plan("red", 10, ["a"])
    deliver("a")
    expect extend(["a"], until: "2027-12-01").status() == 200
    expect waive(sign_in_team("red"), ["a"]).status() == 200
    refusal =
      correct(officer(), "a", each(`"extended_until":null`, `"extended_until":"2028-01-01"`))
    expect refusal_in(refusal) == "409 already_public"
  })
}

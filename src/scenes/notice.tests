// The notice that a link or a change of terms gives.
import server/scenarios
import ./helpers {
  combine, confirm, correct, corrections_of, deliver, deliver_on, extend, jump_clock, link, officer,
  operations, pass_days, product_standing, refusal_in, set_terms, shown, sign_in_team, standing,
  waive, with_red_and_blue,
}

with scenarios

test "linking old data gives the rest of the series notice, so there's time to unlink it" {
  with_red_and_blue(["v", "w", "old"], () => {
    expect link("s", ["v", "w"]).status() == 200
    expect deliver_on("v", "2026-12-31", backdated: true).text_at("release_on") == "2028-01-30"
    expect deliver_on("old", "2025-01-01", backdated: true).status() == 200

    expect link("s", ["old"]).status() == 200
    expect standing("v") == "exclusive 2027-03-15" and shown("v", "notice_until") == "2027-03-15"
    for id in ["v", "old"] { expect corrections_of(id).json_at("corrections") == "[]" }

    expect correct(operations(), "old", `"series":null`).status() == 200
    expect standing("v") == "awaiting_series 2028-01-30"
  })
}

test "a period of 0 gives delivered data notice, so there's time to put it right" {
  with_red_and_blue(["a", "b", "c"], () => {
    deliver("a")
    expect deliver_on("b", "2027-02-04").status() == 200
    expect combine("m", ["a"]).status() == 201

    expect set_terms("red", "red", period: 0, limit: 365).status() == 200
    expect standing("a") == "exclusive 2027-03-15" and shown("a", "notice_until") == "2027-03-15"
    expect standing("b") == "exclusive 2027-03-06" and shown("b", "notice_until") == "2027-03-06"
    expect product_standing("m") == "held 2027-03-15 by a"
    expect corrections_of("a").json_at("corrections") == "[]"

    deliver("c")
    expect waive(sign_in_team("red"), ["b"]).status() == 200
    for id in ["b", "c"] { expect standing(id) == "public 2027-03-01" }

    expect set_terms("red", "red", period: 30, limit: 365).status() == 200
    expect standing("a") == "exclusive 2027-03-31"
    expect product_standing("m") == "held 2027-03-31 by a"
  })
}

test "a shorter series limit gives notice, unless it leaves 14 days" {
  with_red_and_blue(["v", "w"], () => {
    expect link("s", ["v", "w"]).status() == 200
    expect deliver_on("v", "2026-12-31", backdated: true).status() == 200
    (limit, notice) = each((44, "null"), (43, "2027-03-15"), (0, "2027-03-15"))
    expect set_terms("red", "red", period: 30, limit).status() == 200
    expect standing("v") == "exclusive 2027-03-15" and shown("v", "notice_until") == notice
  })
}

test "while the date is unconfirmed, new terms give notice from the saved one" {
  with_red_and_blue(["a"], () => {
    deliver("a")
    jump_clock(each(20, -20))
    expect set_terms("red", "red", period: 0).status() == 200
    expect standing("a") == "exclusive 2027-03-15"
  })
}

test "confirming a jump can use up the notice of new terms, which /releases shows beforehand" {
  with_red_and_blue(["a", "b"], () => {
    for id in ["a", "b"] { deliver(id) }
    jump_clock(20)
    expect set_terms("red", "red", period: 0, limit: 365).status() == 200
    expect extend(["b"], until: "2027-04-01").status() == 200
    due = officer().get("/releases?through=2027-03-21")
    expect due.int_at("releases.size") == 1 and due.text_at("releases.0.observation.id") == "a"

    expect confirm(officer(), "2027-03-21").status() == 200
    expect standing("a") == "public 2027-03-15" and standing("b") == "exclusive 2027-04-01"
  })
}

test "a notice stays as it is through the same terms, the same link and a new team" {
  with_red_and_blue(["a"], () => {
    deliver("a")
    expect link("s", ["a"]).status() == 200
    expect set_terms("red", "red", period: 0, limit: 365).status() == 200

    pass_days(5)
    expect set_terms("red", "red", period: 0, limit: 365).status() == 200
    expect link("s", ["a"]).status() == 200
    expect set_terms("red", "blue", period: 0, limit: 365).status() == 200
    expect standing("a") == "exclusive 2027-03-15" and shown("a", "notice_until") == "2027-03-15"

    expect refusal_in(waive(sign_in_team("red"), ["a"])) == "403 not_yours"
    expect waive(sign_in_team("blue"), ["a"]).status() == 200
    expect standing("a") == "public 2027-03-06" and shown("a", "notice_until") == "2027-03-15"
  })
}

test "a delivery gives no notice, so a backdated one can release the rest of its series" {
  with_red_and_blue(["v", "w", "old"], () => {
    expect link("s", ["v", "w", "old"]).status() == 200
    expect deliver_on("v", "2026-12-31", backdated: true).text_at("release_on") == "2028-01-30"
    expect deliver_on("old", "2025-01-01", backdated: true).status() == 200
    expect standing("v") == "public 2027-03-01" and shown("v", "notice_until") == "null"
  })
}

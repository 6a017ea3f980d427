import server/scenarios
import ./helpers {
  combine, correct, corrections_of, deliver, extend, jump_clock, link, moves, officer, operations,
  pass_days, plan, product_standing, refusal_in, restart_after_power_loss, shown, standing,
  with_red_and_blue, with_server,
}

with scenarios

const no_corrections = `{"corrections":[],"next":null}`

test "a wrong delivery is previewed and withdrawn, and its record is shown for what it moved" {
  with_server(() => {
    plan("red", 365, ["a", "b", "c"])
    expect link("s", ["a", "b"]).status() == 200
    for id in ["a", "b"] { deliver(id) }
    expect operations().post("/observations/b/reprocessing", "").status() == 200
    expect combine("m", ["a", "b"]).status() == 201

    releases = operations().get("/releases").body
    preview = correct(operations(), "b", `"delivered_on":null,"preview":true`)
    record = `{"observation":"b","field":"delivered_on","was":"2027-03-01","now":null,`
      + `"reason":"typo","by":"olga","on":"2027-03-01",`
      + `"moved":[{"id":"a","was":"2028-02-29","now":"2028-06-08"}`
    expect preview.status() == 200
    expect preview.body == record + `,{"id":"b","was":"2028-02-29","now":null}]}`
    expect operations().get("/releases").body == releases
    expect corrections_of("b").body == no_corrections

    expect correct(operations(), "b", `"delivered_on":null`).body == preview.body
    for is_restarted in [false, true] {
      if is_restarted { restart_after_power_loss() }

      expect standing("a") == "awaiting_series 2028-06-08" and shown("a", "waiting_for") == "b"
      expect standing("b") == "no_data null" and shown("b", "times_reprocessed") == "0"
      expect product_standing("m") == "held null by b"
      expect corrections_of("a").json_at("corrections") == "[{record}]}]"
      expect moves(corrections_of("b"), "corrections.0.moved") == "b 2028-02-29 to null"
      expect corrections_of("c").body == no_corrections
    }

    again = correct(operations(), "b", `"delivered_on":null`)
    expect refusal_in(again) == "409 nothing_to_correct"
    expect correct(operations(), "b", `"delivered_on":null,"preview":true`).body == again.body

    pass_days(4)
    deliver("b")
    for id in ["a", "b"] { expect standing(id) == "exclusive 2028-03-04" }
    expect product_standing("m") == "held 2028-03-04 by a"
  })
}

test "preview counts only in the body" {
  with_red_and_blue(["a"], () => {
    deliver("a")
    body = `{"reason":"typo","delivered_on":null}`
    expect operations().post("/observations/a/corrections?preview=true", body).status() == 200
    expect standing("a") == "no_data null" and corrections_of("a").int_at("corrections.size") == 1
  })
}

test "an unknown observation has no list of corrections" {
  with_server(() => { expect corrections_of("typo").status() == 404 })
}

test "a correction that's refused changes nothing" {
  with_server(() => {
    plan("red", 365, ["a", "b", "c"])
    deliver("a")
    expect extend(["a"], until: "2028-06-01").status() == 200

    bad_bodies = [
      `{"delivered_on":null}`,
      `{"reason":"","delivered_on":null}`,
      `{"reason":"typo"}`,
      `{"reason":"typo","delivered_on":null,"series":null}`,
      `{"reason":"typo","series":"s"}`,
      `{"reason":"typo","failure":{"repeated_by":"b"}}`,
    ]

    for body in bad_bodies {
      expect operations().post("/observations/a/corrections", body).status() == 400
    }

    expect correct(operations(), "typo", `"delivered_on":null`).status() == 404
    for fields in [`"failure":null`, `"series":null`, `"delivered_on":"2027-03-01"`] {
      expect refusal_in(correct(operations(), "a", fields)) == "409 nothing_to_correct"
      expect correct(officer(), "a", fields).status() == 403
    }

    expect refusal_in(correct(operations(), "b", `"delivered_on":"2027-03-01"`))
      == "409 nothing_to_correct"
    for id in ["a", "b"] {
      expect refusal_in(correct(officer(), id, `"extended_until":"2028-06-01"`))
        == "409 nothing_to_correct"
    }

    jump_clock(20)
    for (client, fields) in [
      (operations(), `"delivered_on":null`),
      (officer(), `"extended_until":null`),
    ] {
      refusal = correct(client, "a", fields)
      expect refusal_in(refusal) == "503 date_unconfirmed"
    }

    expect standing("a") == "exclusive 2028-06-01" and corrections_of("a").body == no_corrections
  })
}

test "a reason may have 500 characters, however many bytes they take" {
  with_server(() => {
    plan("red", 365, ["a"])
    deliver("a")
    for (size, status) in [(501, 400), (500, 200)] {
      body = "\{\"reason\":\"{"é".repeat(size)}\",\"delivered_on\":null}"
      expect operations().post("/observations/a/corrections", body).status() == status
    }
  })
}

import server/scenarios { Reply }
import ./helpers {
  bad_field_in, combine, correct, corrections_of, deliver, deliver_on, extend, link, moves, officer,
  operations, product_standing, refusal_in, report_failure, restart_after_power_loss, set_terms,
  shown, sign_in_team, standing, try_observe, waive, with_red_and_blue,
}

with scenarios

fn move_to(program: Str, id: Str) -> Reply { correct(officer(), id, "\"program\":\"{program}\"") }

test "the policy officer moves every attempt at a visit to the right program and its team" {
  with_red_and_blue([], () => {
    expect try_observe("blue", "a").status() == 201
    deliver("a")
    expect report_failure("a", repeat: "a2").text_at("release_on") == "2027-06-19"

    preview = correct(officer(), "a2", `"program":"red","preview":true`)
    expect preview.status() == 200
    expect preview.body
      == `{"observation":"a2","field":"program","was":"blue","now":"red","reason":"typo",`
        + `"by":"paul","on":"2027-03-01",`
        + `"moved":[{"id":"a","was":"2027-06-19","now":"2028-03-30"}]}`
    expect correct(operations(), "a2", `"program":"red"`).status() == 403
    expect shown("a2", "program") == "blue"

    expect move_to("red", "a2").body == preview.body
    for is_restarted in [false, true] {
      if is_restarted { restart_after_power_loss() }

      for id in ["a", "a2"] { expect shown(id, "program") == "red" }
      expect corrections_of("a").json_at("corrections") == "[{preview.body}]"
    }

    expect waive(sign_in_team("blue"), ["a"]).status() == 403
    expect waive(sign_in_team("red"), ["a"]).json_at("observations") == `["a"]`
  })
}

test "a visit moves to a known program once it's unlinked, and gets notice" {
  with_red_and_blue(["a"], () => {
    deliver("a")
    expect link("s", ["a"]).status() == 200 and combine("m", ["a"]).status() == 201
    withdrawal = correct(officer(), "a", `"program":null`)
    expect bad_field_in(withdrawal) == "program"
    for fields in [`"program":"blue","series":null`, `"program":null,"series":null`] {
      expect correct(operations(), "a", fields).status() == 400
    }

    expect refusal_in(move_to("red", "a")) == "409 nothing_to_correct"
    expect refusal_in(move_to("green", "a")) == "404 not_found"
    expect refusal_in(move_to("blue", "a")) == "409 in_series"

    expect correct(operations(), "a", `"series":null`).status() == 200
    expect moves(move_to("blue", "a")) == "a 2027-03-31 to 2027-03-15"
    expect standing("a") == "exclusive 2027-03-15" and shown("a", "notice_until") == "2027-03-15"
    expect product_standing("m") == "held 2027-03-15 by a"
  })
}

test "public data moves to another program, and keeps its dates" {
  with_red_and_blue(["b"], () => {
    expect deliver_on("b", "2027-01-01", backdated: true).status() == 200
    expect set_terms("blue", "blue", period: each(10, 365)).status() == 200
    expect moves(move_to("blue", "b")) == "" and shown("b", "program") == "blue"
    expect standing("b") == "public 2027-03-01" and shown("b", "clock_starts_on") == "2027-01-01"
  })
}

test "a visit that moves keeps its other entries, and leaves a withdrawn repeat behind" {
  with_red_and_blue(["a"], () => {
    deliver("a")
    expect report_failure("a", repeat: "a2").status() == 200
    expect correct(operations(), "a", `"failure":null`).status() == 200
    expect report_failure("a", repeat: none).status() == 200
    expect extend(["a"], until: "2027-05-01").status() == 200
    earlier = operations().post("/observations/a/reprocessing", "").body

    expect moves(move_to("blue", "a")) == "" and shown("a2", "program") == "red"
    expect operations().get("/observations/a").body == earlier.replace(`"red"`, `"blue"`)

    expect set_terms("red", "red", period: 200).status() == 200
    expect set_terms("blue", "blue", period: 100).status() == 200
    expect standing("a") == "exclusive 2027-06-09"
  })
}

test "a visit moves only if all its attempts fit, which is judged last" {
  set_time_limit(120s)
  with_red_and_blue(["a", "linked"], () => {
    expect report_failure("a", repeat: "a2").status() == 200
    expect link("s", ["linked"]).status() == 200
    for i in 0..9_999 { expect try_observe("blue", "v{i}").status() == 201 }

    refusal = move_to("blue", "a")
    expect refusal_in(refusal) == "409 program_full" and refusal.text_at("id") == "blue"
    expect move_to("red", "v0").status() == 200
    expect move_to("blue", "a").status() == 200
    expect refusal_in(move_to("blue", "v0")) == "409 program_full"
    expect refusal_in(move_to("blue", "linked")) == "409 in_series"
  })
}

// Requests that race with each other.
import tasks
import server/scenarios
import ./helpers {
  combine, confirm, correct, corrections_of, dates_in, deliver, deliver_on, extend, jump_clock,
  link, officer, operations, plan, product_standing, refusal_in, report_failure, set_terms, shown,
  sign_in_team, standing, try_deliver, waive, with_red_and_blue, with_server,
}

with scenarios

test "a waiver stands whatever it races with" {
  with_server(() => {
    plan("red", 10, ["a"])
    deliver("a")
    red = sign_in_team("red")
    (waiver, (extension, failure)) = simulate(
      only: [],
      () => tasks.all(
        () => waive(red, ["a"]),
        () => tasks.all(() => extend(["a"], "2028-01-01"), () => report_failure("a", "a2")),
      ),
    )

    expect waiver.json_at("observations") == `["a"]` and failure.status() == 200
    expect extension.status() == 200 or refusal_in(extension) == "409 already_public"
    expect standing("a") == "public 2027-03-01"
  })
}

test "when two teams waive at once, just one is told that it released their product" {
  with_server(() => {
    names: List<Text> = ["red", "blue"]
    for name in names {
      plan(name, 10, [name])
      deliver(name)
    }

    expect combine("joint", names).status() == 201
    teams = names.map(name => sign_in_team(name))
    replies = simulate(only: [], () => tasks.map_index(2, i => waive(teams[i], [names[i]])))
    expect replies.sum(reply => reply.int_at("products.size")) == 1
    expect product_standing("joint") == "public 2027-03-01"
  })
}

test "a series finishes when its last deliveries arrive together" {
  with_server(() => {
    ids: List<Text> = ["a", "b", "c"]
    plan("red", 10, ids)
    expect link("s", ids).status() == 200
    _ = simulate(only: [], () => tasks.map_index(3, i => deliver(ids[i])))
    for id in ids { expect standing(id) == "exclusive 2027-03-11" }
  })
}

test "of corrections that race, each is made once, and their records follow on from each other" {
  with_server(() => {
    plan("red", 365, ["a"])
    deliver("a")
    dates = ["2027-02-20", "2027-02-10", "2027-02-01"]
    replies = simulate(
      only: [],
      () => tasks.map_index(3, i => correct(operations(), "a", "\"delivered_on\":\"{dates[i]}\"")),
    )

    list = corrections_of("a")
    var on = "2027-03-01"
    for i in 0..3 {
      expect replies.any(reply => reply.body == list.json_at("corrections.{i}"))
      expect list.text_at("corrections.{i}.was") == on
      on = list.text_at("corrections.{i}.now")
    }

    expect list.int_at("corrections.size") == 3 and shown("a", "delivered_on") == on
  })
}

test "a product that races a waiver keeps its embargo" {
  with_server(() => {
    plan("red", 10, ["a"])
    deliver("a")
    red = sign_in_team("red")
    body = `{"id":"m","observations":["a"],"embargo_until":"2027-03-05"}`
    (waiver, product) = simulate(
      only: [],
      () => tasks.all(() => waive(red, ["a"]), () => operations().post("/products", body)),
    )

    expect waiver.json_at("products") == "[]" and product.text_at("status") == "held"
    expect product_standing("m") == "held 2027-03-05"
  })
}

test "a link and new terms that race with each other leave the same notice" {
  with_server(() => {
    plan("red", 30, ["a", "old", "planned"])
    expect link("s", ["a", "planned"]).status() == 200
    expect deliver_on("a", "2027-02-01").status() == 200
    expect deliver_on("old", "2025-01-01", backdated: true).status() == 200
    (linking, terms) = simulate(
      only: [],
      () => tasks.all(() => link("s", ["old"]), () => set_terms("red", "red", period: 0, limit: 0)),
    )

    expect linking.status() == 200 and terms.status() == 200
    expect standing("a") == "exclusive 2027-03-15"
  })
}

test "a visit that's moved as it's being linked ends up in just one of the two" {
  with_red_and_blue(["a", "b"], () => {
    (linking, correction) = simulate(
      only: [],
      () => tasks.all(
        () => link("s", ["a", "b"]),
        () => correct(officer(), "a", `"program":"blue"`),
      ),
    )

    statuses = "{linking.status()} {correction.status()}"
    expect "{statuses} {shown("a", "program")} {shown("a", "series")}" is "200 409 red s"
      | "409 200 blue null"
  })
}

test "writes that race with a confirmation come wholly before or after it" {
  with_server(() => {
    plan("red", 10, ["a", "b"])
    deliver("a")
    jump_clock(20)
    (confirmation, (extension, delivery)) = simulate(
      only: [],
      () => tasks.all(
        () => confirm(officer(), "2027-03-21"),
        () => tasks.all(() => extend(["a"], until: "2027-04-01"), () => try_deliver("b")),
      ),
    )

    expect dates_in(confirmation) == "2027-03-21 null"
    expect "{extension.status()} {standing("a")}" is "200 exclusive 2027-04-01"
      | "409 public 2027-03-11"
    expect "{delivery.status()} {standing("b")}" is "200 exclusive 2027-03-31" | "503 no_data null"
  })
}

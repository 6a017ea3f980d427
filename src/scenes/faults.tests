// Requests that race, disks that fail, and requests that nobody thought of.
import tasks
import server/access_test { Customer }
import server/request_search
import server/scenarios { anonymous, served_routes }
import ./helpers {
  combine, confirm, correct, corrections_of, deliver, deliver_on, extend, link, listing, moves,
  officer, operations, plan, product_standing, refusal_in, report_failure, set_terms, shown,
  sign_in_team, standing, today, waive, with_red_and_blue, with_server,
}

with scenarios

test "a waiver stands whatever it races with" {
  with_server(() => {
    plan("red", 10, ["a"])
    deliver("a")
    red = sign_in_team("red")
    (waiver, (extension, failure)) = simulate(
      only: [],
      () => tasks.all(
        () => waive(red, ["a"]),
        () => tasks.all(() => extend(["a"], "2028-01-01"), () => report_failure("a", "a2")),
      ),
    )

    expect waiver.json_at("observations") == `["a"]` and failure.status() == 200
    expect extension.status() == 200 or refusal_in(extension) == "409 already_public"
    expect standing("a") == "public 2027-03-01"
  })
}

test "when two teams waive at once, just one is told that it released their product" {
  with_server(() => {
    names: List<Text> = ["red", "blue"]
    for name in names {
      plan(name, 10, [name])
      deliver(name)
    }

    expect combine("joint", names).status() == 201
    teams = names.map(name => sign_in_team(name))
    replies = simulate(only: [], () => tasks.map_index(2, i => waive(teams[i], [names[i]])))
    expect replies.sum(reply => reply.int_at("products.size")) == 1
    expect product_standing("joint") == "public 2027-03-01"
  })
}

test "a series finishes when its last deliveries arrive together" {
  with_server(() => {
    ids: List<Text> = ["a", "b", "c"]
    plan("red", 10, ids)
    expect link("s", ids).status() == 200
    _ = simulate(only: [], () => tasks.map_index(3, i => deliver(ids[i])))
    for id in ids { expect standing(id) == "exclusive 2027-03-11" }
  })
}

test "whatever fails, a waiver is saved whole or not at all, and a retry gets its answer" {
  with_server(() => {
    plan("red", 10, ["a", "b"])
    for id in ["a", "b"] { deliver(id) }
    red = sign_in_team("red").with_header("idempotency-key", "k")
    reply = simulate(() => waive(red, ["a", "b"]))

    expect standing("a") == standing("b")
    if reply.end is :status(200) { expect standing("a") == "public 2027-03-01" }
    expect waive(red, ["a", "b"]).json_at("observations") == `["a","b"]`
  })
}

test "of corrections that race, each is made once, and their records follow on from each other" {
  with_server(() => {
    plan("red", 365, ["a"])
    deliver("a")
    dates = ["2027-02-20", "2027-02-10", "2027-02-01"]
    replies = simulate(
      only: [],
      () => tasks.map_index(3, i => correct(operations(), "a", "\"delivered_on\":\"{dates[i]}\"")),
    )

    list = corrections_of("a")
    var on = "2027-03-01"
    for i in 0..3 {
      expect replies.any(reply => reply.body == list.json_at("corrections.{i}"))
      expect list.text_at("corrections.{i}.was") == on
      on = list.text_at("corrections.{i}.now")
    }

    expect list.int_at("corrections.size") == 3 and shown("a", "delivered_on") == on
  })
}

test "whatever fails, a correction is saved with its notice and its record, or not at all" {
  with_server(() => {
    plan("red", 365, ["a"])
    deliver("a")
    olga = operations().with_header("idempotency-key", "k")
    fields = `"delivered_on":"2020-01-01","backdated":true`
    reply = simulate(() => correct(olga, "a", fields))

    outcome = "{corrections_of("a").int_at("corrections.size")} {standing("a")}"
    expect outcome is "0 exclusive 2028-02-29" | "1 exclusive 2027-03-15"
    if reply.end is :status(200) { expect outcome == "1 exclusive 2027-03-15" }
    expect moves(correct(olga, "a", fields)) == "a 2028-02-29 to 2027-03-15"
    expect corrections_of("a").int_at("corrections.size") == 1
  })
}

test "a product that races a waiver keeps its embargo" {
  with_server(() => {
    plan("red", 10, ["a"])
    deliver("a")
    red = sign_in_team("red")
    body = `{"id":"m","observations":["a"],"embargo_until":"2027-03-05"}`
    (waiver, product) = simulate(
      only: [],
      () => tasks.all(() => waive(red, ["a"]), () => operations().post("/products", body)),
    )

    expect waiver.json_at("products") == "[]" and product.text_at("status") == "held"
    expect product_standing("m") == "held 2027-03-05"
  })
}

test "a link and new terms that race with each other leave the same notice" {
  with_server(() => {
    plan("red", 30, ["a", "old", "planned"])
    expect link("s", ["a", "planned"]).status() == 200
    expect deliver_on("a", "2027-02-01").status() == 200
    expect deliver_on("old", "2025-01-01", backdated: true).status() == 200
    (linking, terms) = simulate(
      only: [],
      () => tasks.all(() => link("s", ["old"]), () => set_terms("red", "red", period: 0, limit: 0)),
    )

    expect linking.status() == 200 and terms.status() == 200
    expect standing("a") == "exclusive 2027-03-15"
  })
}

test "a visit that's moved as it's being linked ends up in just one of the two" {
  with_red_and_blue(["a", "b"], () => {
    (linking, correction) = simulate(
      only: [],
      () => tasks.all(
        () => link("s", ["a", "b"]),
        () => correct(officer(), "a", `"program":"blue"`),
      ),
    )

    statuses = "{linking.status()} {correction.status()}"
    expect "{statuses} {shown("a", "program")} {shown("a", "series")}" is "200 409 red s"
      | "409 200 blue null"
  })
}

test "a retry gets its first reply although the embargo has ended since" {
  with_server(() => {
    plan("red", 0, ["a"])
    deliver("a")
    olga = operations().with_header("idempotency-key", "k")
    body = `{"id":"m","observations":["a"],"embargo_until":"2027-03-02"}`
    first = olga.post("/products", body)
    expect first.text_at("status") == "held"

    scenarios.wait(16h)
    expect product_standing("m") == "public 2027-03-02"
    expect olga.post("/products", body).body == first.body
  })
}

test "every route needs a sign-in, and each write is for just one role" {
  with_server(() => {
    clients = [operations(), officer(), sign_in_team("red")]
    expect served_routes().size > 10
    for (method, pattern) in served_routes() {
      if pattern == "/healthz" { continue }

      path = pattern.replace(":id", "x")
      expect anonymous().call(method, path, "").status() == 401
      admitted = clients.count(client => client.call(method, path, "").status() != 403)

      // A correction's role depends on its body, so corrections.tests tries each kind.
      writers = if pattern == "/observations/:id/corrections" { 2 } else { 1 }
      expect admitted == if method == "GET" { 3 } else { writers }
    }
  })
}

fn set_up_team(name: Str) -> Customer {
  team = name.lower_ascii()
  ids: List<Text> = ["{team}-a", "{team}-b", "{team}-c"]
  plan(team, 2, ids)
  expect link(team, ids[..2]).status() == 200
  for id in ids[1..] { deliver(id) }
  expect report_failure(ids[1], repeat: "{team}-d").status() == 200
  expect extend([ids[1]], until: "2027-03-05").status() == 200
  expect correct(operations(), ids[1], `"delivered_on":"2027-02-28"`).status() == 200
  expect combine(team, ids).status() == 201
  expect operations().post("/products/{team}/reprocessing", listing(ids[1..])).status() == 201
  expect confirm(officer(), today()).status() == 200

  member = sign_in_team(team)
  expect waive(member, [ids[2]]).status() == 200
  Customer { people: [officer(), operations(), member] }
}

test "no sequence of requests breaks a rule or gets a 500" (seed: request_search.Seed) {
  // The search can't guess the clock's date after a jump, so machine.tests draws confirmations.
  request_search.run(with_server, seed, set_up_team, except: ["POST /today"])
}

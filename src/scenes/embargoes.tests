import json
import server/scenarios { Reply }
import ../views { Version }
import ./helpers {
  bad_field_in, combine, correct, deliver, deliver_on, extend, listing, officer, operations,
  pass_days, plan, product_standing, refusal_in, restart_after_power_loss, sign_in_team, standing,
  value_in, waive, with_red_and_blue, with_server,
}

with scenarios

// The red team has a period of 10 days, and an observation a.
fn with_observation(scene: fn()) {
  with_server(() => {
    plan("red", 10, ["a"])
    scene()
  })
}

fn from_a_until(date: Str) -> json.Writer {
  observations: List<Text> = ["a"]
  json.object().put("observations", observations).put("embargo_until", date)
}

fn record(id: Str, until: Str) -> Reply {
  operations().post("/products", from_a_until(until).put("id", id).finish())
}

fn reprocess(id: Str, until: Str) -> Reply {
  operations().post("/products/{id}/reprocessing", from_a_until(until).finish())
}

// Makes a version of m that has no embargo.
fn reprocess_with_null() -> Reply {
  operations().post("/products/m/reprocessing", `{"observations":["a"],"embargo_until":null}`)
}

// The newest version's own embargo.
fn embargo_of(id: Str) -> Text {
  value_in(operations().get("/products/{id}"), "products.0.embargo_until")
}

// The products that /releases lists with a, which has to be its only observation.
fn listed_with_a() -> List<Text> {
  reply = operations().get("/releases")
  expect reply.int_at("releases.size") == 1 and reply.text_at("releases.0.observation.id") == "a"
  at = "releases.0.products"
  List.filled_by(reply.int_at("{at}.size"), i => reply.text_at("{at}.{i}.id"))
}

test "an embargo holds a product after its observations are public" {
  with_observation(() => {
    deliver("a")
    reply = record("m", until: "2027-03-20")
    expect reply.status() == 201
    expect reply.body == operations().get("/products").json_at("products.0")
    expect product_standing("m") == "held 2027-03-20 by a"
    expect standing("a") == "exclusive 2027-03-11"

    pass_days(10)
    expect standing("a") == "public 2027-03-11" and product_standing("m") == "held 2027-03-20"
    pass_days(8)
    expect product_standing("m") == "held 2027-03-20"
    restart_after_power_loss()
    expect standing("a") == "public 2027-03-11" and product_standing("m") == "held 2027-03-20"
    pass_days(1)
    expect product_standing("m") == "public 2027-03-20" and embargo_of("m") == "2027-03-20"
  })
}

test "a product is listed with its last observation, unless its embargo ends later" {
  with_observation(() => {
    deliver("a")
    expect record("m", until: "2027-03-05").text_at("release_on") == "2027-03-11"
    expect record("n", until: "2027-03-11").text_at("release_on") == "2027-03-11"
    expect record("p", until: "2027-03-12").text_at("release_on") == "2027-03-12"
    expect combine("q", ["a"]).text_at("release_on") == "2027-03-11"
    expect listed_with_a() == ["m", "n", "q"]

    expect extend(["a"], until: "2027-04-01").status() == 200
    for id in ["m", "n", "p", "q"] { expect product_standing(id) == "held 2027-04-01 by a" }
    expect listed_with_a() == ["m", "n", "p", "q"]
  })
}

test "an embargo gives a product no date while an observation has no data" {
  with_observation(() => {
    expect record("m", until: "2027-03-20").status() == 201
    expect product_standing("m") == "held null by a"
    deliver("a")
    expect product_standing("m") == "held 2027-03-20 by a"
    expect correct(operations(), "a", `"delivered_on":null`).status() == 200
    expect product_standing("m") == "held null by a" and embargo_of("m") == "2027-03-20"
  })
}

test "each version has its own embargo, and reprocessing doesn't copy it" {
  with_observation(() => {
    expect deliver_on("a", "2027-02-10").text_at("status") == "public"
    first = record("m", until: "2208-03-20")
    expect product_standing("m") == "held 2208-03-20"
    second = reprocess("m", until: "2027-03-20")
    expect second.int_at("version") == 2 and product_standing("m") == "held 2027-03-20"
    expect reprocess_with_null().int_at("version") == 3
    expect product_standing("m") == "public 2027-03-01" and embargo_of("m") == "null"

    versions = operations().get("/products/m")
    expect versions.json_at("products.1") == second.body
    expect versions.json_at("products.2") == first.body
  })
}

test "reprocessing doesn't drop a running embargo unless it's told to" {
  with_red_and_blue(["a"], () => {
    expect deliver_on("a", "2027-01-01", backdated: true).text_at("status") == "public"
    expect record("m", until: "2027-06-01").status() == 201
    path = "/products/m/reprocessing"
    refusal = operations().post(path, listing(["a"]))
    expect product_standing("m") == "held 2027-06-01"
    expect refusal_in(refusal) == "409 embargo_running" and refusal.text_at("id") == "m"
    expect operations().get("/products/m").int_at("products.size") == 1

    expect operations().post(path, `{"products":[{"id":"m","version":1}]}`).int_at("version") == 2
    expect product_standing("m") == "held 2027-06-01"
    expect refusal_in(operations().post(path, listing(["a"]))) == "409 embargo_running"

    expect reprocess_with_null().int_at("version") == 3
    expect product_standing("m") == "public 2027-03-01"
    expect operations().post(path, listing(["a"])).int_at("version") == 4
    expect product_standing("m") == "public 2027-03-01"
  })
}

test "a running embargo is the last reason to refuse, and stops being one on its day" {
  with_observation(() => {
    expect record("m", until: "2027-03-03").status() == 201
    path = "/products/m/reprocessing"
    expect operations().post(path, `{}`).status() == 400
    expect operations().post(path, listing(["typo"])).status() == 404
    expect operations().post(path, `{"products":[{"id":"m","version":2}]}`).status() == 404

    pass_days(1)
    expect refusal_in(operations().post(path, listing(["a"]))) == "409 embargo_running"
    pass_days(1)
    expect operations().post(path, listing(["a"])).int_at("version") == 2
  })
}

test "another product's embargo can stand in for a running one, unless it ends sooner" {
  with_observation(() => {
    (until, status) = each(("2027-03-19", 409), ("2027-03-20", 201), ("2027-03-21", 201))
    expect record("m", until: "2027-03-20").status() == 201 and record("n", until).status() == 201
    from_n = `{"products":[{"id":"n","version":1}]}`
    expect operations().post("/products/m/reprocessing", from_n).status() == status
  })
}

test "an embargo is a real day after today, or null" {
  with_observation(() => {
    bad_dates = ["2027-03-01", "2027-02-28", "2027-04-31", ""]
    for date in bad_dates {
      expect bad_field_in(record("m", until: date)) == "embargo_until"
    }

    expect operations().get("/products/m").status() == 404

    reply = operations().post("/products", `{"id":"m","observations":["a"],"embargo_until":null}`)
    expect reply.status() == 201 and reply.json_at("embargo_until") == "null"
    for date in bad_dates {
      expect bad_field_in(reprocess("m", until: date)) == "embargo_until"
    }

    expect reprocess("m", until: "2027-03-02").int_at("version") == 2
  })
}

test "an embargo's day is judged after the product's id, and before its inputs" {
  with_observation(() => {
    expect reprocess("m", until: "2027-03-01").status() == 404
    expect bad_field_in(operations().post("/products", `{"id":"m","embargo_until":"2027-03-01"}`))
      == "embargo_until"
    expect combine("m", ["a"]).status() == 201
    expect refusal_in(record("m", until: "2027-03-01")) == "409 id_taken"
  })
}

test "a waiver releases only the products whose embargoes have ended" {
  with_observation(() => {
    deliver("a")
    expect record("m", until: "2027-03-05").status() == 201
    expect record("n", until: "2027-03-06").status() == 201
    pass_days(4)
    expect waive(sign_in_team("red"), ["a"]).body
      == `{"observations":["a"],"products":[{"id":"m","version":1}]}`
    expect product_standing("m") == "public 2027-03-05"
    expect product_standing("n") == "held 2027-03-06"
  })
}

// Records a product from the first versions of others.
fn derive(id: Str, inputs: [Text], until: Str? = none) -> Reply {
  versions = inputs.map(input => Version { id: input, version: 1 })
  product = json.object().put("id", id).put("products", versions).put("embargo_until", until)
  operations().post("/products", product.finish())
}

test "a product waits for the embargoes of all that it's made from, which don't become its own" {
  with_observation(() => {
    expect deliver_on("a", "2027-02-10").text_at("status") == "public"
    expect record("m", until: "2027-03-20").status() == 201
    expect record("n", until: "2027-03-10").status() == 201
    expect combine("q", ["a"]).text_at("status") == "public"
    expect derive("joint", ["n", "m", "q"]).json_at("embargo_until") == "null"
    expect derive("sooner", ["joint"], until: "2027-03-05").text_at("embargo_until") == "2027-03-05"
    expect derive("deep", ["sooner"]).status() == 201
    expect derive("later", ["joint"], until: "2027-03-21").status() == 201

    pass_days(18)
    restart_after_power_loss()
    waiting = ["joint", "sooner", "deep"]
    for id in waiting { expect product_standing(id) == "held 2027-03-20" }
    pass_days(1)
    for id in waiting { expect product_standing(id) == "public 2027-03-20" }
    expect product_standing("later") == "held 2027-03-21"

    pass_days(2)
    expect derive("afterward", ["later"]).status() == 201
    expect product_standing("afterward") == "public 2027-03-22"
  })
}

// The newest version's own embargo and its inherited one, as in "null 2027-06-01".
fn embargoes_of(id: Str) -> Text {
  inherited = value_in(operations().get("/products/{id}"), "products.0.inherited_embargo_until")
  "{embargo_of(id)} {inherited}"
}

test "a version shows the embargo that it inherits, even after that day" {
  with_red_and_blue(["a"], () => {
    expect deliver_on("a", "2027-01-01", backdated: true).status() == 200
    expect record("m", until: "2027-06-01").status() == 201
    expect derive("n", ["m"], until: "2027-04-01").status() == 201
    expect derive("p", ["n"]).status() == 201

    for (days, status) in [(0, "held"), (92, "public")] {
      pass_days(days)
      for id in ["m", "n", "p"] { expect product_standing(id) == "{status} 2027-06-01" }
      expect embargoes_of("m") == "2027-06-01 null"
      expect embargoes_of("n") == "2027-04-01 2027-06-01"
      expect embargoes_of("p") == "null 2027-06-01"
    }
  })
}

test "a new version waits for an earlier one's embargo only if it's made from it" {
  with_observation(() => {
    expect deliver_on("a", "2027-02-10").text_at("status") == "public"
    expect record("m", until: "2208-03-20").status() == 201
    expect derive("n", ["m"]).status() == 201

    path = "/products/m/reprocessing"
    expect operations().post(path, `{"products":[{"id":"m","version":1}]}`).status() == 201
    expect product_standing("m") == "held 2208-03-20" and embargo_of("m") == "null"
    expect reprocess_with_null().text_at("status") == "public"
    expect product_standing("n") == "held 2208-03-20"
  })
}

test "neither /releases nor a waiver lists a product that an input's embargo holds for longer" {
  with_observation(() => {
    deliver("a")
    expect record("m", until: "2027-03-20").status() == 201
    expect derive("n", ["m"]).status() == 201
    expect product_standing("n") == "held 2027-03-20 by a" and listed_with_a().is_empty()
    expect waive(sign_in_team("red"), ["a"]).json_at("products") == "[]"
    expect product_standing("n") == "held 2027-03-20"
  })
}

test "a correction's notice holds a product whose embargo ends sooner" {
  with_observation(() => {
    deliver("a")
    expect extend(["a"], until: "2028-01-01").status() == 200
    expect record("m", until: "2027-03-12").status() == 201
    expect record("n", until: "2027-03-20").status() == 201
    expect correct(officer(), "a", `"extended_until":null`).status() == 200
    expect product_standing("m") == "held 2027-03-15 by a"
    expect product_standing("n") == "held 2027-03-20 by a"
  })
}

test "another team can see an embargoed product" {
  with_red_and_blue(["a"], () => {
    deliver("a")
    version = record("m", until: "2027-06-01")
    expect sign_in_team("blue").get("/products/m").json_at("products") == "[{version.body}]"
  })
}

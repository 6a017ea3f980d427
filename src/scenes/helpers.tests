// Steps that the scenes share. A scene runs the real server on a simulated network, disk and
// clock, starting on the morning of 2027-03-01.
import json { Json }
import server/scenarios {
  Reply, TestClient, as_user, day, kill, move_clock, power_loss, start, wait,
}
import ../main

pub const staff_settings: List<Text> = [
  "OPERATIONS_TOKENS=olga:operations-test-token", "POLICY_TOKENS=paul:policy-test-token",
]

pub fn with_server(scene: fn()) { scenarios.run(main.main, settings: staff_settings, scene) }

// The scene starts the server itself.
pub fn before_first_start(scene: fn()) {
  scenarios.run(main.main, autostart: false, settings: staff_settings, scene)
}

pub fn restart(days_later: Int = 0) {
  kill()
  move_clock(day * days_later)
  start([])
}

// Unlike a kill, this loses whatever wasn't synced.
pub fn restart_after_power_loss() {
  power_loss()
  start([])
}

// A field's JSON with no quotes, so that a date and a null are read in the same way.
pub fn value_in(reply: Reply, path: Str) -> Text { reply.json_at(path).replace(`"`, "") }

// A refusal's status and code, as in "409 id_taken".
pub fn refusal_in(reply: Reply) -> Text { "{reply.status()} {reply.text_at("error")}" }

// Expects a 400, and returns the field that it blames.
pub fn bad_field_in(reply: Reply) -> Text {
  expect reply.status() == 400
  reply.text_at("field")
}

pub fn with_token(name: Str, token: Str) -> TestClient {
  as_user(name).with_header("authorization", "Bearer {token}")
}

pub fn operations() -> TestClient { with_token("olga", "operations-test-token") }

pub fn officer() -> TestClient { with_token("paul", "policy-test-token") }

pub fn set_terms(program: Str, team: Str, period: Int, limit: Int = 100) -> Reply {
  terms = json.object().put("team", team).put("period_days", period).put("series_limit_days", limit)
  officer().put("/programs/{program}", terms.finish())
}

pub fn today() -> Text { operations().get("/today").text_at("today") }

// The service's date and any unconfirmed one, as in "2027-03-01 null".
pub fn dates_in(reply: Reply) -> Text {
  "{reply.text_at("today")} {value_in(reply, "unconfirmed")}"
}

pub fn dates() -> Text { dates_in(operations().get("/today")) }

pub fn confirm(client: TestClient, date: Str) -> Reply {
  client.post("/today", json.object().put("today", date).finish())
}

// Moves the clock, and gives the server a moment to notice.
pub fn jump_clock(days: Int) {
  move_clock(day * days)
  wait(3s)
}

// Moves the clock no more than a week ahead at a time, so that the server trusts it.
pub fn pass_days(count: Int) {
  jump_clock(min(count, 7))
  if count > 7 { pass_days(count - 7) }
}

pub fn try_observe(program: Str, id: Str) -> Reply {
  operations().post("/observations", json.object().put("id", id).put("program", program).finish())
}

// Sets up a program that has the same name as its team, with a series limit of 100 days.
pub fn plan(team: Str, period: Int, observations: [Text]) {
  expect set_terms(team, team, period).status() == 201
  for id in observations { expect try_observe(team, id).status() == 201 }
}

// Red's program has these observations, a period of 30 days and a limit of 365. Blue's has none,
// and 10 days and 100.
pub fn with_red_and_blue(observations: [Text], scene: fn()) {
  with_server(() => {
    expect set_terms("red", "red", period: 30, limit: 365).status() == 201
    for id in observations { expect try_observe("red", id).status() == 201 }
    plan("blue", 10, [])
    scene()
  })
}

pub fn try_deliver(id: Str) -> Reply { operations().post("/observations/{id}/delivery", `{}`) }

pub fn deliver(id: Str) { expect try_deliver(id).status() == 200 }

data Delivery is Json { on: Text, backdated: Bool? }

pub fn deliver_on(id: Str, date: Str, backdated: Bool? = none) -> Reply {
  operations().post("/observations/{id}/delivery", json.encode(Delivery { on: date, backdated }))
}

// An observation's status and release date, as in "exclusive 2027-03-11".
pub fn standing(id: Str) -> Text {
  reply = operations().get("/observations/{id}")
  "{reply.text_at("status")} {value_in(reply, "release_on")}"
}

pub fn listing(observations: [Text]) -> Text {
  json.object().put("observations", observations).finish()
}

pub fn link(series: Str, observations: [Text]) -> Reply {
  operations().post("/series/{series}/observations", listing(observations))
}

pub fn report_failure(id: Str, repeat: Str?) -> Reply {
  value = repeat.map(name => json.quote(name)) else "null"
  operations().post("/observations/{id}/failure", "\{\"repeat\":{value}}")
}

pub fn extend(observations: [Text], until: Str) -> Reply {
  extension = json.object().put("observations", observations).put("until", until)
  officer().post("/extensions", extension.finish())
}

pub fn combine(id: Str, observations: [Text]) -> Reply {
  product = json.object().put("id", id).put("observations", observations)
  operations().post("/products", product.finish())
}

// The newest version of a product, as in "public 2027-03-11" or "held 2027-03-11 by a".
pub fn product_standing(id: Str) -> Text {
  reply = operations().get("/products/{id}")
  date = value_in(reply, "products.0.release_on")
  summary = "{reply.text_at("products.0.status")} {date}"
  if reply.json_at("products.0.held_by") == "null" { return summary }
  "{summary} by {reply.text_at("products.0.held_by.id")}"
}

// Issues a team's key, and returns a client who uses it.
pub fn sign_in_team(team: Str) -> TestClient {
  with_token(team, officer().post("/teams/{team}/key", "").text_at("key"))
}

pub fn waive(team: TestClient, observations: [Text]) -> Reply {
  team.post("/waivers", listing(observations))
}

// `fields` is the body's JSON without its braces or its reason.
pub fn correct(client: TestClient, id: Str, fields: Str) -> Reply {
  client.post("/observations/{id}/corrections", "\{\"reason\":\"typo\",{fields}}")
}

// What a correction moved, as in "a 2028-02-29 to 2028-06-08, b 2028-02-29 to null".
pub fn moves(reply: Reply, at: Str = "moved") -> Text {
  lines = List.filled_by(reply.int_at("{at}.size"), i => {
    parts = ["id", "was", "now"].map(field => value_in(reply, "{at}.{i}.{field}"))
    "{parts[0]} {parts[1]} to {parts[2]}"
  })

  lines.join(", ")
}

// One of an observation's fields.
pub fn shown(id: Str, field: Str) -> Text {
  value_in(operations().get("/observations/{id}"), field)
}

pub fn corrections_of(id: Str) -> Reply { operations().get("/observations/{id}/corrections") }

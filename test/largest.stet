// Takes the built server to each of its limits, with the longest ids, and then kills it to see that
// what it released is still public.
import exec
import json
import settings
import tasks
import web

const program_size = 10_000
const list_size = 1_000
const products_per_observation = 1_000
const workers = 8

const operations_token = "operations-script-token"
const policy_token = "policy-script-token"

// Starts the server, and waits until it says that it's ready.
fn start() -> exec.Child {
  program = settings.program("PROGRAM") else panic("PROGRAM isn't set")
  options = exec.Start {
    output: :pipe,
    overrides: exec.any_environment(),
    env: [
      exec.Variable { name: "OPERATIONS_TOKENS", value: "olga:{operations_token}" },
      exec.Variable { name: "POLICY_TOKENS", value: "paul:{policy_token}" },
    ],
  }

  :started(server) = exec.start(program, options) else panic("the server didn't start")
  if Exec.stream(server, :output)?.next() is none { panic("the server didn't start") }
  server
}

fn client(token: Str) -> web.Client {
  url = settings.url("URL") else panic("URL isn't set")
  web.Client { site: web.site(url), auth: web.bearer_from_secret(copy token, url) }
}

fn send(caller: web.Client, method: Str, path: Url, body: Str) -> json.Doc {
  json.parse(caller.request(path, web.Request { method, body: :json(body) }).body)
}

fn name(number: Int) -> Text { number.zero_pad(64) }

fn listing(first: Int) -> json.Writer {
  json.object().put("observations", List.filled_by(list_size, i => name(first + i)))
}

fn timed<E>(label: Str, work: fn() fails E) {
  began = Clock.monotonic()
  work()
  Console.print("{label}: {Clock.monotonic() - began}")
}

fn set_period(days: Int) {
  terms = json.object().put("team", "red").put("period_days", days).put("series_limit_days", 100)
  _ = send(client(policy_token), "PUT", "/programs/{name(0)}", terms.finish())
}

fn fill_program(operations: web.Client) {
  _ = tasks.map_index(workers, worker => {
    for i in worker..program_size by workers {
      observation = json.object().put("id", name(i)).put("program", name(0))
      _ = send(operations, "POST", "/observations", observation.finish())
      _ = send(operations, "POST", "/observations/{name(i)}/delivery", `{}`)
    }
  })
}

// The last product is made from all the others.
fn fill_products(operations: web.Client) {
  var versions = List<Text>()
  for i in 1..products_per_observation {
    _ = send(operations, "POST", "/products", listing(0).put("id", name(i)).finish())
    versions.push(json.object().put("id", name(i)).put("version", 1).finish())
  }

  _ = send(operations, "POST", "/products", "\{\"id\":\"all\",\"products\":[{versions.join(",")}]}")
}

// The second version lists the first as often as a request has room for.
fn embargo_product(operations: web.Client) {
  first = listing(list_size).put("id", "e").put("embargo_until", "9999-12-31")
  _ = send(operations, "POST", "/products", first.finish())
  versions = List.filled(11_000, `{"id":"e","version":1}`).join(",")
  second = "\{\"products\":[{versions}],\"embargo_until\":\"9999-12-30\"}"
  reply = send(operations, "POST", "/products/e/reprocessing", second)
  if reply.at("release_on").text() != "9999-12-31" { panic("an input's embargo is lost") }
  require_conflict(operations, "/products/e/reprocessing", listing(list_size).finish())
  _ = send(operations, "POST", "/products/e/reprocessing", "\{\"products\":[{versions}]}")
}

fn require_size(reply: json.Doc, field: Str, size: Int) {
  if reply.at(field).items().count() != size { panic("a reply's list has the wrong size") }
}

fn require_exclusive(caller: web.Client) {
  observation = json.parse(caller.get("/observations/{name(0)}").body)
  if observation.at("status").text() != "exclusive" { panic("data was released without notice") }
}

fn require_conflict(caller: web.Client, path: Url, body: Str) {
  sent = caller.send(path, web.Request { method: "POST", body: :json(body) })
  if sent.status() != some(409) { panic("a request that should conflict didn't get 409") }
}

fn correct(caller: web.Client, observation: Int, fields: Str, moved: Int) {
  body = "\{\"reason\":\"{"🔭".repeat(500)}\",{fields}}"
  path: Url = "/observations/{name(observation)}/corrections"
  timed("correct {fields}", () => require_size(send(caller, "POST", path, body), "moved", moved))
}

// The whole program is in one series. Each of these moves all of it, and the second gives it
// notice.
fn correct_series(operations: web.Client) {
  (withdrawn, ancient) = (program_size - 1, program_size - 2)
  correct(operations, withdrawn, `"delivered_on":null`, moved: program_size)
  correct(
    operations,
    ancient,
    `"delivered_on":"1970-01-01","backdated":true`,
    moved: program_size - 1,
  )
  correct(operations, ancient, `"series":null,"preview":true`, moved: program_size - 2)
  correct(operations, ancient, `"series":null`, moved: program_size - 2)
}

// Puts back the old visit that `correct_series` unlinked, which mustn't release the others.
fn relink_old_data(operations: web.Client) {
  with_ancient = listing(program_size - list_size).finish()
  timed(
    "link old data",
    () => _ = send(operations, "POST", "/series/{name(0)}/observations", with_ancient),
  )
  require_exclusive(operations)
}

// Makes many attempts at one visit, moves them to another program, and then parts the first from
// the rest. A whole program of them takes a minute to record, so that's left to slow/attempts.sh.
fn correct_attempts(operations: web.Client, officer: web.Client) {
  attempts = if settings.has("ALL_ATTEMPTS") { program_size } else { 2_000 }
  first = program_size
  terms = `{"team":"red","period_days":10,"series_limit_days":100}`
  for program in ["unlucky", "right"] { _ = send(officer, "PUT", "/programs/{program}", terms) }
  _ = send(
    operations,
    "POST",
    "/observations",
    json.object().put("id", name(first)).put("program", "unlucky").finish(),
  )
  for i in first..first + attempts - 1 {
    _ = send(
      operations,
      "POST",
      "/observations/{name(i)}/failure",
      json.object().put("repeat", name(i + 1)).finish(),
    )
  }

  _ = send(operations, "POST", "/observations/{name(first)}/delivery", `{}`)
  to_full = json.object().put("reason", "typo").put("program", name(0)).finish()
  require_conflict(officer, "/observations/{name(first)}/corrections", to_full)
  correct(officer, first, `"program":"right"`, moved: 0)
  correct(operations, first, `"failure":null`, moved: 1)
}

fn main() {
  var server = start()
  (operations, officer) = (client(operations_token), client(policy_token))
  team = client(send(officer, "POST", "/teams/red/key", `{}`).at("key").text())
  set_period(10)

  timed("record and deliver", () => fill_program(operations))
  require_conflict(
    operations,
    "/observations",
    json.object().put("id", "extra").put("program", name(0)).finish(),
  )

  timed("give notice of a period of 0", () => set_period(0))
  require_exclusive(operations)
  set_period(10)

  timed("combine", () => fill_products(operations))
  require_conflict(operations, "/products", listing(0).put("id", "extra").finish())
  timed("embargo", () => embargo_product(operations))

  timed(
    "link",
    () => for first in 0..program_size by list_size {
      _ = send(operations, "POST", "/series/{name(0)}/observations", listing(first).finish())
    },
  )

  correct_series(operations)
  relink_old_data(operations)
  timed("change the period", () => set_period(36_525))
  timed("fail", () => correct_attempts(operations, officer))
  timed(
    "list releases",
    () => require_size(json.parse(team.get("/releases?limit=200").body), "releases", 200),
  )
  timed("list products", () => _ = team.get("/products?limit=200"))
  timed(
    "extend",
    () => _ = send(officer, "POST", "/extensions", listing(0).put("until", "9999-12-31").finish()),
  )
  correct(officer, 0, `"extended_until":null`, moved: 1)
  timed(
    "waive",
    () => require_size(
      send(team, "POST", "/waivers", listing(0).finish()),
      "products",
      products_per_observation,
    ),
  )

  _ = exec.stop(server, :kill, 0s)
  timed("restart", () => server = start())
  product = json.parse(team.get("/products/all").body)
  if product.at("products").item(0).at("status").text() != "public" { panic("the waiver is lost") }
  require_size(json.parse(team.get("/observations/{name(0)}/corrections").body), "corrections", 4)
  if exec.stop(server, :term, 10s) is not :exited(0) { panic("the server didn't stop cleanly") }
}

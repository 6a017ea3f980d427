// Takes the server and the plain archive through generated histories, and compares them at each
// step.
import json
import sim
import time
import server/scenarios { Reply, TestClient, power_loss, start }
import ./helpers {
  deliver_on, extend, link, operations, pass_days, report_failure, set_terms, sign_in_team,
  try_observe, waive, with_server,
}
import ./model { Archive, Product, Terms, Visit }

type Step = deliver | fail_visit | link | extend | set_terms | combine | waive | wait | lose_power

// More than any limit and period together.
const horizon = 20

fn date(day: Int) -> Text {
  (time.Date { year: 2027, month: 3, day: 1 }.plus_days(day) else panic("it's near 2027")).text()
}

fn date_json(day: Int?) -> Text { day.map(on => json.quote(date(on))) else "null" }

fn expect_outcome(reply: Reply, is_accepted: Bool) {
  expect reply.status() == if is_accepted { 200 } else { 409 }
}

fn combine(edit archive: Archive, visits: List<Int>) {
  products = List.filled_by(archive.products.size, i => i).filter(_ => Sim.below(3) == 0)
  versions = products.map(i => json.object().put("id", "m{i}").put("version", 1).finish())
  observations = json.encode(visits.map(i => "v{i}"))
  body = """
    \{"id":"m{archive.products.size}","observations":{observations},"products":[{versions.join(",")}]}
    """

  expect operations().post("/products", body).status() == 201
  archive.products.push(Product { visits, products })
}

fn ids_at(reply: Reply, list: Str, field: Str = "") -> Set<Text> {
  Set.of(List.filled_by(reply.int_at("{list}.size"), i => reply.text_at("{list}.{i}{field}")))
}

fn ids_where(prefix: Str, count: Int, is_wanted: fn(Int) -> Bool) -> Set<Text> {
  Set.of(List.filled_by(count, i => i).filter(is_wanted).map(i => "{prefix}{i}"))
}

fn waive_both(edit archive: Archive, teams: [TestClient], team: Int, chosen: [Int]) {
  before = copy archive
  reply = waive(teams[team], chosen.map(i => "v{i}"))
  if not archive.waive(team, chosen) {
    at_fault = archive.visits[reply.text_at("id")[1..].to_int() else panic("it names a visit")]
    expect reply.status() == if at_fault.team != team { 403 } else { 409 }
    return
  }

  archive.release_what_is_due()
  expect ids_at(reply, "observations")
    == ids_where("v", before.visits.size, i => archive.visits[i] != before.visits[i])
  expect ids_at(reply, "products", ".id")
    == ids_where("m", before.products.size, i => archive.products[i] != before.products[i])
}

fn take_step(edit archive: Archive, teams: [TestClient], step: Step) {
  (visit, other) = (Sim.below(archive.visits.size), Sim.below(archive.visits.size))
  team = archive.visits[visit].team
  match step {
    :deliver => for each_visit in [visit, other] {
      on = archive.today - Sim.below(3)
      expect_outcome(deliver_on("v{each_visit}", date(on)), archive.deliver(each_visit, on))
    }
    :fail_visit => {
      repeat = if Sim.below(3) > 0 { some("v{archive.visits.size}") } else { none }
      expect_outcome(
        report_failure("v{visit}", repeat),
        archive.record_failure(visit, repeat is not none),
      )
    }
    :link => {
      series = Sim.below(2)
      for each_visit in [visit, other] {
        expect_outcome(link("s{series}", ["v{each_visit}"]), archive.link(each_visit, series))
      }
    }
    :extend => {
      until = archive.today + 1 + Sim.below(12)
      expect_outcome(extend(["v{visit}"], date(until)), archive.extend(visit, until))
    }
    :set_terms => {
      terms = Terms { period: Sim.below(8), limit: Sim.below(8) }
      expect set_terms("p{team}", "t{team}", terms.period, terms.limit).status() == 200
      archive.terms[team] = terms
    }
    :combine => combine(edit archive, [visit, other])
    :waive => waive_both(edit archive, teams, team, [visit, sim.one_of([visit, other])])
    :wait => {
      days = 1 + Sim.below(3)
      pass_days(days)
      archive = archive.after_days(days)
    }
    :lose_power => {
      power_loss()
      start([])
    }
  }

  archive.release_what_is_due()
}

fn compare(archive: Archive) {
  future = archive.after_days(horizon)
  for i, visit in archive.visits {
    reply = operations().get("/observations/v{i}")
    expect reply.text_at("status") == archive.status(visit)
    expect reply.json_at("release_on") == date_json(future.visits[i].released)
  }

  for i, product in archive.products {
    reply = operations().get("/products/m{i}")
    expect (reply.text_at("products.0.status") == "public") == (product.released is not none)
    expect reply.json_at("products.0.release_on") == date_json(future.products[i].released)
    if product.released is not none { continue }

    last_inputs = ids_where("v", archive.visits.size, visit => {
      archive.is_made_from(i, visit)
        and future.visits[visit].released == future.products[i].released
    })

    expect last_inputs.keys().min() == reply.text_at("products.0.held_by.id")
  }

  upcoming = ids_where("v", archive.visits.size, i => future.visits[i] != archive.visits[i])
  expect ids_at(operations().get("/releases"), "releases", ".observation.id") == upcoming
}

test "the server agrees with an archive that's run a day at a time" (steps: [Step; 30])
    with scenarios {
  set_time_limit(5m)
  with_server(() => {
    var archive = Archive { terms: [Terms { period: 4, limit: 3 }, Terms { period: 6, limit: 5 }] }
    for team, terms in archive.terms {
      expect set_terms("p{team}", "t{team}", terms.period, terms.limit).status() == 201
    }

    for i, team in [0, 0, 0, 1, 1] {
      expect try_observe("p{team}", "v{i}").status() == 201
      archive.visits.push(Visit { team, first_attempt: i })
    }

    teams = [sign_in_team("t0"), sign_in_team("t1")]
    for step in steps {
      take_step(edit archive, teams, step)
      compare(archive)
    }
  })
}

// Takes the server and the plain archive through generated histories, and compares them at each
// step.
import json
import random { Rng }
import server/scenarios { Reply, TestClient }
import ./comparisons { Entry, compare, date, date_json, entry_json, versions_json, visit_ids }
import ./helpers {
  correct, deliver_on, extend, link, officer, operations, pass_days, report_failure,
  restart_after_power_loss, set_terms, sign_in_team, try_observe, waive, with_server,
}
import ./model { Archive, Product, Terms, Visit }

type Step =
  | deliver
  | fail_visit
  | link
  | extend
  | set_terms
  | hand_over
  | reprocess_visit
  | combine
  | reprocess_product
  | waive
  | wait
  | lose_power
  | correct
  | embargo

fn expect_outcome(reply: Reply, is_accepted: Bool) {
  expect reply.status() == if is_accepted { 200 } else { 409 }
}

// Records a new product or the next version of one, from these visits and some earlier versions.
fn add_version(
  edit archive: Archive,
  edit rng: Rng,
  id: Text,
  visits: List<Int>,
  embargo_until: Int? = none,
) {
  products = List.filled_by(archive.products.size, i => i).filter(_ => rng.below(3) == 0)
  version = archive.products.count(product => product.id == id) + 1
  observations = json.encode(visits.map(i => "v{i}"))
  versions = versions_json(products.map(i => archive.products[i]))
  var fields = "\"observations\":{observations},\"products\":{versions}"
  if embargo_until is not none { fields += ",\"embargo_until\":{date_json(embargo_until)}" }
  if version == 1 { fields += ",\"id\":\"{id}\"" }
  path = if version == 1 { "/products" } else { "/products/{id}/reprocessing" }

  is_too_soon = embargo_until is some(day) and day <= archive.today
  is_accepted = visits.size + products.size > 0 and not is_too_soon
  if is_accepted and embargo_until is none and archive.would_drop_embargo(id, products) {
    expect operations().post(path, "\{{fields}}").status() == 409
    fields += `,"embargo_until":null`
  }

  expect operations().post(path, "\{{fields}}").status() == if is_accepted { 201 } else { 400 }
  if is_accepted {
    archive.products.push(Product { id, version, visits, products, embargo_until })
  }
}

fn waive_both(edit archive: Archive, teams: [TestClient], team: Int, chosen: [Int]) {
  before = copy archive
  reply = waive(teams[team], chosen.map(i => "v{i}"))
  if not archive.waive(team, chosen) {
    at_fault = reply.text_at("id")[1..].to_int() else panic("it names a visit")
    expect reply.status() == if archive.team_of(at_fault) != team { 403 } else { 409 }
    return
  }

  archive.release_what_is_due()
  expect json.decode<List<Text>>(reply.json_at("observations")).sorted()
    == visit_ids(before, i => archive.visits[i] != before.visits[i])
  expect reply.json_at("products")
    == versions_json(archive.products.filter(product => not before.products.has(product)))
}

fn set_terms_both(edit archive: Archive, program: Int, terms: Terms) {
  expect set_terms("p{program}", "t{terms.team}", terms.period, terms.limit).status() == 200
  archive.set_terms(program, terms)
}

// Returns the JSON to send after the entry's name, and whether the archive accepted it.
fn correct_archive(edit archive: Archive, edit rng: Rng, visit: Int, entry: Entry) -> (Text, Bool) {
  is_withdrawn = rng.below(3) == 0
  match entry {
    :delivered_on => {
      on = if is_withdrawn { none } else { some(archive.today - delivery_age(edit rng)) }
      is_backdated = rng.below(2) == 0
      value = "{date_json(on)},\"backdated\":{is_backdated}"
      (value, archive.correct_delivery(visit, on, is_backdated))
    }
    :failure => ("null", archive.withdraw_failure(visit))
    :series => ("null", archive.unlink(visit))
    :extended_until => {
      until = if is_withdrawn { none } else { some(archive.today + 1 + rng.below(19)) }
      (date_json(until), archive.correct_extension(visit, until))
    }
    :program => {
      program = rng.below(archive.terms.size)
      (json.quote("p{program}"), archive.correct_program(visit, program))
    }
  }
}

fn correct_both(edit archive: Archive, edit rng: Rng, visit: Int, entry: Entry) {
  (was, planned) = (entry_json(archive, visit, entry), archive.release_days())
  (value, is_accepted) = correct_archive(edit archive, edit rng, visit, entry)
  (client, name) = if entry is :extended_until | :program {
    (officer(), "paul")
  } else {
    (operations(), "olga")
  }

  preview = correct(client, "v{visit}", "\"preview\":true,\"{entry}\":{value}")
  reply = correct(client, "v{visit}", "\"{entry}\":{value}")
  expect preview.body == reply.body
  expect_outcome(reply, is_accepted)
  if not is_accepted { return }

  archive.give_notice(planned)
  fields = "\"observation\":\"v{visit}\",\"field\":\"{entry}\",\"was\":{was},"
    + "\"now\":{entry_json(archive, visit, entry)},\"reason\":\"typo\",\"by\":\"{name}\","
    + "\"on\":{date_json(archive.today)}"
  var moved = List<Text>()
  for i, day in archive.release_days() {
    move = "\{\"id\":\"v{i}\",\"was\":{date_json(planned[i])},\"now\":{date_json(day)}}"
    own: List<Text> = if day == planned[i] { [] } else { [move] }
    if i == visit or not own.is_empty() {
      archive.visits[i].corrections.push(record_json(fields, own))
    }

    moved += own
  }

  expect reply.body == record_json(fields, moved.sorted())
}

fn record_json(fields: Str, moved: [Text]) -> Text { "\{{fields},\"moved\":[{moved.join(",")}]}" }

fn delivery_age(edit rng: Rng) -> Int {
  if rng.below(5) == 0 { 29 + rng.below(4) } else { rng.below(3) }
}

fn take_step(edit archive: Archive, edit rng: Rng, teams: [TestClient], step: Step) {
  (visit, other) = (rng.below(archive.visits.size), rng.below(archive.visits.size))
  (program, team) = (archive.visits[visit].program, archive.team_of(visit))
  match step {
    :deliver => for each_visit in [visit, other] {
      (on, is_backdated) = (archive.today - delivery_age(edit rng), rng.below(2) == 0)
      expect_outcome(
        deliver_on("v{each_visit}", date(on), is_backdated),
        archive.deliver(each_visit, on, is_backdated),
      )
    }
    :fail_visit => {
      repeat = if rng.below(3) > 0 { some("v{archive.visits.size}") } else { none }
      expect_outcome(
        report_failure("v{visit}", repeat),
        archive.record_failure(visit, repeat is not none),
      )
    }
    :link => {
      series = rng.below(2)
      for each_visit in [visit, other] {
        expect_outcome(link("s{series}", ["v{each_visit}"]), archive.link(each_visit, series))
      }
    }
    :extend => {
      until = archive.today + 1 + rng.below(12)
      expect_outcome(extend(["v{visit}"], date(until)), archive.extend(visit, until))
    }
    :set_terms => {
      terms = Terms { team, period: rng.below(8), limit: rng.below(8) }
      set_terms_both(edit archive, program, terms)
    }
    :hand_over => {
      terms = Terms { ..archive.terms[program], team: 1 - team }
      set_terms_both(edit archive, program, terms)
    }
    :reprocess_visit => {
      reply = operations().post("/observations/v{visit}/reprocessing", "")
      expect_outcome(reply, archive.reprocess(visit))
    }
    :combine => add_version(edit archive, edit rng, "m{archive.products.size}", [visit, other])
    :reprocess_product => if not archive.products.is_empty() {
      id = archive.products[rng.below(archive.products.size)].id
      add_version(edit archive, edit rng, id, [visit, other].first_items(rng.below(3)))
    }
    :embargo => {
      ids = archive.products.map(product => product.id) + ["m{archive.products.size}"]
      (id, until) = (ids[rng.below(ids.size)], archive.today - 1 + rng.below(12))
      add_version(edit archive, edit rng, id, [visit], until)
    }
    :waive => {
      caller = if rng.below(4) == 0 { 1 - team } else { team }
      waive_both(edit archive, teams, caller, [visit, [visit, other][rng.below(2)]])
    }
    :wait => {
      days = 1 + rng.below(3)
      pass_days(days)
      archive = archive.after_days(days)
    }
    :lose_power => { restart_after_power_loss() }
    :correct => {
      entry = Entry.all[rng.below(Entry.all.size)]

      // Most of these have that entry, so that few corrections are refused.
      choices = List
        .filled_by(archive.visits.size, i => i)
        .filter(i => i == visit or entry_json(archive, i, entry) != "null")
      correct_both(edit archive, edit rng, choices[rng.below(choices.size)], entry)
    }
  }

  archive.release_what_is_due()
}

// `rng` chooses what each step acts on.
fn run_history(steps: [Step], edit rng: Rng) {
  with_server(() => {
    var archive = Archive {
      terms: [Terms { team: 0, period: 4, limit: 3 }, Terms { team: 1, period: 6, limit: 5 }],
    }

    for program, terms in archive.terms {
      expect set_terms("p{program}", "t{terms.team}", terms.period, terms.limit).status() == 201
    }

    for i, program in [0, 0, 0, 1, 1] {
      expect try_observe("p{program}", "v{i}").status() == 201
      archive.visits.push(Visit { program, first_attempt: i })
    }

    teams = [sign_in_team("t0"), sign_in_team("t1")]
    for step in steps {
      take_step(edit archive, edit rng, teams, step)
      compare(archive, through: archive.today - 1 + rng.below(12), page_size: 1 + rng.below(2))
    }
  })
}

test "the server agrees with an archive that's run a day at a time" (steps: [Step; 30], seed: u64)
    with scenarios {
  set_time_limit(5m)
  var rng = random.new(seed)
  run_history(steps, edit rng)
}

// A plain run gives the test above only four inputs, but it runs every one of these.
test "the server agrees with the archive over a hundred fixed histories" with scenarios {
  set_time_limit(5m)
  var rng = random.new(each(0..100))

  // These try the basic rules, so no correction undoes an entry, and no embargo hides a product's
  // date. The next two tests add those steps.
  choices = Step.all.filter(step => step is not :correct | :embargo)
  steps = List.filled_by(30, _ => choices[rng.below(choices.size)])
  run_history(steps, edit rng)
}

test "the server agrees with the archive over sixty histories with many corrections"
    with scenarios {
  set_time_limit(5m)
  var rng = random.new(each(0..60))
  kinds: List<Step> = [:deliver, :fail_visit, :link, :extend, :wait]

  // An embargo could hide what a correction does to a product's date. The next test mixes the two.
  choices = kinds + Step.all.filter(step => step is not :embargo) + List.filled(10, Step.correct)
  run_history(List.filled_by(40, _ => choices[rng.below(choices.size)]), edit rng)
}

test "the server agrees with the archive over forty histories with many embargoes" with scenarios {
  set_time_limit(5m)
  var rng = random.new(each(0..40))
  kinds: List<Step> = [:deliver, :deliver, :combine, :waive, :waive, :wait, :wait]
  choices = kinds + Step.all + List.filled(4, Step.embargo)
  run_history(List.filled_by(40, _ => choices[rng.below(choices.size)]), edit rng)
}

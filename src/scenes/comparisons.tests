// Compares what the server shows with the plain archive.
import json
import time
import ./helpers { corrections_of, operations }
import ./model { Archive, Product, Visit, horizon }

pub fn date(day: Int) -> Text {
  (time.Date { year: 2027, month: 3, day: 1 }.plus_days(day) else panic("it's near 2027")).text()
}

pub fn date_json(day: Int?) -> Text { day.map(on => json.quote(date(on))) else "null" }

// The ids of the visits at some positions, sorted.
pub fn visit_ids(archive: Archive, is_wanted: fn(Int) -> Bool) -> List<Text> {
  List.filled_by(archive.visits.size, i => i).filter(is_wanted).map(i => "v{i}").sorted()
}

// In order of id, and then of version.
pub fn versions_json(products: [Product]) -> Text {
  versions = products.map(product => (product.id, product.version)).sorted()
  items =
    versions.map(((id, version)) => json.object().put("id", id).put("version", version).finish())
  "[{items.join(",")}]"
}

pub type Entry = delivered_on | failure | series | extended_until | program

pub fn entry_json(archive: Archive, index: Int, entry: Entry) -> Text {
  visit = archive.visits[index]
  match entry {
    :delivered_on => date_json(visit.delivered)
    :failure if visit.is_repeated => "\{\"repeated_by\":\"v{archive.later_attempts(index)[0]}\"}"
    :failure => visit.abandoned.map(day => "\{\"abandoned_on\":{date_json(day)}}") else "null"
    :series => visit.series.map(series => json.quote("s{series}")) else "null"
    :extended_until => date_json(visit.extended_until)
    :program => json.quote("p{visit.program}")
  }
}

// The list of releases is read whole, and again in pages as far as the day `through`.
pub fn compare(archive: Archive, through: Int, page_size: Int) {
  future = archive.after_days(horizon)
  for i in 0..archive.visits.size { compare_visit(archive, future, i) }
  for i in 0..archive.products.size { compare_product(archive, future, i) }
  for series in Set.of(archive.visits.filter_map(visit => visit.series)) {
    compare_series(archive, series)
  }

  expect listed_releases("", 200) == upcoming(archive, future, future.today)
  expect listed_releases(date(through), page_size) == upcoming(archive, future, through)
}

// Each day from `first` to the horizon.
fn days_from(archive: Archive, first: Int) -> List<Int> {
  List.filled_by(archive.today + horizon - first, i => first + i)
}

fn is_awaited(visit: Visit) -> Bool {
  visit.delivered is none and visit.abandoned is none and not visit.is_repeated
}

fn compare_visit(archive: Archive, future: Archive, index: Int) {
  visit = archive.visits[index]
  reply = operations().get("/observations/v{index}")
  expect reply.text_at("status") == archive.status(visit)
  expect reply.json_at("release_on") == date_json(future.visits[index].released)
  for entry in Entry.all {
    expect reply.json_at(entry.name) == entry_json(archive, index, entry)
  }

  expect reply.json_at("notice_until") == date_json(visit.notice_until)
  expect reply.json_at("is_waived") == "{visit.is_waived}"
  expect reply.int_at("times_reprocessed") == visit.times_reprocessed
  expect corrections_of("v{index}").json_at("corrections") == "[{visit.corrections.join(",")}]"

  awaited = visit_ids(archive, i => {
    archive.status(visit) == "awaiting_series"
      and visit.shares_clock_with(archive.visits[i])
      and is_awaited(archive.visits[i])
  })

  expect reply.json_at("waiting_for") == (awaited.first().map(id => json.quote(id)) else "null")
  if visit.released is none and visit.delivered is some(delivered) {
    days = days_from(archive, delivered)
    expect reply.json_at("clock_starts_on")
      == date_json(days.first_where(day => archive.had_clock_started(visit, day)))
  }
}

fn compare_series(archive: Archive, series: Int) {
  reply = operations().get("/series/s{series}")
  linked = visit_ids(archive, i => archive.visits[i].series == series)
  awaited = visit_ids(archive, i => linked.has("v{i}") and is_awaited(archive.visits[i]))
  expect reply.json_at("observations") == json.encode(linked)
  expect reply.json_at("waiting_for") == json.encode(awaited)

  members = archive.visits.filter(visit => visit.series == series)
  first_delivery = members.filter_map(visit => visit.delivered).min()
  limit_on = first_delivery.map(day => day + archive.terms[members[0].program].limit)
  expect reply.json_at("limit_on") == date_json(limit_on)

  // A series has no dates until it has data.
  days = first_delivery.map(first => days_from(archive, first)) else []
  finished_on = days.first_where(day => members.all(visit => visit.is_settled_by(day)))
  started_on = days.first_where(day => members.any(visit => archive.had_clock_started(visit, day)))
  expect reply.json_at("finished_on") == date_json(finished_on)
  expect reply.json_at("clock_starts_on") == date_json(started_on)
}

// The first by id of a product's visits that are released last, or never, unless they're public.
fn holder(archive: Archive, future: Archive, product: Int) -> Text? {
  days = future.visits.map(visit => visit.released else Int.max_value())
  waiting = List
    .filled_by(archive.visits.size, i => i)
    .filter(i => archive.is_made_from(product, i) and archive.visits[i].released is none)
  visit_ids(archive, i => waiting.has(i) and waiting.all(other => days[other] <= days[i])).first()
}

fn compare_product(archive: Archive, future: Archive, index: Int) {
  Product { id, version, products, embargo_until, released, .. } = archive.products[index]
  reply = operations().get("/products/{id}")
  at = "products.{archive.products.count(newer => newer.id == id and newer.version > version)}"
  expect reply.int_at("{at}.version") == version
  expect (reply.text_at("{at}.status") == "public") == (released is not none)
  expect reply.json_at("{at}.release_on") == date_json(future.products[index].released)
  expect reply.json_at("{at}.observations")
    == json.encode(visit_ids(archive, visit => archive.is_made_from(index, visit)))
  expect reply.json_at("{at}.embargo_until") == date_json(embargo_until)
  expect reply.json_at("{at}.inherited_embargo_until")
    == date_json(archive.embargoes_in(products).max())

  if holder(archive, future, index) is some(visit) {
    expect reply.text_at("{at}.held_by.id") == visit
  } else {
    expect reply.json_at("{at}.held_by") == "null"
  }
}

data Upcoming { on: Text, observation: Text, products: Text }

fn upcoming(archive: Archive, future: Archive, through: Int) -> List<Upcoming> {
  held =
    List.filled_by(archive.products.size, i => i).filter(i => archive.products[i].released is none)
  var releases = List<Upcoming>()
  for day in archive.today + 1..=through {
    for observation in visit_ids(future, i => future.visits[i].released == day) {
      freed = held
        .filter(
          i => holder(archive, future, i) == observation and future.products[i].released == day
        )
        .map(i => archive.products[i])
      releases.push(Upcoming { on: date(day), observation, products: versions_json(freed) })
    }
  }

  releases
}

// Follows the pages to the end. All but the last have to be full.
fn listed_releases(through: Str, page_size: Int) -> List<Upcoming> {
  var releases = List<Upcoming>(), cursor = ""
  loop {
    page = operations().get("/releases?through={through}&limit={page_size}&from={cursor}")
    size = page.int_at("releases.size")
    for i in 0..size {
      observation = page.text_at("releases.{i}.observation.id")
      expect releases.all(earlier => earlier.observation != observation)
      releases.push(Upcoming {
        on: page.text_at("releases.{i}.observation.release_on"),
        observation,
        products: page.json_at("releases.{i}.products"),
      })
    }

    is_last = page.json_at("next") == "null"
    expect size == page_size or (is_last and size < page_size)
    if is_last { return releases }
    cursor = page.text_at("next")
  }
}

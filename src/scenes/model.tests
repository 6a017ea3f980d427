// A slow, plain archive to compare the server with. It calculates no dates: it asks on each day
// what may be released, and finds a future date by letting days pass. Days count from 0.

// More than any limit and period together, and than any extension, notice or embargo.
pub const horizon = 20

pub data Terms { team: Int, period: Int, limit: Int }

// Programs, visits and versions of products are known by their positions in the Archive.
pub data Visit {
  program: Int,
  first_attempt: Int,
  series: Int? = none,
  delivered: Int? = none,
  times_reprocessed: Int = 0,
  is_repeated: Bool = false,
  abandoned: Int? = none,
  extended_until: Int? = none,
  notice_until: Int? = none,
  is_waived: Bool = false,
  released: Int? = none,
  corrections: List<Text> = [],  // The JSON of each record that it lists.
}

pub data Product {
  id: Text,
  version: Int,
  visits: List<Int>,
  products: List<Int>,
  embargo_until: Int?,
  released: Int? = none,
}

pub data Archive {
  terms: List<Terms>,  // by program
  visits: List<Visit> = [],
  products: List<Product> = [],
  today: Int = 0,
}

fn happened_by(event: Int?, day: Int) -> Bool { event is some(on) and on <= day }

pub fn Visit.shares_clock_with(self, other: Visit) -> Bool {
  other.first_attempt == @first_attempt or (@series is not none and other.series == @series)
}

pub fn Visit.is_settled_by(self, day: Int) -> Bool {
  @is_repeated or happened_by(@delivered, day) or happened_by(@abandoned, day)
}

pub fn Archive.had_clock_started(self, visit: Visit, day: Int) -> Bool {
  linked = @visits.filter(other => visit.shares_clock_with(other))
  is_complete = linked.all(other => other.is_settled_by(day))
  is_overdue = linked.any(other => happened_by(other.delivered, day - @terms[visit.program].limit))
  happened_by(visit.delivered, day) and (is_complete or is_overdue)
}

pub fn Archive.status(self, visit: Visit) -> Str {
  if visit.released is not none { return "public" }
  if visit.delivered is none { return "no_data" }
  if @had_clock_started(visit, @today) { "exclusive" } else { "awaiting_series" }
}

pub fn Archive.release_what_is_due(edit self) {
  for i, visit in copy @visits {
    is_due = @had_clock_started(visit, @today - @terms[visit.program].period)
      and (visit.extended_until else 0) <= @today
      and (visit.notice_until else 0) <= @today
    if is_due and visit.released is none { @visits[i].released = @today }
  }

  for i, product in copy @products {
    is_free = product.visits.all(input => @visits[input].released is not none)
      and product.products.all(input => @products[input].released is not none)
      and (product.embargo_until else 0) <= @today
    if is_free and product.released is none { @products[i].released = @today }
  }
}

pub fn Archive.after_days(take self, count: Int) -> Archive {
  for _ in 0..count {
    @today += 1
    @release_what_is_due()
  }

  self
}

// The day that each visit is released if nothing else happens.
pub fn Archive.release_days(self) -> List<Int?> {
  var future = self
  future.release_what_is_due()
  future.after_days(horizon).visits.map(visit => visit.released)
}

// `planned` has the release days from before a correction, a link or a change of terms.
pub fn Archive.give_notice(edit self, planned: [Int?]) {
  for i, day in @release_days() {
    if planned[i] is some(was) and day is some(now) and now < was and now - @today < 14 {
      notice = if was - @today < 14 { was } else { @today + 14 }
      @visits[i].notice_until = max(notice, @visits[i].notice_until else notice)
    }
  }
}

pub fn Archive.set_terms(edit self, program: Int, terms: Terms) {
  planned = @release_days()
  @terms[program] = terms
  @give_notice(planned)
}

// A visit's attempts are in the order that they were made.
pub fn Archive.later_attempts(self, visit: Int) -> List<Int> {
  List
    .filled_by(@visits.size, i => i)
    .filter(i => i > visit and @visits[i].first_attempt == @visits[visit].first_attempt)
}

pub fn Archive.is_made_from(self, product: Int, visit: Int) -> Bool {
  @products[product].visits.has(visit)
    or @products[product].products.any(input => @is_made_from(input, visit))
}

// The embargoes of these versions, and of all that they're made from.
pub fn Archive.embargoes_in(self, products: [Int]) -> List<Int> {
  products.filter_map(i => @products[i].embargo_until)
    + products.flat_map(i => @embargoes_in(@products[i].products))
}

// Whether the latest version of `id` has a running embargo that these inputs wouldn't pass on.
pub fn Archive.would_drop_embargo(self, id: Str, inputs: [Int]) -> Bool {
  latest = @products.find_last_where(product => product.id == id) else return false
  inherited = @embargoes_in(inputs)
  @embargoes_in([latest]).any(day => day > @today and inherited.all(other => other < day))
}

pub fn Archive.team_of(self, visit: Int) -> Int { @terms[@visits[visit].program].team }

// Each of the rest returns false if the request should be refused.

pub fn Archive.deliver(edit self, visit: Int, on: Int, is_backdated: Bool) -> Bool {
  if @visits[visit].delivered is not none or (@today - on > 30 and not is_backdated) {
    return false
  }

  @visits[visit].delivered = on
  true
}

pub fn Archive.reprocess(edit self, visit: Int) -> Bool {
  if @visits[visit].delivered is none { return false }
  @visits[visit].times_reprocessed += 1
  true
}

pub fn Archive.record_failure(edit self, visit: Int, is_repeated: Bool) -> Bool {
  Visit { program, first_attempt, series, .. } = @visits[visit]
  if @visits[visit].is_repeated or @visits[visit].abandoned is not none { return false }

  if is_repeated {
    @visits[visit].is_repeated = true
    @visits.push(Visit { program, first_attempt, series })
  } else {
    @visits[visit].abandoned = @today
  }

  true
}

pub fn Archive.link(edit self, visit: Int, series: Int) -> Bool {
  joining = @visits[visit]
  if joining.series is not none { return joining.series == series }
  if @visits.any(other => other.series == series and other.program != joining.program) {
    return false
  }

  planned = @release_days()
  for edit other in @visits {
    if other.first_attempt == joining.first_attempt { other.series = series }
  }

  @give_notice(planned)
  true
}

pub fn Archive.extend(edit self, visit: Int, until: Int) -> Bool {
  if @visits[visit].released is not none or (@visits[visit].extended_until else 0) > until {
    return false
  }

  @visits[visit].extended_until = until
  true
}

pub fn Archive.waive(edit self, team: Int, chosen: [Int]) -> Bool {
  if chosen.any(i => @team_of(i) != team or @visits[i].delivered is none) { return false }
  for i in chosen {
    if @visits[i].released is none {
      @visits[i] = Visit { ..@visits[i], released: @today, is_waived: true }
    }
  }

  true
}

pub fn Archive.correct_delivery(edit self, visit: Int, on: Int?, is_backdated: Bool) -> Bool {
  Visit { delivered, released, .. } = @visits[visit]
  if delivered is none or delivered == on { return false }
  if on is some(day) and @today - day > 30 and not is_backdated { return false }
  if released is some(day) and not happened_by(on, day) { return false }

  @visits[visit].delivered = on
  if on is none { @visits[visit].times_reprocessed = 0 }
  true
}

pub fn Archive.withdraw_failure(edit self, visit: Int) -> Bool {
  if not @visits[visit].is_repeated and @visits[visit].abandoned is none { return false }

  later = @later_attempts(visit)
  for i in later { @visits[i].first_attempt = later[0] }
  @visits[visit] = Visit { ..@visits[visit], is_repeated: false, abandoned: none }
  true
}

pub fn Archive.unlink(edit self, visit: Int) -> Bool {
  Visit { first_attempt, series, .. } = @visits[visit]
  for edit other in @visits {
    if other.first_attempt == first_attempt { other.series = none }
  }

  series is not none
}

pub fn Archive.correct_extension(edit self, visit: Int, until: Int?) -> Bool {
  Visit { extended_until, released, .. } = @visits[visit]
  if extended_until is none or extended_until == until or released is not none { return false }

  @visits[visit].extended_until = until
  true
}

pub fn Archive.correct_program(edit self, visit: Int, to: Int) -> Bool {
  Visit { program, first_attempt, series, .. } = @visits[visit]
  if program == to or series is not none { return false }

  for edit other in @visits {
    if other.first_attempt == first_attempt { other.program = to }
  }

  true
}

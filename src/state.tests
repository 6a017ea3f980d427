// These break each rule in `State.rules` on purpose. The routes never do, so nothing else would
// notice if a rule were weakened.
import ./records { Change, Name, Release }
import ./rescheduling { reschedule_without_notice }

fn released_on(day: Day, is_waived: Bool = false) -> Release {
  Release { clock_start: 0, on: day, is_waived }
}

// It's day 5, and the red team has a period of 10 days.
fn sample() -> State {
  var state = State { today: 5 }
  state.programs.put("p", Program { team: "red", period_days: 10, series_limit_days: 0 })
  delivered = Observation { program: "p", delivered_on: 0 }
  state.observations.put("public", Observation { ..delivered, release: released_on(5, true) })
  state.observations.put("exclusive", Observation { ..delivered, release: released_on(10) })
  extended = Observation { ..delivered, extended_until: 20, release: released_on(20) }
  state.observations.put("extended", extended)
  noticed = Observation { ..delivered, notice_until: 15, release: released_on(15) }
  state.observations.put("noticed", noticed)
  abandoned = Observation {
    program: "p",
    series: "s",
    failure: :abandoned_on(0),
    extended_until: 30,
  }

  state.observations.put("abandoned", abandoned)
  state.products.put(("m", 1), Product { sources: ["public"], recorded_on: 0 })
  record(edit state, "exclusive", :delivered_on(0, 1))
  state.effects.put(("exclusive", 0), Effect { was: 10, now: 11 })
  state
}

fn record(edit state: State, observation: Name, change: Change) {
  correction = Correction { observation, change, reason: "typo", by: "olga", on: 5 }
  state.corrections.insert(state.corrections.size(), correction)
}

// Whether the rules let this caller make the edit, just as the day `clock` begins.
fn passes_rules(
  before: State,
  clock: Int,
  user_id: Str,
  role: Role,
  make_edit: fn(edit State),
) -> Bool {
  var after = copy before
  var tx = saved_state.fake_tx(user_id, Moment.epoch() + 24h * clock, Int(role))
  make_edit(edit after)
  saved_state.run_rules(before, after, edit tx)
  tx.broken_rule is none
}

// By the clock, day 6 has just begun.
fn is_allowed(user_id: Str, make_edit: fn(edit State)) -> Bool {
  passes_rules(sample(), clock: 6, user_id, :team, make_edit)
}

fn may_move(before: State, to: Day, clock: Int, user_id: Str = "", role: Role = :team) -> Bool {
  passes_rules(before, clock, user_id, role, state => state.today = to)
}

fn may_set(user_id: Str, id: Str, release: Release?) -> Bool {
  is_allowed(user_id, state => _ = state.observations.update(id, row => { row.release = release }))
}

test "the date never goes back" {
  expect is_allowed("", state => state.today = 6)
  expect not is_allowed("", state => state.today = 4)
}

test "the date never moves ahead of the clock" {
  expect not is_allowed("", state => state.today = 7)
}

test "only the policy officer moves the date by over 7 days, and only to the clock's" {
  expect may_move(sample(), to: 12, clock: 13)
  expect not may_move(sample(), to: 13, clock: 13)

  role = each(Role.all)
  expect may_move(sample(), to: 13, clock: 13, "anyone", role) == (role is :policy_officer)
  expect not may_move(sample(), to: 13, clock: 14, "anyone", role)
}

test "a new store takes any date, unless it was used on 1970-01-01" {
  expect may_move(State {}, to: 20_000, clock: 20_000)
  expect not may_move(State { ..sample(), today: 0 }, to: 20_000, clock: 20_000)
}

test "no caller but the policy officer moves the date" {
  expect not is_allowed(each("olga", "team:red"), state => state.today = 6)
}

test "a public observation keeps its release" {
  expect may_set("paul", "exclusive", released_on(30))
  expect not may_set("paul", "public", released_on(30))
  expect not may_set("paul", "public", none)
  expect not is_allowed("paul", state => state.observations.remove("public"))
}

test "a version of a product never changes" {
  product = Product { sources: ["exclusive"], recorded_on: 5 }
  expect is_allowed("olga", state => state.products.put(("m", 2), product))
  expect not is_allowed("olga", state => state.products.put(("m", 1), product))
  expect not is_allowed("olga", state => state.products.remove(("m", 1)))
}

test "only its team can give up an observation's period or extension" {
  expect may_set("team:red", "extended", released_on(5, is_waived: true))
  expect not may_set(each("team:blue", "red", ""), "exclusive", released_on(5, is_waived: true))
  expect not may_set("olga", "exclusive", released_on(9))
  expect not may_set("olga", "extended", released_on(19))
}

test "a team can't waive data by taking over its program in the same change" {
  expect not is_allowed("team:blue", state => {
    _ = state.programs.update("p", program => { program.team = "blue" })
    _ = state.observations.update("exclusive", row => { row.release = released_on(5, true) })
  })
}

fn may_edit(id: Str, make_edit: fn(edit Observation)) -> Bool {
  is_allowed("olga", state => _ = state.observations.update(id, make_edit))
}

test "an observation keeps what was recorded of it" {
  expect may_edit("abandoned", row => row.extended_until = 31)
  expect not may_edit("abandoned", row => row.extended_until = 29)
  expect not may_edit("abandoned", row => row.extended_until = none)
  expect not may_edit("abandoned", row => row.series = "other")
  expect not may_edit("abandoned", row => row.failure = none)
  expect not may_edit("abandoned", row => row.first_attempt = "public")
  expect not may_edit("abandoned", row => row.program = "other")
  expect not may_edit("public", row => row.delivered_on = 1)
  expect not is_allowed("olga", state => state.observations.remove("abandoned"))
}

test "only a waiver releases data before its notice ends" {
  expect may_set("team:red", "noticed", released_on(5, is_waived: true))
  expect may_set("paul", "noticed", released_on(16))
  expect not may_set("paul", "noticed", released_on(14))
  expect not may_edit("noticed", row => row.notice_until = 14)
  expect not may_edit("noticed", row => row.notice_until = none)
}

test "a notice outlasts a shorter period, and gives way to a longer one" {
  var state = sample()
  for (period_days, due) in [(0, 15), (16, 16), (14, 15)] {
    state.programs.put("p", Program { team: "red", period_days, series_limit_days: 0 })
    reschedule_without_notice(edit state, [state.observation("noticed").group("noticed")])
    expect state.observation("noticed").release == released_on(Day(due))
  }
}

// The record says that `change` was made to the observation `named`.
fn may_correct(named: Name, change: Change, id: Str, make_edit: fn(edit Observation)) -> Bool {
  is_allowed("olga", state => {
    record(edit state, named, change)
    _ = state.observations.update(id, make_edit)
  })
}

test "a delivery changes only as a new record says" {
  expect may_correct("public", :delivered_on(0, 1), "public", row => row.delivered_on = 1)
  expect not may_correct("public", :delivered_on(0, 2), "public", row => row.delivered_on = 1)
  expect not may_correct("public", :delivered_on(2, 1), "public", row => row.delivered_on = 1)
  expect not may_correct("noticed", :delivered_on(0, 1), "public", row => row.delivered_on = 1)
  expect not may_edit("exclusive", row => row.delivered_on = 1)
  expect not may_correct("extended", :delivered_on(0, 1), "extended", row => {
    row.delivered_on = 1
    row.extended_until = none
  })
}

test "a failure goes only as a new record says" {
  expect may_correct(
    "abandoned",
    :failure(:abandoned_on(0)),
    "abandoned",
    row => row.failure = none,
  )
  expect not may_correct(
    "abandoned",
    :failure(:abandoned_on(1)),
    "abandoned",
    row => row.failure = none,
  )
  expect not may_correct(
    "public",
    :failure(:abandoned_on(0)),
    "abandoned",
    row => row.failure = none,
  )
}

test "a link goes only as a new record says" {
  expect may_correct("abandoned", :series("s"), "abandoned", row => row.series = none)
  expect not may_correct("abandoned", :series("s"), "abandoned", row => row.series = "other")
  expect not may_correct("abandoned", :series("other"), "abandoned", row => row.series = none)
  expect not may_correct("public", :series("s"), "abandoned", row => row.series = none)
}

test "an extension shrinks only as a new record says" {
  change = Change.extended_until(30, 25)
  expect may_correct("abandoned", change, "abandoned", row => row.extended_until = 25)
  expect not may_correct("abandoned", change, "abandoned", row => row.extended_until = none)
  expect not may_correct("extended", change, "abandoned", row => row.extended_until = 25)
}

test "a program changes only as a new record says, and never in a series" {
  change = Change.program("p", "q")
  expect may_correct("public", change, "public", row => row.program = "q")
  expect not may_correct("public", change, "public", row => row.program = "other")
  expect not may_correct("public", :program("other", "q"), "public", row => row.program = "q")
  expect not may_correct("noticed", change, "public", row => row.program = "q")
  expect not may_correct("abandoned", change, "abandoned", row => row.program = "q")
  expect not may_correct("extended", change, "extended", row => {
    row.program = "q"
    row.extended_until = none
  })
}

type Slip = correction | link | period | limit

fn make_slip(edit state: State, slip: Slip) {
  match slip {
    :correction => record(edit state, "public", :delivered_on(0, 1))
    :link => _ = state.observations.update("public", row => { row.series = "s" })
    :period => _ = state.programs.update("p", program => { program.period_days = 0 })
    :limit => _ = state.programs.update("p", program => { program.series_limit_days = 1 })
  }
}

test "a correction, a link or new terms give 14 days' notice" {
  on = each(Day(18), Day(19))
  var before = sample()
  _ = before.observations.update("exclusive", row => { row.release = released_on(30) })

  may_hasten = passes_rules(before, clock: 5, "olga", :operations, state => {
    make_slip(edit state, each(Slip.all))
    _ = state.observations.update("exclusive", row => { row.release = released_on(on) })
  })

  expect may_hasten == (on == 19)
}

test "notice is given only where it's needed, for 14 days at most" {
  (slip, until) = (each(Slip.all), each(Day(19), Day(20)))
  may_give = is_allowed("olga", state => {
    make_slip(edit state, slip)
    _ = state.observations.update("abandoned", row => { row.notice_until = until })
  })

  expect may_give == (until == 19)
  expect not may_edit("abandoned", row => row.notice_until = 19)
}

test "a delivery or a correction needs a clock within 7 days" {
  lead = each(-8, -7, 7, 8)
  before = State { ..sample(), today: 100 }
  may_save = passes_rules(before, clock: 100 + lead, "anyone", each(Role.all), state => {
    if each(false, true) {
      make_slip(edit state, :correction)
    } else {
      _ = state.observations.update("abandoned", row => { row.delivered_on = 100 })
    }
  })

  expect may_save == (lead.abs() == 7)
}

test "the record of a correction never changes" {
  expect not is_allowed("olga", state => state.corrections.remove(0))
  expect not is_allowed("olga", state => _ = state.corrections.update(0, row => { row.by = "bo" }))
  expect not is_allowed("olga", state => state.effects.remove(("exclusive", 0)))
}

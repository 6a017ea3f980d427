// The stored data, and the rules that every change to it follows.
import error
import server/http { Request, Response, SignedIn }
import server/rules
import server/saved_state { Tx }
import server/store
import ./access { PolicyOfficer, Role }
import ./days { Day, day_of }
import ./policy
import ./records {
  Change, Correction, Effect, Group, Observation, Product, ProductKey, Program, team_user,
}
import ./refusals
import ./schedule

pub type State {
  // The date that every answer goes by. It's saved, and replies never go by the clock itself, so
  // setting the clock back can't hide what has been shown as public.
  pub readonly today: Day = 0,
  pub key_hashes: store.Table<Text, Text, store.InMemory, KeyIndexes> = store.Table(),  // by team
  pub programs: store.Table<Text, Program> = store.Table(),
  pub observations: store.Table<Text, Observation, store.InMemory, ObservationIndexes> =
    store.Table(),
  pub products: store.Table<ProductKey, Product, store.InMemory, ProductIndexes> = store.Table(),
  pub corrections: store.Table<Int, Correction> = store.Table(),  // numbered from 0

  // By observation and correction, for the one that it was made to and each one that it moved.
  pub effects: store.Table<(Text, Int), Effect> = store.Table(),
}

pub State is store.Tables

pub data KeyIndexes { hash: store.Index<Text> }

KeyIndexes is store.Indexes<Text, Text> {
  fn add_keys(edit self, _team: Text, hash: Text) { @hash.add_unique(hash) }
}

pub data ObservationIndexes {
  program: store.Index<Text>,
  group: store.Index<Group>,
  awaited_by: store.Index<Group>,
  release_on: store.Index<Int>,
}

pub ObservationIndexes is store.Indexes<Text, Observation> {
  fn add_keys(edit self, id: Text, observation: Observation) {
    @program.add(observation.program)
    @group.add(observation.group(id))
    if observation.is_awaited() { @awaited_by.add(observation.group(id)) }
    if observation.release is some(release) { @release_on.add(Int(release.on)) }
  }
}

pub data ProductIndexes { source: store.Index<Text> }

ProductIndexes is store.Indexes<ProductKey, Product> {
  fn add_keys(edit self, _key: ProductKey, product: Product) {
    claim every id: Text {
      @source.has(id) == ((old @source).has(id) or product.sources.any(source => source == id))
    }

    for id in product.sources { @source.add(id) }
  }
}

pub const database = saved_state.Database<State>.new()

// A clock that's more days ahead or behind than this may be wrong, which could release data early.
const max_trusted_jump: Day = 7

// Makes a request's change. It saves any new day first, in case the midnight job is running late.
pub fn save(
  request: Request,
  caller: SignedIn<Text>,
  change: saved_state.Edit<State, Response>,
) -> Response {
  catch_up()
  database.write(request, caller, (state, tx) => {
    clock = day_of(tx.now)
    if state.doubts(clock) {
      fail refusals.date_unconfirmed(is_behind: clock < state.today)
    }

    change(edit state, edit tx)
  })
}

// Like `save`, but while the date is unconfirmed it goes by the saved one.
pub fn save_even_if_unconfirmed(
  request: Request,
  officer: PolicyOfficer,
  change: saved_state.Edit<State, Response>,
) -> Response {
  catch_up()
  database.write(request, officer.caller, change)
}

fn is_by_officer(tx: Tx) -> Bool { tx.role == Int(Role.policy_officer) }

// Saves the clock's date, if that's a new day which needs no confirming.
pub fn catch_up() {
  if database.state().may_begin(day_of(Clock.now())) {
    database.change(rules.no_caller(), begin_day)
  }
}

pub fn begin_day(edit state: State, edit tx: Tx) {
  // Whoever's change this is part of, it confirms nothing.
  claim if (old state).has_date() { Int(state.today) - Int((old state).today) <= 7 }

  tx.allow_when_full()  // A full disk shouldn't hold up releases.
  clock = day_of(tx.now)
  if state.may_begin(clock) { state.today = clock }
}

fn State.may_begin(self, clock: Day) -> Bool { clock > @today and not @doubts(clock) }

// Catches up with the clock however far ahead it is, if `named` is its date.
pub fn State.confirm_day(edit self, named: Day, tx: Tx) {
  require is_by_officer(tx)
  spec is_far_behind = (old self).has_date() and Int(old @today) - Int(day_of(tx.now)) > 7
  claim succeeds == (named == day_of(tx.now) and not is_far_behind)
  claim @today == if succeeds and named > old @today { named } else { old @today }

  clock = day_of(tx.now)
  if clock < @today and @doubts(clock) { fail refusals.too_far_behind() }
  if named != clock { fail refusals.wrong_date() }
  @today = max(@today, named)
}

// Whether the clock's date counts as unconfirmed.
pub fn State.doubts(self, clock: Day) -> Bool {
  @has_date() and (clock > @today + max_trusted_jump or @today > clock + max_trusted_jump)
}

// A new store is at day 0. So is one whose clock said 1970-01-01, which counts as a date once there
// are observations to protect.
fn State.has_date(self) -> Bool { @today != 0 or @observations.size() > 0 }

pub fn State.team_with_key(self, hash: Str) -> Text? {
  (team, _) = try @key_hashes.find(it => it.hash, hash)
  team
}

pub fn State.program(self, id: Str) -> Program {
  @programs.get(id) else fail refusals.unknown("program", id)
}

pub fn State.observation(self, id: Str) -> Observation {
  @observations.get(id) else fail refusals.unknown("observation", id)
}

pub fn State.product(self, key: ProductKey) -> Product {
  @products.get(key) else fail refusals.unknown("product at version {key.1}", key.0)
}

pub fn State.products_from(self, observation: Str) -> List<ProductKey> {
  claim every key: ProductKey {
    result.has(key)
      == (@products.row(key) is some(product) and product.sources.any(id => id == observation))
  }

  @products.all_with_key(it => it.source, observation).keys()
}

pub fn State.members(self, group: Group) -> List<(Text, Observation)> {
  claim schedule.lists_group(result, @observations, group)

  @observations.all_with_key(it => it.group, group).to_list()
}

// Brings these groups' releases up to date. Call it after changing anything that they depend on.
pub fn State.reschedule(edit self, groups: [Group]) {
  claim schedule.moves_only(old self, self, groups), schedule.gives_whole_periods(old self, self)
  claim if succeeds {
    every was: State {
      if schedule.disturbs_only(was, old self, groups) { schedule.is_kept(was, self) }
    }
  }

  for done, group in groups {
    invariant schedule.moves_only(old self, self, groups[..done])
    invariant schedule.is_rescheduled(old self, self, groups[..done])

    spec rows = @observations
    @reschedule_group(group)
    proof schedule.releases_are_independent(@programs, rows, @observations, @today)
  }

  prove every was: State {
    if schedule.disturbs_only(was, old self, groups) { schedule.is_kept(was, self) }
  } by {
    schedule.kept_by_rescheduling(was, old self, self, groups)
  }
}

fn State.reschedule_group(edit self, group: Group) {
  claim schedule.moves_only(old self, self, [group]), schedule.gives_whole_periods(old self, self)
  claim if succeeds { schedule.is_rescheduled(old self, self, [group]) }

  spec rows = @observations
  members = @members(group)
  visits = members.map(((_, member)) => member)
  proof schedule.progress_matches_rows(members, visits, rows, group)
  progress = policy.progress_of(visits) else return
  for done, (id, member) in members {
    invariant every other: Text {
      @observations.row(other) == rows.row(other) or @has_on_time(other, rows, group)
    }

    invariant every i in 0..done {
      members[i].1.is_public(@today) or @has_on_time(members[i].0, rows, group)
    }

    release = policy.release_for(member, progress, @program(member.program), @today)
    prove member.is_public(@today)
      or schedule.is_on_time(@programs, rows, @today, group, Observation { ..member, release })
    if release != member.release { @observations.put(id, Observation { ..member, release }) }
  }

  proof schedule.releases_are_independent(@programs, rows, @observations, @today)
}

spec fn State.has_on_time(self, id: Text, rows: schedule.Observations, group: Group) -> Bool {
  @observations.row(id) is some(row) and schedule.is_on_time(@programs, rows, @today, group, row)
}

pub proof fn new_state_is_valid() { claim schedule.is_valid(State {}) }

// Whether making `change` to the observation `named` is all that happened to the entries of `id`.
pub fn State.explains(
  self,
  named: Str,
  change: Change,
  id: Str,
  was: Observation,
  now: Observation,
) -> Bool {
  is_named = id == named
  keeps_entries(was, now) or match change {
    :delivered_on(from, to) => is_named
      and (was.delivered_on, now.delivered_on) == (some(from), to)
      and keeps_entries(Observation { ..was, delivered_on: to }, now)
    // Later attempts become a visit of their own, so they get a new `first_attempt`.
    :failure(from) => if is_named {
      (was.failure, now.failure) == (some(from), none)
        and keeps_entries(Observation { ..was, failure: none }, now)
    } else {
      from is :repeated_by(repeat)
        and now.visit(id) == repeat
        and keeps_entries(Observation { ..was, first_attempt: now.first_attempt }, now)
    }
    :series(from) => @observations.get(named)?.visit(named) == was.visit(id)
      and (was.series, now.series) == (some(from), none)
      and keeps_entries(Observation { ..was, series: none }, now)
    :extended_until(from, to) => is_named
      and (was.extended_until, now.extended_until) == (some(from), to)
      and keeps_entries(Observation { ..was, extended_until: to }, now)
    :program(from, to) => @observations.get(named)?.visit(named) == was.visit(id)
      and now.series is none
      and (was.program, now.program) == (from, to)
      and keeps_entries(Observation { ..was, program: to }, now)
  }
}

fn keeps_entries(was: Observation, now: Observation) -> Bool {
  now.program == was.program
    and now.first_attempt == was.first_attempt
    and (was.series is none or now.series == was.series)
    and (was.delivered_on is none or now.delivered_on == was.delivered_on)
    and (was.failure is none or now.failure == was.failure)
    and lasts_as_long(was.extended_until, now.extended_until)
}

fn lasts_as_long(was: Day?, now: Day?) -> Bool {
  promised = was else return true
  now is some(until) and until >= promised
}

pub State is saved_state.Stored {
  keeps_jobs = true

  // A key may be replaced while a request that used it waits for its turn.
  fn check_caller(self, user: saved_state.AppUser, _now: Moment) {
    hash = user.key_hash else return
    if @team_with_key(hash) is none { fail error.new(401, code: "key_revoked") }
  }

  fn rules(before: State, after: State, edit tx: Tx) {
    // A new table won't compile until it's listed here.
    State { today, key_hashes: _, programs, observations, products, corrections, effects } = after

    kept_date = tx.keeps_rule("the date never goes back", today >= before.today)
    proved require kept_date

    is_real_day = today == before.today or today <= day_of(tx.now)
    kept_pace = tx.keeps_rule("the date never moves ahead of the clock", is_real_day)
    proved require kept_pace

    is_confirmed = is_by_officer(tx) and today == day_of(tx.now)
    is_trusted = today <= before.today + 7 or is_confirmed or not before.has_date()
    kept_trust = tx.keeps_rule("only the policy officer moves the date by over 7 days", is_trusted)
    proved require kept_trust

    // A refusal would show the new day and then discard it. A confirmation refuses before it moves.
    is_apart = today == before.today or tx.user_id == "" or is_confirmed
    kept_apart = tx.keeps_rule("no caller but the policy officer moves the date", is_apart)
    proved require kept_apart

    stays_public = observations.all_changes(before.observations, (_, was, now) => {
      old_row = was else return true
      not old_row.is_public(today) or (now is some(row) and row.release == old_row.release)
    })

    kept_public = tx.keeps_rule("a public observation keeps its release", stays_public)
    proved require kept_public

    // A product's date comes from its sources, so this and the rule above keep it public too.
    is_fixed = products.all_old_rows(before.products, _ => false)
    kept_versions = tx.keeps_rule("a version of a product never changes", is_fixed)
    proved require kept_versions

    has_records = corrections.all_old_rows(before.corrections, _ => false)
      and effects.all_old_rows(before.effects, _ => false)
    kept_records = tx.keeps_rule("the record of a correction never changes", has_records)
    proved require kept_records

    // A period or a notice that counts from a stale date could already be over.
    is_fresh = today - 7 <= day_of(tx.now) <= today + 7
      or (corrections.all_changes(before.corrections, (_, _, _) => false)
        and observations.all_changes(before.observations, (_, was, now) => {
          was?.delivered_on == now?.delivered_on
        }))

    kept_fresh = tx.keeps_rule("a delivery or a correction needs a clock within 7 days", is_fresh)
    proved require kept_fresh

    // The correction that this change put on record, if any.
    number = before.corrections.size()
    correction = if before.corrections.has(number) { none } else { corrections.get(number) }

    // Dates are worked out from these entries, so losing one could release data early.
    has_entries = observations.all_changes(before.observations, (id, was, now) => {
      old_row = was else return true
      row = now else return false
      made = correction else return keeps_entries(old_row, row)
      before.explains(made.observation, made.change, id, old_row, row)
    })

    kept_entries = tx.keeps_rule("an entry changes only by a correction on record", has_entries)
    proved require kept_entries

    is_earned = observations.all_changes(before.observations, (_, was, now) => {
      row = now else return true
      release = row.release else return true
      if was?.release == release { return true }

      if release.is_waived {
        return before.programs.get(row.program) is some(terms)
          and tx.user_id == team_user(terms.team)
      }

      program = programs.get(row.program) else return false
      delivered_on = row.delivered_on else return false
      release.on >= delivered_on + Day(program.period_days)
        and release.on >= (row.extended_until else release.on)
    })

    kept_period =
      tx.keeps_rule("only its team can give up an observation's period or extension", is_earned)
    proved require kept_period

    honors_notice = observations.all_changes(before.observations, (_, was, now) => {
      row = now else return true
      if was?.release == row.release and was?.notice_until == row.notice_until { return true }
      if not lasts_as_long(was?.notice_until, row.notice_until) { return false }

      release = row.release else return true
      release.is_waived or lasts_as_long(row.notice_until, release.on)
    })

    kept_notice = tx.keeps_rule("only a waiver releases data before its notice ends", honors_notice)
    proved require kept_notice

    keeps_terms = programs.all_changes(before.programs, (_, was, now) => was == now)
    keeps_links = observations.all_changes(before.observations, (_, was, now) => {
      was is none or was?.series == now?.series
    })

    needs_notice = correction is not none or not keeps_terms or not keeps_links
    gives_notice = not needs_notice
      or observations.all_changes(before.observations, (_, was, now) => {
        release = now?.release else return true
        release.on >= today + 14 or (was?.release is some(planned) and release.on >= planned.on)
      })

    gave_notice =
      tx.keeps_rule("a correction, a link or new terms give 14 days' notice", gives_notice)
    proved require gave_notice

    is_brief = observations.all_changes(before.observations, (_, was, now) => {
      until = now?.notice_until else return true
      was?.notice_until == until or (needs_notice and until <= today + 14)
    })

    kept_brief =
      tx.keeps_rule("notice is given only where it's needed, for 14 days at most", is_brief)
    proved require kept_brief

    // These are about every row, so they're proved and never run.
    if not tx.skips_proof {
      proved require schedule.is_kept(before, after)
      proved require if schedule.are_repeats_linked(before.observations) {
        schedule.are_repeats_linked(observations)
      }
    }
  }
}

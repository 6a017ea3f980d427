// The rules that every change to the stored data follows.
part of state

// These repeat `max_trusted_jump` and notice.stet's `notice_period` on purpose. The rules judge the
// code that uses those, so if they shared a constant, a slip in it would still be proved right.
const promised_max_jump: Day = 7
const promised_notice: Day = 14

pub State is saved_state.Stored {
  keeps_jobs = true

  // A key may be replaced while a request that used it waits for its turn.
  fn check_caller(self, user: saved_state.AppUser, _now: Moment) {
    hash = user.key_hash else return
    if @team_with_key(hash) is none { fail error.new(401, code: "key_revoked") }
  }

  // Each `keeps_rule` stays in this function, since `stet review` doesn't find one in a helper.
  fn rules(before: State, after: State, edit tx: Tx) {
    // A new table won't compile until it's listed here.
    State {
      today: _,
      key_hashes: _,
      programs: _,
      observations: _,
      products: _,
      corrections: _,
      effects: _,
    } = after

    // Two rules need this, and it may walk every row that changed.
    is_notice_needed = needs_notice(before, after)

    kept_date_forward = tx.keeps_rule("the date never goes back", after.today >= before.today)
    proved require kept_date_forward

    kept_date_reached = tx.keeps_rule(
      "the date never moves ahead of the clock",
      date_waits_for_clock(before, after, tx),
    )
    proved require kept_date_reached

    kept_jump_confirmed = tx.keeps_rule(
      "only the policy officer moves the date by over 7 days",
      long_jump_is_confirmed(before, after, tx),
    )
    proved require kept_jump_confirmed

    kept_who_moves_date = tx.keeps_rule(
      "no caller but the policy officer moves the date",
      only_service_or_officer_moves_date(before, after, tx),
    )
    proved require kept_who_moves_date

    kept_public = tx.keeps_rule(
      "a public observation keeps its release",
      public_data_stays_public(before, after),
    )
    proved require kept_public

    kept_versions =
      tx.keeps_rule("a version of a product never changes", versions_are_unchanged(before, after))
    proved require kept_versions

    kept_records = tx.keeps_rule(
      "the record of a correction never changes",
      records_are_unchanged(before, after),
    )
    proved require kept_records

    kept_clock_near = tx.keeps_rule(
      "a delivery or a correction needs a clock within 7 days",
      deliveries_and_corrections_wait_for_clock(before, after, tx),
    )
    proved require kept_clock_near

    kept_entries = tx.keeps_rule(
      "an entry changes only by a correction on record",
      entries_change_only_on_record(before, after),
    )
    proved require kept_entries

    kept_period = tx.keeps_rule(
      "only its team can give up an observation's period or extension",
      only_team_gives_up_access(before, after, tx),
    )
    proved require kept_period

    kept_notice_honored = tx.keeps_rule(
      "only a waiver releases data before its notice ends",
      notice_is_honored(before, after),
    )
    proved require kept_notice_honored

    kept_notice_given = tx.keeps_rule(
      "a correction, a link or new terms give 14 days' notice",
      gives_needed_notice(before, after, is_notice_needed),
    )
    proved require kept_notice_given

    kept_notice_limited = tx.keeps_rule(
      "notice is given only where it's needed, for 14 days at most",
      gives_no_other_notice(before, after, is_notice_needed),
    )
    proved require kept_notice_limited

    // These are about every row, so they're proved and never run.
    if not tx.skips_proof {
      proved require schedule.is_kept(before, after)
      proved require if schedule.are_repeats_linked(before.observations) {
        schedule.are_repeats_linked(after.observations)
      }
    }
  }
}

pub proof fn new_state_is_valid() { claim schedule.is_valid(State {}) }

fn date_waits_for_clock(before: State, after: State, tx: Tx) -> Bool {
  after.today == before.today or after.today <= day_of(tx.now)
}

fn long_jump_is_confirmed(before: State, after: State, tx: Tx) -> Bool {
  after.today <= before.today + promised_max_jump
    or is_confirmed(after.today, tx)
    or not before.has_date()
}

// If another caller's change moved it, a refusal would show the new day and then discard it. A
// confirmation refuses before it moves.
fn only_service_or_officer_moves_date(before: State, after: State, tx: Tx) -> Bool {
  after.today == before.today or tx.user_id == "" or is_confirmed(after.today, tx)
}

fn is_confirmed(day: Day, tx: Tx) -> Bool { is_by_officer(tx) and day == day_of(tx.now) }

fn public_data_stays_public(before: State, after: State) -> Bool {
  after.observations.all_changes(before.observations, (_, was, now) => {
    old_row = was else return true
    not old_row.is_public(after.today) or (now is some(row) and row.release == old_row.release)
  })
}

// A product's date comes from its sources, so this and the rule above keep it public too.
fn versions_are_unchanged(before: State, after: State) -> Bool {
  after.products.all_old_rows(before.products, _ => false)
}

fn records_are_unchanged(before: State, after: State) -> Bool {
  after.corrections.all_old_rows(before.corrections, _ => false)
    and after.effects.all_old_rows(before.effects, _ => false)
}

// A period or a notice that counts from a stale date could already be over.
fn deliveries_and_corrections_wait_for_clock(before: State, after: State, tx: Tx) -> Bool {
  after.today - promised_max_jump <= day_of(tx.now) <= after.today + promised_max_jump
    or (after.corrections.all_changes(before.corrections, (_, _, _) => false)
      and after.observations.all_changes(before.observations, (_, was, now) => {
        was?.delivered_on == now?.delivered_on
      }))
}

// Dates are worked out from these entries, so losing one could release data early.
fn entries_change_only_on_record(before: State, after: State) -> Bool {
  correction = new_correction(before, after)
  after.observations.all_changes(before.observations, (id, was, now) => {
    old_row = was else return true
    row = now else return false
    made = correction else return keeps_entries(old_row, row)
    before.explains(made.observation, made.change, id, old_row, row)
  })
}

// The correction that this change put on record, if any.
fn new_correction(before: State, after: State) -> Correction? {
  number = before.corrections.size()
  if before.corrections.has(number) { none } else { after.corrections.get(number) }
}

fn only_team_gives_up_access(before: State, after: State, tx: Tx) -> Bool {
  after.observations.all_changes(before.observations, (_, was, now) => {
    row = now else return true
    release = row.release else return true
    if was?.release == release { return true }

    if release.is_waived {
      return before.programs.get(row.program) is some(terms) and tx.user_id == team_user(terms.team)
    }

    program = after.programs.get(row.program) else return false
    delivered_on = row.delivered_on else return false
    release.on >= delivered_on + Day(program.period_days)
      and release.on >= (row.extended_until else release.on)
  })
}

fn notice_is_honored(before: State, after: State) -> Bool {
  after.observations.all_changes(before.observations, (_, was, now) => {
    row = now else return true
    if was?.release == row.release and was?.notice_until == row.notice_until { return true }
    if not lasts_as_long(was?.notice_until, row.notice_until) { return false }

    release = row.release else return true
    release.is_waived or lasts_as_long(row.notice_until, release.on)
  })
}

fn gives_needed_notice(before: State, after: State, is_needed: Bool) -> Bool {
  not is_needed or after.observations.all_changes(before.observations, (_, was, now) => {
    release = now?.release else return true
    release.on >= after.today + promised_notice
      or (was?.release is some(planned) and release.on >= planned.on)
  })
}

fn gives_no_other_notice(before: State, after: State, is_needed: Bool) -> Bool {
  after.observations.all_changes(before.observations, (_, was, now) => {
    until = now?.notice_until else return true
    was?.notice_until == until or (is_needed and until <= after.today + promised_notice)
  })
}

// Whether the change has a correction, new terms or a link.
fn needs_notice(before: State, after: State) -> Bool {
  new_correction(before, after) is not none
    or not after.programs.all_changes(before.programs, (_, was, now) => was == now)
    or not after.observations.all_changes(before.observations, (_, was, now) => {
      was is none or was?.series == now?.series
    })
}

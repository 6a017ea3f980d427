// The rules that every change to the stored data follows.
part of state

pub State is saved_state.Stored {
  keeps_jobs = true

  // A key may be replaced while a request that used it waits for its turn.
  fn check_caller(self, user: saved_state.AppUser, _now: Moment) {
    hash = user.key_hash else return
    if @team_with_key(hash) is none { fail error.new(401, code: "key_revoked") }
  }

  fn rules(before: State, after: State, edit tx: Tx) {
    // A new table won't compile until it's listed here.
    State { today, key_hashes: _, programs, observations, products, corrections, effects } = after

    kept_date = tx.keeps_rule("the date never goes back", today >= before.today)
    proved require kept_date

    is_real_day = today == before.today or today <= day_of(tx.now)
    kept_pace = tx.keeps_rule("the date never moves ahead of the clock", is_real_day)
    proved require kept_pace

    is_confirmed = is_by_officer(tx) and today == day_of(tx.now)
    is_trusted = today <= before.today + 7 or is_confirmed or not before.has_date()
    kept_trust = tx.keeps_rule("only the policy officer moves the date by over 7 days", is_trusted)
    proved require kept_trust

    // A refusal would show the new day and then discard it. A confirmation refuses before it moves.
    is_apart = today == before.today or tx.user_id == "" or is_confirmed
    kept_apart = tx.keeps_rule("no caller but the policy officer moves the date", is_apart)
    proved require kept_apart

    stays_public = observations.all_changes(before.observations, (_, was, now) => {
      old_row = was else return true
      not old_row.is_public(today) or (now is some(row) and row.release == old_row.release)
    })

    kept_public = tx.keeps_rule("a public observation keeps its release", stays_public)
    proved require kept_public

    // A product's date comes from its sources, so this and the rule above keep it public too.
    is_fixed = products.all_old_rows(before.products, _ => false)
    kept_versions = tx.keeps_rule("a version of a product never changes", is_fixed)
    proved require kept_versions

    has_records = corrections.all_old_rows(before.corrections, _ => false)
      and effects.all_old_rows(before.effects, _ => false)
    kept_records = tx.keeps_rule("the record of a correction never changes", has_records)
    proved require kept_records

    // A period or a notice that counts from a stale date could already be over.
    is_fresh = today - 7 <= day_of(tx.now) <= today + 7
      or (corrections.all_changes(before.corrections, (_, _, _) => false)
        and observations.all_changes(before.observations, (_, was, now) => {
          was?.delivered_on == now?.delivered_on
        }))

    kept_fresh = tx.keeps_rule("a delivery or a correction needs a clock within 7 days", is_fresh)
    proved require kept_fresh

    // The correction that this change put on record, if any.
    number = before.corrections.size()
    correction = if before.corrections.has(number) { none } else { corrections.get(number) }

    // Dates are worked out from these entries, so losing one could release data early.
    has_entries = observations.all_changes(before.observations, (id, was, now) => {
      old_row = was else return true
      row = now else return false
      made = correction else return keeps_entries(old_row, row)
      before.explains(made.observation, made.change, id, old_row, row)
    })

    kept_entries = tx.keeps_rule("an entry changes only by a correction on record", has_entries)
    proved require kept_entries

    is_earned = observations.all_changes(before.observations, (_, was, now) => {
      row = now else return true
      release = row.release else return true
      if was?.release == release { return true }

      if release.is_waived {
        return before.programs.get(row.program) is some(terms)
          and tx.user_id == team_user(terms.team)
      }

      program = programs.get(row.program) else return false
      delivered_on = row.delivered_on else return false
      release.on >= delivered_on + Day(program.period_days)
        and release.on >= (row.extended_until else release.on)
    })

    kept_period =
      tx.keeps_rule("only its team can give up an observation's period or extension", is_earned)
    proved require kept_period

    honors_notice = observations.all_changes(before.observations, (_, was, now) => {
      row = now else return true
      if was?.release == row.release and was?.notice_until == row.notice_until { return true }
      if not lasts_as_long(was?.notice_until, row.notice_until) { return false }

      release = row.release else return true
      release.is_waived or lasts_as_long(row.notice_until, release.on)
    })

    kept_notice = tx.keeps_rule("only a waiver releases data before its notice ends", honors_notice)
    proved require kept_notice

    keeps_terms = programs.all_changes(before.programs, (_, was, now) => was == now)
    keeps_links = observations.all_changes(before.observations, (_, was, now) => {
      was is none or was?.series == now?.series
    })

    needs_notice = correction is not none or not keeps_terms or not keeps_links
    gives_notice = not needs_notice
      or observations.all_changes(before.observations, (_, was, now) => {
        release = now?.release else return true
        release.on >= today + 14 or (was?.release is some(planned) and release.on >= planned.on)
      })

    gave_notice =
      tx.keeps_rule("a correction, a link or new terms give 14 days' notice", gives_notice)
    proved require gave_notice

    is_brief = observations.all_changes(before.observations, (_, was, now) => {
      until = now?.notice_until else return true
      was?.notice_until == until or (needs_notice and until <= today + 14)
    })

    kept_brief =
      tx.keeps_rule("notice is given only where it's needed, for 14 days at most", is_brief)
    proved require kept_brief

    // These are about every row, so they're proved and never run.
    if not tx.skips_proof {
      proved require schedule.is_kept(before, after)
      proved require if schedule.are_repeats_linked(before.observations) {
        schedule.are_repeats_linked(observations)
      }
    }
  }
}

pub proof fn new_state_is_valid() { claim schedule.is_valid(State {}) }

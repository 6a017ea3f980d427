// The terms and lemmas that connect notice.stet to schedule.stet.
part of schedule

// Those in `groups` that were sooner than in `earlier`, and under 14 days away, have got notice.
pub spec fn has_given_notice(
  earlier: Observations,
  was: State,
  now: State,
  groups: [Group],
) -> Bool {
  now.today == was.today
    and identical(now.programs, was.programs)
    and now.observations.has_same_origin(was.observations)
    and every id: Text {
      if was.observations.row(id) is some(row) and groups.has(row.group(id)) {
        has_due_notice(earlier, now, id, row)
      } else {
        now.observations.row(id) == was.observations.row(id)
      }
    }
}

// The observation `id` is now `row` with just the notice that it needed, if any.
pub spec fn has_due_notice(earlier: Observations, now: State, id: Text, row: Observation) -> Bool {
  full_notice = Int(now.today) + 14
  earliest = if earlier.row(id)?.release is some(planned) {
    min(Int(planned.on), full_notice)
  } else {
    full_notice
  }

  if row.release is some(due) and Int(due.on) < earliest {
    now.observations.row(id) is some(held)
      and held.notice_until is some(on)
      and Int(on) == earliest
      and held == Observation { ..row, notice_until: on, release: Release { ..due, on } }
  } else {
    now.observations.row(id) == row
  }
}

pub proof fn kept_by_notice(
  was: State,
  earlier: Observations,
  rescheduled: State,
  now: State,
  groups: [Group],
) {
  require is_kept(was, rescheduled), has_given_notice(earlier, rescheduled, now, groups)
  require every id: Text {
    if rescheduled.observations.row(id)?.release is some(release)
        and (release.is_waived or is_public_on(was, id, now.today)) {
      earlier.row(id)?.release == release
    }
  }

  claim is_kept(was, now)
}

// Only releases and notices in these groups have changed, and only as State.rules allows.
pub spec fn moves_with_notice(was: State, now: State, groups: [Group]) -> Bool {
  now.observations.has_same_origin(was.observations) and every id: Text {
    match (was.observations.row(id), now.observations.row(id)) {
      (none, none) => true
      (some(a), some(b)) => b == a
        or (groups.has(a.group(id))
          and b == Observation { ..a, release: b.release, notice_until: b.notice_until }
          and not a.is_public(now.today)
          and is_fair_move(now, a, b))
      else => false
    }
  }
}

spec fn is_fair_move(state: State, was: Observation, now: Observation) -> Bool {
  release = now.release else return now.notice_until == was.notice_until
  days_left = Int(release.on) - Int(state.today)
  not release.is_waived
    and state.programs.row(now.program) is some(program)
    and now.delivered_on is some(delivery)
    and Int(release.on) - Int(delivery) >= program.period_days
    and release.on >= (now.extended_until else release.on)
    and release.on >= (was.notice_until else release.on)
    and (days_left >= 14 or (was.release is some(planned) and release.on >= planned.on))
    and (now.notice_until == was.notice_until
      or (now.notice_until == release.on and days_left <= 14))
}

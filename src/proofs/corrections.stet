// The terms and lemmas that connect each step of a correction to schedule.stet.
part of schedule

// An entry of the observation `id` has been put right, and it's enough to reschedule `groups`.
pub spec fn is_amended(was: State, now: State, id: Text, change: Change, groups: [Group]) -> Bool {
  only_entry = every other: Text {
    match (was.observations.row(other), now.observations.row(other)) {
      (none, none) => true
      (some(a), some(b)) => was.explains(id, change, other, a, b)
        and b.notice_until == a.notice_until
        and (b.release == a.release
          or (groups.has(b.group(other))
            and b.release is none
            and b.delivered_on is none
            and not a.is_public(was.today)))
      else => false
    }
  }

  only_entry
    and if are_repeats_linked(was.observations) {
      are_repeats_linked(now.observations) and disturbs_only(was, now, groups)
    }
}

// `first` and its repeats have become a visit of their own.
pub spec fn is_split_off(was: Observations, now: Observations, first: Name) -> Bool {
  only_attempts = every id: Text {
    now.row(id) == was.row(id) or has_joined(was, now, first, id)
  }

  was_free = every id: Text { not is_repeat_of(was, id, first) }
  only_attempts
    and if are_repeats_linked(was) {
      now.row(first)?.visit(first) == first and if was_free { are_repeats_linked(now) }
    }
}

spec fn has_joined(was: Observations, now: Observations, first: Name, id: Text) -> Bool {
  was.row(id) is some(a)
    and now.row(id) is some(b)
    and b == Observation { ..a, first_attempt: b.first_attempt }
    and b.visit(id) == first
    and if are_repeats_linked(was) { was.row(first)?.group(first) == a.group(id) }
}

// The attempts in `done` have joined the new visit, and they lead from `first` to `next`.
pub spec fn is_split_up_to(
  was: Observations,
  now: Observations,
  first: Name,
  done: [Name],
  next: Name,
) -> Bool {
  only_done = every id: Text {
    if done.any(name => name == id) {
      has_joined(was, now, first, id)
    } else {
      now.row(id) == was.row(id)
    }
  }

  is_chain = every id: Text {
    if was.row(id)?.failure is some(:repeated_by(repeat)) and repeat != first {
      done.any(name => name == id) == (done.has(repeat) or repeat == next)
    }
  }

  only_done
    and (next == first or done.has(first))
    and if are_repeats_linked(was) {
      is_chain and was.row(next)?.group(next) == was.row(first)?.group(first)
    }
}

// Those of `ids` that were sooner than in `earlier`, and under 14 days away, have got notice.
pub spec fn has_given_notice(earlier: Observations, was: State, now: State, ids: [Text]) -> Bool {
  now.today == was.today
    and identical(now.programs, was.programs)
    and now.observations.has_same_origin(was.observations)
    and every id: Text {
      full_notice = Int(now.today) + 14
      earliest = if earlier.row(id)?.release is some(planned) {
        min(Int(planned.on), full_notice)
      } else {
        full_notice
      }

      if ids.has(id)
          and was.observations.row(id) is some(a)
          and a.release is some(due)
          and Int(due.on) < earliest {
        now.observations.row(id) is some(b)
          and b.notice_until is some(on)
          and Int(on) == earliest
          and b == Observation { ..a, notice_until: on, release: Release { ..due, on } }
      } else {
        now.observations.row(id) == was.observations.row(id)
      }
    }
}

pub proof fn kept_by_notice(was: State, rescheduled: State, now: State, ids: [Text]) {
  require is_kept(was, rescheduled), has_given_notice(was.observations, rescheduled, now, ids)
  require every id: Text {
    if rescheduled.observations.row(id)?.release is some(release) and release.is_waived {
      was.observations.row(id)?.release == release
    }
  }

  claim is_kept(was, now)
}

// Only releases and notices in these groups have changed, and only as State.rules allows.
pub spec fn moves_with_notice(
  earlier: Observations,
  was: State,
  now: State,
  groups: [Group],
) -> Bool {
  now.observations.has_same_origin(was.observations) and every id: Text {
    match (was.observations.row(id), now.observations.row(id)) {
      (none, none) => true
      (some(a), some(b)) => b == a
        or (groups.has(a.group(id))
          and b == Observation { ..a, release: b.release, notice_until: b.notice_until }
          and if a.release is none or a.release == earlier.row(id)?.release {
            not a.is_public(now.today) and is_fair_move(now, earlier.row(id)?.release, a, b)
          })
      else => false
    }
  }
}

spec fn is_fair_move(state: State, planned: Release?, was: Observation, now: Observation) -> Bool {
  release = now.release else return now.notice_until == was.notice_until
  days_left = Int(release.on) - Int(state.today)
  not release.is_waived
    and state.programs.row(now.program) is some(program)
    and now.delivered_on is some(delivery)
    and Int(release.on) - Int(delivery) >= program.period_days
    and release.on >= (now.extended_until else release.on)
    and release.on >= (was.notice_until else release.on)
    and (days_left >= 14 or (planned is some(plan) and release.on >= plan.on))
    and (now.notice_until == was.notice_until
      or (now.notice_until == release.on and days_left <= 14))
}

// The terms and lemmas that connect each step of a correction to schedule.stet.
part of schedule

// An entry of the observation `id` has been put right, and it's enough to reschedule `groups`.
pub spec fn is_amended(was: State, now: State, id: Text, change: Change, groups: [Group]) -> Bool {
  only_entry = every other: Text {
    match (was.observations.row(other), now.observations.row(other)) {
      (none, none) => true
      (some(a), some(b)) => was.explains(id, change, other, a, b)
        and b.notice_until == a.notice_until
        and (b.release == a.release
          or (groups.has(b.group(other))
            and b.release is none
            and b.delivered_on is none
            and not a.is_public(was.today)))
      else => false
    }
  }

  only_entry
    and if are_repeats_linked(was.observations) {
      are_repeats_linked(now.observations) and disturbs_only(was, now, groups)
    }
}

// `first` and its repeats have become a visit of their own.
pub spec fn is_split_off(was: Observations, now: Observations, first: Name) -> Bool {
  only_attempts = every id: Text {
    now.row(id) == was.row(id) or has_joined(was, now, first, id)
  }

  was_free = every id: Text { not is_repeat_of(was, id, first) }
  only_attempts
    and if are_repeats_linked(was) {
      now.row(first)?.visit(first) == first and if was_free { are_repeats_linked(now) }
    }
}

spec fn has_joined(was: Observations, now: Observations, first: Name, id: Text) -> Bool {
  was.row(id) is some(a)
    and now.row(id) is some(b)
    and b == Observation { ..a, first_attempt: b.first_attempt }
    and b.visit(id) == first
    and if are_repeats_linked(was) { was.row(first)?.group(first) == a.group(id) }
}

// The attempts in `done` have joined the new visit, and they lead from `first` to `next`.
pub spec fn is_split_up_to(
  was: Observations,
  now: Observations,
  first: Name,
  done: [Name],
  next: Name,
) -> Bool {
  only_done = every id: Text {
    if done.any(name => name == id) {
      has_joined(was, now, first, id)
    } else {
      now.row(id) == was.row(id)
    }
  }

  is_chain = every id: Text {
    if was.row(id)?.failure is some(:repeated_by(repeat)) and repeat != first {
      done.any(name => name == id) == (done.has(repeat) or repeat == next)
    }
  }

  only_done
    and (next == first or done.has(first))
    and if are_repeats_linked(was) {
      is_chain and was.row(next)?.group(next) == was.row(first)?.group(first)
    }
}

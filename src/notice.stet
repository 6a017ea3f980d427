// Keeps a correction, a link or a change of terms from releasing data before its team has had time
// to react.
import ./days { Day }
import ./holds { is_public_on }
import ./records { Group, Observation, Product, Release }
import ./rescheduling { reschedule_without_notice }
import ./schedule { Observations }
import ./state { State }

const notice_period: Day = 14

// Brings these groups' releases up to date after such an edit.
pub fn reschedule_with_notice(edit state: State, groups: [Group]) {
  claim if succeeds { schedule.moves_with_notice(old state, state, groups) }
  claim if succeeds {
    every was: State {
      if schedule.disturbs_only(was, old state, groups) { schedule.is_kept(was, state) }
    }
  }

  // The edit has moved no release, so these are still the dates that the teams were given.
  earlier = copy state.observations
  reschedule_without_notice(edit state, groups)
  spec rescheduled = state
  give(edit state, earlier, groups)
  prove every was: State {
    if schedule.disturbs_only(was, old state, groups) { schedule.is_kept(was, state) }
  } by {
    schedule.kept_by_notice(was, earlier, rescheduled, state, groups)
  }
}

// Holds back whatever in these groups has been brought too far forward since `earlier`.
fn give(edit state: State, earlier: Observations, groups: [Group]) {
  claim schedule.has_given_notice(earlier, old state, state, groups)

  for group in groups { give_to_group(edit state, earlier, group) }
}

fn give_to_group(edit state: State, earlier: Observations, group: Group) {
  claim schedule.has_given_notice(earlier, old state, state, [group])

  full_notice = state.today + notice_period
  members = state.members(group)
  spec rows = state.observations
  for done, (id, observation) in members {
    invariant every other: Text {
      state.observations.row(other) == rows.row(other)
        or (rows.row(other) is some(row)
          and row.group(other) == group
          and schedule.has_due_notice(earlier, state, other, row))
    }

    invariant every i in 0..done {
      schedule.has_due_notice(earlier, state, members[i].0, members[i].1)
    }

    due = observation.release else continue
    if due.on >= full_notice { continue }

    earliest = min(earlier.get(id)?.release?.on else full_notice, full_notice)
    if due.on < earliest {
      release = Release { ..due, on: earliest }
      state.observations.put(id, Observation { ..observation, release, notice_until: earliest })
    }
  }
}

// On each day that's under 14 away, only what would have been public anyway is.
pub spec fn hastens_nothing(was: State, now: State) -> Bool {
  every id: Text {
    every day: Day {
      if Int(day) - Int(was.today) < 14 and is_public_on(now, id, day) {
        is_public_on(was, id, day)
      }
    }
  }
}

// So a product whose date is under 14 days away hasn't been brought forward either.
pub proof fn hastens_no_product(was: State, now: State, product: Product, day: Day) {
  require hastens_nothing(was, now)
  claim if holds.outlook(was, product) returns planned
      and holds.outlook(now, product) returns changed
      and changed.release_on == day
      and Int(day) - Int(was.today) < 14 {
    planned.release_on is some(on) and on <= day
  }
}

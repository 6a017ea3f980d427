// Keeps a correction, a link or a change of terms from releasing data before its team has had time
// to react.
import ./days { Day }
import ./holds { is_public_on }
import ./records { Group, Observation, Product, Release }
import ./rescheduling { reschedule_without_notice }
import ./schedule { Observations }
import ./state { State }

const notice_period: Day = 14

// Brings these groups' releases up to date after such an edit, and returns their members' ids in
// order. `earlier` has the observations from before it.
pub fn reschedule(edit state: State, earlier: Observations, groups: [Group]) -> List<Text> {
  claim if succeeds {
    schedule.moves_with_notice(earlier, old state, state, groups)
  }

  claim if succeeds {
    every id: Text {
      result.has(id)
        == ((old state).observations.row(id) is some(row) and groups.has(row.group(id)))
    }
  }

  claim if succeeds {
    every was: State {
      if identical(was.observations, earlier) and schedule.disturbs_only(was, old state, groups) {
        schedule.is_kept(was, state)
      }
    }
  }

  reschedule_without_notice(edit state, groups)
  spec rescheduled = state
  ids = ids_in(state, groups)
  give(edit state, earlier, ids)
  prove every was: State {
    if identical(was.observations, earlier) and schedule.disturbs_only(was, old state, groups) {
      schedule.is_kept(was, state)
    }
  } by {
    schedule.kept_by_notice(was, rescheduled, state, ids)
  }

  ids
}

fn ids_in(state: State, groups: [Group]) -> List<Text> {
  claim every id: Text {
    result.has(id) == (state.observations.row(id) is some(row) and groups.has(row.group(id)))
  }

  var ids = List<Text>()
  for done, group in groups {
    invariant every id: Text {
      ids.has(id) == (state.observations.row(id) is some(row) and groups[..done].has(row.group(id)))
    }

    ids.append(state.observations.all_with_key(it => it.group, group).keys())
  }

  ids.sorted()
}

// Holds back those of these observations that have been brought too far forward since `earlier`.
fn give(edit state: State, earlier: Observations, ids: [Text]) {
  claim if succeeds { schedule.has_given_notice(earlier, old state, state, ids) }

  full_notice = state.today + notice_period
  for id in ids {
    observation = state.observation(id)
    due = observation.release else continue
    earliest = min(earlier.get(id)?.release?.on else full_notice, full_notice)
    if due.on < earliest {
      release = Release { ..due, on: earliest }
      state.observations.put(id, Observation { ..observation, release, notice_until: earliest })
    }
  }
}

// On each day that's under 14 away, only what would have been public anyway is.
pub spec fn hastens_nothing(was: State, now: State) -> Bool {
  every id: Text {
    every day: Day {
      if Int(day) - Int(was.today) < 14 and is_public_on(now, id, day) {
        is_public_on(was, id, day)
      }
    }
  }
}

// So a product whose date is under 14 days away hasn't been brought forward either.
pub proof fn hastens_no_product(was: State, now: State, product: Product, day: Day) {
  require hastens_nothing(was, now)
  claim if holds.outlook(was, product) returns planned
      and holds.outlook(now, product) returns corrected
      and corrected.release_on == day
      and Int(day) - Int(was.today) < 14 {
    planned.release_on is some(on) and on <= day
  }
}

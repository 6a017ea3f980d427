// Keeps a correction from releasing data before its team has had time to react.
import ./days { Day }
import ./records { Observation, Release }
import ./schedule { Observations }
import ./state { State }

const notice_period: Day = 14

// Holds back those of these observations that have been brought too far forward since `earlier`.
pub fn give(edit state: State, earlier: Observations, ids: [Text]) {
  full_notice = state.today + notice_period
  for id in ids {
    observation = state.observation(id)
    due = observation.release else continue
    earliest = min(earlier.get(id)?.release?.on else full_notice, full_notice)
    if due.on < earliest {
      release = Release { ..due, on: earliest }
      state.observations.put(id, Observation { ..observation, release, notice_until: earliest })
    }
  }
}

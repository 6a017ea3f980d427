// Puts an observation's wrong entry right. The caller then has to work out the dates again.
import ./days { Day }
import ./observations { check_delivery_date }
import ./records { Change, Group, Name }
import ./refusals
import ./state { State }

// What a correction asks for. With no date, it withdraws the entry.
pub type Fix = delivered_on(on: Day?, is_backdated: Bool)

// `groups` are those whose dates may have to move.
pub data Amended { change: Change, groups: List<Group> }

pub fn amend(edit state: State, id: Name, fix: Fix) -> Amended {
  match fix {
    :delivered_on(on, is_backdated) => amend_delivery(edit state, id, on, is_backdated)
  }
}

fn amend_delivery(edit state: State, id: Name, now: Day?, is_backdated: Bool) -> Amended {
  var observation = state.observation(id)
  was = observation.delivered_on else fail refusals.conflict(:nothing_to_correct, id)
  if now == was { fail refusals.conflict(:nothing_to_correct, id) }
  if now is some(on) {
    check_delivery_date(id, "delivered_on", on, is_backdated, state.today)
  }

  if observation.release is some(release) and release.on <= state.today {
    had_data = now is some(on) and on <= release.on
    if not had_data { fail refusals.conflict(:already_public, id) }
  }

  observation.delivered_on = now
  if now is none {
    observation.times_reprocessed = 0
    observation.release = none
  }

  state.observations.put(id, observation)
  Amended { change: :delivered_on(was, now), groups: [observation.group(id)] }
}

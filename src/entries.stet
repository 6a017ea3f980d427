// Puts an observation's wrong entry right. The caller then has to work out the dates again.
import error
import ./access { Role }
import ./days { Day }
import ./observations { check_delivery_date }
import ./records { Change, Group, Name, Observation }
import ./refusals
import ./state { State }

// What a correction asks for. With no date, it withdraws the entry.
pub type Fix = delivered_on(on: Day?, is_backdated: Bool) | extended_until(Day?)

// An entry is corrected by the role that makes it.
pub fn Fix.role(self) -> Role {
  match self {
    :delivered_on(_, _) => :operations
    :extended_until(_) => :policy_officer
  }
}

// `groups` are those whose dates may have to move.
pub data Amended { change: Change, groups: List<Group> }

pub fn amend(edit state: State, id: Name, fix: Fix) -> Amended {
  match fix {
    :delivered_on(on, is_backdated) => amend_delivery(edit state, id, on, is_backdated)
    :extended_until(until) => amend_extension(edit state, id, until)
  }
}

fn amend_delivery(edit state: State, id: Name, now: Day?, is_backdated: Bool) -> Amended {
  var observation = state.observation(id)
  was = observation.delivered_on else fail refusals.conflict(:nothing_to_correct, id)
  if now == was { fail refusals.conflict(:nothing_to_correct, id) }
  if now is some(on) {
    check_delivery_date(id, "delivered_on", on, is_backdated, state.today)
  }

  if observation.release is some(release) and release.on <= state.today {
    had_data = now is some(on) and on <= release.on
    if not had_data { fail refusals.conflict(:already_public, id) }
  }

  observation.delivered_on = now
  if now is none {
    observation.times_reprocessed = 0
    observation.release = none
  }

  state.observations.put(id, observation)
  Amended { change: :delivered_on(was, now), groups: [observation.group(id)] }
}

fn amend_extension(edit state: State, id: Name, now: Day?) -> Amended {
  observation = state.observation(id)
  was = observation.extended_until else fail refusals.conflict(:nothing_to_correct, id)
  if now == was { fail refusals.conflict(:nothing_to_correct, id) }
  if now is some(until) and until <= state.today {
    fail error.with_field(error.bad_request("must be in the future"), "extended_until")
  }

  if observation.is_public(state.today) { fail refusals.conflict(:already_public, id) }

  state.observations.put(id, Observation { ..observation, extended_until: now })
  Amended { change: :extended_until(was, now), groups: [observation.group(id)] }
}

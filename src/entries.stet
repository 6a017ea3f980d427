// Puts an observation's wrong entry right. The caller then has to work out the dates again.
import ./access { Role }
import ./days { Day }
import ./observations { check_delivery_date, check_room }
import ./records { Change, Group, Name, Observation, series_group }
import ./refusals
import ./schedule
import ./state { State }
import ./visits

// What a correction asks for. With no date, it withdraws the entry.
pub type Fix =
  | delivered_on(on: Day?, is_backdated: Bool)
  | failure
  | series
  | extended_until(Day?)
  | program(Name)

// Who may ask for it. Operations record a visit's program, but a new one changes its terms and its
// team, so that's for the policy officer.
pub fn Fix.role(self) -> Role {
  match self {
    :delivered_on(_, _) | :failure | :series => :operations
    :extended_until(_) | :program(_) => :policy_officer
  }
}

// `groups` are those whose dates may have to move.
pub data Amended { change: Change, groups: List<Group> }

pub fn amend(edit state: State, id: Name, fix: Fix) -> Amended {
  claim if succeeds {
    schedule.is_amended(old state, state, id, result.change, result.groups)
  }

  match fix {
    :delivered_on(on, is_backdated) => amend_delivery(edit state, id, on, is_backdated)
    :failure => withdraw_failure(edit state, id)
    :series => unlink(edit state, id)
    :extended_until(until) => amend_extension(edit state, id, until)
    :program(program) => move_visit(edit state, id, program)
  }
}

fn amend_delivery(edit state: State, id: Name, now: Day?, is_backdated: Bool) -> Amended {
  claim if succeeds {
    schedule.is_amended(old state, state, id, result.change, result.groups)
  }

  // It saves the day that was sent, which is over 30 days ago only if the request said so.
  claim if succeeds { state.observations.row(id)?.delivered_on == now }
  claim if succeeds and now is some(saved) {
    0 <= saved <= state.today and (is_backdated or Int(state.today) - Int(saved) <= 30)
  }

  var observation = state.observation(id)
  was = observation.delivered_on else fail refusals.conflict(:nothing_to_correct, id)
  if now == was { fail refusals.conflict(:nothing_to_correct, id) }
  if now is some(on) {
    check_delivery_date(id, "delivered_on", on, is_backdated, state.today)
  }

  if observation.release is some(release) and release.on <= state.today {
    had_data = now is some(on) and on <= release.on
    if not had_data { fail refusals.conflict(:already_public, id) }
  }

  observation.delivered_on = now
  if now is none {
    observation.times_reprocessed = 0
    observation.release = none
  }

  state.observations.put(id, observation)
  Amended { change: :delivered_on(was, now), groups: [observation.group(id)] }
}

fn withdraw_failure(edit state: State, id: Name) -> Amended {
  claim if succeeds {
    schedule.is_amended(old state, state, id, result.change, result.groups)
  }

  observation = state.observation(id)
  was = observation.failure else fail refusals.conflict(:nothing_to_correct, id)

  restored = Observation { ..observation, failure: none }
  state.observations.put(id, restored)
  var groups: List<Group> = [observation.group(id)]
  if was is :repeated_by(repeat) {
    make_own_visit(edit state, repeat)
    if state.observation(id) != restored { panic("a visit's repeats never lead back to it") }
    groups.push_unique(state.observation(repeat).group(repeat))
  }

  Amended { change: :failure(was), groups }
}

// Makes a repeat the first attempt at a new visit, which takes its own repeats with it.
fn make_own_visit(edit state: State, first: Name) {
  claim schedule.is_split_off((old state).observations, state.observations, first)

  spec var done = List<Name>()
  var id = first
  loop {
    invariant schedule.is_split_up_to((old state).observations, state.observations, first, done, id)

    attempt = state.observations.get(id) else panic("a repeat is never removed")
    first_attempt = if id == first { none } else { some(first) }
    state.observations.put(id, Observation { ..attempt, first_attempt })
    some(:repeated_by(next)) = attempt.failure else return
    spec done = done + [id]
    id = next
  }
}

fn unlink(edit state: State, id: Name) -> Amended {
  claim if succeeds {
    schedule.is_amended(old state, state, id, result.change, result.groups)
  }

  observation = state.observation(id)
  was = observation.series else fail refusals.conflict(:nothing_to_correct, id)

  visits.place(edit state, id, observation.program, series: none)
  unlinked = Observation { ..observation, series: none }
  Amended { change: :series(was), groups: [series_group(was), unlinked.group(id)] }
}

fn amend_extension(edit state: State, id: Name, now: Day?) -> Amended {
  claim if succeeds {
    schedule.is_amended(old state, state, id, result.change, result.groups)
  }

  observation = state.observation(id)
  was = observation.extended_until else fail refusals.conflict(:nothing_to_correct, id)
  if now == was { fail refusals.conflict(:nothing_to_correct, id) }
  refusals.check_in_future("extended_until", now, state.today)
  if observation.is_public(state.today) { fail refusals.conflict(:already_public, id) }

  state.observations.put(id, Observation { ..observation, extended_until: now })
  Amended { change: :extended_until(was, now), groups: [observation.group(id)] }
}

fn move_visit(edit state: State, id: Name, program: Name) -> Amended {
  claim if succeeds {
    schedule.is_amended(old state, state, id, result.change, result.groups)
  }

  // Everything that shares its clock moves with it, and nothing else changes.
  claim if succeeds {
    every other: Text {
      if (old state).observations.row(other) is some(row) {
        is_attempt = (old state).observations.row(id)?.group(id) == row.group(other)
        state.observations.row(other)
          == if is_attempt { Observation { ..row, program } } else { row }
      }
    }
  }

  observation = state.observation(id)
  if observation.program == program { fail refusals.conflict(:nothing_to_correct, id) }
  _ = state.program(program)
  if observation.series is not none { fail refusals.conflict(:in_series, id) }

  visit = observation.group(id)
  check_room(state, program, state.observations.count_by(it => it.group, visit))
  visits.place(edit state, id, program, series: none)
  Amended { change: :program(observation.program, program), groups: [visit] }
}

// A visit is an observation and its repeats. Those attempts share a program and any series.
import ./records { Name, Observation }
import ./schedule { Observations }
import ./state { State }

// Puts the observation `id`, and every other attempt at its visit, in this program and series.
pub fn place(edit state: State, id: Str, program: Name, series: Name?) {
  claim if succeeds {
    every other: Text {
      state.observations.row(other) == placed((old state).observations, id, program, series, other)
    }
  }

  // State.rules needs these to find a new link, and to match a new program with its record.
  claim state.observations.has_same_origin((old state).observations)
  claim if succeeds {
    every other: Text {
      if is_same_visit((old state).observations, id, other) {
        (old state).observations.row(other)?.program == (old state).observations.row(id)?.program
      }
    }
  }

  observation = state.observation(id)
  visit = observation.visit(id)
  members = state.members(observation.group(id))
  spec rows = state.observations
  for done, (member_id, member) in members {
    invariant every other: Text {
      state.observations.row(other) == rows.row(other)
        or state.observations.row(other) == placed(rows, id, program, series, other)
    }

    invariant every i in 0..done {
      state.observations.row(members[i].0) == placed(rows, id, program, series, members[i].0)
        and (members[i].1.visit(members[i].0) != visit
          or members[i].1.program == observation.program)
    }

    if member.visit(member_id) != visit { continue }
    if member.program != observation.program { panic("a visit's attempts share a program") }
    state.observations.put(member_id, Observation { ..member, program, series })
  }
}

// What the row `other` has to become.
spec fn placed(
  rows: Observations,
  id: Str,
  program: Name,
  series: Name?,
  other: Str,
) -> Observation? {
  row = try rows.row(other)
  if is_same_visit(rows, id, other) { Observation { ..row, program, series } } else { row }
}

spec fn is_same_visit(rows: Observations, id: Str, other: Str) -> Bool {
  rows.row(id) is some(a)
    and rows.row(other) is some(b)
    and a.group(id) == b.group(other)
    and a.visit(id) == b.visit(other)
}

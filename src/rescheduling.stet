// Saves the release dates that policy.stet works out.
import ./policy
import ./records { Group, Observation }
import ./schedule
import ./state { State }

// Brings these groups' releases up to date. Call it after changing anything that they depend on,
// unless the change needs notice (notice.stet).
pub fn reschedule_without_notice(edit state: State, groups: [Group]) {
  claim schedule.moves_only(old state, state, groups),
    schedule.gives_whole_periods(old state, state)
  claim if succeeds {
    every was: State {
      if schedule.disturbs_only(was, old state, groups) { schedule.is_kept(was, state) }
    }
  }

  for done, group in groups {
    invariant schedule.moves_only(old state, state, groups[..done])
    invariant schedule.is_rescheduled(old state, state, groups[..done])

    spec rows = state.observations
    reschedule_group(edit state, group)
    proof schedule.releases_are_independent(state.programs, rows, state.observations, state.today)
  }

  prove every was: State {
    if schedule.disturbs_only(was, old state, groups) { schedule.is_kept(was, state) }
  } by {
    schedule.kept_by_rescheduling(was, old state, state, groups)
  }
}

fn reschedule_group(edit state: State, group: Group) {
  claim schedule.moves_only(old state, state, [group]),
    schedule.gives_whole_periods(old state, state)
  claim if succeeds { schedule.is_rescheduled(old state, state, [group]) }

  spec rows = state.observations
  members = state.members(group)
  visits = members.map(((_, member)) => member)
  proof schedule.progress_matches_rows(members, visits, rows, group)
  progress = policy.progress_of(visits) else return
  for done, (id, member) in members {
    invariant every other: Text {
      state.observations.row(other) == rows.row(other) or has_on_time(state, other, rows, group)
    }

    invariant every i in 0..done {
      members[i].1.is_public(state.today) or has_on_time(state, members[i].0, rows, group)
    }

    release = policy.release_for(member, progress, state.program(member.program), state.today)
    prove member.is_public(state.today)
      or schedule.is_on_time(state.programs, rows, state.today, group, Observation {
        ..member,
        release,
      })

    if release != member.release {
      state.observations.put(id, Observation { ..member, release })
    }
  }

  proof schedule.releases_are_independent(state.programs, rows, state.observations, state.today)
}

spec fn has_on_time(state: State, id: Text, rows: schedule.Observations, group: Group) -> Bool {
  state.observations.row(id) is some(row)
    and schedule.is_on_time(state.programs, rows, state.today, group, row)
}

// The route by which the policy officer gives a team more time.
import json { Json }
import server/http { Request, Response }
import server/verbs { Verbs }
import ./access { PolicyOfficer }
import ./days { Day }
import ./records { Group, Names, Observation }
import ./refusals
import ./rescheduling { reschedule_without_notice }
import ./saving { save_even_if_unconfirmed }
import ./schedule
import ./state { State }
import ./views { ObservationView }

pub fn add_routes(edit router: http.Router<Text>) { router.write("POST /extensions", grant) }

data Extension is Json { observations: Names, until: Day }
data Extended is Json { observations: List<ObservationView> }

fn grant(officer: PolicyOfficer, request: Request, extension: Extension) -> Response {
  save_even_if_unconfirmed(request, officer, (state, _) => {
    extend(edit state, extension)
    observations = extension.observations.map(id => views.observation(state, id))
    http.json_of(200, Extended { observations })
  })
}

fn extend(edit state: State, extension: Extension) {
  claim if succeeds { schedule.is_kept(old state, state) }

  Extension { observations, until } = extension
  refusals.check_in_future("until", until, state.today)

  var groups = Set<Group>()
  for id in observations {
    invariant every other: Text {
      state.observations.row(other) == (old state).observations.row(other)
        or (state.observations.row(other) is some(row)
          and (old state).observations.row(other) is some(was)
          and row == Observation { ..was, extended_until: until }
          and groups.has(row.group(other)))
    }

    observation = state.observation(id)
    if observation.is_public(state.today) { fail refusals.conflict(:already_public, id) }
    if observation.extended_until is some(granted) and granted > until {
      fail refusals.conflict(:extended_further, id)
    }

    state.observations.put(id, Observation { ..observation, extended_until: until })
    groups.add(observation.group(id))
  }

  prove schedule.disturbs_only(old state, state, groups.keys())
  reschedule_without_notice(edit state, groups.keys())
}

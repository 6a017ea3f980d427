// The route by which the policy officer gives a team more time.
import error
import json { Json }
import server/http { Request, Response }
import server/verbs { Verbs }
import ./access { PolicyOfficer }
import ./days { Day }
import ./records { Group, Names, Observation }
import ./refusals
import ./state { save, State }
import ./views { ObservationView }

pub fn add_routes(edit router: http.Router<Text>) { router.write("POST /extensions", grant) }

data Extension is Json { observations: Names, until: Day }
data Extended is Json { observations: List<ObservationView> }

fn grant(officer: PolicyOfficer, request: Request, extension: Extension) -> Response {
  save(request, officer.caller, (state, _) => {
    extend(edit state, extension)
    observations = extension.observations.map(id => views.observation(state, id))
    http.json_of(200, Extended { observations })
  })
}

fn extend(edit state: State, extension: Extension) {
  Extension { observations, until } = extension
  if until <= state.today {
    fail error.with_field(error.bad_request("must be in the future"), "until")
  }

  var groups = Set<Group>()
  for id in observations {
    observation = state.observation(id)
    if observation.is_public(state.today) { fail refusals.conflict(:already_public, id) }
    if observation.extended_until is some(granted) and granted > until {
      fail refusals.conflict(:extended_further, id)
    }

    state.observations.put(id, Observation { ..observation, extended_until: until })
    groups.add(observation.group(id))
  }

  state.reschedule(groups.keys())
}

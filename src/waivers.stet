// The route by which a team gives up its exclusive access.
import json { Json }
import server/http { Request, Response }
import server/verbs { Verbs }
import ./access { Team }
import ./holds
import ./records { Name, Names, Observation, ProductKey, Release, team_user }
import ./refusals
import ./state { save, State }
import ./views { Version }

pub fn add_routes(edit router: http.Router<Text>) { router.write("POST /waivers", submit) }

data Waiver is Json { observations: Names }

// What a waiver made public.
data Released is Json { observations: List<Text>, products: List<Version> }

fn submit(team: Team, request: Request, waiver: Waiver) -> Response {
  save(request, team.caller, (state, tx) => {
    observations = waive(edit state, tx.user_id, waiver.observations)
    http.json_of(200, Released { observations, products: released_with(state, observations) })
  })
}

// Returns those of the chosen observations that weren't public already.
fn waive(edit state: State, user_id: Str, chosen: [Name]) -> List<Text> {
  // Nothing but the chosen observations is touched.
  claim state.today == (old state).today and identical(state.products, (old state).products)
  claim every id: Text {
    if not chosen.any(name => name == id) {
      state.observations.row(id) == (old state).observations.row(id)
    }
  }

  // A team can waive any of its own delivered data and nothing else, and it's public at once.
  claim succeeds == every id in chosen { may_waive(old state, user_id, id) }
  claim if succeeds {
    every id in chosen { holds.is_public_on(state, id, state.today) }
  }

  var released = List<Text>()
  for id in chosen {
    observation = state.observation(id)
    if team_user(state.program(observation.program).team) != user_id { fail refusals.not_yours(id) }

    planned = observation.release else fail refusals.conflict(:no_data, id)
    if observation.is_public(state.today) { continue }

    clock_start = min(planned.clock_start, state.today)
    release = Release { clock_start, on: state.today, is_waived: true }
    state.observations.put(id, Observation { ..observation, release })
    released.push(id)
  }

  released
}

spec fn may_waive(state: State, user_id: Str, id: Str) -> Bool {
  state.observations.row(id) is some(observation)
    and observation.release is not none
    and state.programs.row(observation.program) is some(program)
    and team_user(program.team) == user_id
}

// Each of these observations was holding its products back until now.
fn released_with(state: State, observations: [Text]) -> List<Version> {
  var affected = Set<ProductKey>()
  for id in observations { affected.extend(state.products_from(id)) }

  released = affected.keys().filter(key => holds.outlook(state, state.product(key)).is_public())
  released.sorted().map(((id, version)) => Version { id, version })
}

// The route by which a team gives up its exclusive access.
import json { Json }
import server/http { Request, Response }
import server/verbs { Verbs }
import ./access { Team }
import ./holds { is_embargoed_on, is_free, is_public_on }
import ./records { Name, Names, Observation, Product, ProductKey, Release, team_user }
import ./refusals
import ./saving { save }
import ./schedule
import ./state { State }
import ./views { Version }

pub fn add_routes(edit router: http.Router<Text>) { router.write("POST /waivers", submit) }

data Waiver is Json { observations: Names }

// What a waiver made public.
data Released is Json { observations: List<Text>, products: List<Version> }

fn submit(team: Team, request: Request, waiver: Waiver) -> Response {
  save(request, team.caller, (state, tx) => {
    http.json_of(200, carry_out(edit state, tx.user_id, waiver.observations))
  })
}

fn carry_out(edit state: State, user_id: Str, chosen: [Name]) -> Released {
  claim succeeds == every id in chosen { may_waive(old state, user_id, id) }

  // The reply lists just the observations and the products that the waiver made public.
  claim if succeeds {
    every id: Text {
      result.observations.has(id)
        == (is_public_on(state, id, state.today) and not is_public_on(old state, id, state.today))
    }
  }

  claim if succeeds {
    every version: Version {
      result.products.has(version)
        == (state.products.row((version.id, version.version)) is some(product)
          and is_free(state, product)
          and not is_free(old state, product))
    }
  }

  // Those are the products that were waiting only on the chosen observations.
  claim if succeeds {
    every version: Version {
      result.products.has(version)
        == ((old state).products.row((version.id, version.version)) is some(product)
          and waits_only_on(old state, product, chosen))
    }
  }

  observations = waive(edit state, user_id, chosen)
  Released { observations, products: released_with(state, observations) }
}

spec fn waits_only_on(state: State, product: Product, chosen: [Name]) -> Bool {
  not is_free(state, product)
    and not is_embargoed_on(product, state.today)
    and every id in product.sources { chosen.has(id) or is_public_on(state, id, state.today) }
}

// Returns those of the chosen observations that weren't public already.
fn waive(edit state: State, user_id: Str, chosen: [Name]) -> List<Text> {
  // Nothing but the chosen observations is touched.
  claim state.today == (old state).today and identical(state.products, (old state).products)
  claim every id: Text {
    if not chosen.any(name => name == id) {
      state.observations.row(id) == (old state).observations.row(id)
    }
  }

  // A team can waive any of its own delivered data and nothing else, and it's public at once.
  claim succeeds == every id in chosen { may_waive(old state, user_id, id) }
  claim if succeeds {
    every id in chosen { is_public_on(state, id, state.today) }
  }

  claim if succeeds {
    every id: Text {
      result.has(id)
        == (chosen.any(name => name == id) and not is_public_on(old state, id, state.today))
    }
  }

  // What State.rules asks of a release that's waived.
  claim every id: Text {
    state.observations.row(id) == (old state).observations.row(id)
      or (may_waive(old state, user_id, id) and is_newly_waived(old state, state, id))
  }

  claim if succeeds { schedule.is_kept(old state, state) }

  var released = List<Text>()
  for id in chosen {
    observation = state.observation(id)
    if team_user(state.program(observation.program).team) != user_id { fail refusals.not_yours(id) }

    planned = observation.release else fail refusals.conflict(:no_data, id)
    if observation.is_public(state.today) { continue }

    clock_start = min(planned.clock_start, state.today)
    release = Release { clock_start, on: state.today, is_waived: true }
    state.observations.put(id, Observation { ..observation, release })
    released.push(id)
  }

  proof schedule.releases_are_independent(
    state.programs,
    (old state).observations,
    state.observations,
    state.today,
  )
  released
}

spec fn is_newly_waived(was: State, now: State, id: Str) -> Bool {
  was.observations.row(id) is some(row)
    and now.observations.row(id)?.release is some(release)
    and release.is_waived
    and now.observations.row(id) == Observation { ..row, release }
}

spec fn may_waive(state: State, user_id: Str, id: Str) -> Bool {
  state.observations.row(id) is some(observation)
    and observation.release is not none
    and state.programs.row(observation.program) is some(program)
    and team_user(program.team) == user_id
}

// Each of these observations was holding its products back until now.
fn released_with(state: State, observations: [Text]) -> List<Version> {
  claim if succeeds {
    every version: Version {
      result.has(version)
        == (state.products.row((version.id, version.version)) is some(product)
          and is_free(state, product)
          and product.sources.any(id => observations.has(id)))
    }
  }

  var affected = Set<ProductKey>()
  for done, id in observations {
    invariant every key: ProductKey {
      affected.has(key)
        == (state.products.row(key) is some(product)
          and product.sources.any(source => observations[..done].has(source)))
    }

    affected.extend(state.products_from(id))
  }

  released = affected.keys().filter(key => holds.outlook(state, state.product(key)).is_public)
  prove every key: ProductKey {
    released.has(key)
      == (affected.has(key)
        and state.products.row(key) is some(product)
        and is_free(state, product))
  }

  versions_of(released.sorted())
}

fn versions_of(keys: [ProductKey]) -> List<Version> {
  claim every version: Version {
    result.has(version) == keys.has((version.id, version.version))
  }

  keys.map(((id, version)) => Version { id, version })
}

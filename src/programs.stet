// The routes for programs, whose terms the policy officer sets.
import json { Json }
import server/http { Request, Response, SignedIn }
import server/verbs { Verbs }
import ./access { PolicyOfficer }
import ./notice
import ./records { Days, Group, Name, Program }
import ./saving { save_even_if_unconfirmed }
import ./schedule
import ./state { database, State }

pub fn add_routes(edit router: http.Router<Text>) {
  router.read("GET /programs/:id", show)
  router.write("PUT /programs/:id", set_terms)
}

data Terms is Json { team: Name, period_days: Days, series_limit_days: Days }

fn show(_: SignedIn<Text>, id: Name) -> Terms {
  Program { team, period_days, series_limit_days } = database.state().program(id)
  Terms { team, period_days, series_limit_days }
}

fn set_terms(officer: PolicyOfficer, request: Request, id: Name, terms: Terms) -> Response {
  save_even_if_unconfirmed(request, officer, (state, _) => {
    Terms { team, period_days, series_limit_days } = terms
    status: u16 = if state.programs.has(id) { 200 } else { 201 }
    apply_terms(edit state, id, Program { team, period_days, series_limit_days })
    http.json_of(status, terms)
  })
}

fn apply_terms(edit state: State, id: Name, program: Program) {
  claim if succeeds { schedule.is_kept(old state, state) }
  claim if succeeds { notice.hastens_nothing(old state, state) }

  // State.rules allows notice only with new terms.
  if state.programs.get(id) == program { return }

  earlier = copy state.observations
  state.programs.put(id, program)
  groups = groups_in(state, id)
  _ = notice.reschedule(edit state, earlier, groups)
}

fn groups_in(state: State, program: Str) -> List<Group> {
  claim every id: Text {
    if state.observations.row(id) is some(row) and row.program == program {
      result.has(row.group(id))
    }
  }

  rows = state.observations.all_with_key(it => it.program, program).to_list()
  prove every id: Text {
    if state.observations.row(id) is some(row) and row.program == program {
      any (listed, _) in rows { listed == id }
    }
  }

  groups = rows.map(((id, row)) => row.group(id))
  Set.of(groups).keys()
}

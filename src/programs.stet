// The routes for programs, whose terms the policy officer sets.
import json { Json }
import server/http { Request, Response, SignedIn }
import server/verbs { Verbs }
import ./access { PolicyOfficer }
import ./notice { reschedule_with_notice }
import ./records { Days, Group, Name, Program }
import ./saving { save_even_if_unconfirmed }
import ./schedule
import ./state { database, State }

pub fn add_routes(edit router: http.Router<Text>) {
  router.read("GET /programs/:id", show)
  router.write("PUT /programs/:id", set_terms)
}

data Terms is Json { team: Name, period_days: Days, series_limit_days: Days }

fn show(_: SignedIn<Text>, id: Name) -> Terms {
  Program { team, period_days, series_limit_days } = database.state().program(id)
  Terms { team, period_days, series_limit_days }
}

fn set_terms(officer: PolicyOfficer, request: Request, id: Name, terms: Terms) -> Response {
  save_even_if_unconfirmed(request, officer, (state, _) => {
    Terms { team, period_days, series_limit_days } = terms
    status: u16 = if state.programs.has(id) { 200 } else { 201 }
    apply_terms(edit state, id, Program { team, period_days, series_limit_days })
    http.json_of(status, terms)
  })
}

fn apply_terms(edit state: State, id: Name, program: Program) {
  claim if succeeds { schedule.is_kept(old state, state) }
  claim if succeeds { notice.hastens_nothing(old state, state) }

  groups = put_terms(edit state, id, program)
  reschedule_with_notice(edit state, groups)
}

// Returns the groups whose terms have changed. Terms that are sent again aren't written, so they
// need no room on the disk.
fn put_terms(edit state: State, id: Name, program: Program) -> List<Group> {
  if state.programs.get(id) == program { return [] }
  state.programs.put(id, program)
  groups_in(state, id)
}

fn groups_in(state: State, program: Str) -> List<Group> {
  claim every id: Text {
    if state.observations.row(id) is some(row) and row.program == program {
      result.has(row.group(id))
    }
  }

  rows = state.observations.all_with_key(it => it.program, program).to_list()
  prove every id: Text {
    if state.observations.row(id) is some(row) and row.program == program {
      any (listed, _) in rows { listed == id }
    }
  }

  groups = rows.map(((id, row)) => row.group(id))
  Set.of(groups).keys()
}

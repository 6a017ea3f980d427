// The routes for programs, whose terms the policy officer sets.
import json { Json }
import server/http { Request, Response, SignedIn }
import server/verbs { Verbs }
import ./access { PolicyOfficer }
import ./records { Days, Name, Program }
import ./state { database, save }

pub fn add_routes(edit router: http.Router<Text>) {
  router.read("GET /programs/:id", show)
  router.write("PUT /programs/:id", set_terms)
}

data Terms is Json { team: Name, period_days: Days, series_limit_days: Days }

fn show(_: SignedIn<Text>, id: Name) -> Terms {
  Program { team, period_days, series_limit_days } = database.state().program(id)
  Terms { team, period_days, series_limit_days }
}

fn set_terms(officer: PolicyOfficer, request: Request, id: Name, terms: Terms) -> Response {
  save(request, officer.caller, (state, _) => {
    Terms { team, period_days, series_limit_days } = terms
    status: u16 = if state.programs.has(id) { 200 } else { 201 }
    state.programs.put(id, Program { team, period_days, series_limit_days })

    rows = state.observations.all_with_key(it => it.program, id)
    groups = Set.of(rows.map(row => row.value().group(row.key())))
    state.reschedule(groups.keys())
    http.json_of(status, terms)
  })
}

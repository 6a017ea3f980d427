// The routes for programs, whose terms the policy officer sets.
import json { Json }
import server/http { Request, Response }
import server/verbs { Verbs }
import ./access { PolicyOfficer }
import ./records { Days, Name, Program }
import ./state { database }

pub fn add_routes(edit router: http.Router<Text>) { router.write("PUT /programs/:id", set_terms) }

data Terms is Json { team: Name, period_days: Days, series_limit_days: Days }

fn set_terms(officer: PolicyOfficer, request: Request, id: Name, terms: Terms) -> Response {
  database.write(request, officer.caller, (state, _) => {
    Terms { team, period_days, series_limit_days } = terms
    status: u16 = if state.programs.has(id) { 200 } else { 201 }
    state.programs.put(id, Program { team, period_days, series_limit_days })
    http.json_of(status, terms)
  })
}

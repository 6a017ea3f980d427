// The route by which the policy officer gives a team its key.
import codec
import json
import server/auth
import server/http { Request, Response }
import server/verbs { Verbs }
import ./access { PolicyOfficer }
import ./records { Name }
import ./saving { save_even_if_unconfirmed }

pub fn add_routes(edit router: http.Router<Text>) { router.write("POST /teams/:id/key", issue_key) }

// A team has one key, so a new one revokes the last.
fn issue_key(officer: PolicyOfficer, request: Request, id: Name) -> Response {
  key = auth.new_token()
  save_even_if_unconfirmed(request, officer, (state, _) => {
    state.key_hashes.put(id, codec.hex(key.hash))
    http.json(201, json.object().put("team", id).finish()).with_token("key", key)
  })
}

// Who may call each route. A feature's own scenes say which role that is.
import server/scenarios { anonymous, served_routes }
import ./helpers { officer, operations, sign_in_team, with_server }

with scenarios

test "every route needs a sign-in, and each write is for just one role" {
  with_server(() => {
    clients = [operations(), officer(), sign_in_team("red")]
    expect served_routes().size > 10
    for (method, pattern) in served_routes() {
      if pattern == "/healthz" { continue }

      path = pattern.replace(":id", "x")
      expect anonymous().call(method, path, "").status() == 401
      admitted = clients.count(client => client.call(method, path, "").status() != 403)

      // A correction's role depends on its body, so corrections.tests tries each kind.
      writers = if pattern == "/observations/:id/corrections" { 2 } else { 1 }
      expect admitted == if method == "GET" { 3 } else { writers }
    }
  })
}

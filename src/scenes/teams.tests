import server/scenarios { count_writes_containing }
import ./helpers { officer, operations, sign_in_team, with_server, with_token }

with scenarios

test "a team's key works until the policy officer replaces it, and is never saved" {
  with_server(() => {
    key = officer().post("/teams/red/key", "").text_at("key")
    red = with_token("red", key)
    expect red.get("/today").status() == 200
    expect count_writes_containing(key) == 0

    for client in [red, operations()] { expect client.post("/teams/red/key", "").status() == 403 }
    expect sign_in_team("red").get("/today").status() == 200
    expect red.get("/today").status() == 401
  })
}

import sim
import tasks
import server/scenarios {
  anonymous, checkpoint, count_writes_containing, program_is_running, start,
}
import server/two_worlds
import ../main
import ./helpers {
  deliver, officer, operations, plan, refusal_in, sign_in_team, standing, waive, with_server,
  with_token,
}

with scenarios

test "a team's key works until the policy officer replaces it, and is never saved" {
  with_server(() => {
    key = officer().post("/teams/red/key", "").text_at("key")
    red = with_token("red", key)
    expect red.get("/today").status() == 200
    expect count_writes_containing(key) == 0

    for client in [red, operations()] { expect client.post("/teams/red/key", "").status() == 403 }
    expect sign_in_team("red").get("/today").status() == 200
    expect red.get("/today").status() == 401
  })
}

test "a waiver is refused if its key is replaced while it's on its way" {
  with_server(() => {
    plan("red", 10, ["a"])
    deliver("a")
    red = sign_in_team("red").with_slow_body(over: 2s)
    (reply, _) = tasks.all(
      () => waive(red, ["a"]),
      () => {
        sim.sleep(1s)
        sign_in_team("red")
      },
    )

    expect refusal_in(reply) == "401 key_revoked"
    expect standing("a") == "exclusive 2027-03-11"
  })
}

test "a key isn't logged, or saved with the reply that's kept for a retry" {
  with_server(() => {
    since = checkpoint()
    paul = officer().with_header("idempotency-key", "k")
    key = paul.post("/teams/red/key", "").text_at("key")
    retry = paul.post("/teams/red/key", "")
    expect refusal_in(retry) == "409 already_done" and not retry.contains(key)
    expect with_token("red", key).get("/today").status() == 200
    expect count_writes_containing(key) == 0 and since.places_reached(key).is_empty()
  })
}

test "no reply to anyone else depends on a team's key" {
  two_worlds.run(with_server, worlds => {
    plan("red", 10, ["a"])
    deliver("a")
    outsiders = [operations(), sign_in_team("blue"), anonymous()]

    // The key is replaced in just one world, which only its own team should notice.
    red = sign_in_team("red")
    _ = worlds.secretly(owner: red, outsiders, () => officer().post("/teams/red/key", ""))
  })
}

test "the server won't start if one token would have both staff roles" {
  settings = [
    "OPERATIONS_TOKENS=olga:one-shared-test-token", "POLICY_TOKENS=paul:one-shared-test-token",
  ]
  scenarios.run(main.main, autostart: false, settings: settings, () => {
    since = checkpoint()
    start([])
    expect not program_is_running() and since.exit_codes() == [2]
    expect since.was_logged("shares a token")
  })
}

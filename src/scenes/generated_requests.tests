// Requests that nobody thought of.
import server/access_test { Customer }
import server/request_search
import server/scenarios
import ./helpers {
  combine, confirm, correct, deliver, extend, link, listing, officer, operations, plan,
  report_failure, sign_in_team, today, waive, with_server,
}

with scenarios

fn set_up_team(name: Str) -> Customer {
  team = name.lower_ascii()
  ids: List<Text> = ["{team}-a", "{team}-b", "{team}-c"]
  plan(team, 2, ids)
  expect link(team, ids[..2]).status() == 200
  for id in ids[1..] { deliver(id) }
  expect report_failure(ids[1], repeat: "{team}-d").status() == 200
  expect extend([ids[1]], until: "2027-03-05").status() == 200
  expect correct(operations(), ids[1], `"delivered_on":"2027-02-28"`).status() == 200
  expect combine(team, ids).status() == 201
  expect operations().post("/products/{team}/reprocessing", listing(ids[1..])).status() == 201
  expect confirm(officer(), today()).status() == 200

  member = sign_in_team(team)
  expect waive(member, [ids[2]]).status() == 200
  Customer { people: [officer(), operations(), member] }
}

test "no sequence of requests breaks a rule or gets a 500" (seed: request_search.Seed) {
  // The search can't guess the clock's date after a jump, so clock_jumps.tests draws confirmations.
  request_search.run(with_server, seed, set_up_team, except: ["POST /today"])
}

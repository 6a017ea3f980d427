import server/scenarios
import ./helpers {
  combine, deliver, extend, link, officer, operations, pass_days, plan, product_standing,
  refusal_in, sign_in_team, standing, waive, with_server,
}

with scenarios

fn set_up() {
  plan("red", 10, ["a", "b", "planned"])
  plan("blue", 20, ["x"])
  expect link("s", ["a", "b", "planned"]).status() == 200
  for id in ["a", "b", "x"] { deliver(id) }
  expect combine("only-a", ["a"]).status() == 201
  expect combine("a-and-b", ["a", "b"]).status() == 201
  expect combine("joint", ["a", "x"]).status() == 201
}

test "a waiver releases the chosen observations, and the products that waited only on them" {
  with_server(() => {
    set_up()
    red = sign_in_team("red")
    expect extend(["a"], until: "2028-01-01").status() == 200
    expect waive(red, ["a", "a"]).body
      == `{"observations":["a"],"products":[{"id":"only-a","version":1}]}`
    expect standing("a") == "public 2027-03-01"
    expect standing("b") == "awaiting_series 2027-06-19"
    expect product_standing("only-a") == "public 2027-03-01"
    expect product_standing("a-and-b") == "held 2027-06-19 by b"
    expect product_standing("joint") == "held 2027-03-21 by x"

    pass_days(1)
    deliver("planned")
    expect waive(red, ["a"]).body == `{"observations":[],"products":[]}`
    expect standing("a") == "public 2027-03-01"
    expect waive(sign_in_team("blue"), ["x"]).json_at("products") == `[{"id":"joint","version":1}]`
  })
}

test "only its team can waive an observation, and a refusal releases nothing" {
  with_server(() => {
    set_up()
    red = sign_in_team("red")
    for staff in [operations(), officer()] { expect waive(staff, ["a"]).status() == 403 }
    expect refusal_in(waive(red, ["a", "x"])) == "403 not_yours"
    expect refusal_in(waive(red, ["a", "planned"])) == "409 no_data"
    expect waive(red, ["a", "typo"]).status() == 404
    expect standing("a") == "awaiting_series 2027-06-19"
    expect standing("x") == "exclusive 2027-03-21"
  })
}

test "a waiver lists each product once, in order of id" {
  with_server(() => {
    set_up()
    expect combine("only-b", ["b"]).status() == 201
    expect waive(sign_in_team("red"), ["b", "a"]).json_at("products")
      == `[{"id":"a-and-b","version":1},{"id":"only-a","version":1},{"id":"only-b","version":1}]`
  })
}

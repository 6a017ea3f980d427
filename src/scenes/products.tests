import server/scenarios
import ./helpers {
  combine, deliver, extend, link, operations, pass_days, plan, product_standing, refusal_in,
  with_server,
}

with scenarios

test "a product follows the last of its inputs, across programs" {
  with_server(() => {
    plan("red", 10, ["a"])
    plan("blue", 20, ["x"])
    deliver("a")
    expect combine("mosaic", ["x", "a", "a"]).json_at("observations") == `["a","x"]`
    expect product_standing("mosaic") == "held null by x"
    deliver("x")
    expect product_standing("mosaic") == "held 2027-03-21 by x"
    expect extend(["a"], until: "2027-03-25").status() == 200

    pass_days(23)
    expect product_standing("mosaic") == "held 2027-03-25 by a"
    pass_days(1)
    expect product_standing("mosaic") == "public 2027-03-25"
  })
}

test "a product of public data is public from the day that it's recorded" {
  with_server(() => {
    plan("red", 0, ["a"])
    deliver("a")
    pass_days(3)
    expect combine("stack", ["a"]).status() == 201
    expect product_standing("stack") == "public 2027-03-04"
  })
}

test "a product shows which visit its input is waiting for" {
  with_server(() => {
    plan("red", 10, ["a", "b"])
    expect link("s", ["a", "b"]).status() == 200
    deliver("a")
    expect combine("stack", ["a"]).text_at("held_by.waiting_for") == "b"
  })
}

test "a product needs a new id and known inputs, and products are listed in pages" {
  with_server(() => {
    plan("red", 10, ["a"])
    for id in ["one", "two"] { expect combine(id, ["a"]).status() == 201 }
    expect refusal_in(combine("one", ["a"])) == "409 id_taken"
    expect combine("bad", ["a", "typo"]).text_at("id") == "typo"
    expect combine("bad", []).status() == 400
    expect operations().get("/products/bad").status() == 404

    first = operations().get("/products?limit=1")
    second = operations().get("/products?limit=1&from={first.text_at("next")}")
    expect first.text_at("products.0.id") == "one" and second.text_at("products.0.id") == "two"
    expect second.json_at("next") == "null"
  })
}

import server/scenarios { Reply }
import ./helpers {
  combine, deliver, listing, operations, pass_days, plan, product_standing, refusal_in,
  report_failure, standing, with_red_and_blue, with_server,
}

with scenarios

test "reprocessing an observation changes none of its dates" {
  with_server(() => {
    plan("red", 10, ["a"])
    path = "/observations/a/reprocessing"
    expect refusal_in(operations().post(path, "")) == "409 no_data"
    deliver("a")
    pass_days(5)
    expect operations().post(path, "").int_at("times_reprocessed") == 1
    expect standing("a") == "exclusive 2027-03-11"
    pass_days(10)
    expect operations().post(path, "").int_at("times_reprocessed") == 2
    expect standing("a") == "public 2027-03-11"
  })
}

// Makes a mosaic whose first version is public, and whose second waits for x.
fn set_up_mosaic() {
  plan("red", 0, ["a", "b"])
  plan("blue", 10, ["x"])
  for id in ["a", "b", "x"] { deliver(id) }
  expect combine("mosaic", ["a"]).text_at("status") == "public"
  expect operations().post("/products/mosaic/reprocessing", listing(["a", "x"])).status() == 201
}

test "a public version stays public when the next one adds exclusive data" {
  with_server(() => {
    set_up_mosaic()
    versions = operations().get("/products/mosaic")
    expect versions.int_at("products.0.version") == 2
    expect versions.text_at("products.0.held_by.id") == "x"
    expect versions.text_at("products.1.status") == "public"
    expect operations().post("/products/typo/reprocessing", listing(["a"])).status() == 404
  })
}

fn combine_b_with_mosaic(id: Str, version: Int) -> Reply {
  operations().post(
    "/products",
    """
      \{"id":"{id}","observations":["b"],"products":[\{"id":"mosaic","version":{version}}]}
      """,
  )
}

test "a product that's made from another waits for the version that it used" {
  with_server(() => {
    set_up_mosaic()
    expect combine_b_with_mosaic("shallow", version: 1).text_at("status") == "public"
    expect combine_b_with_mosaic("deep", version: 2).json_at("observations") == `["a","b","x"]`
    expect product_standing("deep") == "held 2027-03-11 by x"
    expect combine_b_with_mosaic("bad", version: 3).status() == 404
  })
}

test "a product of a visit that failed with no data has to be made again from the repeat" {
  with_red_and_blue(["a"], () => {
    expect combine("m", ["a"]).status() == 201
    expect report_failure("a", repeat: "a2").status() == 200
    deliver("a2")
    expect product_standing("m") == "held null by a"

    expect operations().post("/products/m/reprocessing", listing(["a2"])).int_at("version") == 2
    expect product_standing("m") == "held 2027-03-31 by a2"
    expect operations().get("/products/m").json_at("products.1.release_on") == "null"
  })
}

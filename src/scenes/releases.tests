import server/scenarios
import ./helpers { combine, deliver, operations, pass_days, plan, with_server }

with scenarios

fn listed(query: Str) -> List<Text> {
  reply = operations().get("/releases{query}")
  List.filled_by(reply.int_at("releases.size"), i => reply.text_at("releases.{i}.observation.id"))
}

test "upcoming releases are in date order, each with the products that it frees" {
  with_server(() => {
    plan("red", 20, ["a", "b", "planned"])
    plan("blue", 10, ["x"])
    for id in ["a", "b", "x"] { deliver(id) }
    expect combine("joint", ["b", "a", "x"]).status() == 201
    expect combine("undated", ["x", "planned"]).status() == 201

    expect listed("") == ["x", "a", "b"]
    reply = operations().get("/releases")
    expect reply.json_at("releases.0.products") == "[]"
    expect reply.json_at("releases.1.products") == `[{"id":"joint","version":1}]`
    expect reply.json_at("releases.2.products") == "[]"

    expect listed("?through=2027-03-11") == ["x"]
    expect listed("?through=2020-01-01").is_empty()
    next = operations().get("/releases?limit=2").text_at("next")
    expect listed("?from={next}") == ["b"]

    pass_days(10)
    expect listed("") == ["a", "b"]
  })
}

import server/scenarios { anonymous }
import ./helpers { bad_field_in, operations, set_terms, with_server }

with scenarios

test "only the policy officer sets a program's terms" {
  with_server(() => {
    terms = `{"team":"red","period_days":10,"series_limit_days":100}`
    expect anonymous().put("/programs/p", terms).status() == 401
    expect operations().put("/programs/p", terms).status() == 403
    expect set_terms("p", "red", period: 10).status() == 201
    expect set_terms("p", "red", period: 20).status() == 200
    expect operations().get("/programs/p").int_at("period_days") == 20
  })
}

test "terms that make no sense are refused" {
  with_server(() => {
    expect bad_field_in(set_terms("p", "red", period: -1)) == "period_days"
    expect bad_field_in(set_terms("p", "red", period: 1, limit: 36_526)) == "series_limit_days"
    expect bad_field_in(set_terms("p", "Red Team", period: 1)) == "team"
  })
}

import server/scenarios { anonymous }
import ./scenes { operator, with_server }

with scenarios
with Keys, KeyChecks = scenes.test_keys()

test "only the operator adds a farm" {
  with_server(() => {
    expect operator().post("/farms", `{"name":"La Loma"}`).int_at("id") == 1
    expect operator().post("/farms", `{"name":" "}`).status() == 400
    expect anonymous().post("/farms", `{"name":"La Loma"}`).status() == 401
  })
}

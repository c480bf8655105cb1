import keys
import server/scenarios { anonymous }
import ./scenes { operator, with_server }

with scenarios
with Keys, keys.KeyChecks = scenes.test_keys()

test "only the operator adds a farm" {
  with_server(() => {
    expect operator().post("/farms", `{"name":"La Loma"}`).int_at("id") == 1
    expect operator().post("/farms", `{"name":" "}`).status() == 400
    expect anonymous().post("/farms", `{"name":"La Loma"}`).status() == 401
    expect scenes.add_farm("vega").farmer.post("/farms", `{"name":"Otra"}`).status() == 403
  })
}

test "a farmer changes one setting and keeps the rest" {
  with_server(() => {
    farm = scenes.add_farm("loma")
    expect farm.change_settings(`{"moisture_tolerance":0.5}`).status() == 200
    expect farm.change_settings(`{"moisture_tolerance":-1}`).status() == 400
    expect farm.change_settings(`{"target_moisture":11.25}`).status() == 400
    as_worker = scenes.TestFarm { ..farm, farmer: farm.worker }
    expect as_worker.change_settings(`{"moisture_tolerance":5}`).status() == 403
    expect farm.worker.get(farm.path).json_at("settings")
      == `{"moisture_tolerance":0.5,"meter_error":1.0,"target_moisture":11.0}`
  })
}

test "a farm's id that isn't a number is not found" {
  with_server(() => {
    farm = scenes.add_farm("loma")
    for id in ["abc", "99999999999999999999"] {
      expect farm.farmer.get("/farms/{id}").status() == 404
    }
  })
}

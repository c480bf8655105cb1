import keys
import server/scenarios
import ./scenes { add_farm, with_server }

with scenarios
with Keys, keys.KeyChecks = scenes.test_keys()

test "a farmer adds and removes tanks and beds" {
  with_server(() => {
    farm = add_farm("loma")
    path = "{farm.path}/places"
    bed = `{"kind":"bed","name":"Roof","capacity_grams":200000}`
    expect farm.worker.post(path, bed).status() == 403
    id = farm.farmer.post(path, bed).int_at("id")
    expect farm.farmer.post(path, bed).text_at("code") == "name_taken"
    expect farm.farmer.post(path, bed.replace("200000", "0")).status() == 400
    expect farm.worker.get(path).int_at("items.0.capacity_grams") == 200_000

    expect farm.farmer.delete("{path}/{id}").status() == 204
    expect farm.worker.get(path).int_at("items.size") == 0
  })
}

test "a farm has at most 50 tanks" {
  with_server(() => {
    farm = add_farm("loma")
    for _ in 0..50 { _ = farm.add_place("tank", 1000) }
    extra = `{"kind":"tank","name":"Extra","capacity_grams":1000}`
    expect farm.farmer.post("{farm.path}/places", extra).text_at("code") == "too_many_places"
  })
}

import keys
import server/scenarios
import ./scenes { add_farm, with_server }

with scenarios
with Keys, keys.KeyChecks = scenes.test_keys()

test "a farmer replaces the crew's week, and its days off are shown once each from Monday" {
  with_server(() => {
    farm = add_farm("loma")
    path = "{farm.path}/crew"
    at_first = farm.worker.get(path).body
    expect at_first == `{"days_off":[]}`

    set = farm.set_crew(`{"grams_per_day":100000000,"days_off":["sunday","monday","sunday"]}`)
    expect set.body == `{"grams_per_day":100000000,"days_off":["monday","sunday"]}`
    expect farm.worker.get(path).body == set.body

    expect farm.set_crew(`{"grams_per_day":1}`).body == `{"grams_per_day":1,"days_off":[]}`
    expect farm.set_crew(`{}`).body == at_first
  })
}

test "a bad week changes nothing, and nor does a worker or another farm" {
  with_server(() => {
    (farm, neighbor) = (add_farm("loma"), add_farm("vega"))
    path = "{farm.path}/crew"
    before = farm.set_crew(`{"grams_per_day":333000,"days_off":["sunday"]}`).body
    for bad in [
      `{"grams_per_day":0}`,
      `{"grams_per_day":100000001}`,
      `{"grams_per_day":1.5}`,
      `{"grams_per_day":1000,"days_off":["domingo"]}`,
    ] {
      expect farm.farmer.put(path, bad).status() == 400
    }

    expect farm.worker.put(path, `{}`).status() == 403
    expect neighbor.farmer.put(path, `{}`).status() == 404
    expect neighbor.farmer.get(path).status() == 404
    _ = neighbor.set_crew(`{"grams_per_day":1}`)
    expect farm.worker.get(path).body == before
  })
}

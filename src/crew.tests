import keys
import server/scenarios
import ./scenes { add_farm, skip_days, with_server }

with scenarios
with Keys, keys.KeyChecks = scenes.test_keys()

test "a farmer replaces the crew's week, and its days off are shown once each from Monday" {
  with_server(() => {
    farm = add_farm("loma")
    path = "{farm.path}/crew"
    at_first = farm.worker.get(path).body
    expect at_first == `{"days_off":[],"dates":[]}`

    set = farm.set_crew(`{"grams_per_day":100000000,"days_off":["sunday","monday","sunday"]}`)
    expect set.body == `{"grams_per_day":100000000,"days_off":["monday","sunday"],"dates":[]}`
    expect farm.worker.get(path).body == set.body

    expect farm.set_crew(`{"grams_per_day":1}`).body
      == `{"grams_per_day":1,"days_off":[],"dates":[]}`
    expect farm.set_crew(`{}`).body == at_first
  })
}

test "a bad week changes nothing, and nor does a worker or another farm" {
  with_server(() => {
    (farm, neighbor) = (add_farm("loma"), add_farm("vega"))
    path = "{farm.path}/crew"
    before = farm.set_crew(`{"grams_per_day":333000,"days_off":["sunday"]}`).body
    for bad in [
      `{"grams_per_day":0}`,
      `{"grams_per_day":100000001}`,
      `{"grams_per_day":1.5}`,
      `{"grams_per_day":1000,"days_off":["domingo"]}`,
    ] {
      expect farm.farmer.put(path, bad).status() == 400
    }

    expect farm.worker.put(path, `{}`).status() == 403
    expect neighbor.farmer.put(path, `{}`).status() == 404
    expect neighbor.farmer.get(path).status() == 404
    _ = neighbor.set_crew(`{"grams_per_day":1}`)
    expect farm.worker.get(path).body == before
  })
}

test "dates are listed in order from today on, and outlast a new week" {
  with_server(() => {
    farm = add_farm("loma")
    path = "{farm.path}/crew"
    _ = farm.set_crew_date("2028-03-01", 100_000_000)  // 366 days ahead
    _ = farm.set_crew_date("2027-03-01", 5)
    set = farm.set_crew_date("2027-03-01", 0)
    expect set.json_at("dates")
      == `[{"date":"2027-03-01","grams":0},{"date":"2028-03-01","grams":100000000}]`
    expect farm.worker.get(path).body == set.body and farm.set_crew(`{}`).body == set.body

    skip_days(1)
    expect farm.worker.get(path).json_at("dates") == `[{"date":"2028-03-01","grams":100000000}]`
    expect farm.farmer.delete("{path}/dates/2028-03-01").status() == 204
    expect farm.farmer.delete("{path}/dates/2028-03-01").status() == 404
    expect farm.worker.get(path).json_at("dates") == "[]"
  })
}

test "a bad date changes nothing, and nor does a worker or another farm" {
  with_server(() => {
    (farm, neighbor) = (add_farm("loma"), add_farm("vega"))
    path = "{farm.path}/crew/dates/2027-03-02"
    before = farm.set_crew_date("2027-03-02", 200_000).body
    for bad in ["2027-02-28", "2028-03-02", "2027-02-30", "2027-04-31", "2027-3-2", "soon"] {
      expect farm.set_crew_date(bad, 1).status() == 400
      expect farm.farmer.delete("{farm.path}/crew/dates/{bad}").status() == 400
    }

    for bad in [`{"grams":-1}`, `{"grams":100000001}`, `{}`] {
      expect farm.farmer.put(path, bad).status() == 400
    }

    for (caller, status) in [(farm.worker, 403), (neighbor.farmer, 404)] {
      expect caller.put(path, `{"grams":1}`).status() == status
      expect caller.delete(path).status() == status
    }

    expect neighbor.set_crew_date("2027-03-02", 1).int_at("dates.0.grams") == 1
    expect neighbor.farmer.delete("{neighbor.path}/crew/dates/2027-03-02").status() == 204
    expect farm.worker.get("{farm.path}/crew").body == before
  })
}

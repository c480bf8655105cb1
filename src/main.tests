// Tests of the whole server. Each module's routes have their own, beside it.
import server/access_test { Customer }
import server/request_search
import server/scenarios
import server/test_db
import ./scenes { with_server }

with scenarios
with Keys, KeyChecks = scenes.test_keys()

fn set_up_farm(name: Str) -> Customer {
  farm = scenes.add_farm(name)
  tank = farm.add_place("tank", 500_000)
  ids = List.filled_by(4, _ => farm.lay(tank, farm.add_place("bed", 100_000), 10_000, name))
  _ = farm.split(ids[0], 1_000, farm.add_place("bed", 100_000))
  _ = farm.merge(ids[2], ids[1])
  _ = farm.mend(ids[1], 53)
  _ = farm.weigh_dry(ids[3], 5_200)
  _ = farm.pick(tank, 100_000, name)
  _ = farm.resize(tank, 400_000)

  // This gives each farm its own learned figures, so that a leak of them would show.
  washing = farm.pick(farm.add_place("tank", 500_000), 100_000, name).int_at("id")
  _ = farm.wash(washing, 46_000 + name.bytes.sum(byte => Int(byte)) * 10)

  // With few working days, these beds give each farm a steady amount of its own.
  _ = farm.set_crew(
    `{"grams_per_day":333000,"days_off":["tuesday","wednesday","thursday","friday","saturday"]}`
  )
  _ = farm.set_crew_date("2027-03-03", name.bytes.sum(byte => Int(byte)) * 100)
  Customer {
    people: [farm.farmer, farm.worker],
    never_changes: [
      ([farm.worker], "select * from farm"),
      ([farm.worker], "select id, name, role from person"),
      ([farm.worker], "select * from place"),
      ([farm.worker], "select * from crew_date"),
    ],
  }
}

// This finds each route by itself, including any that's added later.
test "each route keeps farms apart, and a worker can't change how a farm is set up" {
  set_time_limit(10m)
  only_for_operator: List<access_test.Exception> = [
    :untested("POST /farms"),
    :untested("POST /farms/:farm/farmers"),
  ]
  access_test.run(with_server, set_up_farm, only_for_operator, read_rows: test_db.rows)
}

test "no sequence of requests makes the server panic or answer 500" (seed: request_search.Seed) {
  set_time_limit(10m)
  only_for_operator = ["POST /farms", "POST /farms/:farm/farmers"]
  request_search.run(with_server, seed, set_up_farm, only_for_operator, requests: 150)
}

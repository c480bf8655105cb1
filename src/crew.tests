import keys
import server/scenarios { Reply }
import ./scenes { TestFarm, add_farm, skip_days, with_server }

with scenarios
with Keys, keys.KeyChecks = scenes.test_keys()

test "a farmer replaces the crew's week, and its days off are shown once each from Monday" {
  with_server(() => {
    farm = add_farm("loma")
    at_first = farm.get("crew").body
    expect at_first == `{"days_off":[],"dates":[]}`

    set = farm.set_crew(`{"grams_per_day":100000000,"days_off":["sunday","monday","sunday"]}`)
    expect set.body == `{"grams_per_day":100000000,"days_off":["monday","sunday"],"dates":[]}`
    expect farm.get("crew").body == set.body

    expect farm.set_crew(`{"grams_per_day":1}`).body
      == `{"grams_per_day":1,"days_off":[],"dates":[]}`
    expect farm.set_crew(`{}`).body == at_first
  })
}

test "a bad week changes nothing, and nor does a worker or another farm" {
  with_server(() => {
    (farm, neighbor) = (add_farm("loma"), add_farm("vega"))
    path = "{farm.path}/crew"
    before = farm.set_crew(`{"grams_per_day":333000,"days_off":["sunday"]}`).body
    for bad in [
      `{"grams_per_day":0}`,
      `{"grams_per_day":100000001}`,
      `{"grams_per_day":1.5}`,
      `{"grams_per_day":1000,"days_off":["domingo"]}`,
    ] {
      expect farm.farmer.put(path, bad).status() == 400
    }

    expect farm.worker.put(path, `{}`).status() == 403
    expect neighbor.farmer.put(path, `{}`).status() == 404
    for read in [path, "{path}/steady"] { expect neighbor.farmer.get(read).status() == 404 }
    _ = neighbor.set_crew(`{"grams_per_day":1}`)
    expect farm.get("crew").body == before
  })
}

test "dates are listed in order from today on, and outlast a new week" {
  with_server(() => {
    farm = add_farm("loma")
    path = "{farm.path}/crew"
    _ = farm.set_crew_date("2028-03-01", 100_000_000)  // 366 days ahead
    _ = farm.set_crew_date("2027-03-01", 5)
    set = farm.set_crew_date("2027-03-01", 0)
    expect set.json_at("dates")
      == `[{"date":"2027-03-01","grams":0},{"date":"2028-03-01","grams":100000000}]`
    expect farm.get("crew").body == set.body and farm.set_crew(`{}`).body == set.body

    skip_days(1)
    expect farm.get("crew").json_at("dates") == `[{"date":"2028-03-01","grams":100000000}]`
    expect farm.farmer.delete("{path}/dates/2028-03-01").status() == 204
    expect farm.farmer.delete("{path}/dates/2028-03-01").status() == 404
    expect farm.get("crew").json_at("dates") == "[]"
  })
}

test "a bad date changes nothing, and nor does a worker or another farm" {
  with_server(() => {
    (farm, neighbor) = (add_farm("loma"), add_farm("vega"))
    path = "{farm.path}/crew/dates/2027-03-02"
    before = farm.set_crew_date("2027-03-02", 200_000).body
    for bad in ["2027-02-28", "2028-03-02", "2027-02-30", "2027-04-31", "2027-3-2", "soon"] {
      expect farm.set_crew_date(bad, 1).status() == 400
      expect farm.farmer.delete("{farm.path}/crew/dates/{bad}").status() == 400
    }

    for bad in [`{"grams":-1}`, `{"grams":100000001}`, `{}`] {
      expect farm.farmer.put(path, bad).status() == 400
    }

    for (caller, status) in [(farm.worker, 403), (neighbor.farmer, 404)] {
      expect caller.put(path, `{"grams":1}`).status() == status
      expect caller.delete(path).status() == status
    }

    expect neighbor.set_crew_date("2027-03-02", 1).int_at("dates.0.grams") == 1
    expect neighbor.farmer.delete("{neighbor.path}/crew/dates/2027-03-02").status() == 204
    expect farm.get("crew").body == before
  })
}

// ## The plan
// Today is Monday 2027-03-01. The first tank's id is 1, and the second's is 2.

fn daily(plan: Reply, field: Str) -> List<Int> {
  List.filled_by(plan.int_at("days.size"), day => plan.int_at("days.{day}.{field}"))
}

fn tanks_on(plan: Reply, day: Int) -> List<(Int, Int)> {
  List.filled_by(plan.int_at("days.{day}.tanks.size"), at => {
    (plan.int_at("days.{day}.tanks.{at}.tank_id"), plan.int_at("days.{day}.tanks.{at}.grams"))
  })
}

// Each pair is a number of days, and the grams on each of them.
fn runs(pairs: [(Size, Int)]) -> List<Int> {
  pairs.flat_map(((days, grams)) => List.filled(days, grams))
}

test "with no crew, only the tanks and beds limit the plan" {
  with_server(() => {
    farm = add_farm("loma")
    _ = farm.add_twelve_beds()
    plan = farm.get("plan")
    expect daily(plan, "limit_grams")
      == runs([(1, 3_000_000), (1, 666_666), (9, 0), (1, 3_000_000), (1, 666_666), (1, 0)])
    expect not plan.contains("crew_grams") and not plan.contains("idle_grams")
    expect plan.int_at("days.0.picked_grams") == 0 and plan.body.count("picked_grams") == 1
  })
}

test "what a crew leaves of the beds goes to later days" {
  with_server(() => {
    farm = add_farm("loma")
    _ = farm.add_twelve_beds()
    at_first = farm.get("plan").body

    _ = farm.set_crew(`{"grams_per_day":333000}`)
    even = farm.get("plan")
    expect daily(even, "limit_grams") == runs([(14, 333_000)])
    expect daily(even, "idle_grams") == runs([(14, 0)])
    for day in 0..14 { expect tanks_on(even, day) == [(1, 333_000)] }

    _ = farm.set_crew(`{"grams_per_day":400000}`)
    expect daily(farm.get("plan"), "limit_grams") == runs([(6, 400_000), (5, 0), (3, 400_000)])
    expect daily(farm.get("plan"), "idle_grams") == runs([(6, 0), (5, 400_000), (3, 0)])

    _ = farm.set_crew(`{}`)
    expect farm.get("plan").body == at_first
  })
}

test "of two equal tanks, the first added keeps its limit" {
  with_server(() => {
    farm = add_farm("loma")
    _ = farm.add_twelve_beds()
    _ = farm.set_crew(`{"grams_per_day":2000000}`)
    plan = farm.get("plan")
    for day in 0..14 {
      (tanks, idle): (List<(Int, Int)>, Int) = match day {
        0 | 11 => ([(1, 1_500_000), (2, 500_000)], 0)
        1 | 12 => ([(1, 1_500_000)], 500_000)
        else => ([], 2_000_000)
      }

      expect tanks_on(plan, day) == tanks and plan.int_at("days.{day}.idle_grams") == idle
    }
  })
}

test "today's fruit comes off today's figure, and its tank gets the rest" {
  with_server(() => {
    farm = add_farm("loma")
    (tanks, beds) = farm.add_twelve_beds()
    _ = farm.set_crew(`{"grams_per_day":333000}`)
    first = farm.pick(tanks[1], 100_000).int_at("id")
    begun = farm.get("plan")
    expect daily(begun, "limit_grams") == runs([(1, 233_000), (13, 333_000)])
    expect tanks_on(begun, 0) == [(2, 233_000)] and begun.int_at("days.0.idle_grams") == 0
    expect begun.int_at("days.0.crew_grams") == 333_000
    expect begun.int_at("days.0.picked_grams") == 100_000

    _ = farm.wash(first, 40_000)
    _ = farm.move(first, beds[0])
    expect tanks_on(farm.get("plan"), 0) == [(1, 233_000)]

    second = farm.pick(tanks[0], 300_000)
    expect second.status() == 201
    expect ["limit_grams", "idle_grams", "picked_grams"].map(
      field => farm.get("plan").int_at("days.0.{field}")
    ) == [0, 0, 400_000]

    _ = farm.discard(second.int_at("id"))
    expect farm.get("plan").int_at("days.0.limit_grams") == 233_000
  })
}

test "nothing is picked on a day off, unless its date has a figure, but beans are still laid" {
  with_server(() => {
    farm = add_farm("loma")
    _ = farm.add_twelve_beds()
    week = `{"grams_per_day":333000,"days_off":["sunday"]}`
    _ = farm.set_crew(week)
    for field in ["limit_grams", "crew_grams"] {
      expect daily(farm.get("plan"), field) == runs([(6, 333_000), (1, 0), (6, 333_000), (1, 0)])
    }

    expect farm.get("plan").json_at("beds.5.stays.0")
      == `{"tank_id":1,"from":"2027-03-07","until":"2027-03-17","grams":149850}`

    _ = farm.set_crew_date("2027-03-14", 200_000)
    _ = farm.set_crew_date("2027-03-03", 0)
    expect farm.set_crew(week).int_at("dates.size") == 2
    expect daily(farm.get("plan"), "limit_grams")
      == runs([(2, 333_000), (1, 0), (3, 333_000), (1, 0), (6, 333_000), (1, 200_000)])

    wednesday = "{farm.path}/crew/dates/2027-03-03"
    expect farm.farmer.delete(wednesday).status() == 204
    expect farm.get("plan").int_at("days.2.limit_grams") == 333_000
    expect farm.farmer.delete(wednesday).status() == 404
  })
}

test "fruit on a day off is still recorded, and the other days have no ceiling" {
  with_server(() => {
    farm = add_farm("loma")
    (tanks, _) = farm.add_twelve_beds()
    _ = farm.set_crew(`{"days_off":["wednesday"]}`)
    skip_days(2)
    expect farm.pick(tanks[0], 200_000).status() == 201
    plan = farm.get("plan")
    expect plan.json_at("days.0")
      == `{"date":"2027-03-03","limit_grams":0,"crew_grams":0,"idle_grams":0,`
        + `"picked_grams":200000,"tanks":[]}`
    expect plan.int_at("days.7.crew_grams") == 0 and plan.body.count("crew_grams") == 2
  })
}

test "coffee that's picked keeps its bed when the crew is sent home" {
  with_server(() => {
    farm = add_farm("loma")
    (tanks, _) = farm.add_twelve_beds()
    _ = farm.pick(tanks[0], 200_000)
    forecast = farm.get("forecast")
    expect forecast.text_at("lots.0.dry_on") == "2027-03-12"

    _ = farm.set_crew_date("2027-03-01", 0)
    plan = farm.get("plan")
    expect daily(plan, "limit_grams")[..3] == [0, 3_000_000, 333_333]
    expect not plan.json_at("days.1").contains("crew_grams")
    expect plan.json_at("beds.0.stays.0")
      == `{"tank_id":1,"lot_id":1,"from":"2027-03-02","until":"2027-03-12","grams":90000}`
    expect plan.body.count(`"lot_id"`) == 1 and plan.json_at("short_of_beds") == "[]"
    expect farm.get("forecast").body == forecast.body
  })
}

// ## The steady amount

fn TestFarm.steady(self) -> Int { @get("crew/steady").int_at("grams_per_day") }

// The present ceiling should play no part.
fn TestFarm.steady_on(self, working: [Weekday]) -> Int {
  days_off = Weekday.all.filter(day => not working.has(day))
  _ = @set_crew(json.encode(Week { grams_per_day: 5, days_off }))
  @steady()
}

test "the steady amount goes by the days off and the beds, and not by lots or dates" {
  has_lots = each(false, true)
  with_server(() => {
    farm = add_farm("loma")
    (tanks, beds) = farm.add_twelve_beds()
    expect farm.steady() == 333_000
    _ = farm.set_crew_date("2027-03-01", 100_000_000)
    if has_lots {
      for bed in beds {
        id = farm.pick(tanks[0], 100_000).int_at("id")
        _ = farm.wash(id, 45_000)
        expect farm.move(id, bed).status() == 200
      }
    }

    expect farm.steady_on(Weekday.all[..6]) == 333_000
    expect farm.steady_on([:monday, :tuesday, :wednesday]) == 666_000
    expect farm.steady_on([:monday, :thursday]) == 1_000_000
    expect farm.steady_on([:monday]) == 1_833_000
    expect farm.steady_on([]) == 0
    if has_lots { return }

    for bed in beds[..6] {
      expect farm.farmer.delete("{farm.path}/places/{bed}").status() == 204
    }

    expect farm.steady_on(Weekday.all) == 0
    expect farm.steady_on([:monday, :thursday]) == 333_000
  })
}

test "the steady amount follows what the farm has learned" {
  with_server(() => {
    farm = add_farm("loma")
    (tanks, beds) = farm.add_twelve_beds()
    _ = farm.dry_a_lot(tanks[0], beds[0], 12)
    expect farm.steady() == 0  // Each bed is now in use for thirteen days.
    _ = farm.add_place("bed", 150_000)
    expect farm.steady() == 333_000
    _ = farm.wash(farm.pick(tanks[0], 100_000).int_at("id"), 60_000)
    expect farm.steady() == 250_000
  })
}

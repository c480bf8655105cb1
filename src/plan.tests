// The plan, through its route. crew.tests has it with a crew, and projection.tests on drawn farms.
import keys
import server/scenarios
import server/test_db
import ./scenes { TestFarm, add_farm, dry_dates, short_of_beds, skip_days, with_server }

with scenarios
with Keys, keys.KeyChecks = scenes.test_keys()

fn picked_today(farm: TestFarm) -> Int { farm.get("plan").int_at("days.0.picked_grams") }

// For each bed, the lot that goes there next, and when.
fn next_stays(farm: TestFarm, beds: [Int]) -> List<(Int, Text)> {
  plan = farm.get("plan")
  beds.map(at => (plan.int_at("beds.{at}.stays.0.lot_id"), plan.text_at("beds.{at}.stays.0.from")))
}

// Returns the lots that this one becomes.
fn lay_as_planned(farm: TestFarm, id: Int) -> List<Int> {
  plan = farm.get("plan")
  var parts: List<Int> = [id]
  for at in 0..plan.int_at("beds.size") {
    stay = "beds.{at}.stays.0"
    if plan.int_at("beds.{at}.stays.size") == 0
        or not plan.json_at(stay).contains("\"lot_id\":{id},") {
      continue
    }

    (bed, grams) = (plan.int_at("beds.{at}.bed_id"), plan.int_at("{stay}.grams"))
    if grams < farm.lot(id).int_at("grams") {
      parts.push(farm.split(id, grams, bed).int_at("part.id"))
    } else {
      _ = farm.move(id, bed)
    }
  }

  expect farm.lot(id).text_at("stage") == "drying"
  parts
}

// ## Limits and beds

test "the plan gives each day's limit, and says when beds clear" {
  with_server(() => {
    farm = add_farm("loma")
    tank = farm.add_place("tank", 500_000)
    (busy, empty) = (farm.add_place("bed", 180_000), farm.add_place("bed", 90_000))
    id = farm.lay(tank, busy, 100_000)
    skip_days(2)
    _ = farm.read(id, 20)

    plan = farm.get("plan")
    expect plan.json_at("days.0")
      == `{"date":"2027-03-03","limit_grams":200000,"picked_grams":0,`
        + `"tanks":[{"tank_id":1,"grams":200000}]}`
    expect plan.int_at("days.5.limit_grams") == 0 and plan.int_at("days.6.limit_grams") == 400_000
    expect plan.text_at("beds.0.clear_on") == "2027-03-10"
    expect plan.int_at("beds.1.bed_id") == empty
    expect plan.json_at("beds.1.stays.0")
      == `{"tank_id":1,"from":"2027-03-04","until":"2027-03-14","grams":90000}`

    _ = farm.pick(tank, 150_000)
    expect farm.get("plan").int_at("days.0.limit_grams") == 50_000

    // Fruit that's over the limit is still recorded, since it has been picked.
    expect farm.pick(tank, 60_000).status() == 201
    over = farm.get("plan")
    expect over.int_at("days.0.limit_grams") == 0
    expect over.json_at("short_of_beds") == `[{"lot_id":2,"grams":4500}]`
  })
}

// A careful farm picks its whole limit every day, and lays the beans where the plan says.
test "a farm that follows the plan for two weeks always has a tank and a bed" {
  set_time_limit(120s)
  with_server(() => {
    farm = add_farm("loma")
    for grams in [300_000, 120_000] { _ = farm.add_place("tank", grams) }
    for grams in [100_000, 60_000, 60_000, 45_000, 20_000] { _ = farm.add_place("bed", grams) }

    var picked = List<(Int, Int)>(), laid = List<(Int, Int)>(), total = 0
    for today in 0..14 {
      for (id, grams) in picked { expect farm.wash(id, grams * 45 / 100).status() == 200 }

      for (id, _) in picked {
        for part in lay_as_planned(farm, id) { laid.push((part, today + 10)) }
      }

      plan = farm.get("plan")
      expect plan.int_at("short_of_beds.size") == 0
      picked = List.filled_by(plan.int_at("days.0.tanks.size"), i => {
        grams = plan.int_at("days.0.tanks.{i}.grams")
        (farm.pick(plan.int_at("days.0.tanks.{i}.tank_id"), grams).int_at("id"), grams)
      })

      total += plan.int_at("days.0.limit_grams")

      for (id, dry_day) in laid {
        if dry_day != today { continue }
        expect farm.weigh_dry(id, farm.lot(id).int_at("grams") * 47 / 89).int_at("missing_grams")
          == 0
      }

      skip_days(1)
    }

    // The beds hold the beans of 633 kg of fruit, and were filled twice.
    expect total > 1_000_000
  })
}

// ## Today's fruit

test "today's fruit counts wherever it is, unless the lot that it was picked into is discarded" {
  with_server(() => {
    (farm, neighbor) = (add_farm("loma"), add_farm("vega"))
    (tank, bed) = (farm.add_place("tank", 500_000), farm.add_place("bed", 200_000))
    yesterdays = farm.lay(tank, farm.add_place("bed", 200_000), 40_000)
    skip_days(1)
    _ = neighbor.pick(neighbor.add_place("tank", 500_000), 7)
    expect picked_today(farm) == 0

    _ = farm.pick(tank, 60_000)
    id = farm.pick(tank, 40_000).int_at("id")
    expect farm.pick(tank, 400_001).status() == 409 and picked_today(farm) == 100_000

    _ = farm.wash(id, 40_000)
    expect farm.discard(farm.split(id, 10_000, bed).int_at("part.id")).status() == 200
    _ = farm.read(yesterdays, 53)
    expect farm.merge(id, yesterdays).status() == 200 and picked_today(farm) == 100_000
    expect farm.discard(yesterdays).status() == 200 and picked_today(farm) == 100_000

    dry = farm.lay(tank, bed, 20_000)
    expect farm.weigh_dry(dry, 10_000).status() == 200 and picked_today(farm) == 150_000
    expect farm.discard(dry).status() == 200 and picked_today(farm) == 100_000
  })
}

test "fruit counts for the day that it's picked on in Colombia" {
  with_server(() => {
    farm = add_farm("loma")
    tanks = List.filled_by(3, _ => farm.add_place("tank", 500_000))
    _ = farm.pick(tanks[0], 1)
    scenarios.move_clock(19h + 55m)  // to 23:55
    _ = farm.pick(tanks[1], 20)
    expect picked_today(farm) == 21
    scenarios.move_clock(10m)
    _ = farm.pick(tanks[2], 300)
    expect picked_today(farm) == 300
  })
}

// ## Picked coffee keeps its beds

test "beans that are washed on the day they're picked don't take another tank's bed" {
  with_server(() => {
    farm = add_farm("loma")
    (large, small) = (farm.add_place("tank", 200_000), farm.add_place("tank", 100_000))
    (_, clear_tomorrow) = (farm.add_place("bed", 90_000), farm.add_place("bed", 45_000))
    _ = farm.read(farm.lay(large, clear_tomorrow, 40_000), 11)

    expect farm.get("plan").int_at("days.0.limit_grams") == 300_000
    _ = farm.pick(large, 200_000)
    expect farm.wash(farm.pick(small, 100_000).int_at("id"), 40_000).status() == 200

    plan = farm.get("plan")
    expect plan.json_at("short_of_beds") == "[]"
    expect plan.int_at("beds.1.stays.0.tank_id") == small
    expect plan.int_at("days.0.limit_grams") == 0
  })
}

test "a bed that's cleared on time is still kept for today's fruit" {
  is_discarded = each(false, true)
  with_server(() => {
    farm = add_farm("loma")
    (a, b) = (farm.add_place("tank", 400_000), farm.add_place("tank", 250_000))
    beds = [180_000, 180_000, 50_000, 50_000].map(grams => farm.add_place("bed", grams))
    due = farm.pick(a, 400_000).int_at("id")
    _ = farm.wash(due, 180_000)
    _ = farm.move(due, beds[0])
    skip_days(9)
    (in_a, in_b) = (farm.pick(a, 400_000).int_at("id"), farm.pick(b, 220_000).int_at("id"))
    skip_days(1)
    _ = farm.wash(in_a, 180_000)
    _ = farm.wash(in_b, 99_000)
    _ = farm.move(in_a, beds[1])
    expect farm.get("plan").int_at("days.0.limit_grams") == 400_000
    todays = farm.pick(a, 400_000).int_at("id")
    expect short_of_beds(farm) == "[]"

    expect (if is_discarded { farm.discard(due) } else { farm.weigh_dry(due, 95_056) }).status()
      == 200
    expect short_of_beds(farm) == "[]"
    expect next_stays(farm, [0, 2, 3])
      == [(todays, "2027-03-12"), (in_b, "2027-03-11"), (in_b, "2027-03-11")]
    expect dry_dates(farm) == ["2027-03-21", "2027-03-21", "2027-03-22"]
    expect farm.get("plan").text_at("beds.0.clear_on") == "2027-03-11"

    _ = lay_as_planned(farm, in_b)
    skip_days(1)
    expect short_of_beds(farm) == "[]" and next_stays(farm, [0]) == [(todays, "2027-03-12")]
  })
}

test "of the beds that were cleared today, only the latest are kept for tomorrow" {
  with_server(() => {
    farm = add_farm("loma")
    (a, b) = (farm.add_place("tank", 400_000), farm.add_place("tank", 250_000))
    beds = [180_000, 50_000, 50_000].map(grams => farm.add_place("bed", grams))
    (on_large, on_small) = (farm.lay(a, beds[0], 40_000), farm.lay(a, beds[1], 40_000))
    skip_days(9)
    overnight = farm.pick(b, 220_000).int_at("id")
    skip_days(1)
    todays = farm.pick(a, 400_000).int_at("id")
    expect short_of_beds(farm) != "[]"

    // Discarding a lot that's already dry clears nothing.
    for reply in [
      farm.weigh_dry(on_small, 21_124),
      farm.discard(on_large),
      farm.discard(on_small),
    ] {
      expect reply.status() == 200
    }

    expect short_of_beds(farm) == "[]"
    expect next_stays(farm, [0, 1, 2])
      == [(todays, "2027-03-12"), (overnight, "2027-03-11"), (overnight, "2027-03-11")]
  })
}

test "a change to a tank's size leaves picked coffee its beds, today and tomorrow" {
  (sizes, changed, new_size) =
    each(([400_000, 350_000], 1, 450_000), ([500_000, 450_000], 0, 400_000))
  with_server(() => {
    farm = add_farm("loma")
    tanks = sizes.map(grams => farm.add_place("tank", grams))
    for grams in [180_000, 80_000, 80_000] { _ = farm.add_place("bed", grams) }
    for at, grams in [400_000, 350_000] { _ = farm.pick(tanks[at], grams) }
    expect short_of_beds(farm) == "[]"

    expect farm.resize(tanks[changed], new_size).status() == 200
    for _ in 0..2 {
      expect short_of_beds(farm) == "[]" and dry_dates(farm) == ["2027-03-12", "2027-03-12"]
      skip_days(1)
    }
  })
}

test "a lot keeps its turn when a reading from before the migration add_tank_grams is mended" {
  with_server(() => {
    farm = add_farm("loma")
    tanks = [400_000, 350_000].map(grams => farm.add_place("tank", grams))
    for grams in [180_000, 80_000, 80_000] { _ = farm.add_place("bed", grams) }
    first = farm.pick(tanks[0], 400_000).int_at("id")
    _ = farm.pick(tanks[1], 350_000)
    _ = farm.wash(first, 180_000, 35)
    expect test_db.rows(
      "select reading #>> '\{before,tank_grams}' from event where action = 'washed'"
    ) == [[some("400000")]]
    scenes.run_sql("update event set reading = reading #- '\{before,tank_grams}'")
    expect farm.mend(first, 53).status() == 200 and short_of_beds(farm) == "[]"
  })
}

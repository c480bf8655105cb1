import keys
import server/scenarios
import server/test_db
import ./scenes { add_farm, add_outlying_lots, skip_days, with_server }
import ./units { Percent }

with scenarios
with Keys, keys.KeyChecks = scenes.test_keys()

test "a farm learns from its own lots, and forgets those that are discarded" {
  with_server(() => {
    (farm, neighbor) = (add_farm("loma"), add_farm("vega"))
    usual = farm.get("learned").body
    tank = farm.add_place("tank", 500_000)
    ids = List.filled_by(3, _ => {
      id = farm.pick(tank, 200_000).int_at("id")
      _ = farm.wash(id, 100_000, 50)
      _ = farm.move(id, farm.add_place("bed", 100_000))
      id
    })

    skip_days(6)
    for id in ids { _ = farm.weigh_dry(id, 54_000) }

    learned = farm.get("learned")
    expect learned.int_at("washed_grams_per_kg_fruit") == 500
    expect learned.int_at("dry_grams_per_kg_fruit") == 269
    expect learned.int_at("drying_days") == 6
    expect neighbor.get("learned").body == usual

    for id in ids { _ = farm.discard(id) }
    expect farm.get("learned").body == usual
  })
}

test "a heavy washing is forgotten once twenty others have followed it" {
  with_server(() => {
    farm = add_farm("loma")
    tank = farm.add_place("tank", 500_000)
    heavy = farm.pick(tank, 250_000).int_at("id")
    _ = farm.wash(heavy, 125_000)
    _ = farm.move(heavy, farm.add_place("bed", 200_000))
    for _ in 0..19 { _ = farm.lay(tank, farm.add_place("bed", 200_000), 100_000) }
    expect farm.get("learned").int_at("heaviest_washed_grams_per_kg_fruit") == 500

    _ = farm.lay(tank, farm.add_place("bed", 200_000), 100_000)
    expect farm.get("learned").int_at("heaviest_washed_grams_per_kg_fruit") == 400
  })
}

test "a mistyped washing is forgotten once the lot that it was merged into is discarded" {
  with_server(() => {
    farm = add_farm("loma")
    usual = farm.get("learned").body
    tank = farm.add_place("tank", 500_000)
    into = farm.lay(tank, farm.add_place("bed", 400_000), 100_000)
    mistyped = farm.pick(tank, 250_000).int_at("id")
    _ = farm.wash(mistyped, 240_000)
    expect farm.merge(mistyped, into).status() == 200

    expect farm.discard(into).status() == 200
    expect farm.get("learned").body == usual
  })
}

type Fate = merge(u8) | weigh_dry | discard

// A lot, and the grams of beans for each kilogram of fruit of every washing that's in it.
data Blend { id: Int, yields: List<Int> }

test "a farm learns from just the washings whose beans haven't been discarded" (
  fates: [(u8, Fate); 6],
) {
  set_time_limit(10m)
  with_server(() => {
    farm = add_farm("loma")
    tank = farm.add_place("tank", 500_000)
    var blends = [460, 480, 520, 600, 760].map(per_kg => {
      id = farm.pick(tank, 100_000).int_at("id")
      _ = farm.wash(id, per_kg * 100)
      _ = farm.move(id, farm.add_place("bed", 500_000))
      Blend { id, yields: [per_kg] }
    })

    for (chosen, fate) in fates {
      at = Int(chosen) % blends.size
      match fate {
        :merge(other) => {
          // This is refused if they're the same lot, or if either is dry.
          into = Int(other) % blends.size
          if farm.merge(blends[at].id, blends[into].id).status() != 200 { continue }
          blends[into].yields += copy blends[at].yields
          blends.remove(at)
        }
        :weigh_dry => _ = farm.weigh_dry(blends[at].id, 20_000)
        :discard => expect farm.discard(blends.remove(at).id).status() == 200
      }

      expect_learned_from(farm, blends)
      if blends.is_empty() { return }
    }

    while blends.pop() is some(last) {
      expect farm.discard(last.id).status() == 200
      expect_learned_from(farm, blends)
    }
  })
}

fn expect_learned_from(farm: scenes.TestFarm, blends: [Blend]) {
  yields = blends.flat_map(blend => blend.yields).sorted()
  learned = farm.get("learned")
  expect learned.int_at("heaviest_washed_grams_per_kg_fruit") == (yields.last() else 450)
  expect learned.int_at("washed_grams_per_kg_fruit")
    == if yields.is_empty() {
      400
    } else {
      (yields[(yields.size - 1) / 2] + yields[yields.size / 2]) / 2
    }
}

test "a first lot that dried in a hot spell doesn't clear the next one's bed early" {
  with_server(() => {
    farm = add_farm("loma")
    (tank, bed) = (farm.add_place("tank", 2_000_000), farm.add_place("bed", 100_000))
    _ = farm.dry_a_lot(tank, bed, 3)
    _ = farm.lay(tank, bed, 100_000)
    skip_days(3)

    plan = farm.get("plan")
    expect plan.text_at("days.0.date") == "2027-03-07" and plan.int_at("days.0.limit_grams") == 0
    expect farm.get("forecast").text_at("lots.0.dry_on") == "2027-03-14"
    expect drying_days(farm) == 10
  })
}

test "a faster pace is learned from the third lot, until that's discarded or mended away" {
  is_discarded = each(true, false)
  with_server(() => {
    farm = add_farm("loma")
    (tank, bed) = (farm.add_place("tank", 2_000_000), farm.add_place("bed", 100_000))
    for days in [3, 4] {
      _ = farm.dry_a_lot(tank, bed, days)
      expect drying_days(farm) == 10
    }

    third = farm.dry_a_lot(tank, bed, 5)
    expect drying_days(farm) == 4
    expect (if is_discarded { farm.discard(third) } else { farm.mend(third, 15.1) }).status() == 200
    expect drying_days(farm) == 10
  })
}

test "a slower pace is learned from the first lot" {
  with_server(() => {
    farm = add_farm("loma")
    _ = farm.dry_a_lot(farm.add_place("tank", 2_000_000), farm.add_place("bed", 100_000), 14)
    expect drying_days(farm) == 14
  })
}

fn drying_days(farm: scenes.TestFarm) -> Int { farm.get("learned").int_at("drying_days") }

test "drying time isn't learned from a lot that's sold wet, or entered all in one day" {
  with_server(() => {
    farm = add_farm("loma")
    (tank, bed) = (farm.add_place("tank", 500_000), farm.add_place("bed", 100_000))
    for _ in 0..2 { _ = farm.dry_a_lot(tank, bed, 3) }  // so that one more would count
    expect farm.weigh_dry(farm.lay(tank, bed, 100_000), 52_800).status() == 200
    id = farm.lay(tank, bed, 100_000)
    skip_days(3)
    expect farm.weigh_dry(id, 94_000, 50).status() == 200
    expect drying_days(farm) == 10
  })
}

// Returns a new farm, and three lots that were washed at 100 kg and 53%, and laid at this moisture.
fn three_lots_laid_at(moisture: Percent) -> (scenes.TestFarm, List<Int>) {
  farm = add_farm("loma")
  tank = farm.add_place("tank", 500_000)
  ids = List.filled_by(3, _ => {
    id = farm.pick(tank, 250_000).int_at("id")
    _ = farm.wash(id, 100_000)
    _ = farm.read(id, moisture)
    expect farm.move(id, farm.add_place("bed", 200_000)).status() == 200
    id
  })

  (farm, ids)
}

test "drying time is learned from lots that were laid at 30%, but not from drier ones" {
  moisture: Percent = each(30, 29.9)
  with_server(() => {
    (farm, ids) = three_lots_laid_at(moisture)
    skip_days(4)
    for id in ids { expect farm.weigh_dry(id, 52_809).status() == 200 }
    expect drying_days(farm) == if moisture == 30 { 6 } else { 10 }
  })
}

// Returns a new farm, and six lots of 100 kg that have lain on its beds for ten days.
fn six_lots_due() -> (scenes.TestFarm, List<Int>) {
  farm = add_farm("loma")
  tank = farm.add_place("tank", 2_000_000)
  ids = List.filled_by(6, _ => farm.lay(tank, farm.add_place("bed", 100_000), 100_000))
  skip_days(10)
  (farm, ids)
}

fn forecast_grams(farm: scenes.TestFarm) -> List<Int> {
  forecast = farm.get("forecast")
  List.filled_by(forecast.int_at("lots.size"), at => forecast.int_at("lots.{at}.dry_grams"))
}

test "coffee that's taken from a farm's first lot isn't taken off the forecast for the others" {
  with_server(() => {
    (farm, ids) = six_lots_due()
    expect farm.weigh_dry(ids[0], 40_809).int_at("missing_grams") == 10_302
    expect farm.get("forecast").int_at("dry_grams") == 264_040
    expect forecast_grams(farm) == List.filled(5, 52_808)
    expect farm.get("learned").int_at("dry_grams_per_kg_fruit") == 211
  })
}

test "what reaches the scale is learned from the third lot, until that's discarded" {
  with_server(() => {
    (farm, ids) = six_lots_due()
    for at, expected in [52_808, 52_808, 50_010] {
      _ = farm.weigh_dry(ids[at], 50_000)
      expect forecast_grams(farm) == List.filled(5 - at, expected)
    }

    _ = farm.discard(ids[2])
    expect forecast_grams(farm) == List.filled(3, 52_808)
  })
}

test "drying time and what reaches the scale each need three lots of their own" {
  with_server(() => {
    (farm, ids) = six_lots_due()

    // Beans that are sold wet count towards what reaches the scale, but not towards drying time.
    for id in ids[..3] { _ = farm.weigh_dry(id, 47_000, 50) }
    _ = farm.dry_a_lot(farm.add_place("tank", 250_000), farm.add_place("bed", 100_000), 3)
    expect forecast_grams(farm) == List.filled(3, 26_404) and drying_days(farm) == 10
  })
}

test "the meter's error in a split's remnant isn't learned as the farm's shrinkage" {
  with_server(() => {
    farm = add_farm("loma")
    add_outlying_lots([farm])
    (tank, bed) = (farm.add_place("tank", 500_000), farm.add_place("bed", 100_000))

    // The beans are really at 53% and then 20%, so 4,750 g are left, and the books say 2,790 g.
    rest = farm.pick(tank, 250_000).int_at("id")
    _ = farm.wash(rest, 100_000, 54)
    _ = farm.move(rest, bed)
    _ = farm.split(rest, 54_000, farm.add_place("bed", 100_000), 19)
    expect farm.weigh_dry(rest, 4_270).status() == 200

    _ = farm.lay(tank, bed, 100_000)
    expect farm.get("forecast").int_at("lots.1.dry_grams") == 52_808
  })
}

test "shrinkage is learned from a split's part, and from a lot that's split and merged again" {
  (is_merged, predates_most_solids) = (each(false, true), each(false, true))
  with_server(() => {
    farm = add_farm("loma")
    add_outlying_lots([farm])
    rest = farm.lay(farm.add_place("tank", 500_000), farm.add_place("bed", 100_000), 100_000)
    part = farm.split(rest, 90_000, farm.add_place("bed", 100_000)).int_at("part.id")
    if is_merged { expect farm.merge(rest, part).status() == 200 }
    if predates_most_solids { scenes.forget_most_solids() }

    // A twentieth less than it should be, by a better meter than it was washed with.
    farm.set("meter_error", 0)
    _ = farm.weigh_dry(part, if is_merged { 50_169 } else { 45_152 })
    expect farm.get("learned").int_at("dry_grams_per_kg_fruit") == 200
  })
}

test "the plan gives each day's limit, and says when beds clear" {
  with_server(() => {
    farm = add_farm("loma")
    tank = farm.add_place("tank", 500_000)
    (busy, empty) = (farm.add_place("bed", 180_000), farm.add_place("bed", 90_000))
    id = farm.lay(tank, busy, 100_000)
    skip_days(2)
    _ = farm.read(id, 20)

    plan = farm.get("plan")
    expect plan.json_at("days.0")
      == `{"date":"2027-03-03","limit_grams":200000,"picked_grams":0,`
        + `"tanks":[{"tank_id":1,"grams":200000}]}`
    expect plan.int_at("days.5.limit_grams") == 0 and plan.int_at("days.6.limit_grams") == 400_000
    expect plan.text_at("beds.0.clear_on") == "2027-03-10"
    expect plan.int_at("beds.1.bed_id") == empty
    expect plan.json_at("beds.1.stays.0")
      == `{"tank_id":1,"from":"2027-03-04","until":"2027-03-14","grams":90000}`

    _ = farm.pick(tank, 150_000)
    expect farm.get("plan").int_at("days.0.limit_grams") == 50_000

    // Fruit that's over the limit is still recorded, since it has been picked.
    expect farm.pick(tank, 60_000).status() == 201
    over = farm.get("plan")
    expect over.int_at("days.0.limit_grams") == 0
    expect over.json_at("short_of_beds") == `[{"lot_id":2,"grams":4500}]`
  })
}

fn picked_today(farm: scenes.TestFarm) -> Int { farm.get("plan").int_at("days.0.picked_grams") }

test "today's fruit counts wherever it is, unless the lot that it was picked into is discarded" {
  with_server(() => {
    (farm, neighbor) = (add_farm("loma"), add_farm("vega"))
    (tank, bed) = (farm.add_place("tank", 500_000), farm.add_place("bed", 200_000))
    yesterdays = farm.lay(tank, farm.add_place("bed", 200_000), 40_000)
    skip_days(1)
    _ = neighbor.pick(neighbor.add_place("tank", 500_000), 7)
    expect picked_today(farm) == 0

    _ = farm.pick(tank, 60_000)
    id = farm.pick(tank, 40_000).int_at("id")
    expect farm.pick(tank, 400_001).status() == 409 and picked_today(farm) == 100_000

    _ = farm.wash(id, 40_000)
    expect farm.discard(farm.split(id, 10_000, bed).int_at("part.id")).status() == 200
    _ = farm.read(yesterdays, 53)
    expect farm.merge(id, yesterdays).status() == 200 and picked_today(farm) == 100_000
    expect farm.discard(yesterdays).status() == 200 and picked_today(farm) == 100_000

    dry = farm.lay(tank, bed, 20_000)
    expect farm.weigh_dry(dry, 10_000).status() == 200 and picked_today(farm) == 150_000
    expect farm.discard(dry).status() == 200 and picked_today(farm) == 100_000
  })
}

test "fruit counts for the day that it's picked on in Colombia" {
  with_server(() => {
    farm = add_farm("loma")
    tanks = List.filled_by(3, _ => farm.add_place("tank", 500_000))
    _ = farm.pick(tanks[0], 1)
    scenarios.move_clock(19h + 55m)  // to 23:55
    _ = farm.pick(tanks[1], 20)
    expect picked_today(farm) == 21
    scenarios.move_clock(10m)
    _ = farm.pick(tanks[2], 300)
    expect picked_today(farm) == 300
  })
}

test "beans that are washed on the day they're picked don't take another tank's bed" {
  with_server(() => {
    farm = add_farm("loma")
    (large, small) = (farm.add_place("tank", 200_000), farm.add_place("tank", 100_000))
    (_, clear_tomorrow) = (farm.add_place("bed", 90_000), farm.add_place("bed", 45_000))
    _ = farm.read(farm.lay(large, clear_tomorrow, 40_000), 11)

    expect farm.get("plan").int_at("days.0.limit_grams") == 300_000
    _ = farm.pick(large, 200_000)
    expect farm.wash(farm.pick(small, 100_000).int_at("id"), 40_000).status() == 200

    plan = farm.get("plan")
    expect plan.json_at("short_of_beds") == "[]"
    expect plan.int_at("beds.1.stays.0.tank_id") == small
    expect plan.int_at("days.0.limit_grams") == 0
  })
}

test "the forecast gives dry weights by lot and variety" {
  with_server(() => {
    farm = add_farm("loma")
    tank = farm.add_place("tank", 500_000)
    _ = farm.lay(tank, farm.add_place("bed", 100_000), 89_000, "geisha")
    _ = farm.read(farm.lay(tank, farm.add_place("bed", 100_125), 89_000), 6)
    _ = farm.pick(tank, 222_500)

    forecast = farm.get("forecast")
    expect forecast.int_at("dry_grams") == 141_000
    expect forecast.json_at("varieties")
      == `[{"variety":"geisha","dry_grams":47000},{"variety":"castillo","dry_grams":94000}]`
    expect ["0", "1", "2"].map(at => forecast.text_at("lots.{at}.dry_on"))
      == ["2027-03-11", "2027-03-01", "2027-03-12"]
  })
}

test "a lot that's short of beds is forecast a weight, but no date" {
  with_server(() => {
    farm = add_farm("loma")
    _ = farm.add_place("bed", 40_000)
    id = farm.pick(farm.add_place("tank", 500_000), 250_000).int_at("id")
    expect short_of_beds(farm) == "[\{\"lot_id\":{id},\"grams\":72500}]"

    forecast = farm.get("forecast")
    expect forecast.int_at("lots.0.dry_grams") == 52_808 and not forecast.contains("dry_on")
  })
}

test "suggestions pair the nearest lots, free the larger bed, and can all be followed" {
  with_server(() => {
    farm = add_farm("loma")
    tank = farm.add_place("tank", 500_000)
    lots: List<(Int, Percent, Text)> = [
      (100_000, 20, "castillo"),
      (200_000, 20.9, "castillo"),
      (100_000, 20.7, "castillo"),
      (100_000, 20.9, "geisha"),
      (40_000, 12, "castillo"),
      (90_000, 12.5, "castillo"),
    ]

    for (capacity, moisture, variety) in lots {
      _ = farm.read(farm.lay(tank, farm.add_place("bed", capacity), 40_000, variety), moisture)
    }

    // Lots 5 and 6 fit together only on the larger of their beds.
    suggested = farm.get("suggestions")
    pairs = List.filled_by(suggested.int_at("items.size"), i => {
      (suggested.int_at("items.{i}.lot_id"), suggested.int_at("items.{i}.into_lot_id"))
    })

    expect pairs == [(2, 3), (5, 6)]
    expect suggested.int_at("items.0.frees_bed_id") == farm.lot(2).int_at("place_id")
    for i, (id, into) in pairs {
      expect farm.merge(id, into).int_at("grams") == suggested.int_at("items.{i}.grams")
    }

    // Lots 1 and 3 are still alike, but by tomorrow their readings are too old to go by.
    expect farm.get("suggestions").int_at("items.size") == 1
    skip_days(1)
    expect farm.get("suggestions").int_at("items.size") == 0
  })
}

// A careful farm picks its whole limit every day, and lays the beans where the plan says.
test "a farm that follows the plan for two weeks always has a tank and a bed" {
  set_time_limit(120s)
  with_server(() => {
    farm = add_farm("loma")
    for grams in [300_000, 120_000] { _ = farm.add_place("tank", grams) }
    for grams in [100_000, 60_000, 60_000, 45_000, 20_000] { _ = farm.add_place("bed", grams) }

    var picked = List<(Int, Int)>(), laid = List<(Int, Int)>(), total = 0
    for today in 0..14 {
      for (id, grams) in picked { expect farm.wash(id, grams * 45 / 100).status() == 200 }

      for (id, _) in picked {
        for part in lay_as_planned(farm, id) { laid.push((part, today + 10)) }
      }

      plan = farm.get("plan")
      expect plan.int_at("short_of_beds.size") == 0
      picked = List.filled_by(plan.int_at("days.0.tanks.size"), i => {
        grams = plan.int_at("days.0.tanks.{i}.grams")
        (farm.pick(plan.int_at("days.0.tanks.{i}.tank_id"), grams).int_at("id"), grams)
      })

      total += plan.int_at("days.0.limit_grams")

      for (id, dry_day) in laid {
        if dry_day != today { continue }
        expect farm.weigh_dry(id, farm.lot(id).int_at("grams") * 47 / 89).int_at("missing_grams")
          == 0
      }

      skip_days(1)
    }

    // The beds hold the beans of 633 kg of fruit, and were filled twice.
    expect total > 1_000_000
  })
}

// Returns the lots that this one becomes.
fn lay_as_planned(farm: scenes.TestFarm, id: Int) -> List<Int> {
  plan = farm.get("plan")
  var parts: List<Int> = [id]
  for at in 0..plan.int_at("beds.size") {
    stay = "beds.{at}.stays.0"
    if plan.int_at("beds.{at}.stays.size") == 0
        or not plan.json_at(stay).contains("\"lot_id\":{id},") {
      continue
    }

    (bed, grams) = (plan.int_at("beds.{at}.bed_id"), plan.int_at("{stay}.grams"))
    if grams < farm.lot(id).int_at("grams") {
      parts.push(farm.split(id, grams, bed).int_at("part.id"))
    } else {
      _ = farm.move(id, bed)
    }
  }

  expect farm.lot(id).text_at("stage") == "drying"
  parts
}

// ## Picked coffee keeps its beds

fn short_of_beds(farm: scenes.TestFarm) -> Text { farm.get("plan").json_at("short_of_beds") }

fn dry_dates(farm: scenes.TestFarm) -> List<Text> {
  forecast = farm.get("forecast")
  List.filled_by(forecast.int_at("lots.size"), at => forecast.text_at("lots.{at}.dry_on"))
}

// For each bed, the lot that goes there next, and when.
fn next_stays(farm: scenes.TestFarm, beds: [Int]) -> List<(Int, Text)> {
  plan = farm.get("plan")
  beds.map(at => (plan.int_at("beds.{at}.stays.0.lot_id"), plan.text_at("beds.{at}.stays.0.from")))
}

test "a bed that's cleared on time is still kept for today's fruit" {
  is_discarded = each(false, true)
  with_server(() => {
    farm = add_farm("loma")
    (a, b) = (farm.add_place("tank", 400_000), farm.add_place("tank", 250_000))
    beds = [180_000, 180_000, 50_000, 50_000].map(grams => farm.add_place("bed", grams))
    due = farm.pick(a, 400_000).int_at("id")
    _ = farm.wash(due, 180_000)
    _ = farm.move(due, beds[0])
    skip_days(9)
    (in_a, in_b) = (farm.pick(a, 400_000).int_at("id"), farm.pick(b, 220_000).int_at("id"))
    skip_days(1)
    _ = farm.wash(in_a, 180_000)
    _ = farm.wash(in_b, 99_000)
    _ = farm.move(in_a, beds[1])
    expect farm.get("plan").int_at("days.0.limit_grams") == 400_000
    todays = farm.pick(a, 400_000).int_at("id")
    expect short_of_beds(farm) == "[]"

    expect (if is_discarded { farm.discard(due) } else { farm.weigh_dry(due, 95_056) }).status()
      == 200
    expect short_of_beds(farm) == "[]"
    expect next_stays(farm, [0, 2, 3])
      == [(todays, "2027-03-12"), (in_b, "2027-03-11"), (in_b, "2027-03-11")]
    expect dry_dates(farm) == ["2027-03-21", "2027-03-21", "2027-03-22"]
    expect farm.get("plan").text_at("beds.0.clear_on") == "2027-03-11"

    _ = lay_as_planned(farm, in_b)
    skip_days(1)
    expect short_of_beds(farm) == "[]" and next_stays(farm, [0]) == [(todays, "2027-03-12")]
  })
}

test "of the beds that were cleared today, only the latest are kept for tomorrow" {
  with_server(() => {
    farm = add_farm("loma")
    (a, b) = (farm.add_place("tank", 400_000), farm.add_place("tank", 250_000))
    beds = [180_000, 50_000, 50_000].map(grams => farm.add_place("bed", grams))
    (on_large, on_small) = (farm.lay(a, beds[0], 40_000), farm.lay(a, beds[1], 40_000))
    skip_days(9)
    overnight = farm.pick(b, 220_000).int_at("id")
    skip_days(1)
    todays = farm.pick(a, 400_000).int_at("id")
    expect short_of_beds(farm) != "[]"

    // Discarding a lot that's already dry clears nothing.
    for reply in [
      farm.weigh_dry(on_small, 21_124),
      farm.discard(on_large),
      farm.discard(on_small),
    ] {
      expect reply.status() == 200
    }

    expect short_of_beds(farm) == "[]"
    expect next_stays(farm, [0, 1, 2])
      == [(todays, "2027-03-12"), (overnight, "2027-03-11"), (overnight, "2027-03-11")]
  })
}

test "a change to a tank's size leaves picked coffee its beds, today and tomorrow" {
  (sizes, changed, new_size) =
    each(([400_000, 350_000], 1, 450_000), ([500_000, 450_000], 0, 400_000))
  with_server(() => {
    farm = add_farm("loma")
    tanks = sizes.map(grams => farm.add_place("tank", grams))
    for grams in [180_000, 80_000, 80_000] { _ = farm.add_place("bed", grams) }
    for at, grams in [400_000, 350_000] { _ = farm.pick(tanks[at], grams) }
    expect short_of_beds(farm) == "[]"

    expect farm.resize(tanks[changed], new_size).status() == 200
    for _ in 0..2 {
      expect short_of_beds(farm) == "[]" and dry_dates(farm) == ["2027-03-12", "2027-03-12"]
      skip_days(1)
    }
  })
}

test "a lot keeps its turn when a reading from before the migration add_tank_grams is mended" {
  with_server(() => {
    farm = add_farm("loma")
    tanks = [400_000, 350_000].map(grams => farm.add_place("tank", grams))
    for grams in [180_000, 80_000, 80_000] { _ = farm.add_place("bed", grams) }
    first = farm.pick(tanks[0], 400_000).int_at("id")
    _ = farm.pick(tanks[1], 350_000)
    _ = farm.wash(first, 180_000, 35)
    expect test_db.rows(
      "select reading #>> '\{before,tank_grams}' from event where action = 'washed'"
    ) == [[some("400000")]]
    scenes.run_sql("update event set reading = reading #- '\{before,tank_grams}'")
    expect farm.mend(first, 53).status() == 200 and short_of_beds(farm) == "[]"
  })
}

// ## Lots from before the migration add_most_solids

test "the meter's error in a remnant from before add_most_solids isn't learned as shrinkage" {
  is_dried_before = each(false, true)
  with_server(() => {
    farm = add_farm("loma")
    tank = farm.add_place("tank", 500_000)
    ids = List.filled_by(3, _ => farm.lay(tank, farm.add_place("bed", 120_000), 100_000))
    if not is_dried_before { scenes.forget_most_solids() }
    parts =
      ids.map(id => farm.split(id, 98_000, farm.add_place("bed", 120_000), 54).int_at("part.id"))
    skip_days(10)
    for id in parts { expect farm.weigh_dry(id, 51_753).status() == 200 }
    for id in ids { expect farm.weigh_dry(id, 1_056).status() == 200 }
    if is_dried_before { scenes.forget_most_solids() }

    _ = farm.lay(tank, farm.add_place("bed", 120_000), 100_000)
    expect forecast_grams(farm) == [53_970]
  })
}

test "whole lots from before add_most_solids teach shrinkage, however many remnants follow" {
  remnants = each(0, 21)
  with_server(() => {
    farm = add_farm("loma")
    (tank, spare) = (farm.add_place("tank", 500_000), farm.add_place("bed", 120_000))
    ids = List.filled_by(3 + remnants, _ => farm.lay(tank, farm.add_place("bed", 120_000), 100_000))
    for id in ids[3..] {
      _ = farm.discard(farm.split(id, 98_000, spare, 54).int_at("part.id"))
    }

    scenes.forget_most_solids()
    skip_days(10)
    for at, id in ids {
      expect farm.weigh_dry(id, if at < 3 { 47_528 } else { 1_056 }).status() == 200
    }

    _ = farm.lay(tank, farm.add_place("bed", 120_000), 100_000)
    expect forecast_grams(farm) == [47_528]
  })
}

// ## The target moisture

test "a higher target shortens the drying, at the usual pace or a learned one" {
  set_time_limit(120s)
  dry_lots = each(0, 3)
  with_server(() => {
    farm = add_farm("loma")
    tank = farm.add_place("tank", 500_000)
    beds = List.filled_by(10, _ => farm.add_place("bed", 120_000))
    for _ in 0..dry_lots { _ = farm.dry_a_lot(tank, beds[0], 10) }
    for (target, days) in [(9, 15), (10, 12), (11, 10), (12, 9), (13, 9), (14, 8)] {
      farm.set("target_moisture", Percent(target))
      expect drying_days(farm) == days
      if dry_lots == 0 {
        expect farm.get("crew/steady").int_at("grams_per_day")
          == if target <= 11 { 0 } else { 266_000 }
      }
    }

    _ = farm.lay(tank, beds[0], 100_000)
    expect dry_dates(farm) == [if dry_lots == 0 { "2027-03-09" } else { "2027-04-08" }]
  })
}

test "after lots that were dried under 11%, a lower target gets as long as a target of 11" {
  with_server(() => {
    (farm, ids) = three_lots_laid_at(30)
    skip_days(10)
    for id in ids { expect farm.weigh_dry(id, 51_648, 9).status() == 200 }
    for (target, days) in [(9, 14), (11, 14), (12, 13)] {
      farm.set("target_moisture", Percent(target))
      expect drying_days(farm) == days
    }
  })
}

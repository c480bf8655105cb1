// What a farm learns, through the routes. learning.tests has the arithmetic.
import keys
import server/scenarios
import ./scenes { TestFarm, add_farm, add_outlying_lots, dry_dates, skip_days, with_server }
import ./units { Percent }

with scenarios
with Keys, keys.KeyChecks = scenes.test_keys()

fn drying_days(farm: TestFarm) -> Int { farm.get("learned").int_at("drying_days") }

fn forecast_grams(farm: TestFarm) -> List<Int> {
  forecast = farm.get("forecast")
  List.filled_by(forecast.int_at("lots.size"), at => forecast.int_at("lots.{at}.dry_grams"))
}

// Returns a new farm, and three lots that were washed at 100 kg and 53%, and laid at this moisture.
fn three_lots_laid_at(moisture: Percent) -> (TestFarm, List<Int>) {
  farm = add_farm("loma")
  tank = farm.add_place("tank", 500_000)
  ids = List.filled_by(3, _ => {
    id = farm.pick(tank, 250_000).int_at("id")
    _ = farm.wash(id, 100_000)
    _ = farm.read(id, moisture)
    expect farm.move(id, farm.add_place("bed", 200_000)).status() == 200
    id
  })

  (farm, ids)
}

// Returns a new farm, and six lots of 100 kg that have lain on its beds for ten days.
fn six_lots_due() -> (TestFarm, List<Int>) {
  farm = add_farm("loma")
  tank = farm.add_place("tank", 2_000_000)
  ids = List.filled_by(6, _ => farm.lay(tank, farm.add_place("bed", 100_000), 100_000))
  skip_days(10)
  (farm, ids)
}

test "a farm learns from its own lots, and forgets those that are discarded" {
  with_server(() => {
    (farm, neighbor) = (add_farm("loma"), add_farm("vega"))
    usual = farm.get("learned").body
    tank = farm.add_place("tank", 500_000)
    ids = List.filled_by(3, _ => {
      id = farm.pick(tank, 200_000).int_at("id")
      _ = farm.wash(id, 100_000, 50)
      _ = farm.move(id, farm.add_place("bed", 100_000))
      id
    })

    skip_days(6)
    for id in ids { _ = farm.weigh_dry(id, 54_000) }

    learned = farm.get("learned")
    expect learned.int_at("washed_grams_per_kg_fruit") == 500
    expect learned.int_at("dry_grams_per_kg_fruit") == 269
    expect learned.int_at("drying_days") == 6
    expect neighbor.get("learned").body == usual

    for id in ids { _ = farm.discard(id) }
    expect farm.get("learned").body == usual
  })
}

test "drying time and what reaches the scale each need three lots of their own" {
  with_server(() => {
    (farm, ids) = six_lots_due()

    // Beans that are sold wet count towards what reaches the scale, but not towards drying time.
    for id in ids[..3] { _ = farm.weigh_dry(id, 47_000, 50) }
    _ = farm.dry_a_lot(farm.add_place("tank", 250_000), farm.add_place("bed", 100_000), 3)
    expect forecast_grams(farm) == List.filled(3, 26_404) and drying_days(farm) == 10
  })
}

// ## Washings

test "a heavy washing is forgotten once twenty others have followed it" {
  with_server(() => {
    farm = add_farm("loma")
    tank = farm.add_place("tank", 500_000)
    heavy = farm.pick(tank, 250_000).int_at("id")
    _ = farm.wash(heavy, 125_000)
    _ = farm.move(heavy, farm.add_place("bed", 200_000))
    for _ in 0..19 { _ = farm.lay(tank, farm.add_place("bed", 200_000), 100_000) }
    expect farm.get("learned").int_at("heaviest_washed_grams_per_kg_fruit") == 500

    _ = farm.lay(tank, farm.add_place("bed", 200_000), 100_000)
    expect farm.get("learned").int_at("heaviest_washed_grams_per_kg_fruit") == 400
  })
}

test "a mistyped washing is forgotten once the lot that it was merged into is discarded" {
  with_server(() => {
    farm = add_farm("loma")
    usual = farm.get("learned").body
    tank = farm.add_place("tank", 500_000)
    into = farm.lay(tank, farm.add_place("bed", 400_000), 100_000)
    mistyped = farm.pick(tank, 250_000).int_at("id")
    _ = farm.wash(mistyped, 240_000)
    expect farm.merge(mistyped, into).status() == 200

    expect farm.discard(into).status() == 200
    expect farm.get("learned").body == usual
  })
}

type Fate = merge(u8) | weigh_dry | discard

// A lot, and the grams of beans for each kilogram of fruit of every washing that's in it.
data Blend { id: Int, yields: List<Int> }

fn expect_learned_from(farm: TestFarm, blends: [Blend]) {
  yields = blends.flat_map(blend => blend.yields).sorted()
  learned = farm.get("learned")
  expect learned.int_at("heaviest_washed_grams_per_kg_fruit") == (yields.last() else 450)
  expect learned.int_at("washed_grams_per_kg_fruit")
    == if yields.is_empty() {
      400
    } else {
      (yields[(yields.size - 1) / 2] + yields[yields.size / 2]) / 2
    }
}

test "a farm learns from just the washings whose beans haven't been discarded" (
  fates: [(u8, Fate); 6],
) {
  set_time_limit(10m)
  with_server(() => {
    farm = add_farm("loma")
    tank = farm.add_place("tank", 500_000)
    var blends = [460, 480, 520, 600, 760].map(per_kg => {
      id = farm.pick(tank, 100_000).int_at("id")
      _ = farm.wash(id, per_kg * 100)
      _ = farm.move(id, farm.add_place("bed", 500_000))
      Blend { id, yields: [per_kg] }
    })

    for (chosen, fate) in fates {
      at = Int(chosen) % blends.size
      match fate {
        :merge(other) => {
          // This is refused if they're the same lot, or if either is dry.
          into = Int(other) % blends.size
          if farm.merge(blends[at].id, blends[into].id).status() != 200 { continue }
          blends[into].yields += copy blends[at].yields
          blends.remove(at)
        }
        :weigh_dry => _ = farm.weigh_dry(blends[at].id, 20_000)
        :discard => expect farm.discard(blends.remove(at).id).status() == 200
      }

      expect_learned_from(farm, blends)
      if blends.is_empty() { return }
    }

    while blends.pop() is some(last) {
      expect farm.discard(last.id).status() == 200
      expect_learned_from(farm, blends)
    }
  })
}

// ## Drying time

test "a first lot that dried in a hot spell doesn't clear the next one's bed early" {
  with_server(() => {
    farm = add_farm("loma")
    (tank, bed) = (farm.add_place("tank", 2_000_000), farm.add_place("bed", 100_000))
    _ = farm.dry_a_lot(tank, bed, 3)
    _ = farm.lay(tank, bed, 100_000)
    skip_days(3)

    plan = farm.get("plan")
    expect plan.text_at("days.0.date") == "2027-03-07" and plan.int_at("days.0.limit_grams") == 0
    expect farm.get("forecast").text_at("lots.0.dry_on") == "2027-03-14"
    expect drying_days(farm) == 10
  })
}

test "a faster pace is learned from the third lot, until that's discarded or mended away" {
  is_discarded = each(true, false)
  with_server(() => {
    farm = add_farm("loma")
    (tank, bed) = (farm.add_place("tank", 2_000_000), farm.add_place("bed", 100_000))
    for days in [3, 4] {
      _ = farm.dry_a_lot(tank, bed, days)
      expect drying_days(farm) == 10
    }

    third = farm.dry_a_lot(tank, bed, 5)
    expect drying_days(farm) == 4
    expect (if is_discarded { farm.discard(third) } else { farm.mend(third, 15.1) }).status() == 200
    expect drying_days(farm) == 10
  })
}

test "a slower pace is learned from the first lot" {
  with_server(() => {
    farm = add_farm("loma")
    _ = farm.dry_a_lot(farm.add_place("tank", 2_000_000), farm.add_place("bed", 100_000), 14)
    expect drying_days(farm) == 14
  })
}

test "drying time isn't learned from a lot that's sold wet, or entered all in one day" {
  with_server(() => {
    farm = add_farm("loma")
    (tank, bed) = (farm.add_place("tank", 500_000), farm.add_place("bed", 100_000))
    for _ in 0..2 { _ = farm.dry_a_lot(tank, bed, 3) }  // so that one more would count
    expect farm.weigh_dry(farm.lay(tank, bed, 100_000), 52_800).status() == 200
    id = farm.lay(tank, bed, 100_000)
    skip_days(3)
    expect farm.weigh_dry(id, 94_000, 50).status() == 200
    expect drying_days(farm) == 10
  })
}

test "drying time is learned from lots that were laid at 30%, but not from drier ones" {
  moisture: Percent = each(30, 29.9)
  with_server(() => {
    (farm, ids) = three_lots_laid_at(moisture)
    skip_days(4)
    for id in ids { expect farm.weigh_dry(id, 52_809).status() == 200 }
    expect drying_days(farm) == if moisture == 30 { 6 } else { 10 }
  })
}

test "a higher target shortens the drying, at the usual pace or a learned one" {
  set_time_limit(120s)
  dry_lots = each(0, 3)
  with_server(() => {
    farm = add_farm("loma")
    tank = farm.add_place("tank", 500_000)
    beds = List.filled_by(10, _ => farm.add_place("bed", 120_000))
    for _ in 0..dry_lots { _ = farm.dry_a_lot(tank, beds[0], 10) }
    for (target, days) in [(9, 15), (10, 12), (11, 10), (12, 9), (13, 9), (14, 8)] {
      farm.set("target_moisture", Percent(target))
      expect drying_days(farm) == days
      if dry_lots == 0 {
        expect farm.get("crew/steady").int_at("grams_per_day")
          == if target <= 11 { 0 } else { 266_000 }
      }
    }

    _ = farm.lay(tank, beds[0], 100_000)
    expect dry_dates(farm) == [if dry_lots == 0 { "2027-03-09" } else { "2027-04-08" }]
  })
}

test "after lots that were dried under 11%, a lower target gets as long as a target of 11" {
  with_server(() => {
    (farm, ids) = three_lots_laid_at(30)
    skip_days(10)
    for id in ids { expect farm.weigh_dry(id, 51_648, 9).status() == 200 }
    for (target, days) in [(9, 14), (11, 14), (12, 13)] {
      farm.set("target_moisture", Percent(target))
      expect drying_days(farm) == days
    }
  })
}

// ## How much reaches the scale

test "coffee that's taken from a farm's first lot isn't taken off the forecast for the others" {
  with_server(() => {
    (farm, ids) = six_lots_due()
    expect farm.weigh_dry(ids[0], 40_809).int_at("missing_grams") == 10_302
    expect farm.get("forecast").int_at("dry_grams") == 264_040
    expect forecast_grams(farm) == List.filled(5, 52_808)
    expect farm.get("learned").int_at("dry_grams_per_kg_fruit") == 211
  })
}

test "what reaches the scale is learned from the third lot, until that's discarded" {
  with_server(() => {
    (farm, ids) = six_lots_due()
    for at, expected in [52_808, 52_808, 50_010] {
      _ = farm.weigh_dry(ids[at], 50_000)
      expect forecast_grams(farm) == List.filled(5 - at, expected)
    }

    _ = farm.discard(ids[2])
    expect forecast_grams(farm) == List.filled(3, 52_808)
  })
}

test "the meter's error in a split's remnant isn't learned as the farm's shrinkage" {
  with_server(() => {
    farm = add_farm("loma")
    add_outlying_lots([farm])
    (tank, bed) = (farm.add_place("tank", 500_000), farm.add_place("bed", 100_000))

    // The beans are really at 53% and then 20%, so 4,750 g are left, and the books say 2,790 g.
    rest = farm.pick(tank, 250_000).int_at("id")
    _ = farm.wash(rest, 100_000, 54)
    _ = farm.move(rest, bed)
    _ = farm.split(rest, 54_000, farm.add_place("bed", 100_000), 19)
    expect farm.weigh_dry(rest, 4_270).status() == 200

    _ = farm.lay(tank, bed, 100_000)
    expect farm.get("forecast").int_at("lots.1.dry_grams") == 52_808
  })
}

test "shrinkage is learned from a split's part, and from a lot that's split and merged again" {
  (is_merged, predates_most_solids) = (each(false, true), each(false, true))
  with_server(() => {
    farm = add_farm("loma")
    add_outlying_lots([farm])
    rest = farm.lay(farm.add_place("tank", 500_000), farm.add_place("bed", 100_000), 100_000)
    part = farm.split(rest, 90_000, farm.add_place("bed", 100_000)).int_at("part.id")
    if is_merged { expect farm.merge(rest, part).status() == 200 }
    if predates_most_solids { scenes.forget_most_solids() }

    // A twentieth less than it should be, by a better meter than it was washed with.
    farm.set("meter_error", 0)
    _ = farm.weigh_dry(part, if is_merged { 50_169 } else { 45_152 })
    expect farm.get("learned").int_at("dry_grams_per_kg_fruit") == 200
  })
}

test "the meter's error in a remnant from before add_most_solids isn't learned as shrinkage" {
  is_dried_before = each(false, true)
  with_server(() => {
    farm = add_farm("loma")
    tank = farm.add_place("tank", 500_000)
    ids = List.filled_by(3, _ => farm.lay(tank, farm.add_place("bed", 120_000), 100_000))
    if not is_dried_before { scenes.forget_most_solids() }
    parts =
      ids.map(id => farm.split(id, 98_000, farm.add_place("bed", 120_000), 54).int_at("part.id"))
    skip_days(10)
    for id in parts { expect farm.weigh_dry(id, 51_753).status() == 200 }
    for id in ids { expect farm.weigh_dry(id, 1_056).status() == 200 }
    if is_dried_before { scenes.forget_most_solids() }

    _ = farm.lay(tank, farm.add_place("bed", 120_000), 100_000)
    expect forecast_grams(farm) == [53_970]
  })
}

test "whole lots from before add_most_solids teach shrinkage, however many remnants follow" {
  remnants = each(0, 21)
  with_server(() => {
    farm = add_farm("loma")
    (tank, spare) = (farm.add_place("tank", 500_000), farm.add_place("bed", 120_000))
    ids = List.filled_by(3 + remnants, _ => farm.lay(tank, farm.add_place("bed", 120_000), 100_000))
    for id in ids[3..] {
      _ = farm.discard(farm.split(id, 98_000, spare, 54).int_at("part.id"))
    }

    scenes.forget_most_solids()
    skip_days(10)
    for at, id in ids {
      expect farm.weigh_dry(id, if at < 3 { 47_528 } else { 1_056 }).status() == 200
    }

    _ = farm.lay(tank, farm.add_place("bed", 120_000), 100_000)
    expect forecast_grams(farm) == [47_528]
  })
}

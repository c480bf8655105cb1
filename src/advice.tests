// The forecast and the suggestions. The plan is in plan.tests, and learning in past_lots.tests.
import keys
import server/scenarios
import ./scenes { add_farm, short_of_beds, skip_days, with_server }
import ./units { Percent }

with scenarios
with Keys, keys.KeyChecks = scenes.test_keys()

// ## The forecast

test "the forecast gives dry weights by lot and variety" {
  with_server(() => {
    farm = add_farm("loma")
    tank = farm.add_place("tank", 500_000)
    _ = farm.lay(tank, farm.add_place("bed", 100_000), 89_000, "geisha")
    _ = farm.read(farm.lay(tank, farm.add_place("bed", 100_125), 89_000), 6)
    _ = farm.pick(tank, 222_500)

    forecast = farm.get("forecast")
    expect forecast.int_at("dry_grams") == 141_000
    expect forecast.json_at("varieties")
      == `[{"variety":"geisha","dry_grams":47000},{"variety":"castillo","dry_grams":94000}]`
    expect ["0", "1", "2"].map(at => forecast.text_at("lots.{at}.dry_on"))
      == ["2027-03-11", "2027-03-01", "2027-03-12"]
  })
}

test "a lot that's short of beds is forecast a weight, but no date" {
  with_server(() => {
    farm = add_farm("loma")
    _ = farm.add_place("bed", 40_000)
    id = farm.pick(farm.add_place("tank", 500_000), 250_000).int_at("id")
    expect short_of_beds(farm) == "[\{\"lot_id\":{id},\"grams\":72500}]"

    forecast = farm.get("forecast")
    expect forecast.int_at("lots.0.dry_grams") == 52_808 and not forecast.contains("dry_on")
  })
}

// ## Suggestions

test "suggestions pair the nearest lots, free the larger bed, and can all be followed" {
  with_server(() => {
    farm = add_farm("loma")
    tank = farm.add_place("tank", 500_000)
    lots: List<(Int, Percent, Text)> = [
      (100_000, 20, "castillo"),
      (200_000, 20.9, "castillo"),
      (100_000, 20.7, "castillo"),
      (100_000, 20.9, "geisha"),
      (40_000, 12, "castillo"),
      (90_000, 12.5, "castillo"),
    ]

    for (capacity, moisture, variety) in lots {
      _ = farm.read(farm.lay(tank, farm.add_place("bed", capacity), 40_000, variety), moisture)
    }

    // Lots 5 and 6 fit together only on the larger of their beds.
    suggested = farm.get("suggestions")
    pairs = List.filled_by(suggested.int_at("items.size"), i => {
      (suggested.int_at("items.{i}.lot_id"), suggested.int_at("items.{i}.into_lot_id"))
    })

    expect pairs == [(2, 3), (5, 6)]
    expect suggested.int_at("items.0.frees_bed_id") == farm.lot(2).int_at("place_id")
    for i, (id, into) in pairs {
      expect farm.merge(id, into).int_at("grams") == suggested.int_at("items.{i}.grams")
    }

    // Lots 1 and 3 are still alike, but by tomorrow their readings are too old to go by.
    expect farm.get("suggestions").int_at("items.size") == 1
    skip_days(1)
    expect farm.get("suggestions").int_at("items.size") == 0
  })
}

// The work that's done on lots. Mends are in mends.tests, and more merges in tolerance.tests.
import keys
import tasks
import server/scenarios { BodyType, wait }
import ./scenes {
  TestFarm, actions, add_farm, lots_and_histories, skip_days, washed_at, with_server,
}
import ./units { Percent }

with scenarios
with Keys, keys.KeyChecks = scenes.test_keys()

// ## Picking

test "a tank takes one day's fruit of one variety, up to its capacity" {
  with_server(() => {
    farm = add_farm("loma")
    (tank, bed) = (farm.add_place("tank", 100_000), farm.add_place("bed", 100_000))
    id = farm.pick(tank, 40_000, "Borbón").int_at("id")
    again = farm.pick(tank, 50_000, " BORBÓN")
    expect again.int_at("id") == id and again.int_at("grams") == 90_000

    expect farm.pick(tank, 1, "Caturra").text_at("code") == "place_in_use"
    expect farm.pick(tank, 10_001, "Borbón").text_at("code") == "over_capacity"
    expect farm.pick(bed, 1).text_at("code") == "wrong_place"
    expect farm.pick(99, 1).status() == 404

    // It's still the same day in Colombia when it's the next in UTC.
    wait(19h)
    expect farm.pick(tank, 1, "Borbón").text_at("picked_on") == "2027-03-01"
    wait(2h)
    expect farm.pick(tank, 1, "Borbón").text_at("code") == "place_in_use"

    history = farm.get("lots/{id}/history")
    expect history.int_at("items.size") == 3 and history.int_at("items.1.grams_before") == 40_000
    expect history.text_at("items.1.recorded_by") == "loma worker"
  })
}

test "a variety with an accent doesn't match one without" {
  with_server(() => {
    farm = add_farm("loma")
    tank = farm.add_place("tank", 500_000)
    expect farm.pick(tank, 1_000, "Borbón").status() == 201
    other = farm.pick(tank, 1_000, "Borbon")
    expect other.status() == 409 and other.text_at("code") == "place_in_use"
  })
}

test "workers who weigh in at once neither overfill a tank nor lose a sack" {
  with_server(() => {
    farm = add_farm("loma")
    tank = farm.add_place("tank", 100_000)
    statuses = tasks.map_index(4, _ => farm.pick(tank, 30_000).status())
    expect statuses.sorted() == [201, 201, 201, 409]
    expect farm.get("lots").int_at("items.0.grams") == 90_000
  })
}

test "a retry doesn't count a sack twice, even if a reply is lost" {
  with_server(() => {
    farm = add_farm("loma")
    tank = farm.add_place("tank", 100_000)
    retrying = TestFarm { ..farm, worker: farm.worker.with_header("idempotency-key", "k") }
    _ = simulate(only: [:lost_reply], () => retrying.pick(tank, 30_000))
    expect retrying.pick(tank, 30_000).status() == 201
    expect farm.get("lots").int_at("items.0.grams") == 30_000
  })
}

// ## From washing to the dry weighing

test "a lot goes from fruit to dry beans, and what it loses is water" {
  with_server(() => {
    farm = add_farm("loma")
    (tank, bed) = (farm.add_place("tank", 500_000), farm.add_place("bed", 100_000))
    id = farm.pick(tank, 250_000).int_at("id")
    expect farm.move(id, bed).text_at("code") == "wrong_stage"
    expect farm.read(id, 40).text_at("code") == "wrong_stage"
    expect farm.wash(id, 250_001).text_at("code") == "too_heavy"
    expect farm.wash(id, 100_000, 80.1).status() == 400
    expect farm.wash(id, 100_000).text_at("stage") == "washed"
    expect farm.wash(id, 100_000).text_at("code") == "wrong_stage"
    expect farm.weigh_dry(id, 50_000).text_at("code") == "wrong_stage"
    expect farm.lot(id).int_at("grams") == 100_000

    expect farm.move(id, farm.add_place("bed", 99_999)).text_at("code") == "over_capacity"
    expect farm.move(id, farm.add_place("tank", 500_000)).text_at("code") == "wrong_place"
    expect farm.move(id, bed).text_at("stage") == "drying"
    reading = farm.read(id, 30)
    expect reading.int_at("grams") == 67_143 and reading.int_at("water_lost_grams") == 32_857

    expect farm.weigh_dry(id, 528_000).text_at("code") == "too_heavy"
    dry = farm.weigh_dry(id, 52_800)
    expect dry.int_at("water_lost_grams") == 47_200 and dry.int_at("missing_grams") == 0
    expect farm.read(id, 12).text_at("code") == "wrong_stage"
    expect farm.farmer.delete("{farm.path}/places/{bed}").status() == 204
  })
}

test "when two lots are moved to one bed at once, only one gets it" {
  with_server(() => {
    farm = add_farm("loma")
    ids = List.filled_by(2, _ => farm.pick(farm.add_place("tank", 5_000), 5_000).int_at("id"))
    for id in ids { _ = farm.wash(id, 2_000) }
    bed = farm.add_place("bed", 100_000)
    expect tasks.map_index(2, i => farm.move(ids[i], bed).status()).sorted() == [200, 409]
  })
}

test "beans that are gone are reported, and beans that were only dried too far are not" {
  with_server(() => {
    farm = add_farm("loma")
    (tank, bed) = (farm.add_place("tank", 500_000), farm.add_place("bed", 100_000))
    expect farm.weigh_dry(farm.lay(tank, bed, 100_000), 49_474, 5).int_at("missing_grams") == 0

    short = farm.weigh_dry(farm.lay(tank, bed, 100_000), 45_000)
    expect short.int_at("missing_grams") == 6_111 and short.int_at("water_lost_grams") == 48_889
  })
}

test "a washing is judged by the meter's error that the farm had then" {
  is_raised_first = each(false, true)
  with_server(() => {
    farm = add_farm("loma")
    if is_raised_first { farm.set("meter_error", 5) }
    id = farm.lay(farm.add_place("tank", 500_000), farm.add_place("bed", 120_000), 100_000)
    farm.set("meter_error", 5)
    expect farm.weigh_dry(id, 48_315).int_at("missing_grams")
      == if is_raised_first { 0 } else { 621 }
  })
}

// ## Splits and merges

test "a split and a merge keep every gram" {
  with_server(() => {
    farm = add_farm("loma")
    beds = List.filled_by(2, _ => farm.add_place("bed", 100_001))
    id = farm.pick(farm.add_place("tank", 500_000), 250_000).int_at("id")
    _ = farm.wash(id, 100_001)
    expect farm.split(id, 100_001, beds[0]).text_at("code") == "too_heavy"
    parts = farm.split(id, 33_333, beds[0])
    expect parts.int_at("part.grams") == 33_333 and parts.text_at("part.stage") == "drying"
    expect parts.int_at("rest.grams") == 66_668 and parts.text_at("rest.stage") == "washed"
    expect farm.split(id, 1, beds[0]).text_at("code") == "place_in_use"

    part = parts.int_at("part.id")
    expect farm.merge(part, id).text_at("code") == "wrong_stage"
    expect farm.merge(id, part).int_at("grams") == 100_001
    expect farm.lot(id).int_at("grams") == 0 and farm.lot(id).text_at("stage") == "merged"
    expect farm.merge(id, part).text_at("code") == "wrong_stage"
    expect farm.merge(part, id).text_at("code") == "wrong_stage"
    expect farm.get("lots/{part}/history").int_at("items.1.other_lot_id") == id
  })
}

test "a lot that has dried since its last reading is split by what it weighs now" {
  with_server(() => {
    farm = add_farm("loma")
    beds = List.filled_by(2, _ => farm.add_place("bed", 100_000))
    id = farm.lay(farm.add_place("tank", 500_000), beds[0], 100_000)
    wait(96h)

    // Its 47 kg of solids now weigh 58.75 kg, and half of that is moved.
    parts = farm.split(id, 29_375, beds[1], 20)
    expect parts.int_at("rest.grams") == 29_375 and parts.int_at("rest.water_lost_grams") == 20_625
    for half in [id, parts.int_at("part.id")] {
      expect farm.weigh_dry(half, 26_404).int_at("missing_grams") == 0
    }
  })
}

test "what's left after a split is weighed dry, though the meter made it seem lighter" {
  with_server(() => {
    // The beans are really at 53% and then 20%, so 2,750 g are left.
    (farm, rest) = washed_at(54)
    _ = farm.move(rest, farm.new_bed())
    expect farm.split(rest, 56_000, farm.new_bed(), 19).int_at("rest.grams") == 790

    expect farm.weigh_dry(rest, 24_720).text_at("code") == "too_heavy"
    dry = farm.weigh_dry(rest, 2_472)
    expect dry.status() == 200
    expect dry.int_at("grams") == 2_472 and dry.int_at("missing_grams") == 0
  })
}

test "lots are combined only if they're alike today, and fit" {
  with_server(() => {
    farm = add_farm("loma")
    tank = farm.add_place("tank", 500_000)
    large = farm.lay(tank, farm.add_place("bed", 100_000), 40_000)
    small = farm.lay(tank, farm.add_place("bed", 40_000), 40_000)
    other = farm.lay(tank, farm.add_place("bed", 100_000), 40_000, "geisha")
    expect farm.merge(large, large).text_at("code") == "same_lot"
    expect farm.merge(other, large).text_at("code") == "different_variety"
    expect farm.merge(large, small).text_at("code") == "over_capacity"

    wait(24h)
    _ = farm.read(large, 40)
    expect farm.merge(small, large).text_at("code") == "needs_reading"
    too_far: List<Percent> = [38.9, 41.1]
    for moisture in too_far {
      _ = farm.read(small, moisture)
      expect farm.merge(small, large).text_at("code") == "moisture_too_different"
    }

    farm.set("moisture_tolerance", 1.1)
    total = farm.lot(small).int_at("grams") + farm.lot(large).int_at("grams")
    expect farm.merge(small, large).int_at("grams") == total
  })
}

test "the lot that another joins takes the earlier picking day" {
  with_server(() => {
    farm = add_farm("loma")
    tank = farm.add_place("tank", 500_000)
    first = farm.lay(tank, farm.add_place("bed", 200_000), 100_000)
    skip_days(1)
    second = farm.lay(tank, farm.add_place("bed", 200_000), 100_000)
    _ = farm.read(first, 53)
    merged = farm.merge(first, second)
    expect merged.int_at("id") == second and merged.int_at("grams") == 200_000
    expect merged.text_at("picked_on") == "2027-03-01"
  })
}

test "merges and a split that race keep every gram" {
  with_server(() => {
    farm = add_farm("loma")
    tank = farm.add_place("tank", 500_000)
    ids = List.filled_by(2, _ => farm.lay(tank, farm.add_place("bed", 100_000), 40_000))
    spare = farm.add_place("bed", 100_000)
    statuses = tasks.map_index(3, i => {
      if i == 2 {
        farm.split(ids[0], 10_001, spare).status()
      } else {
        farm.merge(ids[i], ids[1 - i]).status()
      }
    })

    expect statuses[..2].sorted() == [200, 409]
    lots = farm.get("lots")
    expect List.filled_by(lots.int_at("items.size"), i => lots.int_at("items.{i}.grams")).sum()
      == 80_000
  })
}

// ## Discards

test "a tank is in use until its lot is discarded, which only a farmer may do" {
  with_server(() => {
    farm = add_farm("loma")
    tank = farm.add_place("tank", 100_000)
    discarding = "{farm.path}/lots/{farm.pick(tank, 40_000).int_at("id")}/discard"
    expect farm.farmer.delete("{farm.path}/places/{tank}").text_at("code") == "place_in_use"
    expect farm.worker.post(discarding, "").status() == 403
    expect farm.farmer.post(discarding, "").text_at("stage") == "discarded"
    expect farm.farmer.post(discarding, "").text_at("code") == "wrong_stage"
    expect farm.get("lots?stage=fruit").int_at("items.size") == 0
    expect farm.get("lots").int_at("items.size") == 1
    expect farm.farmer.delete("{farm.path}/places/{tank}").status() == 204
  })
}

test "a discard that names a weight discards nothing, and one with no fields discards the lot" {
  with_server(() => {
    farm = add_farm("loma")
    (tank, bed) = (farm.add_place("tank", 500_000), farm.add_place("bed", 120_000))
    for (empty, sent_as) in [("\{}", BodyType.json), ("\{}", :form), ("", :json)] {
      id = farm.lay(tank, bed, 100_000)
      path = "{farm.path}/lots/{id}"
      (lot, history) = (farm.lot(id).body, farm.get("lots/{id}/history").body)
      for body in [`{"grams": 5000}`, "junk"] {
        expect farm.farmer.post("{path}/discard", body).status() == 400
      }

      expect farm.lot(id).body == lot and farm.get("lots/{id}/history").body == history
      expect farm.farmer.post("{path}/discard", empty, sent_as).text_at("stage") == "discarded"
    }
  })
}

// ## Requests and replies

// Lot 1 is on a bed, lot 2 is beside it and lot 3 is fruit. Place 4 is an empty bed.
table Write | path: Str         | fields: Str {
  pick      | "pickings"        | `"variety":"castillo","grams":1,"tank_id":1`
  wash      | "lots/3/wash"     | `"grams":400,"moisture":53`
  move      | "lots/1/move"     | `"bed_id":4`
  read      | "lots/1/readings" | `"moisture":20`
  split     | "lots/1/split"    | `"grams":5000,"moisture":53,"bed_id":4`
  merge     | "lots/1/merge"    | `"into_lot_id":2`
  weigh_dry | "lots/1/dry"      | `"grams":21000,"moisture":11`
  discard   | "lots/1/discard"  | ""
}

test "no write to a lot is done unless all that it was sent is understood" {
  write = each(Write.all)
  with_server(() => {
    farm = add_farm("loma")
    tank = farm.add_place("tank", 500_000)
    for _ in 0..2 { _ = farm.lay(tank, farm.add_place("bed", 100_000), 40_000) }
    _ = farm.add_place("bed", 100_000)
    _ = farm.pick(tank, 1_000)

    (path, before) = ("{farm.path}/{write.path}", lots_and_histories())
    right = "\{{write.fields}}"
    comma = if write.fields.is_empty() { "" } else { "," }
    extras = [`"part":5000`, `"part":null`, `"":{}`]
    bodies = extras.map(extra => "\{{write.fields}{comma}{extra}}")
      + ["[{right}]", "{right}{right}", "[]", "null", "5000", `""`, " ", "\{", "grams=5000"]
    for body in bodies { expect farm.farmer.post(path, body).status() == 400 }

    expect farm.farmer.post(path, "grams=5000", :form).status() == 400
    expect farm.farmer.post("{path}?grams=5000", "").status() == 400
    expect lots_and_histories() == before
    expect farm.farmer.post(path, right).status() is 200 | 201
  })
}

test "a lot's history comes in pages of the size that's asked for" {
  with_server(() => {
    farm = add_farm("loma")
    id = farm.lay(farm.add_place("tank", 500_000), farm.add_place("bed", 200_000), 100_000)
    first = farm.get("lots/{id}/history?limit=2")
    expect actions(first) == ["picked", "washed"]

    rest = farm.get("lots/{id}/history?limit=2&after={first.text_at("next")}")
    expect actions(rest) == ["moved"] and not rest.contains("next")
  })
}

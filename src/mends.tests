// Mending a reading, case by case. slips.tests compares whole farms.
import keys
import tasks
import server/scenarios
import ./scenes { TestFarm, actions, add_outlying_lots, skip_days, washed_at, with_server }
import ./units { Percent }

with scenarios
with Keys, keys.KeyChecks = scenes.test_keys()

// ## What a mend does

test "a slip at the wash is mended, and the water that goes isn't missing coffee" {
  with_server(() => {
    (farm, id) = washed_at(35)
    mended = farm.mend(id, 53)
    expect mended.status() == 200
    expect mended.int_at("grams") == 100_000 and mended.int_at("water_lost_grams") == 0
    expect farm.get("learned").json_at("washed_moisture") == "53.0"
    expect farm.get("forecast").int_at("dry_grams") == 52_808

    history = farm.get("lots/{id}/history")
    expect actions(history) == ["picked", "washed", "mended"]
    expect history.json_at("items.1.moisture") == "35.0"
    expect history.json_at("items.2.moisture") == "53.0"

    _ = farm.move(id, farm.new_bed())
    dry = farm.weigh_dry(id, 52_809)
    expect dry.int_at("water_lost_grams") == 47_191 and dry.int_at("missing_grams") == 0
  })
}

test "a slip at a split is mended from either lot, and for both" {
  is_from_part = each(true, false)
  with_server(() => {
    (farm, rest) = washed_at(53)
    part = farm.split(rest, 50_000, farm.new_bed(), 35).int_at("part.id")
    chosen = if is_from_part { part } else { rest }
    mended = farm.mend(chosen, 53)
    expect mended.status() == 200 and mended.int_at("id") == chosen
    for id in [part, rest] {
      expect farm.lot(id).int_at("grams") == 50_000
      expect farm.lot(id).int_at("washed_grams") == 50_000
    }

    expect farm.weigh_dry(part, 26_404).int_at("missing_grams") == 0
  })
}

test "a slip at the dry weighing is mended" {
  with_server(() => {
    (farm, id) = washed_at(53)
    _ = farm.move(id, farm.new_bed())
    expect farm.weigh_dry(id, 52_809, 17).int_at("missing_grams") == 1_952
    mended = farm.mend(id, 11)
    expect mended.status() == 200
    expect mended.text_at("stage") == "dry" and mended.int_at("grams") == 52_809
    expect mended.int_at("water_lost_grams") == 47_191 and mended.int_at("missing_grams") == 0
  })
}

test "a mend can follow a move or a mend, and doesn't hide a real loss" {
  with_server(() => {
    (farm, id) = washed_at(35)
    _ = farm.move(id, farm.new_bed())
    expect farm.mend(id, 43).int_at("grams") == 100_000
    expect farm.mend(id, 53).int_at("grams") == 100_000
    expect farm.weigh_dry(id, 50_000).int_at("missing_grams") == 1_111
  })
}

test "a reading that doesn't say it mends is taken for rain" {
  body = each(`{"moisture":53}`, `{"moisture":53,"mends":false}`)
  with_server(() => {
    (farm, id) = washed_at(35)
    expect farm.worker.post("{farm.path}/lots/{id}/readings", body).int_at("grams") == 138_298
  })
}

test "a mended reading leaves no rounding behind" {
  with_server(() => {
    (farm, id) = washed_at(53)
    expect farm.read(id, 5.3).int_at("grams") == 49_630
    expect farm.mend(id, 53).int_at("grams") == 100_000
  })
}

test "a mend leaves lots where they are, though a bed is gone or turns out too small" {
  with_server(() => {
    (farm, rest) = washed_at(53)
    (gone, large, small) = (farm.new_bed(), farm.new_bed(), farm.add_place("bed", 30_000))
    part = farm.split(rest, 50_000, gone, 35).int_at("part.id")
    _ = farm.move(part, large)
    _ = farm.move(rest, small)
    expect farm.farmer.delete("{farm.path}/places/{gone}").status() == 204

    expect farm.mend(part, 53).int_at("place_id") == large
    expect farm.lot(rest).int_at("place_id") == small and farm.lot(rest).int_at("grams") == 50_000
  })
}

test "a mend counts from its reading's day, with that day's meter, and the farm learns from it" {
  with_server(() => {
    (farm, id) = washed_at(20)
    _ = farm.move(id, farm.new_bed())
    farm.set("meter_error", 0)
    skip_days(6)
    expect farm.mend(id, 53).text_at("read_on") == "2027-03-01"

    _ = farm.weigh_dry(id, 50_000, 17)
    farm.set("meter_error", 10)
    skip_days(2)

    // At 54% and then 11%, 100 kg would come to 51.685 kg.
    expect farm.mend(id, 11).int_at("missing_grams") == 1_685
    add_outlying_lots([farm])
    learned = farm.get("learned")
    expect learned.int_at("drying_days") == 6 and learned.int_at("dry_grams_per_kg_fruit") == 200
  })
}

test "when two people mend a split at once, both lots follow the later, and name both" {
  with_server(() => {
    (farm, rest) = washed_at(53)
    part = farm.split(rest, 50_000, farm.new_bed(), 35).int_at("part.id")
    as_farmer = TestFarm { ..farm, worker: farm.farmer }
    statuses = tasks.map_index(2, i => {
      if i == 0 { farm.mend(rest, 53).status() } else { as_farmer.mend(part, 50).status() }
    })

    expect statuses == [200, 200]
    is_worker_later = farm.lot(part).json_at("moisture") == "53.0"
    expect farm.lot(rest).int_at("grams") == if is_worker_later { 50_000 } else { 44_000 }
    for id in [part, rest] {
      history = farm.get("lots/{id}/history")
      size = history.int_at("items.size")
      names = [size - 2, size - 1].map(at => history.text_at("items.{at}.recorded_by"))
      expect names.sorted() == ["loma", "loma worker"]  // The farmer has the farm's name.
      expect (names[1] == "loma worker") == is_worker_later
    }
  })
}

// ## Mends that are refused

// Returns the code of a mend that has to be refused, and to change nothing.
fn refusal_to_mend(farm: TestFarm, id: Int, moisture: Percent) -> Text {
  scenes.refused(() => farm.mend(id, moisture)).text_at("code")
}

test "a split isn't mended to a moisture that it can't have had, or once its other lot is read" {
  with_server(() => {
    (farm, rest) = washed_at(53)
    part = farm.split(rest, 60_000, farm.new_bed()).int_at("part.id")
    expect refusal_to_mend(farm, rest, 11) == "too_heavy"
    expect refusal_to_mend(farm, part, 11) == "too_heavy"
    expect farm.lot(part).int_at("grams") == 60_000 and farm.lot(rest).int_at("grams") == 40_000

    _ = farm.read(part, 50)
    expect refusal_to_mend(farm, rest, 52) == "too_late"
    expect farm.mend(part, 53).status() == 200
    expect refusal_to_mend(farm, rest, 52) == "too_late"
  })
}

test "a reading from before a merge can't be mended, and one from after it can" {
  with_server(() => {
    (farm, rest) = washed_at(53)
    part = farm.split(rest, 50_000, farm.new_bed()).int_at("part.id")
    _ = farm.merge(rest, part)
    expect refusal_to_mend(farm, part, 52) == "too_late"
    expect refusal_to_mend(farm, rest, 52) == "wrong_stage"

    _ = farm.read(part, 35)
    expect farm.mend(part, 53).int_at("grams") == 100_000
  })
}

type Later = split | merge | weigh_dry | discard

test "a split can't be mended once its other lot has had more than a move" {
  later = each(Later.all)
  with_server(() => {
    (farm, rest) = washed_at(53)
    earlier = farm.split(rest, 10_000, farm.new_bed()).int_at("part.id")
    part = farm.split(rest, 50_000, farm.new_bed()).int_at("part.id")
    expect refusal_to_mend(farm, earlier, 52) == "too_late"
    _ = match later {
      :split => farm.split(part, 10_000, farm.new_bed())
      :merge => farm.merge(earlier, part)
      :weigh_dry => farm.weigh_dry(part, 26_404)
      :discard => farm.discard(part)
    }

    expect refusal_to_mend(farm, rest, 52) == "too_late"
  })
}

test "fruit and discarded lots aren't mended, nor dry beans to more than their wet weight" {
  with_server(() => {
    (farm, id) = washed_at(53)
    fruit = farm.pick(farm.add_place("tank", 500_000), 1_000).int_at("id")
    expect refusal_to_mend(farm, fruit, 53) == "wrong_stage"

    _ = farm.move(id, farm.new_bed())
    expect farm.weigh_dry(id, 110_000, 60).status() == 200
    expect refusal_to_mend(farm, id, 11) == "too_heavy"
    _ = farm.discard(id)
    expect refusal_to_mend(farm, id, 60) == "wrong_stage"
  })
}

// ## Readings that earlier versions saved

test "a reading from before readings were kept is too late to mend" {
  with_server(() => {
    (farm, id) = washed_at(53)
    scenes.run_sql("update event set reading = null")

    expect refusal_to_mend(farm, id, 52) == "too_late"
    _ = farm.read(id, 35)
    expect farm.mend(id, 53).int_at("grams") == 100_000
  })
}

test "a lot from before its most solids were kept is still mended and weighed dry" {
  with_server(() => {
    (farm, id) = washed_at(53)
    _ = farm.move(id, farm.new_bed())
    _ = farm.read(id, 35)
    scenes.forget_most_solids()

    expect farm.mend(id, 20).int_at("grams") == 58_750
    expect farm.weigh_dry(id, 100_001).text_at("code") == "too_heavy"
    expect farm.weigh_dry(id, 52_809).int_at("missing_grams") == 0
  })
}

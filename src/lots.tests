import keys
import tasks
import server/scenarios { wait }
import ./scenes { add_farm, with_server }

with scenarios
with Keys, keys.KeyChecks = scenes.test_keys()

test "a tank takes one day's fruit of one variety, up to its capacity" {
  with_server(() => {
    farm = add_farm("loma")
    (tank, bed) = (farm.add_place("tank", 100_000), farm.add_place("bed", 100_000))
    id = farm.pick(tank, 40_000, "Borbón").int_at("id")
    again = farm.pick(tank, 50_000, " BORBÓN")
    expect again.int_at("id") == id and again.int_at("grams") == 90_000

    expect farm.pick(tank, 1, "Caturra").text_at("code") == "place_in_use"
    expect farm.pick(tank, 10_001, "Borbón").text_at("code") == "over_capacity"
    expect farm.pick(bed, 1).text_at("code") == "wrong_place"
    expect farm.pick(99, 1).status() == 404

    // It's still the same day in Colombia when it's the next in UTC.
    wait(19h)
    expect farm.pick(tank, 1, "Borbón").text_at("picked_on") == "2027-03-01"
    wait(2h)
    expect farm.pick(tank, 1, "Borbón").text_at("code") == "place_in_use"

    history = farm.worker.get("{farm.path}/lots/{id}/history")
    expect history.int_at("items.size") == 3 and history.int_at("items.1.grams_before") == 40_000
    expect history.text_at("items.1.recorded_by") == "loma worker"
  })
}

test "a tank is in use until its lot is discarded, which only a farmer may do" {
  with_server(() => {
    farm = add_farm("loma")
    tank = farm.add_place("tank", 100_000)
    discarding = "{farm.path}/lots/{farm.pick(tank, 40_000).int_at("id")}/discard"
    expect farm.farmer.delete("{farm.path}/places/{tank}").text_at("code") == "place_in_use"
    expect farm.worker.post(discarding, "").status() == 403
    expect farm.farmer.post(discarding, "").text_at("stage") == "discarded"
    expect farm.farmer.post(discarding, "").text_at("code") == "wrong_stage"
    expect farm.worker.get("{farm.path}/lots?stage=fruit").int_at("items.size") == 0
    expect farm.worker.get("{farm.path}/lots").int_at("items.size") == 1
    expect farm.farmer.delete("{farm.path}/places/{tank}").status() == 204
  })
}

test "workers who weigh in at once neither overfill a tank nor lose a sack" {
  with_server(() => {
    farm = add_farm("loma")
    tank = farm.add_place("tank", 100_000)
    statuses = tasks.map_index(4, _ => farm.pick(tank, 30_000).status())
    expect statuses.sorted() == [201, 201, 201, 409]
    expect farm.worker.get("{farm.path}/lots").int_at("items.0.grams") == 90_000
  })
}

test "a retry doesn't count a sack twice, even if a reply is lost" {
  with_server(() => {
    farm = add_farm("loma")
    tank = farm.add_place("tank", 100_000)
    retrying = scenes.TestFarm { ..farm, worker: farm.worker.with_header("idempotency-key", "k") }
    _ = simulate(only: [:lost_reply], () => retrying.pick(tank, 30_000))
    expect retrying.pick(tank, 30_000).status() == 201
    expect farm.worker.get("{farm.path}/lots").int_at("items.0.grams") == 30_000
  })
}

test "a lot goes from fruit to dry beans, and what it loses is water" {
  with_server(() => {
    farm = add_farm("loma")
    (tank, bed) = (farm.add_place("tank", 500_000), farm.add_place("bed", 100_000))
    id = farm.pick(tank, 250_000).int_at("id")
    expect farm.move(id, bed).text_at("code") == "wrong_stage"
    expect farm.read(id, 40).text_at("code") == "wrong_stage"
    expect farm.wash(id, 250_001).text_at("code") == "too_heavy"
    expect farm.wash(id, 100_000, 80.1).status() == 400
    expect farm.wash(id, 100_000).text_at("stage") == "washed"
    expect farm.wash(id, 100_000).text_at("code") == "wrong_stage"
    expect farm.weigh_dry(id, 50_000).text_at("code") == "wrong_stage"
    expect farm.lot(id).int_at("grams") == 100_000

    expect farm.move(id, farm.add_place("bed", 99_999)).text_at("code") == "over_capacity"
    expect farm.move(id, farm.add_place("tank", 500_000)).text_at("code") == "wrong_place"
    expect farm.move(id, bed).text_at("stage") == "drying"
    reading = farm.read(id, 30)
    expect reading.int_at("grams") == 67_143 and reading.int_at("water_lost_grams") == 32_857

    expect farm.weigh_dry(id, 528_000).text_at("code") == "too_heavy"
    dry = farm.weigh_dry(id, 52_800)
    expect dry.int_at("water_lost_grams") == 47_200 and dry.int_at("missing_grams") == 0
    expect farm.read(id, 12).text_at("code") == "wrong_stage"
    expect farm.farmer.delete("{farm.path}/places/{bed}").status() == 204
  })
}

test "beans that are gone are reported, and beans that were only dried too far are not" {
  with_server(() => {
    farm = add_farm("loma")
    (tank, bed) = (farm.add_place("tank", 500_000), farm.add_place("bed", 100_000))
    expect farm.weigh_dry(farm.lay(tank, bed, 100_000), 49_474, 5).int_at("missing_grams") == 0

    short = farm.weigh_dry(farm.lay(tank, bed, 100_000), 45_000)
    expect short.int_at("missing_grams") == 6_111 and short.int_at("water_lost_grams") == 48_889
  })
}

test "when two lots are moved to one bed at once, only one gets it" {
  with_server(() => {
    farm = add_farm("loma")
    ids = List.filled_by(2, _ => farm.pick(farm.add_place("tank", 5_000), 5_000).int_at("id"))
    for id in ids { _ = farm.wash(id, 2_000) }
    bed = farm.add_place("bed", 100_000)
    expect tasks.map_index(2, i => farm.move(ids[i], bed).status()).sorted() == [200, 409]
  })
}

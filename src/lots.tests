import keys
import tasks
import server/scenarios { wait }
import ./scenes { add_farm, with_server }

with scenarios
with Keys, keys.KeyChecks = scenes.test_keys()

test "a tank takes one day's fruit of one variety, up to its capacity" {
  with_server(() => {
    farm = add_farm("loma")
    (tank, bed) = (farm.add_place("tank", 100_000), farm.add_place("bed", 100_000))
    id = farm.pick(tank, 40_000, "Borbón").int_at("id")
    again = farm.pick(tank, 50_000, " BORBÓN")
    expect again.int_at("id") == id and again.int_at("grams") == 90_000

    expect farm.pick(tank, 1, "Caturra").text_at("code") == "place_in_use"
    expect farm.pick(tank, 10_001, "Borbón").text_at("code") == "over_capacity"
    expect farm.pick(bed, 1).text_at("code") == "wrong_place"
    expect farm.pick(99, 1).status() == 404

    // It's still the same day in Colombia when it's the next in UTC.
    wait(19h)
    expect farm.pick(tank, 1, "Borbón").text_at("picked_on") == "2027-03-01"
    wait(2h)
    expect farm.pick(tank, 1, "Borbón").text_at("code") == "place_in_use"

    history = farm.worker.get("{farm.path}/lots/{id}/history")
    expect history.int_at("items.size") == 3 and history.int_at("items.1.grams_before") == 40_000
    expect history.text_at("items.1.recorded_by") == "loma worker"
  })
}

test "a tank is in use until its lot is discarded, which only a farmer may do" {
  with_server(() => {
    farm = add_farm("loma")
    tank = farm.add_place("tank", 100_000)
    discarding = "{farm.path}/lots/{farm.pick(tank, 40_000).int_at("id")}/discard"
    expect farm.farmer.delete("{farm.path}/places/{tank}").text_at("code") == "place_in_use"
    expect farm.worker.post(discarding, "").status() == 403
    expect farm.farmer.post(discarding, "").text_at("stage") == "discarded"
    expect farm.farmer.post(discarding, "").text_at("code") == "wrong_stage"
    expect farm.worker.get("{farm.path}/lots?stage=fruit").int_at("items.size") == 0
    expect farm.worker.get("{farm.path}/lots").int_at("items.size") == 1
    expect farm.farmer.delete("{farm.path}/places/{tank}").status() == 204
  })
}

test "workers who weigh in at once neither overfill a tank nor lose a sack" {
  with_server(() => {
    farm = add_farm("loma")
    tank = farm.add_place("tank", 100_000)
    statuses = tasks.map_index(4, _ => farm.pick(tank, 30_000).status())
    expect statuses.sorted() == [201, 201, 201, 409]
    expect farm.worker.get("{farm.path}/lots").int_at("items.0.grams") == 90_000
  })
}

test "a retry doesn't count a sack twice, even if a reply is lost" {
  with_server(() => {
    farm = add_farm("loma")
    tank = farm.add_place("tank", 100_000)
    retrying = scenes.TestFarm { ..farm, worker: farm.worker.with_header("idempotency-key", "k") }
    _ = simulate(only: [:lost_reply], () => retrying.pick(tank, 30_000))
    expect retrying.pick(tank, 30_000).status() == 201
    expect farm.worker.get("{farm.path}/lots").int_at("items.0.grams") == 30_000
  })
}

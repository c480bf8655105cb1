import keys
import server/scenarios
import ./scenes { add_farm, skip_days, with_server }

with scenarios
with Keys, keys.KeyChecks = scenes.test_keys()

test "a farm learns from its own lots, and forgets one that's discarded" {
  with_server(() => {
    (farm, neighbor) = (add_farm("loma"), add_farm("vega"))
    path = "{farm.path}/learned"
    usual = farm.worker.get(path).body
    (tank, bed) = (farm.add_place("tank", 500_000), farm.add_place("bed", 100_000))
    id = farm.pick(tank, 200_000).int_at("id")
    _ = farm.wash(id, 100_000, 50)
    _ = farm.move(id, bed)
    skip_days(6)
    _ = farm.weigh_dry(id, 54_000)

    learned = farm.worker.get(path)
    expect learned.int_at("washed_grams_per_kg_fruit") == 500
    expect learned.int_at("dry_grams_per_kg_fruit") == 269
    expect learned.int_at("drying_days") == 6
    expect neighbor.worker.get("{neighbor.path}/learned").body == usual

    _ = farm.farmer.post("{farm.path}/lots/{id}/discard", "")
    expect farm.worker.get(path).body == usual
  })
}

test "drying time isn't learned from a lot that's sold wet, or entered all in one day" {
  with_server(() => {
    farm = add_farm("loma")
    (tank, bed) = (farm.add_place("tank", 500_000), farm.add_place("bed", 100_000))
    expect farm.weigh_dry(farm.lay(tank, bed, 100_000), 52_800).status() == 200
    id = farm.lay(tank, bed, 100_000)
    skip_days(3)
    expect farm.weigh_dry(id, 94_000, 50).status() == 200
    expect farm.worker.get("{farm.path}/learned").int_at("drying_days") == 10
  })
}

// main.tests tries each route as another farm. This looks for what could still be given away by a
// count, an order, a refusal or a learned figure.
import keys
import server/scenarios { Reply }
import server/test_db
import server/two_worlds
import ./scenes { TestFarm, add_farm, with_server }
import ./units { Percent }

with scenarios
with Keys, keys.KeyChecks = scenes.test_keys()

// Ids come from counters that all farms share, so this always adds as many lots and places. Each id
// is tried in each route, so it adds few.
fn harvest(farm: TestFarm, variety: Str, grams: Int, moisture: Percent) -> Reply {
  (tank, bed) = (farm.add_place("tank", grams * 5), farm.add_place("bed", grams * 2))
  expect farm.weigh_dry(farm.lay(tank, bed, grams, variety), grams / 3).status() == 200
  farm.read(farm.lay(tank, bed, grams, variety), moisture)
}

test "no reply to another farm depends on a farm's coffee, capacities or settings" {
  set_time_limit(10m)
  two_worlds.run(with_server, worlds => {
    (loma, vega) = (add_farm("loma"), add_farm("vega"))
    own = harvest(vega, "castillo", 30_000, 30).int_at("id")
    secret = worlds.secretly_either(
      owner: loma.farmer,
      outsiders: [vega.farmer],
      () => harvest(loma, "castillo", 30_000, 30),
      () => {
        _ = loma.change_settings(`{"meter_error":3,"target_moisture":12}`)
        loma.discard(harvest(loma, "geisha", 70_000, 41).int_at("id"))
      },
    )

    // two_worlds can't make up a split. In one world, the other farm's lot is alike and on its bed.
    their_bed = 4
    nosy = TestFarm { ..vega, worker: vega.farmer }
    expect nosy.split(own, 1_000, their_bed, 30).status() == 404
    expect nosy.split(secret.int_at("id"), 1_000, their_bed, 30).status() == 404
    expect nosy.merge(own, secret.int_at("id")).status() == 404
  })
}

// The test of every route can't try this one twice, so it leaves it out.
test "a worker's merge doesn't change how the farm is set up" {
  with_server(() => {
    farm = add_farm("loma")
    tank = farm.add_place("tank", 500_000)
    ids = List.filled_by(2, _ => farm.lay(tank, farm.add_place("bed", 100_000), 40_000))
    before = set_up()
    expect farm.merge(ids[0], ids[1]).status() == 200
    expect set_up() == before
  })
}

fn set_up() -> List<List<Text?>> {
  test_db.rows("select * from farm")
    + test_db.rows("select id, name, role from person order by id")
    + test_db.rows("select * from place order by id")
    + test_db.rows("select * from crew_date order by date")
}

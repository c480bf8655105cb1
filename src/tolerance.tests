// The tolerance covers all the beans in a lot, and not just its mean moisture.
import keys
import server/scenarios
import server/test_db
import ./scenes { TestFarm, add_farm, with_server }
import ./units { Percent }

with scenarios
with Keys, keys.KeyChecks = scenes.test_keys()

// Lays 20 kg on a bed of its own for each moisture, and reads it. Returns the lots' ids.
fn lots_read_at(farm: TestFarm, moistures: [Percent], bed_grams: Int = 100_000) -> List<Int> {
  tank = farm.add_place("tank", 2_000_000)
  moistures.map(moisture => {
    id = farm.lay(tank, farm.add_place("bed", bed_grams), 20_000)
    expect farm.read(id, moisture).status() == 200
    id
  })
}

// Returns a new farm, and three of its lots: one that has beans at 11% and 12%, one at 12.5%, and
// one at 11.5%.
fn after_one_merge() -> (TestFarm, Int, Int, Int) {
  farm = add_farm("loma")
  ids = lots_read_at(farm, [11, 12, 12.5, 11.5])
  expect ids.map(id => farm.lot(id).int_at("grams")) == [10_562, 10_682, 10_743, 10_621]
  mixed = farm.merge(ids[0], ids[1])
  expect mixed.int_at("grams") == 21_244 and mixed.json_at("moisture") == "11.5"
  (farm, ids[1], ids[2], ids[3])
}

// Expects a merge to be refused, to say how far apart the beans are, and to change nothing.
fn expect_too_different(farm: TestFarm, id: Int, into: Int, gap: Percent) {
  lots = test_db.rows("select * from lot order by id")
  events = test_db.rows("select count(*) from event")
  reply = farm.merge(id, into)
  expect reply.status() == 409 and reply.text_at("code") == "moisture_too_different"
  expect reply.text_at("error").contains(" {gap} points apart")
  expect test_db.rows("select * from lot order by id") == lots
  expect test_db.rows("select count(*) from event") == events
}

test "a second merge is held to the driest and wettest beans of the first" {
  with_server(() => {
    (farm, mixed, wetter, between) = after_one_merge()
    expect_too_different(farm, wetter, mixed, 1.5)
    expect_too_different(farm, mixed, wetter, 1.5)

    merged = farm.merge(between, mixed)
    expect merged.int_at("grams") == 31_865 and merged.json_at("moisture") == "11.5"
  })
}

test "a suggestion's gap is from the driest beans to the wettest" {
  with_server(() => {
    (farm, mixed, wetter, between) = after_one_merge()
    _ = farm.discard(between)
    path = "{farm.path}/suggestions"
    expect farm.worker.get(path).int_at("items.size") == 0

    _ = farm.farmer.patch("{farm.path}/settings", `{"moisture_tolerance":1.5}`)
    suggested = farm.worker.get(path)
    expect suggested.int_at("items.size") == 1
    expect suggested.int_at("items.0.lot_id") == mixed
    expect suggested.int_at("items.0.into_lot_id") == wetter
    expect suggested.json_at("items.0.moisture_gap") == "1.5"
    expect suggested.int_at("items.0.grams") == 31_987
  })
}

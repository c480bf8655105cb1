// Helpers for tests that run the real server beside an empty database, on a simulated network and
// clock. The clock starts on 2027-03-01, at 04:00 in Colombia.
import json
import keys { FakeKeys }
import sql
import server/db { Schema }
import server/scenarios { Reply, TestClient, as_user, day, kill, start, wait }
import server/test_db
import ./database
import ./main
import ./units { Percent }

const admin_token: Str = "the operator's token for tests"

// The test database accepts any client, so its password is empty.
pub fn test_keys() -> FakeKeys {
  FakeKeys.with_keys([("DATABASE_URL", "".bytes), ("ADMIN_TOKEN", admin_token.bytes)])
}

pub fn with_server(scene: fn()) { test_db.run(main.main, database.Migrations.steps, scene) }

// Time passes quickest while the server is off.
pub fn skip_days(days: Int) {
  kill()
  wait(day * days)
  start([])
}

// Changes rows behind the server's back, as to leave them as an older version would have.
pub fn run_sql(statement: sql.Statement) {
  with db.Pool = db.new_pool(), db.Db = test_db.of_scene() {
    db.transaction(tx => tx.execute(statement))
  }
}

// Leaves the lots so far as the version before the migration `add_most_solids` saved them.
pub fn forget_most_solids() {
  run_sql("update lot set most_solids_mg = 0")
  run_sql("update event set reading = reading #- '\{before,most_solids_mg}'")
}

pub fn lots_and_histories() -> List<List<Text?>> {
  test_db.rows("select * from lot order by id") + test_db.rows("select * from event order by id")
}

// Returns the reply to a request that has to get 409, and to leave every lot and history as it was.
pub fn refused(send: fn() -> Reply) -> Reply {
  before = lots_and_histories()
  reply = send()
  expect reply.status() == 409
  expect lots_and_histories() == before
  reply
}

pub fn with_token(name: Str, token: Str) -> TestClient {
  as_user(name).with_header("authorization", "Bearer {token}")
}

pub fn operator() -> TestClient { with_token("operator", admin_token) }

// ## A farm's requests

pub data TestFarm { path: Text, farmer: TestClient, worker: TestClient }

pub fn add_farm(name: Str) -> TestFarm {
  named = json.object().put("name", name).finish()
  path = "/farms/{operator().post("/farms", named).int_at("id")}"
  farmer = with_token("{name} farmer", operator().post("{path}/farmers", named).text_at("token"))
  hired = json.object().put("name", "{name} worker").put("role", "worker").finish()
  worker = with_token("{name} worker", farmer.post("{path}/people", hired).text_at("token"))
  TestFarm { path, farmer, worker }
}

// Asks as the worker, for something under the farm's path, such as "plan".
pub fn TestFarm.get(self, what: Str) -> Reply { @worker.get("{@path}/{what}") }

pub fn TestFarm.change_settings(self, body: Str) -> Reply {
  @farmer.patch("{@path}/settings", body)
}

pub fn TestFarm.set(self, setting: Str, value: Percent) {
  expect @change_settings(json.object().put(setting, value).finish()).status() == 200
}

pub fn TestFarm.places(self) -> Reply { @farmer.get("{@path}/places") }

pub fn TestFarm.add_place(self, kind: Str, capacity_grams: Int) -> Int {
  name = "{@farmer.name}'s {kind} {@places().int_at("items.size") + 1}"
  @add_named_place(kind, name, capacity_grams)
}

// This holds all of any test's beans, even if they go from 0% to 80%.
pub const roomy_bed_grams = 100_000_000

pub fn TestFarm.new_bed(self) -> Int { @add_place("bed", roomy_bed_grams) }

pub fn TestFarm.add_named_place(self, kind: Str, name: Str, capacity_grams: Int) -> Int {
  body = json.object().put("kind", kind).put("name", name).put("capacity_grams", capacity_grams)
  @farmer.post("{@path}/places", body.finish()).int_at("id")
}

pub fn TestFarm.change_place(self, id: Int, body: Str) -> Reply {
  @farmer.patch("{@path}/places/{id}", body)
}

pub fn TestFarm.resize(self, id: Int, capacity_grams: Int) -> Reply {
  @change_place(id, json.object().put("capacity_grams", capacity_grams).finish())
}

// Adds two tanks of 1,500 kg and twelve beds of 150 kg, and returns their ids.
pub fn TestFarm.add_twelve_beds(self) -> (List<Int>, List<Int>) {
  tanks = List.filled_by(2, _ => @add_place("tank", 1_500_000))
  (tanks, List.filled_by(12, _ => @add_place("bed", 150_000)))
}

pub fn TestFarm.set_crew(self, body: Str) -> Reply {
  reply = @farmer.put("{@path}/crew", body)
  expect reply.status() == 200
  reply
}

pub fn TestFarm.set_crew_date(self, date: Str, grams: Int) -> Reply {
  @farmer.put("{@path}/crew/dates/{date}", json.object().put("grams", grams).finish())
}

pub fn TestFarm.pick(self, tank_id: Int, grams: Int, variety: Str = "castillo") -> Reply {
  body = json.object().put("variety", variety).put("grams", grams).put("tank_id", tank_id)
  @worker.post("{@path}/pickings", body.finish())
}

pub fn TestFarm.lot(self, id: Int) -> Reply { @get("lots/{id}") }

fn TestFarm.record(self, id: Int, action: Str, body: Str) -> Reply {
  @worker.post("{@path}/lots/{id}/{action}", body)
}

fn weighing(grams: Int, moisture: Percent) -> Text {
  json.object().put("grams", grams).put("moisture", moisture).finish()
}

pub fn TestFarm.wash(self, id: Int, grams: Int, moisture: Percent = 53) -> Reply {
  @record(id, "wash", weighing(grams, moisture))
}

pub fn TestFarm.move(self, id: Int, bed_id: Int) -> Reply {
  @record(id, "move", json.object().put("bed_id", bed_id).finish())
}

pub fn TestFarm.read(self, id: Int, moisture: Percent) -> Reply {
  @record(id, "readings", json.object().put("moisture", moisture).finish())
}

pub fn TestFarm.mend(self, id: Int, moisture: Percent) -> Reply {
  @record(id, "readings", json.object().put("moisture", moisture).put("mends", true).finish())
}

pub fn TestFarm.split(self, id: Int, grams: Int, bed_id: Int, moisture: Percent = 53) -> Reply {
  body = json.object().put("grams", grams).put("moisture", moisture).put("bed_id", bed_id)
  @record(id, "split", body.finish())
}

pub fn TestFarm.merge(self, id: Int, into_lot_id: Int) -> Reply {
  @record(id, "merge", json.object().put("into_lot_id", into_lot_id).finish())
}

pub fn TestFarm.weigh_dry(self, id: Int, grams: Int, moisture: Percent = 11) -> Reply {
  @record(id, "dry", weighing(grams, moisture))
}

pub fn TestFarm.discard(self, id: Int) -> Reply { @farmer.post("{@path}/lots/{id}/discard", "") }

// ## Farms that are under way

// Returns a new farm, and its lot of 250 kg of fruit that has been washed to 100 kg.
pub fn washed_at(moisture: Percent) -> (TestFarm, Int) {
  farm = add_farm("loma")
  id = farm.pick(farm.add_place("tank", 500_000), 250_000).int_at("id")
  expect farm.wash(id, 100_000, moisture).status() == 200
  (farm, id)
}

// Picks and washes a lot, lays it on the bed, and returns its id. Its fruit weighs 2.5 times as
// much.
pub fn TestFarm.lay(self, tank_id: Int, bed_id: Int, grams: Int, variety: Str = "castillo") -> Int {
  id = @pick(tank_id, grams * 5 / 2, variety).int_at("id")
  expect @wash(id, grams).status() == 200
  expect @move(id, bed_id).status() == 200
  id
}

// Lays 100 kg, and weighs it at 11% after this many days, with nothing lost. Returns its id.
pub fn TestFarm.dry_a_lot(self, tank_id: Int, bed_id: Int, days: Int) -> Int {
  id = @lay(tank_id, bed_id, 100_000)
  skip_days(days)
  expect @weigh_dry(id, 52_809).status() == 200
  id
}

// A farm learns from its third dry lot. This gives each of these two whose washed moisture, drying
// time and dry weight lie far to either side, so that it learns just what its other lots show.
// They're washed at 100 kg each, and take 60 days.
pub fn add_outlying_lots(farms: [TestFarm]) {
  laid = farms.map(farm => (farm.lay_read_at(80, 80), farm.lay_read_at(0, 53)))
  skip_days(1)
  for i, (fast, _) in laid { expect farms[i].weigh_dry(fast, 100_000).status() == 200 }
  skip_days(59)
  for i, (_, slow) in laid { expect farms[i].weigh_dry(slow, 1).status() == 200 }
}

fn TestFarm.lay_read_at(self, washed: Percent, laid: Percent) -> Int {
  id = @pick(@add_place("tank", 250_000), 250_000).int_at("id")
  _ = @wash(id, 100_000, washed)
  _ = @read(id, laid)
  _ = @move(id, @add_place("bed", 250_000))
  id
}

// ## Reading replies

pub fn short_of_beds(farm: TestFarm) -> Text { farm.get("plan").json_at("short_of_beds") }

pub fn dry_dates(farm: TestFarm) -> List<Text> {
  forecast = farm.get("forecast")
  List.filled_by(forecast.int_at("lots.size"), at => forecast.text_at("lots.{at}.dry_on"))
}

pub fn actions(history: Reply) -> List<Text> {
  List.filled_by(history.int_at("items.size"), at => history.text_at("items.{at}.action"))
}

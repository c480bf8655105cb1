// Helpers for tests that run the real server beside an empty database, on a simulated network and
// clock. The clock starts on 2027-03-01, at 04:00 in Colombia.
import json
import keys { FakeKeys }
import server/db { Schema }
import server/scenarios { Reply, TestClient, as_user }
import server/test_db
import ./database
import ./main

const admin_token: Str = "the operator's token for tests"

// The test database accepts any client, so its password is empty.
pub fn test_keys() -> FakeKeys {
  FakeKeys.with_keys([("DATABASE_URL", "".bytes), ("ADMIN_TOKEN", admin_token.bytes)])
}

pub fn with_server(scene: fn()) { test_db.run(main.main, database.Migrations.steps, scene) }

pub fn with_token(name: Str, token: Str) -> TestClient {
  as_user(name).with_header("authorization", "Bearer {token}")
}

pub fn operator() -> TestClient { with_token("operator", admin_token) }

pub data TestFarm { path: Text, farmer: TestClient, worker: TestClient }

pub fn add_farm(name: Str) -> TestFarm {
  named = json.object().put("name", name).finish()
  path = "/farms/{operator().post("/farms", named).int_at("id")}"
  farmer = with_token("{name} farmer", operator().post("{path}/farmers", named).text_at("token"))
  hired = json.object().put("name", "{name} worker").put("role", "worker").finish()
  worker = with_token("{name} worker", farmer.post("{path}/people", hired).text_at("token"))
  TestFarm { path, farmer, worker }
}

pub fn TestFarm.add_place(self, kind: Str, capacity_grams: Int) -> Int {
  path = "{@path}/places"
  name = "{@farmer.name}'s {kind} {@farmer.get(path).int_at("items.size") + 1}"
  body = json.object().put("kind", kind).put("name", name).put("capacity_grams", capacity_grams)
  @farmer.post(path, body.finish()).int_at("id")
}

pub fn TestFarm.pick(self, tank_id: Int, grams: Int, variety: Str = "castillo") -> Reply {
  body = json.object().put("variety", variety).put("grams", grams).put("tank_id", tank_id)
  @worker.post("{@path}/pickings", body.finish())
}

import json
import keys
import server/scenarios { Reply }
import server/test_db
import ./scenes { TestFarm, add_farm, with_server }

with scenarios
with Keys, keys.KeyChecks = scenes.test_keys()

test "a farmer adds and removes tanks and beds" {
  with_server(() => {
    farm = add_farm("loma")
    path = "{farm.path}/places"
    bed = `{"kind":"bed","name":"Roof","capacity_grams":200000}`
    expect farm.worker.post(path, bed).status() == 403
    id = farm.farmer.post(path, bed).int_at("id")
    expect farm.farmer.post(path, bed).text_at("code") == "name_taken"
    expect farm.farmer.post(path, bed.replace("200000", "0")).status() == 400
    expect farm.worker.get(path).int_at("items.0.capacity_grams") == 200_000

    expect farm.farmer.delete("{path}/{id}").status() == 204
    expect farm.worker.get(path).int_at("items.size") == 0
  })
}

test "a farm has at most 50 tanks" {
  with_server(() => {
    farm = add_farm("loma")
    for _ in 0..50 { _ = farm.add_place("tank", 1000) }
    extra = `{"kind":"tank","name":"Extra","capacity_grams":1000}`
    expect farm.farmer.post("{farm.path}/places", extra).text_at("code") == "too_many_places"
  })
}

// ## Changing a place

// Returns a new farm, its tank and its bed.
fn tank_and_roof() -> (TestFarm, Int, Int) {
  farm = add_farm("loma")
  (
    farm,
    farm.add_named_place("tank", "Tank", 500_000),
    farm.add_named_place("bed", "Roof", 120_000),
  )
}

test "a changed place keeps its id, its kind and whatever is left out" {
  with_server(() => {
    (farm, _, roof) = tank_and_roof()
    resized = farm.resize(roof, 180_000)
    expect resized.status() == 200 and resized.int_at("id") == roof
    expect resized.text_at("kind") == "bed" and resized.text_at("name") == "Roof"
    expect resized.int_at("capacity_grams") == 180_000
    expect resized.body == farm.places().json_at("items.1")

    both = farm.change_place(roof, `{"name":"Patio","capacity_grams":100000000}`)
    expect both.text_at("name") == "Patio" and both.int_at("capacity_grams") == 100_000_000
    expect both.body == farm.places().json_at("items.1")
  })
}

test "a place may have any name but another's on its farm" {
  with_server(() => {
    (farm, _, roof) = tank_and_roof()
    _ = add_farm("vega").add_named_place("bed", "Upper roof", 1_000)
    for body in [`{"name":"Upper roof"}`, `{"name":"Upper roof"}`, `{}`] {
      reply = farm.change_place(roof, body)
      expect reply.status() == 200
      expect reply.text_at("name") == "Upper roof" and reply.int_at("capacity_grams") == 120_000
    }

    expect refusal(farm, roof, `{"name":"Tank","capacity_grams":150000}`, 409).text_at("code")
      == "name_taken"
    expect farm.places().text_at("items.1.name") == "Upper roof"
    expect farm.add_named_place("bed", "Roof", 120_000) != roof
  })
}

test "a place's new values are checked as a new place's are, and its kind and id can't be sent" {
  with_server(() => {
    (farm, _, roof) = tank_and_roof()
    bodies: List<Text> = [
      `{"capacity_grams":0}`,
      `{"capacity_grams":100000001}`,
      `{"capacity_grams":1.5}`,
      `{"capacity_grams":null}`,
      `{"name":""}`,
      `{"name":"  "}`,
      `{"name":"a\u0000b"}`,
      `{"name":null}`,
      json.object().put("name", "a".repeat(101)).finish(),
      `{"name":"Patio","capacity_grams":0}`,
      `{"name":"","capacity_grams":150000}`,
      `{"kind":"tank"}`,
      `{"kind":"bed"}`,
      `{"kind":null}`,
      `{"id":99}`,
      `null`,
      `[]`,
    ]
    for body in bodies { _ = refusal(farm, roof, body, 400) }
  })
}

test "only a farmer changes a place, and only one that their farm has" {
  with_server(() => {
    (farm, _, roof) = tank_and_roof()
    (other, removed) = (add_farm("vega"), farm.add_place("bed", 1_000))
    expect farm.farmer.delete("{farm.path}/places/{removed}").status() == 204

    body = `{"name":"Patio","capacity_grams":150000}`
    _ = refusal(TestFarm { ..farm, farmer: farm.worker }, roof, body, 403)
    _ = refusal(farm, removed, body, 404)
    _ = refusal(TestFarm { ..farm, farmer: other.farmer }, roof, body, 404)
    _ = refusal(other, roof, body, 404)
  })
}

test "a bed isn't made smaller than the lot that's on it" {
  with_server(() => {
    (farm, tank, roof) = tank_and_roof()
    id = farm.lay(tank, roof, 100_000)
    expect refusal(farm, roof, `{"name":"Patio","capacity_grams":99999}`, 409).text_at("code")
      == "over_capacity"
    expect farm.resize(roof, 100_000).status() == 200

    expect farm.read(id, 30).int_at("grams") == 67_143
    expect farm.resize(roof, 67_142).text_at("code") == "over_capacity"
    expect farm.resize(roof, 67_143).status() == 200
  })
}

test "a tank isn't made smaller than its fruit, or than its beans once that's washed" {
  with_server(() => {
    (farm, tank, roof) = tank_and_roof()
    id = farm.pick(tank, 250_000).int_at("id")
    expect farm.resize(tank, 249_999).text_at("code") == "over_capacity"
    expect farm.resize(tank, 250_000).status() == 200

    _ = farm.wash(id, 100_000)
    expect farm.resize(tank, 99_999).text_at("code") == "over_capacity"
    expect farm.resize(tank, 100_000).status() == 200

    _ = farm.move(id, roof)
    expect farm.resize(tank, 1).status() == 200
  })
}

test "a bed that rain has overfilled can be renamed or made larger, but not smaller" {
  with_server(() => {
    (farm, tank, roof) = tank_and_roof()
    expect farm.read(farm.lay(tank, roof, 120_000), 60).int_at("grams") == 141_000
    for body in [
      `{}`,
      `{"name":"Patio"}`,
      `{"capacity_grams":120000}`,
      `{"capacity_grams":130000}`,
    ] {
      expect farm.change_place(roof, body).status() == 200
    }

    expect farm.resize(roof, 129_999).text_at("code") == "over_capacity"
  })
}

// Returns the reply to a change that has to get this status, and to leave every place as it was.
fn refusal(farm: TestFarm, id: Int, body: Str, status: Int) -> Reply {
  before = test_db.rows("select * from place order by id")
  reply = farm.change_place(id, body)
  expect reply.status() == status
  expect test_db.rows("select * from place order by id") == before
  reply
}

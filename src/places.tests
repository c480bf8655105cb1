import json
import keys
import tasks
import server/scenarios { Reply }
import server/test_db
import ./scenes { TestFarm, add_farm, lots_and_histories, with_server }
import ./units { Moisture }

with scenarios
with Keys, keys.KeyChecks = scenes.test_keys()

test "a farmer adds and removes tanks and beds" {
  with_server(() => {
    farm = add_farm("loma")
    path = "{farm.path}/places"
    bed = `{"kind":"bed","name":"Roof","capacity_grams":200000}`
    expect farm.worker.post(path, bed).status() == 403
    id = farm.farmer.post(path, bed).int_at("id")
    expect farm.farmer.post(path, bed).text_at("code") == "name_taken"
    expect farm.farmer.post(path, bed.replace("200000", "0")).status() == 400
    expect farm.get("places").int_at("items.0.capacity_grams") == 200_000

    expect farm.farmer.delete("{path}/{id}").status() == 204
    expect farm.get("places").int_at("items.size") == 0
  })
}

test "a farm has at most 50 tanks" {
  with_server(() => {
    farm = add_farm("loma")
    for _ in 0..50 { _ = farm.add_place("tank", 1000) }
    extra = `{"kind":"tank","name":"Extra","capacity_grams":1000}`
    expect farm.farmer.post("{farm.path}/places", extra).text_at("code") == "too_many_places"
  })
}

// ## Changing a place

// Returns a new farm, its tank and its bed.
fn tank_and_roof() -> (TestFarm, Int, Int) {
  farm = add_farm("loma")
  (
    farm,
    farm.add_named_place("tank", "Tank", 500_000),
    farm.add_named_place("bed", "Roof", 120_000),
  )
}

test "a changed place keeps its id, its kind and whatever is left out" {
  with_server(() => {
    (farm, _, roof) = tank_and_roof()
    resized = farm.resize(roof, 180_000)
    expect resized.status() == 200 and resized.int_at("id") == roof
    expect resized.text_at("kind") == "bed" and resized.text_at("name") == "Roof"
    expect resized.int_at("capacity_grams") == 180_000
    expect resized.body == farm.places().json_at("items.1")

    both = farm.change_place(roof, `{"name":"Patio","capacity_grams":100000000}`)
    expect both.text_at("name") == "Patio" and both.int_at("capacity_grams") == 100_000_000
    expect both.body == farm.places().json_at("items.1")
  })
}

test "a place may have any name but another's on its farm" {
  with_server(() => {
    (farm, _, roof) = tank_and_roof()
    _ = add_farm("vega").add_named_place("bed", "Upper roof", 1_000)
    for body in [`{"name":"Upper roof"}`, `{"name":"Upper roof"}`, `{}`] {
      reply = farm.change_place(roof, body)
      expect reply.status() == 200
      expect reply.text_at("name") == "Upper roof" and reply.int_at("capacity_grams") == 120_000
    }

    expect refusal(farm, roof, `{"name":"Tank","capacity_grams":150000}`, 409).text_at("code")
      == "name_taken"
    expect farm.places().text_at("items.1.name") == "Upper roof"
    expect farm.add_named_place("bed", "Roof", 120_000) != roof
  })
}

test "a place's new values are checked as a new place's are, and its kind and id can't be sent" {
  with_server(() => {
    (farm, _, roof) = tank_and_roof()
    bodies: List<Text> = [
      `{"capacity_grams":0}`,
      `{"capacity_grams":100000001}`,
      `{"capacity_grams":1.5}`,
      `{"capacity_grams":null}`,
      `{"name":""}`,
      `{"name":"  "}`,
      `{"name":"a\u0000b"}`,
      `{"name":null}`,
      json.object().put("name", "a".repeat(101)).finish(),
      `{"name":"Patio","capacity_grams":0}`,
      `{"name":"","capacity_grams":150000}`,
      `{"kind":"tank"}`,
      `{"kind":"bed"}`,
      `{"kind":null}`,
      `{"id":99}`,
      `null`,
      `[]`,
    ]
    for body in bodies { _ = refusal(farm, roof, body, 400) }
  })
}

test "only a farmer changes a place, and only one that their farm has" {
  with_server(() => {
    (farm, _, roof) = tank_and_roof()
    (other, removed) = (add_farm("vega"), farm.add_place("bed", 1_000))
    expect farm.farmer.delete("{farm.path}/places/{removed}").status() == 204

    body = `{"name":"Patio","capacity_grams":150000}`
    _ = refusal(TestFarm { ..farm, farmer: farm.worker }, roof, body, 403)
    _ = refusal(farm, removed, body, 404)
    _ = refusal(TestFarm { ..farm, farmer: other.farmer }, roof, body, 404)
    _ = refusal(other, roof, body, 404)
  })
}

test "a bed isn't made smaller than the lot that's on it" {
  with_server(() => {
    (farm, tank, roof) = tank_and_roof()
    id = farm.lay(tank, roof, 100_000)
    expect refusal(farm, roof, `{"name":"Patio","capacity_grams":99999}`, 409).text_at("code")
      == "over_capacity"
    expect farm.resize(roof, 100_000).status() == 200

    expect farm.read(id, 30).int_at("grams") == 67_143
    expect farm.resize(roof, 67_142).text_at("code") == "over_capacity"
    expect farm.resize(roof, 67_143).status() == 200
  })
}

test "a tank isn't made smaller than its fruit, or than its beans once that's washed" {
  with_server(() => {
    (farm, tank, roof) = tank_and_roof()
    id = farm.pick(tank, 250_000).int_at("id")
    expect farm.resize(tank, 249_999).text_at("code") == "over_capacity"
    expect farm.resize(tank, 250_000).status() == 200

    _ = farm.wash(id, 100_000)
    expect farm.resize(tank, 99_999).text_at("code") == "over_capacity"
    expect farm.resize(tank, 100_000).status() == 200

    _ = farm.move(id, roof)
    expect farm.resize(tank, 1).status() == 200
  })
}

test "a bed that rain has overfilled can be renamed or made larger, but not smaller" {
  with_server(() => {
    (farm, tank, roof) = tank_and_roof()
    expect farm.read(farm.lay(tank, roof, 120_000), 60).int_at("grams") == 141_000
    for body in [
      `{}`,
      `{"name":"Patio"}`,
      `{"capacity_grams":120000}`,
      `{"capacity_grams":130000}`,
    ] {
      expect farm.change_place(roof, body).status() == 200
    }

    expect farm.resize(roof, 129_999).text_at("code") == "over_capacity"
  })
}

// Returns the reply to a change that has to get this status, and to leave every place as it was.
fn refusal(farm: TestFarm, id: Int, body: Str, status: Int) -> Reply {
  before = test_db.rows("select * from place order by id")
  reply = farm.change_place(id, body)
  expect reply.status() == status
  expect test_db.rows("select * from place order by id") == before
  reply
}

// ## What a new size changes

test "today's limit follows a bed's new size, and a tank's" {
  with_server(() => {
    (farm, tank, roof) = tank_and_roof()
    expect farm.get("plan").int_at("days.0.limit_grams") == 266_666
    _ = farm.resize(roof, 180_000)
    expect farm.get("plan").int_at("days.0.limit_grams") == 400_000
    _ = farm.resize(tank, 300_000)
    expect farm.get("plan").int_at("days.0.limit_grams") == 300_000
  })
}

test "a larger bed leaves its lot as it was, and takes more at its next stay" {
  with_server(() => {
    (farm, tank, roof) = tank_and_roof()
    id = farm.lay(tank, roof, 100_000)
    (lot, history) = (farm.lot(id), farm.get("lots/{id}/history"))
    expect history.int_at("items.size") == 3
    expect farm.get("plan").int_at("beds.0.stays.0.grams") == 120_000

    expect farm.resize(roof, 200_000).status() == 200
    expect farm.lot(id).body == lot.body and farm.get("lots/{id}/history").body == history.body
    forecast = farm.get("forecast")
    expect forecast.int_at("dry_grams") == 52_808
    expect forecast.text_at("lots.0.dry_on") == "2027-03-11"

    plan = farm.get("plan")
    expect plan.int_at("beds.0.capacity_grams") == 200_000
    expect plan.text_at("beds.0.clear_on") == "2027-03-12"
    expect plan.int_at("beds.0.stays.0.grams") == 200_000
  })
}

test "a larger tank takes the fruit that it refused" {
  with_server(() => {
    (farm, tank, _) = tank_and_roof()
    _ = farm.pick(tank, 400_000)
    expect farm.pick(tank, 200_000).text_at("code") == "over_capacity"
    _ = farm.resize(tank, 600_000)
    expect farm.pick(tank, 200_000).int_at("grams") == 600_000
  })
}

test "a move and a split go by the bed's new size" {
  with_server(() => {
    (farm, tank, roof) = tank_and_roof()
    patio = farm.add_named_place("bed", "Patio", 120_000)
    id = farm.pick(tank, 500_000).int_at("id")
    _ = farm.wash(id, 200_000)

    _ = farm.resize(patio, 49_999)
    expect farm.split(id, 50_000, patio).text_at("code") == "over_capacity"
    _ = farm.resize(patio, 50_000)
    expect farm.split(id, 50_000, patio).status() == 201

    expect farm.move(id, roof).text_at("code") == "over_capacity"
    _ = farm.resize(roof, 150_000)
    expect farm.move(id, roof).status() == 200
  })
}

test "two lots are suggested and merged once a bed is large enough for both" {
  with_server(() => {
    (farm, tank, roof) = tank_and_roof()
    patio = farm.add_named_place("bed", "Patio", 120_000)
    (on_roof, on_patio) = (farm.lay(tank, roof, 100_000), farm.lay(tank, patio, 100_000))
    expect farm.get("suggestions").json_at("items") == "[]"

    _ = farm.resize(patio, 200_000)
    suggestions = farm.get("suggestions")
    expect suggestions.int_at("items.size") == 1
    expect suggestions.int_at("items.0.lot_id") == on_roof
    expect suggestions.int_at("items.0.into_lot_id") == on_patio
    expect farm.merge(on_roof, on_patio).int_at("grams") == 200_000
  })
}

test "picked coffee waits longer for a smaller bed, and the forecast's date follows" {
  with_server(() => {
    (farm, tank, roof) = tank_and_roof()
    _ = farm.pick(tank, 200_000)
    at_first = farm.get("forecast")
    expect at_first.text_at("lots.0.dry_on") == "2027-03-12"

    expect farm.resize(roof, 60_000).status() == 200
    expect farm.get("forecast").text_at("lots.0.dry_on") == "2027-03-23"
    plan = farm.get("plan")
    expect plan.int_at("short_of_beds.0.grams") == 30_000 and plan.int_at("days.0.limit_grams") == 0

    _ = farm.resize(roof, 120_000)
    expect farm.get("forecast").body == at_first.body
  })
}

test "the crew's limit goes to the tank that's now largest, and the steady amount follows beds" {
  with_server(() => {
    farm = add_farm("loma")
    (tanks, beds) = farm.add_twelve_beds()
    _ = farm.set_crew(`{"grams_per_day":333000}`)
    expect_limit_is_all_for(farm, tanks[0])
    _ = farm.resize(tanks[1], 1_600_000)
    expect_limit_is_all_for(farm, tanks[1])
    _ = farm.resize(tanks[0], 1_600_000)
    expect_limit_is_all_for(farm, tanks[0])
    expect farm.places().int_at("items.0.id") == tanks[0]

    expect farm.get("crew/steady").int_at("grams_per_day") == 333_000
    for bed in beds { _ = farm.resize(bed, 90_000) }
    expect farm.get("crew/steady").int_at("grams_per_day") == 200_000
  })
}

test "limits are listed, and cut for the crew, by the new sizes of tanks that hold fruit" {
  with_server(() => {
    farm = add_farm("loma")
    (tanks, _) = farm.add_twelve_beds()
    for tank in tanks { _ = farm.pick(tank, 1_000) }
    _ = farm.resize(tanks[1], 1_600_000)
    expect farm.get("plan").json_at("days.0.tanks")
      == `[{"tank_id":2,"grams":1599000},{"tank_id":1,"grams":1499000}]`
    _ = farm.set_crew(`{"grams_per_day":335000}`)
    expect_limit_is_all_for(farm, tanks[1])
  })
}

fn expect_limit_is_all_for(farm: TestFarm, tank: Int) {
  limit = json.object().put("tank_id", tank).put("grams", 333_000).finish()
  expect farm.get("plan").json_at("days.0.tanks") == "[{limit}]"
}

test "a split's reading is still mended once its beds have been changed" {
  with_server(() => {
    (farm, tank, roof) = tank_and_roof()
    patio = farm.add_named_place("bed", "Patio", 120_000)
    rest = farm.lay(tank, roof, 100_000)
    part = farm.split(rest, 50_000, patio, 35).int_at("part.id")
    expect farm.change_place(patio, `{"name":"Yard","capacity_grams":50000}`).status() == 200
    expect farm.resize(roof, 30_000).status() == 200

    expect farm.mend(part, 53).int_at("grams") == 50_000
    expect farm.lot(rest).int_at("grams") == 50_000 and farm.lot(rest).int_at("place_id") == roof
  })
}

// ## Changes among other work

type Arrival = pick | move | split | merge

test "when a place is made smaller just as coffee goes into it, only one of them is accepted" {
  (arrival, farmers_turn) = (each(Arrival.all), each(0, 1))
  with_server(() => {
    (farm, tank, roof) = tank_and_roof()
    id = farm.lay(tank, roof, 100_000)
    place = if arrival == :pick { tank } else { farm.add_place("bed", 120_000) }
    into = if arrival == :merge { farm.lay(tank, place, 10_000) } else { id }
    replies = tasks.map_index(2, turn => {
      if turn == farmers_turn { return farm.resize(place, 50_000) }
      match arrival {
        :pick => farm.pick(place, 60_000)
        :move => farm.move(id, place)
        :split => farm.split(id, 60_000, place)
        :merge => farm.merge(id, into)
      }
    })

    refused = replies.filter(reply => reply.status() >= 300)
    expect refused.map(reply => reply.text_at("code")) == ["over_capacity"]
    expect excess_grams() == 0
  })
}

test "changes that are sent at once lose no value, and give no name twice" {
  with_server(() => {
    (farm, tank, roof) = tank_and_roof()
    changes = [
      (roof, `{"name":"Patio"}`),
      (tank, `{"name":"Patio"}`),
      (roof, `{"capacity_grams":150000}`),
    ]
    replies = tasks.map_index(3, i => farm.change_place(changes[i].0, changes[i].1))
    expect replies[2].status() == 200
    is_roof_first = replies[0].status() == 200
    expect replies[if is_roof_first { 1 } else { 0 }].text_at("code") == "name_taken"

    listed = farm.places()
    expect listed.text_at("items.0.name") == if is_roof_first { "Tank" } else { "Patio" }
    expect listed.text_at("items.1.name") == if is_roof_first { "Patio" } else { "Roof" }
    expect listed.int_at("items.1.capacity_grams") == 150_000
  })
}

type NewSize = Int where 1 <= it <= 300_000
type Step = change(u8, NewSize) | read(u8, Moisture) | split(u8) | merge(u8, u8)

test "no change to a place touches a lot or its history, or leaves more that doesn't fit" (
  steps: [Step; 12],
) {
  set_time_limit(10m)
  with_server(() => {
    (farm, tank, roof) = tank_and_roof()
    (patio, spare) = (farm.add_place("bed", 200_000), farm.add_place("bed", 120_000))
    all_places = [tank, roof, patio, spare]
    lots = [
      farm.lay(tank, roof, 120_000),
      farm.lay(tank, patio, 60_000),
      farm.pick(tank, 150_000).int_at("id"),
    ]

    for number, step in steps {
      match step {
        :change(chosen, grams) => {
          (records, excess) = (lots_and_histories(), excess_grams())
          body = json.object().put("name", "{number}").put("capacity_grams", grams).finish()
          reply = farm.change_place(all_places[Int(chosen) % 4], body)
          expect reply.status() == 200 or reply.text_at("code") == "over_capacity"
          expect lots_and_histories() == records and excess_grams() <= excess
        }
        :read(chosen, moisture) => _ = farm.read(lots[Int(chosen) % 3], moisture)
        :split(chosen) => _ = farm.split(lots[Int(chosen) % 3], 30_000, spare)
        :merge(chosen, into) => _ = farm.merge(lots[Int(chosen) % 3], lots[Int(into) % 3])
      }
    }
  })
}

// How much more is in the places than they hold.
fn excess_grams() -> Int {
  rows = test_db.rows("""
    select grams - capacity_grams from lot join place on place.id = lot.place_id
    where grams > capacity_grams
    """)
  rows.sum(row => row[0]?.to_int() else panic("both columns are numbers"))
}

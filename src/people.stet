// The routes for a farm's people, who each sign in with a token.
import error
import json { Json }
import sql { Row }
import server/auth
import server/db { Page, Tx }
import server/http { Staff }
import server/owned
import server/row
import server/verbs { Verbs }
import ./access { Farmer, Role }
import ./units { Name }

pub fn add_routes(edit router: http.Router<Text>) {
  // A token is never stored, so a retry can't be sent the same one.
  router.change("POST /farms/:farm/farmers", add_farmer, key: :ignored)
  router.change("POST /farms/:farm/people", add_person, key: :ignored)
  router.query("GET /farms/:farm/people", list_people)
  router.change("DELETE /farms/:farm/people/:id", remove_person)
}

data Person is Json, Row { id: Int, name: Text, role: Role }
data NewFarmer is Json { name: Name }

// This is how a farm gets its first farmer, or a new one if every farmer's token is lost.
fn add_farmer(operator: Staff<Text>, edit tx: Tx, farm: Int, new: NewFarmer) -> http.Response {
  _ = error.found(
    tx.one<Int>("select id from {access.farms_for_operator(operator)} where id = {farm}")
  )
  token = auth.new_token()
  person = row.required(tx.execute_one<Person>("""
    insert into {access.people_for_operator(operator)} (farm_id, name, role, token_hash)
    values ({farm}, {new.name}, {Role.farmer}, {token.hash}) returning id, name, role
    """))
  http.json(201, json.encode(person)).with_token("token", token)
}

data NewPerson is Json { name: Name, role: Role }

fn add_person(farmer: Farmer, edit tx: Tx, new: NewPerson) -> http.Response {
  token = auth.new_token()
  person = row.required(tx.execute_one<Person>("""
    insert into {access.people(farmer)} (name, role, token_hash)
    values ({new.name}, {new.role}, {token.hash}) returning id, name, role
    """))
  http.json(201, json.encode(person)).with_token("token", token)
}

fn list_people(farmer: Farmer, edit tx: Tx, paging: owned.Wanted<100>) -> Page<Person> {
  tx.page<Person>(access.people(farmer), "id", paging.page())
}

fn remove_person(farmer: Farmer, edit tx: Tx, id: Int) {
  if farmer.id == "{id}" {
    fail error.conflict("A farmer can't remove themselves.", code: "own_account")
  }

  tx.must_change("delete from {access.people(farmer)} where id = {id}")
}

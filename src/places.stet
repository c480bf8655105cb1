// The routes for a farm's tanks and drying beds.
import error
import json { Json }
import sql { Row }
import server/db { Tx }
import server/http { Created }
import server/row
import server/row_ids { Id }
import server/verbs { Verbs }
import ./access { Farmer, Member, Places }
import ./units { Grams, Name }
import ./ledger

pub fn add_routes(edit router: http.Router<Text>) {
  router.change("POST /farms/:farm/places", add_place)
  router.query("GET /farms/:farm/places", list_places)
  router.change("PATCH /farms/:farm/places/:id", change_place)
  router.change("DELETE /farms/:farm/places/:id", remove_place)
}

// A plan looks at all of a farm's places at once, so their number is limited.
pub table Kind | most_per_farm: Int {
  tank         | 50
  bed          | 500
}

pub Kind is Json
pub Kind is Row

// A tank's capacity is in grams of fruit, and a bed's in grams of beans.
pub data Place is Json, Row { id: Id<Places>, kind: Kind, name: Text, capacity_grams: Grams }

data NewPlace is Json { kind: Kind, name: Name, capacity_grams: Grams }

fn add_place(farmer: Farmer, edit tx: Tx, new: NewPlace) -> Created<Place> {
  places = access.places_to_change(farmer)
  count = row.required(tx.one<Int>("select count(*) from {places} where kind = {new.kind}"))
  if count >= new.kind.most_per_farm {
    fail error.conflict(
      "A farm can have {new.kind.most_per_farm} of these.",
      code: "too_many_places",
    )
  }

  place = tx.execute_one<Place>("""
    insert into {places} (kind, name, capacity_grams)
    values ({new.kind}, {new.name}, {new.capacity_grams})
    on conflict (farm_id, name) do nothing returning *
    """)
    else fail name_taken()
  Created(place)
}

fn name_taken() -> error.Error {
  error.conflict("Another tank or bed has that name.", code: "name_taken")
}

pub fn find(member: Member, edit tx: Tx, id: Int) -> Place {
  tx.find<Place>(access.places(member), id)
    else fail error.new(404, "The farm has no such tank or bed.")
}

// Finds a place that no lot is in.
pub fn find_empty(member: Member, edit tx: Tx, id: Int) -> Place {
  if ledger.find_in_place(member, edit tx, id) is some(present) {
    fail error.conflict("Lot {present.id.value} is there.", code: "place_in_use")
  }

  find(member, edit tx, id)
}

pub fn all(member: Member, edit tx: Tx) -> List<Place> {
  tx.all<Place>("select * from {access.places(member)} order by id")
}

data PlaceList is Json { items: List<Place> }

fn list_places(member: Member, edit tx: Tx) -> PlaceList {
  PlaceList { items: all(member, edit tx) }
}

// All that a farmer may change about a place.
data Details is Json { name: Name, capacity_grams: Grams }

fn change_place(farmer: Farmer, edit tx: Tx, id: Id<Places>, patch: http.Patch<Details>) -> Place {
  claim access.events never called  // so no lot's history can change

  places = access.places_to_change(farmer)
  place = find(farmer.member, edit tx, id.value)

  // allow(slow-guard): a saved name was a Name, so it has at most 100 characters.
  wanted = patch.applied_to(Details { name: place.name, capacity_grams: place.capacity_grams })
  if tx.one<Int>("select id from {places} where name = {wanted.name} and id <> {id}") is not none {
    fail name_taken()
  }

  present = ledger.find_in_place(farmer.member, edit tx, id.value)
  changed = place.changed_to(wanted, present?.lot.grams else 0)
  tx.save(places, place, changed)
  changed
}

// `lot_grams` is the weight of what's in the place. After rain or a mend, that may be more than it
// holds already, so only a smaller size is ever refused.
fn Place.changed_to(self, wanted: Details, lot_grams: Int) -> Place {
  claim succeeds == (wanted.capacity_grams >= lot_grams or wanted.capacity_grams >= @capacity_grams)
  claim if succeeds { result.id == @id and result.kind == @kind }
  claim if succeeds {
    result.name == wanted.name and result.capacity_grams == wanted.capacity_grams
  }

  // A lot that fitted still does, and one that didn't is no further over.
  claim if succeeds {
    lot_grams - result.capacity_grams <= max(lot_grams - @capacity_grams, 0)
  }

  if wanted.capacity_grams < min(@capacity_grams, lot_grams) {
    fail error.conflict(
      "It can't be made smaller than the {lot_grams} g that's in it.",
      code: "over_capacity",
    )
  }

  Place { ..self, name: wanted.name, capacity_grams: wanted.capacity_grams }
}

fn remove_place(farmer: Farmer, edit tx: Tx, id: Id<Places>) {
  _ = find_empty(farmer.member, edit tx, id.value)
  tx.must_change("delete from {access.places_to_change(farmer)} where id = {id}")
}

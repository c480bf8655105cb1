// Stores lots. Each write of a lot adds a line to its history, in the same transaction.
import error
import json { Json }
import sql { Row }
import server/db { Tx }
import server/row
import server/row_ids { Id }
import ./access { Lots, Member }
import ./lot { Lot }
import ./reading { Reading }
import ./units { Moisture }

pub data Stored is Row { id: Id<Lots>, lot: Lot }

pub type Action = picked | washed | moved | read | split | merged | dried | discarded
pub Action is Json
pub Action is Row

pub data Event is Json, Row {
  at: Moment,
  recorded_by: Text,
  action: Action,
  grams_before: Int,
  grams: Int,
  moisture: Moisture?,
  place_id: Int?,
  other_lot_id: Id<Lots>?,
}

pub fn find(member: Member, edit tx: Tx, id: Id<Lots>) -> Stored {
  error.found(tx.find<Stored>(access.lots(member), id))
}

pub fn find_in_place(member: Member, edit tx: Tx, place_id: Int) -> Stored? {
  tx.one<Stored>("select * from {access.lots(member)} where place_id = {place_id}")
}

// The lots that are in a tank or on a bed.
pub fn in_progress(member: Member, edit tx: Tx) -> List<Stored> {
  tx.all<Stored>("select * from {access.lots(member)} where place_id is not null order by id")
}

// `other` is the other lot of a split or a merge. If the lot is a reading's outcome, `from` is that
// reading, which is kept with the line.
pub fn add(
  member: Member,
  edit tx: Tx,
  action: Action,
  new: Lot,
  other: Id<Lots>? = none,
  from: Reading? = none,
) -> Stored {
  tx.insert(access.lots(member), new)
  place_id = new.place_id else panic("a new lot is in a tank or on a bed")
  stored = row.required(find_in_place(member, edit tx, place_id))
  add_event(member, edit tx, action, 0, stored, other, from)
  stored
}

pub fn update(
  member: Member,
  edit tx: Tx,
  action: Action,
  before: Stored,
  changed: Lot,
  other: Id<Lots>? = none,
  from: Reading? = none,
) -> Stored {
  after = Stored { id: before.id, lot: changed }
  tx.save(access.lots(member), before, after)
  add_event(member, edit tx, action, before.lot.grams, after, other, from)
  after
}

data NewEvent is Row { lot_id: Id<Lots>, event: Event, reading: json.AsText<Reading>? }

fn add_event(
  member: Member,
  edit tx: Tx,
  action: Action,
  grams_before: Int,
  after: Stored,
  other: Id<Lots>?,
  from: Reading?,
) {
  event = Event {
    at: Clock.now(),
    recorded_by: member.name,
    action,
    grams_before,
    grams: after.lot.grams,
    moisture: after.lot.moisture,
    place_id: after.lot.place_id,
    other_lot_id: other,
  }

  kept = from.map(taken => json.AsText(taken))
  tx.insert(access.events(member), NewEvent { lot_id: after.id, event, reading: kept })
}

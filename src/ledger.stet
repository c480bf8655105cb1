// Stores lots. Each write of a lot adds a line to its history, in the same transaction.
import error
import json { Json }
import sql { Row }
import server/db { Tx }
import server/row
import server/row_ids { Id }
import ./access { Lots, Member }
import ./lot { Lot }
import ./units { Moisture }

pub data Stored is Row { id: Id<Lots>, lot: Lot }

pub type Action = picked | washed | moved | read | dried | discarded
pub Action is Json
pub Action is Row

pub data Event is Json, Row {
  at: Moment,
  recorded_by: Text,
  action: Action,
  grams_before: Int,
  grams: Int,
  moisture: Moisture?,
  place_id: Int?,
}

pub fn find(member: Member, edit tx: Tx, id: Id<Lots>) -> Stored {
  error.found(tx.find<Stored>(access.lots(member), id))
}

pub fn find_in_place(member: Member, edit tx: Tx, place_id: Int) -> Stored? {
  tx.one<Stored>("select * from {access.lots(member)} where place_id = {place_id}")
}

pub fn add(member: Member, edit tx: Tx, action: Action, new: Lot) -> Stored {
  stored = row.required(tx.execute_one<Stored>("""
    insert into {access.lots(member)} (variety, picked_on, stage, place_id, grams)
    values ({new.variety}, {new.picked_on}, {new.stage}, {new.place_id}, {new.grams})
    returning *
    """))
  add_event(member, edit tx, action, 0, stored)
  stored
}

pub fn update(member: Member, edit tx: Tx, action: Action, before: Stored, changed: Lot) -> Stored {
  after = Stored { id: before.id, lot: changed }
  tx.save(access.lots(member), before, after)
  add_event(member, edit tx, action, before.lot.grams, after)
  after
}

data NewEvent is Row { lot_id: Id<Lots>, event: Event }

fn add_event(member: Member, edit tx: Tx, action: Action, grams_before: Int, after: Stored) {
  event = Event {
    at: Clock.now(),
    recorded_by: member.name,
    action,
    grams_before,
    grams: after.lot.grams,
    moisture: after.lot.moisture,
    place_id: after.lot.place_id,
  }

  tx.insert(access.events(member), NewEvent { lot_id: after.id, event })
}

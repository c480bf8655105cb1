// Stores lots. Each write of a lot adds a line to its history, in the same transaction.
import error
import json { Json }
import sql { Row }
import time { Date }
import server/db { Tx }
import server/row
import server/row_ids { Id }
import ./access { Lots, Member }
import ./beans { Weight }
import ./farms
import ./lot { Lot }
import ./reading { Reading }
import ./units { Moisture }

pub data Stored is Row { id: Id<Lots>, lot: Lot }

pub type Action = picked | washed | moved | read | split | merged | dried | discarded | mended
pub Action is Json
pub Action is Row

pub data Event is Json, Row {
  at: Moment,
  recorded_by: Text,
  action: Action,
  grams_before: Int,
  grams: Int,
  moisture: Moisture?,
  place_id: Int?,
  other_lot_id: Id<Lots>?,
}

pub fn find(member: Member, edit tx: Tx, id: Id<Lots>) -> Stored {
  error.found(tx.find<Stored>(access.lots(member), id))
}

pub fn find_in_place(member: Member, edit tx: Tx, place_id: Int) -> Stored? {
  tx.one<Stored>("select * from {access.lots(member)} where place_id = {place_id}")
}

// The lots that are in a tank or on a bed.
pub fn in_progress(member: Member, edit tx: Tx) -> List<Stored> {
  tx.all<Stored>("select * from {access.lots(member)} where place_id is not null order by id")
}

// The fruit that was recorded on this date, wherever it now is, unless the lot that it was picked
// into has been discarded. A lot's own weight and picking day change, so this goes by its history.
pub fn picked_grams(member: Member, edit tx: Tx, date: Date) -> Weight {
  start = farms.start_of(date)
  row.required(tx.one<Weight>("""
    select coalesce(sum(event.grams - event.grams_before), 0)::bigint
    from {access.events(member)} join {access.lots(member)} on lot.id = event.lot_id
    where event.action = 'picked' and event.at >= {start} and event.at < {start + 24h}
      and lot.stage <> 'discarded'
    """))
}

// The ids of the places that a dry weighing or a discard has cleared on this date, latest first.
// Those lines have no place, so it comes from the line before, which is found as in find_lines.sql.
pub fn cleared_places(member: Member, edit tx: Tx, date: Date) -> List<Int> {
  (events, start) = (access.events(member), farms.start_of(date))
  tx.all<Int>("""
    select earlier.place_id
    from (
      select id, lot_id from {events}
      where action in ('dried', 'discarded') and at >= {start} and at < {start + 24h}) line,
      lateral (
        select place_id from {events}
        where event.lot_id between line.lot_id and line.lot_id and event.id < line.id
        order by event.lot_id desc, event.id desc limit 1) earlier
    where earlier.place_id is not null
    group by earlier.place_id order by max(line.id) desc
    """)
}

// `other` is the other lot of a split or a merge. If the lot is a reading's outcome, `from` is that
// reading, which is kept with the line.
pub fn add(
  member: Member,
  edit tx: Tx,
  action: Action,
  new: Lot,
  other: Id<Lots>? = none,
  from: Reading? = none,
) -> Stored {
  tx.insert(access.lots(member), new)
  place_id = new.place_id else panic("a new lot is in a tank or on a bed")
  stored = row.required(find_in_place(member, edit tx, place_id))
  add_event(member, edit tx, action, 0, stored, other, from)
  stored
}

pub fn update(
  member: Member,
  edit tx: Tx,
  action: Action,
  before: Stored,
  changed: Lot,
  other: Id<Lots>? = none,
  from: Reading? = none,
) -> Stored {
  after = Stored { id: before.id, lot: changed }
  tx.save(access.lots(member), before, after)
  add_event(member, edit tx, action, before.lot.grams, after, other, from)
  after
}

// The line of a lot's history that has its latest reading.
pub data Mendable is Row { id: Int, other_lot_id: Id<Lots>?, reading: json.AsText<Reading> }

// This is none if the lot has had anything since but moves and mends, or if the line is from before
// readings were kept.
pub fn find_mendable(member: Member, edit tx: Tx, id: Id<Lots>) -> Mendable? {
  tx.one<Mendable>("""
    select * from (
      select id, other_lot_id, reading from {access.events(member)}
      where lot_id = {id} and action not in ('moved', 'mended')
      order by id desc limit 1) latest
    where reading is not null
    """)
}

// The history still shows the line as it was entered. The figures that the farm should learn from
// in its place are saved beside those.
pub fn mend(
  member: Member,
  edit tx: Tx,
  before: Stored,
  line: Mendable,
  moisture: Moisture,
) -> Stored {
  taken = line.reading.value
  mended = taken.mend(before.lot, moisture)
  tx.must_change("""
    update {access.events(member)}
    set mended_moisture = {moisture}, mended_expected_grams = {taken.expected_grams(moisture)}
    where id = {line.id}
    """)
  update(member, edit tx, :mended, before, mended, other: line.other_lot_id)
}

data NewEvent is Row { lot_id: Id<Lots>, event: Event, reading: json.AsText<Reading>? }

fn add_event(
  member: Member,
  edit tx: Tx,
  action: Action,
  grams_before: Int,
  after: Stored,
  other: Id<Lots>?,
  from: Reading?,
) {
  event = Event {
    at: Clock.now(),
    recorded_by: member.name,
    action,
    grams_before,
    grams: after.lot.grams,
    moisture: after.lot.moisture,
    place_id: after.lot.place_id,
    other_lot_id: other,
  }

  kept = from.map(taken => json.AsText(taken))
  tx.insert(access.events(member), NewEvent { lot_id: after.id, event, reading: kept })
}

// The routes that record what's done to lots, and show them.
import error
import json { Json }
import sql
import time { Date }
import server/db { Page, Tx }
import server/http { Created }
import server/owned
import server/row_ids { Id }
import server/verbs { Verbs }
import ./access { Farmer, Lots, Member }
import ./ledger { Event, Stored }
import ./lot { Stage }
import ./places
import ./reading { Occasion, Reading }
import ./units { Grams, Moisture, Name }
import ./farms

pub fn add_routes(edit router: http.Router<Text>) {
  router.change("POST /farms/:farm/pickings", pick)
  router.query("GET /farms/:farm/lots", list_lots)
  router.query("GET /farms/:farm/lots/:id", show_lot)
  router.query("GET /farms/:farm/lots/:id/history", list_history)
  router.change("POST /farms/:farm/lots/:id/wash", wash)
  router.change("POST /farms/:farm/lots/:id/move", move)
  router.change("POST /farms/:farm/lots/:id/readings", add_reading)
  router.change("POST /farms/:farm/lots/:id/split", split)
  router.change("POST /farms/:farm/lots/:id/merge", merge)
  router.change("POST /farms/:farm/lots/:id/dry", weigh_dry)
  router.change("POST /farms/:farm/lots/:id/discard", discard)
}

data LotView is Json {
  id: Id<Lots>,
  variety: Text,
  picked_on: Date,
  stage: Stage,
  place_id: Int?,
  grams: Int,
  moisture: Moisture?,
  read_on: Date?,
  // From washing on, washed_grams is grams + water_lost_grams + missing_grams.
  washed_grams: Int?,
  water_lost_grams: Int?,
  missing_grams: Int?,
}

fn view(stored: Stored) -> LotView {
  shown = stored.lot
  is_washed = shown.moisture is not none
  LotView {
    id: stored.id,
    variety: shown.variety,
    picked_on: shown.picked_on,
    stage: shown.stage,
    place_id: shown.place_id,
    grams: shown.grams,
    moisture: shown.moisture,
    read_on: shown.read_on,
    washed_grams: if is_washed { shown.washed_grams } else { none },
    water_lost_grams: if is_washed { shown.water_lost_grams() } else { none },
    missing_grams: if is_washed { shown.missing_grams } else { none },
  }
}

type Paging = owned.Wanted<200>
data Filter is http.Query { stage: Stage? = none }

fn list_lots(member: Member, edit tx: Tx, filter: Filter, paging: Paging) -> Page<LotView> {
  var rows = access.lots(member).read_only()
  if filter.stage is some(stage) { rows = rows.where("stage = {stage}") }
  page = tx.page<Stored>(rows, "id desc", paging.page())
  Page { items: page.items.map(view), next: page.next }
}

fn show_lot(member: Member, edit tx: Tx, id: Id<Lots>) -> LotView {
  view(ledger.find(member, edit tx, id))
}

data NumberedEvent is sql.Row { id: Int, event: Event }

fn list_history(member: Member, edit tx: Tx, id: Id<Lots>, paging: Paging) -> Page<Event> {
  _ = ledger.find(member, edit tx, id)
  events = access.events(member).read_only().where("lot_id = {id}")
  page = tx.page<NumberedEvent>(events, "id", paging.page())
  Page { items: page.items.map(numbered => numbered.event), next: page.next }
}

data Picking is Json { variety: Name, grams: Grams, tank_id: Int }

fn pick(member: Member, edit tx: Tx, picking: Picking) -> Created<LotView> {
  tank = places.find(member, edit tx, picking.tank_id)
  present = ledger.find_in_place(member, edit tx, picking.tank_id)
  filled = lot.pick(present?.lot, picking.variety, picking.grams, tank, farms.today())
  Created(view(match present {
    some(before) => ledger.update(member, edit tx, :picked, before, filled)
    none => ledger.add(member, edit tx, :picked, filled)
  }))
}

fn new_reading(member: Member, edit tx: Tx, before: Stored, occasion: Occasion) -> Reading {
  meter_error = farms.settings(member, edit tx).meter_error
  Reading { before: before.lot, occasion, meter_error, day: farms.today() }
}

data SentWeighing is Json { grams: Grams, moisture: Moisture }

fn wash(member: Member, edit tx: Tx, id: Id<Lots>, weighing: SentWeighing) -> LotView {
  before = ledger.find(member, edit tx, id)
  taken = new_reading(member, edit tx, before, :wash(weighing.grams))
  view(
    ledger.update(member, edit tx, :washed, before, taken.outcome(weighing.moisture), from: taken)
  )
}

data Move is Json { bed_id: Int }

fn move(member: Member, edit tx: Tx, id: Id<Lots>, to: Move) -> LotView {
  before = ledger.find(member, edit tx, id)
  bed = places.find_empty(member, edit tx, to.bed_id)
  view(ledger.update(member, edit tx, :moved, before, before.lot.move_to(bed, farms.today())))
}

data SentReading is Json { moisture: Moisture, mends: Bool = false }

fn add_reading(member: Member, edit tx: Tx, id: Id<Lots>, sent: SentReading) -> LotView {
  before = ledger.find(member, edit tx, id)
  if sent.mends { return view(mend(member, edit tx, before, sent.moisture)) }
  taken = new_reading(member, edit tx, before, :alone)
  view(ledger.update(member, edit tx, :read, before, taken.outcome(sent.moisture), from: taken))
}

// Replaces the lot's latest reading. A split's is replaced for both of its lots.
fn mend(member: Member, edit tx: Tx, before: Stored, moisture: Moisture) -> Stored {
  before.lot.check_stage([:washed, :drying, :dry])
  line = ledger.find_mendable(member, edit tx, before.id) else fail error.conflict(
    "The lot has been in a merge since its latest reading, or that reading is too old to mend.",
    code: "too_late",
  )

  if line.other_lot_id is some(other_id) {
    if ledger.find_mendable(member, edit tx, other_id) is some(other_line)
        and other_line.other_lot_id == some(before.id) {
      _ = ledger.mend(member, edit tx, ledger.find(member, edit tx, other_id), other_line, moisture)
    } else {
      fail error.conflict(
        "Lot {other_id.value} shares that reading, and has had more than a move since.",
        code: "too_late",
      )
    }
  }

  ledger.mend(member, edit tx, before, line, moisture)
}

// In the history, a split or a dry weighing comes after a line for its reading.
fn read_first(member: Member, edit tx: Tx, before: Stored, moisture: Moisture) -> Stored {
  ledger.update(member, edit tx, :read, before, before.lot.with_reading(moisture, farms.today()))
}

data Split is Json { grams: Grams, moisture: Moisture, bed_id: Int }
data Parts is Json { part: LotView, rest: LotView }

fn split(member: Member, edit tx: Tx, id: Id<Lots>, wanted: Split) -> Created<Parts> {
  before = ledger.find(member, edit tx, id)
  whole = read_first(member, edit tx, before, wanted.moisture)
  bed = places.find_empty(member, edit tx, wanted.bed_id)
  meter_error = farms.settings(member, edit tx).meter_error
  (of_part, of_rest) = reading.of_split(before.lot, wanted.grams, bed, meter_error, farms.today())
  (part, rest) = (of_part.outcome(wanted.moisture), of_rest.outcome(wanted.moisture))
  added = ledger.add(member, edit tx, :split, part, other: id, from: of_part)
  left = ledger.update(member, edit tx, :split, whole, rest, other: added.id, from: of_rest)
  Created(Parts { part: view(added), rest: view(left) })
}

data Merge is Json { into_lot_id: Id<Lots> }

fn merge(member: Member, edit tx: Tx, id: Id<Lots>, wanted: Merge) -> LotView {
  source = ledger.find(member, edit tx, id)
  target = ledger.find(member, edit tx, wanted.into_lot_id)
  bed_id = target.lot.place_id else fail lot.Mismatch.wrong_stage.error()
  capacity_grams = places.find(member, edit tx, bed_id).capacity_grams
  tolerance = farms.settings(member, edit tx).moisture_tolerance
  (emptied, mixed) = source.lot.merge_into(target.lot, capacity_grams, tolerance, farms.today())
  _ = ledger.update(member, edit tx, :merged, source, emptied, other: target.id)
  view(ledger.update(member, edit tx, :merged, target, mixed, other: source.id))
}

fn weigh_dry(member: Member, edit tx: Tx, id: Id<Lots>, weighing: SentWeighing) -> LotView {
  before = ledger.find(member, edit tx, id)
  expected = read_first(member, edit tx, before, weighing.moisture)
  taken = new_reading(member, edit tx, before, :dry_weighing(weighing.grams))
  dry = taken.outcome(weighing.moisture)
  view(ledger.update(member, edit tx, :dried, expected, dry, from: taken))
}

data NoFields is Json {}

// A discard can't be undone, so one that may be asking for less than the whole lot is refused.
fn discard(
  farmer: Farmer,
  edit tx: Tx,
  id: Id<Lots>,
  request: http.Request,
  body: http.Body,
  fields: http.Later<NoFields>,
) -> LotView {
  if not body.bytes.is_empty() { _ = fields.read() }
  if request.target().cut('?').1 is some(query) and not query.is_empty() {
    fail error.bad_request("A discard takes no fields.")
  }

  before = ledger.find(farmer.member, edit tx, id)
  view(ledger.update(farmer.member, edit tx, :discarded, before, before.lot.discard()))
}

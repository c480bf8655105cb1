// The routes that record what's done to lots, and show them.
import json { Json }
import sql
import time { Date }
import server/db { Page, Tx }
import server/http { Created }
import server/owned
import server/row_ids { Id }
import server/verbs { Verbs }
import ./access { Farmer, Lots, Member }
import ./ledger { Event, Stored }
import ./lot { Stage }
import ./places
import ./units { Grams, Name }
import ./farms

pub fn add_routes(edit router: http.Router<Text>) {
  router.change("POST /farms/:farm/pickings", pick)
  router.query("GET /farms/:farm/lots", list_lots)
  router.query("GET /farms/:farm/lots/:id", show_lot)
  router.query("GET /farms/:farm/lots/:id/history", list_history)
  router.change("POST /farms/:farm/lots/:id/discard", discard)
}

data LotView is Json {
  id: Id<Lots>,
  variety: Text,
  picked_on: Date,
  stage: Stage,
  place_id: Int?,
  grams: Int,
}

fn view(stored: Stored) -> LotView {
  shown = stored.lot
  LotView {
    id: stored.id,
    variety: shown.variety,
    picked_on: shown.picked_on,
    stage: shown.stage,
    place_id: shown.place_id,
    grams: shown.grams,
  }
}

type Paging = owned.Wanted<200>
data Filter is http.Query { stage: Stage? = none }

fn list_lots(member: Member, edit tx: Tx, filter: Filter, paging: Paging) -> Page<LotView> {
  var rows = access.lots(member).read_only()
  if filter.stage is some(stage) { rows = rows.where("stage = {stage}") }
  page = tx.page<Stored>(rows, "id desc", paging.page())
  Page { items: page.items.map(view), next: page.next }
}

fn show_lot(member: Member, edit tx: Tx, id: Id<Lots>) -> LotView {
  view(ledger.find(member, edit tx, id))
}

data NumberedEvent is sql.Row { id: Int, event: Event }

fn list_history(member: Member, edit tx: Tx, id: Id<Lots>, paging: Paging) -> Page<Event> {
  _ = ledger.find(member, edit tx, id)
  events = access.events(member).read_only().where("lot_id = {id}")
  page = tx.page<NumberedEvent>(events, "id", paging.page())
  Page { items: page.items.map(numbered => numbered.event), next: page.next }
}

data Picking is Json { variety: Name, grams: Grams, tank_id: Int }

fn pick(member: Member, edit tx: Tx, picking: Picking) -> Created<LotView> {
  tank = places.find(member, edit tx, picking.tank_id)
  present = ledger.find_in_place(member, edit tx, picking.tank_id)
  filled = lot.pick(present?.lot, picking.variety, picking.grams, tank, farms.today())
  Created(view(match present {
    some(before) => ledger.update(member, edit tx, :picked, before, filled)
    none => ledger.add(member, edit tx, :picked, filled)
  }))
}

fn discard(farmer: Farmer, edit tx: Tx, id: Id<Lots>) -> LotView {
  before = ledger.find(farmer.member, edit tx, id)
  view(ledger.update(farmer.member, edit tx, :discarded, before, before.lot.discard()))
}

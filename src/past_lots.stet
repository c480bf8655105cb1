// Chooses the past lots that a farm learns from. learning.stet works out what they show.
import sql { Row }
import server/db { Tx }
import server/row_ids { Id }
import ./access { Lots, Member }
import ./beans { Weight }
import ./farms
import ./learning { Drying, Learned, Outturn, Washing }
import ./units { Points }

// Only the latest lots count, so that the figures follow the season.
const lots_to_learn_from = 20

pub fn learn(member: Member, edit tx: Tx) -> Learned {
  settings = farms.settings(member, edit tx)
  washings = latest_washings(member, edit tx)
  outturns = latest_outturns(member, edit tx, settings.meter_error)
  dryings = latest_dryings(member, edit tx)
  learning.learn(washings, outturns, dryings, settings.target_moisture)
}

// Postgres won't fold a subquery that ends with this into the statement around it. So it looks up
// each lot's own lines, and doesn't search all of the farm's merges for each.
const lot_by_lot: Sql = "offset 0"

// Defines `blend` as the lots in `roots`, and each that was merged into one of them, however many
// merges ago. A statement first defines `roots`, and the farm's lines as `history`, which has to be
// `not materialized` to keep its indexes. A function that took those as Rows would be slower to
// build a statement from.
const blend: Sql = """
  blend (id) as (
    select id from roots
    union all
    select line.other_lot_id from blend, lateral (
      select action, grams, other_lot_id from history where lot_id = blend.id {lot_by_lot}) line
    where line.action = 'merged' and line.grams > 0)
  """

// A discarded lot takes with it each lot that was merged into it.
fn latest_washings(member: Member, edit tx: Tx) -> List<Washing> {
  tx.all<Washing>("""
    with recursive history as not materialized (select * from {access.events(member)}),
      roots as (select id from {access.lots(member)} where stage = 'discarded'), {blend}
    select event.grams_before as fruit_grams, event.grams,
      coalesce(event.mended_moisture, event.moisture) as moisture
    from history event
    where event.action = 'washed' and event.moisture is not null
      and event.lot_id not in (select id from blend)
    order by event.id desc limit {lots_to_learn_from}
    """)
}

// A lot counts towards drying time if it's within the bounds of a Drying.
fn latest_dryings(member: Member, edit tx: Tx) -> List<Drying> {
  tx.all<Drying>("""
    select read_on - laid_on as days, laid_moisture as start, moisture as "end"
    from {access.lots(member)}
    where stage = 'dry' and read_on > laid_on
      and laid_moisture >= {learning.least_start} and moisture <= {learning.most_end}
    order by read_on desc, id desc limit {lots_to_learn_from}
    """)
}

// ## How much reaches the scale

// A lot's outturn says too little unless its solids were well known, which a small remnant's
// aren't. It may have three times a whole lot's doubt, so that a lot which was split and merged
// again still counts.
const most_doubt_in_whole_lots = 3

// How far apart that lets a lot's least and most solids be, for each gram that was washed.
fn most_doubt_mg_per_gram(meter_error: Points) -> Int {
  most_doubt_in_whole_lots * 2 * max(meter_error.units, fine_enough_error.units)
}

// A farm that gets a better meter than this doesn't forget what it has learned.
const fine_enough_error: Points = 1

// Weights are in whole grams, which leaves a gram of doubt either way.
const rounding_doubt_mg = 2000

data DryLot is Row {
  id: Id<Lots>,
  line_id: Int,
  washed_grams: Int,
  outturn: Outturn,
  predates_most_solids: Bool,
  has_merged: Bool,
}

// Those of the latest dry lots whose solids were well known.
fn latest_outturns(member: Member, edit tx: Tx, meter_error: Points) -> List<Outturn> {
  (lots, events) = (access.lots(member), access.events(member))
  var outturns = List<Outturn>(), before_line = Int.max_value()
  loop {
    found = tx.all<DryLot>("""
      select lot.id, event.id as line_id, lot.washed_grams, event.grams,
        coalesce(event.mended_expected_grams, event.grams_before) as expected_grams,
        lot.most_solids_mg = 0 as predates_most_solids,
        exists (select 1 from {events} where lot_id = lot.id and action = 'merged' {lot_by_lot})
          as has_merged
      from {events} join {lots} on lot.id = event.lot_id
      where event.action = 'dried' and lot.stage = 'dry' and event.id < {before_line}
        and lot.most_solids_mg - lot.sure_solids_mg + {rounding_doubt_mg}
          <= lot.washed_grams * {most_doubt_mg_per_gram(meter_error)}
      order by event.id desc limit {lots_to_learn_from}
      """)
    for dry in found {
      if not is_too_doubtful_by_history(member, edit tx, dry) { outturns.push(dry.outturn) }
      if outturns.size == lots_to_learn_from { return outturns }
      before_line = dry.line_id
    }

    if found.size < lots_to_learn_from { return outturns }
  }
}

// A lot from before the migration `add_most_solids` has a most of 0, and one that it's merged into
// has too low a most. So their doubt goes by how much was weighed, since the meter's error is in
// each gram of that. As part of the statement above, this would make Postgres stop to compile it.
fn is_too_doubtful_by_history(member: Member, edit tx: Tx, dry: DryLot) -> Bool {
  if not (dry.predates_most_solids or dry.has_merged) { return false }
  lines = weighed_lines(member, edit tx, dry.id)
  (dry.predates_most_solids or lines.any(line => line.predates_most_solids))
    and lines.sum(line => line.grams) >= dry.washed_grams * most_doubt_in_whole_lots
}

// A line of history that put wet beans on the scale: a washing, or the part of a split.
data WeighedLine is Row { grams: Weight, predates_most_solids: Bool }

// Those in the history of this lot, and of each that was merged into it.
fn weighed_lines(member: Member, edit tx: Tx, id: Id<Lots>) -> List<WeighedLine> {
  tx.all<WeighedLine>("""
    with recursive history as not materialized (select * from {access.events(member)}),
      roots as (select {id}::bigint as id), {blend}
    select abs(grams - case action when 'split' then grams_before else 0 end) as grams,
      reading #> '\{before,most_solids_mg}' is null as predates_most_solids
    from blend, lateral (
      select action, grams_before, grams, reading from history
      where lot_id = blend.id {lot_by_lot}) line
    where action in ('washed', 'split')
    """)
}

// The routes that tell a farm what to expect. Each is worked out afresh from its records.
import json { Json }
import server/db { Tx }
import server/http
import server/verbs { Verbs }
import ./access { Member }
import ./farms
import ./learning { Drying, Learned, Outturn, Washing }
import ./units { Moisture }

pub fn add_routes(edit router: http.Router<Text>) {
  router.query("GET /farms/:farm/learned", show_learned)
}

// Only the latest lots count, so that the figures follow the season.
const lots_to_learn_from = 20

fn learn(member: Member, edit tx: Tx) -> Learned {
  (lots, events) = (access.lots(member), access.events(member))
  washings = tx.all<Washing>("""
    select event.grams_before as fruit_grams, event.grams, event.moisture
    from {events} join {lots} on lot.id = event.lot_id
    where event.action = 'washed' and lot.stage <> 'discarded' and event.moisture is not null
    order by event.id desc limit {lots_to_learn_from}
    """)
  outturns = tx.all<Outturn>("""
    select event.grams_before as expected_grams, event.grams
    from {events} join {lots} on lot.id = event.lot_id
    where event.action = 'dried' and lot.stage = 'dry'
    order by event.id desc limit {lots_to_learn_from}
    """)
  dryings = tx.all<Drying>("""
    select read_on - laid_on as days, laid_moisture as start, moisture as "end"
    from {lots}
    where stage = 'dry' and read_on > laid_on
      and laid_moisture >= {learning.least_start} and moisture <= {learning.most_end}
    order by read_on desc, id desc limit {lots_to_learn_from}
    """)
  learning.learn(washings, outturns, dryings, farms.settings(member, edit tx).target_moisture)
}

data LearnedView is Json {
  washed_grams_per_kg_fruit: Int,
  heaviest_washed_grams_per_kg_fruit: Int,
  dry_grams_per_kg_fruit: Int,
  washed_moisture: Moisture,
  drying_days: Int,
}

fn show_learned(member: Member, edit tx: Tx) -> LearnedView {
  learned = learn(member, edit tx)
  LearnedView {
    washed_grams_per_kg_fruit: learned.washed_per_kg,
    heaviest_washed_grams_per_kg_fruit: learned.heaviest_per_kg,
    dry_grams_per_kg_fruit: learned.dry_grams_of_fruit(1000),
    washed_moisture: learned.washed_moisture,
    drying_days: learned.days_to_dry(learned.washed_moisture),
  }
}

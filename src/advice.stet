// The routes that tell a farm what to expect. Each is worked out afresh from its records.
import json { Json }
import time { Date }
import server/db { Tx }
import server/http
import server/verbs { Verbs }
import ./access { Member }
import ./beans { Weight }
import ./crew
import ./farms
import ./learning { Learned }
import ./ledger { Stored }
import ./pairing { Suggestion }
import ./past_lots
import ./places
import ./projection { Projection, TankLimit }
import ./steady
import ./units { Moisture }

pub fn add_routes(edit router: http.Router<Text>) {
  router.query("GET /farms/:farm/learned", show_learned)
  router.query("GET /farms/:farm/plan", show_plan)
  router.query("GET /farms/:farm/forecast", show_forecast)
  router.query("GET /farms/:farm/suggestions", list_suggestions)
  router.query("GET /farms/:farm/crew/steady", show_steady)
}

data LearnedView is Json {
  washed_grams_per_kg_fruit: Int,
  heaviest_washed_grams_per_kg_fruit: Int,
  dry_grams_per_kg_fruit: Int,
  washed_moisture: Moisture,
  drying_days: Int,
}

fn show_learned(member: Member, edit tx: Tx) -> LearnedView {
  learned = past_lots.learn(member, edit tx)
  LearnedView {
    washed_grams_per_kg_fruit: learned.washed_per_kg,
    heaviest_washed_grams_per_kg_fruit: learned.heaviest_per_kg,
    dry_grams_per_kg_fruit: learned.dry_grams_of_fruit(1000),
    washed_moisture: learned.washed_moisture,
    drying_days: learned.days_to_dry(learned.washed_moisture),
  }
}

data Outlook { today: Date, lots: List<Stored>, learned: Learned, projected: Projection }

fn look_ahead(member: Member, edit tx: Tx, today: Date, crew_left: [Weight?]) -> Outlook {
  (lots, learned) = (ledger.in_progress(member, edit tx), past_lots.learn(member, edit tx))
  (all_places, cleared) =
    (places.all(member, edit tx), ledger.cleared_places(member, edit tx, today))
  projected = projection.project(all_places, lots, learned, today, crew_left, cleared)
  Outlook { today, lots, learned, projected }
}

fn Outlook.date(self, day: Int) -> Date {
  @today.plus_days(day) else panic("no lot takes thousands of years to dry")
}

data DayView is Json {
  date: Date,
  limit_grams: Int,
  crew_grams: Int?,
  idle_grams: Int?,
  picked_grams: Int?,
  tanks: List<TankLimit>,
}

data StayView is Json { tank_id: Int, lot_id: Int?, from: Date, until: Date, grams: Int }
data BedView is Json { bed_id: Int, capacity_grams: Int, clear_on: Date, stays: List<StayView> }
data LateView is Json { lot_id: Int?, grams: Int }

data Plan is Json { days: List<DayView>, beds: List<BedView>, short_of_beds: List<LateView> }

fn show_plan(member: Member, edit tx: Tx) -> Plan {
  today = farms.today()
  (pickers, picked) =
    (crew.load(member, edit tx, today), ledger.picked_grams(member, edit tx, today))
  crew_left = pickers.left_to_pick(today, picked, projection.days_ahead)
  outlook = look_ahead(member, edit tx, today, crew_left)
  projected = outlook.projected
  days = List.filled_by(projected.limits.size, day => {
    tanks = projected.limits[day]
    (date, limit_grams) = (outlook.date(day), tanks.sum(tank => tank.grams))
    DayView {
      date,
      limit_grams,
      crew_grams: pickers.figure_on(date),
      idle_grams: crew_left[day].map(left => left - limit_grams),
      picked_grams: if day == 0 { picked } else { none },
      tanks,
    }
  })

  beds = projected.beds.map(bed => BedView {
    bed_id: bed.id,
    capacity_grams: bed.capacity,
    clear_on: outlook.date(bed.clear_day),
    stays: bed.stays.map(stay => StayView {
      tank_id: stay.batch.tank_id,
      lot_id: stay.batch.lot_id,
      from: outlook.date(stay.first_day),
      until: outlook.date(stay.last_day),
      grams: stay.grams,
    }),
  })

  short_of_beds =
    projected.late.map(held => LateView { lot_id: held.batch.lot_id, grams: held.grams })
  Plan { days, beds, short_of_beds }
}

data Steady is Json { grams_per_day: Int }

fn show_steady(member: Member, edit tx: Tx) -> Steady {
  days_off = crew.load(member, edit tx, farms.today()).days_off
  learned = past_lots.learn(member, edit tx)
  Steady { grams_per_day: steady.grams_per_day(places.all(member, edit tx), learned, days_off) }
}

data LotForecast is Json { lot_id: Int, variety: Text, dry_on: Date?, dry_grams: Int }
data VarietyForecast is Json { variety: Text, dry_grams: Int }

data Forecast is Json {
  moisture: Moisture,
  dry_grams: Int,
  varieties: List<VarietyForecast>,
  lots: List<LotForecast>,
}

// This counts only coffee that has been picked, and not what the plan would allow, so the crew
// plays no part.
fn show_forecast(member: Member, edit tx: Tx) -> Forecast {
  claim crew.load never called

  outlook = look_ahead(member, edit tx, farms.today(), projection.no_crew)
  lots = outlook.lots.map(stored => LotForecast {
    lot_id: stored.id.value,
    variety: stored.lot.variety,
    dry_on: outlook.projected.dry_day(stored).map(day => outlook.date(day)),
    dry_grams: match stored.lot.moisture {
      some(moisture) => outlook.learned.dry_grams_of_beans(stored.lot.grams, moisture)
      none => outlook.learned.dry_grams_of_fruit(stored.lot.grams)
    },
  })

  var by_variety = Map<Text, Int>()
  for expected in lots {
    by_variety.get_or_insert(expected.variety, 0) += expected.dry_grams
  }

  Forecast {
    moisture: outlook.learned.target,
    dry_grams: lots.sum(expected => expected.dry_grams),
    varieties: by_variety.map((variety, dry_grams) => VarietyForecast { variety, dry_grams }),
    lots,
  }
}

data Suggestions is Json { items: List<Suggestion> }

fn list_suggestions(member: Member, edit tx: Tx) -> Suggestions {
  tolerance = farms.settings(member, edit tx).moisture_tolerance
  lots = ledger.in_progress(member, edit tx)
  Suggestions {
    items: pairing.suggest(places.all(member, edit tx), lots, tolerance, farms.today()),
  }
}

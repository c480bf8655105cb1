// A farm's picking crew: what it picks on each day, and the routes that set that.
import error
import json { Json }
import sql { Row }
import time { Date }
import server/db { Tx }
import server/http
import server/row
import server/verbs { Verbs }
import ./access { Farmer, Member }
import ./beans { Weight }
import ./farms
import ./units { Grams, GramsOrZero }

pub fn add_routes(edit router: http.Router<Text>) {
  router.query("GET /farms/:farm/crew", show_crew)
  router.change("PUT /farms/:farm/crew", set_week)
  router.change("PUT /farms/:farm/crew/dates/:date", set_date)
  router.change("DELETE /farms/:farm/crew/dates/:date", remove_date)
}

pub type Weekday = monday | tuesday | wednesday | thursday | friday | saturday | sunday
pub Weekday is Json
pub Weekday is Row

// The crew's usual week. Without `grams_per_day`, it picks whatever there's room for.
data Week is Json, Row { grams_per_day: Grams? = none, days_off: List<Weekday> = [] }

// What the crew picks on one date, whatever its week says.
pub data OwnFigure is Json, Row { date: Date, grams: GramsOrZero }

pub data Crew is Json { grams_per_day: Grams?, days_off: List<Weekday>, dates: List<OwnFigure> }

fn Crew.is_off(self, date: Date) -> Bool { @days_off.has(Weekday.all[date.weekday() - 1]) }

// The most fruit that the crew picks on this date, or none if it has no ceiling then.
pub fn Crew.figure_on(self, date: Date) -> Weight? {
  // A date's own figure counts on any day of the week. The database allows a date only one.
  claim if @dates.any(own => own.date == date) {
    result is some(grams) and @dates.any(own => own.date == date and own.grams == grams)
  }

  claim if @dates.all(own => own.date != date) {
    if @days_off.any(off => Int(off) + 1 == date.weekday()) {
      result is some(grams) and grams == 0
    } else {
      match @grams_per_day {
        some(usual) => result is some(grams) and grams == usual
        none => result is none
      }
    }
  }

  if @dates.first_where(own => own.date == date) is some(own) { return own.grams }
  if @is_off(date) { return 0 }
  try @grams_per_day
}

// What's left of each day's figure, from today on, once `picked` grams have been picked today.
pub fn Crew.left_to_pick(self, today: Date, picked: Weight, days: Size) -> List<Weight?> {
  // Each day has its own figure, so nothing is carried over. Only today's is reduced.
  claim result.size == days
  claim every day, left in result {
    if today.plus_days(day) is some(date) {
      match @figure_on(date) {
        some(figure) => left is some(grams)
          and grams == if day == 0 { max(figure - picked, 0) } else { figure }
        none => left is none
      }
    }
  }

  List.filled_by(days, day => {
    date = today.plus_days(day) else panic("a plan ends before the year 10000")
    @figure_on(date).map(figure => if day == 0 { max(figure - picked, 0) } else { figure })
  })
}

pub fn load(member: Member, edit tx: Tx, today: Date) -> Crew {
  week = row.required(
    tx.one<Week>(
      "select crew_grams_per_day as grams_per_day, crew_days_off as days_off from {access.farm(member)}"
    )
  )
  dates = tx.all<OwnFigure>(
    "select date, grams from {access.crew_dates(member)} where date >= {today} order by date"
  )
  Crew { grams_per_day: week.grams_per_day, days_off: week.days_off, dates }
}

fn show_crew(member: Member, edit tx: Tx) -> Crew { load(member, edit tx, farms.today()) }

fn set_week(farmer: Farmer, edit tx: Tx, week: Week) -> Crew {
  days_off = Weekday.all.filter(day => week.days_off.has(day))
  tx.must_change("""
    update {access.farm_to_change(farmer)}
    set crew_grams_per_day = {week.grams_per_day}, crew_days_off = {days_off}::text[]
    """)
  show_crew(farmer.member, edit tx)
}

const most_days_ahead = 366

// A handler that took a Date from its path would give 404 for a bad one.
fn read_date(text: Str) -> Date {
  date = Date.parse(text) else fail error.bad_request("That isn't a date, such as 2027-03-01.")
  if not (0 <= time.days_between(farms.today(), date) <= most_days_ahead) {
    fail error.bad_request("The date has to be from today to {most_days_ahead} days ahead.")
  }

  date
}

data SentFigure is Json { grams: GramsOrZero }

fn set_date(farmer: Farmer, edit tx: Tx, date: Str, sent: SentFigure) -> Crew {
  tx.execute("""
    insert into {access.crew_dates_to_change(farmer)} (date, grams)
    values ({read_date(date)}, {sent.grams})
    on conflict (farm_id, date) do update set grams = excluded.grams
    """)
  show_crew(farmer.member, edit tx)
}

fn remove_date(farmer: Farmer, edit tx: Tx, date: Str) {
  tx.must_change("delete from {access.crew_dates_to_change(farmer)} where date = {read_date(date)}")
}

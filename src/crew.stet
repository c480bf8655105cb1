// The routes for a farm's picking crew.
import json { Json }
import sql { Row }
import server/db { Tx }
import server/http
import server/row
import server/verbs { Verbs }
import ./access { Farmer, Member }
import ./units { Grams }

pub fn add_routes(edit router: http.Router<Text>) {
  router.query("GET /farms/:farm/crew", load)
  router.change("PUT /farms/:farm/crew", set_week)
}

pub type Weekday = monday | tuesday | wednesday | thursday | friday | saturday | sunday
pub Weekday is Json
pub Weekday is Row

// The crew's usual week. Without `grams_per_day`, it picks whatever there's room for.
data Week is Json, Row { grams_per_day: Grams? = none, days_off: List<Weekday> = [] }

pub data Crew is Json { grams_per_day: Grams?, days_off: List<Weekday> }

pub fn load(member: Member, edit tx: Tx) -> Crew {
  week = row.required(
    tx.one<Week>(
      "select crew_grams_per_day as grams_per_day, crew_days_off as days_off from {access.farm(member)}"
    )
  )
  Crew { grams_per_day: week.grams_per_day, days_off: week.days_off }
}

fn set_week(farmer: Farmer, edit tx: Tx, week: Week) -> Crew {
  days_off = Weekday.all.filter(day => week.days_off.has(day))
  tx.must_change("""
    update {access.farm_to_change(farmer)}
    set crew_grams_per_day = {week.grams_per_day}, crew_days_off = {days_off}::text[]
    """)
  load(farmer.member, edit tx)
}

// The routes for farms and their settings.
import json { Json }
import sql { Row }
import time
import server/db { Tx }
import server/http { Created, Staff }
import server/row
import server/verbs { Verbs }
import ./access { Farmer, Member }
import ./units { Name, Points, TargetMoisture }

pub fn add_routes(edit router: http.Router<Text>) {
  router.change("POST /farms", add_farm)
  router.query("GET /farms/:farm", show_farm)
  router.change("PATCH /farms/:farm/settings", change_settings)
}

data NewFarm is Json { name: Name }
data Added is Json, Row { id: Int }

fn add_farm(operator: Staff<Text>, edit tx: Tx, new: NewFarm) -> Created<Added> {
  farms = access.farms_for_operator(operator)
  Created(
    row.required(
      tx.execute_one<Added>("insert into {farms} (name) values ({new.name}) returning id")
    )
  )
}

pub data Settings is Json, Row {
  moisture_tolerance: Points,       // how far apart two lots may be and still be combined
  meter_error: Points,              // how far from the truth a reading may be
  target_moisture: TargetMoisture,  // where coffee counts as dry
}

data Farm is Json, Row { id: Int, name: Text, settings: Settings }

fn show_farm(member: Member, edit tx: Tx) -> Farm {
  row.required(tx.one<Farm>("select * from {access.farm(member)}"))
}

pub fn settings(member: Member, edit tx: Tx) -> Settings { show_farm(member, edit tx).settings }

fn change_settings(farmer: Farmer, edit tx: Tx, patch: http.Patch<Settings>) -> Settings {
  farm = show_farm(farmer.member, edit tx)
  changed = patch.applied_to(farm.settings)
  tx.save(access.farm_to_change(farmer), farm, Farm { ..farm, settings: changed })
  changed
}

// Colombia is five hours behind UTC all year.
const behind_utc = 5h

pub fn today() -> time.Date { time.date(Clock.now() - behind_utc) }

pub fn start_of(date: time.Date) -> Moment { date.start_of_day() + behind_utc }

// The routes for farms.
import json { Json }
import sql { Row }
import server/db { Tx }
import server/http { Created, Staff }
import server/row
import server/verbs { Verbs }
import ./access
import ./units { Name }

pub fn add_routes(edit router: http.Router<Text>) { router.change("POST /farms", add_farm) }

data NewFarm is Json { name: Name }
data Added is Json, Row { id: Int }

fn add_farm(operator: Staff<Text>, edit tx: Tx, new: NewFarm) -> Created<Added> {
  farms = access.farms_for_operator(operator)
  Created(
    row.required(
      tx.execute_one<Added>("insert into {farms} (name) values ({new.name}) returning id")
    )
  )
}

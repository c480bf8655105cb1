// Who is calling, and which rows they may reach. A statement takes each table from one of these
// functions, and the library adds the farm's condition, so a handler can't forget it.

import error
import json { Json }
import keys
import sql { Row }
import server/auth
import server/db { Tx }
import server/http { SignedIn, Staff }
import server/owned
import server/row_ids
import server/tables
import server/verbs

// ## Callers

// The operator runs the service and adds farms, but belongs to none. No person has this id.
const operator_id: Str = "0"
pub const operator_rank = 1
const person_rank = 0

data TokenOwner is Row { id: Int }

// The operator's token is a setting. Every other is stored, as its hash.
pub fn sign_in(request: http.SignInRequest, admin_token: keys.Key) -> auth.SignIn<Text> {
  proof = auth.verify_key("ADMIN_TOKEN", request.bearer(), admin_token) catch e {
    return auth.key_unavailable(e)
  }

  if proof is not none {
    return auth.by_proof_lookup(proof, _ => :found(copy operator_id, operator_rank))
  }

  auth.by_hash(request.bearer(), hash => {
    owner = People.whole().find_by_token<TokenOwner>("token_hash", hash) else return :unknown
    :found("{owner.id}", person_rank)
  })
}

pub type Role = worker | farmer
pub Role is Json
pub Role is Row

data Membership is Row { name: Text, role: Role }
data InFarm { farm: Int }

// Anyone who belongs to the farm in the path. Others get 404. In a change, admitting a caller locks
// their farm until the commit.
pub check Member { farm: owned.TenantOf<FarmTenant>, pub readonly name: Text }

pub Member is verbs.Caller<Text> {
  checks = ["member"]
  fn admit(take by: SignedIn<Text>, given: InFarm, edit tx: Tx) -> Member {
    (farm, found) = People.admit_in(edit tx, by.owner(), "{given.farm}")
    Member { farm, name: found.name }
  }
}

// A member who may also change how the farm is set up.
pub check Farmer { pub readonly member: Member, pub readonly id: Text }

pub Farmer is verbs.Caller<Text> {
  checks = ["member", "farmer"]
  fn admit(take by: SignedIn<Text>, given: InFarm, edit tx: Tx) -> Farmer {
    (farm, found) = People.admit_in(edit tx, by.owner(), "{given.farm}")
    if found.role != :farmer { fail error.forbidden() }
    Farmer { member: Member { farm, name: found.name }, id: by.id }
  }
}

// ## Tables

pub type FarmTenant {}
pub FarmTenant is auth.TenantKind { name = "farm" }

pub type Farms {}

Farms is tables.OfTenant {
  Tenant = FarmTenant
  name = "farm"
  tenant_column = "id"
}

pub fn farm(member: Member) -> sql.Rows<Farms> { Farms.readable(member.farm) }
pub fn farm_to_change(farmer: Farmer) -> sql.Writable<Farms> { Farms.writable(farmer.member.farm) }

pub fn farms_for_operator(operator: Staff<Text>) -> sql.Writable<Farms, sql.Everyone> {
  Farms.whole().for_staff(operator)
}

pub type People {}

People is tables.OfTenant {
  Tenant = FarmTenant
  name = "person"
  tenant_column = "farm_id"
}

People is tables.Admits {
  Row = Membership
  member_column = "id"
}

pub fn people(farmer: Farmer) -> sql.Writable<People> { People.writable(farmer.member.farm) }

pub fn people_for_operator(operator: Staff<Text>) -> sql.Writable<People, sql.Everyone> {
  People.whole().for_staff(operator)
}

pub type Places {}

Places is tables.OfTenant {
  Tenant = FarmTenant
  name = "place"
  tenant_column = "farm_id"
}

pub Places is row_ids.Table {
  Key = Int
  fn column() -> row_ids.Column { Places.whole().ids_in("id") }
}

pub fn places(member: Member) -> sql.Rows<Places> { Places.readable(member.farm) }

pub fn places_to_change(farmer: Farmer) -> sql.Writable<Places> {
  Places.writable(farmer.member.farm)
}

pub type CrewDates {}

CrewDates is tables.OfTenant {
  Tenant = FarmTenant
  name = "crew_date"
  tenant_column = "farm_id"
}

pub fn crew_dates(member: Member) -> sql.Rows<CrewDates> { CrewDates.readable(member.farm) }

pub fn crew_dates_to_change(farmer: Farmer) -> sql.Writable<CrewDates> {
  CrewDates.writable(farmer.member.farm)
}

pub type Lots {}

Lots is tables.OfTenant {
  Tenant = FarmTenant
  name = "lot"
  tenant_column = "farm_id"
}

pub Lots is row_ids.Table {
  Key = Int
  fn column() -> row_ids.Column { Lots.whole().ids_in("id") }
}

pub fn lots(member: Member) -> sql.Writable<Lots> { Lots.writable(member.farm) }

pub type Events {}

Events is tables.OfTenant {
  Tenant = FarmTenant
  name = "event"
  tenant_column = "farm_id"
}

pub fn events(member: Member) -> sql.Writable<Events> { Events.writable(member.farm) }

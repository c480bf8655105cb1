// Who is calling, and which rows they may reach. A statement takes each table from one of these
// functions, and the library adds the farm's condition, so a handler can't forget it.

import keys
import sql
import server/auth
import server/http { Staff }
import server/tables

// ## Callers

// The operator runs the service and adds farms, but belongs to none. No person has this id.
const operator_id: Str = "0"
pub const operator_rank = 1

pub fn sign_in(request: http.SignInRequest, admin_token: keys.Key) -> auth.SignIn<Text> {
  proof = auth.verify_key("ADMIN_TOKEN", request.bearer(), admin_token) catch e {
    return auth.key_unavailable(e)
  }

  auth.by_proof_lookup(proof, _ => :found(copy operator_id, operator_rank))
}

// ## Tables

pub type FarmTenant {}
pub FarmTenant is auth.TenantKind { name = "farm" }

pub type Farms {}

Farms is tables.OfTenant {
  Tenant = FarmTenant
  name = "farm"
  tenant_column = "id"
}

pub fn farms_for_operator(operator: Staff<Text>) -> sql.Writable<Farms, sql.Everyone> {
  Farms.whole().for_staff(operator)
}

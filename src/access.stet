// Who is calling, and which rows they may reach. A statement takes each table from one of these
// functions, and the library adds the store's condition, so a handler can't forget it.

import keys
import sql
import server/auth
import server/http { Staff }
import server/tables

// ## Callers

// The admin runs the service, and is the library's only Staff.
pub const admin_rank = 1

// The admin's token is a setting.
pub fn sign_in(request: http.SignInRequest, admin_token: keys.Key) -> auth.SignIn<Text> {
  proof = auth.verify_key("ADMIN_TOKEN", request.bearer(), admin_token) catch e {
    return auth.key_unavailable(e)
  }

  auth.by_proof_lookup(proof, _ => :found("admin", admin_rank))
}

// ## Tables

pub type StoreKind {}
pub StoreKind is auth.TenantKind { name = "store" }

pub type Stores {}

Stores is tables.OfTenant {
  Tenant = StoreKind
  name = "store"
  tenant_column = "id"
}

pub fn all_stores(admin: Staff<Text>) -> sql.Writable<Stores, sql.Everyone> {
  Stores.whole().for_staff(admin)
}

// Who is calling, and which rows they may reach. A statement takes each table from one of these
// functions, and the library adds the store's condition, so a handler can't forget it.

import error
import json { Json }
import keys
import sql { Row }
import server/auth
import server/db { Tx }
import server/http { SignedIn, Staff }
import server/owned
import server/tables
import server/verbs

// ## Callers

// The admin runs the service, and is the library's only Staff. Everyone else has an account in one
// store, and the rank 0.
pub const admin_rank = 1

// A feed is the system that uploads the tills' sales.
pub type Role = manager | clerk | feed
pub Role is Json
pub Role is Row

data Account is Row { id: Int, role: Role }

// The admin's token is a setting. Every other is stored, as its hash.
pub fn sign_in(request: http.SignInRequest, admin_token: keys.Key) -> auth.SignIn<Text> {
  proof = auth.verify_key("ADMIN_TOKEN", request.bearer(), admin_token) catch e {
    return auth.key_unavailable(e)
  }

  if proof is not none {
    return auth.by_proof_lookup(proof, _ => :found("admin", admin_rank))
  }

  auth.by_hash(request.bearer(), hash => {
    account = Accounts.whole().find_by_token<Account>("token_hash", hash) else return :unknown
    :found("{account.id}", 0)
  })
}

pub type StoreKind {}
pub StoreKind is auth.TenantKind { name = "store" }

// Gives access to one store's rows. It only ever comes from the caller's own account.
pub type Store = owned.TenantOf<StoreKind>

// Postgres's statistics may know nothing of a store, or be from when its tables were tiny. Reading
// a whole table for each product can then look cheap, so that's ruled out for the transaction. The
// penalty that does so would set off the JIT compiler, so that's turned off too.
fn keep_to_indexes(edit tx: Tx) {
  _ = tx.one<Text>(
    "select set_config('enable_seqscan', 'off', true) || set_config('jit', 'off', true)"
  )
}

// A write waits here for the store's earlier writes, so what its handler reads is still true when
// it commits. A read doesn't wait. The account is then read again, since it may have just been
// closed.
fn admit_as(roles: [Role], caller: SignedIn<Text>, edit tx: Tx) -> (Store, Int) {
  id = caller.id.to_int() else fail error.forbidden("this needs an account in a store")
  keep_to_indexes(edit tx)
  store = owned.owner_by_row_in(edit tx, Accounts.whole(), "id", id) else fail error.new(401)
  tx.lock(store)
  account = tx.find<Account>(Accounts.readable(store), id) else fail error.new(401)
  if not roles.has(account.role) { fail error.forbidden("your role may not do that") }
  (store, id)
}

pub check Manager { pub readonly store: Store }

pub Manager is verbs.Caller<Text> {
  checks = ["not a clerk", "not a feed"]
  fn admit(take by: SignedIn<Text>, _given: (), edit tx: Tx) -> Manager {
    Manager { store: admit_as([:manager], by, edit tx).0 }
  }
}

// A clerk, or a manager who is doing a clerk's work.
pub check Clerk { pub readonly store: Store, pub readonly account_id: Int }

pub Clerk is verbs.Caller<Text> {
  checks = ["not a feed"]
  fn admit(take by: SignedIn<Text>, _given: (), edit tx: Tx) -> Clerk {
    (store, account_id) = admit_as([:clerk, :manager], by, edit tx)
    Clerk { store, account_id }
  }
}

// The sales feed, or a manager who is filling in for it.
pub check Feed { pub readonly store: Store }

pub Feed is verbs.Caller<Text> {
  checks = ["not a clerk"]
  fn admit(take by: SignedIn<Text>, _given: (), edit tx: Tx) -> Feed {
    Feed { store: admit_as([:feed, :manager], by, edit tx).0 }
  }
}

// ## Tables

pub type Stores {}

Stores is tables.OfTenant {
  Tenant = StoreKind
  name = "store"
  tenant_column = "id"
}

pub fn own_store(store: Store) -> sql.Rows<Stores> { Stores.readable(store) }

pub fn all_stores(admin: Staff<Text>) -> sql.Writable<Stores, sql.Everyone> {
  Stores.whole().for_staff(admin)
}

pub type Accounts {}

Accounts is tables.OfTenant {
  Tenant = StoreKind
  name = "account"
  tenant_column = "store_id"
  shown_if = "account.token_hash is not null"
}

pub fn all_accounts(admin: Staff<Text>) -> sql.Writable<Accounts, sql.Everyone> {
  Accounts.whole().for_staff(admin)
}

pub fn accounts(manager: Manager) -> sql.Writable<Accounts> { Accounts.writable(manager.store) }

pub type Products {}

Products is tables.OfTenant {
  Tenant = StoreKind
  name = "product"
  tenant_column = "store_id"
}

pub fn products(store: Store) -> sql.Rows<Products> { Products.readable(store) }
pub fn catalog(manager: Manager) -> sql.Writable<Products> { Products.writable(manager.store) }

pub type Stocks {}

Stocks is tables.OfTenant {
  Tenant = StoreKind
  name = "stock"
  tenant_column = "store_id"
}

pub fn stocks(store: Store) -> sql.Rows<Stocks> { Stocks.readable(store) }

// package.stet lets only ledger.stet call this, and `writable_movements`.
pub fn writable_stocks(store: Store) -> sql.Writable<Stocks> { Stocks.writable(store) }

pub type Movements {}

Movements is tables.OfTenant {
  Tenant = StoreKind
  name = "movement"
  tenant_column = "store_id"
}

pub fn movements(store: Store) -> sql.Rows<Movements> { Movements.readable(store) }
pub fn writable_movements(store: Store) -> sql.Writable<Movements> { Movements.writable(store) }

pub type Deliveries {}

Deliveries is tables.OfTenant {
  Tenant = StoreKind
  name = "delivery"
  tenant_column = "store_id"
  outlives = ["account_id"]
}

pub fn deliveries(clerk: Clerk) -> sql.Writable<Deliveries> { Deliveries.writable(clerk.store) }

pub type Timetables {}

Timetables is tables.OfTenant {
  Tenant = StoreKind
  name = "timetable"
  tenant_column = "store_id"
}

pub fn timetables(store: Store) -> sql.Rows<Timetables> { Timetables.readable(store) }

pub fn writable_timetables(manager: Manager) -> sql.Writable<Timetables> {
  Timetables.writable(manager.store)
}

pub fn all_timetables(admin: Staff<Text>) -> sql.Writable<Timetables, sql.Everyone> {
  Timetables.whole().for_staff(admin)
}

pub type Closures {}

Closures is tables.OfTenant {
  Tenant = StoreKind
  name = "closure"
  tenant_column = "store_id"
}

pub fn closures(store: Store) -> sql.Rows<Closures> { Closures.readable(store) }

pub fn writable_closures(manager: Manager) -> sql.Writable<Closures> {
  Closures.writable(manager.store)
}

pub type Uploads {}

Uploads is tables.OfTenant {
  Tenant = StoreKind
  name = "upload"
  tenant_column = "store_id"
}

pub fn uploads(store: Store) -> sql.Rows<Uploads> { Uploads.readable(store) }
pub fn writable_uploads(feed: Feed) -> sql.Writable<Uploads> { Uploads.writable(feed.store) }

pub type Sales {}

Sales is tables.OfTenant {
  Tenant = StoreKind
  name = "sale"
  tenant_column = "store_id"
}

pub fn sales(store: Store) -> sql.Rows<Sales> { Sales.readable(store) }
pub fn writable_sales(feed: Feed) -> sql.Writable<Sales> { Sales.writable(feed.store) }

pub type Checks {}

Checks is tables.OfTenant {
  Tenant = StoreKind
  name = "shelf_check"
  tenant_column = "store_id"
  outlives = ["account_id"]
}

pub fn checks(manager: Manager) -> sql.Rows<Checks> { Checks.readable(manager.store) }
pub fn writable_checks(clerk: Clerk) -> sql.Writable<Checks> { Checks.writable(clerk.store) }

pub type Outages {}

Outages is tables.OfTenant {
  Tenant = StoreKind
  name = "outage"
  tenant_column = "store_id"
}

pub fn outages(manager: Manager) -> sql.Rows<Outages> { Outages.readable(manager.store) }
pub fn writable_outages(clerk: Clerk) -> sql.Writable<Outages> { Outages.writable(clerk.store) }

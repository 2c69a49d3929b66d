// Shelfwatch finds products that a store believes it has, but has stopped selling. Any number of
// copies can share the database. NOTES.md lists the rules that must always hold.

import cores
import keys
import settings
import system
import server/config
import server/db { Db, Tx }
import server/http
import ./access
import ./accounts
import ./back_room
import ./catalog
import ./checklist
import ./checks
import ./database
import ./ledger
import ./lost_sales
import ./opening_hours
import ./sales
import ./stores

// Stock changes only for something that a person or a till has reported, and so never by suspicion.
claim never uses ledger.post except [
  back_room.add_delivery,
  back_room.add_move,
  sales.upload,
  checks.add_check,
]

claim never uses ledger.save except [ledger.post]
claim never uses access.writable_stocks except [ledger.save]
claim never uses access.writable_movements except [ledger.save]

// Whatever changes a store's stock has first waited for its turn, so no other write can overtake
// it.
claim before ledger.post(_, store, _, _) inside db.change {
  any db.Tx.lock<access.StoreKind>(_, locked) returned _ { locked == store }
}

fn add_routes(edit router: http.Router<Text>) {
  stores.add_routes(edit router)
  accounts.add_routes(edit router)
  catalog.add_routes(edit router)
  back_room.add_routes(edit router)
  opening_hours.add_routes(edit router)
  sales.add_routes(edit router)
  checklist.add_routes(edit router)
  checks.add_routes(edit router)
  lost_sales.add_routes(edit router)
  router.health("/healthz", () => true)
}

// HOSTS lists the names that the server answers to, and DATABASE_URL names the database.
fn main() {
  system.private_file_modes()  // so that this machine's other users can't read what it saves
  host = settings.host("HOST") else "127.0.0.1"
  port = settings.port("PORT") else 8080
  admin_token = Keys.get("ADMIN_TOKEN") else fail config.invalid("ADMIN_TOKEN", "it isn't set")
  if not keys.has_min_size(admin_token, 16) {
    fail config.invalid("ADMIN_TOKEN", "it's under 16 bytes, so it could be guessed")
  }

  http_config = http.Config { max_body: 65_536, staff_role: access.admin_rank }

  // Check the settings first, since a migration can't be undone.
  http_config.validate(host)

  // A store's writes take turns, by the lock in access.stet, across all copies of the server. At
  // serializable, a long upload would lose to every short write, until it was refused.
  var opened = db.open_from_settings(db.all_read_committed())
  opened.migrate<database.Migrations>()

  // Up to four cores serve requests. They share what's created above, and the database's
  // connections. Each has its own copy of anything that's created inside this call.
  cores.each(config.core_count(port), _ => {
    with Db = opened {
      http.serve(
        host,
        port,
        http_config,
        request => access.sign_in(request, admin_token),
        http.json_errors,
        add_routes,
      )
    }
  })
}

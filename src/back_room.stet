// Deliveries, and moves between the back room and the shelf.
import error
import json { Json }
import sql { Row }
import server/db { Page, Tx }
import server/http { Created }
import server/owned
import server/verbs { Verbs }
import ./access { Clerk }
import ./catalog { Sku }
import ./ledger
import ./movement { Entry, Kind }
import ./refusals { bad_field }
import ./stock { Levels, Place, Units, When }
import ./stores { Added, Name, Time }

pub fn add_routes(edit router: http.Router<Text>) {
  router.with(catalog.long_lists, group => group.change("POST /deliveries", add_delivery))
  router.change("POST /moves", add_move)
  router.query("GET /products/:sku/movements", list_movements)
}

fn when_reported(at: Time?) -> When {
  now = Clock.now()
  earlier = at else return :now(now)
  if earlier > now { fail bad_field("at", "that's in the future") }
  :earlier(earlier)
}

type SomeUnits = Units where it >= 1

data Line is Json { sku: Sku, units: SomeUnits, to: Place = :back }
type Lines = List<Line> where 1 <= it.size <= catalog.max_lines

// The reference is the delivery note's number, which stops one being entered twice.
data Delivery is Json { reference: Name, at: Time? = none, lines: Lines }

fn add_delivery(clerk: Clerk, edit tx: Tx, new: Delivery) -> Created<Added> {
  when = when_reported(new.at)
  ids = catalog.ids_of_lines(edit tx, clerk.store, new.lines.map(line => line.sku))
  added = tx.execute_one<Added>("""
    insert into {access.deliveries(clerk)} (reference, at, account_id)
    values ({new.reference}, {when.moment()}, {clerk.account_id})
    on conflict (reference) do nothing returning *
    """)
    else fail error.conflict("that delivery is already entered", code: "already_delivered")

  var entries = List<Entry>()
  for at, line in new.lines {
    entries.push(Entry { product_id: ids[at], event: :delivery(line.to, line.units) })
  }

  _ = ledger.post(edit tx, clerk.store, when, entries)
  Created(added)
}

data Move is Json { sku: Sku, units: SomeUnits, to: Place, at: Time? = none }

fn add_move(clerk: Clerk, edit tx: Tx, new: Move) -> Levels {
  when = when_reported(new.at)
  product_id = catalog.find(edit tx, clerk.store, new.sku).id
  entry = Entry { product_id, event: :move(new.to, new.units) }
  _ = ledger.post(edit tx, clerk.store, when, [entry])
  ledger.stock_of(edit tx, clerk.store, product_id).levels
}

data ListedMovement is Json, Row { id: Int, kind: Kind, at: Moment, change: Levels }

fn list_movements(
  clerk: Clerk,
  edit tx: Tx,
  sku: Str,
  paging: owned.Wanted<500>,
) -> Page<ListedMovement> {
  product = catalog.find(edit tx, clerk.store, sku)
  rows = access.movements(clerk.store).where("product_id = {product.id}")
  tx.page<ListedMovement>(rows, "id desc", paging.page())
}

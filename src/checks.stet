// What a clerk found on the shelf, and in the back room if they counted there too.
import error
import json { Json }
import sql { Row }
import server/db { Page, Tx }
import server/http { Created }
import server/owned
import server/row
import server/verbs { Verbs }
import ./access { Clerk, Manager }
import ./assess
import ./catalog { Sku }
import ./ledger
import ./movement { Entry }
import ./outages
import ./refusals { bad_field }
import ./stock { Count, Levels }
import ./stores { Added }

pub fn add_routes(edit router: http.Router<Text>) {
  router.with(assess.whole_store, group => group.change("POST /checks", add_check))
  router.query("GET /checks", list_checks)
}

// Where the product turned out to be.
type Outcome = on_shelf | in_back | gone
Outcome is Json
Outcome is Row

fn outcome_of(found: Count) -> Outcome {
  if found.shelf > 0 { return :on_shelf }

  back = found.back else panic("an empty shelf is refused without a count of the back room")
  if back > 0 { :in_back } else { :gone }
}

// Refuses a check of the shelf alone, if what's on the shelf doesn't settle where the goods are.
fn refuse_if_back_is_needed(recorded: Levels, found: Count) {
  claim fails
    == (found.back is none and (found.shelf == 0 or (recorded.shelf < 0 and recorded.back > 0)))

  if found.back is not none { return }
  if found.shelf == 0 {
    fail bad_field("found.back", "the shelf is empty, so count the back room too")
  }

  // A shelf that has sold more than its record had was probably filled from the back room, with no
  // move entered. Counting only the shelf would then leave those goods in both figures.
  if recorded.shelf < 0 < recorded.back {
    fail bad_field(
      "found.back",
      "the shelf's record is below zero, so its goods may have come from the back room: count that too",
    )
  }
}

type Note = Text where 1 <= it.char_count() <= 1000

// `recorded` is what the clerk was shown. If the record has changed since, the count may be older
// than that change, and saving it would undo a delivery or a move.
data Finding is Json { sku: Sku, recorded: Levels, found: Count, note: Note? = none }

data Correction is Json {
  id: Int,
  outcome: Outcome,
  back_counted: Bool,
  difference: Levels,
  stock: Levels,
}

fn add_check(clerk: Clerk, edit tx: Tx, new: Finding) -> Created<Correction> {
  // All that it posts is the count that was sent, and only if the record is what the clerk saw.
  claim ledger.post.calls.size <= 1
  claim before ledger.post(_, _, when, entries) {
    when is :now(_)
      and entries is [only]
      and only.event == :count(new.found)
      and any catalog.find(_, _, sku) returned counted {
        sku == new.sku and counted.id == only.product_id and counted.stock == new.recorded
      }
  }

  // The clerk is told the change that was made.
  claim if succeeds {
    any ledger.post(_, _, _, _) returned changes { changes == [result.value.difference] }
  }

  claim if succeeds { result.value.back_counted == (new.found.back is not none) }

  // The back room may be left out only if the shelf has goods, and then its figure doesn't change.
  claim if new.found.back is none {
    if new.found.shelf == 0 {
      fails and ledger.post never called and outages.record never called
    } else if succeeds {
      result.value.outcome is :on_shelf
        and result.value.difference.back == 0
        and outages.record never called
    }
  }

  // A shelf whose record is below zero is never corrected while the back room's goods go uncounted.
  // The check would add more than the clerk saw, for sales that may have come out of those goods.
  claim before ledger.post(_, _, _, _) {
    if new.found.back is none and new.recorded.back > 0 { new.recorded.shelf >= 0 }
  }

  refuse_if_back_is_needed(new.recorded, new.found)
  product = catalog.find(edit tx, clerk.store, new.sku)
  if product.stock != new.recorded {
    fail error.conflict("the record has changed, so look again", code: "record_changed")
  }

  (now, outcome, back_counted) = (Clock.now(), outcome_of(new.found), new.found.back is not none)
  if outcome is not :on_shelf { outages.record(edit tx, clerk, product, now) }

  entry = Entry { product_id: product.id, event: :count(new.found) }
  difference = ledger.post(edit tx, clerk.store, :now(now), [entry])[0]
  added = row.required(tx.execute_one<Added>("""
    insert into {access.writable_checks(clerk)}
      (product_id, account_id, at, outcome, back_counted, shelf, back, note)
    values ({product.id}, {clerk.account_id}, {now}, {outcome}, {back_counted}, {difference.shelf},
      {difference.back}, {new.note})
    returning *
    """))

  stock = ledger.stock_of(edit tx, clerk.store, product.id).levels
  Created(Correction { id: added.id, outcome, back_counted, difference, stock })
}

data Check is Json, Row {
  id: Int,
  sku: Text,
  at: Moment,
  account_id: Int,
  outcome: Outcome,
  back_counted: Bool,
  difference: Levels,
  note: Text?,
}

fn list_checks(manager: Manager, edit tx: Tx, paging: owned.Wanted<100>) -> Page<Check> {
  rows: sql.Rows<Check> = """
    select id, at, account_id, outcome, back_counted, shelf, back, note,
      (select sku from {access.products(manager.store)}
        where product.id = shelf_check.product_id) as sku
    from {access.checks(manager)}
    """
  tx.page<Check>(rows, "id desc", paging.page())
}

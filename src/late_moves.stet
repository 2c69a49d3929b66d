// The limit on a late move, which is one that's dated before a check of the shelf alone, and
// entered after it. The check has seen its change to the shelf, so it changes just the back room.
// To make no stock out of nothing, such moves may bring the back room no more, net, than the
// shelf's figure that the check was shown.
import sql { Row }
import server/db { Tx }
import server/row
import ./access { Store }
import ./movement { Entry, Kind }
import ./past_counts
import ./stock { Stock, Stocks, When }

fn is_late(stock: Stock, when: When) -> Bool {
  stock.has_counted(:shelf, when) and not stock.has_counted(:back, when)
}

// What a check of the shelf alone was shown there, and the net amount that late moves, dated
// between it and the count before, have brought to the back room.
pub data ShelfBefore is Row { shown: Int, moved_back: Int }

// It's for the first check from `at` on. Once a move is saved, all that shows that it was late is
// that it didn't change the shelf.
pub fn load_shelf_before(edit tx: Tx, store: Store, product_id: Int, at: Moment) -> ShelfBefore {
  row.required(tx.one<ShelfBefore>("""
    select shown_shelf as shown,
      (select coalesce(sum(back), 0)::bigint from {past_counts.staff_movements(store)}
        where product_id = {product_id} and kind = {Kind.move} and shelf = 0
          and at > checked.previous_by_date and at <= checked.at) as moved_back
    from (
      select at, shown_shelf, previous_by_date from {past_counts.all(store)}
      where product_id = {product_id} and at >= {at} order by at, id limit 1) checked
    """))
}

// Returns the most that the entry may take from the shelf, if it's a late move to the back room.
// Moves are posted one at a time, so any other list gets 0, which allows no such move.
pub fn limit(edit tx: Tx, store: Store, stocks: Stocks, when: When, entries: [Entry]) -> Int {
  [entry] = entries else return 0
  stock = stocks.get(entry.product_id) else return 0
  if entry.event is not :move(:back, _) or not is_late(stock, when) { return 0 }

  was = load_shelf_before(edit tx, store, entry.product_id, when.moment())
  was.shown - was.moved_back
}

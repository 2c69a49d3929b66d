// The one place that writes stock figures. Each change is saved along with a movement that explains
// it, so a product's movements add up to its stock.
import sql { Row }
import server/db { Tx }
import ./access { Store }
import ./counted_hour { CountedHours }
import ./late_moves
import ./movement { Entry, Movement, apply_one }
import ./stock { Levels, Stock, Stocks, When }

data ProductStock is Row { product_id: Int, stock: Stock }

fn load(edit tx: Tx, store: Store, ids: [Int]) -> Stocks {
  rows = tx.all<ProductStock>("select * from {access.stocks(store)} where product_id = any({ids})")
  Map.of(rows, row => (row.product_id, row.stock))
}

// A product has no row until its first movement.
pub fn stock_of(edit tx: Tx, store: Store, product_id: Int) -> Stock {
  load(edit tx, store, [product_id]).get(product_id) else Stock.empty()
}

spec fn levels_in(stocks: Stocks, id: Int) -> Levels {
  stocks.get(id)?.levels else Levels { shelf: 0, back: 0 }
}

spec fn shelf_change(movements: [Movement], id: Int) -> Int {
  movements.sum(each => if each.product_id == id { each.change.shelf } else { 0 })
}

spec fn back_change(movements: [Movement], id: Int) -> Int {
  movements.sum(each => if each.product_id == id { each.change.back } else { 0 })
}

// Each product's figures have changed by just the sum of its movements.
spec fn adds_up(before: Stocks, movements: [Movement], after: Stocks) -> Bool {
  every id: Int {
    levels_in(after, id).shelf == levels_in(before, id).shelf + shelf_change(movements, id)
      and levels_in(after, id).back == levels_in(before, id).back + back_change(movements, id)
  }
}

fn apply_all(
  edit stocks: Stocks,
  take hours: CountedHours,
  late_limit: Int,
  when: When,
  entries: [Entry],
) -> List<Movement> {
  claim if succeeds { adds_up(old stocks, result, stocks) }

  // Each entry has a movement. Only a count's own hour adds more, and for the same products.
  claim if succeeds and (old hours).is_empty() {
    result.map(each => each.product_id) == entries.map(each => each.product_id)
  }

  claim if succeeds {
    every id: Int {
      result.any(each => each.product_id == id) == entries.any(each => each.product_id == id)
    }
  }

  claim if when is :now(_) and entries is [entry] and entry.event is :count(found) {
    succeeds
      and result.size == 1
      and levels_in(stocks, entry.product_id).shelf == found.shelf
      and levels_in(stocks, entry.product_id).back
        == (found.back else levels_in(old stocks, entry.product_id).back)
  }

  // However many entries are late for a product's last count, what it counted is left as it was.
  claim every id: Int {
    if succeeds and (old stocks).get(id) is some(stock) and stock.has_counted(:back, when) {
      stocks.get(id) == some(stock)
    }
  }

  claim every id: Int {
    if succeeds and (old stocks).get(id) is some(stock) and stock.has_counted(:shelf, when) {
      stocks.get(id) is some(after)
        and after.levels.shelf == stock.levels.shelf
        and after.has_counted(:shelf, when)
    }
  }

  // A move adds to the total only within the late limit. If it's posted alone, nothing else moves.
  claim if succeeds {
    every each in result {
      if each.kind is :move and each.change.shelf + each.change.back > 0 {
        0 < each.change.back <= late_limit
          and each.at == when.moment()
          and (entries.size > 1 or result.size == 1)
      }
    }
  }

  var movements = List<Movement>()
  for entry in entries {
    edit stock = stocks.get_or_insert(entry.product_id, Stock.empty())
    if edit hours.get(entry.product_id) is some(hour) {
      movements.append(hour.apply(edit stock, when, entry, late_limit))
    } else {
      movements.push(apply_one(edit stock, when, entry, late_limit))
    }
  }

  movements
}

fn save(edit tx: Tx, store: Store, stocks: Stocks, movements: [Movement]) {
  rows = stocks.map((product_id, stock) => ProductStock { product_id, stock })
  _ = tx.insert_all(access.writable_stocks(store), rows, on_conflict: """
    (product_id) do update
    set shelf = excluded.shelf, back = excluded.back, counted_at = excluded.counted_at,
      shelf_counted_at = excluded.shelf_counted_at
    """)
  _ = tx.insert_all(access.writable_movements(store), movements)
}

// Returns the change of each movement that the entries made. An upload has to save its sales first,
// since those of a count's own hour are read back.
pub fn post(edit tx: Tx, store: Store, when: When, entries: [Entry]) -> List<Levels> {
  // What's saved adds up, starting from the figures that were read.
  claim before save(_, _, after, movements) {
    any load(_, _, ids) returned loaded {
      adds_up(loaded, movements, after) and every each in movements { ids.has(each.product_id) }
    }
  }

  // No move that's saved makes stock out of nothing. With the other late moves, it brings the back
  // room no more than the shelf's record had.
  claim before save(_, _, _, movements) {
    every each in movements {
      if each.kind is :move and each.change.shelf + each.change.back > 0 {
        any late_moves.load_shelf_before(_, _, id, at) returned was {
          id == each.product_id
            and at == each.at
            and was.moved_back + back_change(movements, id) <= was.shown
        }
      }
    }
  }

  claim save.calls.size <= 1
  claim if succeeds {
    any save(_, _, _, movements) returned _ { result == movements.map(each => each.change) }
  }

  // A count's change is the difference between what was found and what was read.
  claim if succeeds and when is :now(_) and entries is [entry] and entry.event is :count(found) {
    any load(_, _, _) returned loaded {
      spec was = levels_in(loaded, entry.product_id)
      result is [change]
        and change.shelf == found.shelf - was.shelf
        and change.back == (if found.back is some(back) { back - was.back } else { 0 })
    }
  }

  var stocks = load(edit tx, store, entries.map(entry => entry.product_id))
  hours = counted_hour.load(edit tx, store, stocks, when.moment())
  late_limit = late_moves.limit(edit tx, store, stocks, when, entries)
  movements = apply_all(edit stocks, hours, late_limit, when, entries)
  save(edit tx, store, stocks, movements)
  movements.map(movement => movement.change)
}

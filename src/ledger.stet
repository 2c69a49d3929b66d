// The one place that writes stock figures. Each change is saved along with a movement that explains
// it, so a product's movements add up to its stock.
import error
import json { Json }
import sql { Row }
import server/db { Tx }
import ./access { Store }
import ./history { Shelf }
import ./stock { Event, Levels, Stock, When }

pub data Entry { product_id: Int, event: Event }

pub type Kind = delivery | move | sale | count
pub Kind is Json
pub Kind is Row

fn kind_of(event: Event) -> Kind {
  match event {
    :delivery(_, _) => :delivery
    :move(_, _) => :move
    :sale(_) => :sale
    :count(_) => :count
  }
}

data ProductStock is Row { product_id: Int, stock: Stock }
data Movement is Row { product_id: Int, kind: Kind, at: Moment, change: Levels, sighting: Shelf? }

fn load(edit tx: Tx, store: Store, ids: [Int]) -> Map<Int, Stock> {
  rows = tx.all<ProductStock>("select * from {access.stocks(store)} where product_id = any({ids})")
  Map.of(rows, row => (row.product_id, row.stock))
}

// A product has no row until its first movement.
pub fn stock_of(edit tx: Tx, store: Store, product_id: Int) -> Stock {
  load(edit tx, store, [product_id]).get(product_id) else Stock.empty()
}

// Returns the change that each entry made.
pub fn post(edit tx: Tx, store: Store, when: When, entries: [Entry]) -> List<Levels> {
  var stocks = load(edit tx, store, entries.map(entry => entry.product_id))
  var movements = List<Movement>()
  for entry in entries {
    edit stock = stocks.get_or_insert(entry.product_id, Stock.empty())
    sighting = if stock.has_counted(when) {
      none
    } else {
      history.shelf_shown_by(entry.event, stock.levels)
    }

    change = stock.apply(entry.event, when) catch _ {
      fail error.conflict("the record has too few there, so count it first", code: "not_enough")
    }

    kind = kind_of(entry.event)
    movements.push(Movement {
      product_id: entry.product_id,
      kind,
      at: when.moment(),
      change,
      sighting,
    })
  }

  rows = stocks.map((product_id, stock) => ProductStock { product_id, stock })
  _ = tx.insert_all(access.writable_stocks(store), rows, on_conflict: """
    (product_id) do update
    set shelf = excluded.shelf, back = excluded.back, counted_at = excluded.counted_at
    """)
  _ = tx.insert_all(access.writable_movements(store), movements)
  movements.map(movement => movement.change)
}

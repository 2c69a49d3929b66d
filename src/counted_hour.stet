// The sales of the hour in which a product was last counted. Hourly figures can't say which of them
// came before the count. They're taken to follow it, but any that the shelf couldn't have supplied
// after it must have come before, and don't come off the stock.
import sql { Row }
import server/db { Tx }
import ./access { Store }
import ./movement { Entry, Kind, Movement, apply_one }
import ./stock { Event, Stock, Stocks, When }

pub data CountedHour is Row {
  ends_at: Moment,
  sold: Int,       // By the latest upload.
  available: Int,  // What the count found on the shelf, and what was put there later in the hour.
  taken: Int,      // What the hour's sales have taken off the shelf so far.
}

// It's negative if a correction gives some back.
fn CountedHour.left_to_take(self) -> Int { min(@sold, @available) - @taken }

fn CountedHour.is_changed_by(self, event: Event, at: Moment) -> Bool {
  match event {
    :sale(_) => at == @ends_at
    :delivery(to, _) | :move(to, _) => to is :shelf and at < @ends_at
    :count(_) => false
  }
}

// What these movements put on a product's shelf before the end of an hour.
spec fn shelved_by(movements: [Movement], id: Int, end: Moment) -> Int {
  movements.sum(each => {
    is_arrival = each.product_id == id and each.kind is :delivery | :move and each.at < end
    if is_arrival { max(each.change.shelf, 0) } else { 0 }
  })
}

// What they take off it for that hour's sales.
spec fn taken_by(movements: [Movement], id: Int, end: Moment) -> Int {
  movements.sum(each => {
    if each.product_id == id and each.kind is :sale and each.at == end {
      -each.change.shelf
    } else {
      0
    }
  })
}

// Returns the movements of an entry for the hour's product. Goods that were shelved in the hour may
// let more of its sales come off. That's a movement of its own, dated like the hour's other sales.
pub fn CountedHour.apply(
  edit self,
  edit stock: Stock,
  when: When,
  entry: Entry,
  late_limit: Int,
) -> List<Movement> {
  spec id = entry.product_id
  spec was = (old self)

  // The hour's figures follow the movements, in which a move to the back room counts for nothing.
  claim if succeeds {
    @ends_at == was.ends_at
      and @sold == was.sold
      and @available == was.available + shelved_by(result, id, was.ends_at)
      and @taken == was.taken + taken_by(result, id, was.ends_at)
  }

  // Whichever of its upload and its restocking is entered last, its sales have then taken off no
  // more than was there, no more than was sold, and all that those two allow.
  claim if succeeds and not (old stock).has_counted(:shelf, :earlier(was.ends_at)) {
    if self != was or (entry.event is :sale(_) and when.moment() == was.ends_at) {
      @taken == min(@sold, @available)
    }
  }

  if stock.has_counted(:shelf, when) or not @is_changed_by(entry.event, when.moment()) {
    return [apply_one(edit stock, when, entry, late_limit)]
  }

  var movements = List<Movement>()
  if entry.event is not :sale(_) {
    shelved = apply_one(edit stock, when, entry)
    @available += shelved.change.shelf
    movements.push(shelved)
    if @left_to_take() == 0 { return movements }
  }

  due = Entry { product_id: entry.product_id, event: :sale(@left_to_take()) }
  sale = apply_one(edit stock, :earlier(@ends_at), due)
  @taken -= sale.change.shelf
  movements + [sale]
}

data ProductHour is Row { product_id: Int, hour: CountedHour }

pub type CountedHours = Map<Int, CountedHour>  // By the product's id.

// Returns those that are uploaded, and that an entry dated `at` could change.
pub fn load(edit tx: Tx, store: Store, stocks: Stocks, at: Moment) -> CountedHours {
  // Such an hour ends at `at` or later, so its count was no earlier than this. That's seldom so,
  // and most entries need no statement.
  earliest_count = at - 1h
  ids = stocks.filter_map((id, stock) => {
    if stock.has_counted(:shelf, :earlier(earliest_count)) { id } else { none }
  })

  if ids.is_empty() { return Map() }

  // The movements up to a count add up to what it found.
  movements = access.movements(store)
  rows = tx.all<ProductHour>("""
    select stock.product_id, ends_at,
      coalesce((
        select units from {access.sales(store)}
        where sale.product_id = stock.product_id and sale.hour = uploaded.hour), 0) as sold,
      coalesce(available, 0)::bigint as available, coalesce(taken, 0)::bigint as taken
    from {access.stocks(store)}
      join (select hour, hour + interval '1 hour' as ends_at from {access.uploads(store)}) uploaded
        on uploaded.hour <= greatest(counted_at, shelf_counted_at)
          and greatest(counted_at, shelf_counted_at) < ends_at,
      lateral (
        select max(id) as count_id from {movements}
        where product_id = stock.product_id and kind = {Kind.count}) counted,
      lateral (
        select
          sum(shelf) filter (
            where id <= counted.count_id or (shelf > 0 and at < uploaded.ends_at)) as available,
          -sum(shelf) filter (
            where id > counted.count_id and kind = {Kind.sale} and at = uploaded.ends_at) as taken
        from {movements} where product_id = stock.product_id) moved
    where stock.product_id = any({ids}) and uploaded.hour between {earliest_count} and {at}
    """)
  Map.of(rows, row => (row.product_id, row.hour))
}

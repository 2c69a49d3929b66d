// Hourly uploads from the tills.
import json { Json }
import sql { Row }
import server/db { Tx }
import server/http
import server/verbs { Verbs }
import ./access { Feed }
import ./catalog { Sku }
import ./ledger
import ./movement { Entry }
import ./refusals { bad_field }
import ./stock { Units }
import ./stores { Time }
import ./traffic { Customers }

pub fn add_routes(edit router: http.Router<Text>) {
  router.with(catalog.long_lists, group => group.change("POST /sales", upload))
}

// `baskets` is how many of the hour's customers bought the product.
data Line is Json { sku: Sku, units: Units, baskets: Customers? = none }
type Lines = List<Line> where it.size <= catalog.max_lines

// An upload is the whole of its hour, so a product that it leaves out didn't sell.
data NewUpload is Json { hour: Time, customers: Customers, lines: Lines }

fn check_baskets(new: NewUpload) {
  claim succeeds == every line in new.lines {
    if line.baskets is some(baskets) {
      baskets <= line.units and baskets <= new.customers and (baskets > 0 or line.units == 0)
    }
  }

  for at, line in new.lines {
    baskets = line.baskets else continue
    if baskets > min(line.units, new.customers) {
      fail bad_field("lines[{at}].baskets", "can't be more than the units or the hour's customers")
    }

    if baskets == 0 and line.units > 0 {
      fail bad_field("lines[{at}].baskets", "can't be 0 on a line that has units")
    }
  }
}

fn check_upload(edit tx: Tx, feed: Feed, new: NewUpload) {
  clock = stores.zone_of(edit tx, feed.store).to_local(new.hour).time
  if clock.minute != 0 or new.hour != Moment.from_seconds(new.hour.seconds() - clock.second) {
    fail bad_field("hour", "must be on the hour, by the store's clock")
  }

  if new.hour + 1h > Clock.now() { fail bad_field("hour", "hasn't ended yet") }
  check_baskets(new)
  if new.customers == 0 and new.lines.any(line => line.units > 0) {
    fail bad_field("customers", "can't be 0 in an hour that had sales")
  }

  catalog.refuse_repeats("lines", new.lines.map(line => line.sku))
}

data SaleRow is Row { product_id: Int, hour: Moment, units: Int, baskets: Int? }

// A second upload for an hour replaces the first, and the stock changes only by what differs.
fn upload(feed: Feed, edit tx: Tx, new: NewUpload) {
  // The ledger gets only those differences, dated at the hour's end, so that it can tell whether a
  // count has seen them.
  claim ledger.post.calls.size <= 1
  claim if succeeds { ledger.post returned _ }
  claim before ledger.post(_, _, when, entries) {
    when == :earlier(new.hour + 1h)
      and any differences(_, _) returned changes { entries == changes }
  }

  check_upload(edit tx, feed, new)
  hour: Moment = new.hour
  ids = catalog.ids_of_lines(edit tx, feed.store, new.lines.map(line => line.sku))
  var sold = List<SaleRow>()
  for at, line in new.lines {
    if line.units > 0 {
      sold.push(SaleRow { product_id: ids[at], hour, units: line.units, baskets: line.baskets })
    }
  }

  tx.execute("""
    insert into {access.writable_uploads(feed)} (hour, customers)
    values ({hour}, {new.customers})
    on conflict (hour) do update set customers = excluded.customers
    """)

  // The test of `units` lets this use the index sale_by_upload.
  sales = access.writable_sales(feed)
  replaced =
    tx.execute_all<SaleRow>("delete from {sales} where hour = {hour} and units > 0 returning *")
  _ = tx.insert_all(sales, sold)
  _ = ledger.post(edit tx, feed.store, :earlier(hour + 1h), differences(replaced, sold))
}

spec fn units_of(sales: [SaleRow], id: Int) -> Int {
  sales.sum(sale => if sale.product_id == id { sale.units } else { 0 })
}

fn differences(before: [SaleRow], after: [SaleRow]) -> List<Entry> {
  // A product is charged just what's new, so a repeated upload is charged nothing.
  claim every entry in result {
    entry.event is :sale(units)
      and units != 0
      and units == units_of(after, entry.product_id) - units_of(before, entry.product_id)
  }

  // It's charged that once.
  claim every id: Int {
    units_of(after, id) == units_of(before, id) or any entry in result { entry.product_id == id }
  }

  claim every later in 0..result.size {
    every earlier in 0..later { result[earlier].product_id != result[later].product_id }
  }

  var extra = Map<Int, Int>()
  for at, sale in after {
    invariant every id: Int { (extra.get(id) else 0) == units_of(after[..at], id) }

    extra.get_or_insert(sale.product_id, 0) += sale.units
  }

  for at, sale in before {
    invariant every id: Int {
      (extra.get(id) else 0) == units_of(after, id) - units_of(before[..at], id)
    }

    extra.get_or_insert(sale.product_id, 0) -= sale.units
  }

  extra.retain((_, units) => units != 0)
  extra.map((product_id, units) => Entry { product_id, event: :sale(units) })
}

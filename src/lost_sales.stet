// What a store would have sold if its shelves had matched its records.
import json { Json }
import sql { Row }
import time { Date }
import server/db { Tx }
import server/http
import server/verbs { Verbs }
import ./access { Clerk, Manager }
import ./assess
import ./catalog { Price, Product }
import ./history { PeriodTotal }
import ./refusals { bad_field }
import ./stores
import ./suspicion { expected_in, to_hundredths }
import ./traffic { Silence, Traffic }

pub fn add_routes(edit router: http.Router<Text>) {
  router.with(assess.whole_store, group => group.query("GET /lost-sales", show_report))
}

// A silence that ended with a clerk finding the shelf empty. Its customers aren't saved, since
// uploads and closures for that time may still be entered.
data Outage is Row {
  product_id: Int,
  starts_at: Moment,
  ends_at: Moment,
  units: PeriodTotal,  // This and `customers` are the pace. A loss doesn't go by baskets.
  customers: PeriodTotal,
  price: Price,
}

// `last_sale` is the last hour with a sale that was over by the check.
fn Outage.silence(self, last_sale: Moment?, traffic: Traffic) -> Silence {
  spec since = result.since
  spec silent = traffic.hours
    .filter(upload => upload.hour >= since)
    .filter(upload => upload.hour + 1h <= @ends_at)

  // No time is lost from before the outage or its last sale, and none after those is left out.
  claim since >= @starts_at
  claim if last_sale is some(hour) { since >= hour + 1h }
  claim since == @starts_at or (last_sale is some(hour) and since == hour + 1h)
  claim result.customers == silent.sum(upload => upload.customers)

  start = if last_sale is some(hour) { max(@starts_at, hour + 1h) } else { @starts_at }
  traffic.silence_between(start, @ends_at)
}

// An outage, with what's now known of its product. Uploads that came after its check may show that
// the product was still selling for a while, or that the shelf had simply sold out.
data Checked is Row {
  outage: Outage,
  last_sale: Moment?,
  recorded: Int,  // The total of the record that the check was shown.
  // The sales of the whole hours between the previous count and the check.
  sold_then: Int,
  sold_now: Int,
  // The check's own hour: what it found, what deliveries and counts then added, and the sales.
  found: Int,
  added_in_hour: Int,
  sold_in_hour: Int,
}

fn Checked.lost_units(self, traffic: Traffic) -> F64 {
  spec outage = @outage
  spec sold_out = @recorded + @sold_then <= @sold_now
  spec sold_just_before = @sold_in_hour > @found + @added_in_hour

  // Nothing is lost once the whole record has sold, or if some sales in the check's own hour can
  // only have come before it. Any other loss is at the pace that was saved.
  claim if sold_out or sold_just_before {
    result == 0.0
  } else {
    identical(
      result,
      expected_in(outage.silence(@last_sale, traffic), outage.units, outage.customers),
    )
  }

  if @recorded - (@sold_now - @sold_then) <= 0 { return 0.0 }
  if @sold_in_hour > @found + @added_in_hour { return 0.0 }
  expected_in(@outage.silence(@last_sale, traffic), @outage.units, @outage.customers)
}

// Call this before the count is in the ledger, since that ends the silence.
pub fn record_outage(edit tx: Tx, clerk: Clerk, product: Product, now: Moment) {
  evidence = assess.evidence_of(edit tx, clerk.store, product) else return
  tx.insert(access.writable_outages(clerk), Outage {
    product_id: product.id,
    starts_at: evidence.silence.since,
    ends_at: now,
    units: evidence.pace.units,
    customers: evidence.pace.customers,
    price: product.price,
  })
}

// These are estimates and not accounts, so they're floats.
data Loss is Json { sku: Text, name: Text, units: F64, revenue: F64 }

fn loss_of(sku: Str, name: Str, price: Price, units: F64) -> Loss {
  Loss { sku, name, units, revenue: units * F64(price.units) / 100.0 }
}

// An outage's check is the count of the same moment. It found nothing on the shelf, so its change
// there undid the figure that it was shown. Sales never touch the back room's figure, and those
// that were entered after the check changed nothing.
fn load_checked(edit tx: Tx, manager: Manager, start: Moment, end: Moment) -> List<Checked> {
  (sales, movements) = (access.sales(manager.store), access.movements(manager.store))
  tx.all<Checked>("""
    select product_id, starts_at, ends_at, units, customers, price,
      (select max(hour) from {sales}
        where product_id = outage.product_id
          and hour <= outage.ends_at - interval '1 hour') as last_sale,
      (earlier.back - counted.shelf)::bigint as recorded,
      (select coalesce(-sum(shelf), 0)::bigint from {movements}
        where product_id = outage.product_id and kind = 'sale'
          and at > earlier.counted_at + interval '1 hour' and at <= outage.ends_at) as sold_then,
      (select coalesce(sum(sale.units), 0) from {sales}
        where product_id = outage.product_id
          and hour > earlier.counted_at and hour <= outage.ends_at - interval '1 hour') as sold_now,
      (earlier.back + counted.back)::bigint as found,
      (select coalesce(sum(greatest(shelf + back, 0)), 0)::bigint from {movements}
        where product_id = outage.product_id and kind in ('delivery', 'count')
          and id > counted.id and at < own_hour.hour + interval '1 hour') as added_in_hour,
      coalesce(own_hour.sold, 0) as sold_in_hour
    from {access.outages(manager)}
      left join lateral (
        select hour, sale.units as sold from {sales}
        where product_id = outage.product_id
          and hour > outage.ends_at - interval '1 hour' and hour <= outage.ends_at
        limit 1) own_hour on true,
      lateral (
        select id, shelf, back from {movements}
        where product_id = outage.product_id and kind = 'count' and at = outage.ends_at
        order by id limit 1) counted,
      lateral (
        select coalesce(sum(back), 0) as back,
          coalesce(max(at) filter (where kind = 'count'), '-infinity') as counted_at
        from {movements}
        where product_id = outage.product_id and kind <> 'sale' and id < counted.id) earlier
    where ends_at >= {start} and ends_at < {end} order by ends_at
    """)
}

fn confirmed_losses(
  edit tx: Tx,
  manager: Manager,
  products: [Product],
  traffic: Traffic,
  start: Moment,
  end: Moment,
) -> List<Loss> {
  by_product = load_checked(edit tx, manager, start, end).group_by(each => each.outage.product_id)
  var losses = List<Loss>()
  for product in products {
    for each in by_product.get(product.id) else continue {
      losses.push(loss_of(product.sku, product.name, each.outage.price, each.lost_units(traffic)))
    }
  }

  losses
}

const max_products = 100

// The totals cover every product, and the list has the costliest.
data Summary is Json { units: F64, revenue: F64, products: List<Loss> }

fn summarize(losses: [Loss]) -> Summary {
  var by_sku = Map<Text, Loss>(), units = 0.0, revenue = 0.0
  for loss in losses {
    if loss.units == 0.0 { continue }
    edit total = by_sku.get_or_insert(loss.sku, Loss { ..copy loss, units: 0.0, revenue: 0.0 })
    total.units += loss.units
    total.revenue += loss.revenue
    units += loss.units
    revenue += loss.revenue
  }

  costliest = by_sku.values().sorted_by(loss => -loss.revenue)
  products = costliest.first_items(max_products).map(loss => Loss {
    ..copy loss,
    units: to_hundredths(loss.units),
    revenue: to_hundredths(loss.revenue),
  })

  Summary { units: to_hundredths(units), revenue: to_hundredths(revenue), products }
}

type Day = Date where 2000 <= it.year <= 9998, "must be in the years 2000 to 9998"
data Period is http.Query { from: Day? = none, to: Day? = none }

fn shifted(day: Date, days: Int) -> Date {
  day.plus_days(days) else panic("a Day has room around it")
}

// `confirmed` is for the checks in the period, and `suspected` is for the silences going on now.
data Report is Json { from: Date, to: Date, confirmed: Summary, suspected: Summary }

fn show_report(manager: Manager, edit tx: Tx, period: Period) -> Report {
  zone = stores.zone_of(edit tx, manager.store)
  to: Date = period.to else zone.to_local(Clock.now()).date
  from: Date = period.from else shifted(to, -27)
  if from > to { fail bad_field("from", "that's after the last day") }

  (start, end) = (zone.start_of_day(from), zone.start_of_day(shifted(to, 1)))
  traffic = assess.traffic_of(edit tx, manager.store)
  products = catalog.all(edit tx, manager.store)
  confirmed = confirmed_losses(edit tx, manager, products, traffic, start, end)
  suspected = assess.suspects(edit tx, manager.store, products, traffic).map(suspect => {
    product = suspect.product
    loss_of(product.sku, product.name, product.price, suspect.evidence.expected_units())
  })

  Report { from, to, confirmed: summarize(confirmed), suspected: summarize(suspected) }
}

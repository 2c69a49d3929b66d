// The report of what a store would have sold if its shelves had matched its records.
import json { Json }
import time { Date }
import server/db { Tx }
import server/http
import server/verbs { Verbs }
import ./access { Manager }
import ./assess
import ./catalog { Price, Product }
import ./checked_outages
import ./refusals { bad_field }
import ./stores
import ./suspicion { to_hundredths }
import ./traffic { Traffic }

pub fn add_routes(edit router: http.Router<Text>) {
  router.with(assess.whole_store, group => group.query("GET /lost-sales", show_report))
}

// These are estimates and not accounts, so they're floats.
data Loss is Json { sku: Text, name: Text, units: F64, revenue: F64 }

fn loss_of(sku: Str, name: Str, price: Price, units: F64) -> Loss {
  Loss { sku, name, units, revenue: units * F64(price.units) / 100.0 }
}

fn confirmed_losses(
  edit tx: Tx,
  manager: Manager,
  products: [Product],
  traffic: Traffic,
  start: Moment,
  end: Moment,
) -> List<Loss> {
  checked = checked_outages.load(edit tx, manager, start, end)
  by_product = checked.group_by(each => each.outage.product_id)
  var losses = List<Loss>()
  for product in products {
    for each in by_product.get(product.id) else continue {
      losses.push(loss_of(product.sku, product.name, each.outage.price, each.lost_units(traffic)))
    }
  }

  losses
}

const max_products = 100

// The totals cover every product, and the list has the costliest.
data Summary is Json { units: F64, revenue: F64, products: List<Loss> }

fn summarize(losses: [Loss]) -> Summary {
  var by_sku = Map<Text, Loss>(), units = 0.0, revenue = 0.0
  for loss in losses {
    if loss.units == 0.0 { continue }
    edit total = by_sku.get_or_insert(loss.sku, Loss { ..copy loss, units: 0.0, revenue: 0.0 })
    total.units += loss.units
    total.revenue += loss.revenue
    units += loss.units
    revenue += loss.revenue
  }

  costliest = by_sku.values().sorted_by(loss => -loss.revenue)
  products = costliest.first_items(max_products).map(loss => Loss {
    ..copy loss,
    units: to_hundredths(loss.units),
    revenue: to_hundredths(loss.revenue),
  })

  Summary { units: to_hundredths(units), revenue: to_hundredths(revenue), products }
}

type Day = Date where 2000 <= it.year <= 9998, "must be in the years 2000 to 9998"
data Period is http.Query { from: Day? = none, to: Day? = none }

fn shifted(day: Date, days: Int) -> Date {
  day.plus_days(days) else panic("a Day has room around it")
}

// `confirmed` is for the checks in the period, and `suspected` is for the silences going on now.
data Report is Json { from: Date, to: Date, confirmed: Summary, suspected: Summary }

fn show_report(manager: Manager, edit tx: Tx, period: Period) -> Report {
  zone = stores.zone_of(edit tx, manager.store)
  to: Date = period.to else zone.to_local(Clock.now()).date
  from: Date = period.from else shifted(to, -27)
  if from > to { fail bad_field("from", "that's after the last day") }

  (start, end) = (zone.start_of_day(from), zone.start_of_day(shifted(to, 1)))
  traffic = assess.traffic_of(edit tx, manager.store)
  products = catalog.all(edit tx, manager.store)
  confirmed = confirmed_losses(edit tx, manager, products, traffic, start, end)
  suspected = assess.suspects(edit tx, manager.store, products, traffic).map(suspect => {
    product = suspect.product
    loss_of(product.sku, product.name, product.price, suspect.evidence.expected_units())
  })

  Report { from, to, confirmed: summarize(confirmed), suspected: summarize(suspected) }
}

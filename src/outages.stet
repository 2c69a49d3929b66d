// What a check saves when it finds the shelf empty, so that the report can estimate what was lost.
import sql { Row }
import server/db { Tx }
import ./access { Clerk }
import ./assess
import ./catalog { Price, Product }
import ./history { PeriodTotal }
import ./traffic { Silence, Traffic }

// The product sold this many units while this many customers came. A loss doesn't go by baskets.
pub data UnitPace is Row { units: PeriodTotal, customers: PeriodTotal }

// A silence that ended with a clerk finding the shelf empty. Its customers aren't saved, since
// uploads and closures for that time may still be entered.
pub data Outage is Row {
  product_id: Int,
  starts_at: Moment,
  ends_at: Moment,
  pace: UnitPace,
  price: Price,
}

// `last_sale` is the last hour with a sale that was over by the check.
pub fn Outage.silence(self, last_sale: Moment?, traffic: Traffic) -> Silence {
  spec since = result.since
  spec silent = traffic.hours
    .filter(upload => upload.hour >= since)
    .filter(upload => upload.hour + 1h <= @ends_at)

  // No time is lost from before the outage or its last sale, and none after those is left out.
  claim since >= @starts_at
  claim if last_sale is some(hour) { since >= hour + 1h }
  claim since == @starts_at or (last_sale is some(hour) and since == hour + 1h)
  claim result.customers == silent.sum(upload => upload.customers)

  start = if last_sale is some(hour) { max(@starts_at, hour + 1h) } else { @starts_at }
  traffic.silence_between(start, @ends_at)
}

// Call this before the count is in the ledger, since that ends the silence.
pub fn record(edit tx: Tx, clerk: Clerk, product: Product, now: Moment) {
  evidence = assess.evidence_of(edit tx, clerk.store, product) else return
  tx.insert(access.writable_outages(clerk), Outage {
    product_id: product.id,
    starts_at: evidence.silence.since,
    ends_at: now,
    pace: UnitPace { units: evidence.pace.units, customers: evidence.pace.customers },
    price: product.price,
  })
}

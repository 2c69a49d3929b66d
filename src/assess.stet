// Reads a store's records, and judges its products by them. Nothing here is saved, so a late upload
// or a closure that's entered afterward changes the judgment at once.
import sql { Row }
import server/db { Tx }
import server/http
import ./access { Store }
import ./catalog { Product }
import ./history { History, Sale, Sighting }
import ./opening_hours
import ./suspicion { Candidate, Evidence }
import ./traffic { Traffic, Upload }

// The limits for a route that reads a store's whole history.
pub const whole_store = http.Options { cpu: 5s, time_limit: 60s }

pub fn traffic_of(edit tx: Tx, store: Store) -> Traffic {
  uploads = tx.all<Upload>("select * from {access.uploads(store)} order by hour")
  Traffic(opening_hours.calendar_of(edit tx, store), uploads)
}

data Past is Row {
  id: Int,
  hours: List<Moment>,
  units: List<Int>,
  seen_at: List<Moment>,
  seen_as: List<history.Shelf>,
}

fn Past.history(self) -> History {
  History {
    sales: List.filled_by(@hours.size, i => Sale { hour: @hours[i], units: @units[i] }),
    sightings: List.filled_by(@seen_at.size, i => Sighting { at: @seen_at[i], shelf: @seen_as[i] }),
  }
}

// Calls `visit` with each product's history, which goes back far enough to give its pace at
// `earliest` or at its last sale. They're read in batches, so a large store needs little memory.
pub fn each_history(
  edit tx: Tx,
  store: Store,
  products: [Product],
  earliest: Moment,
  visit: fn(Product, History),
) {
  (sales, movements) = (access.sales(store), access.movements(store))
  for batch in products.chunks(500) {
    pasts = tx.all<Past>("""
      select wanted.id,
        coalesce(sold.hours, '\{}') as hours, coalesce(sold.units, '\{}') as units,
        coalesce(seen.times, '\{}') as seen_at, coalesce(seen.shelves, '\{}') as seen_as
      from unnest({batch.map(product => product.id)}::bigint[]) with ordinality as wanted (id, place),
        lateral (
          select least(max(hour), {earliest}) - {history.pace_period}::interval as start
          from {sales} where product_id = wanted.id) recent,
        lateral (
          select array_agg(hour order by hour) as hours, array_agg(units order by hour) as units
          from {sales} where product_id = wanted.id and hour >= recent.start) sold,
        lateral (
          select array_agg(at order by at, movement.id) as times,
            array_agg(sighting order by at, movement.id) as shelves
          from {movements}
          where product_id = wanted.id and sighting is not null and at >= recent.start) seen
      order by wanted.place
      """)
    for at, product in batch { visit(product, pasts[at].history()) }
  }
}

pub fn evidence_of(edit tx: Tx, store: Store, product: Product) -> Evidence? {
  traffic = traffic_of(edit tx, store)
  var evidence: Evidence? = none
  each_history(edit tx, store, [product], Clock.now(), (_, past) => {
    evidence = suspicion.evidence_of(product.stock, past, traffic)
  })

  evidence
}

pub data Suspect { product: Product, evidence: Evidence }

// Returns all of the store's suspects, with the most suspicious first.
pub fn suspects(edit tx: Tx, store: Store, traffic: Traffic) -> List<Suspect> {
  products = tx.all<Product>("select * from {catalog.products(store)} order by sku")
  var candidates = List<Candidate>()
  each_history(edit tx, store, products, Clock.now(), (product, past) => {
    if suspicion.evidence_of(product.stock, past, traffic) is some(evidence) {
      candidates.push(Candidate { product_id: product.id, evidence })
    }
  })

  by_id = Map.of(products, product => (product.id, product))
  suspicion.suspects(candidates).map(each => Suspect {
    product: by_id.get(each.product_id) else panic("a candidate is one of the products"),
    evidence: each.evidence,
  })
}

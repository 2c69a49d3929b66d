// Reads a store's records, and judges its products by them. Nothing here is saved, so a late upload
// or a closure that's entered afterward changes the judgment at once.
import sql { Row }
import server/db { Tx }
import server/http
import ./access { Store }
import ./catalog { Product }
import ./history { History, Sale }
import ./movement { Kind, Movement }
import ./opening_hours
import ./sightings
import ./stock { Levels }
import ./suspicion { Candidate, Evidence }
import ./traffic { Traffic, Upload }

// The limits for a route that reads a store's whole history.
pub const whole_store = http.Options { cpu: 5s, time_limit: 60s }

pub fn traffic_of(edit tx: Tx, store: Store) -> Traffic {
  uploads = tx.all<Upload>("select * from {access.uploads(store)} order by hour")
  Traffic(opening_hours.calendar_of(edit tx, store), uploads)
}

data Past is Row {
  id: Int,
  hours: List<Moment>,
  units: List<Int>,
  baskets: List<Int?>,
  moved_at: List<Moment>,
  kinds: List<Kind>,
  to_shelf: List<Int>,
  to_back: List<Int>,
  seen_as: List<sightings.Shelf?>,
}

fn Past.history(self, recorded: Levels) -> History {
  var movements = List.filled_by(@moved_at.size, i => Movement {
    product_id: @id,
    kind: @kinds[i],
    at: @moved_at[i],
    change: Levels { shelf: @to_shelf[i], back: @to_back[i] },
    sighting: @seen_as[i],
  })

  // Postgres gives them in its index's order, since it would take longer to sort them.
  movements.sort_by(each => (each.at, each.kind is not :sale))
  History {
    sales: List.filled_by(@hours.size, i => Sale {
      hour: @hours[i],
      units: @units[i],
      baskets: @baskets[i],
    }),
    sightings: sightings.in_movements(recorded, movements),
  }
}

// Calls `visit` with each product's history, which goes back far enough to give its pace at
// `earliest` or at its last sale. They're read in batches, so a large store needs little memory.
pub fn each_history(
  edit tx: Tx,
  store: Store,
  products: [Product],
  earliest: Moment,
  visit: fn(Product, History),
) {
  (sales, movements) = (access.sales(store), access.movements(store))
  for batch in products.chunks(500) {
    pasts = tx.all<Past>("""
      select wanted.id,
        coalesce(sold.hours, '\{}') as hours, coalesce(sold.units, '\{}') as units,
        coalesce(sold.baskets, '\{}') as baskets,
        coalesce(moved.times, '\{}') as moved_at, coalesce(moved.kinds, '\{}') as kinds,
        coalesce(moved.to_shelf, '\{}') as to_shelf, coalesce(moved.to_back, '\{}') as to_back,
        coalesce(moved.seen_as, '\{}') as seen_as
      from unnest({batch.map(product => product.id)}::bigint[]) with ordinality as wanted (id, place),
        lateral (
          select least(max(hour), {earliest}) - {history.pace_period}::interval as start
          from {sales} where product_id = wanted.id) recent,
        lateral (
          select array_agg(hour) as hours, array_agg(units) as units, array_agg(baskets) as baskets
          from (
            select hour, units, baskets from {sales}
            where product_id = wanted.id and hour >= recent.start
            order by hour) by_hour) sold,
        lateral (
          select array_agg(at) as times, array_agg(kind) as kinds, array_agg(shelf) as to_shelf,
            array_agg(back) as to_back, array_agg(sighting) as seen_as
          from (
            select at, kind, shelf, back, sighting from {movements}
            where product_id = wanted.id and at >= recent.start
            order by at, movement.id) by_date) moved
      order by wanted.place
      """)
    for at, product in batch { visit(product, pasts[at].history(product.stock)) }
  }
}

pub fn evidence_of(edit tx: Tx, store: Store, product: Product) -> Evidence? {
  traffic = traffic_of(edit tx, store)
  var evidence: Evidence? = none
  each_history(edit tx, store, [product], Clock.now(), (_, past) => {
    evidence = suspicion.evidence_of(product.stock, past, traffic)
  })

  evidence
}

pub data Suspect { product: Product, evidence: Evidence }

// Returns the suspects among these products, with the most suspicious first.
pub fn suspects(edit tx: Tx, store: Store, products: [Product], traffic: Traffic) -> List<Suspect> {
  var candidates = List<Candidate>()
  each_history(edit tx, store, products, Clock.now(), (product, past) => {
    if suspicion.evidence_of(product.stock, past, traffic) is some(evidence) {
      candidates.push(Candidate { product_id: product.id, evidence })
    }
  })

  by_id = Map.of(products, product => (product.id, product))
  suspicion.suspects(candidates).map(each => Suspect {
    product: by_id.get(each.product_id) else panic("a candidate is one of the products"),
    evidence: each.evidence,
  })
}

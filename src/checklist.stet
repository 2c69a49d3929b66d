// The short list of products that a clerk should go and look at.
import json { Json }
import server/db { Tx }
import server/http
import server/row
import server/verbs { Verbs }
import ./access { Clerk, Store }
import ./assess { Suspect }
import ./catalog { Product }
import ./hints { Hint, Overseller }
import ./movement { Kind }
import ./stock { Levels }
import ./suspicion
import ./traffic { Silence, Traffic }

// It's a `query`, so it can't save anything.
pub fn add_routes(edit router: http.Router<Text>) {
  router.with(assess.whole_store, group => group.query("GET /checklist", show_checklist))
}

type Length = Int where 1 <= it <= 50
data Wanted is http.Query { limit: Length = 10 }

data Item is Json {
  sku: Text,
  name: Text,
  recorded: Levels,
  silence: Silence,
  expected_baskets: F64,
  expected_units: F64,
  chance_of_silence: F64,
  hints: List<Hint>,
}

// `judged_until` tells a list that's empty because all is well from one whose uploads have stopped.
data Checklist { judged_until: Moment?, suspects: Int, items: List<Item> }
Checklist is Json { writes_null = true }

fn show_checklist(clerk: Clerk, edit tx: Tx, wanted: Wanted) -> Checklist {
  traffic = assess.traffic_of(edit tx, clerk.store)
  products = catalog.all(edit tx, clerk.store)
  suspects = assess.suspects(edit tx, clerk.store, products, traffic)
  listed = suspects.first_items(wanted.limit)
  oversellers = find_oversellers(edit tx, clerk.store, listed, traffic)
  items = listed.map(suspect => Item {
    sku: suspect.product.sku,
    name: suspect.product.name,
    recorded: suspect.product.stock,
    silence: suspect.evidence.silence,
    expected_baskets: suspicion.to_hundredths(suspect.evidence.expected_baskets()),
    expected_units: suspicion.to_hundredths(suspect.evidence.expected_units()),
    chance_of_silence: suspect.evidence.chance_of_silence(),
    hints: hints.for_product(
      suspect.product,
      oversellers.get(suspect.product.id) else [],
      delivered_in_silence(edit tx, clerk.store, suspect, traffic),
    ),
  })

  judged_until = traffic.hours.last().map(upload => upload.hour + 1h)
  Checklist { judged_until, suspects: suspects.size, items }
}

// Returns them by the suspect's id. Each family's history is read once, however many suspects it
// has.
fn find_oversellers(
  edit tx: Tx,
  store: Store,
  listed: [Suspect],
  traffic: Traffic,
) -> Map<Int, List<Overseller>> {
  var found = Map<Int, List<Overseller>>()
  for family in Set.of(listed.filter_map(suspect => suspect.product.family)) {
    silent = listed.filter(suspect => suspect.product.family == family)
    earliest = silent.map(suspect => suspect.evidence.silence.since).min()
      else panic("the family is a suspect's")
    members = tx.all<Product>(
      "select * from {catalog.products(store)} where family = {family} order by sku"
    )
    assess.each_history(edit tx, store, members, earliest, (similar, past) => {
      for suspect in silent {
        if suspect.product.id == similar.id { continue }
        if hints.overseller(similar, past, suspect.evidence.silence, traffic) is some(overseller) {
          found.get_or_insert(suspect.product.id, []).push(overseller)
        }
      }
    })
  }

  found
}

// A delivery counts only once it has been seen not to sell.
fn delivered_in_silence(edit tx: Tx, store: Store, suspect: Suspect, traffic: Traffic) -> Int {
  last_chance = traffic.hours.last_where(upload => upload.customers > 0)
    else panic("a suspect's silence had customers")
  row.required(tx.one<Int>("""
    select coalesce(sum(shelf + back), 0)::bigint from {access.movements(store)}
    where product_id = {suspect.product.id} and kind = {Kind.delivery}
      and at between {suspect.evidence.silence.since} and {last_chance.hour}
    """))
}

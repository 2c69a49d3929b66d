// A store's products. Nothing here changes their stock.
import error
import json { Json }
import sql { Row }
import server/db { Page, Tx }
import server/http
import server/owned
import server/verbs { Verbs }
import ./access { Clerk, Manager, Store }
import ./refusals { bad_field }
import ./stock { Levels }
import ./stores { Name }

pub fn add_routes(edit router: http.Router<Text>) {
  router.with(long_lists, group => group.change("POST /products", save_products))
  router.query("GET /products", list_products)
  router.query("GET /products/:sku", show_product)
}

// The most products that one request may name, and the limits for a route that takes so many.
pub const max_lines = 50_000
pub const long_lists = http.Options { max_body: 8 << 20, cpu: 5s, time_limit: 60s }

const sku_characters = ascii_set_where(c => c is 'a'..='z' | 'A'..='Z' | '0'..='9' | '-' | '_')

pub type Sku = Text
  where 1 <= it.size <= 64 and it.bytes.all(c => sku_characters.has(c)),
    "must be 1 to 64 letters, digits, hyphens or underscores"

pub type Money = Decimal(2)
pub type Price = Money where 0 <= it <= 1_000_000_000
type CaseSize = Int where 1 <= it <= 10_000

// Products in one family, such as the flavors of a jam, are easily taken for each other.
data Listing is Json, Row {
  sku: Sku,
  name: Name,
  family: Name? = none,
  price: Price,
  case_size: CaseSize = 1,
}

pub data Product is Json, Row {
  id: Int,
  sku: Text,
  name: Text,
  family: Text?,
  price: Price,
  case_size: CaseSize,
  stock: Levels,
}

// The `limit` makes Postgres look up each product's stock by its key, as a plain join might not.
pub fn products(store: Store) -> sql.Rows<Product> {
  """
    select product.id, sku, name, family, price, case_size,
      coalesce(shelf, 0) as shelf, coalesce(back, 0) as back
    from {access.products(store)} left join lateral (
      select shelf, back from {access.stocks(store)} where product_id = product.id limit 1) levels
      on true
    """
}

pub fn all(edit tx: Tx, store: Store) -> List<Product> {
  tx.all<Product>("select * from {products(store)} order by sku")
}

pub fn find(edit tx: Tx, store: Store, sku: Str) -> Product {
  error.found(tx.one<Product>("select * from {products(store)} where sku = {sku}"))
}

data Identity is Row { id: Int, sku: Text }

// Returns the id of the product in each of a request's `lines`.
pub fn ids_of_lines(edit tx: Tx, store: Store, skus: [Sku]) -> List<Int> {
  rows = tx.all<Identity>("select id, sku from {access.products(store)} where sku = any({skus})")
  known = Map.of(rows, row => (row.sku, row.id))
  var ids = List<Int>()
  for at, sku in skus {
    id = known.get(sku) else fail bad_field(
      "lines[{at}].sku",
      "the store has no such product",
      code: "unknown_product",
    )
    ids.push(id)
  }

  ids
}

// Refuses a request whose list, in the field `list`, has a product twice.
pub fn refuse_repeats(list: Str, skus: [Sku]) {
  var seen = Set<Text>()
  for at, sku in skus {
    if seen.has(sku) {
      fail bad_field("{list}[{at}].sku", "that product is listed twice")
    }

    seen.add(sku)
  }
}

data Listings is Json { products: List<Listing> where it.size <= max_lines }

fn save_products(manager: Manager, edit tx: Tx, new: Listings) {
  refuse_repeats("products", new.products.map(listing => listing.sku))
  _ = tx.insert_all(access.catalog(manager), new.products, on_conflict: """
    (sku) do update set name = excluded.name, family = excluded.family, price = excluded.price,
      case_size = excluded.case_size
    """)
}

fn list_products(clerk: Clerk, edit tx: Tx, paging: owned.Wanted<500>) -> Page<Product> {
  tx.page<Product>(products(clerk.store), "sku", paging.page())
}

fn show_product(clerk: Clerk, edit tx: Tx, sku: Str) -> Product { find(edit tx, clerk.store, sku) }

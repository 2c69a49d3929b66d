// What the scenes share: a shop to play in, and one helper for each request and each reading.
import json
import sql
import time
import server/db
import server/scenarios { Reply, TestClient, as_user, move_clock }
import server/test_db
import /src/calendar { Opening, Weekday }
import /src/main { admin_token }
import /src/stock { Levels }

with scenarios

// ## Time

// The clock starts on Monday, March 1, just after 09:00 UTC. Day 0 is the day before.
pub fn march(day: Int, hour: Int) -> Moment {
  (time.parse("2027-03-01T00:00:00Z") else panic("that's a time")) + 24h * (day - 1) + 1h * hour
}

// Hour 0 began 40 hours before the clock starts.
pub fn hour_number(n: Int) -> Moment { march(1, 9) - 40h + 1h * n }

pub fn set_clock(to: Moment) { move_clock(to - Clock.now()) }

// An hour is open and uploaded, or has a closure, or its upload is missing.
pub type Coverage = open | closed | missing

// ## Setting up a shop

fn with_token(name: Str, token: Str) -> TestClient {
  as_user(name).with_header("authorization", "Bearer {token}")
}

pub fn admin() -> TestClient { with_token("admin", admin_token) }

pub fn daily(opens: Int, closes: Int) -> List<Opening> {
  [Opening { days: Weekday.all.map(each => each), opens, closes }]
}

// Unless it's always open, its hours are from 08:00 to 20:00.
pub fn add_store(
  client: TestClient,
  name: Str,
  time_zone: Str = "UTC",
  is_always_open: Bool = false,
) -> Reply {
  week = if is_always_open { daily(0, 24) } else { daily(8, 20) }
  body = json.object().put("name", name).put("time_zone", time_zone).put("week", week)
  client.post("/stores", body.finish())
}

pub fn add_account(manager: TestClient, name: Str, role: Str) -> Reply {
  manager.post("/accounts", json.object().put("name", name).put("role", role).finish())
}

pub const groceries: Str = """
  \{"products": [
    \{"sku": "apricot", "name": "Apricot jam", "family": "jam", "price": 3.50, "case_size": 6},
    \{"sku": "peach", "name": "Peach jam", "family": "jam", "price": 3.25, "case_size": 6},
    \{"sku": "tea", "name": "Green tea", "price": 2}]}
  """

pub data Shop { manager: TestClient, clerk: TestClient, feed: TestClient }

// It has a manager, a clerk, a feed and these products, and no stock or sales yet.
pub fn open_shop(
  name: Str = "High Street",
  time_zone: Str = "UTC",
  is_always_open: Bool = false,
  products: Str = groceries,
) -> Shop {
  id = add_store(admin(), name, time_zone, is_always_open).int_at("id")
  added = admin().post("/stores/{id}/managers", json.object().put("name", "{name} boss").finish())
  manager = with_token("{name} boss", added.text_at("token"))
  clerk = with_token("{name} clerk", add_account(manager, "{name} clerk", "clerk").text_at("token"))
  feed = with_token("{name} feed", add_account(manager, "{name} feed", "feed").text_at("token"))
  expect manager.post("/products", products).status() == 204
  Shop { manager, clerk, feed }
}

// Each product sells at its pace in the first three hours of February 27, to 100 customers an hour.
// That leaves 6 apricot jams on the shelf, 20 peach and 20 teas.
pub fn trading_shop(name: Str = "High Street") -> Shop {
  shop = open_shop(name)
  for (sku, units) in [("apricot", 12), ("peach", 23), ("tea", 29)] {
    expect deliver(shop, "{name} {sku}", sku, units, "shelf", march(-1, 8)).status() == 201
  }

  paces: List<Sold> = [line_of("apricot", 2), line_of("peach", 1), line_of("tea", 3)]
  sell(shop, march(-1, 8), paces, hours: 3)
  shop
}

pub data Product is json.Json { sku: Text, name: Text, price: Int, family: Text? = none }

// It's always open, and each product costs 1. Their stock was delivered as hour `first` began.
pub fn stocked_shop(
  skus: [Str],
  shelf: Int = 200,
  back: Int = 0,
  first: Int = 0,
  family: Text? = none,
  time_zone: Str = "UTC",
) -> Shop {
  products = skus.map(sku => Product { sku, name: sku, family, price: 1 })
  body = json.object().put("products", products).finish()
  shop = open_shop(time_zone: time_zone, is_always_open: true, products: body)
  for sku in skus {
    for (units, to) in [(shelf, "shelf"), (back, "back")] {
      if units == 0 { continue }
      expect deliver(shop, "{sku} {to}", sku, units, to, hour_number(first)).status() == 201
    }
  }

  shop
}

// A stocked shop whose jam sold 2 in each of its first three hours, and none in the silent hours
// after them. By default its record is (6, 6), and it's listed with 6 expected units.
pub fn jam_shop(
  shelf: Int = 12,
  back: Int = 6,
  first: Int = 0,
  silent_hours: Int = 3,
  time_zone: Str = "UTC",
) -> Shop {
  shop = stocked_shop(["jam"], shelf, back, first, time_zone: time_zone)
  sell(shop, hour_number(first), [line_of("jam", 2)], hours: 3)
  sell(shop, hour_number(first + 3), [], silent_hours)
  expect stock_of(shop, "jam") == (shelf - 6, back)
  shop
}

// Makes the rows what an older build would have saved.
pub fn edit_rows(statement: Sql) {
  with db.Pool = db.new_pool(), db.Db = test_db.of_scene() {
    _ = db.execute(db.unchecked(statement))
  }
}

// ## Requests

pub fn deliver(
  shop: Shop,
  reference: Str,
  sku: Str,
  units: Int,
  to: Str,
  at: Moment? = none,
) -> Reply {
  line = json.object().put("sku", sku).put("units", units).put("to", to).finish()
  time = if at is some(moment) { json.encode(moment) } else { "null" }
  shop.clerk.post(
    "/deliveries",
    "\{\"reference\":\"{reference}\",\"at\":{time},\"lines\":[{line}]}",
  )
}

pub fn move(clerk: TestClient, sku: Str, units: Int, to: Str, at: Moment? = none) -> Reply {
  body = json.object().put("sku", sku).put("units", units).put("to", to).put("at", at)
  clerk.post("/moves", body.finish())
}

// Here and in `add_closure`, a time is a Moment, or text that's sent as it's written.
pub fn set_hours<T: json.Json>(client: TestClient, since: T, week: List<Opening>) -> Reply {
  client.put("/opening-hours", json.object().put("since", since).put("week", week).finish())
}

pub fn add_closure<T: json.Json>(client: TestClient, starts_at: T, ends_at: T) -> Reply {
  client.post(
    "/closures",
    json.object().put("starts_at", starts_at).put("ends_at", ends_at).finish(),
  )
}

pub data Sold is json.Json { sku: Text, units: Int, baskets: Int? = none }

pub fn line_of(sku: Str, units: Int, baskets: Int? = none) -> Sold { Sold { sku, units, baskets } }

pub fn upload(client: TestClient, hour: Moment, lines: List<Sold>, customers: Int = 100) -> Reply {
  body = json.object().put("hour", hour).put("customers", customers).put("lines", lines)
  client.post("/sales", body.finish())
}

// Uploads the same sales for each of `hours` hours in a row.
pub fn sell(shop: Shop, first: Moment, lines: List<Sold>, hours: Int = 1, customers: Int = 100) {
  for n in 0..hours {
    expect upload(shop.feed, first + 1h * n, lines, customers).status() == 204
  }
}

pub fn levels(pair: (Int, Int)) -> Levels { Levels { shelf: pair.0, back: pair.1 } }

data Found is json.Json { shelf: Int, back: Int? }

// Both pairs are the shelf's figure and the back room's. A check of the shelf alone has
// `none` for the back room.
pub fn send_check(
  client: TestClient,
  sku: Str,
  recorded: (Int, Int),
  found: (Int, Int?),
  note: Text? = none,
) -> Reply {
  body = json.object().put("sku", sku).put("recorded", levels(recorded)).put("note", note)
  client.post("/checks", body.put("found", Found { shelf: found.0, back: found.1 }).finish())
}

// ## Reading replies

pub fn refuses(reply: Reply, field: Str) -> Bool {
  reply.status() == 400 and reply.text_at("field") == field
}

// Returns one field of each item in a reply's list.
pub fn column(reply: Reply, list: Str, field: Str) -> List<Text> {
  List.filled_by(reply.int_at("{list}.size"), i => reply.text_at("{list}.{i}.{field}"))
}

pub fn pair_at(reply: Reply, path: Str) -> (Int, Int) {
  (reply.int_at("{path}.shelf"), reply.int_at("{path}.back"))
}

// Returns the shelf's figure and the back room's, and checks that the movements add up to them.
pub fn stock_of(shop: Shop, sku: Str) -> (Int, Int) {
  (product, movements) =
    (shop.clerk.get("/products/{sku}"), shop.clerk.get("/products/{sku}/movements"))
  var shelf = 0, back = 0
  for i in 0..movements.int_at("items.size") {
    shelf += movements.int_at("items.{i}.change.shelf")
    back += movements.int_at("items.{i}.change.back")
  }

  expect product.int_at("stock.shelf") == shelf and product.int_at("stock.back") == back
  (shelf, back)
}

pub fn movement_count(shop: Shop, sku: Str) -> Int {
  shop.clerk.get("/products/{sku}/movements").int_at("items.size")
}

pub fn suspects(shop: Shop) -> List<Text> { column(shop.clerk.get("/checklist"), "items", "sku") }

// Returns what the checklist expected of each suspect, and in how many open hours of silence.
pub fn listing(shop: Shop) -> List<Text> {
  list = shop.clerk.get("/checklist")
  List.filled_by(list.int_at("items.size"), i => {
    sku = list.text_at("items.{i}.sku")
    baskets = list.json_at("items.{i}.expected_baskets")
    units = list.json_at("items.{i}.expected_units")
    "{sku}: {baskets} baskets, {units} units in {list.int_at("items.{i}.silence.open_hours")}h"
  })
}

pub fn lost(shop: Shop, kind: Str, query: Str = "") -> Text {
  reply = shop.manager.get("/lost-sales{query}")
  "{reply.json_at("{kind}.units")} for {reply.json_at("{kind}.revenue")}"
}

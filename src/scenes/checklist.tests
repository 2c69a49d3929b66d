// Which products are listed, and which hours count as their silence.
import json
import time
import server/scenarios { move_clock, wait }
import /src/main { with_server }
import ./shop {
  Product, add_closure, column, daily, deliver, hour_number, line_of, listing, lost, march,
  open_shop, sell, send_check, set_hours, stock_of, stocked_shop, suspects, trading_shop,
}

with main

test "silent products are listed with the fastest first, and their stock is left alone" {
  with_server(() => {
    shop = trading_shop()
    sell(shop, march(-1, 11), [], hours: 3)
    expect suspects(shop) == ["tea", "apricot"]

    sell(shop, march(-1, 14), [], hours: 2)
    expect suspects(shop) == ["tea", "apricot", "peach"]
    list = shop.clerk.get("/checklist?limit=1")
    expect list.int_at("suspects") == 3 and list.int_at("items.size") == 1
    expect list.json_at("items.0.expected_units") == "15"
    expect time.parse(list.text_at("items.0.silence.since")) == march(-1, 11)
    expect time.parse(list.text_at("judged_until")) == march(-1, 16)
    expect ["apricot", "peach", "tea"].map(sku => stock_of(shop, sku))[..]
      == [(6, 0), (20, 0), (20, 0)]
    expect shop.feed.get("/checklist").status() == 403
  })
}

test "the checklist shows ten suspects and the report a hundred, and their totals have them all" {
  with_server(() => {
    skus = List.filled_by(101, i => "p{(i + 1).zero_pad(3)}")
    shop = stocked_shop(skus.map(sku => sku[..]), shelf: 12)
    priced = List.filled_by(101, i => Product { sku: skus[i], name: skus[i], price: i + 1 })
    body = json.object().put("products", priced).finish()
    expect shop.manager.post("/products", body).status() == 204
    sell(shop, hour_number(0), skus.map(sku => line_of(sku, 2)), hours: 3)
    sell(shop, hour_number(3), [], hours: 3)

    expect shop.clerk.get("/checklist").int_at("suspects") == 101
    expect suspects(shop) == skus[..10]
    for limit in [0, 51] {
      expect shop.clerk.get("/checklist?limit={limit}").status() == 400
    }

    expect lost(shop, "suspected") == "606 for 30906"
    expect column(shop.manager.get("/lost-sales"), "suspected.products", "sku")
      == skus[1..].reversed()
  })
}

test "silence is weighed by traffic, and one sale ends it" {
  with_server(() => {
    shop = trading_shop()
    sell(shop, march(-1, 11), [], hours: 8, customers: 10)
    expect suspects(shop).is_empty()

    sell(shop, march(-1, 19), [], customers: 500)
    expect suspects(shop) == ["tea", "apricot", "peach"]

    sell(shop, march(-1, 20), [line_of("tea", 1)])  // It's after closing, but the tea was there.
    expect suspects(shop) == ["apricot", "peach"]
  })
}

test "missing uploads aren't silence, until they arrive and show it" {
  with_server(() => {
    shop = trading_shop()
    sell(shop, march(1, 8), [])
    expect suspects(shop).is_empty()

    sell(shop, march(0, 12), [])
    expect suspects(shop) == ["tea"]
    expect shop.clerk.get("/checklist").int_at("items.0.silence.open_hours") == 2
  })
}

test "closed hours aren't silence, however busy the upload says they were" {
  with_server(() => {
    shop = trading_shop()
    sell(shop, march(-1, 20), [], hours: 2, customers: 9000)
    sell(shop, march(0, 7), [], customers: 9000)
    expect set_hours(shop.manager, march(1, 0), daily(0, 24)).status() == 204
    expect suspects(shop).is_empty()

    sell(shop, march(0, 8), [], hours: 2)
    expect suspects(shop) == ["tea"]
    expect add_closure(shop.manager, march(0, 0), march(1, 0)).status() == 201
    expect suspects(shop).is_empty()
  })
}

test "an hour isn't silence if new hours closed the store partway through it" {
  with_server(() => {
    shop = trading_shop()
    sell(shop, march(-1, 11), [], hours: 2)
    expect suspects(shop) == ["tea"]

    expect set_hours(shop.manager, march(-1, 12) + 5m, daily(8, 12)).status() == 204
    expect suspects(shop).is_empty()
  })
}

test "a product that's known to be sold out isn't suspected, nor blamed for that time later" {
  with_server(() => {
    shop = trading_shop()
    sell(shop, march(-1, 11), [line_of("apricot", 6)])
    sell(shop, march(-1, 12), [], hours: 6)
    expect not suspects(shop).has("apricot")

    _ = deliver(shop, "D2", "apricot", 6, "back", march(0, 8))
    sell(shop, march(0, 8), [])
    expect not suspects(shop).has("apricot")

    sell(shop, march(0, 9), [])
    expect suspects(shop).has("apricot")
  })
}

test "a silence of over four weeks isn't forgotten" {
  with_server(() => {
    shop = open_shop()
    _ = deliver(shop, "D1", "tea", 20, "shelf", march(-100, 8))
    sell(shop, march(-100, 8), [line_of("tea", 3)], hours: 3)
    sell(shop, march(0, 8), [], hours: 2)
    expect suspects(shop) == ["tea"]
  })
}

test "a product that stays silent after a check comes back on the list" {
  with_server(() => {
    shop = trading_shop()
    expect send_check(shop.clerk, "tea", (20, 0), (0, 20)).status() == 201
    wait(3h)
    sell(shop, march(1, 9), [], hours: 2)
    expect not suspects(shop).has("tea")

    sell(shop, march(1, 11), [])
    expect suspects(shop).has("tea")
  })
}

test "a new product's pace is the same whether a delivery or a count brought it in" {
  with_server(() => {
    shop = open_shop()
    sell(shop, march(0, 8), [], hours: 2, customers: 9000)  // The store had neither product yet.
    _ = deliver(shop, "D1", "peach", 20, "shelf")
    expect send_check(shop.clerk, "tea", (0, 0), (20, 0)).status() == 201
    move_clock(7h)
    sell(shop, march(1, 10), [line_of("tea", 3), line_of("peach", 2)], hours: 3)
    sell(shop, march(1, 13), [], hours: 3)
    expect listing(shop) == ["tea: 9 baskets, 9 units in 3h", "peach: 6 baskets, 6 units in 3h"]
  })
}

// Hourly uploads of sales, and their corrections.
import tasks
import /src/main { with_server }
import ./shop { deliver, line_of, march, open_shop, stock_of, upload }

with main

test "sales come off the shelf once, and a new upload for the hour corrects them" {
  with_server(() => {
    shop = open_shop()
    _ = deliver(shop, "D1", "tea", 10, "shelf")
    for _ in 0..2 {
      expect upload(shop.feed, march(1, 8), [line_of("tea", 3)]).status() == 204
    }

    expect stock_of(shop, "tea") == (7, 0)

    expect upload(shop.feed, march(1, 8), [line_of("peach", 2), line_of("apricot", 0)]).status()
      == 204
    expect stock_of(shop, "tea") == (10, 0) and stock_of(shop, "peach") == (-2, 0)
    expect upload(shop.clerk, march(1, 8), []).status() == 403
  })
}

test "uploads that arrive together each count once" {
  with_server(() => {
    shop = open_shop()
    hours = [march(1, 8), march(1, 8), march(1, 7)]
    statuses = tasks.map_index(3, i => upload(shop.feed, hours[i], [line_of("tea", 3)]).status())
    expect statuses == [204, 204, 204] and stock_of(shop, "tea") == (-6, 0)
  })
}

test "an upload has to be a whole hour that has ended, with figures that agree" {
  with_server(() => {
    shop = open_shop(time_zone: "Asia/Kolkata")
    hour = march(1, 7) + 30m
    for bad in [march(1, 7), hour + 1s, hour + 1us, hour + 1h, Moment.epoch() + 30m] {
      expect upload(shop.feed, bad, []).text_at("field") == "hour"
    }

    expect upload(shop.feed, hour, [line_of("tea", 1)], customers: 0).text_at("field")
      == "customers"
    expect upload(shop.feed, hour, [line_of("tea", 1), line_of("tea", 1)]).text_at("field")
      == "lines[1].sku"
    expect upload(shop.feed, hour, [line_of("coffee", 1)]).text_at("code") == "unknown_product"
    expect upload(shop.feed, hour, [line_of("tea", -1)]).text_at("field") == "lines[0].units"
    expect upload(shop.feed, hour, [line_of("tea", 1)]).status() == 204
    expect stock_of(shop, "tea") == (-1, 0)
  })
}

// The likely causes that the checklist gives.
import /src/main { with_server }
import ./shop {
  Coverage, Shop, Sold, add_closure, column, deliver, hour_number, line_of, listing, march,
  open_shop, sell, stocked_shop, suspects, trading_shop,
}

with main

fn hints_for(shop: Shop, sku: Str) -> List<Text> {
  at = suspects(shop).find(sku) else panic("it should be on the list")
  column(shop.clerk.get("/checklist"), "items.{at}.hints", "cause")
}

// ## The back room and deliveries

test "a clerk is pointed to a case in the back, and to a delivery that hasn't sold" {
  with_server(() => {
    shop = trading_shop()
    sell(shop, march(-1, 11), [line_of("peach", 1), line_of("tea", 3)], hours: 3)
    expect hints_for(shop, "apricot") == ["missing"]

    _ = deliver(shop, "D2", "apricot", 6, "back", march(-1, 9))
    expect hints_for(shop, "apricot") == ["in_back"]

    _ = deliver(shop, "D3", "apricot", 6, "back", march(-1, 12))
    expect hints_for(shop, "apricot") == ["in_back", "delivery_unsold"]
  })
}

test "a delivery isn't doubted before it has had a chance to sell" {
  with_server(() => {
    shop = trading_shop()
    sell(shop, march(-1, 11), [], hours: 3)
    _ = deliver(shop, "D2", "tea", 6, "shelf")
    expect hints_for(shop, "tea") == ["missing"]
  })
}

test "a delivery is doubted exactly when a whole open, uploaded hour with customers has followed it" {
  set_time_limit(5m)
  (coverage, customers) = (each(Coverage.all), each(0, 100))
  arrival = march(0, 10) + each(-1m, 0m, 1m)
  with_server(() => {
    shop = trading_shop()
    sell(shop, march(-1, 11), [], hours: 3)
    _ = deliver(shop, "D2", "tea", 6, "shelf", arrival)
    if coverage is :closed { _ = add_closure(shop.manager, march(0, 10), march(0, 11)) }
    if coverage is not :missing { sell(shop, march(0, 10), [], customers: customers) }

    could_have_sold = coverage is :open and customers > 0 and arrival <= march(0, 10)
    expect hints_for(shop, "tea").has("delivery_unsold") == could_have_sold
  })
}

// ## Similar flavors

test "a similar flavor is named if it sells well above its pace, and an unrelated product isn't" {
  with_server(() => {
    shop = trading_shop()
    sell(shop, march(-1, 11), [line_of("peach", 2), line_of("tea", 20)], hours: 3)
    expect hints_for(shop, "apricot") == ["missing"]

    sell(shop, march(-1, 11), [line_of("peach", 5), line_of("tea", 20)], hours: 3)
    sell(shop, march(-1, 20), [line_of("peach", 2)])  // It's closed, so the pace doesn't apply.
    list = shop.clerk.get("/checklist")
    expect list.text_at("items.0.hints.0.similar_sku") == "peach"
    expect list.text_at("items.0.hints.0.advice")
      .starts_with("Peach jam has sold 12 more than usual.")
  })
}

test "a similar flavor is named if it has sold more than the record had" {
  with_server(() => {
    shop = trading_shop()
    sell(shop, march(-1, 11), [line_of("peach", 1), line_of("tea", 3)], hours: 3)
    sell(shop, march(-2, 8), [line_of("peach", 19)])
    advice = shop.clerk.get("/checklist").text_at("items.0.hints.0.advice")
    expect advice.starts_with("Peach jam has sold 2 more than the record had.")
  })
}

test "a similar flavor's pace is from the four weeks before the silence, even if it has sold since" {
  with_server(() => {
    shop = open_shop()
    for sku in ["apricot", "peach"] { _ = deliver(shop, sku, sku, 1000, "shelf", march(-200, 8)) }
    sell(shop, march(-68, 10), [line_of("peach", 500)])
    sell(shop, march(-68, 11), [line_of("apricot", 2), line_of("peach", 4)])
    sell(shop, march(-40, 9), [line_of("apricot", 2), line_of("peach", 1)], hours: 2)
    sell(shop, march(0, 8), [line_of("peach", 10)], hours: 3)
    advice = shop.clerk.get("/checklist").text_at("items.0.hints.0.advice")
    expect advice.starts_with("Peach jam has sold 24 more than usual.")
  })
}

// The apricot sells in hours 0 to 2, while the plum sells `usual`. Neither sells in hours 3 to 5.
fn sell_two_flavors(shop: Shop, usual: Sold) {
  sell(shop, hour_number(0), [line_of("apricot", 2, 2), usual], hours: 3)
  sell(shop, hour_number(3), [], hours: 3)
}

test "one customer who clears a similar flavor's shelf doesn't get it named" {
  with_server(() => {
    shop = stocked_shop(["apricot", "plum"], family: "jam")
    sell_two_flavors(shop, usual: line_of("plum", 1, 1))
    sell(shop, hour_number(3), [line_of("plum", 1, 1)], hours: 2)
    sell(shop, hour_number(5), [line_of("plum", 24, 1)])
    expect listing(shop) == ["apricot: 6 baskets, 6 units in 3h"]
      and hints_for(shop, "apricot") == ["missing"]

    sell(shop, hour_number(5), [line_of("plum", 24, 20)])
    expect hints_for(shop, "apricot") == ["similar_overselling"]
    list = shop.clerk.get("/checklist")
    expect list.text_at("items.0.hints.0.similar_sku") == "plum"
    expect list.text_at("items.0.hints.0.advice").starts_with("plum has sold 23 more than usual.")
  })
}

test "a similar flavor's silence is converted at its pace's basket size, and rounded up once" {
  with_server(() => {
    // Three baskets are expected, so it takes eleven. Six units make one.
    shop = stocked_shop(["apricot", "plum"], family: "jam")
    sell_two_flavors(shop, usual: line_of("plum", 6, 1))
    sell(shop, hour_number(3), [line_of("plum", 3, 3)])
    sell(shop, hour_number(4), [line_of("plum", 21)], hours: 2)
    expect hints_for(shop, "apricot") == ["missing"]

    sell(shop, hour_number(5), [line_of("plum", 22)])
    expect hints_for(shop, "apricot") == ["similar_overselling"]
  })
}

test "more baskets don't name a similar flavor without more units" {
  with_server(() => {
    shop = stocked_shop(["apricot", "plum"], family: "jam")
    sell_two_flavors(shop, usual: line_of("plum", 6, 1))
    sell(shop, hour_number(3), [line_of("plum", 7, 7)], hours: 3)
    expect hints_for(shop, "apricot") == ["missing"]
  })
}

test "one basket still names a similar flavor whose record it takes below zero" {
  with_server(() => {
    shop = stocked_shop(["apricot", "plum"], family: "jam")
    sell_two_flavors(shop, usual: line_of("plum", 1, 1))
    sell(shop, hour_number(5), [line_of("plum", 199, 1)])
    advice = shop.clerk.get("/checklist").text_at("items.0.hints.0.advice")
    expect advice.starts_with("plum has sold 2 more than the record had.")
  })
}

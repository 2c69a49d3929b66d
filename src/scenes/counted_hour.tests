// The sales of the hour in which a product was counted.
import /src/main { with_server }
import ./diary { Step, compare_with_diary, each_order }
import ./shop {
  Shop, deliver, edit_rows, hour_number, jam_shop, line_of, listing, march, move, movement_count,
  open_shop, sell, send_check, set_clock, stock_of, stocked_shop, upload,
}

with main

// The record has 6 in each place, and a check at 10:40 finds the shelf empty.
fn find_shelf_empty(shop: Shop) {
  set_clock(march(1, 10) + 40m)
  expect send_check(shop.clerk, "jam", (6, 6), (0, 6)).status() == 201
}

fn stock_after_selling(shop: Shop, hour: Int, units: Int) -> (Int, Int) {
  sell(shop, march(1, hour), [line_of("jam", units)])
  stock_of(shop, "jam")
}

test "sales in a count's hour take nothing off a shelf that it found empty" {
  with_server(() => {
    shop = stocked_shop(["jam"], shelf: 6, back: 6, first: 40)
    find_shelf_empty(shop)
    set_clock(march(1, 11))
    for units in [6, 6, 4, 0] { expect stock_after_selling(shop, 10, units) == (0, 6) }
  })
}

test "sales in a count's hour take what was shelved after it, whenever that's entered" {
  is_move_late = each(false, true)
  with_server(() => {
    shop = stocked_shop(["jam"], shelf: 6, back: 6, first: 40)
    find_shelf_empty(shop)
    set_clock(march(1, 10) + 50m)
    if not is_move_late { _ = move(shop.clerk, "jam", 4, "shelf") }
    set_clock(march(1, 12))
    sell(shop, march(1, 10), [line_of("jam", 6)])
    if is_move_late {
      expect move(shop.clerk, "jam", 4, "shelf", march(1, 10) + 50m).body == `{"shelf":0,"back":2}`
    }

    expect stock_of(shop, "jam") == (0, 2)
    expect stock_after_selling(shop, 10, units: 3) == (1, 2)
    expect stock_after_selling(shop, 11, units: 5) == (-4, 2)
  })
}

test "a count's hour goes by the store's clock, and by the last count in it" {
  with_server(() => {
    shop = open_shop(time_zone: "Asia/Kolkata")
    expect send_check(shop.clerk, "tea", (0, 0), (9, 0)).status() == 201
    _ = deliver(shop, "D1", "tea", 6, "shelf")
    expect send_check(shop.clerk, "tea", (15, 0), (2, 0)).status() == 201
    set_clock(march(1, 10))
    _ = deliver(shop, "D2", "tea", 10, "shelf", march(1, 9) + 30m)
    expect upload(shop.feed, march(1, 8) + 30m, [line_of("tea", 7)]).status() == 204
    expect stock_of(shop, "tea") == (10, 0)

    // Each line of a late delivery raises the limit, until all that was sold is off.
    line = `{"sku":"tea","units":3,"to":"shelf"}`
    body = `{"reference":"D3","at":"2027-03-01T09:29:59Z","lines":[` + "{line},{line},{line}]}"
    expect shop.clerk.post("/deliveries", body).status() == 201
    expect stock_of(shop, "tea") == (14, 0)
  })
}

test "all the sales of a count's hour are in the pace, and end a silence" {
  with_server(() => {
    shop = stocked_shop(["jam"], shelf: 6, back: 6, first: 40)
    find_shelf_empty(shop)
    set_clock(march(1, 13))
    sell(shop, march(1, 8), [line_of("jam", 3)], hours: 2)
    expect stock_after_selling(shop, 10, units: 6) == (0, 6)
    sell(shop, march(1, 11), [], hours: 2)
    expect listing(shop) == ["jam: 8 baskets, 8 units in 2h"]
  })
}

test "a check of the shelf alone limits its own hour's sales, and starts the silence again" {
  with_server(() => {
    shop = jam_shop()
    expect send_check(shop.clerk, "jam", (6, 6), (4, none)).status() == 201
    set_clock(march(1, 16))
    sell(shop, hour_number(41), [], hours: 6)
    expect listing(shop) == ["jam: 6 baskets, 6 units in 6h"]  // The pace has halved.

    sell(shop, hour_number(39), [line_of("jam", 5)], hours: 2)
    expect stock_of(shop, "jam") == (0, 6)
  })
}

// The count finds one on the shelf, just after 09:00, and the rest is entered just after 10:00.
test "the sales and restocking around a count's hour agree with a diary in every order" {
  set_time_limit(5m)
  restocking: Step = each(
    :move(:tea, 0, :shelf, 1),
    :delivery(:tea, 0, 3, :shelf, 1),
    :delivery(:tea, 0, 0, :back, 1),
    :delivery(:tea, 0, 0, :shelf, 0),  // It's at the hour's very end.
    :delivery(:tea, 0, 0, :shelf, 2),  // The count saw it.
  )
  other: Step = each(:move(:tea, 0, :back, 1), :upload(0, 1, 0))
  start: List<Step> = [:count(:tea, 1, 3), :next_hour]
  compare_with_diary(start + each_order([:upload(0, 3, 3), restocking, other]))
}

// ## What an older build saved

// The hour from 10:00 sells 6, which all come off the shelf, as they did in an older build.
fn overdraw_shelf(shop: Shop) {
  set_clock(march(1, 11))
  sell(shop, march(1, 10), [line_of("jam", 6)])
  edit_rows("""
    with overdrawn as (update stock set shelf = -6 returning *)
    insert into movement (store_id, product_id, kind, at, shelf, back)
    select store_id, product_id, 'sale', {march(1, 11)}, -6, 0 from overdrawn
    """)
}

test "a count's hour that an older build took off in full is put right by a correction" {
  units = each(0, 4, 7)
  with_server(() => {
    shop = stocked_shop(["jam"], shelf: 6, back: 6, first: 40)
    find_shelf_empty(shop)
    overdraw_shelf(shop)
    expect stock_after_selling(shop, 10, units) == (0, 6)
  })
}

test "new baskets don't mend a count's hour that an older build took off in full" {
  with_server(() => {
    shop = stocked_shop(["jam"], shelf: 6, back: 6, first: 40)
    find_shelf_empty(shop)
    overdraw_shelf(shop)
    before = movement_count(shop, "jam")
    expect upload(shop.feed, march(1, 10), [line_of("jam", 6, 2)]).status() == 204
    expect stock_of(shop, "jam") == (-6, 6) and movement_count(shop, "jam") == before
  })
}

// The report of lost sales, and which losses it confirms.
import server/scenarios { wait }
import /src/main { with_server }
import ./diary { Step, compare_with_diary, each_order }
import ./shop {
  Shop, add_closure, deliver, groceries, hour_number, jam_shop, line_of, lost, march, move,
  open_shop, pair_at, sell, send_check, set_clock, stock_of, suspects, trading_shop, upload,
}

with main

fn confirmed_after_selling(shop: Shop, hour: Int, units: Int) -> Text {
  sell(shop, hour_number(hour), [line_of("jam", units)])
  lost(shop, "confirmed")
}

// All that's saved about the jam's stock, apart from the movements that changed nothing.
fn books(shop: Shop) -> Text {
  movements = shop.clerk.get("/products/jam/movements")
  all = List.filled_by(movements.int_at("items.size"), i => movements.json_at("items.{i}"))
  changes = all.filter(each => not each.contains(`{"shelf":0,"back":0}`))
  "{stock_of(shop, "jam")} {changes} {shop.manager.get("/checks").body}"
}

// The check is in hour 40, after six silent hours, and the record has 2 on the shelf.
fn confirm_twelve_lost(shop: Shop, back: Int) {
  expect send_check(shop.clerk, "jam", (2, back), (0, back)).status() == 201
  expect lost(shop, "confirmed") == "12 for 12"
}

// ## The report

test "a suspected loss is confirmed by an empty shelf, and dropped by a stocked one" {
  with_server(() => {
    shop = trading_shop()
    sell(shop, march(-1, 11), [line_of("peach", 1)], hours: 3)
    expect lost(shop, "suspected") == "15 for 39" and lost(shop, "confirmed") == "0 for 0"
    expect shop.manager.get("/lost-sales").text_at("suspected.products.0.sku") == "apricot"

    _ = send_check(shop.clerk, "apricot", (6, 0), (0, 6))
    _ = send_check(shop.clerk, "tea", (20, 0), (20, 0))
    expect lost(shop, "suspected") == "0 for 0" and lost(shop, "confirmed") == "6 for 21"
    expect shop.clerk.get("/lost-sales").status() == 403

    // A second check adds only the time since the first, and at the price as it then is.
    wait(2h)
    sell(shop, march(1, 10), [line_of("peach", 1), line_of("tea", 3)])
    expect shop.manager.post("/products", groceries.replace("3.50", "5")).status() == 204
    _ = send_check(shop.clerk, "apricot", (0, 6), (0, 6))
    expect lost(shop, "confirmed") == "8 for 31"
    expect shop.manager.get("/lost-sales").int_at("confirmed.products.size") == 1
  })
}

test "a confirmed loss follows the uploads and closures that are entered after the check" {
  with_server(() => {
    shop = trading_shop()
    sell(shop, march(-1, 11), [], hours: 3)
    _ = send_check(shop.clerk, "apricot", (6, 0), (0, 0))
    sell(shop, march(0, 10), [], hours: 2)
    expect lost(shop, "confirmed") == "10 for 35"

    _ = add_closure(shop.manager, march(0, 11), march(0, 12))
    expect lost(shop, "confirmed") == "8 for 28"

    sell(shop, march(-1, 14), [line_of("apricot", 1)])
    expect lost(shop, "confirmed") == "2 for 7"
  })
}

test "a confirmed loss gains an hour when the closure that covered it is removed" {
  with_server(() => {
    shop = jam_shop()
    closure = add_closure(shop.manager, hour_number(5), hour_number(6)).int_at("id")
    expect suspects(shop).is_empty()
    expect send_check(shop.clerk, "jam", (6, 6), (0, 6)).status() == 201
    expect lost(shop, "confirmed") == "4 for 4"

    expect shop.manager.delete("/closures/{closure}").status() == 204
    expect lost(shop, "confirmed") == "6 for 6" and stock_of(shop, "jam") == (0, 6)
  })
}

test "a check that was shown no stock confirms no loss, even if a sale is taken back" {
  with_server(() => {
    shop = jam_shop(shelf: 6, back: 0)
    expect pair_at(send_check(shop.clerk, "jam", (0, 0), (0, 0)), "difference") == (0, 0)
    expect confirmed_after_selling(shop, 2, units: 1) == "0 for 0"
    expect lost(shop, "suspected") == "0 for 0" and stock_of(shop, "jam") == (0, 0)
  })
}

test "a report has the checks of its own days" {
  with_server(() => {
    shop = trading_shop()
    sell(shop, march(-1, 11), [], hours: 3)
    _ = send_check(shop.clerk, "apricot", (6, 0), (0, 0))
    expect lost(shop, "confirmed", "?from=2027-03-01&to=2027-03-01") == "6 for 21"
    expect lost(shop, "confirmed", "?to=2027-02-28") == "0 for 0"
    expect lost(shop, "confirmed", "?from=2027-03-02&to=9998-12-31") == "0 for 0"
    for query in ["from=2027-03-02", "to=9999-12-31", "from=0000-01-01"] {
      expect shop.manager.get("/lost-sales?{query}").status() == 400
    }
  })
}

test "a report's days are the store's own, and it has the 28 that end on the last" {
  with_server(() => {
    set_clock(march(1, 10) + 5m)  // It's March 2 in Kiritimati.
    shop = jam_shop(first: 1, time_zone: "Pacific/Kiritimati")
    expect send_check(shop.clerk, "jam", (6, 6), (0, 6)).status() == 201
    report = shop.manager.get("/lost-sales")
    expect report.text_at("from") == "2027-02-03" and report.text_at("to") == "2027-03-02"
    expect lost(shop, "confirmed") == "6 for 6"
    expect lost(shop, "confirmed", "?to=2027-03-01") == "0 for 0"
    expect lost(shop, "confirmed", "?to=2027-03-29") == "6 for 6"
    expect lost(shop, "confirmed", "?to=2027-03-30") == "0 for 0"
  })
}

// ## A loss is withdrawn if the whole record had sold

test "a check confirms no loss while late uploads show that its whole record had sold" {
  with_server(() => {
    shop = jam_shop(back: 0, silent_hours: 0)
    expect pair_at(send_check(shop.clerk, "jam", (6, 0), (0, 0)), "difference") == (-6, 0)
    before = books(shop)
    sell(shop, hour_number(4), [], hours: 36)
    for (units, confirmed) in [(6, "0 for 0"), (5, "72 for 72"), (6, "0 for 0"), (7, "0 for 0")] {
      expect confirmed_after_selling(shop, 3, units) == confirmed
      expect stock_of(shop, "jam") == (0, 0) and books(shop) == before
    }

    // Corrections of hours that the record already had count too.
    expect confirmed_after_selling(shop, 0, units: 0) == "72 for 72"
    expect confirmed_after_selling(shop, 1, units: 3) == "0 for 0"
  })
}

test "a shelf that sold out still lost sales if the record had more in the back" {
  with_server(() => {
    shop = jam_shop(silent_hours: 0)
    expect send_check(shop.clerk, "jam", (6, 6), (0, 6)).status() == 201
    sell(shop, hour_number(4), [], hours: 36)
    expect confirmed_after_selling(shop, 3, units: 6) == "72 for 72"
  })
}

test "a recount on a slower clock doesn't hide that the whole record had sold" {
  with_server(() => {
    shop = jam_shop(back: 0, silent_hours: 0)
    for (at, recorded) in [(hour_number(40) + 10m, (6, 0)), (hour_number(40) + 9m, (0, 0))] {
      set_clock(at)
      expect send_check(shop.clerk, "jam", recorded, (0, 0)).status() == 201
    }

    sell(shop, hour_number(4), [], hours: 3)
    expect confirmed_after_selling(shop, 3, units: 5) == "6 for 6"
    expect confirmed_after_selling(shop, 3, units: 6) == "0 for 0"
  })
}

// The record has one peach jam. The first upload sells it, and the other steps may undo that.
test "an empty shelf and the uploads before it confirm what a diary does, in every order" {
  set_time_limit(5m)
  other: Step = each(
    :upload(2, 0, 0),
    :upload(1, 0, 1),
    :delivery(:peach, 0, 0, :back, 5),
    :move(:peach, 0, :back, 5),
  )
  compare_with_diary(each_order([:upload(2, 0, 1), other, :count(:peach, 0, 0)]))
}

// One is counted just after 09:00, and none just after 12:00. Only the hours from 10:00 are
// between.
test "an empty shelf after an earlier count confirms what a diary does" {
  set_time_limit(5m)
  earlier: Step = each(:count(:peach, 1, 0), :shelf_count(:peach, 1))
  start: List<Step> = [earlier, :next_hour, :next_hour, :next_hour, :upload(0, 0, 0)]
  compare_with_diary(start + each_order([:upload(2, 0, 1), :upload(1, 0, 1), :count(:peach, 0, 0)]))
}

// ## A loss is withdrawn if the check's own hour sold more than the store had after it

test "a check confirms no loss while its own hour sold more than could have sold after it" {
  with_server(() => {
    shop = jam_shop(shelf: 8, back: 0, first: 31, silent_hours: 6)
    confirm_twelve_lost(shop, back: 0)
    before = books(shop)
    set_clock(hour_number(41))
    for (units, confirmed) in [(2, "0 for 0"), (0, "12 for 12")] {
      expect confirmed_after_selling(shop, 40, units) == confirmed and books(shop) == before
    }

    expect deliver(shop, "D2", "jam", 6, "shelf", hour_number(40) + 30m).status() == 201
    expect confirmed_after_selling(shop, 40, units: 6) == "12 for 12"
    expect confirmed_after_selling(shop, 40, units: 7) == "0 for 0"
  })
}

test "what a check found in the back could have sold in its own hour, moved or not" {
  is_moved = each(false, true)
  with_server(() => {
    shop = jam_shop(shelf: 8, back: 6, first: 31, silent_hours: 6)
    confirm_twelve_lost(shop, back: 6)
    if is_moved { expect move(shop.clerk, "jam", 6, "shelf").status() == 200 }
    set_clock(hour_number(41))
    expect confirmed_after_selling(shop, 40, units: 6) == "12 for 12"
    expect confirmed_after_selling(shop, 40, units: 7) == "0 for 0"
  })
}

test "a delivery that a later count had already seen adds nothing to a check's own hour" {
  (is_counted_again, confirmed, stock) =
    each((true, "0 for 0", (0, 0)), (false, "12 for 12", (4, 0)))
  with_server(() => {
    shop = jam_shop(shelf: 8, back: 0, first: 31, silent_hours: 6)
    confirm_twelve_lost(shop, back: 0)
    set_clock(hour_number(41) + 10m)
    if is_counted_again {
      expect send_check(shop.clerk, "jam", (0, 0), (0, 0)).status() == 201
    }

    expect deliver(shop, "D2", "jam", 6, "shelf", hour_number(40) + 30m).status() == 201
    expect confirmed_after_selling(shop, 40, units: 2) == confirmed
    expect stock_of(shop, "jam") == stock
  })
}

test "a check's own hour goes by the store's clock" {
  with_server(() => {
    shop = open_shop(time_zone: "Asia/Kolkata")
    _ = deliver(shop, "D1", "tea", 8, "shelf", march(1, 4))
    for hour in 4..8 {
      _ = upload(shop.feed, march(1, hour) + 30m, [line_of("tea", if hour < 7 { 2 } else { 0 })])
    }

    expect send_check(shop.clerk, "tea", (2, 0), (0, 0)).status() == 201
    set_clock(march(1, 11))
    _ = deliver(shop, "D2", "tea", 6, "shelf", march(1, 9) + 30m)
    _ = upload(shop.feed, march(1, 9) + 30m, [line_of("tea", 9)])
    expect lost(shop, "confirmed") == "2 for 4"
    _ = upload(shop.feed, march(1, 8) + 30m, [line_of("tea", 1)])
    expect lost(shop, "confirmed") == "0 for 0"
  })
}

// A check just after 09:00 finds only 2 teas, in the back. Its hour is then uploaded with 2, and 3.
test "what follows an empty shelf in its own hour confirms what a diary does" {
  set_time_limit(5m)
  (first, second) = each(
    (Step.move(:tea, 1, :shelf, none), Step.count(:tea, 0, 0)),  // A count that finds fewer.
    (:count(:tea, 1, 1), :count(:peach, 3, 3)),                  // One that finds as many.
    (:count(:tea, 0, 1), :count(:tea, 0, 2)),
    (:shelf_count(:tea, 1), :move(:tea, 0, :back, none)),
    (:delivery(:tea, 0, 0, :back, none), :move(:tea, 0, :shelf, none)),
    (:delivery(:tea, 0, 0, :shelf, 1), :move(:tea, 0, :shelf, 1)),  // The check saw these.
    (:next_hour, :delivery(:tea, 0, 0, :shelf, 1)),
    (:next_hour, :delivery(:tea, 0, 0, :shelf, 0)),  // It's at the hour's very end.
    (:next_hour, :count(:tea, 3, 3)),
  )
  var steps: List<Step> = [:count(:tea, 0, 2), first, second]
  if first is not :next_hour { steps.push(:next_hour) }
  compare_with_diary(steps + [:upload(0, 2, 0), :upload(0, 3, 0)])
}

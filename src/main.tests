// These tests run the real server beside an empty database, on a simulated network and clock.
import tasks
import time
import server/access_test { Customer }
import server/db { Schema }
import server/scenarios { wait }
import server/test_db
import server/two_worlds
import ./scenes/diary { Good, HalfHoursAgo, Step, compare_with_diary, each_order }
import ./scenes/shop {
  Shop, add_closure, admin, daily, deliver, edit_rows, groceries, hour_number, jam_shop, line_of,
  listing, lost, march, move, open_shop, pair_at, sell, send_check, set_clock, set_hours, stock_of,
  stocked_shop, trading_shop, upload,
}

with main

pub fn with_server(scene: fn()) { test_db.run(main, database.Migrations.steps, scene) }

// ## Checks

test "late news of what a count already saw doesn't change the stock again" {
  with_server(() => {
    shop = trading_shop()
    expect send_check(shop.clerk, "tea", (20, 0), (16, 12)).status() == 201
    sell(shop, march(1, 8), [line_of("tea", 4), line_of("peach", 1)])
    expect deliver(shop, "D2", "tea", 12, "back", march(1, 7)).status() == 201
    expect stock_of(shop, "tea") == (16, 12) and stock_of(shop, "peach") == (19, 0)

    wait(1h)
    sell(shop, march(1, 9), [line_of("tea", 1)])  // The count was in this hour.
    expect stock_of(shop, "tea") == (15, 12)
  })
}

test "correcting an upload after a count changes the stock only if its hour ended after the count" {
  with_server(() => {
    shop = trading_shop()
    sell(shop, march(1, 8), [line_of("tea", 4), line_of("peach", 4)])
    expect send_check(shop.clerk, "tea", (16, 0), (11, 0)).status() == 201
    wait(1h)
    sell(shop, march(1, 9), [line_of("tea", 2)])

    // The tea was counted, and the peach jam wasn't.
    for (units, peach) in [(9, 11), (1, 19), (0, 20), (4, 16)] {
      sell(shop, march(1, 8), [line_of("tea", units), line_of("peach", units)])
      expect stock_of(shop, "tea") == (9, 0) and stock_of(shop, "peach") == (peach, 0)
    }

    sell(shop, march(1, 9), [line_of("tea", 5)])
    expect stock_of(shop, "tea") == (6, 0)
    sell(shop, march(1, 9), [])
    expect stock_of(shop, "tea") == (11, 0)
  })
}

test "a correction that races a count is never taken off what the clerk found" {
  with_server(() => {
    shop = trading_shop()
    statuses = simulate(only: [], () => tasks.map_index(2, i => {
      if i == 0 {
        return send_check(shop.clerk, "tea", (20, 0), (15, 0)).status()
      }

      upload(shop.feed, march(-1, 10), [line_of("tea", 5)]).status()
    }))

    expect (statuses == [201, 204] and stock_of(shop, "tea") == (15, 0))
      or (statuses == [409, 204] and stock_of(shop, "tea") == (18, 0))
  })
}

// ## Late entries

test "late uploads don't blame a product that had sold out, nor hide its next silence" {
  is_moved = each(false, true)
  with_server(() => {
    shop = stocked_shop(["jam"], shelf: 6)
    if is_moved {
      _ = deliver(shop, "D2", "jam", 12, "back", hour_number(0))
      expect move(shop.clerk, "jam", 12, "shelf", hour_number(23)).status() == 200
    } else {
      _ = deliver(shop, "D2", "jam", 12, "shelf", hour_number(23))
    }

    sell(shop, hour_number(0), [line_of("jam", 2)], hours: 3)
    sell(shop, hour_number(3), [line_of("jam", 0)], hours: 20)
    expect listing(shop).is_empty() and lost(shop, "suspected") == "0 for 0"

    sell(shop, hour_number(23), [line_of("jam", 2)], hours: 3)
    sell(shop, hour_number(26), [line_of("jam", 0)], hours: 3)
    expect listing(shop) == ["jam: 6 baskets, 6 units in 3h"]
  })
}

test "a corrected upload changes whether a delivery found the record empty" {
  is_entered_first = each(true, false)
  with_server(() => {
    shop = stocked_shop(["jam"], shelf: 6)
    if is_entered_first { _ = deliver(shop, "D2", "jam", 12, "shelf", hour_number(23)) }

    sell(shop, hour_number(0), [line_of("jam", 2)], hours: 3)
    sell(shop, hour_number(3), [line_of("jam", 0)], hours: 20)
    if not is_entered_first { _ = deliver(shop, "D2", "jam", 12, "shelf", hour_number(23)) }

    sell(shop, hour_number(2), [line_of("jam", 1)])
    expect listing(shop) == ["jam: 33.33 baskets, 33.33 units in 20h"]
    sell(shop, hour_number(2), [line_of("jam", 2)])
    expect listing(shop).is_empty()
  })
}

test "a late delivery is judged by the record at its own time" {
  with_server(() => {
    shop = stocked_shop(["jam"], shelf: 6)
    for n in 0..=11 {
      sell(shop, hour_number(n), [line_of("jam", if n is 0 | 4 | 5 { 2 } else { 0 })])
    }

    _ = deliver(shop, "D2", "jam", 12, "shelf", hour_number(4))
    expect listing(shop) == ["jam: 6 baskets, 6 units in 6h"]
  })
}

test "entries of the same moment are each judged by the record before them all" {
  is_delivery_first = each(true, false)
  with_server(() => {
    shop = stocked_shop(["jam"], shelf: 7)
    sell(shop, hour_number(0), [line_of("jam", 2)], hours: 3)
    sell(shop, hour_number(3), [line_of("jam", 0)], hours: 5)
    if is_delivery_first { _ = deliver(shop, "D2", "jam", 6, "shelf", hour_number(5)) }

    expect move(shop.clerk, "jam", 1, "back", hour_number(5)).status() == 200
    if not is_delivery_first { _ = deliver(shop, "D2", "jam", 6, "shelf", hour_number(5)) }

    expect listing(shop) == ["jam: 10 baskets, 10 units in 5h"]
  })
}

test "a delivery that was saved with the wrong sighting is judged by its date too" {
  with_server(() => {
    shop = stocked_shop(["jam"], shelf: 6)
    for n in 0..=11 {
      sell(shop, hour_number(n), [line_of("jam", if n is 0 | 4 | 5 { 2 } else { 0 })])
    }

    edit_rows("""
      with restocked as (update stock set shelf = shelf + 12 returning *)
      insert into movement (store_id, product_id, kind, at, shelf, back, sighting)
      select store_id, product_id, 'delivery', {hour_number(4)}, 12, 0, 'empty' from restocked
      """)
    expect listing(shop) == ["jam: 6 baskets, 6 units in 6h"]
  })
}

// ## The stock and the checklist, against a diary

test "selling out, restocking and a count agree with a diary in every order" {
  set_time_limit(5m)
  restocking: Step = each(
    :move(:tea, 1, :shelf, 1),
    :delivery(:peach, 0, 1, :back, 1),
    :delivery(:peach, 0, 1, :shelf, 2),
  )
  good: Good = if restocking is :move(_, _, _, _) { :tea } else { :peach }
  compare_with_diary(each_order([:upload(2, 1, 1), restocking, :count(good, 1, 1)]))
}

// The peach jam has one on the shelf and none in the back, until an upload sells it out.
test "a check of the shelf alone and late entries agree with a diary in every order" {
  set_time_limit(5m)
  (good, entry) = each(
    (Good.tea, Step.move(:tea, 1, :shelf, 1)),
    (:peach, :move(:peach, 0, :back, 1)),
    (:peach, :delivery(:peach, 0, 1, :back, 1)),
    (:peach, :delivery(:peach, 0, 1, :shelf, 1)),
  )
  compare_with_diary(each_order([:upload(2, 1, 1), entry, :shelf_count(good, 2)]))
}

// The tea's shelf is recorded with one before the first check, and with two before the second.
test "late moves around two checks of the shelf alone agree with a diary in every order" {
  set_time_limit(5m)
  ago: HalfHoursAgo = each(1, 3)  // It's between the checks, or before both.
  start: List<Step> = [:shelf_count(:tea, 2), :next_hour, :shelf_count(:tea, 3)]
  moves: List<Step> = [
    :move(:tea, 0, :back, 3),
    :move(:tea, 1, :back, ago),
    :move(:tea, 0, :shelf, ago),
  ]
  compare_with_diary(start + each_order(moves))
}

// Both places are counted just after 09:00, and the shelf alone just after 10:00.
test "entries between a count of both places and one of the shelf agree with a diary" {
  set_time_limit(5m)
  entry: Step = each(
    :move(:tea, 0, :shelf, 3),
    :move(:tea, 2, :back, 3),
    :delivery(:tea, 0, 0, :back, 3),
    :delivery(:tea, 0, 0, :back, 4),  // The first count saw it.
    :move(:tea, 0, :shelf, 1),        // It's in the second count's own hour.
  )
  start: List<Step> = [:count(:tea, 1, 3), :next_hour, :shelf_count(:tea, 1), :next_hour]
  compare_with_diary(start + each_order([:upload(0, 3, 3), :upload(1, 2, 2), entry]))
}

// The record has one peach jam. The first upload sells it, and the other steps may undo that.
test "an empty shelf and the uploads before it confirm what a diary does, in every order" {
  set_time_limit(5m)
  other: Step = each(
    :upload(2, 0, 0),
    :upload(1, 0, 1),
    :delivery(:peach, 0, 0, :back, 5),
    :move(:peach, 0, :back, 5),
  )
  compare_with_diary(each_order([:upload(2, 0, 1), other, :count(:peach, 0, 0)]))
}

// One is counted just after 09:00, and none just after 12:00. Only the hours from 10:00 are
// between.
test "an empty shelf after an earlier count confirms what a diary does" {
  set_time_limit(5m)
  earlier: Step = each(:count(:peach, 1, 0), :shelf_count(:peach, 1))
  start: List<Step> = [earlier, :next_hour, :next_hour, :next_hour, :upload(0, 0, 0)]
  compare_with_diary(start + each_order([:upload(2, 0, 1), :upload(1, 0, 1), :count(:peach, 0, 0)]))
}

// A check just after 09:00 finds only 2 teas, in the back. Its hour is then uploaded with 2, and 3.
test "what follows an empty shelf in its own hour confirms what a diary does" {
  set_time_limit(5m)
  (first, second) = each(
    (Step.move(:tea, 1, :shelf, none), Step.count(:tea, 0, 0)),  // A count that finds fewer.
    (:count(:tea, 1, 1), :count(:peach, 3, 3)),                  // One that finds as many.
    (:count(:tea, 0, 1), :count(:tea, 0, 2)),
    (:shelf_count(:tea, 1), :move(:tea, 0, :back, none)),
    (:delivery(:tea, 0, 0, :back, none), :move(:tea, 0, :shelf, none)),
    (:delivery(:tea, 0, 0, :shelf, 1), :move(:tea, 0, :shelf, 1)),  // The check saw these.
    (:next_hour, :delivery(:tea, 0, 0, :shelf, 1)),
    (:next_hour, :delivery(:tea, 0, 0, :shelf, 0)),  // It's at the hour's very end.
    (:next_hour, :count(:tea, 3, 3)),
  )
  var steps: List<Step> = [:count(:tea, 0, 2), first, second]
  if first is not :next_hour { steps.push(:next_hour) }
  compare_with_diary(steps + [:upload(0, 2, 0), :upload(0, 3, 0)])
}

// ## Lost sales

test "a suspected loss is confirmed by an empty shelf, and dropped by a stocked one" {
  with_server(() => {
    shop = trading_shop()
    sell(shop, march(-1, 11), [line_of("peach", 1)], hours: 3)
    expect lost(shop, "suspected") == "15 for 39" and lost(shop, "confirmed") == "0 for 0"
    expect shop.manager.get("/lost-sales").text_at("suspected.products.0.sku") == "apricot"

    _ = send_check(shop.clerk, "apricot", (6, 0), (0, 6))
    _ = send_check(shop.clerk, "tea", (20, 0), (20, 0))
    expect lost(shop, "suspected") == "0 for 0" and lost(shop, "confirmed") == "6 for 21"
    expect shop.clerk.get("/lost-sales").status() == 403

    // A second check adds only the time since the first, and at the price as it then is.
    wait(2h)
    sell(shop, march(1, 10), [line_of("peach", 1), line_of("tea", 3)])
    expect shop.manager.post("/products", groceries.replace("3.50", "5")).status() == 204
    _ = send_check(shop.clerk, "apricot", (0, 6), (0, 6))
    expect lost(shop, "confirmed") == "8 for 31"
    expect shop.manager.get("/lost-sales").int_at("confirmed.products.size") == 1
  })
}

test "a confirmed loss follows the uploads and closures that are entered after the check" {
  with_server(() => {
    shop = trading_shop()
    sell(shop, march(-1, 11), [], hours: 3)
    _ = send_check(shop.clerk, "apricot", (6, 0), (0, 0))
    sell(shop, march(0, 10), [], hours: 2)
    expect lost(shop, "confirmed") == "10 for 35"

    _ = add_closure(shop.manager, march(0, 11), march(0, 12))
    expect lost(shop, "confirmed") == "8 for 28"

    sell(shop, march(-1, 14), [line_of("apricot", 1)])
    expect lost(shop, "confirmed") == "2 for 7"
  })
}

test "a report has the checks of its own days" {
  with_server(() => {
    shop = trading_shop()
    sell(shop, march(-1, 11), [], hours: 3)
    _ = send_check(shop.clerk, "apricot", (6, 0), (0, 0))
    expect lost(shop, "confirmed", "?from=2027-03-01&to=2027-03-01") == "6 for 21"
    expect lost(shop, "confirmed", "?to=2027-02-28") == "0 for 0"
    expect lost(shop, "confirmed", "?from=2027-03-02&to=9998-12-31") == "0 for 0"
    for query in ["from=2027-03-02", "to=9999-12-31", "from=0000-01-01"] {
      expect shop.manager.get("/lost-sales?{query}").status() == 400
    }
  })
}

// ## Checks of the shelf alone

test "the back room ends up the same, whether its news is entered before a shelf's check or after" {
  is_late = each(false, true)
  (kind, units, to, back) = each(
    ("delivery", 12, "back", 18),
    ("delivery", 12, "shelf", 6),
    ("move", 6, "shelf", 0),
    ("move", 5, "back", 11),
  )
  with_server(() => {
    shop = jam_shop()
    if is_late {
      expect send_check(shop.clerk, "jam", (6, 6), (1, none)).status() == 201
    }

    if kind == "move" {
      expect move(shop.clerk, "jam", units, to, hour_number(39)).status() == 200
    } else {
      expect deliver(shop, "D2", "jam", units, to, hour_number(39)).status() == 201
    }

    if not is_late {
      expect send_check(shop.clerk, "jam", stock_of(shop, "jam"), (1, none)).status() == 201
    }

    expect stock_of(shop, "jam") == (1, back)
  })
}

test "a late move can't overdraw an uncounted back room, and a counted one takes no late news" {
  with_server(() => {
    shop = jam_shop()
    expect send_check(shop.clerk, "jam", (6, 6), (4, none)).status() == 201
    expect move(shop.clerk, "jam", 7, "shelf", hour_number(39)).text_at("code") == "not_enough"

    expect send_check(shop.clerk, "jam", (4, 6), (4, 2)).status() == 201
    expect send_check(shop.clerk, "jam", (4, 2), (3, none)).status() == 201
    expect move(shop.clerk, "jam", 7, "shelf", hour_number(39)).status() == 200
    expect deliver(shop, "D2", "jam", 12, "back", hour_number(39)).status() == 201
    expect stock_of(shop, "jam") == (3, 2)
  })
}

// Returns the stock after a move that's dated at the start of an hour, or why it was refused.
fn move_late(shop: Shop, units: Int, to: Str, hour: Int = 10) -> Text {
  before = stock_of(shop, "jam")
  reply = move(shop.clerk, "jam", units, to, hour_number(hour))
  if reply.status() == 200 { return "{stock_of(shop, "jam")}" }
  expect reply.status() == 409 and stock_of(shop, "jam") == before
  reply.text_at("code")
}

test "late moves bring no more to the back room than the shelf's record had" {
  with_server(() => {
    shop = jam_shop(silent_hours: 0)
    expect send_check(shop.clerk, "jam", (6, 6), (2, none)).status() == 201
    for (units, to, expected) in [
      (600, "back", "not_enough"),
      (7, "back", "not_enough"),
      (4, "back", "(2, 10)"),
      (3, "back", "not_enough"),
      (2, "back", "(2, 12)"),
      (5, "shelf", "(2, 7)"),
      (6, "back", "not_enough"),
      (5, "back", "(2, 12)"),
    ] {
      expect move_late(shop, units, to) == expected
    }

    expect send_check(shop.clerk, "jam", (2, 12), (2, 12)).status() == 201
    expect move_late(shop, 600, "back") == "(2, 12)"
  })
}

test "each check of the shelf alone has its own limit, which late deliveries and uploads leave" {
  with_server(() => {
    shop = jam_shop(silent_hours: 0)
    expect move_late(shop, 1, "back") == "(5, 7)"  // The first check is shown this one.
    expect send_check(shop.clerk, "jam", (5, 7), (2, none)).status() == 201
    set_clock(hour_number(43))
    expect send_check(shop.clerk, "jam", (2, 7), (9, none)).status() == 201
    for hour in [5, 41] {
      expect deliver(shop, "D{hour}", "jam", 50, "shelf", hour_number(hour)).status() == 201
      sell(shop, hour_number(hour), [line_of("jam", 4)])
    }

    expect move_late(shop, 6, "back") == "not_enough" and move_late(shop, 5, "back") == "(9, 12)"
    expect move_late(shop, 3, "back", hour: 42) == "not_enough"
    expect move_late(shop, 2, "back", hour: 42) == "(9, 14)"
    expect move_late(shop, 1, "shelf", hour: 42) == "(9, 13)"
    expect move_late(shop, 1, "back") == "not_enough"
  })
}

test "a move at a check's very moment is held to that check's limit" {
  with_server(() => {
    shop = jam_shop(silent_hours: 0)
    expect send_check(shop.clerk, "jam", (6, 6), (2, none)).status() == 201
    at = time.parse(shop.manager.get("/checks").text_at("items.0.at"))
    wait(1s)
    expect send_check(shop.clerk, "jam", (2, 6), (2, none)).status() == 201
    expect [7, 6, 1].map(units => move(shop.clerk, "jam", units, "back", at).status())
      == [409, 200, 409]
    expect move(shop.clerk, "jam", 2, "back", at.map(each => each + 1us)).status() == 200
  })
}

test "late moves that race share one limit" {
  with_server(() => {
    shop = jam_shop(silent_hours: 0)
    expect send_check(shop.clerk, "jam", (6, 6), (2, none)).status() == 201
    statuses = simulate(only: [], () => {
      tasks.map_index(3, i => move(shop.clerk, "jam", 3, "back", hour_number(10 + i)).status())
    })

    expect statuses.sorted() == [200, 200, 409] and stock_of(shop, "jam") == (2, 12)
  })
}

test "checks of both kinds and a late delivery that race each leave the back room right" {
  with_server(() => {
    shop = jam_shop()
    statuses = simulate(only: [], () => tasks.map_index(3, i => match i {
      0 => send_check(shop.clerk, "jam", (6, 6), (4, none)).status()
      1 => send_check(shop.clerk, "jam", (6, 6), (5, 2)).status()
      else => deliver(shop, "D2", "jam", 12, "back", hour_number(39)).status()
    }))

    expect [([201, 409, 201], (4, 18)), ([409, 201, 201], (5, 2)), ([409, 409, 201], (6, 18))].any(
      ((expected, stock)) => statuses == expected and stock_of(shop, "jam") == stock
    )
  })
}

// ## Losses that later uploads disprove

fn confirmed_after_selling(shop: Shop, hour: Int, units: Int) -> Text {
  sell(shop, hour_number(hour), [line_of("jam", units)])
  lost(shop, "confirmed")
}

// All that's saved about the jam's stock, apart from the movements that changed nothing.
fn books(shop: Shop) -> Text {
  movements = shop.clerk.get("/products/jam/movements")
  all = List.filled_by(movements.int_at("items.size"), i => movements.json_at("items.{i}"))
  changes = all.filter(each => not each.contains(`{"shelf":0,"back":0}`))
  "{stock_of(shop, "jam")} {changes} {shop.manager.get("/checks").body}"
}

test "a check confirms no loss while late uploads show that its whole record had sold" {
  with_server(() => {
    shop = jam_shop(back: 0, silent_hours: 0)
    expect pair_at(send_check(shop.clerk, "jam", (6, 0), (0, 0)), "difference") == (-6, 0)
    before = books(shop)
    sell(shop, hour_number(4), [], hours: 36)
    for (units, confirmed) in [(6, "0 for 0"), (5, "72 for 72"), (6, "0 for 0"), (7, "0 for 0")] {
      expect confirmed_after_selling(shop, 3, units) == confirmed
      expect stock_of(shop, "jam") == (0, 0) and books(shop) == before
    }

    // Corrections of hours that the record already had count too.
    expect confirmed_after_selling(shop, 0, units: 0) == "72 for 72"
    expect confirmed_after_selling(shop, 1, units: 3) == "0 for 0"
  })
}

test "a shelf that sold out still lost sales if the record had more in the back" {
  with_server(() => {
    shop = jam_shop(silent_hours: 0)
    expect send_check(shop.clerk, "jam", (6, 6), (0, 6)).status() == 201
    sell(shop, hour_number(4), [], hours: 36)
    expect confirmed_after_selling(shop, 3, units: 6) == "72 for 72"
  })
}

// The check is in hour 40, after six silent hours, and the record has 2 on the shelf.
fn confirm_twelve_lost(shop: Shop, back: Int) {
  expect send_check(shop.clerk, "jam", (2, back), (0, back)).status() == 201
  expect lost(shop, "confirmed") == "12 for 12"
}

test "a check confirms no loss while its own hour sold more than could have sold after it" {
  with_server(() => {
    shop = jam_shop(shelf: 8, back: 0, first: 31, silent_hours: 6)
    confirm_twelve_lost(shop, back: 0)
    before = books(shop)
    set_clock(hour_number(41))
    for (units, confirmed) in [(2, "0 for 0"), (0, "12 for 12")] {
      expect confirmed_after_selling(shop, 40, units) == confirmed and books(shop) == before
    }

    expect deliver(shop, "D2", "jam", 6, "shelf", hour_number(40) + 30m).status() == 201
    expect confirmed_after_selling(shop, 40, units: 6) == "12 for 12"
    expect confirmed_after_selling(shop, 40, units: 7) == "0 for 0"
  })
}

test "what a check found in the back could have sold in its own hour, moved or not" {
  is_moved = each(false, true)
  with_server(() => {
    shop = jam_shop(shelf: 8, back: 6, first: 31, silent_hours: 6)
    confirm_twelve_lost(shop, back: 6)
    if is_moved { expect move(shop.clerk, "jam", 6, "shelf").status() == 200 }
    set_clock(hour_number(41))
    expect confirmed_after_selling(shop, 40, units: 6) == "12 for 12"
    expect confirmed_after_selling(shop, 40, units: 7) == "0 for 0"
  })
}

test "a check's own hour goes by the store's clock" {
  with_server(() => {
    shop = open_shop(time_zone: "Asia/Kolkata")
    _ = deliver(shop, "D1", "tea", 8, "shelf", march(1, 4))
    for hour in 4..8 {
      _ = upload(shop.feed, march(1, hour) + 30m, [line_of("tea", if hour < 7 { 2 } else { 0 })])
    }

    expect send_check(shop.clerk, "tea", (2, 0), (0, 0)).status() == 201
    set_clock(march(1, 11))
    _ = deliver(shop, "D2", "tea", 6, "shelf", march(1, 9) + 30m)
    _ = upload(shop.feed, march(1, 9) + 30m, [line_of("tea", 9)])
    expect lost(shop, "confirmed") == "2 for 4"
    _ = upload(shop.feed, march(1, 8) + 30m, [line_of("tea", 1)])
    expect lost(shop, "confirmed") == "0 for 0"
  })
}

// ## Failures, and keeping stores apart

test "an upload and a check that are retried through any failure each count once" {
  set_time_limit(5m)
  with_server(() => {
    shop = open_shop()
    _ = deliver(shop, "D1", "tea", 10, "shelf")
    _ = deliver(shop, "D2", "peach", 10, "shelf")
    clerk = shop.clerk.with_header("idempotency-key", "k")
    simulate(() => {
      _ = upload(shop.feed, march(1, 8), [line_of("tea", 3)])
      _ = send_check(clerk, "peach", (10, 0), (4, 0))
    })

    expect upload(shop.feed, march(1, 8), [line_of("tea", 3)]).status() == 204
    expect send_check(clerk, "peach", (10, 0), (4, 0)).int_at("difference.shelf") == -6
    expect stock_of(shop, "tea") == (7, 0) and stock_of(shop, "peach") == (4, 0)
    expect shop.manager.get("/checks").int_at("items.size") == 1
  })
}

fn set_up_store(name: Str) -> Customer {
  shop = trading_shop(name)
  _ = shop.manager.post(
    "/products",
    groceries.replace(" jam", " jam of {name}").replace(" tea", " tea of {name}"),
  )
  sell(shop, march(-1, 11), [], hours: 3)
  _ = move(shop.clerk, "peach", 1, "back")
  _ = send_check(shop.clerk, "apricot", (6, 0), (0, 0))
  _ = send_check(shop.clerk, "peach", (19, 1), (19, 1))
  _ = set_hours(shop.manager, march(2, 0), daily(9, 17))
  _ = add_closure(shop.manager, march(3, 0), march(4, 0))
  for list in ["/accounts", "/products", "/products/tea/movements", "/checks"] {
    _ = shop.manager.get("{list}?after={shop.manager.get("{list}?limit=1").text_at("next")}")
  }

  Customer {
    people: [shop.manager, shop.clerk, shop.feed],
    staff: [admin()],
    staff_only: ["/stores/*"],
    refused: [
      (shop.feed, "/* except /sales /healthz"),
      (shop.clerk, "/accounts/*"),
      (shop.clerk, "/closures/*"),
      (shop.clerk, "/lost-sales"),
      (shop.clerk, "/sales"),
      (shop.clerk, "PUT /opening-hours"),
      (shop.clerk, "POST /products"),
      (shop.clerk, "GET /checks"),
    ],
  }
}

// This finds each route by itself, and fails if one store can see or change another's data.
test "each route keeps stores apart, and each role to its work" {
  set_time_limit(10m)

  // `baskets` is a count. It looks like an id, since 1 is accepted and a large number isn't.
  access_test.run(with_server, set_up_store, [:shared_input("POST /sales", "baskets")])
}

// The same rows are added in both worlds, since ids are shared by all stores (see NOTES.md).
test "no reply to a store depends on what another has sold" {
  set_time_limit(10m)
  two_worlds.run(with_server, worlds => {
    (shop, other) = (trading_shop(), trading_shop("Low Road"))
    sell(other, march(-1, 11), [], hours: 3)
    _ = worlds.secretly_either(
      owner: shop.manager,
      outsiders: [other.manager],  // A manager may use every route that a clerk or a feed may.
      first: () => upload(shop.feed, march(-1, 14), [line_of("tea", 1)], customers: 5),
      second: () => upload(shop.feed, march(-1, 15), [line_of("peach", 900)], customers: 9000),
    )

    expect move(other.manager, "peach", 1, "back").status() == 200
    expect send_check(other.manager, "tea", (20, 0), (0, 0)).status() == 201
  })
}

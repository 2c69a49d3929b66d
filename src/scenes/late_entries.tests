// Deliveries, moves and uploads that are entered out of order. counted_hour.tests and
// late_moves.tests have the two rules that limit them.
import tasks
import server/scenarios { wait }
import /src/main { with_server }
import ./diary { Good, Step, compare_with_diary, each_order }
import ./shop {
  column, deliver, edit_rows, hour_number, jam_shop, line_of, listing, lost, march, move, pair_at,
  sell, send_check, stock_of, stocked_shop, trading_shop, upload,
}

with main

// ## What a count has already seen

test "late news of what a count already saw doesn't change the stock again" {
  with_server(() => {
    shop = trading_shop()
    expect send_check(shop.clerk, "tea", (20, 0), (16, 12)).status() == 201
    sell(shop, march(1, 8), [line_of("tea", 4), line_of("peach", 1)])
    expect deliver(shop, "D2", "tea", 12, "back", march(1, 7)).status() == 201
    expect stock_of(shop, "tea") == (16, 12) and stock_of(shop, "peach") == (19, 0)

    wait(1h)
    sell(shop, march(1, 9), [line_of("tea", 1)])  // The count was in this hour.
    expect stock_of(shop, "tea") == (15, 12)
  })
}

test "correcting an upload after a count changes the stock only if its hour ended after the count" {
  with_server(() => {
    shop = trading_shop()
    sell(shop, march(1, 8), [line_of("tea", 4), line_of("peach", 4)])
    expect send_check(shop.clerk, "tea", (16, 0), (11, 0)).status() == 201
    wait(1h)
    sell(shop, march(1, 9), [line_of("tea", 2)])

    // The tea was counted, and the peach jam wasn't.
    for (units, peach) in [(9, 11), (1, 19), (0, 20), (4, 16)] {
      sell(shop, march(1, 8), [line_of("tea", units), line_of("peach", units)])
      expect stock_of(shop, "tea") == (9, 0) and stock_of(shop, "peach") == (peach, 0)
    }

    sell(shop, march(1, 9), [line_of("tea", 5)])
    expect stock_of(shop, "tea") == (6, 0)
    sell(shop, march(1, 9), [])
    expect stock_of(shop, "tea") == (11, 0)
  })
}

test "a correction that races a count is never taken off what the clerk found" {
  with_server(() => {
    shop = trading_shop()
    statuses = simulate(only: [], () => tasks.map_index(2, i => {
      if i == 0 {
        return send_check(shop.clerk, "tea", (20, 0), (15, 0)).status()
      }

      upload(shop.feed, march(-1, 10), [line_of("tea", 5)]).status()
    }))

    expect (statuses == [201, 204] and stock_of(shop, "tea") == (15, 0))
      or (statuses == [409, 204] and stock_of(shop, "tea") == (18, 0))
  })
}

test "the back room ends up the same, whether its news is entered before a shelf's check or after" {
  is_late = each(false, true)
  (kind, units, to, back) = each(
    ("delivery", 12, "back", 18),
    ("delivery", 12, "shelf", 6),
    ("move", 6, "shelf", 0),
    ("move", 5, "back", 11),
  )
  with_server(() => {
    shop = jam_shop()
    if is_late {
      expect send_check(shop.clerk, "jam", (6, 6), (1, none)).status() == 201
    }

    if kind == "move" {
      expect move(shop.clerk, "jam", units, to, hour_number(39)).status() == 200
    } else {
      expect deliver(shop, "D2", "jam", units, to, hour_number(39)).status() == 201
    }

    if not is_late {
      expect send_check(shop.clerk, "jam", stock_of(shop, "jam"), (1, none)).status() == 201
    }

    expect stock_of(shop, "jam") == (1, back)
  })
}

test "late news is listed among the movements, with no change to a place that was counted" {
  with_server(() => {
    shop = jam_shop()
    expect send_check(shop.clerk, "jam", (6, 6), (4, none)).status() == 201
    expect deliver(shop, "D2", "jam", 5, "shelf", hour_number(10)).status() == 201
    expect deliver(shop, "D3", "jam", 3, "back", hour_number(9)).status() == 201
    expect move(shop.clerk, "jam", 2, "shelf", hour_number(8)).status() == 200
    sell(shop, hour_number(7), [line_of("jam", 1)])
    expect stock_of(shop, "jam") == (4, 7)

    latest = shop.clerk.get("/products/jam/movements?limit=5")
    expect column(latest, "items", "kind") == ["sale", "move", "delivery", "delivery", "count"]
    expect List.filled_by(5, i => pair_at(latest, "items.{i}.change"))
      == [(0, 0), (0, -2), (0, 3), (0, 0), (-2, 0)]
  })
}

test "a late move can't overdraw an uncounted back room, and a counted one takes no late news" {
  with_server(() => {
    shop = jam_shop()
    expect send_check(shop.clerk, "jam", (6, 6), (4, none)).status() == 201
    expect move(shop.clerk, "jam", 7, "shelf", hour_number(39)).text_at("code") == "not_enough"

    expect send_check(shop.clerk, "jam", (4, 6), (4, 2)).status() == 201
    expect send_check(shop.clerk, "jam", (4, 2), (3, none)).status() == 201
    expect move(shop.clerk, "jam", 7, "shelf", hour_number(39)).status() == 200
    expect deliver(shop, "D2", "jam", 12, "back", hour_number(39)).status() == 201
    expect stock_of(shop, "jam") == (3, 2)
  })
}

test "checks of both kinds and a late delivery that race each leave the back room right" {
  with_server(() => {
    shop = jam_shop()
    statuses = simulate(only: [], () => tasks.map_index(3, i => match i {
      0 => send_check(shop.clerk, "jam", (6, 6), (4, none)).status()
      1 => send_check(shop.clerk, "jam", (6, 6), (5, 2)).status()
      else => deliver(shop, "D2", "jam", 12, "back", hour_number(39)).status()
    }))

    expect [([201, 409, 201], (4, 18)), ([409, 201, 201], (5, 2)), ([409, 409, 201], (6, 18))].any(
      ((expected, stock)) => statuses == expected and stock_of(shop, "jam") == stock
    )
  })
}

// The peach jam has one on the shelf and none in the back, until an upload sells it out.
test "a check of the shelf alone and late entries agree with a diary in every order" {
  set_time_limit(5m)
  (good, entry) = each(
    (Good.tea, Step.move(:tea, 1, :shelf, 1)),
    (:peach, :move(:peach, 0, :back, 1)),
    (:peach, :delivery(:peach, 0, 1, :back, 1)),
    (:peach, :delivery(:peach, 0, 1, :shelf, 1)),
  )
  compare_with_diary(each_order([:upload(2, 1, 1), entry, :shelf_count(good, 2)]))
}

// Both places are counted just after 09:00, and the shelf alone just after 10:00.
test "entries between a count of both places and one of the shelf agree with a diary" {
  set_time_limit(5m)
  entry: Step = each(
    :move(:tea, 0, :shelf, 3),
    :move(:tea, 2, :back, 3),
    :delivery(:tea, 0, 0, :back, 3),
    :delivery(:tea, 0, 0, :back, 4),  // The first count saw it.
    :move(:tea, 0, :shelf, 1),        // It's in the second count's own hour.
  )
  start: List<Step> = [:count(:tea, 1, 3), :next_hour, :shelf_count(:tea, 1), :next_hour]
  compare_with_diary(start + each_order([:upload(0, 3, 3), :upload(1, 2, 2), entry]))
}

// ## Goods arrive by their date

test "late uploads don't blame a product that had sold out, nor hide its next silence" {
  is_moved = each(false, true)
  with_server(() => {
    shop = stocked_shop(["jam"], shelf: 6)
    if is_moved {
      _ = deliver(shop, "D2", "jam", 12, "back", hour_number(0))
      expect move(shop.clerk, "jam", 12, "shelf", hour_number(23)).status() == 200
    } else {
      _ = deliver(shop, "D2", "jam", 12, "shelf", hour_number(23))
    }

    sell(shop, hour_number(0), [line_of("jam", 2)], hours: 3)
    sell(shop, hour_number(3), [line_of("jam", 0)], hours: 20)
    expect listing(shop).is_empty() and lost(shop, "suspected") == "0 for 0"

    sell(shop, hour_number(23), [line_of("jam", 2)], hours: 3)
    sell(shop, hour_number(26), [line_of("jam", 0)], hours: 3)
    expect listing(shop) == ["jam: 6 baskets, 6 units in 3h"]
  })
}

test "a corrected upload changes whether a delivery found the record empty" {
  is_entered_first = each(true, false)
  with_server(() => {
    shop = stocked_shop(["jam"], shelf: 6)
    if is_entered_first { _ = deliver(shop, "D2", "jam", 12, "shelf", hour_number(23)) }

    sell(shop, hour_number(0), [line_of("jam", 2)], hours: 3)
    sell(shop, hour_number(3), [line_of("jam", 0)], hours: 20)
    if not is_entered_first { _ = deliver(shop, "D2", "jam", 12, "shelf", hour_number(23)) }

    sell(shop, hour_number(2), [line_of("jam", 1)])
    expect listing(shop) == ["jam: 33.33 baskets, 33.33 units in 20h"]
    sell(shop, hour_number(2), [line_of("jam", 2)])
    expect listing(shop).is_empty()
  })
}

test "a late delivery is judged by the record at its own time" {
  with_server(() => {
    shop = stocked_shop(["jam"], shelf: 6)
    for n in 0..=11 {
      sell(shop, hour_number(n), [line_of("jam", if n is 0 | 4 | 5 { 2 } else { 0 })])
    }

    _ = deliver(shop, "D2", "jam", 12, "shelf", hour_number(4))
    expect listing(shop) == ["jam: 6 baskets, 6 units in 6h"]
  })
}

test "entries of the same moment are each judged by the record before them all" {
  is_delivery_first = each(true, false)
  with_server(() => {
    shop = stocked_shop(["jam"], shelf: 7)
    sell(shop, hour_number(0), [line_of("jam", 2)], hours: 3)
    sell(shop, hour_number(3), [line_of("jam", 0)], hours: 5)
    if is_delivery_first { _ = deliver(shop, "D2", "jam", 6, "shelf", hour_number(5)) }

    expect move(shop.clerk, "jam", 1, "back", hour_number(5)).status() == 200
    if not is_delivery_first { _ = deliver(shop, "D2", "jam", 6, "shelf", hour_number(5)) }

    expect listing(shop) == ["jam: 10 baskets, 10 units in 5h"]
  })
}

test "a delivery that was saved with the wrong sighting is judged by its date too" {
  with_server(() => {
    shop = stocked_shop(["jam"], shelf: 6)
    for n in 0..=11 {
      sell(shop, hour_number(n), [line_of("jam", if n is 0 | 4 | 5 { 2 } else { 0 })])
    }

    edit_rows("""
      with restocked as (update stock set shelf = shelf + 12 returning *)
      insert into movement (store_id, product_id, kind, at, shelf, back, sighting)
      select store_id, product_id, 'delivery', {hour_number(4)}, 12, 0, 'empty' from restocked
      """)
    expect listing(shop) == ["jam: 6 baskets, 6 units in 6h"]
  })
}

test "selling out, restocking and a count agree with a diary in every order" {
  set_time_limit(5m)
  restocking: Step = each(
    :move(:tea, 1, :shelf, 1),
    :delivery(:peach, 0, 1, :back, 1),
    :delivery(:peach, 0, 1, :shelf, 2),
  )
  good: Good = if restocking is :move(_, _, _, _) { :tea } else { :peach }
  compare_with_diary(each_order([:upload(2, 1, 1), restocking, :count(good, 1, 1)]))
}

// The limit on moves to the back room that are dated before a check of the shelf alone.
import tasks
import time
import server/scenarios { move_clock, wait }
import /src/main { with_server }
import ./diary { HalfHoursAgo, Step, compare_with_diary, each_order }
import ./shop {
  Shop, deliver, hour_number, jam_shop, line_of, move, sell, send_check, set_clock, stock_of,
}

with main

// Returns the stock after a move that's dated at the start of an hour, or why it was refused.
fn move_late(shop: Shop, units: Int, to: Str, hour: Int = 10) -> Text {
  before = stock_of(shop, "jam")
  reply = move(shop.clerk, "jam", units, to, hour_number(hour))
  if reply.status() == 200 { return "{stock_of(shop, "jam")}" }
  expect reply.status() == 409 and stock_of(shop, "jam") == before
  reply.text_at("code")
}

test "late moves bring no more to the back room than the shelf's record had" {
  with_server(() => {
    shop = jam_shop(silent_hours: 0)
    expect send_check(shop.clerk, "jam", (6, 6), (2, none)).status() == 201
    for (units, to, expected) in [
      (600, "back", "not_enough"),
      (7, "back", "not_enough"),
      (4, "back", "(2, 10)"),
      (3, "back", "not_enough"),
      (2, "back", "(2, 12)"),
      (5, "shelf", "(2, 7)"),
      (6, "back", "not_enough"),
      (5, "back", "(2, 12)"),
    ] {
      expect move_late(shop, units, to) == expected
    }

    expect send_check(shop.clerk, "jam", (2, 12), (2, 12)).status() == 201
    expect move_late(shop, 600, "back") == "(2, 12)"
  })
}

test "each check of the shelf alone has its own limit, which late deliveries and uploads leave" {
  with_server(() => {
    shop = jam_shop(silent_hours: 0)
    expect move_late(shop, 1, "back") == "(5, 7)"  // The first check is shown this one.
    expect send_check(shop.clerk, "jam", (5, 7), (2, none)).status() == 201
    set_clock(hour_number(43))
    expect send_check(shop.clerk, "jam", (2, 7), (9, none)).status() == 201
    for hour in [5, 41] {
      expect deliver(shop, "D{hour}", "jam", 50, "shelf", hour_number(hour)).status() == 201
      sell(shop, hour_number(hour), [line_of("jam", 4)])
    }

    expect move_late(shop, 6, "back") == "not_enough" and move_late(shop, 5, "back") == "(9, 12)"
    expect move_late(shop, 3, "back", hour: 42) == "not_enough"
    expect move_late(shop, 2, "back", hour: 42) == "(9, 14)"
    expect move_late(shop, 1, "shelf", hour: 42) == "(9, 13)"
    expect move_late(shop, 1, "back") == "not_enough"
  })
}

test "a move at a check's very moment is held to that check's limit" {
  with_server(() => {
    shop = jam_shop(silent_hours: 0)
    expect send_check(shop.clerk, "jam", (6, 6), (2, none)).status() == 201
    at = time.parse(shop.manager.get("/checks").text_at("items.0.at"))
    wait(1s)
    expect send_check(shop.clerk, "jam", (2, 6), (2, none)).status() == 201
    expect [7, 6, 1].map(units => move(shop.clerk, "jam", units, "back", at).status())
      == [409, 200, 409]
    expect move(shop.clerk, "jam", 2, "back", at.map(each => each + 1us)).status() == 200
  })
}

test "late moves use up their limit even if the second of two checks was on a slower clock" {
  with_server(() => {
    shop = jam_shop(silent_hours: 0)
    expect send_check(shop.clerk, "jam", (6, 6), (4, none)).status() == 201
    move_clock(-1m)
    expect send_check(shop.clerk, "jam", (4, 6), (3, none)).status() == 201
    expect move_late(shop, 4, "back") == "(3, 10)" and move_late(shop, 1, "back") == "not_enough"
  })
}

test "late moves that race share one limit" {
  with_server(() => {
    shop = jam_shop(silent_hours: 0)
    expect send_check(shop.clerk, "jam", (6, 6), (2, none)).status() == 201
    statuses = simulate(only: [], () => {
      tasks.map_index(3, i => move(shop.clerk, "jam", 3, "back", hour_number(10 + i)).status())
    })

    expect statuses.sorted() == [200, 200, 409] and stock_of(shop, "jam") == (2, 12)
  })
}

// The tea's shelf is recorded with one before the first check, and with two before the second.
test "late moves around two checks of the shelf alone agree with a diary in every order" {
  set_time_limit(5m)
  ago: HalfHoursAgo = each(1, 3)  // It's between the checks, or before both.
  start: List<Step> = [:shelf_count(:tea, 2), :next_hour, :shelf_count(:tea, 3)]
  moves: List<Step> = [
    :move(:tea, 0, :back, 3),
    :move(:tea, 1, :back, ago),
    :move(:tea, 0, :shelf, ago),
  ]
  compare_with_diary(start + each_order(moves))
}

// The four weeks that a pace comes from, and a plain model of the checklist that crosses their
// edge.
import server/scenarios { move_clock }
import /src/main { with_server }
import ./model_pace { Few, model_baskets, model_has_pace, shown }
import ./shop {
  Coverage, Sold, add_closure, daily, deliver, line_of, listing, lost, march, open_shop, sell,
  send_check, set_hours, stock_of, upload,
}

with main

test "the pace has the first hour of its four weeks and not the one before, however long ago" {
  last_day = each(0, -100)
  with_server(() => {
    shop = open_shop()
    _ = deliver(shop, "D1", "tea", 1000, "shelf", march(-200, 8))
    sell(shop, march(last_day - 28, 10), [line_of("tea", 500)])
    sell(shop, march(last_day - 28, 11), [line_of("tea", 7)])
    sell(shop, march(last_day, 9), [line_of("tea", 1)], hours: 2)
    sell(shop, march(1, 8), [], customers: 300)
    expect listing(shop) == ["tea: 9 baskets, 9 units in 1h"]

    // A check reads the history for itself.
    expect send_check(shop.clerk, "tea", (491, 0), (0, 0)).status() == 201
    expect lost(shop, "confirmed") == "9 for 18"
  })
}

test "a shelf that was empty at the very start of the four weeks doesn't slow the pace" {
  with_server(() => {
    shop = open_shop()
    sell(shop, march(-28, 11), [], customers: 9000)
    _ = deliver(shop, "D1", "tea", 20, "shelf", march(-28, 11) + 1m)
    sell(shop, march(0, 8), [line_of("tea", 3)], hours: 3)
    sell(shop, march(1, 8), [], customers: 300)
    expect listing(shop) == ["tea: 9 baskets, 9 units in 1h"]
  })
}

// ## A plain model

// Hours that are this far apart put each other on both sides of the four weeks' edge.
const trading_hours = [0, 1, 2, 3, 4, 300, 671, 672, 673, 674, 675]

data TradingHour { coverage: Coverage, units: Few, baskets: Few?, found_at_half_past: Bool? }

fn TradingHour.line(self) -> Sold {
  line_of("tea", @units, @baskets.map(few => min(few + 1, @units)))
}

fn TradingHour.has_sold(self) -> Bool { @coverage is not :missing and @units > 0 }

// Each hour has its own number of customers, so that one which is left out or let in shows.
fn customers_in(at: Int) -> Int { 10 + at }

// Returns the baskets and units that should have sold since the last news of the shelf, and in how
// many open hours. The last of those has a crowd.
fn model_expected(hours: [TradingHour], crowd: Int) -> (F64, F64, Int)? {
  last_news =
    try hours.find_last_where(hour => hour.has_sold() or hour.found_at_half_past is not none)
  last_seen = try hours.find_last_where(hour => hour.has_sold() or hour.found_at_half_past == true)
  var lines = List<Sold>(), customers = 0, silent = crowd, silent_hours = 1, is_empty = false
  for at, hour in reverse hours {
    if hour.has_sold() { is_empty = false }
    if hour.found_at_half_past is some(is_found) { is_empty = not is_found }
    if hour.coverage is not :open { continue }

    if at > last_news {
      silent += customers_in(at)
      silent_hours += 1
    }

    is_over = at < last_seen or (at == last_seen and hour.has_sold())
    is_recent = trading_hours[last_seen] - trading_hours[at] < 28 * 24
    if is_over and is_recent and (hour.has_sold() or not is_empty) {
      lines.push(hour.line())
      customers += customers_in(at)
    }
  }

  if not model_has_pace(lines) { return none }
  (baskets, units) = (model_baskets(lines), lines.sum(line => line.units))
  (F64(baskets * silent) / F64(customers), F64(units * silent) / F64(customers), silent_hours)
}

test "the checklist agrees with a plain model, over more than four weeks" (
  drawn: [TradingHour; 11],
  sends_baskets: Bool,
  weeks_later: Few,
) {
  set_time_limit(5m)
  hours =
    drawn.map(hour => if sends_baskets { hour } else { TradingHour { ..hour, baskets: none } })
  with_server(() => {
    (shop, start) = (open_shop(), march(1, 10))
    expect set_hours(shop.manager, start, daily(0, 24)).status() == 204
    _ = deliver(shop, "D1", "tea", 1000, "back")
    for at, hour in hours {
      begins = start + 1h * trading_hours[at]
      move_clock(begins + 30m - Clock.now())
      if hour.found_at_half_past is some(is_found) {
        found = (if is_found { 5 } else { 0 }, 1000)
        expect send_check(shop.clerk, "tea", stock_of(shop, "tea"), found).status() == 201
      }

      move_clock(31m)
      if hour.coverage is :closed { _ = add_closure(shop.manager, begins + 59m, begins + 1h) }
      if hour.coverage is not :missing {
        expect upload(shop.feed, begins, [hour.line()], customers_in(at)).status() == 204
      }
    }

    (rush, crowd) = (start + 676h + 168h * weeks_later, 100_000)
    move_clock(rush + 61m - Clock.now())
    expect upload(shop.feed, rush, [], crowd).status() == 204
    if model_expected(hours, crowd) is some((baskets, units, silent)) {
      expect listing(shop) == ["tea: {shown(baskets)} baskets, {shown(units)} units in {silent}h"]
    } else {
      expect listing(shop).is_empty()
    }
  })
}

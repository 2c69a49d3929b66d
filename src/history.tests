import zone { Zone }
import ./calendar { Calendar, Closure, Opening, Timetable, Weekday }
import ./sightings { Shelf }
import ./traffic { Upload }

fn hour(n: Int) -> Moment { Moment.epoch() + 1h * n }

fn open_except(closures: [Closure]) -> Calendar {
  week = [Opening { days: Weekday.all.map(day => day), opens: 0, closes: 24 }]
  timetable = Timetable { since: hour(0), week: copy week[..] }
  Calendar { zone: Zone.new_utc(), timetables: [timetable], closures }
}

fn ten_customers_an_hour(hours: Int) -> Traffic {
  Traffic(open_except([]), List.filled_by(hours, n => Upload { hour: hour(n), customers: 10 }))
}

fn sold_in(hours: [Int]) -> History {
  History { sales: hours.map(n => Sale { hour: hour(n), units: 2 }), sightings: [] }
}

fn pace_by_units(units: PeriodTotal, customers: PeriodTotal) -> Pace {
  Pace { units, baskets: units, customers, basket_size: baskets.one_unit_each }
}

test "a pace needs sales in three hours of the last four weeks" {
  (history, traffic) = (sold_in([0, 5, 9]), ten_customers_an_hour(700))
  expect history.pace_until(hour(9), traffic) is none
  expect history.pace_until(hour(10), traffic) == pace_by_units(6, 100)
  expect history.pace_until(hour(672), traffic) == pace_by_units(6, 6720)
  expect history.pace_until(hour(673), traffic) is none
}

test "or it needs three baskets that were given, in open hours of those weeks" {
  var history = sold_in([])
  history.sales = [
    Sale { hour: hour(0), units: 9, baskets: 1 },
    Sale { hour: hour(5), units: 9, baskets: 2 },
  ]
  traffic = ten_customers_an_hour(700)
  expect history.pace_until(hour(6), traffic)?.baskets == 3
  expect history.pace_until(hour(5), traffic) is none
  expect history.pace_until(hour(673), traffic) is none

  closed = open_except([Closure { id: 1, starts_at: hour(0), ends_at: hour(1) }])
  expect history.pace_until(hour(6), Traffic(closed, traffic.hours)) is none
}

test "time with an empty shelf doesn't slow the pace, but time with a stocked one does" {
  var history = sold_in([0, 1, 50])
  history.sightings = [Sighting { at: hour(50) + 30m, shelf: :empty }]
  expect history.pace_until(hour(51), ten_customers_an_hour(60))?.customers == 30

  history.sightings.insert(0, Sighting { at: hour(20), shelf: :stocked })
  expect history.pace_until(hour(51), ten_customers_an_hour(60))?.customers == 210
}

test "a silence starts at the last sale or sighting" {
  var history = sold_in([])
  expect history.silent_since() is none

  history = sold_in([3])
  history.sightings = [Sighting { at: hour(3) + 10m, shelf: :stocked }]
  expect history.silent_since() == hour(4)

  history.sightings.push(Sighting { at: hour(9), shelf: :empty })
  expect history.silent_since() == hour(9) and history.last_on_shelf() == hour(4)
}

type Few = Int where 0 <= it <= 3
type Coverage = open | closed | missing

data Hour {
  coverage: Coverage,
  browsers: Few,
  units: Few,
  baskets: Few?,
  seen_at_half_past: Shelf?,
}

fn Hour.given(self) -> Int? { @baskets.map(few => min(few + 1, @units)) }

type Hours = List<Hour> where it.size <= 672  // Four weeks.

// The model walks back through the hours, and remembers whether the shelf was next known as empty.
test "the pace agrees with a plain model" (hours: Hours) {
  var history = sold_in([]), uploads = List<Upload>(), closures = List<Closure>()
  for n, each in hours {
    if each.seen_at_half_past is some(shelf) {
      history.sightings.push(Sighting { at: hour(n) + 30m, shelf })
    }

    if each.coverage is :missing { continue }
    uploads.push(Upload { hour: hour(n), customers: each.browsers + each.units })
    if each.units > 0 {
      history.sales.push(Sale { hour: hour(n), units: each.units, baskets: each.given() })
    }

    if each.coverage is :closed {
      closures.push(Closure { id: n, starts_at: hour(n), ends_at: hour(n + 1) })
    }
  }

  var units = 0, customers = 0, selling_hours = 0, is_empty = false
  var given = 0, given_units = 0
  for _, each in reverse hours {
    has_sold = each.coverage is not :missing and each.units > 0
    if has_sold { is_empty = false }
    if each.seen_at_half_past is some(shelf) { is_empty = shelf is :empty }
    if each.coverage is :open and (has_sold or not is_empty) {
      units += each.units
      customers += each.browsers + each.units
      if has_sold { selling_hours += 1 }
      if each.given() is some(count) {
        given += count
        given_units += each.units
      }
    }
  }

  pace = history.pace_until(hour(hours.size), Traffic(open_except(closures), uploads))
  if selling_hours < 3 and given < 3 {
    expect pace is none
    return
  }

  basket_size = if given < 3 {
    baskets.one_unit_each
  } else {
    BasketSize { units: given_units, baskets: given }
  }

  var filled = 0
  while filled * basket_size.units < (units - given_units) * basket_size.baskets { filled += 1 }
  expect pace == Pace { units, baskets: given + filled, customers, basket_size }
}

import time
import tzdata

fn at(text: Str) -> Moment { time.parse(text) else panic("that's a time") }

fn weekdays(since: Moment, opens: ClockHour, closes: ClockHour) -> Timetable {
  days: List<Weekday> = [:monday, :tuesday, :wednesday, :thursday, :friday]
  Timetable { since, week: [Opening { days, opens, closes }] }
}

fn office_in(place: Str) -> Calendar {
  zone = tzdata.load(place) else panic("that's a zone")
  Calendar { zone, timetables: [weekdays(Moment.epoch(), 8, 20)], closures: [] }
}

test "hours follow the store's clock, in winter and in summer" {
  paris = office_in("Europe/Paris")
  for (day, offset) in [("2027-03-26", "+01:00"), ("2027-03-29", "+02:00")] {
    open = ["07", "08", "19", "20"].map(hour => paris.is_open(at("{day}T{hour}:00:00{offset}")))
    expect open == [false, true, true, false]
  }
}

test "the day of the week is the store's, too" {
  auckland = office_in("Pacific/Auckland")
  expect auckland.is_open(at("2027-02-28T20:00:00Z"))      // Monday morning there
  expect not auckland.is_open(at("2027-03-05T20:00:00Z"))  // Saturday morning
}

test "longer hours don't open the past" {
  var calendar = office_in("UTC")
  calendar.timetables.push(weekdays(at("2027-03-02T00:00:00Z"), 8, 24))
  expect not calendar.is_open(at("2027-03-01T23:00:00Z"))
  expect calendar.is_open(at("2027-03-02T23:00:00Z"))
}

test "a closure closes each hour that it touches" {
  var calendar = office_in("UTC")
  (starts_at, ends_at) = (at("2027-03-01T10:59:00Z"), at("2027-03-01T12:00:00Z"))
  calendar.closures.push(Closure { id: 1, starts_at, ends_at })
  open = ["09", "10", "11", "12"].map(hour => calendar.is_open(at("2027-03-01T{hour}:00:00Z")))
  expect open == [true, false, false, true]
}

test "when new hours begin partway through an hour, both have to have it open" {
  for (since, opens, closes, expected) in [
    ("10:30:00", 8, 10, [true, false, false]),  // The store closes early.
    ("10:59:59", 8, 10, [true, false, false]),
    ("11:00:00", 8, 10, [true, true, false]),
    ("10:30:00", 11, 20, [true, false, true]),
    ("10:30:00", 8, 22, [true, true, true]),  // The change leaves this hour as it was.
  ] {
    var calendar = office_in("UTC")
    calendar.timetables.push(weekdays(at("2027-03-01T{since}Z"), opens, closes))
    expect ["09", "10", "11"].map(hour => calendar.is_open(at("2027-03-01T{hour}:00:00Z")))
      == expected
  }

  var longer = office_in("UTC")
  longer.timetables.push(weekdays(at("2027-03-01T20:30:00Z"), 8, 22))
  expect not longer.is_open(at("2027-03-01T20:00:00Z"))
  expect longer.is_open(at("2027-03-01T21:00:00Z"))
}

test "hours that hold for only a few minutes still close the hour" {
  var calendar = office_in("UTC")
  calendar.timetables.push(weekdays(at("2027-03-01T10:10:00Z"), 12, 20))
  calendar.timetables.push(weekdays(at("2027-03-01T10:20:00Z"), 8, 20))
  expect not calendar.is_open(at("2027-03-01T10:00:00Z"))
  expect calendar.is_open(at("2027-03-01T11:00:00Z"))
}

import time
import tzdata

fn at(text: Str) -> Moment { time.parse(text) else panic("that's a time") }

fn weekdays(since: Moment, opens: ClockHour, closes: ClockHour) -> Timetable {
  days: List<Weekday> = [:monday, :tuesday, :wednesday, :thursday, :friday]
  Timetable { since, week: [Opening { days, opens, closes }] }
}

fn office_in(place: Str) -> Calendar {
  zone = tzdata.load(place) else panic("that's a zone")
  Calendar { zone, timetables: [weekdays(Moment.epoch(), 8, 20)], closures: [] }
}

test "hours follow the store's clock, in winter and in summer" {
  paris = office_in("Europe/Paris")
  for (day, offset) in [("2027-03-26", "+01:00"), ("2027-03-29", "+02:00")] {
    open = ["07", "08", "19", "20"].map(hour => paris.is_open(at("{day}T{hour}:00:00{offset}")))
    expect open == [false, true, true, false]
  }
}

test "the day of the week is the store's, too" {
  auckland = office_in("Pacific/Auckland")
  expect auckland.is_open(at("2027-02-28T20:00:00Z"))      // Monday morning there
  expect not auckland.is_open(at("2027-03-05T20:00:00Z"))  // Saturday morning
}

test "longer hours don't open the past" {
  var calendar = office_in("UTC")
  calendar.timetables.push(weekdays(at("2027-03-02T00:00:00Z"), 8, 24))
  expect not calendar.is_open(at("2027-03-01T23:00:00Z"))
  expect calendar.is_open(at("2027-03-02T23:00:00Z"))
}

test "a closure closes each hour that it touches" {
  var calendar = office_in("UTC")
  (starts_at, ends_at) = (at("2027-03-01T10:59:00Z"), at("2027-03-01T12:00:00Z"))
  calendar.closures.push(Closure { id: 1, starts_at, ends_at })
  open = ["09", "10", "11", "12"].map(hour => calendar.is_open(at("2027-03-01T{hour}:00:00Z")))
  expect open == [true, false, false, true]
}

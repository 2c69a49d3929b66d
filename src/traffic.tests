import zone { Zone }
import ./calendar { Opening, Timetable, Weekday }

fn hour(n: Int) -> Moment { Moment.epoch() + 1h * n }

fn open_from_8_to_20() -> Calendar {
  opening = Opening { days: Weekday.all.map(day => day), opens: 8, closes: 20 }
  Calendar {
    zone: Zone.new_utc(),
    timetables: [Timetable { since: hour(0), week: [opening] }],
    closures: [],
  }
}

test "a silence has only whole hours that were open and uploaded" {
  uploads = [17, 18, 19, 20, 31, 32, 40].map(n => Upload { hour: hour(n), customers: n })
  traffic = Traffic(open_from_8_to_20(), uploads[..])
  silence = traffic.silence_since(hour(17) + 1s)
  expect silence.open_hours == 4 and silence.customers == 18 + 19 + 32 + 40
  expect traffic.silence_since(hour(41)).customers == 0
  expect traffic.between(hour(18), hour(32) + 59m).map(upload => upload.customers) == [18, 19]
}

import json
import time

data Dated is Json { at: Time }
type ClockHour = Int where 0 <= it <= 23

// What's accepted is later shown in UTC, so it has to have a four-digit year there too.
test "a time is accepted exactly when it's in the years 2000 to 9999 in UTC" (
  is_last_day: Bool,
  hour: ClockHour,
  is_hours_end: Bool,
  offset: ClockHour,
  is_west: Bool,
) {
  day = if is_last_day { "9999-12-31" } else { "2000-01-01" }
  rest = if is_hours_end { "59:59.999999" } else { "00:00" }
  text = "{day}T{hour.zero_pad(2)}:{rest}{if is_west { "-" } else { "+" }}{offset.zero_pad(2)}:00"
  in_utc = if is_west { hour + offset } else { hour - offset }
  fits = if is_last_day { in_utc < 24 } else { in_utc >= 0 }

  accepted = json.try_decode<Dated>(json.object().put("at", text).finish())
  expect (accepted is not none) == fits
  if accepted is some(dated) { expect time.parse(time.format(dated.at)) == dated.at }
}

// The hours in which a product could have been seen to sell: the store was open, and the sales were
// uploaded. Silence and pace are measured over these alone.
import json { Json }
import sql { Row }
import ./calendar { Calendar }

pub type Customers = Int where 0 <= it <= 1_000_000
pub data Upload is Row { hour: Moment, customers: Customers }

pub fn is_in_order(uploads: [Upload]) -> Bool {
  every i in 1..uploads.size { uploads[i - 1].hour < uploads[i].hour }
}

pub type Traffic { pub readonly hours: List<Upload> }
  claim is_in_order(@hours)

pub fn Traffic.new(calendar: Calendar, uploads: [Upload]) -> Traffic {
  require is_in_order(uploads)
  claim result.hours == uploads.filter(upload => calendar.is_open(upload.hour))

  Traffic { hours: uploads.filter(upload => calendar.is_open(upload.hour)) }
}

// Returns the hours that begin at `start` or later.
pub fn Traffic.since(self, start: Moment) -> [Upload] {
  claim result == @hours.filter(upload => upload.hour >= start)
  claim is_in_order(result)

  @hours[@hours.partition_point(upload => upload.hour < start)..]
}

// Returns the hours that lie wholly between `start` and `end`.
pub fn Traffic.between(self, start: Moment, end: Moment) -> [Upload] {
  claim result == @since(start).filter(upload => upload.hour + 1h <= end)
  claim is_in_order(result)

  ended_by(@since(start), end)
}

fn ended_by(hours: [Upload], end: Moment) -> [Upload] {
  proved require is_in_order(hours)
  claim result == hours.filter(upload => upload.hour + 1h <= end)

  count = hours.partition_point(upload => upload.hour + 1h <= end)
  proof filter_all(hours[..count], upload => upload.hour + 1h <= end)
  proof filter_none(hours[count..], upload => upload.hour + 1h <= end)
  hours[..count]
}

// This is the most customers of every hour for 100,000 years.
pub type Crowd = Int where 0 <= it <= 1_000_000_000_000_000

pub data Silence is Json { since: Moment, open_hours: Size, customers: Crowd }

fn silence_of(since: Moment, hours: [Upload]) -> Silence {
  Silence { since, open_hours: hours.size, customers: hours.sum(upload => Int(upload.customers)) }
}

pub fn Traffic.silence_since(self, since: Moment) -> Silence { silence_of(since, @since(since)) }

pub fn Traffic.silence_between(self, since: Moment, until: Moment) -> Silence {
  silence_of(since, @between(since, until))
}

// Closed hours and missing uploads never count as silence, and every other hour does.
pub proof fn silence_is_open_and_uploaded(calendar: Calendar, uploads: [Upload], since: Moment) {
  require is_in_order(uploads)

  spec open = uploads.filter(upload => calendar.is_open(upload.hour))
  spec silent = open.filter(upload => upload.hour >= since)

  claim if Traffic(calendar, uploads).silence_since(since) returns silence {
    silence.open_hours == silent.size
      and silence.customers == silent.sum(upload => upload.customers)
  }
}

// The same goes for a silence that has ended, by which its lost sales are estimated.
pub proof fn past_silence_is_open_and_uploaded(
  calendar: Calendar,
  uploads: [Upload],
  since: Moment,
  until: Moment,
) {
  require is_in_order(uploads)

  spec open = uploads.filter(upload => calendar.is_open(upload.hour))
  spec silent =
    open.filter(upload => upload.hour >= since).filter(upload => upload.hour + 1h <= until)

  claim if Traffic(calendar, uploads).silence_between(since, until) returns silence {
    silence.customers == silent.sum(upload => upload.customers)
  }
}

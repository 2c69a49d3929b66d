// The hours in which a product could have been seen to sell: the store was open, and the sales were
// uploaded. Silence and pace are measured over these alone.
import json { Json }
import sql { Row }
import ./calendar { Calendar }

pub type Customers = Int where 0 <= it <= 1_000_000
pub data Upload is Row { hour: Moment, customers: Customers }

fn is_in_order(uploads: [Upload]) -> Bool {
  every i in 1..uploads.size { uploads[i - 1].hour < uploads[i].hour }
}

pub type Traffic { pub readonly hours: List<Upload> }
  claim is_in_order(@hours)

pub fn Traffic.new(calendar: Calendar, uploads: [Upload]) -> Traffic {
  require is_in_order(uploads)
  claim result.hours == uploads.filter(upload => calendar.is_open(upload.hour))

  Traffic { hours: uploads.filter(upload => calendar.is_open(upload.hour)) }
}

// Returns the hours that begin at `start` or later.
pub fn Traffic.since(self, start: Moment) -> [Upload] {
  claim result == @hours.filter(upload => upload.hour >= start)

  @hours[@hours.partition_point(upload => upload.hour < start)..]
}

// Returns the hours that lie wholly between `start` and `end`.
pub fn Traffic.between(self, start: Moment, end: Moment) -> [Upload] {
  later = @since(start)
  later[..later.partition_point(upload => upload.hour + 1h <= end)]
}

// This is the most customers of every hour for 100,000 years.
pub type Crowd = Int where 0 <= it <= 1_000_000_000_000_000

pub data Silence is Json { since: Moment, open_hours: Size, customers: Crowd }

pub fn Traffic.silence_since(self, since: Moment) -> Silence {
  hours = @since(since)
  Silence { since, open_hours: hours.size, customers: hours.sum(upload => Int(upload.customers)) }
}

// Closed hours and missing uploads never count as silence, and every other hour does.
pub proof fn silence_is_open_and_uploaded(calendar: Calendar, uploads: [Upload], since: Moment) {
  require is_in_order(uploads)

  spec open = uploads.filter(upload => calendar.is_open(upload.hour))
  spec silent = open.filter(upload => upload.hour >= since)

  claim if Traffic(calendar, uploads).silence_since(since) returns silence {
    silence.open_hours == silent.size
      and silence.customers == silent.sum(upload => upload.customers)
  }
}

// When a store is open. An hour is known by the moment at which it begins.
import json { Json }
import sql { Row }
import zone { Zone }

pub type Weekday = monday | tuesday | wednesday | thursday | friday | saturday | sunday

type ClockHour = Int where 0 <= it <= 24

// The hours are on the store's own clock. A night that runs past midnight is two of these.
pub data Opening { days: List<Weekday>, opens: ClockHour, closes: ClockHour }
  where opens < closes, "must open before it closes"

pub Opening is Json { is_saved = true }

pub type Week = List<Opening> where it.size <= 100

// A week's hours hold from `since` until the next timetable, so new hours don't rewrite the past.
pub data Timetable is Json { since: Moment, week: Week }

// A holiday, a refit or a power cut.
pub data Closure is Json, Row { id: Int, starts_at: Moment, ends_at: Moment }

pub type Timetables = List<Timetable> where every i in 1..it.size { it[i - 1].since < it[i].since }

pub data Calendar { zone: Zone, timetables: Timetables, closures: List<Closure> }

fn is_usually_open(week: [Opening], day: Weekday, hour: Int) -> Bool {
  week.any(opening => opening.days.has(day) and opening.opens <= hour < opening.closes)
}

// An hour that's closed for even a part counts as closed.
pub fn Calendar.is_open(self, hour: Moment) -> Bool {
  claim every closure in @closures {
    if closure.starts_at < hour + 1h and hour < closure.ends_at { not result }
  }

  if @closures.any(closure => closure.starts_at < hour + 1h and hour < closure.ends_at) {
    return false
  }

  // New hours may begin partway through this one, and then they have to have it open too.
  first = @timetables.find_last_where(each => each.since <= hour) else return false
  local = @zone.to_local(hour)
  day = Weekday.all[local.date.weekday() - 1]
  @timetables[first..].all(each => {
    each.since >= hour + 1h or is_usually_open(each.week, day, local.time.hour)
  })
}

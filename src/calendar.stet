// When a store is open. An hour is known by the moment at which it begins.
import json { Json }
import sql { Row }
import zone { LocalTime, Zone }

pub type Weekday = monday | tuesday | wednesday | thursday | friday | saturday | sunday

type ClockHour = Int where 0 <= it <= 24

// The hours are on the store's own clock. A night that runs past midnight is two of these.
pub data Opening { days: List<Weekday>, opens: ClockHour, closes: ClockHour }
  where opens < closes, "must open before it closes"

pub Opening is Json { is_saved = true }

pub type Week = List<Opening> where it.size <= 100

// A week's hours hold from `since` until the next timetable, so new hours don't rewrite the past.
pub data Timetable is Json { since: Moment, week: Week }

// A holiday, a refit or a power cut.
pub data Closure is Json, Row { id: Int, starts_at: Moment, ends_at: Moment }

pub type Timetables = List<Timetable> where every i in 1..it.size { it[i - 1].since < it[i].since }

pub data Calendar { zone: Zone, timetables: Timetables, closures: List<Closure> }

fn is_usually_open(week: [Opening], day: Weekday, hour: Int) -> Bool {
  week.any(opening => opening.days.has(day) and opening.opens <= hour < opening.closes)
}

spec fn number_of(day: Weekday) -> Int {
  match day {
    :monday => 1
    :tuesday => 2
    :wednesday => 3
    :thursday => 4
    :friday => 5
    :saturday => 6
    :sunday => 7
  }
}

spec fn includes(week: [Opening], clock: LocalTime) -> Bool {
  any opening in week {
    opening.opens <= clock.time.hour < opening.closes
      and any day in opening.days { number_of(day) == clock.date.weekday() }
  }
}

// A timetable is in force once it has begun, until a later one does.
spec fn Calendar.is_in_force(self, timetable: Timetable, at: Moment) -> Bool {
  timetable.since <= at and every other in @timetables { not (timetable.since < other.since <= at) }
}

// An hour that's closed for even a part counts as closed.
pub fn Calendar.is_open(self, hour: Moment) -> Bool {
  spec clock = @zone.to_local(hour)
  spec has_closure = any closure in @closures {
    closure.starts_at < hour + 1h and hour < closure.ends_at
  }

  // It's closed if the weekly hours that are in force at any moment of it leave it out.
  claim every at: Moment {
    every timetable in @timetables {
      if hour <= at < hour + 1h and @is_in_force(timetable, at) and result {
        includes(timetable.week, clock)
      }
    }
  }

  claim if every timetable in @timetables { hour < timetable.since } { not result }

  // Nothing else closes it.
  claim result
    or has_closure
    or (every timetable in @timetables { hour < timetable.since })
    or any timetable in @timetables {
      timetable.since < hour + 1h
        and @is_in_force(timetable, max(hour, timetable.since))
        and not includes(timetable.week, clock)
    }

  claim every closure in @closures {
    if closure.starts_at < hour + 1h and hour < closure.ends_at { not result }
  }

  if @closures.any(closure => closure.starts_at < hour + 1h and hour < closure.ends_at) {
    return false
  }

  // New hours may begin partway through this one, and then they have to have it open too.
  first = @timetables.find_last_where(each => each.since <= hour) else return false
  local = @zone.to_local(hour)
  day = Weekday.all[local.date.weekday() - 1]
  @timetables[first..].all(each => {
    each.since >= hour + 1h or is_usually_open(each.week, day, local.time.hour)
  })
}

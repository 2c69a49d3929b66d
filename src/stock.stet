// The rules for a product's stock figures. Only an Event can change them, and suspicion isn't one.
import json { Json }
import sql { Row }

pub type Units = Int where 0 <= it <= 1_000_000

pub type Place = shelf | back
pub Place is Json

// The shelf's figure goes below zero if the tills sell more than the record had there.
pub data Levels is Json, Row { shelf: Int, back: Int }

pub fn Levels.total(self) -> Int { @shelf + @back }

// What a clerk found. Without `back`, it's a count of the shelf alone.
pub data Count is Json { shelf: Units, back: Units? = none }

pub type Event =
  | delivery(to: Place, units: Units)
  | move(to: Place, units: Units)
  | sale(units: Int)  // It's negative if a corrected upload takes some back.
  | count(Count)

pub type Stock { pub readonly levels: Levels, pub readonly counted_at: Moment? }
pub Stock is Row

pub fn Stock.empty() -> Stock {
  Stock { levels: Levels { shelf: 0, back: 0 }, counted_at: none }
}

// A move would take more from a place than the record has there.
pub data NotEnough {}

// When an event happened. One that's reported late may have been seen by a count since.
pub type When = now(Moment) | earlier(Moment)

pub fn When.moment(self) -> Moment {
  match self {
    :now(at) | :earlier(at) => at
  }
}

pub fn Stock.has_counted(self, when: When) -> Bool {
  when is :earlier(at) and @counted_at is some(counted_at) and at <= counted_at
}

// Returns how much each figure changed.
pub fn Stock.apply(edit self, event: Event, when: When) -> Levels {
  spec was = (old @levels)
  spec is_seen = when is :earlier(at) and (old @counted_at) is some(counted_at) and at <= counted_at

  // The change that's returned, and so written in the ledger, is the whole change.
  claim if succeeds {
    @levels.shelf == was.shelf + result.shelf and @levels.back == was.back + result.back
  }

  // A count changes the record by exactly the difference found.
  claim if event is :count(found) and not is_seen {
    succeeds
      and @counted_at == some(max(when.moment(), (old @counted_at) else when.moment()))
      and result.shelf == found.shelf - was.shelf
      and result.back == (if found.back is some(back) { back - was.back } else { 0 })
  }

  // Whenever it's made, a count of the shelf alone leaves the back room's figure as it was.
  claim if event is :count(found) and found.back is none { @levels.back == was.back }

  // What a count has already seen isn't applied again.
  claim if is_seen { succeeds and @levels == was }

  // Nor is it ever forgotten, whatever the clock says.
  claim every late: When {
    if (old self).has_counted(late) { @has_counted(late) }
  }

  claim if event is :delivery(to, units) and not is_seen {
    succeeds
      and result.shelf + result.back == units
      and (if to is :shelf { result.shelf } else { result.back }) == units
  }

  claim if event is :sale(units) and not is_seen {
    succeeds and result.shelf == -units and result.back == 0
  }

  // A move makes and loses nothing.
  claim if event is :move(to, units) and not is_seen {
    if units > (if to is :shelf { was.back } else { was.shelf }) {
      fails
    } else {
      succeeds
        and result.shelf + result.back == 0
        and (if to is :shelf { result.shelf } else { result.back }) == units
    }
  }

  claim if event is not :count(_) { @counted_at == old @counted_at }
  claim if fails { self == old self }

  if @has_counted(when) { return Levels { shelf: 0, back: 0 } }

  change = match event {
    :delivery(:shelf, units) => Levels { shelf: units, back: 0 }
    :delivery(:back, units) => Levels { shelf: 0, back: units }
    :move(:shelf, units) if units <= @levels.back => Levels { shelf: units, back: -units }
    :move(:back, units) if units <= @levels.shelf => Levels { shelf: -units, back: units }
    :move(_, _) => fail NotEnough {}
    :sale(units) => Levels { shelf: -units, back: 0 }
    :count(found) => Levels {
      shelf: found.shelf - @levels.shelf,
      back: if found.back is some(back) { back - @levels.back } else { 0 },
    }
  }

  @levels = Levels { shelf: @levels.shelf + change.shelf, back: @levels.back + change.back }
  if event is :count(_) and not @has_counted(:earlier(when.moment())) {
    @counted_at = when.moment()
  }

  change
}

// The hour in which a product was last counted. Its sales are taken to follow the count, but any
// that the shelf couldn't have supplied after it must have come before.
pub data CountedHour is Row {
  ends_at: Moment,
  sold: Int,       // By the latest upload.
  available: Int,  // What the count found on the shelf, and what was put there later in the hour.
  taken: Int,      // What the hour's sales have taken off the shelf so far.
}

pub fn CountedHour.is_changed_by(self, event: Event, at: Moment) -> Bool {
  match event {
    :sale(_) => at == @ends_at
    :delivery(to, _) | :move(to, _) => to is :shelf and at < @ends_at
    :count(_) => false
  }
}

// It's negative if a correction gives some back.
pub fn CountedHour.left_to_take(self) -> Int { min(@sold, @available) - @taken }

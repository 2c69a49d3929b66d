// The rules for a product's stock figures. Only an Event can change them, and suspicion isn't one.
import json { Json }
import sql { Row }

pub type Units = Int where 0 <= it <= 1_000_000

pub type Place = shelf | back
pub Place is Json

// The shelf's figure goes below zero if the tills sell more than the record had there.
pub data Levels is Json, Row { shelf: Int, back: Int }

pub fn Levels.total(self) -> Int { @shelf + @back }

// What a clerk found. Without `back`, it's a count of the shelf alone.
pub data Count is Json { shelf: Units, back: Units? = none }

pub type Event =
  | delivery(to: Place, units: Units)
  | move(to: Place, units: Units)
  | sale(units: Int)  // It's negative if a corrected upload takes some back.
  | count(Count)

pub type Stock {
  pub readonly levels: Levels,
  pub readonly both_counted_at: Moment?,   // The last count of both places.
  pub readonly shelf_counted_at: Moment?,  // The last count of the shelf alone.
}

pub Stock is Row { both_counted_at as "counted_at" }

pub type Stocks = Map<Int, Stock>  // By the product's id.

pub fn Stock.empty() -> Stock {
  Stock { levels: Levels { shelf: 0, back: 0 }, both_counted_at: none, shelf_counted_at: none }
}

// A move would take more from a place than the record has there.
pub data NotEnough {}

// When an event happened. One that's reported late may have been seen by a count since.
pub type When = now(Moment) | earlier(Moment)

pub fn When.moment(self) -> Moment {
  match self {
    :now(at) | :earlier(at) => at
  }
}

// Whether a count of that place has seen an event, which then doesn't change that place's figure.
// Every count sees the shelf.
pub fn Stock.has_counted(self, place: Place, when: When) -> Bool {
  is_by(when, @both_counted_at) or (place is :shelf and is_by(when, @shelf_counted_at))
}

fn is_by(when: When, count: Moment?) -> Bool {
  when is :earlier(at) and count is some(counted_at) and at <= counted_at
}

// Returns how much each figure changed. A move may take no more than its place has. If the shelf
// has been counted since, today's figure can't say how much that was, so `late_limit` does.
pub fn Stock.apply(edit self, event: Event, when: When, late_limit: Int = 0) -> Levels {
  spec was = (old @levels)
  spec all_seen = when is :earlier(at) and (old @both_counted_at) is some(last) and at <= last
  spec shelf_seen =
    all_seen or (when is :earlier(at) and (old @shelf_counted_at) is some(last) and at <= last)

  // The change that's returned, and so written in the ledger, is the whole change.
  claim if succeeds {
    @levels.shelf == was.shelf + result.shelf and @levels.back == was.back + result.back
  }

  // A count changes the record by exactly the difference found.
  claim if event is :count(found) and not shelf_seen {
    succeeds
      and result.shelf == found.shelf - was.shelf
      and result.back == (if found.back is some(back) { back - was.back } else { 0 })
  }

  claim if event is :count(found) and not shelf_seen {
    spec at = when.moment()
    if found.back is none {
      @shelf_counted_at == some(max(at, (old @shelf_counted_at) else at))
    } else {
      @both_counted_at == some(max(at, (old @both_counted_at) else at))
        and @shelf_counted_at == old @shelf_counted_at
    }
  }

  // A count of the shelf alone leaves the back room's figure as it was, and hides no news of it.
  claim if event is :count(found) and found.back is none {
    @levels.back == was.back and @both_counted_at == old @both_counted_at
  }

  // What a count has already seen isn't applied again.
  claim if all_seen { succeeds and @levels == was }
  claim if shelf_seen { @levels.shelf == was.shelf }

  // Nor is it ever forgotten, whatever the clock says.
  claim every place: Place {
    every late: When {
      if (old self).has_counted(place, late) { @has_counted(place, late) }
    }
  }

  claim if event is :delivery(to, units) and not all_seen {
    succeeds
      and result.shelf == (if to is :shelf and not shelf_seen { units } else { 0 })
      and result.back == (if to is :back { units } else { 0 })
  }

  claim if event is :sale(units) {
    succeeds and result.shelf == (if shelf_seen { 0 } else { -units }) and result.back == 0
  }

  // A move makes and loses nothing, unless a count already has its change to the shelf.
  claim if event is :move(to, units) and not all_seen {
    if (to is :shelf and units > was.back)
        or (to is :back and units > was.shelf and not shelf_seen)
        or (to is :back and units > late_limit and shelf_seen) {
      fails
    } else {
      succeeds
        and result.back == (if to is :back { units } else { -units })
        and (shelf_seen or result.shelf + result.back == 0)
    }
  }

  // However late an entry is, the back room never ends up with less than nothing.
  claim if was.back >= 0 { @levels.back >= 0 }

  claim if event is not :count(_) {
    @both_counted_at == old @both_counted_at and @shelf_counted_at == old @shelf_counted_at
  }

  claim if fails { self == old self }

  if @has_counted(:back, when) { return Levels { shelf: 0, back: 0 } }

  is_shelf_counted = @has_counted(:shelf, when)
  on_shelf = if is_shelf_counted { late_limit } else { @levels.shelf }
  var change = match event {
    :delivery(:shelf, units) => Levels { shelf: units, back: 0 }
    :delivery(:back, units) => Levels { shelf: 0, back: units }
    :move(:shelf, units) if units <= @levels.back => Levels { shelf: units, back: -units }
    :move(:back, units) if units <= on_shelf => Levels { shelf: -units, back: units }
    :move(_, _) => fail NotEnough {}
    :sale(units) => Levels { shelf: -units, back: 0 }
    :count(found) => Levels {
      shelf: found.shelf - @levels.shelf,
      back: if found.back is some(back) { back - @levels.back } else { 0 },
    }
  }

  if is_shelf_counted { change.shelf = 0 }

  @levels = Levels { shelf: @levels.shelf + change.shelf, back: @levels.back + change.back }
  if event is :count(found) {
    edit latest = if found.back is none { @shelf_counted_at } else { @both_counted_at }
    latest = max(when.moment(), latest else when.moment())
  }

  change
}

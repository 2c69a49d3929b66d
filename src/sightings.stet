// A sighting is news of a product's shelf, from a clerk's count or from goods arriving where the
// record had none. It starts the silence again.
import sql { Row }
import ./movement { Movement }
import ./stock { Event, Levels, Stock, When }

pub type Shelf = empty | stocked
pub Shelf is Row

// The shelf is what it had been until `at`.
pub data Sighting { at: Moment, shelf: Shelf }

pub type Sightings = List<Sighting> where every i in 1..it.size { it[i - 1].at <= it[i].at }

// ## Counts
//
// A count is judged once, as it's entered, and what it showed is saved with its movement.

// Returns none for any other event, and for one that a later count of both places has seen. Goods
// that are found where the record had none are taken to have just arrived.
pub fn shown_by_count(event: Event, when: When, before: Stock) -> Shelf? {
  :count(found) = event else return none
  if before.has_counted(:back, when) { return none }
  if found.shelf > 0 and before.levels.total() > 0 { :stocked } else { :empty }
}

// ## Deliveries and moves
//
// These are judged afresh by their dates, so it doesn't matter in what order they and the uploads
// were entered.

// Whether the movement is in the record just before `at`. Sales are dated at their hour's end.
fn precedes(movement: Movement, at: Moment) -> Bool {
  movement.at < at or (movement.at == at and movement.kind is :sale)
}

// These are in order of date, and sales come before anything else of the same moment.
pub type ByDate = List<Movement>
  where every i in 1..it.size {
    precedes(it[i - 1], it[i].at) or (it[i - 1].at == it[i].at and it[i].kind is not :sale)
  }

// What a count had already seen changed nothing, so it brought no goods. A move brings none to the
// store, even if a count of the shelf alone has left it only its change to the back room.
fn shown_by_movement(movement: Movement, before: Levels) -> Shelf? {
  change = movement.change
  match movement.kind {
    :count => movement.sighting
    :sale => none
    :delivery | :move if before.shelf <= 0 < change.shelf => :empty
    :delivery if before.total() <= 0 < change.total() => :empty
    :delivery | :move => none
  }
}

spec fn is_yet_to_come(movement: Movement, at: Moment) -> Bool {
  if movement.kind is :sale { movement.at > at } else { movement.at >= at }
}

spec fn shelf_before(at: Moment, now: Levels, movements: [Movement]) -> Int {
  now.shelf - movements.sum(each => if is_yet_to_come(each, at) { each.change.shelf } else { 0 })
}

spec fn back_before(at: Moment, now: Levels, movements: [Movement]) -> Int {
  now.back - movements.sum(each => if is_yet_to_come(each, at) { each.change.back } else { 0 })
}

spec fn sighting_of(movement: Movement, now: Levels, movements: [Movement]) -> Sighting? {
  (at, change) = (movement.at, movement.change)
  if movement.kind is :count { return Sighting { at, shelf: try movement.sighting } }

  (shelf, back) = (shelf_before(at, now, movements), back_before(at, now, movements))
  fills_shelf = change.shelf > 0 and shelf <= 0
  fills_store = movement.kind is :delivery and change.shelf + change.back > 0 and shelf + back <= 0
  if movement.kind is not :sale and (fills_shelf or fills_store) {
    Sighting { at, shelf: :empty }
  } else {
    none
  }
}

// `movements` are all of a product's since some moment, and `now` is the record after them. Working
// back from that saves reading the years before.
pub fn in_movements(now: Levels, movements: ByDate) -> List<Sighting> {
  // Each sighting is one that the dates give, and none is left out.
  claim result == movements.filter_map(each => sighting_of(each, now, movements))

  var record = Levels {
    shelf: now.shelf - movements.sum(each => each.change.shelf),
    back: now.back - movements.sum(each => each.change.back),
  }

  var sightings = List<Sighting>(), before = record
  for i, movement in movements {
    invariant sightings == movements[..i].filter_map(each => sighting_of(each, now, movements))
    invariant record.shelf == now.shelf - movements[i..].sum(each => each.change.shelf)
    invariant record.back == now.back - movements[i..].sum(each => each.change.back)
    invariant if i > 0 and movements[i - 1].kind is not :sale {
      before.shelf == shelf_before(movements[i - 1].at, now, movements)
        and before.back == back_before(movements[i - 1].at, now, movements)
    }

    proof first_of_its_moment(now, movements, i)

    // Entries of the same moment are all judged by the record before any of them.
    if i == 0 or precedes(movements[i - 1], movement.at) { before = record }
    if shown_by_movement(movement, before) is some(shelf) {
      sightings.push(Sighting { at: movement.at, shelf })
    }

    record.shelf += movement.change.shelf
    record.back += movement.change.back
  }

  sightings
}

// At the first entry of a moment, what's yet to come is the rest of the list.
proof fn first_of_its_moment(now: Levels, movements: ByDate, i: Size) {
  require i < movements.size

  spec at = movements[i].at
  spec is_first = movements[i].kind is not :sale and (i == 0 or precedes(movements[i - 1], at))
  claim if is_first {
    shelf_before(at, now, movements) == now.shelf - movements[i..].sum(each => each.change.shelf)
      and back_before(at, now, movements) == now.back - movements[i..].sum(each => each.change.back)
  }

  if is_first {
    prove every each in movements[..i] { not is_yet_to_come(each, at) }
    prove every each in movements[i..] { is_yet_to_come(each, at) }
    prove movements == movements[..i] + movements[i..]
  }
}

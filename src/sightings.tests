import ./movement { Kind }

test "goods that come to an empty store's back room are a sighting only if they were delivered" {
  (kind, at) = (each(Kind.delivery, Kind.move), Moment.epoch())

  // A late move changes only the back room if the shelf alone has been counted since.
  change = Levels { shelf: 0, back: 4 }
  sightings = in_movements(change, [Movement { product_id: 1, kind, at, change, sighting: none }])
  expect sightings == if kind is :delivery { [Sighting { at, shelf: :empty }] } else { [] }
}

// An entry is something that's reported of a product, and a movement is what it did to the stock.
import error
import json { Json }
import sql { Row }
import ./sightings { Shelf }
import ./stock { Event, Levels, Stock, When }

pub data Entry { product_id: Int, event: Event }

pub type Kind = delivery | move | sale | count
pub Kind is Json
pub Kind is Row

fn kind_of(event: Event) -> Kind {
  match event {
    :delivery(_, _) => :delivery
    :move(_, _) => :move
    :sale(_) => :sale
    :count(_) => :count
  }
}

// Only a count is saved with a sighting. Older deliveries and moves may have one, which isn't used.
pub data Movement is Row {
  product_id: Int,
  kind: Kind,
  at: Moment,
  change: Levels,
  sighting: Shelf?,
}

// Returns the movement that explains the entry.
pub fn apply_one(edit stock: Stock, when: When, entry: Entry, late_limit: Int = 0) -> Movement {
  // If a count finds goods where the record had none, the time without them isn't held against the
  // pace. sightings.stet claims the same of deliveries.
  claim if succeeds and entry.event is :count(_) {
    if (old stock).levels.total() <= 0 < stock.levels.total() { result.sighting is some(:empty) }
  }

  sighting = sightings.shown_by_count(entry.event, when, stock)
  change = stock.apply(entry.event, when, late_limit) catch _ {
    fail error.conflict("the record has too few there, so count it first", code: "not_enough")
  }

  kind = kind_of(entry.event)
  Movement { product_id: entry.product_id, kind, at: when.moment(), change, sighting }
}

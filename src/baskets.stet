// A basket is one customer's purchase of a product, however many units it has. A line of sales may
// give its baskets, and they're estimated for the lines that don't.

// What some lines of sales add up to. The `given` figures are of the lines that gave their baskets.
pub data Tally { units: Int = 0, given_units: Int = 0, given_baskets: Int = 0 }

pub fn Tally.add(edit self, units: Int, baskets: Int?) {
  @units += units
  if baskets is some(given) {
    @given_units += units
    @given_baskets += given
  }
}

// This many units come in this many baskets.
pub data BasketSize { units: Int, baskets: Int } where 1 <= baskets <= units

pub const one_unit_each = BasketSize { units: 1, baskets: 1 }

// Fewer baskets than this could be one customer's whim.
const min_baskets = 3

pub fn Tally.has_enough_baskets(self) -> Bool { @given_baskets >= min_baskets }

pub fn Tally.basket_size(self) -> BasketSize {
  if not @has_enough_baskets() { return one_unit_each }
  BasketSize { units: @given_units, baskets: @given_baskets }
}

// Returns the baskets that were given, plus the fewest of this size that hold all the other units.
pub fn Tally.baskets_at(self, size: BasketSize) -> Int {
  spec other_units = @units - @given_units
  spec estimated = result - @given_baskets
  claim (estimated - 1) * size.units < other_units * size.baskets <= estimated * size.units
  claim if other_units >= 0 { 0 <= estimated <= other_units }

  // Years of silence at the largest figures would overflow an Int here.
  scaled = i128(@units - @given_units) * size.baskets
  @given_baskets + Int((scaled + size.units - 1).floor_div(size.units))
}

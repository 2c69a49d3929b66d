// What a product's past says: since when it has been silent, and how fast it sold before that.
import ./baskets { BasketSize, Tally }
import ./sightings { Sighting, Sightings }
import ./traffic { Traffic, Upload }

pub data Sale { hour: Moment, units: Int, baskets: Int? = none }
  where units >= 1 and 1 <= (baskets else 1) <= units

pub type Sales = List<Sale> where every i in 1..it.size { it[i - 1].hour < it[i].hour }

// The sales include any in closed hours.
pub data History { sales: Sales, sightings: Sightings }

fn later_of(a: Moment?, b: Moment?) -> Moment? {
  first = a else return b
  max(first, b else first)
}

fn History.end_of_last_sale(self) -> Moment? { @sales.last().map(sale => sale.hour + 1h) }

// Whether `at` is the end of the last hour with a sale, or the last of `seen`, whichever is later.
spec fn is_latest_news(at: Moment, sales: [Sale], seen: [Sighting]) -> Bool {
  (every sale in sales { sale.hour + 1h <= at })
    and (every sighting in seen { sighting.at <= at })
    and ((any sale in sales { sale.hour + 1h == at }) or any sighting in seen { sighting.at == at })
}

// A sighting explains the silence before it, so the silence to be explained starts again.
pub fn History.silent_since(self) -> Moment? {
  claim (result is none) == (@sales.is_empty() and @sightings.is_empty())
  claim if result is some(at) { is_latest_news(at, @sales, @sightings) }

  later_of(@end_of_last_sale(), @sightings.last()?.at)
}

pub fn History.last_on_shelf(self) -> Moment? {
  spec stocked = @sightings.filter(each => each.shelf is :stocked)
  claim (result is none) == (@sales.is_empty() and stocked.is_empty())
  claim if result is some(at) { is_latest_news(at, @sales, stocked) }

  later_of(@end_of_last_sale(), @sightings.last_where(each => each.shelf is :stocked)?.at)
}

// Returns what was sold in these hours, which are in order.
pub fn History.sold_in(self, hours: [Upload]) -> Tally {
  var tally = Tally {}, next = 0
  for upload in hours {
    while next < @sales.size and @sales[next].hour < upload.hour { next += 1 }
    if @sales.get(next) is some(sale) and sale.hour == upload.hour {
      tally.add(sale.units, sale.baskets)
    }
  }

  tally
}

// Four whole weeks, so that each day of the week weighs the same.
pub const pace_period = 24h * 28

// Sales in fewer hours than this could be one customer's whim.
const min_selling_hours = 3

// This is more than the largest uploads add up to in a period.
pub type PeriodTotal = Int where 1 <= it <= 1_000_000_000

// A product sold this many units, in this many baskets, while this many customers came.
pub data Pace {
  units: PeriodTotal,
  baskets: PeriodTotal,
  customers: PeriodTotal,
  basket_size: BasketSize,  // What its lines without baskets were converted at.
}

spec fn History.has_sale(self, hour: Moment) -> Bool {
  opaque
  @sales.any(sale => sale.hour == hour)
}

spec fn History.sold_in_hour(self, hour: Moment) -> Int {
  opaque
  if @sales.find_where(sale => sale.hour == hour) is some(i) { @sales[i].units } else { 0 }
}

spec fn History.given_in_hour(self, hour: Moment) -> Int? {
  opaque
  if @sales.find_where(sale => sale.hour == hour) is some(i) { @sales[i].baskets } else { none }
}

spec fn History.baskets_given(self, hour: Moment) -> Int { @given_in_hour(hour) else 0 }

spec fn History.units_given(self, hour: Moment) -> Int {
  if @given_in_hour(hour) is none { 0 } else { @sold_in_hour(hour) }
}

// The next sighting was of an empty shelf, and nothing sold before it.
spec fn History.turned_out_empty(self, hour: Moment) -> Bool {
  opaque
  @sightings.find_where(sighting => sighting.at > hour) is some(i)
    and @sightings[i].shelf is :empty
    and every sale in @sales {
      not (hour <= sale.hour and sale.hour + 1h <= @sightings[i].at)
    }
}

spec fn History.could_buy(self, upload: Upload) -> Int {
  if @has_sale(upload.hour) or not @turned_out_empty(upload.hour) { upload.customers } else { 0 }
}

// Returns the pace in the period that ends at `end`, or none if there's too little to go by.
pub fn History.pace_until(self, end: Moment, traffic: Traffic) -> Pace? {
  spec four_weeks = traffic.between(end - 672h, end)
  spec given = four_weeks.sum(upload => @baskets_given(upload.hour))
  spec given_units = four_weeks.sum(upload => @units_given(upload.hour))

  claim (result is none) == (four_weeks.count(upload => @has_sale(upload.hour)) < 3 and given < 3)
  claim if result is some(pace) {
    pace.units == four_weeks.sum(upload => @sold_in_hour(upload.hour))
      and pace.customers == four_weeks.sum(upload => @could_buy(upload))
  }

  // Its baskets are those that were given, and a figure for the other units.
  claim if result is some(pace) {
    spec other_units = pace.units - given_units
    spec estimated = pace.baskets - given
    if given < 3 {
      estimated == other_units and pace.basket_size.units == pace.basket_size.baskets
    } else {
      (estimated - 1) * given_units < other_units * given <= estimated * given_units
        and pace.basket_size.units == given_units
        and pace.basket_size.baskets == given
    }
  }

  // Baskets never make a product look as if more customers bought it than its units allow.
  claim if result is some(pace) { pace.baskets <= pace.units }

  var tally = Tally {}, customers = 0, selling_hours = 0
  var next_sale = 0, next_sighting = 0
  hours = traffic.between(end - pace_period, end)
  for at, upload in hours {
    // Every sale counts, whatever was seen of the shelf.
    invariant selling_hours == hours[..at].count(each => @has_sale(each.hour))
    invariant tally.units == hours[..at].sum(each => @sold_in_hour(each.hour))
    invariant tally.given_units == hours[..at].sum(each => @units_given(each.hour))
    invariant tally.given_baskets == hours[..at].sum(each => @baskets_given(each.hour))
    invariant tally.given_baskets <= tally.given_units <= tally.units

    // An hour's customers count unless the shelf turned out to be empty.
    invariant customers == hours[..at].sum(each => @could_buy(each))

    invariant next_sale == 0 or (at > 0 and @sales[next_sale - 1].hour < hours[at - 1].hour)
    invariant next_sighting == 0
      or (at > 0 and @sightings[next_sighting - 1].at <= hours[at - 1].hour)

    while next_sale < @sales.size and @sales[next_sale].hour < upload.hour { next_sale += 1 }
    while next_sighting < @sightings.size and @sightings[next_sighting].at <= upload.hour {
      next_sighting += 1
    }

    proof next_news(self, upload.hour, next_sale, next_sighting)
    sale = @sales.get(next_sale)
    if sale is some(sold) and sold.hour == upload.hour {
      tally.add(sold.units, sold.baskets)
      selling_hours += 1
    } else if was_empty(@sightings.get(next_sighting), sale) {
      continue
    }

    customers += upload.customers
  }

  if selling_hours < min_selling_hours and not tally.has_enough_baskets() { return none }

  // An hour with sales always has customers, since no other upload is accepted.
  basket_size = tally.basket_size()
  Pace { units: tally.units, baskets: tally.baskets_at(basket_size), customers, basket_size }
}

// An hour with no sale says nothing of the pace if the next news of the shelf is that it was empty.
fn was_empty(next_sighting: Sighting?, next_sale: Sale?) -> Bool {
  sighting = next_sighting else return false
  sighting.shelf is :empty and not (next_sale is some(sale) and sale.hour + 1h <= sighting.at)
}

// The next sale and the next sighting say all that the pace needs to know of an hour.
proof fn next_news(history: History, hour: Moment, next_sale: Size, next_sighting: Size) {
  spec sales = history.sales
  spec sightings = history.sightings

  require next_sale <= sales.size and next_sighting <= sightings.size
  require next_sale == 0 or sales[next_sale - 1].hour < hour
  require next_sale == sales.size or sales[next_sale].hour >= hour
  require next_sighting == 0 or sightings[next_sighting - 1].at <= hour
  require next_sighting == sightings.size or sightings[next_sighting].at > hour

  claim history.has_sale(hour) == (next_sale < sales.size and sales[next_sale].hour == hour)
  claim history.sold_in_hour(hour)
    == if history.has_sale(hour) { sales[next_sale].units } else { 0 }
  claim history.given_in_hour(hour)
    == if history.has_sale(hour) { sales[next_sale].baskets } else { none }
  claim history.turned_out_empty(hour)
    == was_empty(sightings.get(next_sighting), sales.get(next_sale))
}

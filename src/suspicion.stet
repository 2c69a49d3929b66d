// How unlikely a silence is. If a product had kept its pace, its baskets in the silence would have
// followed a Poisson distribution, whose mean is pace × customers. So that mean, the expected
// baskets, ranks the products, and the chance of no sale at all is e to the minus that.
import ./calendar { Calendar }
import ./history { History, Pace, PeriodTotal }
import ./stock { Levels }
import ./traffic { Silence, Traffic, Upload, is_in_order }

pub data Evidence { pace: Pace, silence: Silence }

// Returns none if the store doesn't believe that it has the product, or if its pace isn't known.
pub fn evidence_of(recorded: Levels, history: History, traffic: Traffic) -> Evidence? {
  claim if recorded.shelf + recorded.back <= 0 { result is none }

  // Any other product that has a pace is judged, by that pace and by the whole of its silence.
  claim if history.last_on_shelf() is none { result is none }
  claim if recorded.shelf + recorded.back > 0 and history.last_on_shelf() is some(end) {
    result?.pace == history.pace_until(end, traffic)
  }

  claim if result is some(evidence) {
    history.silent_since() is some(since) and evidence.silence == traffic.silence_since(since)
  }

  if recorded.total() <= 0 { return none }
  pace = try history.pace_until(try history.last_on_shelf(), traffic)
  Evidence { pace, silence: traffic.silence_since(try history.silent_since()) }
}

// Closed hours and missing uploads are never evidence against a product, and every other hour is.
pub proof fn evidence_is_open_and_uploaded(
  recorded: Levels,
  history: History,
  calendar: Calendar,
  uploads: [Upload],
) {
  require is_in_order(uploads)

  spec open = uploads.filter(upload => calendar.is_open(upload.hour))

  claim if evidence_of(recorded, history, Traffic(calendar, uploads)) returns some(evidence) {
    spec silent = open.filter(upload => upload.hour >= evidence.silence.since)
    history.silent_since() == some(evidence.silence.since)
      and evidence.silence.open_hours == silent.size
      and evidence.silence.customers == silent.sum(upload => upload.customers)
  }
}

// Returns what a silence should have sold, at a pace of `sold` for every `customers`. This is for
// showing. Decisions compare whole numbers, so that rounding can't tie two products.
pub fn expected_in(silence: Silence, sold: PeriodTotal, customers: PeriodTotal) -> F64 {
  F64(sold) * F64(silence.customers) / F64(customers)
}

pub fn Evidence.expected_units(self) -> F64 { expected_in(@silence, @pace.units, @pace.customers) }

pub fn Evidence.expected_baskets(self) -> F64 {
  expected_in(@silence, @pace.baskets, @pace.customers)
}

pub fn Evidence.chance_of_silence(self) -> F64 { (-@expected_baskets()).exp() }

pub fn to_hundredths(estimate: F64) -> F64 { (estimate * 100.0).round() / 100.0 }

// When five baskets were expected, luck gives no sale less than once in a hundred times.
const suspicious_baskets = 5

// These are the expected baskets and units, times the pace's customers.
fn Evidence.weight(self) -> i128 { i128(@pace.baskets) * @silence.customers }
fn Evidence.unit_weight(self) -> i128 { i128(@pace.units) * @silence.customers }

pub fn Evidence.is_suspicious(self) -> Bool {
  claim if @silence.customers == 0 { not result }
  claim result == (@pace.baskets * @silence.customers / @pace.customers >= 5)

  @weight() >= suspicious_baskets * @pace.customers
}

pub fn Evidence.outweighs(self, other: Evidence) -> Bool {
  (ours, theirs) = (@weight() * other.pace.customers, other.weight() * @pace.customers)
  if ours != theirs { return ours > theirs }
  @unit_weight() * other.pace.customers > other.unit_weight() * @pace.customers
}

// The order is that of the expected baskets, and then of the expected units. Both sides are
// multiplied by the paces' customers.
pub proof fn more_expected_baskets_come_first(a: Evidence, b: Evidence) {
  spec baskets_of_a = a.pace.baskets * a.silence.customers * b.pace.customers
  spec baskets_of_b = b.pace.baskets * b.silence.customers * a.pace.customers
  spec units_of_a = a.pace.units * a.silence.customers * b.pace.customers
  spec units_of_b = b.pace.units * b.silence.customers * a.pace.customers

  claim a.outweighs(b)
    == (baskets_of_a > baskets_of_b or (baskets_of_a == baskets_of_b and units_of_a > units_of_b))
}

// Where each unit is a basket, as in a store that sends none, units alone decide.
pub proof fn without_baskets_units_decide(a: Evidence, b: Evidence) {
  require a.pace.baskets == a.pace.units and b.pace.baskets == b.pace.units

  spec of_a = a.pace.units * a.silence.customers * b.pace.customers
  spec of_b = b.pace.units * b.silence.customers * a.pace.customers

  claim a.is_suspicious() == (a.pace.units * a.silence.customers / a.pace.customers >= 5)
  claim a.outweighs(b) == (of_a > of_b)
  claim identical(a.expected_baskets(), a.expected_units())
}

// Sorting needs this.
proof fn weights_are_ordered(a: Evidence, b: Evidence, c: Evidence) {
  claim not a.outweighs(c) or a.outweighs(b) or b.outweighs(c)

  spec per_a = a.pace.customers
  spec per_b = b.pace.customers
  spec per_c = c.pace.customers
  ratios_are_ordered(a.weight(), per_a, b.weight(), per_b, c.weight(), per_c)
  ratios_are_ordered(b.weight(), per_b, c.weight(), per_c, a.weight(), per_a)
  ratios_are_ordered(c.weight(), per_c, a.weight(), per_a, b.weight(), per_b)
  ratios_are_ordered(a.unit_weight(), per_a, b.unit_weight(), per_b, c.unit_weight(), per_c)
}

proof fn ratios_are_ordered(a: Int, per_a: Int, b: Int, per_b: Int, c: Int, per_c: Int) {
  require per_a > 0 and per_b > 0 and per_c > 0
  claim if a * per_b <= b * per_a and b * per_c <= c * per_b { a * per_c <= c * per_a }
}

pub data Candidate { product_id: Int, evidence: Evidence }

// It's in more baskets per customer, or in as many with more units.
spec fn sells_faster(a: Pace, b: Pace) -> Bool {
  a.baskets * b.customers > b.baskets * a.customers
    or (a.baskets * b.customers == b.baskets * a.customers
      and a.units * b.customers > b.units * a.customers)
}

spec fn sells_faster_in_equal_silence(a: Evidence, b: Evidence) -> Bool {
  a.silence.customers == b.silence.customers and sells_faster(a.pace, b.pace)
}

// Returns the suspicious candidates, with the most suspicious first. Any that tie keep their order.
pub fn suspects(candidates: [Candidate]) -> List<Candidate> {
  claim is_permutation(result, candidates.filter(each => each.evidence.is_suspicious()))

  claim result.sorted((a, b) => a.evidence.outweighs(b.evidence))

  // With equal silence and traffic, a faster seller is never listed after a slower one.
  claim every later in 0..result.size {
    every earlier in 0..later {
      not sells_faster_in_equal_silence(result[later].evidence, result[earlier].evidence)
    }
  }

  var found = candidates.filter(each => each.evidence.is_suspicious())
  prove every a in found {
    every b in found {
      every c in found {
        not a.evidence.outweighs(c.evidence)
          or a.evidence.outweighs(b.evidence)
          or b.evidence.outweighs(c.evidence)
      }
    }
  } by {
    weights_are_ordered(a.evidence, b.evidence, c.evidence)
  }

  found.sort_with((a, b) => a.evidence.outweighs(b.evidence))
  found
}

// Nor is it left off the list while the slower one is on it, and the two never tie.
pub proof fn faster_is_more_suspicious(faster: Evidence, slower: Evidence) {
  require sells_faster_in_equal_silence(faster, slower)

  claim if slower.is_suspicious() { faster.is_suspicious() }
  claim if slower.silence.customers > 0 { faster.outweighs(slower) }
}

// How unlikely a silence is. If a product had kept its pace, its sales in the silence would have
// followed a Poisson distribution, whose mean is pace × customers. So that mean, the expected
// units, ranks the products, and the chance of no sale at all is e to the minus that.
import ./calendar { Calendar }
import ./history { History, Pace, PeriodTotal }
import ./stock { Levels }
import ./traffic { Silence, Traffic, Upload, is_in_order }

pub data Evidence { pace: Pace, silence: Silence }

// Returns none if the store doesn't believe that it has the product, or if its pace isn't known.
pub fn evidence_of(recorded: Levels, history: History, traffic: Traffic) -> Evidence? {
  claim if recorded.shelf + recorded.back <= 0 { result is none }

  // Any other product that has a pace is judged, by that pace and by the whole of its silence.
  claim if history.last_on_shelf() is none { result is none }
  claim if recorded.shelf + recorded.back > 0 and history.last_on_shelf() is some(end) {
    result?.pace == history.pace_until(end, traffic)
  }

  claim if result is some(evidence) {
    history.silent_since() is some(since) and evidence.silence == traffic.silence_since(since)
  }

  if recorded.total() <= 0 { return none }
  pace = try history.pace_until(try history.last_on_shelf(), traffic)
  Evidence { pace, silence: traffic.silence_since(try history.silent_since()) }
}

// Closed hours and missing uploads are never evidence against a product, and every other hour is.
pub proof fn evidence_is_open_and_uploaded(
  recorded: Levels,
  history: History,
  calendar: Calendar,
  uploads: [Upload],
) {
  require is_in_order(uploads)

  spec open = uploads.filter(upload => calendar.is_open(upload.hour))

  claim if evidence_of(recorded, history, Traffic(calendar, uploads)) returns some(evidence) {
    spec silent = open.filter(upload => upload.hour >= evidence.silence.since)
    history.silent_since() == some(evidence.silence.since)
      and evidence.silence.open_hours == silent.size
      and evidence.silence.customers == silent.sum(upload => upload.customers)
  }
}

// Returns what a silence should have sold, at a pace of `sold` for every `customers`. This is for
// showing. Decisions compare whole numbers, so that rounding can't tie two products.
pub fn expected_in(silence: Silence, sold: PeriodTotal, customers: PeriodTotal) -> F64 {
  F64(sold) * F64(silence.customers) / F64(customers)
}

pub fn Evidence.expected_units(self) -> F64 { expected_in(@silence, @pace.units, @pace.customers) }

pub fn Evidence.chance_of_silence(self) -> F64 { (-@expected_units()).exp() }

pub fn to_hundredths(estimate: F64) -> F64 { (estimate * 100.0).round() / 100.0 }

// When five units were expected, luck gives no sale less than once in a hundred times.
const suspicious_units = 5

// The expected units, times the pace's customers.
fn Evidence.weight(self) -> i128 { i128(@pace.units) * @silence.customers }

pub fn Evidence.is_suspicious(self) -> Bool {
  claim if @silence.customers == 0 { not result }
  claim result == (@pace.units * @silence.customers / @pace.customers >= 5)

  @weight() >= suspicious_units * @pace.customers
}

pub fn Evidence.outweighs(self, other: Evidence) -> Bool {
  @weight() * other.pace.customers > other.weight() * @pace.customers
}

// The order is that of the expected units, with both sides multiplied by the paces' customers.
pub proof fn more_expected_units_come_first(a: Evidence, b: Evidence) {
  spec of_a = a.pace.units * a.silence.customers * b.pace.customers
  spec of_b = b.pace.units * b.silence.customers * a.pace.customers

  claim a.outweighs(b) == (of_a > of_b)
}

// Sorting needs this.
proof fn weights_are_ordered(a: Evidence, b: Evidence, c: Evidence) {
  claim not a.outweighs(c) or a.outweighs(b) or b.outweighs(c)

  ratios_are_ordered(
    a.weight(),
    a.pace.customers,
    b.weight(),
    b.pace.customers,
    c.weight(),
    c.pace.customers,
  )
}

proof fn ratios_are_ordered(a: Int, per_a: Int, b: Int, per_b: Int, c: Int, per_c: Int) {
  require per_a > 0 and per_b > 0 and per_c > 0
  claim if a * per_b <= b * per_a and b * per_c <= c * per_b { a * per_c <= c * per_a }
}

pub data Candidate { product_id: Int, evidence: Evidence }

spec fn sells_faster_in_equal_silence(a: Evidence, b: Evidence) -> Bool {
  a.silence.customers == b.silence.customers
    and a.pace.units * b.pace.customers > b.pace.units * a.pace.customers
}

// Returns the suspicious candidates, with the most suspicious first. Any that tie keep their order.
pub fn suspects(candidates: [Candidate]) -> List<Candidate> {
  claim is_permutation(result, candidates.filter(each => each.evidence.is_suspicious()))

  claim result.sorted((a, b) => a.evidence.outweighs(b.evidence))

  // With equal silence and traffic, a faster seller is never listed after a slower one.
  claim every later in 0..result.size {
    every earlier in 0..later {
      not sells_faster_in_equal_silence(result[later].evidence, result[earlier].evidence)
    }
  }

  var found = candidates.filter(each => each.evidence.is_suspicious())
  prove every a in found {
    every b in found {
      every c in found {
        not a.evidence.outweighs(c.evidence)
          or a.evidence.outweighs(b.evidence)
          or b.evidence.outweighs(c.evidence)
      }
    }
  } by {
    weights_are_ordered(a.evidence, b.evidence, c.evidence)
  }

  found.sort_with((a, b) => a.evidence.outweighs(b.evidence))
  found
}

// Nor is it left off the list while the slower one is on it, and the two never tie.
pub proof fn faster_is_more_suspicious(faster: Evidence, slower: Evidence) {
  require sells_faster_in_equal_silence(faster, slower)

  claim if slower.is_suspicious() { faster.is_suspicious() }
  claim if slower.silence.customers > 0 { faster.outweighs(slower) }
}

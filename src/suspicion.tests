import ./baskets { one_unit_each }
import ./history { PeriodTotal }
import ./traffic { Crowd }

fn candidate(
  product_id: Int,
  units: PeriodTotal,
  among: PeriodTotal,
  silent_for: Crowd,
) -> Candidate {
  silence = Silence { since: Moment.epoch(), open_hours: 1, customers: silent_for }
  pace = Pace { units, baskets: units, customers: among, basket_size: one_unit_each }
  Candidate { product_id, evidence: Evidence { pace, silence } }
}

fn ids(candidates: [Candidate]) -> List<Int> { suspects(candidates).map(each => each.product_id) }

test "a silence is suspicious once five baskets were expected in it" {
  expect ids([candidate(1, 1, 100, 499), candidate(2, 1, 100, 500)]) == [2]
  expect 0.0067 < candidate(2, 1, 100, 500).evidence.chance_of_silence() < 0.0068
}

test "a slow seller's long silence can outrank a fast seller's short one, and ties keep their order" {
  (fast, slow) = (candidate(1, 10, 100, 100), candidate(2, 1, 100, 2000))
  expect ids([fast, slow, candidate(3, 20, 200, 100)]) == [2, 1, 3]
}

fn Candidate.in_baskets(self, baskets: PeriodTotal) -> Candidate {
  var changed = self
  changed.evidence.pace.baskets = baskets
  changed
}

test "no number of units makes up for a basket, and they only break a tie" {
  expect ids([candidate(1, 1_000_000, 100, 499).in_baskets(1)]).is_empty()

  bulk = candidate(1, 900, 100, 100).in_baskets(5)
  expect ids([bulk, candidate(2, 6, 100, 100)]) == [2, 1]
  expect ids([candidate(2, 5, 100, 100), bulk, candidate(3, 1801, 200, 100).in_baskets(10)])
    == [3, 1, 2]
}

test "the smallest difference in baskets outranks units, at the largest figures" {
  (most, crowd) = (1_000_000_000, 1_000_000_000_000_000)
  slower = candidate(1, most, most - 1, crowd).in_baskets(most - 2)
  expect ids([slower, candidate(2, most - 1, most, crowd)]) == [2, 1]
}

test "the smallest difference in pace counts, at the largest figures" {
  (most, crowd) = (1_000_000_000, 1_000_000_000_000_000)
  expect ids([candidate(1, most - 2, most - 1, crowd), candidate(2, most - 1, most, crowd)])
    == [2, 1]
}

fn baskets_of(lines: [(Int, Int?)]) -> Int {
  var tally = Tally {}
  for (units, baskets) in lines { tally.add(units, baskets) }
  tally.baskets_at(tally.basket_size())
}

test "lines without baskets are converted together, and rounded up once" {
  expect baskets_of([(7, none), (7, none), (7, none), (12, 3)]) == 3 + 6
  expect baskets_of([(1, none), (1, none), (1, none), (1, none), (12, 3)]) == 3 + 1
  expect baskets_of([(10, 1), (2, 2)]) == 3
}

test "each other unit is a basket until three baskets are given in all" {
  expect baskets_of([(21, none)]) == 21
  expect baskets_of([(21, none), (6, 1), (6, 1)]) == 2 + 21
  expect baskets_of([(21, none), (6, 1), (6, 1), (6, 1)]) == 3 + 4
}

test "ten years of the largest sales are converted exactly" {
  (decade, four_weeks) = (87_600_000_000, 672_000_000)
  size = BasketSize { units: four_weeks, baskets: four_weeks - 1 }
  expect Tally { units: decade }.baskets_at(size) == decade - 130
}

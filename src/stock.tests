fn hour(n: Int) -> Moment { Moment.epoch() + 1h * n }

fn stock_of(shelf: Int, back: Int) -> Stock {
  Stock { levels: Levels { shelf, back }, both_counted_at: none, shelf_counted_at: none }
}

test "a count replaces the record, and reports the difference" {
  var stock = stock_of(6, 12)
  change = stock.apply(:count(Count { shelf: 0, back: 13 }), :now(hour(10)))
  expect change == Levels { shelf: -6, back: 1 } and stock.levels == Levels { shelf: 0, back: 13 }
}

test "a late report changes the stock only if it's from after the last count" {
  var stock = stock_of(6, 0)
  _ = stock.apply(:count(Count { shelf: 4, back: 0 }), :now(hour(10)))
  _ = stock.apply(:sale(2), :earlier(hour(10)))
  _ = stock.apply(:delivery(:back, 6), :earlier(hour(9)))
  expect stock.levels == Levels { shelf: 4, back: 0 }

  _ = stock.apply(:sale(5), :earlier(hour(11)))
  expect stock.levels == Levels { shelf: -1, back: 0 }
}

test "what happens now is applied, even if this server's clock is behind the count's" {
  var stock = stock_of(0, 0)
  _ = stock.apply(:count(Count { shelf: 0, back: 6 }), :now(hour(10)))
  _ = stock.apply(:move(:shelf, 6), :now(hour(10) - 1s))
  expect stock.levels == Levels { shelf: 6, back: 0 }
  expect stock.apply(:move(:shelf, 1), :now(hour(11))) fails NotEnough {}
}

test "a recount on a slower clock doesn't let in sales that both counts saw" {
  var stock = stock_of(6, 0)
  for at in [hour(10) + 1s, hour(10) - 1s] {
    _ = stock.apply(:count(Count { shelf: 4, back: 0 }), :now(at))
  }

  _ = stock.apply(:sale(2), :earlier(hour(10)))
  expect stock.levels == Levels { shelf: 4, back: 0 }
}

test "after a count of the shelf alone, a late report changes just the back room" {
  (event, back) = each(
    (Event.delivery(:back, 3), 3),
    (:delivery(:shelf, 3), 0),
    (:move(:shelf, 6), -6),
    (:move(:back, 5), 5),  // The shelf has fewer now, since the count saw them gone.
    (:sale(2), 0),
  )
  var stock = stock_of(0, 0)
  _ = stock.apply(:count(Count { shelf: 6, back: 6 }), :now(hour(8)))
  _ = stock.apply(:count(Count { shelf: 1 }), :now(hour(10)))
  expect stock.apply(event, :earlier(hour(8))) == Levels { shelf: 0, back: 0 }
  expect stock.apply(event, :earlier(hour(each(9, 10))), late_limit: 5) == Levels { shelf: 0, back }
}

test "a move from a shelf that's been counted since is held to the late limit, and not to today's figure" {
  var stock = stock_of(0, 0)
  _ = stock.apply(:count(Count { shelf: 9 }), :now(hour(10)))
  expect stock.apply(:move(:back, 6), :earlier(hour(9)), late_limit: 5) fails NotEnough {}
  expect stock.apply(:move(:back, 10), :now(hour(11)), late_limit: 10) fails NotEnough {}
}

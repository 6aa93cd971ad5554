fn highest_wins() -> Order<Int, Int> { Order { keys: ascending, scores: descending } }

fn entry(key: Int, score: Int) -> Entry<Int, Int, ()> { Entry { key, score, payload: () } }

test "the better score wins, and the first key settles a tie" {
  order = highest_wins()
  expect order.outranks(entry(9, 5), entry(1, 4)) and not order.outranks(entry(1, 4), entry(9, 5))
  expect order.outranks(entry(1, 5), entry(9, 5)) and not order.outranks(entry(9, 5), entry(1, 5))
}

test "a bound admits its own key only if it's inclusive" {
  order = highest_wins()
  key = each(4, 5, 6)
  expect order.meets_low(key, :inclusive(5)) == (key >= 5)
  expect order.meets_low(key, :exclusive(5)) == (key > 5)
  expect order.meets_high(key, :inclusive(5)) == (key <= 5)
  expect order.meets_high(key, :exclusive(5)) == (key < 5)
  expect order.meets_low(key, :unbounded) and order.meets_high(key, :unbounded)
}

test "NaN goes last in both directions, and ties with itself" {
  nan = 0.0 / 0.0
  number = each(-F64.infinity(), 0.0, F64.infinity())
  expect ascending(number, nan) and not ascending(nan, number)
  expect descending(number, nan) and not descending(nan, number)
  expect not ascending(nan, nan) and not descending(nan, nan)
}

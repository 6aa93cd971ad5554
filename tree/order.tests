fn is_less(a: Int, b: Int) -> Bool { a < b }
fn is_greater(a: Int, b: Int) -> Bool { a > b }
fn highest_wins() -> Order<Int, Int> { Order { keys: is_less, scores: is_greater } }

fn entry(key: Int, score: Int) -> Entry<Int, Int, ()> { Entry { key, score, payload: () } }

test "the better score wins, and the first key settles a tie" {
  order = highest_wins()
  expect order.outranks(entry(9, 5), entry(1, 4)) and not order.outranks(entry(1, 4), entry(9, 5))
  expect order.outranks(entry(1, 5), entry(9, 5)) and not order.outranks(entry(9, 5), entry(1, 5))
}

test "a bound admits its own key only if it's inclusive" {
  order = highest_wins()
  key = each(4, 5, 6)
  expect order.meets_low(key, :inclusive(5)) == (key >= 5)
  expect order.meets_low(key, :exclusive(5)) == (key > 5)
  expect order.meets_high(key, :inclusive(5)) == (key <= 5)
  expect order.meets_high(key, :exclusive(5)) == (key < 5)
  expect order.meets_low(key, :unbounded) and order.meets_high(key, :unbounded)
}

// Tries floats as keys and scores, NaN included.
import prioritytree { DuplicateKey, KeyRange, Place, PriorityTree, ascending, descending }
import ./helpers { keys }

test "NaN goes last in both directions, and ties with itself" {
  nan = 0.0 / 0.0
  number = each(-F64.infinity(), 0.0, F64.infinity())
  expect ascending(number, nan) and not ascending(nan, number)
  expect descending(number, nan) and not descending(nan, number)
  expect not ascending(nan, nan) and not descending(nan, nan)
}

test "a NaN score hides no other entry" {
  var tree = PriorityTree<Int, F64, ()>.new(ascending, descending)
  for key, score in [0.0 / 0.0, 1.5, 0.0 / 0.0, 2.5] { tree.add(key, score, ()) }
  expect tree.best(KeyRange.all())?.key == 3
  expect tree.beating(KeyRange.all(), 0.0).map(entry => entry.key).sorted() == [1, 3]
}

test "infinities are ordinary scores, the two zeros tie, and every number beats NaN" {
  (nan, all) = (0.0 / 0.0, KeyRange<Int>.all())
  var tree = PriorityTree<Int, F64, ()>.new(ascending, descending)
  for key, score in [nan, -F64.infinity(), F64.infinity(), -0.0, 0.0] { tree.add(key, score, ()) }
  expect keys(tree.walk(all).list()) == [2, 3, 4, 1, 0]
  expect keys(tree.beating(all, -0.0)) == [2]
  expect keys(tree.beating(all, nan)).sorted() == [1, 2, 3, 4]
}

test "the two zeros are one key, and put keeps the one that it's given" {
  var tree = PriorityTree<F64, Int, ()>.new(ascending, descending), refusal = ""
  tree.add(0.0, 1, ())
  tree.add(-0.0, 2, ()) catch failure { refusal = "{failure}" }
  expect refusal == "the tree already has an entry with this key"
  expect tree.put(-0.0, 3, ())?.score == 1 and tree.size == 1
  expect tree.get(0.0) is some(entry) and entry.score == 3 and 1.0 / entry.key == -F64.infinity()
}

test "NaN scores come last, and paging gets through them" {
  nan = 0.0 / 0.0
  var tree = PriorityTree<Int, F64, ()>.new(ascending, descending)
  for key, score in [nan, 1.5, nan, 2.5] { tree.add(key, score, ()) }
  all = KeyRange<Int>.all()
  expect tree.walk(all).map(entry => entry.key) == [3, 1, 0, 2]
  expect tree.walk(all, threshold: nan).map(entry => entry.key) == [3, 1]
  expect tree.walk(all, after: Place { score: nan, key: 0 }).map(entry => entry.key) == [2]
}

test "pairs with a NaN anywhere in them go last, and tie" {
  nan = 0.0 / 0.0
  var tree = PriorityTree<(Int, F64), (Int, F64), Text>.new(ascending, descending)
  tree.add((1, nan), (9, nan), "unmeasured")
  tree.add((2, 0.5), (1, 0.5), "measured")
  expect tree.best(KeyRange.all())?.payload == "measured"
  expect tree.best(KeyRange { low: :exclusive((2, 0.5)) })?.payload == "unmeasured"
  expect tree.add((3, nan), (0, 0.0), "another") fails DuplicateKey {}
}

test "an entry can be moved to NaN and back, and only one can be there" {
  nan = 0.0 / 0.0
  var tree = PriorityTree<F64, Int, ()>.new(ascending, descending)
  for score, key in [1.0, 2.0] { tree.add(key, score, ()) }
  expect tree.move(1.0, nan) and tree.move(nan, nan)
  expect tree.move(2.0, nan) fails DuplicateKey {}
  expect tree.move(nan, 3.0) and tree.get(3.0)?.score == 0 and not tree.has(nan)
}

// README.md shows these two.
data Request { latency: F64, path: Text }

fn is_slower(a: Request, b: Request) -> Bool { descending(a.latency, b.latency) }

fn is_earlier(a: (F64, Int), b: (F64, Int)) -> Bool {
  ascending(a.0, b.0) or (not ascending(b.0, a.0) and ascending(a.1, b.1))
}

// Two values can't each come first, and if a is ahead of c, then b is behind a or ahead of c.
fn check_sortable<T>(a: T, b: T, c: T, is_ahead: fn(T, T) -> Bool) {
  expect not (is_ahead(a, b) and is_ahead(b, a))
  expect not is_ahead(a, c) or is_ahead(a, b) or is_ahead(b, c)
}

fn each_float() -> F64 {
  each(0.0 / 0.0, -F64.infinity(), -0.0, 0.0, 1.5, F64.infinity())
}

test "comparisons that call the supplied ones on each part can be sorted by, whatever the floats" {
  (x, y, z) = (each_float(), each_float(), each_float())
  requests = [x, y, z].map(latency => Request { latency, path: "" })
  check_sortable(requests[0], requests[1], requests[2], is_slower)
  check_sortable((x, 1), (y, each(0..=2)), (z, each(0..=2)), is_earlier)
  expect is_earlier((x, 1), (x, 2))
}

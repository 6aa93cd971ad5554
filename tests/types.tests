// Tries the tree with types and comparisons of a user's own.
import prioritytree { DuplicateKey, KeyRange, Place, PriorityTree, ascending, descending }

fn ignoring_case(a: Text, b: Text) -> Bool { a.lower_ascii() < b.lower_ascii() }

fn is_nearer(a: Int, b: Int, target: Int) -> Bool { (a - target).abs() < (b - target).abs() }

test "keys are the same, and scores tie, when the comparisons say so" {
  var tree = PriorityTree<Text, Int, ()>.new(ignoring_case, is_nearer(_, _, 20))
  tree.add("Colne", 23, ())
  tree.add("brill", 17, ())
  tree.add("Ashby", 30, ())
  expect tree.add("COLNE", 20, ()) fails DuplicateKey {}
  expect tree.best(KeyRange.all())?.key == "brill"
  expect tree.beating(KeyRange.closed("a", "BRILL"), 10).map(town => town.score) == [17]
  expect tree.remove("BRILL")?.key == "brill"
}

test "ranges and ties follow the tree's own order of keys" {
  var tree = PriorityTree<Int, Int, ()>.new(descending, ascending)
  for key in [Int.min_value(), 1, 2, Int.max_value()] { tree.add(key, 0, ()) }
  expect tree.best(KeyRange.all())?.key == Int.max_value()
  expect tree.best(KeyRange.closed(2, Int.min_value()))?.key == 2
  expect tree.best(KeyRange.closed(1, 2)) is none
}

test "a NaN score hides no other entry" {
  var tree = PriorityTree<Int, F64, ()>.new(ascending, descending)
  for key, score in [0.0 / 0.0, 1.5, 0.0 / 0.0, 2.5] { tree.add(key, score, ()) }
  expect tree.best(KeyRange.all())?.key == 3
  expect tree.beating(KeyRange.all(), 0.0).map(entry => entry.key).sorted() == [1, 3]
}

test "pairs with a NaN anywhere in them go last, and tie" {
  nan = 0.0 / 0.0
  var tree = PriorityTree<(Int, F64), (Int, F64), Text>.new(ascending, descending)
  tree.add((1, nan), (9, nan), "unmeasured")
  tree.add((2, 0.5), (1, 0.5), "measured")
  expect tree.best(KeyRange.all())?.payload == "measured"
  expect tree.best(KeyRange { low: :exclusive((2, 0.5)) })?.payload == "unmeasured"
  expect tree.add((3, nan), (0, 0.0), "another") fails DuplicateKey {}
}

// README.md shows these two.
data Request { latency: F64, path: Text }

fn is_slower(a: Request, b: Request) -> Bool { descending(a.latency, b.latency) }

fn is_earlier(a: (F64, Int), b: (F64, Int)) -> Bool {
  ascending(a.0, b.0) or (not ascending(b.0, a.0) and ascending(a.1, b.1))
}

// Two values can't each come first, and if a is ahead of c, then b is behind a or ahead of c.
fn check_sortable<T>(a: T, b: T, c: T, is_ahead: fn(T, T) -> Bool) {
  expect not (is_ahead(a, b) and is_ahead(b, a))
  expect not is_ahead(a, c) or is_ahead(a, b) or is_ahead(b, c)
}

fn each_float() -> F64 {
  each(0.0 / 0.0, -F64.infinity(), -0.0, 0.0, 1.5, F64.infinity())
}

test "comparisons that call the supplied ones on each part can be sorted by, whatever the floats" {
  (x, y, z) = (each_float(), each_float(), each_float())
  requests = [x, y, z].map(latency => Request { latency, path: "" })
  check_sortable(requests[0], requests[1], requests[2], is_slower)
  check_sortable((x, 1), (y, each(0..=2)), (z, each(0..=2)), is_earlier)
  expect is_earlier((x, 1), (x, 2))
}

unique type Ticket { number: Int }

test "a payload needn't be copyable" {
  var tree = PriorityTree<Int, Int, Ticket>.new(ascending, descending)
  for number in 0..9 { tree.add(number, number, Ticket { number }) }
  expect tree.best(KeyRange.half_open(0, 5))?.payload.number == 4
  expect tree.remove(7)?.payload.number == 7
}

unique type Bid { cents: Int }

fn is_higher(a: Bid, b: Bid) -> Bool { a.cents > b.cents }

test "a score needn't be copyable, even as nodes split and merge" {
  var tree = PriorityTree<Int, Bid, Ticket>.new(ascending, is_higher)
  for number in 0..2000 {
    tree.add(number * 7 % 2000, Bid { cents: number }, Ticket { number })
  }

  expect tree.put(7, Bid { cents: 5000 }, Ticket { number: -1 })?.score.cents == 1
  expect tree.best(KeyRange.all())?.payload.number == -1
  expect tree.beating(KeyRange.all(), Bid { cents: 1998 }).map(bid => bid.key).sorted() == [7, 1993]
  for number in 2..2000 { expect tree.remove(number * 7 % 2000)?.score.cents == number }
  expect tree.size == 2
}

test "a threshold and a place can be scores that can't be copied, even the tree's own" {
  var tree = PriorityTree<Int, Bid, Ticket>.new(ascending, is_higher)
  for number in 0..100 {
    tree.add(number, Bid { cents: number / 2 }, Ticket { number })
  }

  (all, third) = (KeyRange<Int>.all(), try tree.get(96))
  expect tree.best_few(all, 9, threshold: third.score).map(bid => bid.key) == [98, 99]
  page = tree.best_few(all, 2, after: Place { score: third.score, key: third.key })
  expect page.map(bid => bid.payload.number) == [97, 94]

  var walk = tree.walk(all, Bid { cents: 48 }, Place { score: Bid { cents: 49 }, key: 98 })
  best = try walk.next()
  expect walk.next() is none and best.payload.number == 99
}

test "a place is matched by the comparisons, and can be kept while the tree changes" {
  var tree = PriorityTree<Text, Text, ()>.new(ignoring_case, ignoring_case)
  for key, score in ["b", "A", "a", "B", "A"] { tree.add("Key {key}", score, ()) }
  last = try tree.best_few(KeyRange.all(), 2).last()
  (score, key) = (last.score.upper_ascii(), last.key.upper_ascii())
  expect tree.remove("key 2") is not none
  page = tree.best_few(KeyRange.all(), 9, after: Place { score, key })
  expect page.map(entry => copy entry.key) == ["Key 4", "Key 0", "Key 3"]
}

test "NaN scores come last, and paging gets through them" {
  nan = 0.0 / 0.0
  var tree = PriorityTree<Int, F64, ()>.new(ascending, descending)
  for key, score in [nan, 1.5, nan, 2.5] { tree.add(key, score, ()) }
  all = KeyRange<Int>.all()
  expect tree.walk(all).map(entry => entry.key) == [3, 1, 0, 2]
  expect tree.walk(all, threshold: nan).map(entry => entry.key) == [3, 1]
  expect tree.walk(all, after: Place { score: nan, key: 0 }).map(entry => entry.key) == [2]
}

test "a move to a key that counts as the same changes how it's spelled" {
  var tree = PriorityTree<Text, Int, ()>.new(ignoring_case, descending)
  tree.add("ashby", 3, ())
  expect tree.move("ASHBY", "Ashby") and tree.size == 1
  expect tree.get("ashby") is some(town) and town.key == "Ashby" and town.score == 3

  tree.add("Brill", 4, ())
  expect tree.move("Ashby", "BRILL") fails DuplicateKey {}
  expect tree.walk(KeyRange.all()).map(entry => copy entry.key) == ["Brill", "Ashby"]
}

test "an entry can be moved by keys that are borrowed from the tree" {
  var tree = PriorityTree<Text, Int, Text>.new(ignoring_case, descending)
  tree.add("Colne", 3, "Coln")
  town = try tree.best(KeyRange.all())
  (key, new_key) = (town.key, town.payload)
  expect tree.move(key, new_key) and tree.has("Coln") and not tree.has("Colne")
}

test "a moved entry keeps a score and a payload that can't be copied" {
  var tree = PriorityTree<Int, Bid, Ticket>.new(ascending, is_higher)
  for number in 0..2000 { tree.add(number, Bid { cents: number }, Ticket { number }) }
  expect tree.move(7, 8) fails DuplicateKey {}
  for number in 0..2000 { expect tree.move(number, -1 - number) }
  for number in 0..2000 {
    entry = try tree.get(-1 - number)
    expect entry.score.cents == number and entry.payload.number == number
  }

  expect tree.size == 2000
}

test "an entry can be moved to NaN and back, and only one can be there" {
  nan = 0.0 / 0.0
  var tree = PriorityTree<F64, Int, ()>.new(ascending, descending)
  for score, key in [1.0, 2.0] { tree.add(key, score, ()) }
  expect tree.move(1.0, nan) and tree.move(nan, nan)
  expect tree.move(2.0, nan) fails DuplicateKey {}
  expect tree.move(nan, 3.0) and tree.get(3.0)?.score == 0 and not tree.has(nan)
}

fn is_rated_higher(a: Int?, b: Int?) -> Bool { (a else -1) > (b else -1) }

test "a score that is none can be a threshold" {
  var tree = PriorityTree<Int, Int?, ()>.new(ascending, is_rated_higher)
  unrated: Int? = none
  tree.add(1, unrated, ())
  tree.add(2, 5, ())
  expect tree.walk(KeyRange.all(), threshold: some(unrated)).map(entry => entry.key) == [2]
  expect tree.walk(KeyRange.all()).map(entry => entry.key) == [2, 1]
}

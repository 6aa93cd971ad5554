// Examples of moving an entry to another key.
import prioritytree { DuplicateKey, Entry, KeyRange, Place, PriorityTree, ascending, descending }
import ./helpers { Towns, keys, towns }

type Town = Entry<Int, Int, Text>

fn is_as_it_was(tree: Towns) -> Bool {
  tree.size == 5 and tree.best_few(KeyRange.all(), 9) == towns().best_few(KeyRange.all(), 9)
}

test "a moved entry is at its new key, and its old key is free" {
  var tree = towns()
  expect tree.move(20, 45)
  expect tree.get(45) == Town { key: 45, score: 90, payload: "Brill" }
  expect tree.get(20) is none and tree.size == 5
  expect tree.best(KeyRange.closed(10, 30))?.key == 10
  expect tree.best(KeyRange.closed(40, 50))?.key == 45
  expect tree.add(20, 1, "Frome") succeeds
}

test "ranges and ties go by the new key" {
  var tree = towns()
  all = KeyRange<Int>.all()
  expect tree.move(20, 60)
  expect tree.best(all)?.key == 50
  expect keys(tree.best_few(all, 5)) == [50, 60, 40, 10, 30]
  expect keys(tree.beating(KeyRange.closed(0, 55), 60)).sorted() == [40, 50]
  expect tree.move(60, 20)
  expect keys(tree.best_few(all, 5)) == [20, 50, 40, 10, 30]
}

test "nothing is moved from a key that no entry has" {
  var tree = towns(), empty = Towns.new(ascending, descending)
  expect not tree.move(25, 35)
  expect tree.get(35) is none and is_as_it_was(tree)
  expect not empty.move(25, 35) and empty.is_empty()
}

test "a move to the same key counts as moved" {
  var tree = towns()
  expect tree.move(30, 30)
  expect is_as_it_was(tree)
}

test "a move to another entry's key is refused, and both entries stay" {
  var tree = towns()
  expect tree.move(20, each(10, 50)) fails DuplicateKey {}
  expect is_as_it_was(tree)
}

test "an entry that's moved between pages comes where its new key puts it" {
  var tree = towns()
  all = KeyRange<Int>.all()
  expect keys(tree.best_few(all, 2)) == [20, 50]
  expect tree.move(20, 55) and tree.move(40, 5)
  expect keys(tree.best_few(all, 3, after: Place { score: 90, key: 50 })) == [55, 5, 10]
  expect keys(tree.best_few(all, 3, after: Place { score: 50, key: 10 })) == [30]
}

type Samples = PriorityTree<Int, Int, ()>

fn pairs(tree: Samples) -> List<(Int, Int)> {
  tree.walk(KeyRange.all()).map(sample => (sample.key, sample.score)).sorted()
}

// Moves every entry, in README.md's order.
fn shift(edit tree: Samples, offset: Int) {
  var times = tree.walk(KeyRange.all()).map(sample => sample.key).sorted()
  if offset > 0 { times.reverse() }
  for time in times { expect tree.move(time, time + offset) }
}

test "a run can be moved later from its last entry, and earlier from its first" {
  var tree = Samples.new(ascending, descending)
  for score in 1..=3 { tree.add(10 * score, score, ()) }
  expect tree.move(10, 20) fails DuplicateKey {}
  expect pairs(tree) == [(10, 1), (20, 2), (30, 3)]

  shift(edit tree, 10)
  expect pairs(tree) == [(20, 1), (30, 2), (40, 3)]
  shift(edit tree, -10)
  expect pairs(tree) == [(10, 1), (20, 2), (30, 3)]
}

type SmallTime = Int where 0 <= it < 20
type Offset = Int where -20 <= it <= 20

test "in that order, no entry of a run is in another's way" (
  times: List<SmallTime>,
  offset: Offset,
) {
  var tree = Samples.new(ascending, descending)
  for score, time in times { _ = tree.put(time, score, ()) }
  expected = pairs(tree).map(((time, score)) => (time + offset, score))
  shift(edit tree, offset)
  expect pairs(tree) == expected
}

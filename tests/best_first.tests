// Examples of taking a range's entries best first.
import prioritytree { Entry, KeyRange, Place, PriorityTree, Walk, ascending, descending }
import ./helpers { keys }

type Tree = PriorityTree<Int, Int, ()>

fn filled(take tree: Tree) -> Tree {
  for (key, score) in [(10, 50), (20, 90), (30, 50), (40, 70), (50, 90), (60, 20), (70, 50)] {
    tree.add(key, score, ())
  }

  tree
}

fn sample() -> Tree { filled(Tree.new(ascending, descending)) }

fn walked(take walk: Walk<Int, Int, ()>) -> List<Int> { (take walk).map(entry => entry.key) }

test "a list has the best so many, or all if there are fewer" {
  (tree, all) = (sample(), KeyRange<Int>.all())
  expect keys(tree.best_few(all, 4)) == [20, 50, 40, 10]
  expect keys(tree.best_few(all, Int.max_value())) == [20, 50, 40, 10, 30, 70, 60]
  expect keys(tree.best_few(all, each(0, -1, Int.min_value()))) == []
  expect keys(Tree.new(ascending, descending).best_few(all, 4)) == []
}

test "a walk keeps to its range" {
  tree = sample()
  expect walked(tree.walk(KeyRange.half_open(30, 70))) == [50, 40, 30, 60]
  expect walked(tree.walk(KeyRange.closed(60, 20))) == []
  expect walked(Tree.new(ascending, descending).walk(KeyRange.all())) == []
}

test "a walk that has ended stays ended" {
  tree = sample()
  var walk = tree.walk(KeyRange { low: :exclusive(20), high: :inclusive(70) })
  for key in [50, 40, 30, 70, 60] { expect walk.next()?.key == key }
  for _ in 0..3 { expect walk.next() is none }
}

test "the order goes by the tree's own comparisons" {
  tree = filled(Tree.new(descending, ascending))
  expect walked(tree.walk(KeyRange.all())) == [60, 70, 30, 10, 40, 50, 20]
  expect walked(tree.walk(KeyRange.all(), after: Place { score: 50, key: 30 })) == [10, 40, 50, 20]
}

test "a map stops when its view is full, whatever other queries are under way" {
  tree = sample()
  var kept = List<Int>(), taken = 0, second: Walk<Int, Int, ()>? = none, seen = List<Int>()
  for town in tree.walk(KeyRange.all()) {
    taken += 1
    if kept.all(key => (key - town.key).abs() > 10) { kept.push(town.key) }
    if kept.size == 3 { break }
    if taken == 2 { second = tree.walk(KeyRange.all()) }
    if edit second is some(walk) { seen.push(try walk.next()?.key) }
    expect tree.best(KeyRange.all())?.key == 20
  }

  expect taken == 6 and kept == [20, 50, 70]
  expect seen == [20, 50, 40, 10]
}

test "a threshold keeps only the entries that beat it" {
  (tree, all) = (sample(), KeyRange<Int>.all())
  expect keys(tree.best_few(all, 5, threshold: 50)) == [20, 50, 40]
  expect keys(tree.best_few(all, 5, threshold: 49)) == [20, 50, 40, 10, 30]
  expect keys(tree.best_few(all, 5, threshold: 90)) == []

  var walk = tree.walk(all, threshold: 70)
  for key in [20, 50] { expect walk.next()?.key == key }
  for _ in 0..3 { expect walk.next() is none }
}

fn end_of(page: [read Entry<Int, Int, ()>]) -> Place<Int, Int> {
  from constants

  last = page[page.size - 1]
  Place { score: last.score, key: last.key }
}

test "the next page starts after the last entry that was seen, though the tree has changed" {
  var tree = sample()
  all = KeyRange<Int>.all()
  place = end_of(tree.best_few(all, 4))
  expect place.score == 50 and place.key == 10

  _ = tree.remove(10)
  for (key, score) in [(5, 50), (15, 50), (80, 95)] { tree.add(key, score, ()) }
  _ = tree.put(20, 30, ())
  second = tree.best_few(all, 4, after: place)
  expect keys(second) == [15, 30, 70, 20]
  third = tree.best_few(all, 4, after: end_of(second))
  expect keys(third) == [60]
  expect keys(tree.best_few(all, 4, after: end_of(third))) == []
}

test "a place needn't be in the range or be an entry's, and works with a threshold" {
  tree = sample()
  walk = tree.walk(KeyRange.closed(30, 70), threshold: 20, after: Place { score: 90, key: 20 })
  expect walked(walk) == [50, 40, 30, 70]
  expect keys(tree.best_few(KeyRange.all(), 2, after: Place { score: 60, key: 999 })) == [10, 30]
}

test "a threshold and a place both apply, whichever leaves out more" {
  var tree = Tree.new(ascending, descending)
  for (key, score) in [(10, 50), (20, 90), (30, 50), (40, 70)] { tree.add(key, score, ()) }
  cases: List<(Int, Int, Int, List<Int>)> = [
    (50, 5, 50, []),
    (50, 5, 49, [10, 30]),
    (90, 20, 50, [40]),
    (20, 0, 70, []),
  ]
  for (score, key, threshold, expected) in cases {
    expect keys(tree.best_few(KeyRange.all(), 9, threshold, Place { score, key })) == expected
    expect walked(tree.walk(KeyRange.all(), threshold, Place { score, key })) == expected
  }
}

test "keys can come back after the last ones have left, and after all have" {
  var tree = Tree.new(ascending, descending)
  for key in 0..2000 { tree.add(key, 0, ()) }
  for key in reverse 1000..2000 { expect tree.remove(key) is not none }
  for (key, score) in [(1999, 2), (1500, 3), (2500, 2)] { tree.add(key, score, ()) }
  expect walked(tree.walk(KeyRange { low: :inclusive(999) })) == [1500, 1999, 2500, 999]

  for key in walked(tree.walk(KeyRange.all())) { expect tree.remove(key) is not none }
  tree.add(-5, 7, ())
  expect tree.size == 1 and tree.best(KeyRange.all())?.key == -5
}

fn large_tree(score_of: fn(Int) -> Int) -> Tree {
  var tree = Tree.new(ascending, descending)
  for key in 0..200_000 { _ = tree.put(key, score_of(key), ()) }
  tree
}

// bench/paging.stet reads every page of this tree and the next, and times that.
test "a page far into a large tree has the right entries" {
  set_time_limit(120s)
  (tree, all) = (large_tree(key => key * 7919 % 200_000), KeyRange<Int>.all())
  for (number, first, last) in [(1, 182_321, 32_100), (1000, 50_221, 100_000), (2000, 150_221, 0)] {
    place = Place { score: 200_000 - 100 * (number - 1), key: 200_000 }
    page = keys(tree.best_few(all, 100, after: place))
    expect page.size == 100 and page[0] == first and page[99] == last
  }

  expect tree.best_few(all, 100, after: Place { score: 0, key: 0 }).is_empty()
  middle = KeyRange.half_open(50_000, 150_000)
  walk = tree.walk(middle, threshold: 99_990, after: Place { score: 100_000, key: 100_000 })
  expect walked(walk) == [82_321, 64_642, 140_889]
}

test "a page far into a run of ties has the next keys" {
  set_time_limit(120s)
  tree = large_tree(_ => 7)
  page = tree.best_few(KeyRange.all(), 100, after: Place { score: 7, key: 99_999 })
  expect keys(page) == List.filled_by(100, i => 100_000 + i)
}

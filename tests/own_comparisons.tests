// Tries sound comparisons of a user's own. faulty_comparisons.tests has the others.
import prioritytree { DuplicateKey, KeyRange, Place, PriorityTree, ascending, descending }
import ./helpers { keys }

fn ignoring_case(a: Text, b: Text) -> Bool { a.lower_ascii() < b.lower_ascii() }

fn is_nearer(a: Int, b: Int, target: Int) -> Bool { (a - target).abs() < (b - target).abs() }

test "keys are the same, and scores tie, when the comparisons say so" {
  var tree = PriorityTree<Text, Int, ()>.new(ignoring_case, is_nearer(_, _, 20))
  tree.add("Colne", 23, ())
  tree.add("brill", 17, ())
  tree.add("Ashby", 30, ())
  expect tree.add("COLNE", 20, ()) fails DuplicateKey {}
  expect tree.best(KeyRange.all())?.key == "brill"
  expect tree.beating(KeyRange.closed("a", "BRILL"), 10).map(town => town.score) == [17]
  expect tree.remove("BRILL")?.key == "brill"
}

test "ranges and ties follow the tree's own order of keys" {
  var tree = PriorityTree<Int, Int, ()>.new(descending, ascending)
  for key in [Int.min_value(), 1, 2, Int.max_value()] { tree.add(key, 0, ()) }
  expect tree.best(KeyRange.all())?.key == Int.max_value()
  expect tree.best(KeyRange.closed(2, Int.min_value()))?.key == 2
  expect tree.best(KeyRange.closed(1, 2)) is none
}

test "with descending keys, a range starts at its larger key" {
  var tree = PriorityTree<Int, Int, ()>.new(descending, descending)
  for (key, score) in [(10, 9), (20, 5), (30, 5), (40, 9)] { tree.add(key, score, ()) }
  inner = KeyRange { low: :exclusive(40), high: :exclusive(10) }
  expect tree.best(inner)?.key == 30 and keys(tree.walk(inner).list()) == [30, 20]
  expect keys(tree.beating(inner, 4)).sorted() == [20, 30]

  for (start, end) in [(30, 20), (10, 40)] {
    vacant = KeyRange { low: :exclusive(start), high: :exclusive(end) }
    expect tree.best(vacant) is none and tree.walk(vacant).first() is none
    expect tree.beating(vacant, 4).is_empty()
  }
}

test "a place is matched by the comparisons, and can be kept while the tree changes" {
  var tree = PriorityTree<Text, Text, ()>.new(ignoring_case, ignoring_case)
  for key, score in ["b", "A", "a", "B", "A"] { tree.add("Key {key}", score, ()) }
  last = try tree.best_few(KeyRange.all(), 2).last()
  (score, key) = (last.score.upper_ascii(), last.key.upper_ascii())
  expect tree.remove("key 2") is not none
  page = tree.best_few(KeyRange.all(), 9, after: Place { score, key })
  expect page.map(entry => copy entry.key) == ["Key 4", "Key 0", "Key 3"]
}

test "a move to a key that counts as the same changes how it's spelled" {
  var tree = PriorityTree<Text, Int, ()>.new(ignoring_case, descending)
  tree.add("ashby", 3, ())
  expect tree.move("ASHBY", "Ashby") and tree.size == 1
  expect tree.get("ashby") is some(town) and town.key == "Ashby" and town.score == 3

  tree.add("Brill", 4, ())
  expect tree.move("Ashby", "BRILL") fails DuplicateKey {}
  expect tree.walk(KeyRange.all()).map(entry => copy entry.key) == ["Brill", "Ashby"]
}

fn is_rated_higher(a: Int?, b: Int?) -> Bool { (a else -1) > (b else -1) }

test "a score that is none can be a threshold" {
  var tree = PriorityTree<Int, Int?, ()>.new(ascending, is_rated_higher)
  unrated: Int? = none
  tree.add(1, unrated, ())
  tree.add(2, 5, ())
  expect tree.walk(KeyRange.all(), threshold: some(unrated)).map(entry => entry.key) == [2]
  expect tree.walk(KeyRange.all()).map(entry => entry.key) == [2, 1]
}

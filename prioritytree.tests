import ./tests/helpers { towns }

test "an entry is found by its key" {
  tree = towns()
  expect tree.size == 5 and not tree.is_empty()
  expect tree.get(30) == Entry { key: 30, score: 50, payload: "Colne" }
  expect tree.get(35) is none and not tree.has(35)
}

// A tree has fields that only proofs use, so it has no `==`. This compares all the others.
fn check_identical(a: PriorityTree<Int, Int, Text>, b: PriorityTree<Int, Int, Text>) {
  tested claim identical(a, b)

  expect a.size == b.size and a.beating(KeyRange.all(), 0) == b.beating(KeyRange.all(), 0)
}

test "a key that's taken is refused, and nothing changes" {
  var tree = towns()
  expect tree.add(30, 5, "Crewe") fails DuplicateKey {}
  check_identical(tree, towns())
}

test "a move that's refused, or finds no entry, changes nothing" {
  var tree = towns()
  expect tree.move(30, 40) fails DuplicateKey {}
  expect not tree.move(35, each(35, 36, 40))
  check_identical(tree, towns())
}

test "the best entry is looked for only in the range" {
  tree = towns()
  expect tree.best(KeyRange.all())?.payload == "Brill"
  expect tree.best(KeyRange.closed(30, 40))?.payload == "Dunmore"
  expect tree.best(KeyRange.half_open(30, 40))?.payload == "Colne"
  expect tree.best(KeyRange { low: :exclusive(20) })?.payload == "Elton"
}

test "the first key wins a tie" {
  expect towns().best(KeyRange.closed(20, 50))?.payload == "Brill"
}

test "a range that's vacant, empty or backward has no best entry" {
  range = each(KeyRange.closed(21, 29), KeyRange.half_open(30, 30), KeyRange.closed(40, 20))
  expect towns().best(range) is none
}

test "a score has to do better than tie with the threshold" {
  tree = towns()
  expect tree.beating(KeyRange.all(), 70).map(town => town.key).sorted() == [20, 50]
  expect tree.beating(KeyRange.closed(20, 40), 69).map(town => town.key).sorted() == [20, 40]
  expect tree.beating(KeyRange.closed(40, 20), 0).is_empty()
}

test "removing the best entry uncovers the next" {
  var tree = towns(), names = List<Text>()
  while tree.best(KeyRange.all())?.key is some(key) { names.push((try tree.remove(key)).payload) }
  expect names == ["Brill", "Elton", "Dunmore", "Ashby", "Colne"]
  expect tree.is_empty() and tree.remove(40) is none
}

test "put hands back the entry that it replaces" {
  var tree = towns()
  expect tree.put(20, 5, "Derelict") == Entry { key: 20, score: 90, payload: "Brill" }
  expect tree.put(60, 6, "Frome") is none
  expect tree.size == 6 and tree.best(KeyRange.all())?.payload == "Elton"
}

fn towns() -> PriorityTree<Int, Int, Text> {
  var tree = PriorityTree<Int, Int, Text>.new(ascending, descending)
  tree.add(40, 900, "Dunmore")
  tree.add(10, 300, "Ashby")
  tree.add(30, 700, "Colne")
  tree.add(50, 100, "Elham")
  tree.add(20, 700, "Brill")
  tree
}

test "an entry is found by its key" {
  tree = towns()
  expect tree.size == 5 and not tree.is_empty()
  expect tree.get(30) == Entry { key: 30, score: 700, payload: "Colne" }
  expect tree.get(35) is none and not tree.has(35)
}

test "a key that's taken is refused, and nothing changes" {
  var tree = towns()
  expect tree.add(30, 5, "Crewe") fails DuplicateKey {}
  expect tree == towns()
}

test "NaN goes last in both directions, and ties with itself" {
  nan = 0.0 / 0.0
  number = each(-F64.infinity(), 0.0, F64.infinity())
  expect ascending(number, nan) and not ascending(nan, number)
  expect descending(number, nan) and not descending(nan, number)
  expect not ascending(nan, nan) and not descending(nan, nan)
}

import random

type TestNode = Node<Int, Int, ()>

fn is_less(a: Int, b: Int) -> Bool { a < b }

// Checks the rule for ranks in every node, and returns the height.
fn checked_height(node: TestNode) -> Int {
  children = node.children else {
    expect node.rank == 0
    return 0
  }

  expect 1 <= node.rank - children.left.rank <= 2 and 1 <= node.rank - children.right.rank <= 2
  expect node.rank == 1 or not (children.left.is_leaf() and children.right.is_leaf())
  max(checked_height(children.left), checked_height(children.right)) + 1
}

type Sequence = rising | falling | outside_in | shuffled

fn keys_in(sequence: Sequence, count: Size) -> List<Int> {
  var keys = List.filled_by(count, i => i), rng = random.new(1)
  match sequence {
    :rising => {}
    :falling => keys.reverse()
    :outside_in => keys.sort_by(key => min(key, count - 1 - key))
    :shuffled => rng.shuffle(edit keys)
  }

  keys
}

test "the tree stays balanced in whatever order keys come and go" {
  order = Order<Int, Int> { keys: is_less, scores: is_less }
  var root = TestNode.single(Entry { key: -1, score: 0, payload: () }), leaf_count = 1
  for key in keys_in(each(Sequence.all), 300) {
    root.add_leaf(order, key)
    root.push(order, Entry { key, score: key % 7, payload: () })
    leaf_count += 1
    expect 1 << (checked_height(root) / 2) <= leaf_count
  }

  for key in keys_in(each(Sequence.all), 300) {
    expect root.extract(order, key)?.key == key
    root.remove_leaf(order, key)
    leaf_count -= 1
    expect 1 << (checked_height(root) / 2) <= leaf_count
  }
}

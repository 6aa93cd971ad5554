// A user's program, whose own claims rest on each of the package's. slow/callers.sh writes
// types.stet, and proves it.
import local/prioritytree { Entry, KeyRange, Place, PriorityTree, ascending, descending }
import ./types { Key, Payload, Score, sample }

type Tree = PriorityTree<Key, Score, Payload>
type Row = Entry<Key, Score, Payload>

fn is_found_once_added(row: Row) -> Bool {
  claim if succeeds { result }

  var tree = Tree.new(ascending, descending)
  tree.add(row.key, row.score, row.payload)
  tree.has(row.key)
}

fn put_then_remove(edit tree: Tree, row: Row) {
  claim if (old tree).is_valid() { tree.is_valid() and not tree.uses_key(row.key) }

  _ = tree.put(row.key, row.score, row.payload)
  _ = tree.remove(row.key)
}

fn is_held_once_moved(edit tree: Tree, row: Row, new_key: Key) -> Bool {
  claim if (old tree).is_valid() and (old tree).holds(row) and succeeds {
    result and tree.is_valid() and tree.holds(Row { ..row, key: new_key })
  }

  tree.move(row.key, new_key)
}

fn has_a_best(tree: Tree, range: KeyRange<Key>, _row: Row) -> Bool {
  claim if tree.is_valid() and tree.holds_in(range, _row) { result }

  tree.best(range) is not none and not tree.is_empty()
}

fn rivals(tree: Tree, row: Row) -> List<read Row> {
  from tree
  claim if tree.is_valid() and not tree.holds(row) {
    result.count(listed => identical(listed, row)) == 0
  }

  tree.beating(KeyRange.all(), row.score)
}

fn has_a_next_page(tree: Tree, seen: Row, _row: Row) -> Bool {
  claim if tree.is_valid()
      and tree.offers(KeyRange.all(), none, Place { score: seen.score, key: seen.key }, _row) {
    result
  }

  place = Place { score: seen.score, key: seen.key }
  var walk = tree.walk(KeyRange.all(), after: place)
  walk.next() is not none and not tree.best_few(KeyRange.all(), 1, after: place).is_empty()
}

fn main() {
  var tree = Tree.new(ascending, descending)
  row = sample()
  put_then_remove(edit tree, row)
  Console.print("{is_held_once_moved(edit tree, row, row.key)}")
  Console.print("{is_found_once_added(row)} {has_a_best(tree, KeyRange.all(), row)}")
  Console.print("{rivals(tree, row).size} {has_a_next_page(tree, row, row)}")
}

// Counts the comparisons of each call as a tree grows to three levels and empties again. The limits
// are those in README.md. tree/branch.tests tries them on taller trees.
import prioritytree { DuplicateKey, Entry, KeyRange, PriorityTree }
import random
import sim

const entry_count = 16_000

type Tree = PriorityTree<Int, Int, ()>
type Row = Entry<Int, Int, ()>

// A comparison can't change anything, so each one is counted by what it allocates, which is more
// than any call here allocates for itself.
const bytes_per_comparison = 1 << 16

fn is_less(a: Int, b: Int) -> Bool {
  var tally = List<u8>()
  tally.reserve_exact(bytes_per_comparison)
  a < b
}

fn comparisons_in(call: fn()) -> Int { sim.bytes_allocated(() => call()) / bytes_per_comparison }

// The number of binary digits in a tree's size, or 1 if it's empty.
fn size_bits(tree: Tree) -> Int { max(u64(tree.size).bit_width(), 1) }

type Sequence = rising | falling | shuffled

// The rows in the order that they arrive. Sorted ones each have the best score so far.
fn rows_in(sequence: Sequence) -> List<Row> {
  var keys = List.filled_by(entry_count, i => i), rng = random.new(1)
  match sequence {
    :rising => {}
    :falling => keys.reverse()
    :shuffled => rng.shuffle(edit keys)
  }

  List.filled_by(entry_count, i => {
    Row {
      key: keys[i],
      score: if sequence is :shuffled { -rng.below(999) } else { -i },
      payload: (),
    }
  })
}

fn check_queries(tree: Tree, a: Row, b: Row) {
  bits = size_bits(tree)
  range = KeyRange.closed(min(a.key, b.key), max(a.key, b.key))
  expect 1 <= comparisons_in(() => expect tree.has(a.key)) <= 6 * bits
  expect comparisons_in(() => expect tree.best(range) is not none) <= 20 * bits

  var listed = 0
  used = comparisons_in(() => listed = tree.beating(range, a.score).size)
  expect used <= 16 * bits + 2 * listed
}

fn check_duplicates(edit tree: Tree, row: Row) {
  bits = size_bits(tree)
  expect comparisons_in(() => expect tree.add(row.key, row.score, ()) fails DuplicateKey {})
    <= 6 * bits
  expect comparisons_in(() => expect tree.put(row.key, row.score, ()) is not none) <= 78 * bits
}

test "no call goes over its limit" {
  set_time_limit(120s)
  rows = rows_in(each(Sequence.all))
  var tree = Tree.new(is_less, is_less), rng = random.new(2)
  for size, row in rows {
    bits = size_bits(tree)
    expect comparisons_in(() => expect tree.add(row.key, row.score, ()) succeeds) <= 46 * bits
    if size < 100 or size % 50 == 0 {
      (a, b) = (rows[rng.between(0, size)], rows[rng.between(0, size)])
      check_queries(tree, a, b)
      check_duplicates(edit tree, Row { ..a, score: b.score })
    }
  }

  for row in rows {
    bits = size_bits(tree)
    expect comparisons_in(() => expect tree.remove(row.key) is not none) <= 38 * bits
  }
}

// The limits are tightest here, since each call makes a few comparisons whatever the size.
test "no call goes over its limit in a small tree, whichever entry it names" {
  set_time_limit(120s)
  rows = rows_in(each(Sequence.all))
  var tree = Tree.new(is_less, is_less)
  for last, row in rows[..33] {
    tree.add(row.key, row.score, ())
    for a in rows[..=last] {
      for b in rows[..=last] {
        check_queries(tree, a, b)
        var trial = copy tree
        check_duplicates(edit trial, Row { ..a, score: b.score })
      }
    }
  }
}

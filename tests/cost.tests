// Counts the comparisons of each call as a tree grows to three levels and empties again. The limits
// are those in README.md. tree/branch.tests tries them on taller trees.
import prioritytree { DuplicateKey, Entry, KeyRange, Place, PriorityTree, ascending }
import random
import sim
import ./helpers { Scores, Sequence }

const entry_count = 16_000

type Tree = PriorityTree<Int, Int, ()>
type Row = Entry<Int, Int, ()>

// A comparison can't change anything, so each one is counted by what it allocates, which is more
// than any call here allocates for itself.
const bytes_per_comparison = 1 << 16

fn is_less(a: Int, b: Int) -> Bool {
  var tally = List<u8>()
  tally.reserve_exact(bytes_per_comparison)
  a < b
}

fn comparisons_in(call: fn()) -> Int { sim.bytes_allocated(() => call()) / bytes_per_comparison }

// The number of binary digits in a tree's size, or 1 if it's empty.
fn size_bits(tree: Tree) -> Int { max(u64(tree.size).bit_width(), 1) }

// The rows in the order that they arrive. Unless they're shuffled, each has the best score so far.
fn rows_in(sequence: Sequence) -> List<Row> {
  var rng = random.new(1)
  keys = sequence.keys(entry_count, edit rng)
  List.filled_by(entry_count, i => {
    Row {
      key: keys[i],
      score: if sequence is :shuffled { -rng.below(999) } else { -i },
      payload: (),
    }
  })
}

fn check_queries(tree: Tree, a: Row, b: Row) {
  bits = size_bits(tree)
  range = KeyRange.closed(min(a.key, b.key), max(a.key, b.key))
  expect 1 <= comparisons_in(() => expect tree.has(a.key)) <= 6 * bits
  expect comparisons_in(() => expect tree.best(range) is not none) <= 20 * bits

  var listed = 0
  used = comparisons_in(() => listed = tree.beating(range, a.score).size)
  expect used <= 16 * bits + 2 * listed

  check_best_first(tree, range, 3, none)
  check_best_first(tree, range, 3, a.score)
}

// Takes up to `count` entries one at a time, then as a list, and then skips them with a place.
fn check_best_first(tree: Tree, range: KeyRange<Int>, count: Int, threshold: Int?) {
  bits = size_bits(tree)
  expect comparisons_in(() => _ = tree.walk(range, threshold)) <= 20 * bits

  var walk = tree.walk(range, threshold), taken = 0, place: Place<Int, Int>? = none
  for _ in 0..count {
    expect comparisons_in(() => if walk.next() is some(row) {
      taken += 1
      place = Place { score: row.score, key: row.key }
    }) <= 12 * bits
  }

  limit = 20 * bits + 12 * bits * taken
  expect comparisons_in(() => expect tree.best_few(range, count, threshold).size == taken) <= limit
  expect comparisons_in(() => _ = tree.walk(range, threshold, place)) <= 20 * bits + 12 * taken
}

fn check_duplicates(edit tree: Tree, row: Row) {
  bits = size_bits(tree)
  expect comparisons_in(() => expect tree.add(row.key, row.score, ()) fails DuplicateKey {})
    <= 6 * bits
  expect comparisons_in(() => expect tree.put(row.key, row.score, ()) is not none) <= 78 * bits
}

test "no call goes over its limit" {
  set_time_limit(120s)
  rows = rows_in(each(Sequence.all))
  var tree = Tree.new(is_less, is_less), rng = random.new(2)
  for size, row in rows {
    bits = size_bits(tree)
    expect comparisons_in(() => expect tree.add(row.key, row.score, ()) succeeds) <= 46 * bits
    if size < 100 or size % 50 == 0 {
      (a, b) = (rows[rng.between(0, size)], rows[rng.between(0, size)])
      check_queries(tree, a, b)
      check_duplicates(edit tree, Row { ..a, score: b.score })
    }
  }

  for row in rows {
    bits = size_bits(tree)
    expect comparisons_in(() => expect tree.remove(row.key) is not none) <= 38 * bits
  }
}

// The limits are tightest here, since each call makes a few comparisons whatever the size.
test "no call goes over its limit in a small tree, whichever entry it names" {
  set_time_limit(120s)
  rows = rows_in(each(Sequence.all))
  var tree = Tree.new(is_less, is_less)
  for last, row in rows[..33] {
    tree.add(row.key, row.score, ())
    for a in rows[..=last] {
      for b in rows[..=last] {
        check_queries(tree, a, b)
        var trial = copy tree
        check_duplicates(edit trial, Row { ..a, score: b.score })
      }
    }
  }
}

// Returns none if the move was refused.
fn counted_move(edit tree: Tree, key: Int, new_key: Int) -> Bool? {
  bits = size_bits(tree)
  var was_moved: Bool? = none
  used = comparisons_in(() => was_moved = some(tree.move(key, new_key)) catch _ { none })
  expect 1 <= used <= 90 * bits
  was_moved
}

test "no move in a small tree goes over its limit, whichever keys it names" {
  set_time_limit(120s)
  rows = rows_in(each(Sequence.all))
  var tree = Tree.new(is_less, is_less)
  expect counted_move(edit tree, 0, 1) == false
  for last, row in rows[..33] {
    tree.add(2 * row.key, row.score, ())
    for a in rows[..=last] {
      for b in rows[..=last] {
        var trial = copy tree
        expect counted_move(edit trial, 2 * a.key + 1, 2 * b.key) == false
        expect counted_move(edit trial, 2 * a.key, 2 * b.key)
          == if a == b { some(true) } else { none }
        expect counted_move(edit trial, 2 * a.key, 2 * b.key + 1) == true
      }
    }
  }
}

fn tree_with(scores: Scores, take is_before: fn(Int, Int) -> Bool) -> Tree {
  var tree = Tree.new(is_before, is_before), rng = random.new(3)
  for key in 0..entry_count { _ = tree.put(key, scores.at(key, entry_count, edit rng), ()) }
  tree
}

test "no step of a long walk goes over its limit, even if every score ties" {
  set_time_limit(120s)
  tree = tree_with(each(Scores.all), is_less)
  range = KeyRange.half_open(1234, entry_count - 1234)
  for count in [0, 10, entry_count] { check_best_first(tree, range, count, none) }
}

// Only the entries that beat any threshold may cost anything.
fn check_place(tree: Tree, range: KeyRange<Int>, threshold: Int?, place: Place<Int, Int>) {
  bits = size_bits(tree)
  passed_over = tree.beating(range, threshold else Int.max_value())
    .count(row => (row.score, row.key) <= (place.score, place.key))
  limit = 20 * bits + 12 * passed_over
  expect comparisons_in(() => _ = tree.walk(range, threshold, place)) <= limit
  expect comparisons_in(() => _ = tree.best_few(range, 3, threshold, place))
    <= limit + 3 * 12 * bits
}

test "an entry before the place costs a few comparisons, however many there are" {
  set_time_limit(120s)
  tree = tree_with(each(Scores.all), is_less)
  rows = tree.best_few(KeyRange.all(), entry_count)
  var rng = random.new(4)
  for scale in 0..60 {
    (a, b) = (rng.below(entry_count), rng.below(entry_count))
    range = if rng.chance(0.5) {
      KeyRange<Int>.all()
    } else {
      KeyRange.closed(min(a, b), max(a, b))
    }

    last = rows[rng.below(entry_count >> (scale % 12))]
    place = Place { score: last.score, key: last.key + rng.between(-1, 1) }
    check_place(tree, range, none, place)
    check_place(tree, range, rows[rng.below(entry_count >> rng.below(12))].score, place)
  }
}

test "a place that comes before every entry costs no more than starting a walk may" {
  set_time_limit(120s)
  rows = rows_in(each(Sequence.all))
  is_tied = each(false, true)
  var tree = Tree.new(is_less, is_less), rng = random.new(5)
  for size, row in rows[..2000] {
    tree.add(row.key, if is_tied { 7 } else { row.score }, ())
    (a, b) = (rows[rng.between(0, size)].key, rows[rng.between(0, size)].key)
    place = Place { score: try tree.best(KeyRange.all())?.score, key: -1 }
    check_place(tree, KeyRange.closed(min(a, b), max(a, b)), 8, place)
  }
}

// Nodes merge where the entries leave, and split where they arrive.
test "no move goes over its limit, however far the entry goes" {
  set_time_limit(120s)
  var tree = tree_with(each(Scores.tied, Scores.rising, Scores.varied), is_less)
  for row in rows_in(each(Sequence.all)) {
    expect counted_move(edit tree, row.key, 2 * entry_count - 1 - row.key) == true
  }
}

// Just listing this range's entries would take over 100,000 bytes.
test "working memory grows with the entries taken, and not with the range or the count" {
  tree = tree_with(each(Scores.all), ascending)
  range = KeyRange.half_open(1234, entry_count - 1234)
  for count in [0, 3, 100] {
    expect sim.bytes_allocated(() => _ = tree.best_few(range, count)) <= 2000 + 200 * count
  }

  expect sim.bytes_allocated(() => _ = tree.walk(range).first()) <= 2000
  expect sim.bytes_allocated(() => _ = tree.best_few(KeyRange.closed(1, 3), Int.max_value()))
    <= 2000
}

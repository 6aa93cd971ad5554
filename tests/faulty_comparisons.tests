// Tries faulty comparisons against README.md's rule, which is that no two values may each come
// ahead of the other. The examples come first, and then comparisons of every kind.
import prioritytree { DuplicateKey, PriorityTree, ascending, descending }
import random
import runtime
import sim
import tasks

type Tree = PriorityTree<Int, Int, ()>

const ahead_of_itself = "a comparison has to be strict: it put a value ahead of itself"
const keys_clash = "a comparison has to be strict: it put each of two keys ahead of the other"
const scores_clash = "a comparison has to be strict: it put each of two scores ahead of the other"
const contradicted_in_move = "the comparison of keys contradicted itself during a move"

// The message that the work panics with, or none if it doesn't panic.
fn panic_from(work: concurrent fn() fails DuplicateKey) -> Text? {
  sim.allow_panics(1)
  tasks.isolated(() => work()) catch tasks.StopReport(_) {
    return runtime.last_stop()?.message else "it stopped without a message"
  }

  none
}

fn is_at_most(a: Int, b: Int) -> Bool { a <= b }

fn add_one(take key_order: fn(Int, Int) -> Bool, take score_order: fn(Int, Int) -> Bool) {
  var tree = Tree.new(key_order, score_order)
  if each(false, true) { tree.add(1, 1, ()) } else { _ = tree.put(1, 1, ()) }
}

test "a comparison that isn't strict is caught at the first entry" {
  expect panic_from(() => add_one(ascending, descending)) is none
  expect panic_from(() => add_one(is_at_most, descending)) == ahead_of_itself
  expect panic_from(() => add_one(ascending, is_at_most)) == ahead_of_itself
}

type Pair = (Int, Int)

// It puts each of (1, 9) and (2, 3) ahead of the other.
fn has_a_smaller_part(a: Pair, b: Pair) -> Bool { a.0 < b.0 or a.1 < b.1 }

test "two keys can't each come ahead of the other" {
  call = each("add", "put", "move")
  var tree = PriorityTree<Pair, Int, ()>.new(has_a_smaller_part, descending)
  tree.add((1, 9), 10, ())
  if call == "move" { tree.add((0, 0), 20, ()) }
  expect keys_clash == panic_from(() => {
    var trial = copy tree
    match call {
      "add" => trial.add((2, 3), 20, ())
      "put" => _ = trial.put((2, 3), 20, ())
      else => _ = trial.move((0, 0), (2, 3))
    }
  })
}

test "nor can two scores" {
  expect scores_clash == panic_from(() => {
    var tree = PriorityTree<Int, Pair, ()>.new(ascending, has_a_smaller_part)
    tree.add(1, (1, 9), ())
    tree.add(2, (2, 3), ())
  })
}

test "the supplied comparison takes those pairs" {
  keys = [(1, 9), (2, 3), (3, 1)]
  var tree = PriorityTree<Pair, Pair, ()>.new(ascending, ascending)
  for key in keys { tree.add(key, key, ()) }
  for key in keys { expect tree.get(key)?.score == key }
}

// By the first of these, NaN is the same as every key. By the second, it's ahead of itself.
fn is_below(a: F64, b: F64) -> Bool { a < b }
fn is_not_at_least(a: F64, b: F64) -> Bool { not (a >= b) }

fn move_to_nan(take key_order: fn(F64, F64) -> Bool) {
  var tree = PriorityTree<F64, Int, ()>.new(key_order, descending)
  for key in [1.0, 2.0] { tree.add(key, 0, ()) }
  _ = tree.move(1.0, 0.0 / 0.0)
}

test "a move panics rather than lose an entry to a comparison that mishandles NaN" {
  expect panic_from(() => move_to_nan(ascending)) is none
  expect panic_from(() => move_to_nan(is_below)) == contradicted_in_move
  expect panic_from(() => move_to_nan(is_not_at_least)) == ahead_of_itself
}

type Part = keys | scores

// Any comparison of 0 and 1, with one bit of the table for each pair.
fn looks_up(a: Int, b: Int, table: Int) -> Bool { ((table >> (2 * a + b)) & 1) == 1 }

test "a tree's first two entries are refused exactly when their comparison isn't strict" {
  (part, table, first) = (each(Part.all), each(0..16), each(0, 1))
  expected: Str? = if looks_up(0, 0, table) or looks_up(1, 1, table) {
    ahead_of_itself
  } else if looks_up(0, 1, table) and looks_up(1, 0, table) {
    if part is :keys { keys_clash } else { scores_clash }
  } else {
    none
  }

  // The other part of the second entry may come first, tie or come last.
  other = each(-1, 0, 1)
  if part is :scores and other == 0 { return }
  expect expected == panic_from(() => match part {
    :keys => {
      var tree = Tree.new(looks_up(_, _, table), descending)
      _ = tree.put(first, 0, ())
      _ = tree.put(1 - first, other, ())
    }
    :scores => {
      var tree = Tree.new(ascending, looks_up(_, _, table))
      _ = tree.put(0, first, ())
      _ = tree.put(other, 1 - first, ())
    }
  })
}

// This is ahead of every other value, and behind every other.
const rogue = -1

fn is_less_or_rogue(a: Int, b: Int) -> Bool { a != b and (a < b or a == rogue or b == rogue) }

type EntryCount = Int where 2 <= it <= 3000
type Arrival = new_key | moved_key | score_inside | score_at_end

test "a new key or score is tried against some other, in a tree of any size" (
  seed: u64,
  size: EntryCount,
  arrival: Arrival,
) {
  set_time_limit(120s)
  var tree = Tree.new(is_less_or_rogue, is_less_or_rogue), rng = random.new(seed)
  var keys = List.filled_by(size, i => 2 * i)
  if rng.chance(0.5) { rng.shuffle(edit keys) }
  score_count = [1, 5, 1000][rng.below(3)]
  for key in keys { tree.add(key, rng.below(score_count), ()) }
  for key in keys[2..] {
    if rng.chance(0.3) { _ = tree.remove(key) }
  }

  expected = if arrival is :new_key | :moved_key { keys_clash } else { scores_clash }
  expect expected == panic_from(() => {
    var trial = copy tree
    match arrival {
      :new_key => _ = trial.put(rogue, 0, ())
      :moved_key => _ = trial.move(keys[0], rogue) catch _ { false }
      :score_inside => _ = trial.put(keys[0] + 1, rogue, ())
      :score_at_end => _ = trial.put(2 * size, rogue, ())
    }
  })
}

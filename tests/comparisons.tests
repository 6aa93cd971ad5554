// Tries faulty comparisons of every kind against README.md's rule, which is that no two values may
// each come ahead of the other. tests/types.tests has examples.
import prioritytree { PriorityTree, ascending, descending }
import random
import runtime
import sim
import tasks

type Tree = PriorityTree<Int, Int, ()>
type Part = keys | scores

fn panics(work: concurrent fn()) -> Bool {
  sim.allow_panics(1)
  tasks.isolated(() => work()) catch _ {
    expect runtime.last_stop() is some(stop) and stop.message.contains("has to be strict")
    return true
  }

  false
}

// Any comparison of 0 and 1, with one bit of the table for each pair.
fn looks_up(a: Int, b: Int, table: Int) -> Bool { ((table >> (2 * a + b)) & 1) == 1 }

test "a tree's first two entries are refused exactly when their comparison isn't strict" {
  (part, table, first) = (each(Part.all), each(0..16), each(0, 1))
  is_faulty = looks_up(0, 0, table)
    or looks_up(1, 1, table)
    or (looks_up(0, 1, table) and looks_up(1, 0, table))

  // The other part of the second entry may come first, tie or come last.
  other = each(-1, 0, 1)
  if part is :scores and other == 0 { return }
  expect is_faulty == panics(() => match part {
    :keys => {
      var tree = Tree.new(looks_up(_, _, table), descending)
      _ = tree.put(first, 0, ())
      _ = tree.put(1 - first, other, ())
    }
    :scores => {
      var tree = Tree.new(ascending, looks_up(_, _, table))
      _ = tree.put(0, first, ())
      _ = tree.put(other, 1 - first, ())
    }
  })
}

// This is ahead of every other value, and behind every other.
const rogue = -1

fn is_less_or_rogue(a: Int, b: Int) -> Bool { a != b and (a < b or a == rogue or b == rogue) }

type EntryCount = Int where 2 <= it <= 3000
type Arrival = new_key | moved_key | score_inside | score_at_end

test "a new key or score is tried against some other, in a tree of any size" (
  seed: u64,
  size: EntryCount,
  arrival: Arrival,
) {
  set_time_limit(120s)
  var tree = Tree.new(is_less_or_rogue, is_less_or_rogue), rng = random.new(seed)
  var keys = List.filled_by(size, i => 2 * i)
  if rng.chance(0.5) { rng.shuffle(edit keys) }
  score_count = [1, 5, 1000][rng.below(3)]
  for key in keys { tree.add(key, rng.below(score_count), ()) }
  for key in keys[2..] {
    if rng.chance(0.3) { _ = tree.remove(key) }
  }

  expect panics(() => {
    var trial = copy tree
    match arrival {
      :new_key => _ = trial.put(rogue, 0, ())
      :moved_key => _ = trial.move(keys[0], rogue) catch _ { false }
      :score_inside => _ = trial.put(keys[0] + 1, rogue, ())
      :score_at_end => _ = trial.put(2 * size, rogue, ())
    }
  })
}

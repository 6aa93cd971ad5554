// Measures the memory that a tree holds, against README.md's figure. bench/memory.stet checks a
// whole program's peak.
import prioritytree { KeyRange, PriorityTree, ascending, descending }
import random
import runtime
import tasks
import ./helpers { Scores, Sequence }

const sample_count = 6000

// The keys start this far apart, so that entries can be moved between them.
const spacing = 4

type Percent = Int where 0 <= it <= 100
type Period = Int where 1 <= it <= 60

type Change =
  // Of each run of `Period` keys, keeps the first so many percent.
  | keep_in_turn(Period, Percent)
  | remove_at_random(Percent)
  | remove_best(Percent)
  | remove_oldest(Percent)
  | move_to_end(Percent)
  | move_at_random(Percent)
  // Adds samples at the end, and removes this many of them again soon afterward.
  | add_and_retract(Percent)

type Monitor<P: Owned + Copy> {
  tree: PriorityTree<Int, Int, P>,
  payload: P,
  scores: Scores,
  rng: random.Rng,
  // Every key comes before this one.
  end: Int = sample_count * spacing,
}

fn Monitor.put(edit self, key: Int) {
  score = @scores.at(key, 1000, edit @rng)
  _ = @tree.put(key, score, @payload)
}

fn Monitor.fill(edit self, arrivals: Sequence) {
  for i in arrivals.keys(sample_count, edit @rng) { @put(i * spacing) }
}

fn Monitor.next_key(edit self) -> Int {
  @end += spacing
  @end - spacing
}

fn Monitor.apply(edit self, change: Change) {
  best_first = @tree.walk(KeyRange.all()).map(sample => sample.key)
  keys = best_first.sorted()
  match change {
    :keep_in_turn(period, share) => for i, key in keys {
      if i % period * 100 > period * share { _ = @tree.remove(key) }
    }
    :remove_at_random(share) => for key in keys {
      if @rng.below(100) < share { _ = @tree.remove(key) }
    }
    :remove_best(share) => for key in best_first[..keys.size * share / 100] {
      _ = @tree.remove(key)
    }
    :remove_oldest(share) => for key in keys[..keys.size * share / 100] { _ = @tree.remove(key) }
    :move_to_end(share) => for key in keys {
      if @rng.below(100) < share { expect @tree.move(key, @next_key()) }
    }
    :move_at_random(share) => for key in keys {
      new_key = @rng.below(@end)
      if @rng.below(100) < share and not @tree.has(new_key) { expect @tree.move(key, new_key) }
    }
    :add_and_retract(share) => for _ in 0..sample_count / 2 {
      key = @next_key()
      @put(key)
      if @rng.below(100) < share { _ = @tree.remove(key - spacing * @rng.below(3)) }
    }
  }
}

fn bytes_left() -> Int {
  runtime.read(:memory_left) else panic("there's no limit on memory")
}

fn check_history<P: Owned + Copy>(
  entry_bytes: Int,
  payload: P,
  arrivals: Sequence,
  scores: Scores,
  changes: [Change],
  seed: u64,
) {
  // The runtime only counts a task's memory if it has a limit.
  tasks.isolated(limits: tasks.Limits { memory: 1 << 30 }, () => {
    start = bytes_left()
    tree = PriorityTree<Int, Int, P>.new(ascending, descending)
    var monitor = Monitor { tree, payload, scores, rng: random.new(seed) }
    monitor.fill(arrivals)
    for change in changes {
      monitor.apply(change)
      (held, size) = (start - bytes_left(), monitor.tree.size)
      expect size * entry_bytes <= held <= (size + 100) * (entry_bytes * 3 / 2 + 10)
    }
  })
}

test "a tree's memory follows its entries, whatever was removed or moved" (
  seed: u64,
  arrivals: Sequence,
  scores: Scores,
  changes: [Change; 3],
) {
  set_time_limit(120s)
  check_history(24, 0, arrivals, scores, changes, seed)
  check_history(256, [0; 30], arrivals, scores, changes, seed)
}

// Adding in order fills each leaf with 30 or 31 keys, so this leaves them at every size.
test "a tree's memory follows its entries, however evenly it's thinned" {
  set_time_limit(120s)
  changes = [Change.keep_in_turn(each(30, 31, 60), 3 * each(0..=20))]
  check_history(24, 0, :rising, :tied, changes, 1)
  check_history(256, [0; 30], :rising, :tied, changes, 1)
}

test "a leaf that lost entries as it filled keeps little spare capacity once it's full" {
  changes = [Change.remove_oldest(100), :add_and_retract(10 * each(1..=9))]
  check_history(256, [0; 30], :rising, :varied, changes, 1)
}

// Runs every call on a tree of a million entries, checks answers against a scan, and prints the
// times. The orders that would unbalance a plain tree are among them, and would take it hours.
import random
import local/prioritytree { Entry, KeyRange, Place, PriorityTree, ascending, descending }
import ./helpers { ensure, time_of }

const entry_count = 1_000_000
const query_count = 100_000

type Tree = PriorityTree<Int, Int, Int>
type Workload = rising | falling | all_tied | shuffled

// Prints the time for each call, and panics if they take longer than `limit` in all.
fn timed(label: Str, calls: Int, work: fn(), limit: Duration? = none) {
  elapsed = time_of(() => work())
  Console.print("  {label}: {elapsed.micros() * 1000 / calls} ns each")
  if limit is some(longest) and elapsed > longest { panic("{label} is too slow") }
}

fn random_range(edit rng: random.Rng) -> (Int, Int) {
  (a, b) = (rng.below(entry_count), rng.below(entry_count))
  (min(a, b), max(a, b) + 1)
}

// `scores` is indexed by key.
fn compare_with_scan(tree: Tree, scores: [Int], edit rng: random.Rng) {
  (first, end) = random_range(edit rng)
  range = KeyRange.half_open(first, end)
  var best = first
  for key in first..end {
    if scores[key] > scores[best] { best = key }
  }

  ensure(tree.best(range)?.key == best, "best")
  threshold = scores[best] - 1000
  var expected = List<Int>()
  for key in first..end {
    if scores[key] > threshold { expected.push(key) }
  }

  ensure(tree.beating(range, threshold).map(entry => entry.key).sorted() == expected, "beating")
}

fn ensure_prompt(label: Str, work: fn()) {
  timed(label, query_count, () => for _ in 0..query_count { work() }, limit: 5s)
}

fn take_best_first(tree: Tree, scores: [Int]) {
  middle = KeyRange.half_open(250_000, 750_000)
  in_order = List.filled_by(entry_count, key => key).sorted_by(key => (-scores[key], key))
  best = in_order.filter(key => 250_000 <= key < 750_000)[..3]
  ensure_prompt("best_few, for 3 of 500,000", () => {
    ensure(tree.best_few(middle, 3).map(entry => entry.key) == best, "best_few")
  })

  ensure_prompt("walk, for 3 of 500,000", () => {
    var walk = tree.walk(middle)
    for key in best { ensure(walk.next()?.key == key, "walk") }
  })

  timed("best_few, for each of all", entry_count, () => {
    all = tree.best_few(KeyRange.all(), Int.max_value())
    ensure(all.map(entry => entry.key) == in_order, "best_few")
  })

  timed("walk, for each before the place", entry_count, () => {
    key = in_order[entry_count - 2]
    rest = tree.walk(KeyRange.all(), after: Place { score: scores[key], key }).list()
    ensure(rest.size == 1 and rest[0].key == in_order[entry_count - 1], "walk")
  })
}

// Moves each key, in the order given, to its mirror image beyond the last one.
fn move_all(keys: [Int], scores: [Int]) {
  var tree = Tree.new(ascending, descending)
  for key in keys { tree.add(key, scores[key], key) }

  mirror = 2 * entry_count - 1

  // In rising order it has to take a few seconds at most. Shuffled keys mostly wait for memory.
  timed(
    "move",
    entry_count,
    () => for key in keys {
      ensure(tree.move(key, mirror - key) catch _ { false }, "move")
    },
    limit: if keys.is_sorted() { 5s } else { none },
  )

  ensure(tree.size == entry_count, "size")
  ensure(tree.best(KeyRange.half_open(0, entry_count)) is none, "best")
  for key, score in scores {
    ensure(tree.get(mirror - key) == Entry { key: mirror - key, score, payload: key }, "get")
  }

  // The keys are now in reverse, so the last of the old ones wins a tie.
  best_score = scores.max()
  best = scores.find_last_where(score => score == best_score) else panic("there are no scores")
  ensure(tree.best(KeyRange.all())?.key == mirror - best, "best")
}

fn run(workload: Workload) {
  Console.print(workload.name)
  var rng = random.new(1), tree = Tree.new(ascending, descending)
  var keys = List.filled_by(entry_count, i => i), scores = List.filled_by(entry_count, i => i)
  match workload {
    :rising => {}
    :falling => keys.reverse()
    :all_tied => scores.fill(7)
    :shuffled => {
      rng.shuffle(edit keys)
      rng.shuffle(edit scores)
    }
  }

  timed("add", entry_count, () => for key in keys { _ = tree.put(key, scores[key], key) })
  for _ in 0..10 { compare_with_scan(tree, scores, edit rng) }

  timed(
    "best",
    query_count,
    () => for _ in 0..query_count {
      (first, end) = random_range(edit rng)
      ensure(tree.best(KeyRange.half_open(first, end)) is not none, "best")
    },
  )

  timed(
    "beating, with up to 10 found",
    query_count,
    () => for _ in 0..query_count {
      (first, end) = random_range(edit rng)
      ensure(tree.beating(KeyRange.half_open(first, end), entry_count - 11).size <= 10, "beating")
    },
  )

  timed("beating, for each of all found", entry_count, () => {
    ensure(tree.beating(KeyRange.all(), -1).size == entry_count, "beating")
  })

  take_best_first(tree, scores)

  timed(
    "remove",
    entry_count,
    () => for key in keys { ensure(tree.remove(key)?.payload == key, "remove") },
  )

  ensure(tree.is_empty(), "is_empty")
  move_all(keys, scores)
}

fn main() {
  for workload in Workload.all { run(workload) }
}

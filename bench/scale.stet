// Runs every call on a tree of a million entries, checks answers against a scan, and prints the
// times. The orders that would unbalance a plain tree are among them, and would take it hours.
import random
import local/prioritytree { KeyRange, PriorityTree, ascending, descending }

const entry_count = 1_000_000
const query_count = 100_000

type Tree = PriorityTree<Int, Int, Int>
type Workload = rising | falling | all_tied | shuffled

fn timed(label: Str, calls: Int, work: fn()) {
  start = Clock.monotonic()
  work()
  Console.print("  {label}: {(Clock.monotonic() - start).micros() * 1000 / calls} ns each")
}

fn ensure(holds: Bool, what: Str) {
  if not holds { panic("wrong answer from {what}") }
}

fn random_range(edit rng: random.Rng) -> (Int, Int) {
  (a, b) = (rng.below(entry_count), rng.below(entry_count))
  (min(a, b), max(a, b) + 1)
}

// `scores` is indexed by key.
fn compare_with_scan(tree: Tree, scores: [Int], edit rng: random.Rng) {
  (first, end) = random_range(edit rng)
  range = KeyRange.half_open(first, end)
  var best = first
  for key in first..end {
    if scores[key] > scores[best] { best = key }
  }

  ensure(tree.best(range)?.key == best, "best")
  threshold = scores[best] - 1000
  var expected = List<Int>()
  for key in first..end {
    if scores[key] > threshold { expected.push(key) }
  }

  ensure(tree.beating(range, threshold).map(entry => entry.key).sorted() == expected, "beating")
}

fn run(workload: Workload) {
  Console.print(workload.name)
  var rng = random.new(1), tree = Tree.new(ascending, descending)
  var keys = List.filled_by(entry_count, i => i), scores = List.filled_by(entry_count, i => i)
  match workload {
    :rising => {}
    :falling => keys.reverse()
    :all_tied => scores.fill(0)
    :shuffled => {
      rng.shuffle(edit keys)
      rng.shuffle(edit scores)
    }
  }

  timed("add", entry_count, () => for key in keys { _ = tree.put(key, scores[key], key) })
  for _ in 0..10 { compare_with_scan(tree, scores, edit rng) }

  timed(
    "best",
    query_count,
    () => for _ in 0..query_count {
      (first, end) = random_range(edit rng)
      ensure(tree.best(KeyRange.half_open(first, end)) is not none, "best")
    },
  )

  timed(
    "beating, with up to 10 found",
    query_count,
    () => for _ in 0..query_count {
      (first, end) = random_range(edit rng)
      ensure(tree.beating(KeyRange.half_open(first, end), entry_count - 11).size <= 10, "beating")
    },
  )

  timed("beating, for each of all found", entry_count, () => {
    ensure(tree.beating(KeyRange.all(), -1).size == entry_count, "beating")
  })

  timed(
    "remove",
    entry_count,
    () => for key in keys { ensure(tree.remove(key)?.payload == key, "remove") },
  )

  ensure(tree.is_empty(), "is_empty")
}

fn main() {
  for workload in Workload.all { run(workload) }
}

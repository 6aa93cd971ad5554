// Times two typical uses of the tree, a latency monitor and a map of towns, and then a tiny one and
// an unusual one. It checks a digest of each one's answers. Pass names to run only those.
import random
import local/prioritytree { DuplicateKey, KeyRange, PriorityTree, ascending, descending }
import ./helpers { time_of }

const request_count = 5_000_000
const requests_kept = 1_000_000
const town_count = 1_000_000
const view_count = 1_000_000

// The order of a threshold query's list is free, so its entries are summed before they're mixed in.
fn mix(edit digest: Int, answer: Int) { digest = digest *% 31 +% answer }

// A number from just above 0 to 1, whose inverse has a long tail.
fn fraction(edit rng: random.Rng) -> F64 { 1.0 - rng.float() }

fn whole(number: F64) -> Int { number.to_int() else panic("{number} is too large") }

// Four requests arrive in each millisecond.
fn arrival(id: Int) -> (Int, Int) { (id / 4, id) }

fn monitor() -> Int {
  var requests = PriorityTree<(Int, Int), Int, Int>.new(ascending, descending)
  var rng = random.new(1), digest = 0, oldest = 0
  for id in 0..request_count {
    // One latency in 1,000 is over 316.
    requests.add(arrival(id), whole(10.0 / fraction(edit rng).sqrt()), id)
    if requests.size > requests_kept {
      removed = requests.remove(arrival(oldest)) else panic("the oldest request is missing")
      mix(edit digest, removed.score)
      oldest += 1
    }

    if id % 10 != 9 { continue }
    width = rng.between(1, requests.size / 10)
    first = rng.between(oldest, id + 1 - width)
    window = KeyRange.half_open(arrival(first), arrival(first + width))
    worst = requests.best(window) else panic("the window is empty")
    mix(edit digest, worst.payload)
    if id % 100 == 99 {
      mix(edit digest, requests.beating(window, 316).sum(request => request.payload))
    }
  }

  digest
}

// Towns are about 100 apart, unevenly.
fn distance(town: Int) -> Int { town * 100 + town * 7919 % 97 }

fn map() -> Int {
  var towns = PriorityTree<Int, F64, Text>.new(ascending, descending)
  var rng = random.new(2), digest = 0, order = List.filled_by(town_count, town => u32(town))
  rng.shuffle(edit order)

  // One score in n is over n.
  for town in order {
    towns.add(distance(town), 1.0 / fraction(edit rng), "Town {town}")
  }

  for view in 0..view_count {
    width = whole(20.0 * (rng.float() * F64(15_000).ln()).exp())
    first = rng.between(0, town_count - width)
    in_view = KeyRange.half_open(first * 100, (first + width) * 100)
    best = towns.best(in_view) else panic("the view is empty")
    mix(edit digest, best.key + best.payload.size)
    labeled = towns.beating(in_view, F64(width) / 20.0)
    mix(edit digest, labeled.sum(town => town.key + town.payload.size))
    if view % 2 == 1 {
      key = distance(rng.below(town_count))
      replaced = towns.put(key, 1.0 / fraction(edit rng), "New {view}") else panic("no such town")
      mix(edit digest, replaced.payload.size)
    }
  }

  digest
}

// Many trees of five entries each.
fn tiny() -> Int {
  var rng = random.new(3), digest = 0
  for _ in 0..500_000 {
    var tree = PriorityTree<Int, Int, Int>.new(ascending, descending)
    for step in 0..5 { _ = tree.put(rng.below(100), rng.below(100), step) }
    mix(edit digest, tree.best(KeyRange.closed(20, 80))?.key else -1)
    mix(edit digest, tree.beating(KeyRange.all(), 50).sum(entry => entry.key))
  }

  digest
}

// The keys are slow to compare, each new entry has the best score so far, and the best of a range
// is removed. So every update shifts entries along a whole path.
fn unusual() -> Int {
  var tree = PriorityTree<Text, Int, ()>.new(ascending, descending)
  var rng = random.new(4), digest = 0
  for step in 0..400_000 {
    _ = tree.put("/users/{rng.below(1_000_000)}", step, ())
    if step % 2 == 0 { continue }
    key = tree.best(KeyRange { low: :inclusive("/users/{rng.below(1000)}") })?.key else continue
    mix(edit digest, tree.remove(key)?.score else -1)
  }

  digest
}

fn run(name: Str, expected: Int, work: fn() -> Int fails DuplicateKey) {
  chosen = Env.args()
  if not (chosen.is_empty() or chosen.any(arg => arg == name)) { return }
  var digest = 0
  elapsed = time_of(() => digest = work())
  Log.line("{name}: {elapsed.ms()} ms")
  if digest != expected { panic("the answers have changed: their digest is {digest}") }
}

// The digests are those of the binary tree that this package began with, whose answers were proved.
fn main() {
  run("monitor", -4893227364169865850, monitor)
  run("map", -728683914707742095, map)
  run("tiny", -1968923107476025990, tiny)
  run("unusual", 5667857698535552991, unusual)
}

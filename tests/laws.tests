// Rules that take several calls to state. tests/model.tests has one more: that removing a new entry
// undoes adding it.
import prioritytree { Entry, KeyRange, Place, PriorityTree, ascending, descending }
import random

type Monitor = PriorityTree<Int, Int, ()>
type Sample = Entry<Int, Int, ()>

const time_limit = 300

// About half of the times have a sample, and their latencies often tie.
fn any_samples(edit rng: random.Rng) -> List<Sample> {
  var samples = List<Sample>()
  for key in 0..time_limit {
    if rng.chance(0.5) {
      samples.push(Sample { key, score: rng.below(20), payload: () })
    }
  }

  rng.shuffle(edit samples)
  samples
}

fn monitor_of(samples: [Sample]) -> Monitor {
  var monitor = Monitor.new(ascending, descending)
  for sample in samples { _ = monitor.put(sample.key, sample.score, ()) }
  monitor
}

fn spikes(monitor: Monitor, window: KeyRange<Int>, limit: Int) -> List<Int> {
  monitor.beating(window, limit).map(sample => sample.key).sorted()
}

test "no answer depends on the order in which a tree was built" (seed: u64) {
  set_time_limit(120s)
  var rng = random.new(seed)
  samples = any_samples(edit rng)
  (a, b) = (monitor_of(samples), monitor_of(samples.sorted_by(sample => sample.key)))
  for start in 0..time_limit {
    (window, limit) = (KeyRange.closed(start, rng.below(time_limit)), rng.below(20))
    expect a.get(start) == b.get(start) and a.best(window) == b.best(window)
    expect spikes(a, window, limit) == spikes(b, window, limit)
    expect a.best_few(window, 10) == b.best_few(window, 10)
  }
}

test "no spike in a window is missed" (seed: u64) {
  set_time_limit(120s)
  var rng = random.new(seed)
  samples = any_samples(edit rng)
  monitor = monitor_of(samples)
  for spike in samples {
    window = KeyRange.half_open(spike.key - rng.below(99), spike.key + 1 + rng.below(99))
    expect spikes(monitor, window, spike.score - 1).count(key => key == spike.key) == 1
    expect monitor.best(window) is some(worst) and worst.score >= spike.score
  }
}

test "what's reported as the worst did happen, and in that window" (seed: u64) {
  set_time_limit(120s)
  var rng = random.new(seed)
  samples = any_samples(edit rng)
  monitor = monitor_of(samples)
  for first in 0..time_limit {
    last = first + rng.below(99)
    worst = monitor.best(KeyRange.closed(first, last)) else continue
    expect first <= worst.key <= last and samples.has(worst)
  }
}

test "paging to the end gives each untouched sample once, whatever happens between pages" (
  seed: u64,
) {
  set_time_limit(120s)
  var rng = random.new(seed)
  samples = any_samples(edit rng)
  var monitor = monitor_of(samples), seen = List<Int>(), touched = Set<Int>()
  var place: Place<Int, Int>? = none
  (first, end, limit) = (rng.below(99), time_limit - rng.below(99), rng.below(10) - 1)
  loop {
    page = monitor.best_few(KeyRange.half_open(first, end), 1 + rng.below(9), limit, place)
    last = page.last() else break
    for sample in page { seen.push(sample.key) }
    place = Place { score: last.score, key: last.key }

    // The first of these is the entry that the place came from, half of the time.
    for key in [if rng.chance(0.5) { last.key } else { -1 }, rng.below(time_limit)] {
      touched.add(key)
      _ = if rng.chance(0.5) { monitor.remove(key) } else { monitor.put(key, rng.below(20), ()) }
    }

    // A move that's refused touches neither sample.
    (moved, new_key) = (rng.below(time_limit), rng.below(time_limit))
    if monitor.move(moved, new_key) catch _ { false } { touched.extend([moved, new_key]) }
  }

  for sample in samples.filter(sample => not touched.has(sample.key)) {
    qualifies = first <= sample.key < end and sample.score > limit
    expect seen.count(key => key == sample.key) == Int(qualifies)
  }
}

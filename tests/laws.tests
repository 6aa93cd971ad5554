// Rules that take several calls to state. tests/model.tests has one more: that removing a new entry
// undoes adding it.
import prioritytree { Entry, KeyRange, PriorityTree, ascending, descending }
import random

type Monitor = PriorityTree<Int, Int, ()>
type Sample = Entry<Int, Int, ()>

const time_limit = 300

// About half of the times have a sample, and their latencies often tie.
fn any_samples(edit rng: random.Rng) -> List<Sample> {
  var samples = List<Sample>()
  for key in 0..time_limit {
    if rng.chance(0.5) {
      samples.push(Sample { key, score: rng.below(20), payload: () })
    }
  }

  rng.shuffle(edit samples)
  samples
}

fn monitor_of(samples: [Sample]) -> Monitor {
  var monitor = Monitor.new(ascending, descending)
  for sample in samples { _ = monitor.put(sample.key, sample.score, ()) }
  monitor
}

fn spikes(monitor: Monitor, window: KeyRange<Int>, limit: Int) -> List<Int> {
  monitor.beating(window, limit).map(sample => sample.key).sorted()
}

test "no answer depends on the order in which a tree was built" (seed: u64) {
  set_time_limit(120s)
  var rng = random.new(seed)
  samples = any_samples(edit rng)
  (a, b) = (monitor_of(samples), monitor_of(samples.sorted_by(sample => sample.key)))
  for start in 0..time_limit {
    (window, limit) = (KeyRange.closed(start, rng.below(time_limit)), rng.below(20))
    expect a.get(start) == b.get(start) and a.best(window) == b.best(window)
    expect spikes(a, window, limit) == spikes(b, window, limit)
  }
}

test "no spike in a window is missed" (seed: u64) {
  set_time_limit(120s)
  var rng = random.new(seed)
  samples = any_samples(edit rng)
  monitor = monitor_of(samples)
  for spike in samples {
    window = KeyRange.half_open(spike.key - rng.below(99), spike.key + 1 + rng.below(99))
    expect spikes(monitor, window, spike.score - 1).count(key => key == spike.key) == 1
    expect monitor.best(window) is some(worst) and worst.score >= spike.score
  }
}

test "what's reported as the worst did happen, and in that window" (seed: u64) {
  set_time_limit(120s)
  var rng = random.new(seed)
  samples = any_samples(edit rng)
  monitor = monitor_of(samples)
  for first in 0..time_limit {
    last = first + rng.below(99)
    worst = monitor.best(KeyRange.closed(first, last)) else continue
    expect first <= worst.key <= last and samples.has(worst)
  }
}

// Runs a monitor that keeps one old sample in every few, and checks the program's peak memory.
import random
import unix { Process }
import local/prioritytree { KeyRange, PriorityTree, ascending, descending }

// This many of the newest samples are all kept.
const recent_count = 1000

fn peak_megabytes() -> Int {
  :ok(_, _, bytes) = Process.resource_usage() else panic("the peak memory can't be read")
  bytes / 1_000_000
}

fn monitor<P: Owned + Copy>(stride: Int, expected_size: Int, payload: P) {
  var samples = PriorityTree<Int, Int, P>.new(ascending, descending), rng = random.new(1)
  for i in 0..stride * 1_000_000 {
    _ = samples.put(i, rng.below(1000), payload)
    if i >= recent_count and i % stride != 0 { _ = samples.remove(i - recent_count) }
  }

  if samples.size != expected_size { panic("{samples.size} samples are left") }
  oldest = samples.walk(KeyRange.closed(0, 10)).map(sample => sample.key).sorted()
  if stride == 3 and oldest != [2, 5, 8] { panic("the oldest samples are {oldest}") }
}

// Each peak includes those before it, so the smaller entries have to come first.
fn run<P: Owned + Copy>(entry_bytes: Int, payload: P, limit: Int) {
  for (stride, expected_size) in [(3, 1_000_666), (2, 1_000_500), (4, 1_000_750)] {
    monitor(stride, expected_size, payload)
    peak = peak_megabytes()
    Console.print("{entry_bytes}-byte entries, one in {stride} kept: {peak} MB at most")
    if peak >= limit { panic("the peak has to be under {limit} MB") }
  }
}

fn main() {
  run(24, 0, 50)
  run(256, [0; 30], 400)
}

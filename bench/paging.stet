// Reads whole trees in pages of 100. It checks every page, and times that against a threshold query
// for the entries before each.
import random
import local/prioritytree { KeyRange, Place, PriorityTree, ascending, descending }

const entry_count = 200_000
const page_size = 100

type Tree = PriorityTree<Int, Int, Int>
type Workload = strided | shuffled | all_tied | few_scores | rising

fn scores_for(workload: Workload) -> List<Int> {
  var rng = random.new(1)
  List.filled_by(entry_count, key => match workload {
    :strided => key * 7919 % entry_count
    :shuffled => rng.below(1_000_000_000)
    :all_tied => 7
    :few_scores => rng.below(10)
    :rising => key
  })
}

// The scores are indexed by key.
fn tree_of(scores: [Int]) -> Tree {
  var tree = Tree.new(ascending, descending)
  for key, score in scores { _ = tree.put(key, score, key) }
  tree
}

fn time_of(work: fn()) -> Duration {
  start = Clock.monotonic()
  work()
  Clock.monotonic() - start
}

fn ensure(holds: Bool, what: Str) {
  if not holds { panic("wrong answer from {what}") }
}

fn run(workload: Workload) {
  scores = scores_for(workload)
  in_order = List.filled_by(entry_count, key => key).sorted_by(key => (-scores[key], key))

  // This tree has the same order with no ties, so a threshold can fall between any two entries.
  var untied_scores = List.filled(entry_count, 0)
  for rank, key in in_order { untied_scores[key] = -rank }
  (tree, untied, all) = (tree_of(scores), tree_of(untied_scores), KeyRange<Int>.all())

  // They take turns, so that a busy machine slows all three alike.
  var lists = 0s, walks = 0s, queries = 0s, place: Place<Int, Int>? = none
  for done in 0..=entry_count by page_size {
    page = in_order[done..].first_items(page_size)
    lists += time_of(() => {
      ensure(tree.best_few(all, page_size, after: place).map(entry => entry.key) == page, "a list")
    })

    walks += time_of(() => {
      var walk = tree.walk(all, after: place)
      for key in page { ensure(walk.next()?.key == key, "a walk") }
    })

    queries += time_of(() => ensure(untied.beating(all, -done).size == done, "a threshold query"))
    if page.last() is some(key) { place = Place { score: scores[key], key } }
  }

  Console.print(
    "{workload.name}: {lists.ms()} ms by lists, {walks.ms()} by walks, {queries.ms()} by thresholds"
  )
  if max(lists, walks) > queries * 3 { panic("paging is too slow") }
}

fn main() {
  for workload in Workload.all { run(workload) }
}

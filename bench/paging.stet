// Reads whole trees in pages of 100. It checks every page, and times one in ten against a threshold
// query for the entries before it.
import random
import local/prioritytree { KeyRange, Place, PriorityTree, ascending, descending }
import ./helpers { ensure, time_of }

const entry_count = 200_000
const page_size = 100

type Tree = PriorityTree<Int, Int, Int>
type Workload = strided | shuffled | all_tied | few_scores | rising

fn scores_for(workload: Workload) -> List<Int> {
  var rng = random.new(1)
  List.filled_by(entry_count, key => match workload {
    :strided => key * 7919 % entry_count
    :shuffled => rng.below(1_000_000_000)
    :all_tied => 7
    :few_scores => rng.below(10)
    :rising => key
  })
}

// The scores are indexed by key.
fn tree_of(scores: [Int]) -> Tree {
  var tree = Tree.new(ascending, descending)
  for key, score in scores { _ = tree.put(key, score, key) }
  tree
}

// `in_order` has every key, best first.
fn page_to_the_end(tree: Tree, in_order: [Int]) {
  var place: Place<Int, Int>? = none
  for done in 0..=entry_count by page_size {
    page = tree.best_few(KeyRange.all(), page_size, after: place)
    ensure(page.map(entry => entry.key) == in_order[done..].first_items(page_size), "a list")
    if page.last() is some(last) { place = Place { score: last.score, key: last.key } }
  }
}

fn compare_with_thresholds(tree: Tree, scores: [Int], in_order: [Int]) {
  // This tree has the same order with no ties, so a threshold can fall between any two entries.
  var untied_scores = List.filled(entry_count, 0)
  for rank, key in in_order { untied_scores[key] = -rank }
  (untied, all) = (tree_of(untied_scores), KeyRange<Int>.all())

  // They take turns, so that a busy machine slows all three alike.
  var lists = 0s, walks = 0s, queries = 0s
  for done in page_size..entry_count by 10 * page_size {
    (seen, page) = (in_order[done - 1], in_order[done..].first_items(page_size))
    place = Place { score: scores[seen], key: seen }
    lists += time_of(() => {
      ensure(tree.best_few(all, page_size, after: place).map(entry => entry.key) == page, "a list")
    })

    walks += time_of(() => {
      var walk = tree.walk(all, after: place)
      for key in page { ensure(walk.next()?.key == key, "a walk") }
    })

    queries += time_of(() => ensure(untied.beating(all, -done).size == done, "a threshold query"))
  }

  Console.print(
    "  one in ten: {lists.ms()} ms, {walks.ms()} by walks, {queries.ms()} by thresholds"
  )
  if max(lists, walks) > queries * 3 { panic("paging is too slow") }
}

fn run(workload: Workload) {
  Console.print(workload.name)
  scores = scores_for(workload)
  in_order = List.filled_by(entry_count, key => key).sorted_by(key => (-scores[key], key))
  tree = tree_of(scores)
  Console.print("  every page: {time_of(() => page_to_the_end(tree, in_order)).ms()} ms")
  compare_with_thresholds(tree, scores, in_order)
}

fn main() {
  for workload in Workload.all { run(workload) }
}

// This file is only here for its proofs, and the package's users can't import it.
//
// Generic code is proved for the types and functions that it's given. Here each comparison looks
// up its values' ranks in an arbitrary table. Any strict weak order on finitely many values can be
// written that way, ties included.
import ./prioritytree { Entry, KeyRange, Place, PriorityTree, ascending, descending }
import ./tree/order { times_listed }

pub data AnyKey { id: Int }
pub data AnyScore { id: Int }
pub type Tree = PriorityTree<AnyKey, AnyScore, Int>
pub type Row = Entry<AnyKey, AnyScore, Int>

// The ids that a table leaves out all tie.
fn rank_in(ranks: [Int], id: Int) -> Int { ranks.get(id) else 0 }

fn is_earlier(a: AnyKey, b: AnyKey, ranks: [Int]) -> Bool {
  rank_in(ranks, a.id) < rank_in(ranks, b.id)
}

fn is_better(a: AnyScore, b: AnyScore, ranks: [Int]) -> Bool {
  rank_in(ranks, a.id) < rank_in(ranks, b.id)
}

pub fn with_any_comparisons(key_ranks: [Int], score_ranks: [Int]) -> Tree {
  // Nearly every claim asks for a valid tree, so this shows that no table is left out of them.
  claim result.is_valid()

  Tree.new(is_earlier(_, _, key_ranks), is_better(_, _, score_ranks))
}

// These three have every call of the package proved for those comparisons.
pub fn query(tree: Tree, key: AnyKey, range: KeyRange<AnyKey>, threshold: AnyScore) -> Bool {
  tree.has(key) and tree.best(range) is none and tree.beating(range, threshold).is_empty()
}

pub fn rank(tree: Tree, range: KeyRange<AnyKey>, threshold: AnyScore, row: Row) -> Bool {
  place = Place { score: row.score, key: row.key }
  var walk = tree.walk(range, threshold, place)
  walk.next() is none and tree.best_few(range, 1, threshold, place).is_empty()
}

pub fn update(edit tree: Tree, row: Row, key: AnyKey) {
  _ = tree.move(key, row.key)
  _ = tree.put(row.key, row.score, row.payload)
  tree.add(row.key, row.score, row.payload)
}

// A user's release proves the claims again for its own types. `()` is the one that the prover
// treats differently, so this has every call proved for it too. slow/callers.sh tries others.
pub fn use_without_payloads(key: Int, score: Int) -> Bool {
  var tree = PriorityTree<Int, Int, ()>.new(ascending, descending)
  tree.add(key, score, ())
  _ = tree.put(key, score, ())
  _ = tree.move(key, score)
  _ = tree.remove(key)
  range = KeyRange.closed(key, key)
  var walk = tree.walk(range)
  tree.is_empty()
    or tree.has(key)
    or tree.best(range) is none
    or tree.beating(range, score).size > 0
    or tree.best_few(range, 1).size > 0
    or walk.next() is none
}

// No answer depends on the tree's shape, and so on the order in which it was built.
pub proof fn shape_is_ignored(
  a: Tree,
  b: Tree,
  key: AnyKey,
  range: KeyRange<AnyKey>,
  threshold: AnyScore,
) {
  require a.is_valid(), b.is_valid(), a.has_same_contents(b)
  claim if a.get(key) returns in_a and b.get(key) returns in_b { in_a == in_b }
  claim if a.best(range) returns in_a and b.best(range) returns in_b { in_a == in_b }
  claim if a.beating(range, threshold) returns in_a and b.beating(range, threshold) returns in_b {
    every row: Row { times_listed(in_a, row) == times_listed(in_b, row) }
  }
}

// Adding a new entry and removing it brings back the contents, and so, by the law above, every
// answer.
pub fn add_then_remove(edit tree: Tree, row: Row) -> Row? {
  claim if (old tree).is_valid() and not (old tree).uses_key(row.key) {
    succeeds
      and result == row
      and tree.size == old tree.size
      and tree.is_valid()
      and tree.has_same_contents(old tree)
  }

  tree.add(row.key, row.score, row.payload)
  tree.remove(row.key)
}

// A move to a free key can be undone, which brings back the contents and so every answer.
pub fn move_and_move_back(edit tree: Tree, row: Row, new_key: AnyKey) -> Bool {
  claim if (old tree).is_valid() and (old tree).holds(row) and not (old tree).uses_key(new_key) {
    succeeds and result and tree.size == old tree.size and tree.has_same_contents(old tree)
  }

  tree.move(row.key, new_key) and tree.move(new_key, row.key)
}

// The widest range leaves nothing out, so it has a best entry unless the tree is empty.
pub proof fn all_leaves_nothing_out(tree: Tree, row: Row) {
  require tree.is_valid()
  claim tree.holds_in(KeyRange.all(), row) == tree.holds(row)
  claim if tree.best(KeyRange.all()) returns best { (best is none) == tree.is_empty() }
}

pub type AnyPlace = Place<AnyKey, AnyScore>

// A list of the best few owes nothing to the tree's shape either.
pub proof fn list_ignores_shape(
  a: Tree,
  b: Tree,
  range: KeyRange<AnyKey>,
  count: Int,
  threshold: read AnyScore?,
  after: AnyPlace?,
) {
  require a.is_valid(), b.is_valid(), a.has_same_contents(b)
  claim if a.best_few(range, count, threshold, after) returns in_a
      and b.best_few(range, count, threshold, after) returns in_b {
    in_a.size == in_b.size and every i in 0..in_a.size { identical(in_a[i], in_b[i]) }
  }

  if a.best_few(range, count, threshold, after) returns in_a
      and b.best_few(range, count, threshold, after) returns in_b {
    lists_start_alike(a, in_a, in_b, min(in_a.size, in_b.size))
  }
}

// The list is best first, and anything that only the other list has would come after all of it.
spec fn rules_out(tree: Tree, list: [read Row], other: [read Row]) -> Bool {
  (every j in 0..list.size {
    every i in 0..j { tree.prefers(list[i], list[j]) }
  })
    and every j in 0..other.size {
      times_listed(list, other[j]) > 0
        or every i in 0..list.size { tree.prefers(list[i], other[j]) }
    }
}

proof fn lists_start_alike(tree: Tree, a: [read Row], b: [read Row], size: Int) {
  require tree.is_valid(), rules_out(tree, a, b), rules_out(tree, b, a)
  require 0 <= size <= min(a.size, b.size)
  decreases size
  claim every i in 0..size { identical(a[i], b[i]) }

  if size > 0 { lists_start_alike(tree, a, b, size - 1) }
}

// A list starts with what `best` gives. If it isn't cut short, it has what `beating` lists.
pub proof fn list_agrees_with_other_queries(
  tree: Tree,
  range: KeyRange<AnyKey>,
  count: Int,
  threshold: AnyScore,
  row: Row,
) {
  require tree.is_valid(), count > 0
  claim if tree.best_few(range, count) returns listed and tree.best(range) returns best {
    if best is some(first) {
      listed.size > 0 and identical(listed[0], first)
    } else {
      listed.size == 0
    }
  }

  claim if tree.best_few(range, count, threshold) returns listed
      and tree.beating(range, threshold) returns unsorted
      and listed.size < count {
    (times_listed(listed, row) > 0) == (times_listed(unsorted, row) > 0)
  }
}

// Paging loses nothing and repeats nothing. The tree may become any other between two pages, so
// long as it keeps this row. If the row was still to come, it's either on this page or still to
// come after it, and not both. If it wasn't, it's neither. No page is empty while it's to come.
pub proof fn paging_gives_each_once(
  now: Tree,
  later: Tree,
  range: KeyRange<AnyKey>,
  count: Int,
  threshold: read AnyScore?,
  after: AnyPlace?,
  row: Row,
) {
  require now.is_valid(), later.has_same_order(now), now.holds(row), later.holds(row), count > 0
  claim if now.best_few(range, count, threshold, after) returns page {
    is_due = now.offers(range, threshold, after, row)
    if page.last() is some(last) {
      next = AnyPlace { score: last.score, key: last.key }
      Int(is_due) == times_listed(page, row) + Int(later.offers(range, threshold, next, row))
    } else {
      not is_due
    }
  }
}

// The rest is about the harm that a monitor fears, in plain numbers. It covers the package's own
// comparisons and ranges, which the claims above take as given.
pub type Monitor = PriorityTree<Int, Int, Int>
pub type Sample = Entry<Int, Int, Int>

pub fn new_monitor() -> Monitor {
  claim result.is_valid()

  Monitor.new(ascending, descending)
}

// No spike in a window is missed: it's listed, and what's reported as the worst is at least as bad.
pub proof fn no_spike_is_missed(monitor: Monitor, start: Int, end: Int, limit: Int, spike: Sample) {
  require monitor.is_valid(), monitor.has_same_order(new_monitor())
  require monitor.get(spike.key) == spike, start <= spike.key < end, spike.score > limit
  claim if monitor.beating(KeyRange.half_open(start, end), limit) returns listed {
    times_listed(listed, spike) == 1
  }

  claim if monitor.best(KeyRange.half_open(start, end)) returns best {
    best is some(worst) and worst.score >= spike.score
  }
}

// What's reported as the worst did happen, and in that window.
pub proof fn no_false_alarm(monitor: Monitor, first: Int, last: Int) {
  require monitor.is_valid(), monitor.has_same_order(new_monitor())
  claim if monitor.best(KeyRange.closed(first, last)) is some(worst) {
    first <= worst.key <= last
      and monitor.holds(worst)
      and if monitor.get(worst.key) returns found { found == worst }
  }
}

// Nor is a spike listed unless it happened in the window, and was over the limit.
pub proof fn no_false_spike(monitor: Monitor, start: Int, end: Int, limit: Int, sample: Sample) {
  require monitor.is_valid(), monitor.has_same_order(new_monitor())
  claim if monitor.beating(KeyRange.half_open(start, end), limit) returns listed {
    times_listed(listed, sample) == 0
      or (monitor.holds(sample) and start <= sample.key < end and sample.score > limit)
  }
}

// Both ends of a closed window count. Of equally bad samples, the earliest is reported.
pub proof fn earliest_worst_is_reported(monitor: Monitor, first: Int, last: Int, sample: Sample) {
  require monitor.is_valid(), monitor.has_same_order(new_monitor())
  require monitor.holds(sample), first <= sample.key <= last
  claim if monitor.best(KeyRange.closed(first, last)) returns best {
    best is some(worst)
      and worst.score >= sample.score
      and if worst.score == sample.score { worst.key <= sample.key }
  }
}

// A page only shows samples that happened in the window, were over the limit, and are milder than
// the last one seen, or as bad and later. They come worst first, and the earliest of a tie first.
pub proof fn page_shows_nothing_false(
  monitor: Monitor,
  start: Int,
  end: Int,
  count: Int,
  limit: Int,
  seen: Sample,
) {
  require monitor.is_valid(), monitor.has_same_order(new_monitor())

  spec place = Place { score: seen.score, key: seen.key }
  claim if monitor.best_few(KeyRange.half_open(start, end), count, limit, place) returns page {
    every i in 0..page.size {
      monitor.holds(page[i])
        and start <= page[i].key < end
        and page[i].score > limit
        and if i == 0 { is_milder(page[i], seen) } else { is_milder(page[i], page[i - 1]) }
    }
  }
}

// Nor does it pass over such a sample to show a milder one, or leave it off a short page.
pub proof fn page_hides_no_spike(
  monitor: Monitor,
  start: Int,
  end: Int,
  count: Int,
  limit: Int,
  seen: Sample,
  spike: Sample,
) {
  require monitor.is_valid(), monitor.has_same_order(new_monitor())
  require monitor.holds(spike),
    start <= spike.key < end,
    spike.score > limit,
    is_milder(spike, seen)

  spec place = Place { score: seen.score, key: seen.key }
  claim if monitor.best_few(KeyRange.half_open(start, end), count, limit, place) returns page {
    times_listed(page, spike) > 0
      or (page.size >= count and every i in 0..page.size { is_milder(spike, page[i]) })
  }
}

// Correcting a sample's time never costs another sample, even one at the new time, nor makes one
// up.
pub fn correction_loses_nothing(edit monitor: Monitor, time: Int, new_time: Int) {
  spec is_ready = (old monitor).is_valid() and (old monitor).has_same_order(new_monitor())

  claim if is_ready {
    monitor.size == old monitor.size and every sample: Sample {
      (if (old monitor).holds(sample) and sample.key != time { monitor.holds(sample) })
        and if monitor.holds(sample) and not (old monitor).holds(sample) {
          sample.key == new_time and (old monitor).holds(Sample { ..sample, key: time })
        }
    }
  }

  _ = monitor.move(time, new_time)
}

// A corrected spike is reported at its new time, just as bad, and no longer at its old one.
pub fn corrected_spike_is_at_its_new_time(
  edit monitor: Monitor,
  spike: Sample,
  new_time: Int,
) -> Bool {
  spec is_ready = (old monitor).is_valid()
    and (old monitor).has_same_order(new_monitor())
    and (old monitor).holds(spike)
  spec corrected = Sample { ..spike, key: new_time }

  claim if is_ready and succeeds {
    result
      and (if monitor.get(new_time) returns found { found == corrected })
      and if monitor.best(KeyRange.closed(new_time, new_time)) returns best { best == corrected }
  }

  claim if is_ready and succeeds and new_time != spike.key {
    (if monitor.get(spike.key) returns found { found is none })
      and if monitor.best(KeyRange.closed(spike.key, spike.key)) returns best { best is none }
  }

  monitor.move(spike.key, new_time)
}

spec fn is_milder(a: Sample, b: Sample) -> Bool {
  a.score < b.score or (a.score == b.score and a.key > b.key)
}

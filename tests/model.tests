// Compares the tree with a plain list that's scanned for every answer. It uses only what a user
// can.
import prioritytree {
  Bound, DuplicateKey, Entry, KeyRange, Place, PriorityTree, ascending, descending,
}
import random

type Row = Entry<Int, Int, Int>

// With so few values, keys often collide and scores often tie.
type SmallKey = Int where 0 <= it < 12
type SmallScore = Int where 0 <= it < 4

type Step =
  | add(SmallKey, SmallScore)
  | put(SmallKey, SmallScore)
  | remove(SmallKey)
  | move(SmallKey, SmallKey)

type TreeAndList { tree: PriorityTree<Int, Int, Int>, rows: List<Row> = [], steps_taken: Int = 0 }

fn TreeAndList.new() -> TreeAndList {
  TreeAndList { tree: PriorityTree.new(ascending, descending) }
}

fn TreeAndList.row(self, key: Int) -> Row? { @rows.first_where(row => row.key == key) }

// The step's number is the payload, so an entry can't pass for an older one with the same key.
fn TreeAndList.add(edit self, key: Int, score: Int) {
  @steps_taken += 1
  if @row(key) is none {
    @tree.add(key, score, @steps_taken)
    @rows.push(Row { key, score, payload: @steps_taken })
  } else {
    expect @tree.add(key, score, @steps_taken) fails DuplicateKey {}
  }
}

fn TreeAndList.put(edit self, key: Int, score: Int) {
  @steps_taken += 1
  expect @tree.put(key, score, @steps_taken) == @row(key)
  @rows.retain(row => row.key != key)
  @rows.push(Row { key, score, payload: @steps_taken })
}

fn TreeAndList.remove(edit self, key: Int) {
  expect @tree.remove(key) == @row(key)
  @rows.retain(row => row.key != key)
}

fn TreeAndList.move(edit self, key: Int, new_key: Int) {
  if @row(key) is none {
    expect not @tree.move(key, new_key)
  } else if new_key != key and @row(new_key) is not none {
    expect @tree.move(key, new_key) fails DuplicateKey {}
  } else {
    expect @tree.move(key, new_key)
    for edit row in @rows {
      if row.key == key { row.key = new_key }
    }
  }
}

fn is_inside(key: Int, range: KeyRange<Int>) -> Bool {
  if range.low is :inclusive(first) and key < first { return false }
  if range.low is :exclusive(start) and key <= start { return false }
  if range.high is :inclusive(last) and key > last { return false }
  not (range.high is :exclusive(end) and key >= end)
}

fn TreeAndList.check_queries(self, range: KeyRange<Int>, thresholds: [Int]) {
  inside = @rows.filter(row => is_inside(row.key, range))
  expect @tree.best(range) == inside.min_by(row => (-row.score, row.key))
  in_order = inside.sorted_by(row => (-row.score, row.key))
  expect @tree.walk(range).map(row => Row { ..row }) == in_order
  expect @tree.best_few(range, 3).map(row => Row { ..row }) == in_order.first_items(3)
  for threshold in thresholds {
    found = @tree.beating(range, threshold).map(row => Row { ..row })
    expected = inside.filter(row => row.score > threshold)
    expect found.sorted_by(row => row.key) == expected.sorted_by(row => row.key)

    passing = in_order.filter(row => row.score > threshold)
    expect @tree.walk(range, threshold).map(row => Row { ..row }) == passing
    expect @tree.best_few(range, 3, threshold).map(row => Row { ..row }) == passing.first_items(3)
  }
}

fn TreeAndList.check_page(
  self,
  range: KeyRange<Int>,
  count: Int,
  threshold: Int?,
  after: Place<Int, Int>,
) {
  expected = @rows
    .filter(row => is_inside(row.key, range) and row.score > (threshold else Int.min_value()))
    .filter(row => (-row.score, row.key) > (-after.score, after.key))
    .sorted_by(row => (-row.score, row.key))
  page = @tree.best_few(range, count, threshold, after).map(row => Row { ..row })
  expect page == expected.first_items(count)
  expect @tree.walk(range, threshold, after).map(row => Row { ..row }) == expected
}

fn every_bound(key_count: Int) -> List<Bound<Int>> {
  var bounds: List<Bound<Int>> = [:unbounded]
  for key in -1..=key_count { bounds.extend([:inclusive(key), :exclusive(key)]) }
  bounds
}

fn TreeAndList.check_every_range(self, key_count: Int) {
  bounds = every_bound(key_count)
  for low in bounds {
    for high in bounds { @check_queries(KeyRange { low, high }, [-1, 0, 1, 2, 3]) }
  }
}

test "it agrees with a list after any steps" (steps: List<Step>) {
  set_time_limit(120s)
  var both = TreeAndList()
  for step in steps {
    match step {
      :add(key, score) => both.add(key, score)
      :put(key, score) => both.put(key, score)
      :remove(key) => both.remove(key)
      :move(key, new_key) => both.move(key, new_key)
    }

    expect both.tree.size == both.rows.size
    for key in 0..12 { expect both.tree.get(key) == both.row(key) }
  }

  both.check_every_range(12)
}

test "a page agrees with a list, after any place" (
  entries: List<(SmallKey, SmallScore)>,
  first: SmallKey,
  last: SmallKey,
  count: SmallKey,
  threshold: SmallScore?,
) {
  var both = TreeAndList()
  for (key, score) in entries { both.put(key, score) }
  for score in -1..=4 {
    for key in -1..=12 {
      both.check_page(KeyRange.all(), count, threshold, Place { score, key })
      both.check_page(KeyRange.closed(first, last), count, threshold, Place { score, key })
    }
  }
}

test "adding a new entry and removing it leaves every answer as it was" (
  entries: List<(SmallKey, SmallScore)>,
  new_key: SmallKey,
  new_score: SmallScore,
) {
  set_time_limit(120s)
  var both = TreeAndList()
  for (key, score) in entries {
    if key != new_key { both.put(key, score) }
  }

  // The list hears of neither step.
  both.tree.add(new_key, new_score, -1)
  expect both.tree.remove(new_key) == Row { key: new_key, score: new_score, payload: -1 }
  both.check_every_range(12)
}

test "it agrees with a list as it grows to hundreds of entries and shrinks again" (seed: u64) {
  set_time_limit(120s)
  var both = TreeAndList(), rng = random.new(seed)
  score_count = [1, 5, 1000][rng.below(3)]
  for step in 0..1200 {
    (key, score) = (rng.below(400), rng.below(score_count))
    if step >= 600 and both.rows.size > 0 {
      both.remove(both.rows[rng.below(both.rows.size)].key)
    } else if rng.below(4) == 0 {
      both.remove(key)
    } else {
      both.put(key, score)
    }

    range = KeyRange.half_open(key - rng.below(99), key + rng.below(99))
    both.check_queries(range, [score - 1])
    both.check_page(range, step % 20, score - step % 5, Place { score, key })
  }
}

test "it agrees with a list as hundreds of entries drift to other keys" (seed: u64) {
  set_time_limit(120s)
  var both = TreeAndList(), rng = random.new(seed)
  score_count = [1, 5, 1000][rng.below(3)]
  for _ in 0..200 { both.put(rng.below(400), rng.below(score_count)) }
  for step in 0..400 {
    row = both.rows[rng.below(both.rows.size)]
    (key, new_key) = (row.key + Int(rng.chance(0.1)), row.key + rng.between(-step / 4, step))
    both.move(key, new_key)
    expect both.tree.size == both.rows.size
    for near in [key, new_key] {
      expect both.tree.get(near) == both.row(near)
      both.check_queries(KeyRange.closed(near - rng.below(50), near + rng.below(50)), [
        row.score - 1,
      ])
    }
  }

  both.check_queries(KeyRange.all(), [-1])
}

// The put once merged away the leaf that its key belonged to. The full leaf beside it then had no
// room for that entry when it came back down, and both queries missed 10985.
test "an entry that's put back with a better score still has room in its leaf" {
  var both = TreeAndList()
  for key in 0..13_000 by 10 { both.add(key, 0) }
  both.add(10_995, 100)
  for key in 11_020..=11_310 by 10 { both.remove(key) }
  both.put(11_010, 200)
  both.add(12_505, 300)
  both.add(10_985, -1)
  both.check_queries(KeyRange.closed(10_985, 10_985), [-5])
  both.check_queries(KeyRange.closed(10_980, 10_990), [-5])
  both.check_queries(KeyRange.all(), [-5, 0])
}

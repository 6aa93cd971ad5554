// Compares the tree with a plain list that's scanned for every answer. It uses only what a user
// can.
import prioritytree { Bound, DuplicateKey, Entry, KeyRange, PriorityTree, ascending, descending }

type Row = Entry<Int, Int, Int>

// With so few values, keys often collide and scores often tie.
type SmallKey = Int where 0 <= it < 12
type SmallScore = Int where 0 <= it < 4

type Step = add(SmallKey, SmallScore)

type Pair { tree: PriorityTree<Int, Int, Int>, rows: List<Row> = [], steps_taken: Int = 0 }

fn Pair.new() -> Pair { Pair { tree: PriorityTree.new(ascending, descending) } }

fn Pair.row(self, key: Int) -> Row? { @rows.first_where(row => row.key == key) }

// The step's number is the payload, so an entry can't pass for an older one with the same key.
fn Pair.add(edit self, key: Int, score: Int) {
  @steps_taken += 1
  if @row(key) is none {
    @tree.add(key, score, @steps_taken)
    @rows.push(Row { key, score, payload: @steps_taken })
  } else {
    expect @tree.add(key, score, @steps_taken) fails DuplicateKey {}
  }
}

fn is_inside(key: Int, range: KeyRange<Int>) -> Bool {
  if range.low is :inclusive(first) and key < first { return false }
  if range.low is :exclusive(start) and key <= start { return false }
  if range.high is :inclusive(last) and key > last { return false }
  not (range.high is :exclusive(end) and key >= end)
}

fn Pair.check_queries(self, range: KeyRange<Int>, thresholds: [Int]) {
  inside = @rows.filter(row => is_inside(row.key, range))
  expect @tree.best(range) == inside.min_by(row => (-row.score, row.key))
  for threshold in thresholds {
    found = @tree.beating(range, threshold).map(row => Row { ..row })
    expected = inside.filter(row => row.score > threshold)
    expect found.sorted_by(row => row.key) == expected.sorted_by(row => row.key)
  }
}

fn every_bound(key_count: Int) -> List<Bound<Int>> {
  var bounds: List<Bound<Int>> = [:unbounded]
  for key in -1..=key_count { bounds.extend([:inclusive(key), :exclusive(key)]) }
  bounds
}

fn Pair.check_every_range(self, key_count: Int) {
  bounds = every_bound(key_count)
  for low in bounds {
    for high in bounds { @check_queries(KeyRange { low, high }, [-1, 0, 1, 2, 3]) }
  }
}

test "it agrees with a list after any steps" (steps: List<Step>) {
  var pair = Pair()
  for step in steps {
    match step {
      :add(key, score) => pair.add(key, score)
    }

    expect pair.tree.size == pair.rows.size
    for key in 0..12 { expect pair.tree.get(key) == pair.row(key) }
  }

  pair.check_every_range(12)
}

import ./helpers { lowest_wins }

type Row = Entry<Int, Int, Int>
type TestLeaf = Leaf<Int, Int, Int>
type SmallKey = Int where 0 <= it < 12
type SmallScore = Int where 0 <= it < 4

type Step =
  | insert(SmallKey, SmallScore, OnDuplicate)
  | remove(SmallKey)
  | pop_and_demote
  | split_and_absorb(SmallKey)

fn best_first(rows: [Row]) -> List<Row> { rows.sorted_by(row => (row.score, row.key)) }

fn ranked_rows(leaf: TestLeaf, low: Bound<Int>, high: Bound<Int>) -> List<Row> {
  var ranks = leaf.ranks_in(lowest_wins(), low, high), rows = List<Row>()
  while ranks.take_best() is some(rank) { rows.push(leaf.ranked(rank)) }
  rows
}

test "a leaf agrees with a list after any steps" (steps: List<Step>, a: SmallKey, b: SmallKey) {
  order = lowest_wins()
  var leaf = TestLeaf.new(), rows = List<Row>()
  for payload, step in steps {
    match step {
      :insert(key, score, on_duplicate) => {
        (row, taken) = (Row { key, score, payload }, rows.first_where(other => other.key == key))
        is_refused = taken is not none and on_duplicate is :refuse
        expect leaf.insert(order, row, on_duplicate) == if is_refused { some(row) } else { taken }
        if not is_refused { rows = rows.filter(other => other.key != key) + [row] }
      }
      :remove(key) => {
        expect leaf.remove(order, key) == rows.first_where(row => row.key == key)
        rows.retain(row => row.key != key)
      }
      :pop_and_demote => {
        best = leaf.pop()
        expect best == best_first(rows).first()
        if best is some(row) { leaf.demote(order, row) }
      }
      :split_and_absorb(at) => {
        next = leaf.split_off(min(at, rows.size))
        leaf.absorb(order, next)
      }
    }

    expect leaf.entries == rows.sorted_by(row => row.key)
    expect leaf.find(order, a) == rows.first_where(row => row.key == a)
    ranked = best_first(rows)
    expect ranked_rows(leaf, :unbounded, :unbounded) == ranked
    expect ranked_rows(leaf, :inclusive(a), :exclusive(b)) == ranked.filter(row => a <= row.key < b)
    expect ranked_rows(leaf, :exclusive(a), :inclusive(b)) == ranked.filter(row => a < row.key <= b)
  }
}

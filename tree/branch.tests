// Updates trees of up to five levels beside a plain table of entries, and checks their structure.
import random
import /tests/helpers as patterns { Scores, Sequence }
import ./helpers { lowest_wins }

type Row = Entry<Int, Int, Int>

// `rows` is indexed by key.
type TreeAndTable {
  root: Root<Int, Int, Int>,
  rows: List<Row?>,
  rng: random.Rng,
  size: Int = 0,
  steps_taken: Int = 0,
}

fn TreeAndTable.new(key_count: Size, seed: u64) -> TreeAndTable {
  TreeAndTable { root: Root(), rows: List.filled(key_count, none), rng: random.new(seed) }
}

spec fn TreeAndTable.size_bits(self) -> Int { u64(max(@size, 1)).bit_width() }

// These six keep each call to README.md's limit on its comparisons.
fn TreeAndTable.counted_insert(edit self, row: Row, on_duplicate: OnDuplicate) -> Row? {
  // `add` and `put` make two more, to see that both comparisons are strict.
  tested claim comparisons() + 2
    <= old @size_bits() * match on_duplicate {
      :refuse => if result is none { 46 } else { 6 }
      :replace => 78
    }

  @root.insert(lowest_wins(), row, on_duplicate)
}

fn TreeAndTable.counted_remove(edit self, key: Int) -> Row? {
  tested claim comparisons() <= 38 * old @size_bits()

  @root.remove(lowest_wins(), key)
}

fn TreeAndTable.counted_move(edit self, key: Int, new_key: Int) -> MoveOutcome {
  // `move` makes one more, to see that the comparison of keys is strict.
  tested claim comparisons() + 1 <= 90 * old @size_bits()

  @root.move(lowest_wins(), key, new_key)
}

fn TreeAndTable.counted_beating(
  self,
  low: Bound<Int>,
  high: Bound<Int>,
  threshold: Int,
) -> List<Row> {
  tested claim comparisons() <= 16 * @size_bits() + 2 * result.size

  @root.beating(lowest_wins(), low, high, threshold).map(row => Row { ..row })
}

fn TreeAndTable.counted_frontier(
  self,
  order: Order<Int, Int>,
  low: Bound<Int>,
  high: Bound<Int>,
  after: Place<Int, Int>?,
  _passed_over: Int,
) -> Frontier<Int, Int, Int> {
  // A threshold makes one more if there's a place.
  tested claim comparisons() + 1 <= 20 * @size_bits() + 12 * _passed_over

  @root.frontier(order, low, high, after)
}

fn TreeAndTable.counted_take(self, edit frontier: Frontier<Int, Int, Int>) -> Row? {
  // This allows for a threshold's comparison.
  tested claim comparisons() + 4 <= 12 * @size_bits()

  Row { ..(try frontier.take_best(none)) }
}

fn TreeAndTable.insert(edit self, key: Int, score: Int, on_duplicate: OnDuplicate) {
  (row, taken) = (Row { key, score, payload: @steps_taken }, @rows[key])
  is_refused = taken is not none and on_duplicate is :refuse
  left_out = @counted_insert(row, on_duplicate)
  expect left_out == if is_refused { some(row) } else { taken }
  if not is_refused { @rows[key] = row }
  @size += Int(taken is none)
  @end_step()
}

fn TreeAndTable.remove(edit self, key: Int) {
  taken = @rows[key].take()
  expect @counted_remove(key) == taken
  @size -= Int(taken is not none)
  @end_step()
}

fn TreeAndTable.move(edit self, key: Int, new_key: Int) {
  outcome = @counted_move(key, new_key)
  match @rows[key] {
    none => expect outcome is :no_entry
    some(_) if new_key != key and @rows[new_key] is not none => expect outcome is :key_taken
    some(row) => {
      expect outcome is :moved
      @rows[key] = none
      @rows[new_key] = Row { ..row, key: new_key }
    }
  }

  @end_step()
}

fn TreeAndTable.end_step(edit self) {
  @steps_taken += 1
  if @steps_taken % (@rows.size / 10) == 0 { @check() }
}

// What a check of the structure has counted so far, and the tops on its path.
type Survey { height: Int, above: List<Row?> = [], entries: Int = 0, splits: Int = 0 }

// Where a row stands in the order of scores. Having no row is the worst.
fn standing(row: Row?) -> (Int, Int) {
  if row is some(held) { (held.score, held.key) } else { (Int.max_value(), 0) }
}

// Checks a row that has to have a key from `first` up to `end`.
fn Survey.check_row(edit self, row: Row, first: Int, end: Int) {
  @entries += 1
  expect first <= row.key < end
  for top in @above { expect top?.key != row.key }
}

// Checks a ranking of these rows, and returns the best.
fn check_ranking(ranking: Ranking, rows: [Row?]) -> Row? {
  for rank in 1..rows.size {
    (a, b) = (ranking.at(rank - 1), ranking.at(rank))
    expect (standing(rows[a]), a) < (standing(rows[b]), b)
  }

  for rank in rows.size..capacity { expect ranking.at(rank) == rank }
  if rows.is_empty() { none } else { rows[ranking.at(0)] }
}

// This and the next check a node, and return its best row.
fn Survey.check_leaf(edit self, leaf: Leaf<Int, Int, Int>, first: Int, end: Int) -> Row? {
  raised = @above.count(top => top is some(row) and first <= row.key < end)
  expect @above.size == @height and 1 <= leaf.entries.size + raised <= capacity
  for index, row in leaf.entries {
    @check_row(row, if index == 0 { first } else { leaf.entries[index - 1].key + 1 }, end)
  }

  check_ranking(leaf.ranking, leaf.entries.map(row => some(row)))
}

fn Survey.check_branch(edit self, branch: Branch<Int, Int, Int>, first: Int, end: Int) -> Row? {
  width = branch.tops.size
  expect (if @above.is_empty() { min(@height, 2) } else { 8 }) <= width <= 31
  expect branch.splits.size + 1 == width == match branch.children {
    :leaves(leaves) => leaves.size
    :branches(branches) => branches.size
  }

  @splits += branch.splits.size
  limits = [first] + branch.splits + [end]
  for index, top in branch.tops {
    (low, high) = (limits[index], limits[index + 1])
    if top is some(row) { @check_row(row, low, high) }
    @above.push(top)
    inside = match branch.children {
      :leaves(leaves) => @check_leaf(leaves[index], low, high)
      :branches(branches) => @check_branch(branches[index], low, high)
    }

    _ = @above.pop()
    lead = branch.leads.of(index)
    expect lead <= width
    if inside is none { continue }
    expect standing(top) < standing(inside)
    expect lead == 0 or standing(branch.tops[branch.ranking.at(lead - 1)]) < standing(inside)
  }

  check_ranking(branch.ranking, branch.tops)
}

fn TreeAndTable.check_structure(self) {
  ceiling = @root.ceiling else {
    branch = @root.branch
    expect @size == 0 and @root.height == 1 and branch.children is :leaves([])
    expect branch.splits.is_empty() and branch.tops.is_empty()
    expect branch.ranking == Ranking() and branch.leads == Leads()
    return
  }

  var survey = Survey { height: @root.height }
  _ = survey.check_branch(@root.branch, 0, ceiling + 1)
  expect survey.splits < survey.entries == @size
}

fn TreeAndTable.check(edit self) {
  @check_structure()
  for scale in 0..8 {
    first = @rng.below(@rows.size)
    end = min(first + @rng.below(2 + (@rows.size >> scale)), @rows.size)
    @check_queries(first, end, @rows[first]?.score else 1)
  }
}

fn TreeAndTable.check_queries(self, first: Int, end: Int, threshold: Int) {
  expect @root.find(lowest_wins(), first) == @rows[first]
  inside = @rows[first..end].filter_map(row => row)
  best = @root.best(lowest_wins(), :inclusive(first), :exclusive(end))
  expect best == inside.min_by(row => (row.score, row.key))
  found = @counted_beating(:exclusive(first - 1), :inclusive(end - 1), threshold)
  expected = inside.filter(row => row.score < threshold)
  expect found.sorted_by(row => row.key) == expected

  order = lowest_wins()
  after: Place<Int, Int>? = if first % 2 == 0 {
    none
  } else {
    Place { score: threshold, key: first }
  }

  in_order = inside
    .filter(row => after is none or (row.score, row.key) > (threshold, first))
    .sorted_by(row => (row.score, row.key))
  var frontier =
    @counted_frontier(order, :inclusive(first), :exclusive(end), after, inside.size - in_order.size)

  // Counting every step would leave fewer of the updates counted.
  counted = min(in_order.size, 3)
  for row in in_order[..counted] { expect @counted_take(edit frontier) == row }
  for row in in_order[counted..] { expect frontier.take_best(none) == row }
  expect frontier.take_best(none) is none
}

// The lowest score wins here, so each falling one is the best so far.
fn TreeAndTable.next_score(edit self, scores: Scores) -> Int {
  scores.at(@steps_taken, 1_000_000, edit @rng)
}

// One step in four also makes a random update. Returns the tree's height when it was full.
fn TreeAndTable.fill_and_empty(
  edit self,
  arrivals: Sequence,
  departures: Sequence,
  scores: Scores,
) -> Int {
  for key in arrivals.keys(@rows.size, edit @rng) {
    @insert(key, @next_score(scores), :refuse)
    if @rng.chance(0.25) and @rows[@rng.below(@rows.size)]?.key is some(other) {
      @insert(other, @next_score(scores), if @rng.chance(0.5) { :refuse } else { :replace })
    }
  }

  full_height = @root.height
  for key in departures.keys(@rows.size, edit @rng) {
    @remove(key)
    other = @rng.below(@rows.size)
    if @rng.chance(0.25) and @rows[other] is none {
      @insert(other, @next_score(scores), :replace)
      @remove(other)
      @remove(other)
    }
  }

  expect @root.is_empty()
  @check_structure()
  full_height
}

test "the tree stays sound in whatever order keys come and go" {
  set_time_limit(120s)
  set_max_claim_steps(1_000_000_000)
  var both = TreeAndTable(1500, 1)
  scores = each(Scores.tied, Scores.few, Scores.varied, Scores.falling)
  expect both.fill_and_empty(each(Sequence.all), each(Sequence.all), scores) == 2
}

test "a tree of three levels stays sound" {
  set_time_limit(120s)
  set_max_claim_steps(1_000_000_000)
  var both = TreeAndTable(24_000, 2)
  sequence = each(Sequence.all)
  expect both.fill_and_empty(sequence, sequence, each(Scores.few, Scores.falling)) == 3
}

test "the tree stays sound through generated updates" (
  seed: u64,
  arrivals: Sequence,
  departures: Sequence,
  scores: Scores,
) {
  var both = TreeAndTable(100 + Int(seed % 900), seed)
  expect both.fill_and_empty(arrivals, departures, scores) <= 2
}

// The rest start from trees whose nodes are nearly all about to split or merge. It would take
// millions of drawn updates to make one.

const keys_per_leaf = 40

// Makes the leaf whose keys start at `first`. It has one or two entries, unless it's about full.
fn TreeAndTable.strained_leaf(
  edit self,
  first: Int,
  is_full: Bool,
  scores: Scores,
) -> Leaf<Int, Int, Int> {
  var leaf = Leaf<Int, Int, Int>.new()
  size = if is_full { capacity - @rng.below(3) } else { 1 + Int(@rng.chance(0.2)) }
  for key in first..first + size {
    row = Row { key, score: @next_score(scores), payload: -1 }
    leaf.push(lowest_wins(), row, capacity)
    @rows[key] = row
  }

  @size += size
  leaf
}

// Makes a branch, and adds its keys to the end of `rows`. `crowding` is the chance that a node
// below it is as large as it may be, and not as small.
fn TreeAndTable.strained_branch(
  edit self,
  level: Int,
  width: Int,
  crowding: F64,
  scores: Scores,
) -> Branch<Int, Int, Int> {
  var branch = Branch<Int, Int, Int> {}
  if level > 1 { branch.children = :branches([]) }
  for index in 0..width {
    (first, is_full) = (@rows.size, @rng.chance(crowding))
    if index > 0 { branch.splits.push(first) }
    match edit branch.children {
      :leaves(leaves) => {
        @rows.grow_by(keys_per_leaf, none)
        leaves.push(@strained_leaf(first, is_full, scores))
      }
      :branches(branches) => {
        child_width = if is_full { most_children } else { fewest_children }
        branches.push(@strained_branch(level - 1, child_width, crowding, scores))
      }
    }

    branch.tops.push(branch.children.pop(lowest_wins(), index))
    branch.rank_new(lowest_wins(), index)
  }

  for index in 0..width { branch.measure_lead(lowest_wins(), index) }
  branch
}

fn TreeAndTable.strained(
  height: Int,
  width: Int,
  crowding: F64,
  scores: Scores,
  seed: u64,
) -> TreeAndTable {
  var both = TreeAndTable(0, seed)
  branch = both.strained_branch(height, width, crowding, scores)
  both.root = Root { branch, height, ceiling: both.rows.size - keys_per_leaf + capacity - 1 }
  both.check()
  both
}

// Updates a few leaves side by side, and checks the whole tree after each step. Half of the scores
// are the best so far, so that tops keep coming down.
fn TreeAndTable.disturb(edit self, steps: Int, scores: Scores) {
  leaf_count = @rows.size / keys_per_leaf
  first_leaf = if @rng.chance(0.25) { leaf_count - 1 } else { @rng.below(leaf_count) }
  for _ in 0..steps {
    leaf = (first_leaf + @rng.below(4)) % leaf_count
    key = leaf * keys_per_leaf + [0, 0, 1, capacity + @rng.below(8)][@rng.below(4)]
    score = @next_score(if @rng.chance(0.5) { :falling } else { scores })
    match @rng.below(3) {
      0 => @insert(key, score, :refuse)
      1 => @insert(key, score, :replace)
      else => @remove(key)
    }

    @check_structure()
    @check_queries(max(key - 50, 0), min(key + 50, @rows.size), score + 1)
  }
}

test "a tree whose nodes are at their limits is sound after every step" (
  seed: u64,
  scores: Scores,
) {
  set_time_limit(120s)
  for (height, width, crowding) in [(1, 2, 0.5), (1, 31, 0.5), (2, 2, 0.5), (3, 2, 0.05)] {
    var both = TreeAndTable.strained(height, width, crowding, scores, seed)
    both.disturb(12, scores)
  }
}

test "a tree of four levels is sound after every step" {
  set_time_limit(120s)
  scores = each(Scores.few, Scores.varied)
  var both = TreeAndTable.strained(4, 3, 0.1, scores, 4)
  for _ in 0..10 { both.disturb(8, scores) }
}

// Moves entries between two groups of leaves, and checks the whole tree after each step.
fn TreeAndTable.move_around(edit self, steps: Int) {
  leaf_count = @rows.size / keys_per_leaf
  first_leaves = [
    @rng.below(leaf_count),
    if @rng.chance(0.25) { leaf_count - 1 } else { @rng.below(leaf_count) },
  ]
  for _ in 0..steps {
    source = (first_leaves[@rng.below(2)] + @rng.below(4)) % leaf_count
    target = (first_leaves[@rng.below(2)] + @rng.below(4)) % leaf_count
    key = source * keys_per_leaf + @rng.below(2)
    new_key = target * keys_per_leaf + if @rng.chance(0.25) { 0 } else { capacity + @rng.below(8) }
    @move(key, new_key)
    @check_structure()
    for near in [key, new_key] {
      @check_queries(max(near - 50, 0), min(near + 50, @rows.size), Int.max_value())
    }
  }
}

test "a tree whose nodes are at their limits is sound after every move" (
  seed: u64,
  scores: Scores,
) {
  set_time_limit(120s)
  for (height, width, crowding) in [
    (1, 1, 0.0),
    (1, 2, 0.5),
    (1, 31, 0.5),
    (2, 2, 0.5),
    (3, 2, 0.05),
  ] {
    var both = TreeAndTable.strained(height, width, crowding, scores, seed)
    both.move_around(8)
  }
}

test "an entry can be moved across a tall tree, merging nodes on every level as it leaves" {
  set_time_limit(120s)
  height = each(2..=5)
  var both = TreeAndTable.strained(height, 2, 0.0, :varied, 5)
  first = each(0, both.rows.size / 2, both.rows.size - keys_per_leaf)
  for key in [first, first + 1] {
    both.move(key, (key + both.rows.size / 2 + capacity) % both.rows.size)
    both.check()
  }

  expect both.root.height == height - 1
}

// A shift takes an entry up or down one level.
fn TreeAndTable.remove_within(edit self, key: Int, _shifts: Int) {
  tested claim Children.pop.calls.size + Children.demote.calls.size <= _shifts

  @remove(key)
}

test "a removal can merge nodes on every level, within its limit on shifts" {
  set_time_limit(120s)
  height = each(2..=5)
  var both = TreeAndTable.strained(height, 2, 0.0, :varied, 5)
  first = each(0, both.rows.size / 2, both.rows.size - keys_per_leaf)
  for key in [first, first + 1] {
    both.remove_within(key, 3 * u64(both.size).bit_width())
    both.check()
  }

  expect both.root.height == height - 1
}

test "a tree is sound as it gains its fourth level" {
  set_time_limit(120s)
  var both = TreeAndTable.strained(3, most_children, 0.0, :varied, 6)
  while both.root.height == 3 {
    both.rows.push(none)
    both.insert(both.rows.size - 1, both.next_score(:varied), :refuse)
  }

  both.check()
  both.disturb(20, :varied)
}

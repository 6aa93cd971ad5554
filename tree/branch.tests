// Grows trees to three levels of branches and empties them again, beside a plain table of entries.
import random

type Row = Entry<Int, Int, Int>

// `rows` is indexed by key.
type Pair {
  root: Root<Int, Int, Int>,
  rows: List<Row?>,
  rng: random.Rng,
  size: Int = 0,
  steps_taken: Int = 0,
}

fn is_less(a: Int, b: Int) -> Bool { a < b }
fn lowest_wins() -> Order<Int, Int> { Order { keys: is_less, scores: is_less } }

fn Pair.new(key_count: Size, seed: u64) -> Pair {
  Pair { root: Root(), rows: List.filled(key_count, none), rng: random.new(seed) }
}

fn Pair.insert(edit self, key: Int, score: Int, on_duplicate: OnDuplicate) {
  (row, taken) = (Row { key, score, payload: @steps_taken }, @rows[key])
  is_refused = taken is not none and on_duplicate is :refuse
  left_out = @root.insert(lowest_wins(), row, on_duplicate)
  expect left_out == if is_refused { some(row) } else { taken }
  if not is_refused { @rows[key] = row }
  @size += Int(taken is none)
  @end_step()
}

fn Pair.remove(edit self, key: Int) {
  taken = @rows[key].take()
  expect @root.remove(lowest_wins(), key) == taken
  @size -= Int(taken is not none)
  @end_step()
}

fn Pair.end_step(edit self) {
  @steps_taken += 1
  if @steps_taken % (@rows.size / 10) == 0 { @check() }
}

fn Pair.check(edit self) {
  tested claim @root.is_sound(lowest_wins(), @size)

  for scale in 0..8 {
    first = @rng.below(@rows.size)
    end = min(first + @rng.below(2 + (@rows.size >> scale)), @rows.size)
    @check_queries(first, end, @rows[first]?.score else 1)
  }
}

fn Pair.check_queries(self, first: Int, end: Int, threshold: Int) {
  expect @root.find(lowest_wins(), first) == @rows[first]
  inside = @rows[first..end].filter_map(row => row)
  best = @root.best(lowest_wins(), :inclusive(first), :exclusive(end))
  expect best == inside.min_by(row => (row.score, row.key))
  found = @root.beating(lowest_wins(), :exclusive(first - 1), :inclusive(end - 1), threshold)
  expected = inside.filter(row => row.score < threshold)
  expect found.map(row => Row { ..row }).sorted_by(row => row.key) == expected
}

type Sequence = rising | falling | outside_in | shuffled

fn Pair.keys_in(edit self, sequence: Sequence) -> List<Int> {
  count = @rows.size
  var keys = List.filled_by(count, i => i)
  match sequence {
    :rising => {}
    :falling => keys.reverse()
    :outside_in => keys.sort_by(key => min(key, count - 1 - key))
    :shuffled => @rng.shuffle(edit keys)
  }

  keys
}

type Scores = tied | few | varied | improving

fn Pair.next_score(edit self, scores: Scores) -> Int {
  match scores {
    :tied => 0
    :few => @rng.below(5)
    :varied => @rng.below(1_000_000)
    :improving => -@steps_taken
  }
}

// One step in four also makes a random update. Returns the tree's height when it was full.
fn Pair.fill_and_empty(edit self, arrivals: Sequence, departures: Sequence, scores: Scores) -> Int {
  for key in @keys_in(arrivals) {
    @insert(key, @next_score(scores), :refuse)
    if @rng.chance(0.25) and @rows[@rng.below(@rows.size)]?.key is some(other) {
      @insert(other, @next_score(scores), if @rng.chance(0.5) { :refuse } else { :replace })
    }
  }

  full_height = @root.height
  for key in @keys_in(departures) {
    @remove(key)
    other = @rng.below(@rows.size)
    if @rng.chance(0.25) and @rows[other] is none {
      @insert(other, @next_score(scores), :replace)
      @remove(other)
      @remove(other)
    }
  }

  expect @root == Root()
  full_height
}

test "the tree stays sound in whatever order keys come and go" {
  set_max_claim_steps(1_000_000_000)
  var pair = Pair(1500, 1)
  expect pair.fill_and_empty(each(Sequence.all), each(Sequence.all), each(Scores.all)) == 2
}

test "a tree of three levels stays sound" {
  set_time_limit(120s)
  set_max_claim_steps(1_000_000_000)
  var pair = Pair(24_000, 2)
  sequence = each(Sequence.all)
  expect pair.fill_and_empty(sequence, sequence, each(Scores.few, Scores.improving)) == 3
}

test "the tree stays sound through generated updates" (
  seed: u64,
  arrivals: Sequence,
  departures: Sequence,
  scores: Scores,
) {
  var pair = Pair(100 + Int(seed % 900), seed)
  expect pair.fill_and_empty(arrivals, departures, scores) <= 2
}

// A collection of keyed, scored entries. It finds the best score in any range of keys, or every
// entry there that beats a threshold, in logarithmic time plus the size of the output. It can also
// hand out a range's entries best first, in logarithmic time each.

pub module

import ./tree/branch { Frontier, Root }
import ./tree/leaf { OnDuplicate }
import ./tree/order as ordering { Order, comparisons, times_listed }

pub type Entry<K: Owned + Copy, S: Owned, P: Owned> = ordering.Entry<K, S, P>

// One end of a range of keys: `:unbounded`, `:inclusive(key)` or `:exclusive(key)`.
pub type Bound<K: Owned + Copy> = ordering.Bound<K>

// Where a page ended, as in `Place { score: last.score, key: last.key }`. It needn't be an entry's.
// It borrows both, so if they're not plain values, keep copies of them while the tree changes.
pub type Place<K: Owned + Copy, S: Owned> = ordering.Place<K, S>

// A range of keys, in the tree's own order. If it ends before it starts, it's empty.
pub data KeyRange<K: Owned + Copy> { low: Bound<K> = :unbounded, high: Bound<K> = :unbounded }

pub fn KeyRange.all() -> KeyRange<K> {
  claim result.low is :unbounded and result.high is :unbounded

  KeyRange {}
}

// The keys from `first` to `last`, including both.
pub fn KeyRange.closed(take first: K, take last: K) -> KeyRange<K> {
  KeyRange { low: :inclusive(first), high: :inclusive(last) }
}

// The keys from `first` up to `end`, which is left out.
pub fn KeyRange.half_open(take first: K, take end: K) -> KeyRange<K> {
  KeyRange { low: :inclusive(first), high: :exclusive(end) }
}

// K is the type of the keys, S of the scores, and P of the payloads. No two entries have the same
// key. Two keys count as the same if neither comes before the other.
pub type PriorityTree<K: Owned + Copy, S: Owned, P: Owned> {
  order: Order<K, S>,
  root: Root<K, S, P>,
  pub readonly size: Size,
}
  claim every method { identical(@order, old @order) }
  claim every pub method {
    if (old self).is_valid() { @is_valid() }
  }

pub data DuplicateKey {}

DuplicateKey is Shown {
  fn text(self) -> Text { "the tree already has an entry with this key" }
}

// A comparison that puts smaller values first. Unlike a plain `<`, it's also safe for floats: a
// value that doesn't equal itself, such as NaN, goes last. So do all pairs and records that have a
// NaN in them, and they all tie, so call this on each of their parts instead.
pub fn ascending<T: Ordered>(a: T, b: T) -> Bool { a == a and (a < b or b != b) }

// A comparison that puts larger values first. NaN goes last here too.
pub fn descending<T: Ordered>(a: T, b: T) -> Bool { a == a and (b < a or b != b) }

// Makes an empty tree. `key_order(a, b)` says whether key a comes before b, and `score_order(a, b)`
// whether score a is better than b. Each has to be a strict order that you could sort by, as `<` is
// and `<=` isn't. Different values may tie. Adding or moving an entry panics if it finds that a
// comparison puts a value ahead of itself, or each of two values ahead of the other.
pub fn PriorityTree.new(
  take key_order: fn(K, K) -> Bool,
  take score_order: fn(S, S) -> Bool,
) -> PriorityTree<K, S, P> {
  claim identical(result.order, Order { keys: old key_order, scores: old score_order })
  claim if result.order.is_lawful() { result.is_valid() }
  claim result.size == 0 and every entry: Entry<K, S, P> { not result.holds(entry) }

  PriorityTree { order: Order { keys: key_order, scores: score_order }, root: Root(), size: 0 }
}

pub fn PriorityTree.is_empty(self) -> Bool {
  claim if @is_valid() {
    result == not any entry: Entry<K, S, P> { @holds(entry) }
  } by {
    branch.size_counts_entries(@order, @root)
  }

  @size == 0
}

// Returns the entry that has this key, or none if there isn't one.
pub fn PriorityTree.get(self, key: K) -> read Entry<K, S, P>? {
  from self

  claim if result is some(found) { @holds(found) and @order.matches(found.key, key) } by {
    branch.copies_are_held(@order, @root)
  }

  claim if @is_valid() {
    every entry: Entry<K, S, P> {
      if @holds(entry) and @order.matches(entry.key, key) { identical(result, some(entry)) }
    }
  } by {
    branch.answer_is_unique(@order, @root, key, result)
  }

  claim if @is_valid() and succeeds { comparisons() <= 6 * @size_bits() }

  proof branch.tree_is_shallow(@order, @root, @size)
  @root.find(@order, key)
}

pub fn PriorityTree.has(self, key: K) -> Bool {
  claim if @is_valid() { result == @uses_key(key) }

  @get(key) is not none
}

// Returns the entry with the best score in the range, or none if the range has no entries. If
// several tie, it's the one whose key comes first.
pub fn PriorityTree.best(self, range: KeyRange<K>) -> read Entry<K, S, P>? {
  from self

  // The answer is an entry in the range, and it wins against every other one there.
  claim if @is_valid() and result is some(best) { @holds_in(range, best) }
  claim if @is_valid() {
    every entry: Entry<K, S, P> {
      if @holds_in(range, entry) {
        result is some(best) and (identical(best, entry) or @order.prefers(best, entry))
      }
    }
  }

  claim if @is_valid() and succeeds { comparisons() <= 20 * @size_bits() }

  proof branch.tree_is_shallow(@order, @root, @size)
  @root.best(@order, range.low, range.high)
}

// Returns every entry in the range whose score is better than the threshold. One that only ties
// with it is left out. The list borrows the entries, and is in no particular order.
pub fn PriorityTree.beating(self, range: KeyRange<K>, threshold: S) -> List<read Entry<K, S, P>> {
  from self

  // Each entry in the range that beats the threshold is listed once, and nothing else is.
  claim if @is_valid() {
    every entry: Entry<K, S, P> {
      is_wanted = @holds_in(range, entry) and @order.scores(entry.score, threshold)
      result.count(listed => identical(listed, entry)) == Int(is_wanted)
    }
  }

  @root.beating(@order, range.low, range.high, threshold)
}

// Lists the best `count` entries in the range, best first, or all of them if there are fewer. Of
// those whose scores tie, the first key comes first. The list borrows the entries.
//
// `threshold` keeps only the entries whose scores are better than it, and `after` only those that
// come strictly after that place. The entries before it cost about as much as `beating` would
// take to list them.
pub fn PriorityTree.best_few(
  self,
  range: KeyRange<K>,
  count: Int,
  threshold: read S? = none,
  after: Place<K, S>? = none,
) -> List<read Entry<K, S, P>> {
  from self

  // What's listed qualifies, and each entry wins against all that follow it, so none is repeated.
  claim result.size <= max(count, 0)
  claim if @is_valid() {
    every i in 0..result.size { @offers(range, threshold, after, result[i]) }
  }

  claim if @is_valid() {
    every j in 0..result.size {
      every i in 0..j { @order.prefers(result[i], result[j]) }
    }
  }

  // An entry that qualifies is only left out if the list is full of better ones.
  claim if @is_valid() {
    every entry: Entry<K, S, P> {
      if @offers(range, threshold, after, entry) and times_listed(result, entry) == 0 {
        result.size >= count and every i in 0..result.size { @order.prefers(result[i], entry) }
      }
    }
  }

  var frontier = @frontier(range, threshold, after), found = List<read Entry<K, S, P>>()
  while found.size < count and frontier.take_best(threshold) is some(next) {
    invariant found.size <= max(count, 0) and identical(frontier.order, @order)
    invariant if @is_valid() { frontier.is_sound() }
    invariant if @is_valid() {
      every i in 0..found.size { @offers(range, threshold, after, found[i]) }
    }

    invariant if @is_valid() {
      every j in 0..found.size {
        every i in 0..j { @order.prefers(found[i], found[j]) }
      }
    }

    invariant if @is_valid() {
      every entry: Entry<K, S, P> {
        if frontier.holds(entry) and @order.clears(entry.score, threshold) {
          @offers(range, threshold, after, entry)
            and every i in 0..found.size { @order.prefers(found[i], entry) }
        } else {
          if @offers(range, threshold, after, entry) { times_listed(found, entry) > 0 }
        }
      }
    }

    proof branch.copies_are_held(@order, @root)
    found.push(next)
  }

  found
}

// Starts a walk, which hands out what `best_few` would list, one entry at a time and with no limit.
// It borrows the tree and the threshold, so they can't change until its last use.
pub fn PriorityTree.walk(
  self,
  range: KeyRange<K>,
  threshold: read S? = none,
  after: Place<K, S>? = none,
) -> Walk<K, S, P> {
  from self, threshold

  claim result.has_order_of(self)
  claim if @is_valid() {
    result.is_valid() and every entry: Entry<K, S, P> {
      result.holds(entry) == @offers(range, threshold, after, entry)
    }
  }

  Walk { frontier: @frontier(range, threshold, after), threshold }
}

fn PriorityTree.frontier(
  self,
  range: KeyRange<K>,
  threshold: read S?,
  after: Place<K, S>?,
) -> Frontier<K, S, P> {
  from self
  claim identical(result.order, @order)
  claim if @is_valid() {
    result.is_sound() and every entry: Entry<K, S, P> {
      (result.holds(entry) and @order.clears(entry.score, threshold))
        == @offers(range, threshold, after, entry)
    }
  }

  // Nothing after such a place could beat the threshold, however many entries come before it.
  if after is some(place) and threshold is some(limit) and not @order.beats(place.score, limit) {
    return Frontier.empty(@order)
  }

  @root.frontier(@order, range.low, range.high, after)
}

// Loop over one with `for`, or call `next`. It may be dropped at any point.
pub type Walk<K: Owned + Copy, S: Owned, P: Owned> {
  frontier: Frontier<K, S, P>,
  threshold: read S?,
}

pub Walk<K, S, P> is Iterator {
  // Returns the best entry that the walk hasn't given yet, or none from then on if there isn't one.
  fn next(edit self) -> read Entry<K, S, P>? {
    claim identical(@frontier.order, old @frontier.order)
    claim if result is none { identical(self, old self) }

    // The walk loses the entry that it returns, which wins against all that are left.
    claim if (old self).is_valid() {
      @is_valid() and if result is some(best) { (old self).holds(best) }
    }

    claim if (old self).is_valid() {
      every entry: Entry<K, S, P> {
        @holds(entry) == ((old self).holds(entry) and not identical(result, some(entry)))
          and if @holds(entry) {
            result is some(best) and @frontier.order.prefers(best, entry)
          }
      }
    }

    @frontier.take_best(@threshold)
  }
}

// Adds an entry. If its key is taken, this fails and changes nothing.
pub fn PriorityTree.add(edit self, take key: K, take score: S, take payload: P) fails DuplicateKey {
  spec added = Entry { key: old key, score: old score, payload: old payload }

  claim if (old self).is_valid() { fails == (old self).uses_key(added.key) }
  claim if fails { identical(self, old self) } else { @size == old @size + 1 }
  claim if (old self).is_valid() and succeeds { @differs_by(old self, none, added) }

  if @insert(Entry { key, score, payload }, :refuse) is not none { fail DuplicateKey {} }
}

// Adds an entry in place of any that has the same key, and returns the one that it replaced.
pub fn PriorityTree.put(edit self, take key: K, take score: S, take payload: P) -> Entry<K, S, P>? {
  spec added = Entry { key: old key, score: old score, payload: old payload }

  claim if (old self).is_valid() {
    (old self).finds(added.key, result) and @differs_by(old self, result, added)
  } by {
    branch.answer_is_unique(@order, old @root, added.key, result)
  }

  @insert(Entry { key, score, payload }, :replace)
}

// Removes the entry that has this key and returns it, or returns none if there isn't one.
pub fn PriorityTree.remove(edit self, key: K) -> Entry<K, S, P>? {
  claim if (old self).is_valid() {
    (old self).finds(key, result) and @differs_by(old self, result, none)
  } by {
    branch.answer_is_unique(@order, old @root, key, result)
  }

  claim if (old self).is_valid() { not @uses_key(key) }

  removed = try @root.remove(@order, key)
  @size -= 1
  removed
}

// Moves the entry that has this key to a new key, with its score and payload. Returns false if
// there's no such entry, and otherwise fails if another entry has the new key. Either way, nothing
// changes. If the two keys count as the same, the entry is moved, and so carries the new one.
pub fn PriorityTree.move(edit self, key: K, take new_key: K) -> Bool fails DuplicateKey {
  spec is_taken = (old self).uses_key(old new_key) and not (old @order).matches(key, old new_key)

  claim if (old self).is_valid() {
    if not (old self).uses_key(key) {
      succeeds and not result and identical(self, old self)
    } else if is_taken {
      fails and identical(self, old self)
    } else {
      succeeds and result
    }
  }

  // The entry keeps its score and its payload, and no other entry is touched.
  claim if (old self).is_valid() and succeeds {
    every entry: Entry<K, S, P> {
      if (old self).holds(entry) and @order.matches(entry.key, key) {
        @differs_by(old self, entry, Entry { ..entry, key: old new_key })
      }
    }
  }

  @order.panic_if_key_precedes_itself(new_key)
  match @root.move(@order, key, new_key) {
    :moved => true
    :no_entry => false
    :key_taken => fail DuplicateKey {}
  }
}

// Adds an entry. If its key is taken, this returns the entry that was refused or replaced.
fn PriorityTree.insert(
  edit self,
  take entry: Entry<K, S, P>,
  on_duplicate: OnDuplicate,
) -> Entry<K, S, P>? {
  @order.panic_if_key_precedes_itself(entry.key)
  @order.panic_if_score_beats_itself(entry.score)
  left_out = @root.insert(@order, entry, on_duplicate)
  if left_out is none { @size += 1 }
  left_out
}

// The claims above are written in terms of these definitions, which are never compiled.

pub spec fn PriorityTree.holds(self, entry: Entry<K, S, P>) -> Bool { @root.holds(@order, entry) }

pub spec fn PriorityTree.holds_in(self, range: KeyRange<K>, entry: Entry<K, S, P>) -> Bool {
  @holds(entry) and @order.admits(entry.key, range.low, range.high)
}

// The entry qualifies for a list or a walk that has these arguments.
pub spec fn PriorityTree.offers(
  self,
  range: KeyRange<K>,
  threshold: read S?,
  after: Place<K, S>?,
  entry: Entry<K, S, P>,
) -> Bool {
  @holds_in(range, entry) and @order.clears(entry.score, threshold) and @order.follows(entry, after)
}

pub spec fn PriorityTree.uses_key(self, key: K) -> Bool {
  any entry: Entry<K, S, P> { @holds(entry) and @order.matches(entry.key, key) }
}

// `found` is the one entry that has this key, or none if there isn't one. It's what `get` returns.
pub spec fn PriorityTree.finds(self, key: K, found: Entry<K, S, P>?) -> Bool {
  every entry: Entry<K, S, P> {
    identical(found, some(entry)) == (@holds(entry) and @order.matches(entry.key, key))
  }
}

// The first entry has the better score, or ties and has the first key.
pub spec fn PriorityTree.prefers(self, a: Entry<K, S, P>, b: Entry<K, S, P>) -> Bool {
  @order.prefers(a, b)
}

pub spec fn PriorityTree.has_same_order(self, other: PriorityTree<K, S, P>) -> Bool {
  identical(@order, other.order)
}

// Both have the same comparisons and the same entries, whatever their shapes.
pub spec fn PriorityTree.has_same_contents(self, other: PriorityTree<K, S, P>) -> Bool {
  @has_same_order(other) and every entry: Entry<K, S, P> { @holds(entry) == other.holds(entry) }
}

// Compared with an earlier tree, this one has lost `removed` and gained `added`, and that's all.
pub spec fn PriorityTree.differs_by(
  self,
  earlier: PriorityTree<K, S, P>,
  removed: Entry<K, S, P>?,
  added: Entry<K, S, P>?,
) -> Bool {
  @size == earlier.size - Int(removed is not none) + Int(added is not none)
    and every entry: Entry<K, S, P> {
      is_kept = earlier.holds(entry) and not identical(removed, some(entry))
      @holds(entry) == (is_kept or identical(added, some(entry)))
    }
}

// The number of binary digits in the tree's size, or 1 if it's empty.
pub spec fn PriorityTree.size_bits(self) -> Int { max(u64(@size).bit_width(), 1) }

// The comparisons are strict weak orders, and the tree is sound and balanced.
pub spec fn PriorityTree.is_valid(self) -> Bool {
  @order.is_lawful() and @root.is_sound(@order) and @root.size(@order) == @size
}

// The walk has yet to hand out this entry.
pub spec fn Walk.holds(self, entry: Entry<K, S, P>) -> Bool {
  @frontier.holds(entry) and @frontier.order.clears(entry.score, @threshold)
}

pub spec fn Walk.has_order_of(self, tree: PriorityTree<K, S, P>) -> Bool {
  identical(@frontier.order, tree.order)
}

pub spec fn Walk.is_valid(self) -> Bool { @frontier.is_sound() }

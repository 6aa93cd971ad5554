// The bottom of the tree, where most entries are. A leaf keeps them side by side in order of key.
part proofs/leaf

import ./bisection { bisect, halvings }
import ./order { Bound, Entry, Order, Place, Span, comparisons, per_bound, times_listed }
import ./probe { Probe }
import ./proofs/ranked { is_ranked }
import ./ranking as rankings { Ranking, Ranks, capacity }
import ./spare {
  absorb_snugly, insert_snugly, pop_from_first_leaf, push_snugly, remove_snugly,
  reserve_for_last_leaf, split_snugly,
}

pub type Leaf<K: Owned + Copy, S: Owned, P: Owned> {
  pub readonly entries: List<Entry<K, S, P>> = [],
  pub readonly ranking: Ranking = Ranking(),
  pub readonly span: ProofOnly<Span<K>> = proof_only(Span {}),
}

// What an insertion does if the key is taken.
pub type OnDuplicate = refuse | replace

pub fn Leaf.new() -> Leaf<K, S, P> { Leaf {} }

// Makes an empty leaf, for the keys from `_first` on. They have to come after all that are here.
pub fn Leaf.start_next(edit self, _first: K, full_size: Int) -> Leaf<K, S, P> {
  claim result.entries.size == 0
  claim identical(result.span.low, some(_first))
  claim every order: Order<K, S> {
    if (old self).is_sound(order)
        and (old self).ends_before(order, _first)
        and order.spans(old @span, _first)
        and @entries.size > 0 {
      (old self).is_union_of(order, self, result)
    }
  } by {
    entries_are_held(order, old self)
  }

  var next = Leaf<K, S, P> { span: proof_only(Span { low: _first, high: @span.high }) }
  reserve_for_last_leaf(edit next.entries, full_size)
  @span = proof_only(Span { low: @span.low, high: _first })
  next
}

// Starts to load every entry into the cache. A binary search would wait for them one at a time.
pub fn Leaf.prefetch(self) {
  for index in 0..@entries.size { @entries.prefetch(index) }
}

// The index where this key is, or would go.
fn Leaf.position(self, order: Order<K, S>, key: K) -> Int {
  claim comparisons() <= halvings(@entries.size)
  claim 0 <= result <= @entries.size
  claim if result < @entries.size { not order.keys(@entries[result].key, key) }
  claim if @is_sound(order) {
    every i in 0..@entries.size { (i < result) == order.keys(@entries[i].key, key) }
  }

  bisect(@entries.size, index => order.is_before(@entries[index].key, key))
}

// The index of the first entry that comes after this key.
fn Leaf.position_after(self, order: Order<K, S>, key: K) -> Int {
  claim comparisons() <= halvings(@entries.size)
  claim 0 <= result <= @entries.size
  claim if @is_sound(order) {
    every i in 0..@entries.size { (i >= result) == order.keys(key, @entries[i].key) }
  }

  bisect(@entries.size, index => not order.is_before(key, @entries[index].key))
}

// Whether the key is at its position.
fn Leaf.has_at(self, order: Order<K, S>, position: Int, key: K) -> Bool {
  position < @entries.size and not order.is_before(key, @entries[position].key)
}

pub fn Leaf.find(self, order: Order<K, S>, key: K) -> read Entry<K, S, P>? {
  from self
  claim comparisons() <= halvings(@entries.size) + 1
  claim if result is some(found) { @holds(order, found) and order.matches(found.key, key) }
  claim if @is_sound(order) and result is none { @lacks(order, key) }

  index = @position(order, key)
  if @has_at(order, index, key) { @entries[index] } else { none }
}

// The ranks of the entries in a range of keys.
pub fn Leaf.ranks_in(self, order: Order<K, S>, low: Bound<K>, high: Bound<K>) -> Ranks {
  claim comparisons() <= per_bound(low, high, halvings(@entries.size))
  claim if @is_sound(order) {
    every rank in 0..capacity {
      result.has(rank)
        == (rank < @entries.size and order.admits(@entries[@ranking.item(rank)].key, low, high))
    }
  }

  first = match low {
    :unbounded => 0
    :inclusive(limit) => @position(order, limit)
    :exclusive(limit) => @position_after(order, limit)
  }

  end = match high {
    :unbounded => @entries.size
    :inclusive(limit) => @position_after(order, limit)
    :exclusive(limit) => @position(order, limit)
  }

  @ranking.ranks_in(first, end)
}

// Those of these ranks whose entries come after a place.
pub inline fn Leaf.ranks_after(
  self,
  order: Order<K, S>,
  ranks: Ranks,
  place: Place<K, S>,
) -> Ranks {
  spec is_ready = @is_sound(order) and ranks.is_within(@entries.size)

  claim if is_ready {
    result.is_within(@entries.size) and every entry: Entry<K, S, P> {
      @holds_among(order, result, entry)
        == (@holds_among(order, ranks, entry) and order.follows(entry, place))
    }
  }

  var later = ranks, untried = ranks
  proof if is_ready { entries_have_ranks(order, self) }
  while untried.take_best() is some(rank) {
    invariant identical(later, untried)
    invariant if is_ready {
      every r in 0..capacity {
        if later.has(r) {
          ranks.has(r)
        } else {
          not (ranks.has(r) and order.follows(@entries[@ranking.item(r)], place))
        }
      }
    }

    proof if is_ready { rest_are_no_better(order, self, rank) }
    if order.is_past(@ranked(rank), place) { break }
    later = untried
  }

  later
}

// The best entry in a range of keys.
pub inline fn Leaf.best(
  self,
  order: Order<K, S>,
  low: Bound<K>,
  high: Bound<K>,
) -> read Entry<K, S, P>? {
  from self
  claim comparisons() <= per_bound(low, high, halvings(@entries.size))
  claim if @is_sound(order) and result is some(best) {
    @holds(order, best) and order.admits(best.key, low, high)
  }

  claim if @is_sound(order) {
    every entry: Entry<K, S, P> {
      if @holds(order, entry) and order.admits(entry.key, low, high) {
        order.is_no_worse(result, entry)
      }
    }
  }

  proof entries_are_held(order, self)
  var ranks = @ranks_in(order, low, high)
  @ranked(try ranks.take_best())
}

// Adds to `found` the entries in a range of keys that beat the threshold.
pub inline fn Leaf.list_beating(
  self,
  order: Order<K, S>,
  low: Bound<K>,
  high: Bound<K>,
  threshold: S,
  edit found: List<read Entry<K, S, P>>,
) {
  from self
  claim if @is_sound(order) {
    every entry: Entry<K, S, P> {
      is_wanted = @holds(order, entry)
        and order.admits(entry.key, low, high)
        and order.scores(entry.score, threshold)
      times_listed(found, entry) == times_listed(old found, entry) + Int(is_wanted)
    }
  }

  var ranks = @ranks_in(order, low, high)
  spec var done = 0
  proof if @is_sound(order) { entries_have_ranks(order, self) }
  while ranks.take_best() is some(rank) {
    invariant if @is_sound(order) {
      every r in 0..capacity {
        ranks.has(r)
          == (done <= r < @entries.size and order.admits(@entries[@ranking.item(r)].key, low, high))
      }
    }

    invariant if @is_sound(order) {
      every entry: Entry<K, S, P> {
        is_wanted = @holds(order, entry)
          and order.admits(entry.key, low, high)
          and order.scores(entry.score, threshold)
        times_listed(found, entry)
          == times_listed(old found, entry) + Int(is_wanted and @rank_of(entry) < done)
      }
    }

    next = @ranked(rank)
    proof if @is_sound(order) { rest_are_no_better(order, self, rank) }
    if not order.beats(next.score, threshold) { return }
    found.push(next)
    spec done = rank + 1
  }
}

pub fn Leaf.ranked(self, rank: Int) -> edit Entry<K, S, P> { @entries[@ranking.at(rank)] }

// Adds an entry. If its key is taken, this returns the entry that was refused or replaced.
pub fn Leaf.insert(
  edit self,
  order: Order<K, S>,
  take entry: Entry<K, S, P>,
  on_duplicate: OnDuplicate,
) -> Entry<K, S, P>? {
  spec is_ready = (old self).has_room_for(order, (old entry).key)

  claim if on_duplicate is :refuse and result is not none { identical(self, old self) }
  claim if is_ready and result is none { (old self).lacks(order, (old entry).key) }
  claim if is_ready and result is not none { not (old self).lacks(order, (old entry).key) }
  claim if is_ready and on_duplicate is :replace and result is some(replaced) {
    (old self).holds(order, replaced) and order.matches(replaced.key, (old entry).key)
  }

  claim if is_ready and (result is none or on_duplicate is :replace) {
    @differs_by(order, old self, result, old entry)
  }

  index = @position(order, entry.key)
  if not @has_at(order, index, entry.key) {
    rank = @rank_for(order, entry.score, index, index)
    @ranking.insert(index, rank)
    insert_snugly(edit @entries, index, entry)
    proof if is_ready {
      insertion_is_sound(order, old self, self, old entry, index, rank)
    }

    return none
  }

  if on_duplicate is :refuse { return entry }
  @ranking.remove(index)
  spec between = Leaf { entries: @entries.without(index), ranking: @ranking, span: @span }
  proof if is_ready { removal_is_sound(order, old self, between, index) }
  rank = @rank_for(order, entry.score, index, index + 1)
  @ranking.insert(index, rank)
  replaced = replace(edit @entries[index], entry)
  proof if is_ready {
    counted_rank_fits(order, between, old entry, index, rank)
    insertion_is_sound(order, between, self, old entry, index, rank)
  }

  replaced
}

// Adds an entry whose key comes after all that are here. The leaf is full at `full_size` entries.
pub fn Leaf.push(edit self, order: Order<K, S>, take entry: Entry<K, S, P>, full_size: Int) {
  spec is_ready = (old self).has_room_for(order, (old entry).key)
    and (old self).ends_before(order, (old entry).key)

  claim if is_ready { @differs_by(order, old self, none, old entry) }

  index = @entries.size
  rank = @rank_for(order, entry.score, index, index)
  @ranking.insert(index, rank)
  push_snugly(edit @entries, entry, full_size)
  proof if is_ready {
    entries_are_held(order, old self)
    counted_rank_fits(order, old self, old entry, index, rank)
    insertion_is_sound(order, old self, self, old entry, index, rank)
  }
}

// Counts the entries that outrank a score. Those before `tie_end` win a tie with it, those from
// `rest` on lose one, and any between are left out. This is quicker than a binary search of the
// ranking, since no comparison waits for another.
fn Leaf.rank_for(self, order: Order<K, S>, score: S, tie_end: Int, rest: Int) -> Int {
  claim 0 <= tie_end <= @entries.size
    and 0 <= rest <= @entries.size
    and result == rank_among(order, score, @entries[..tie_end], @entries[rest..])

  var rank = tie_end
  for entry in @entries[..tie_end] { rank -= Int(order.beats(score, entry.score)) }
  for entry in @entries[rest..] { rank += Int(order.beats(entry.score, score)) }
  rank
}

// Adds an entry whose key is free, and which outranks all that are here.
pub fn Leaf.demote(edit self, order: Order<K, S>, take entry: Entry<K, S, P>) {
  spec is_ready =
    (old self).has_room_for(order, (old entry).key) and (old self).is_under(order, old entry)

  claim if is_ready { @differs_by(order, old self, none, old entry) }

  index = @position(order, entry.key)
  @ranking.insert(index, 0)
  insert_snugly(edit @entries, index, entry)
  proof if is_ready {
    entries_are_held(order, old self)
    insertion_is_sound(order, old self, self, old entry, index, 0)
  }
}

// Removes the best entry.
pub fn Leaf.pop(edit self) -> Entry<K, S, P>? {
  claim every order: Order<K, S> {
    if (old self).is_sound(order) {
      @differs_by(order, old self, result, none) and @is_under(order, result)
    }
  } by {
    entries_are_held(order, self)
  }

  if @entries.is_empty() { none } else { @remove_at(@ranking.at(0)) }
}

pub fn Leaf.remove(edit self, order: Order<K, S>, key: K) -> Entry<K, S, P>? {
  claim if (old self).is_sound(order) { @differs_by(order, old self, result, none) }
  claim if (old self).is_sound(order) and result is none { @lacks(order, key) }
  claim if result is some(removed) {
    order.matches(removed.key, key)
  } else {
    identical(self, old self)
  }

  index = @position(order, key)
  if @has_at(order, index, key) { @remove_at(index) } else { none }
}

fn Leaf.remove_at(edit self, index: Int) -> Entry<K, S, P> {
  claim 0 <= index < old @entries.size
    and identical(result, (old @entries)[index])
    and identical(@entries, (old @entries).without(index))
  claim every order: Order<K, S> {
    if (old self).is_sound(order) { @differs_by(order, old self, result, none) }
  } by {
    removal_is_sound(order, old self, self, index)
  }

  @ranking.remove(index)
  remove_snugly(edit @entries, index)
}

// Removes the entry with the first key, from the tree's first leaf.
pub fn Leaf.remove_first(edit self) -> Entry<K, S, P> {
  claim old @entries.size > 0
    and identical(result, (old @entries)[0])
    and identical(@entries, (old @entries).without(0))
  claim every order: Order<K, S> {
    if (old self).is_sound(order) { @differs_by(order, old self, result, none) }
  } by {
    removal_is_sound(order, old self, self, 0)
  }

  @ranking.remove(0)
  pop_from_first_leaf(edit @entries)
}

// Hands the entries from this index on to a new leaf.
pub fn Leaf.split_off(edit self, at: Int) -> Leaf<K, S, P> {
  claim @entries.size == at and result.entries.size == old @entries.size - at
  claim if result.entries.size > 0 { identical(result.span.low, some(result.entries[0].key)) }
  claim every order: Order<K, S> {
    if (old self).is_sound(order) and 0 < at < old @entries.size {
      (old self).is_union_of(order, self, result)
    }
  } by {
    split_is_sound(order, old self, self, result, at)
  }

  spec split = @entries.get(at)?.key
  ranking = @ranking.slice(at, @entries.size)
  @ranking = @ranking.slice(0, at)
  @span = proof_only(Span { low: @span.low, high: split })
  Leaf {
    entries: split_snugly(edit @entries, at),
    ranking,
    span: proof_only(Span { low: split, high: (old @span).high }),
  }
}

// Takes over the entries of the next leaf in order of key.
pub fn Leaf.absorb(edit self, order: Order<K, S>, take next: Leaf<K, S, P>) {
  spec is_ready = (old self).is_beside(order, old next)
    and old @entries.size + (old next).entries.size <= capacity

  claim @entries.size == old @entries.size + (old next).entries.size
  claim if is_ready { @is_union_of(order, old self, old next) }

  if @entries.is_empty() {
    self = next
  } else {
    @ranking = @ranking.joined(@entries.size, next.ranking, next.entries.size, (later, earlier) => {
      order.beats(next.entries[later].score, @entries[earlier].score)
    })

    absorb_snugly(edit @entries, take next.entries)
    proof if is_ready {
      ranked.join_is_ranked(
        order,
        old @ranking,
        (old self).items(),
        (old next).ranking,
        (old next).items(),
        @ranking,
        @items(),
      )
    }
  }

  @span = proof_only(Span { low: (old @span).low, high: (old next).span.high })
}

// The rest is only for claims.

pub spec fn Leaf.is_sound(self, order: Order<K, S>) -> Bool {
  opaque

  claim if result {
    order.is_lawful() and order.is_proper(@span) and @entries.size <= capacity
  }

  order.is_lawful()
    and order.is_proper(@span)
    and is_ranked(order, @ranking, @items())
    and (every i in 0..@entries.size { order.spans(@span, @entries[i].key) })
    and every j in 0..@entries.size {
      every i in 0..j { order.keys(@entries[i].key, @entries[j].key) }
    }
}

pub spec fn Leaf.items(self) -> [Entry<K, S, P>?] { @entries.map(entry => some(entry)) }

pub spec fn Leaf.count(self, order: Order<K, S>, probe: Probe<K, S, P>) -> Int {
  opaque

  claim result >= 0

  @entries.count(entry => probe.finds(order, entry)) + Int(probe.finds_leaf(@span))
}

pub spec fn Leaf.holds(self, order: Order<K, S>, entry: Entry<K, S, P>) -> Bool {
  @count(order, :entry(entry)) > 0
}

pub spec fn Leaf.lacks(self, order: Order<K, S>, key: K) -> Bool {
  every entry: Entry<K, S, P> {
    if @holds(order, entry) { not order.matches(entry.key, key) }
  }
}

pub spec fn Leaf.ends_before(self, order: Order<K, S>, key: K) -> Bool {
  every entry: Entry<K, S, P> {
    if @holds(order, entry) { order.keys(entry.key, key) }
  }
}

// The top outranks every entry here, and has a key of its own.
pub spec fn Leaf.is_under(self, order: Order<K, S>, top: Entry<K, S, P>?) -> Bool {
  every entry: Entry<K, S, P> {
    if @holds(order, entry) { order.tops(top, entry) }
  }
}

pub spec fn Leaf.has_room_for(self, order: Order<K, S>, key: K) -> Bool {
  @is_sound(order) and order.spans(@span, key) and @entries.size < capacity
}

// It's sound, and compared with an earlier leaf it has lost `removed` and gained `added`.
pub spec fn Leaf.differs_by(
  self,
  order: Order<K, S>,
  earlier: Leaf<K, S, P>,
  removed: Entry<K, S, P>?,
  added: Entry<K, S, P>?,
) -> Bool {
  @is_sound(order) and identical(@span, earlier.span) and every probe: Probe<K, S, P> {
    @count(order, probe)
      == earlier.count(order, probe) - probe.hits(order, removed) + probe.hits(order, added)
  }
}

pub spec fn Leaf.is_beside(self, order: Order<K, S>, next: Leaf<K, S, P>) -> Bool {
  @is_sound(order)
    and next.is_sound(order)
    and @span.high is not none
    and identical(@span.high, next.span.low)
}

pub spec fn Leaf.is_union_of(
  self,
  order: Order<K, S>,
  left: Leaf<K, S, P>,
  right: Leaf<K, S, P>,
) -> Bool {
  @is_sound(order)
    and left.is_beside(order, right)
    and identical(@span, Span { low: left.span.low, high: right.span.high })
    and every probe: Probe<K, S, P> {
      @count(order, probe) + probe.gain_from_cut(left.span, right.span)
        == left.count(order, probe) + right.count(order, probe)
    }
}

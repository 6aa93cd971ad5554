// The bottom of the tree, where most entries are. A leaf keeps them side by side in order of key.
import ./order { Bound, Entry, Order }
import ./ranking { Ranking, Ranks, capacity }
import ./room { append_snugly, insert_snugly, split_snugly }

pub type Leaf<K: Owned + Copy, S: Owned, P: Owned> {
  pub readonly entries: List<Entry<K, S, P>> = [],
  pub readonly ranking: Ranking = Ranking(),
}

// What an insertion does if the key is taken.
pub type OnDuplicate = refuse | replace

pub fn Leaf.new() -> Leaf<K, S, P> { Leaf {} }

pub fn Leaf.with_room_for(size: Int) -> Leaf<K, S, P> {
  var leaf = Leaf<K, S, P> {}
  leaf.entries.reserve_exact(size)
  leaf
}

// Starts to load every entry into the cache. A binary search would wait for them one at a time.
pub fn Leaf.prefetch(self) {
  for index in 0..@entries.size { @entries.prefetch(index) }
}

// The index where this key is, or would go.
fn Leaf.position(self, order: Order<K, S>, key: K) -> Int {
  @entries.partition_point(entry => order.is_before(entry.key, key))
}

// Whether the key is at its position.
fn Leaf.has_at(self, order: Order<K, S>, position: Int, key: K) -> Bool {
  position < @entries.size and not order.is_before(key, @entries[position].key)
}

pub fn Leaf.find(self, order: Order<K, S>, key: K) -> read Entry<K, S, P>? {
  from self

  index = @position(order, key)
  if @has_at(order, index, key) { @entries[index] } else { none }
}

// The ranks of the entries in a range of keys.
pub fn Leaf.ranks_in(self, order: Order<K, S>, low: Bound<K>, high: Bound<K>) -> Ranks {
  first = match low {
    :unbounded => 0
    :inclusive(limit) => @position(order, limit)
    :exclusive(limit) => @entries.partition_point(entry => not order.is_before(limit, entry.key))
  }

  end = match high {
    :unbounded => @entries.size
    :inclusive(limit) => @entries.partition_point(entry => not order.is_before(limit, entry.key))
    :exclusive(limit) => @position(order, limit)
  }

  @ranking.ranks_in(first, end)
}

pub fn Leaf.ranked(self, rank: Int) -> edit Entry<K, S, P> { @entries[@ranking.at(rank)] }

// Adds an entry. If its key is taken, this returns the entry that was refused or replaced.
pub fn Leaf.insert(
  edit self,
  order: Order<K, S>,
  take entry: Entry<K, S, P>,
  on_duplicate: OnDuplicate,
) -> Entry<K, S, P>? {
  index = @position(order, entry.key)
  if not @has_at(order, index, entry.key) {
    @ranking.insert(index, @rank_for(order, entry.score, index, index))
    insert_snugly(edit @entries, index, entry)
    return none
  }

  if on_duplicate is :refuse { return entry }
  @ranking.remove(index)
  @ranking.insert(index, @rank_for(order, entry.score, index, index + 1))
  replace(edit @entries[index], entry)
}

// Adds an entry whose key comes after all that are here.
pub fn Leaf.push(edit self, order: Order<K, S>, take entry: Entry<K, S, P>) {
  index = @entries.size
  @ranking.insert(index, @rank_for(order, entry.score, index, index))
  @entries.push(entry)
}

// Counts the entries that outrank a score. Those before `tie_end` win a tie with it, those from
// `rest` on lose one, and any between are left out. This is quicker than a binary search of the
// ranking, since no comparison waits for another.
fn Leaf.rank_for(self, order: Order<K, S>, score: S, tie_end: Int, rest: Int) -> Int {
  var rank = tie_end
  for entry in @entries[..tie_end] { rank -= Int(order.beats(score, entry.score)) }
  for entry in @entries[rest..] { rank += Int(order.beats(entry.score, score)) }
  rank
}

// Adds an entry whose key is free, and which outranks all that are here.
pub fn Leaf.demote(edit self, order: Order<K, S>, take entry: Entry<K, S, P>) {
  index = @position(order, entry.key)
  @ranking.insert(index, 0)
  insert_snugly(edit @entries, index, entry)
}

// Removes the best entry.
pub fn Leaf.pop(edit self) -> Entry<K, S, P>? {
  if @entries.is_empty() { none } else { @remove_at(@ranking.at(0)) }
}

pub fn Leaf.remove(edit self, order: Order<K, S>, key: K) -> Entry<K, S, P>? {
  index = @position(order, key)
  if @has_at(order, index, key) { @remove_at(index) } else { none }
}

pub fn Leaf.remove_at(edit self, index: Int) -> Entry<K, S, P> {
  @ranking.remove(index)
  @entries.remove(index)
}

// Moves the entries from this index on to a new leaf.
pub fn Leaf.split_off(edit self, at: Int) -> Leaf<K, S, P> {
  ranking = @ranking.slice(at, @entries.size)
  @ranking = @ranking.slice(0, at)
  Leaf { entries: split_snugly(edit @entries, at), ranking }
}

// Takes over the entries of the next leaf in order of key.
pub fn Leaf.append(edit self, order: Order<K, S>, take next: Leaf<K, S, P>) {
  if @entries.is_empty() {
    self = next
    return
  }

  @ranking = @ranking.joined(@entries.size, next.ranking, next.entries.size, (later, earlier) => {
    order.beats(next.entries[later].score, @entries[earlier].score)
  })

  append_snugly(edit @entries, take next.entries)
}

pub spec fn Leaf.is_sound(self, order: Order<K, S>) -> Bool {
  @entries.size <= capacity
    and (every i in 1..@entries.size { order.keys(@entries[i - 1].key, @entries[i].key) })
    and @ranking.sorts(@entries.size, (a, b) => order.prefers(@entries[a], @entries[b]))
}

// The order by score of a node's items, which themselves stay in order of key.
//
// A ranking is one vector of bytes. It takes a few instructions and no comparisons to update it, or
// to pick out the best items in any range of indexes.
part proofs/ranking

import masks

// The most items that a ranking can hold.
pub const capacity = 32

// `indexes[rank]` is the index of the item with that rank, and rank 0 is the best. A ranking
// doesn't know how many items there are. Each unused rank holds its own number, as if a worse item
// were there.
pub type Ranking { indexes: [u8; capacity] = unused }

const unused = own_numbers()

fn own_numbers() -> [u8; capacity] {
  var indexes = [u8(0); capacity]
  for rank in 0..capacity { indexes[rank] = u8(rank) }
  indexes
}

// A set of ranks, which are taken out best first.
pub type Ranks { bits: u32 }

pub fn Ranking.new() -> Ranking {
  claim every rank in 0..capacity { result.item(rank) == rank }
  claim result.is_for(0) and result.is_for(1)

  Ranking {}
}

pub fn Ranking.at(self, rank: Int) -> Int { @indexes[rank] }

pub inline fn Ranking.rank_of(self, index: Int) -> Int {
  claim result == @rank(index)

  wanted = u8(index)
  masks.bitmask_x32(rank => @indexes[rank] == wanted).trailing_zeros()
}

// Counts the ranks whose item `leads`, which have to come before the rest. The caller knows that
// there are from `least` to `most`. It's often just `least`, so that's tried first.
pub inline fn Ranking.count_leading(self, least: Int, most: Int, leads: fn(Int) -> Bool) -> Int {
  claim if least <= most { least <= result <= most }
  claim if least < result <= most { leads(@item(result - 1)) }
  claim if least <= result < most { not leads(@item(result)) }

  if least == most or not leads(@indexes[least]) { return least }

  // This is a binary search with no branch to mispredict, which partition_point would have here.
  var count = least + 1, choices = most - least
  spec var limit = most
  for _step in 0..u64(u8(choices - 1)).bit_width() {
    invariant choices - 1 == Int(u8(most - least - 1)) >> _step
    invariant if least < most {
      least < count and 1 <= choices and count + choices - 1 <= most
    }

    invariant if least < most { leads(@item(count - 1)) }
    invariant if least < most { max(count, count + choices - 2) <= limit < count + choices }
    invariant if least < limit < most { not leads(@item(limit)) }

    prove choices > 1
    half = choices >> 1
    is_leading = leads(@indexes[count + half - 1])
    spec limit = if is_leading { limit } else { count + half - 1 }
    count += half & -Int(is_leading)
    choices -= half
  }

  prove choices == 1
  count
}

// The ranks of the items from `first` up to `end`, which is left out.
pub fn Ranking.ranks_in(self, first: Int, end: Int) -> Ranks {
  claim every rank in 0..capacity { result.has(rank) == (first <= @item(rank) < end) }

  (low, high) = (u8(first), u8(end))
  Ranks { bits: masks.bitmask_x32(rank => (low <= @indexes[rank]) & (@indexes[rank] < high)) }
}

// Starts to load into the cache the best few of the items from `first` up to `end`.
pub inline fn Ranking.prefetch<T>(self, items: [T], first: Int, end: Int, count: Int) {
  var bits = @ranks_in(first, end).bits
  if bits == 0 { return }

  // If there are too few, the last is asked for again, which costs less than a mispredicted exit.
  for _ in 0..count {
    items.prefetch(@at(bits.trailing_zeros()))
    rest = bits & (bits - 1)
    bits = if rest == 0 { bits } else { rest }
  }
}

pub fn Ranks.count_below(self, rank: Int) -> Int {
  (u64(@bits) & ((u64(1) << rank) - 1)).count_ones()
}

pub fn Ranks.take_best(edit self) -> Int? {
  claim if result is some(best) { 0 <= best < capacity and (old self).has(best) }
  claim every rank in 0..capacity {
    if (old self).has(rank) { result is some(best) and best <= rank }
  }

  claim every rank in 0..capacity { @has(rank) == ((old self).has(rank) and result != rank) }

  if @bits == 0 { return none }
  best = @bits.trailing_zeros()
  @bits &= @bits - 1
  best
}

// Follows the insertion of an item into the node's list. The last index is unused, and drops out.
pub simd fn Ranking.insert(edit self, index: Int, rank: Int) {
  claim every k in 0..capacity { @item(k) == (old self).item_after_insert(index, rank, k) }

  (new_index, new_rank) = (u8(index), u8(rank))
  var kept = [u8(0); capacity], shifted = [u8(0); capacity]
  for k in 0..capacity {
    item = @indexes[k]
    kept[k] = if new_index <= item < capacity - 1 { item + 1 } else { item }
  }

  for k in 0..capacity {
    shifted[k] = if k == 0 { 0 } else { kept[k - 1] }
  }

  for k in 0..capacity {
    @indexes[k] = if u8(k) < new_rank {
      kept[k]
    } else if u8(k) == new_rank {
      new_index
    } else {
      shifted[k]
    }
  }
}

// Follows the removal of an item from the node's list.
pub simd fn Ranking.remove(edit self, index: Int) {
  claim every k in 0..capacity { @item(k) == (old self).item_after_remove(index, k) }

  (old_index, old_rank) = (u8(index), u8(@rank_of(index)))
  var kept = [u8(0); capacity], shifted = [u8(0); capacity]
  for k in 0..capacity {
    item = @indexes[k]
    kept[k] = if item > old_index { item - 1 } else { item }
  }

  for k in 0..capacity {
    shifted[k] = if k == capacity - 1 { capacity - 1 } else { kept[k + 1] }
  }

  for k in 0..capacity {
    @indexes[k] = if u8(k) < old_rank { kept[k] } else { shifted[k] }
  }
}

// The ranking of just the items from `first` up to `end`, which are numbered again from 0.
pub fn Ranking.slice(self, first: Int, end: Int) -> Ranking {
  spec is_ready = @is_for(capacity) and 0 <= first <= end <= capacity

  claim if is_ready { result.is_slice_of(self, first, end) }

  var part = Ranking(), ranks = @ranks_in(first, end), size = 0
  spec var done = 0
  proof if is_ready { leaders_are_counted(self, first, end) }
  while ranks.take_best() is some(rank) {
    invariant every r in 0..capacity { ranks.has(r) == (r >= done and first <= @item(r) < end) }
    invariant size == @leaders(first, end, done)

    // An item's new rank is the number of the slice's items that ranked ahead of it.
    invariant if is_ready {
      every r in 0..size {
        part.item(r) < end - first and @leaders(first, end, @rank(part.item(r) + first)) == r
      }
    }

    proof leaders_skip(self, first, end, done, rank)
    part.indexes[size] = u8(@at(rank) - first)
    size += 1
    spec done = rank + 1
  }

  proof if is_ready {
    leaders_skip(self, first, end, done, capacity)
    slice_is_complete(self, part, first, end)
  }

  part
}

// The ranking of one list followed by another. `overtakes(b, a)` says whether the second list's
// item b is better than the first one's item a.
pub fn Ranking.joined(
  self,
  size: Int,
  next: Ranking,
  next_size: Int,
  overtakes: fn(Int, Int) -> Bool,
) -> Ranking {
  spec is_ready = @is_for(size) and next.is_for(next_size) and size + next_size <= capacity

  claim if is_ready { result.is_for(size + next_size) }
  claim if is_ready {
    result.follows(self, 0, size) and result.follows(next, size, next_size)
  }

  claim if is_ready {
    every rank in 1..size + next_size {
      (x, y) = (result.item(rank - 1), result.item(rank))
      (if x < size <= y { not overtakes(y - size, x) })
        and if y < size <= x { overtakes(x - size, y) }
    }
  }

  var whole = Ranking(), a = 0, b = 0
  for rank in 0..size + next_size {
    invariant if is_ready { a + b == rank and 0 <= a <= size and 0 <= b <= next_size }
    invariant if is_ready { whole.interleaves(self, size, next, next_size, a, b) }
    invariant if is_ready and rank > 0 {
      x = whole.item(rank - 1)
      (if x < size and b < next_size { not overtakes(next.item(b), x) })
        and if x >= size and a < size { overtakes(x - size, @item(a)) }
    }

    invariant if is_ready {
      every r in 1..rank {
        (x, y) = (whole.item(r - 1), whole.item(r))
        (if x < size <= y { not overtakes(y - size, x) })
          and if y < size <= x { overtakes(x - size, y) }
      }
    }

    spec before = whole
    if a == size or (b < next_size and overtakes(next.at(b), @at(a))) {
      whole.indexes[rank] = u8(size + next.at(b))
      proof if is_ready {
        one_more_is_joined(before, whole, self, size, next, next_size, a, b, true)
      }

      b += 1
    } else {
      whole.indexes[rank] = u8(@at(a))
      proof if is_ready {
        one_more_is_joined(before, whole, self, size, next, next_size, a, b, false)
      }

      a += 1
    }
  }

  whole
}

// The rest is only for claims.

pub spec fn Ranks.has(self, rank: Int) -> Bool {
  opaque
  has_bit32(@bits, rank)
}

pub spec fn Ranks.is_within(self, size: Int) -> Bool {
  every rank in 0..capacity {
    if @has(rank) { rank < size }
  }
}

// `best` is the best of these ranks, and `rest` has the others.
pub spec fn Ranks.starts_with(self, best: Int, rest: Ranks) -> Bool {
  0 <= best < capacity and @has(best) and every rank in 0..capacity {
    (if @has(rank) { best <= rank }) and rest.has(rank) == (@has(rank) and rank != best)
  }
}

// The index of the item that has this rank.
pub spec fn Ranking.item(self, rank: Int) -> Int {
  if 0 <= rank < capacity { @indexes[rank] } else { 0 }
}

// The rank of the item that has this index.
pub spec fn Ranking.rank(self, index: Int) -> Int {
  opaque

  claim 0 <= result <= capacity

  @indexes.find_where(item => item == index) else capacity
}

// It gives each of this many items a rank of its own.
pub spec fn Ranking.is_for(self, size: Int) -> Bool {
  0 <= size <= capacity
    and (every rank in 0..size { @item(rank) < size and @rank(@item(rank)) == rank })
    and (every index in 0..size { @rank(index) < size and @item(@rank(index)) == index })
    and every rank in size..capacity { @item(rank) == rank }
}

pub spec fn Ranking.item_after_insert(self, index: Int, rank: Int, k: Int) -> Int {
  item = @item(k - Int(k > rank))
  if k == rank { index } else { item + Int(index <= item < capacity - 1) }
}

pub spec fn Ranking.item_after_remove(self, index: Int, k: Int) -> Int {
  from = k + Int(k >= @rank(index))
  if from == capacity { capacity - 1 } else { @item(from) - Int(@item(from) > index) }
}

// It ranks the `size` items of `smaller` in the same order, and one more at this index.
pub spec fn Ranking.extends(self, smaller: Ranking, size: Int, index: Int) -> Bool {
  @is_for(size + 1) and smaller.is_for(size) and 0 <= index <= size and every i in 0..size {
    @rank(i + Int(i >= index)) == smaller.rank(i) + Int(smaller.rank(i) >= @rank(index))
  }
}

// How many of the items from `first` up to `end` have a better rank than this one.
pub spec fn Ranking.leaders(self, first: Int, end: Int, rank: Int) -> Int {
  claim result >= 0

  if rank <= 0 {
    0
  } else {
    @leaders(first, end, rank - 1) + Int(first <= @item(rank - 1) < end)
  }
}

pub spec fn Ranking.is_slice_of(self, whole: Ranking, first: Int, end: Int) -> Bool {
  @is_for(end - first)
    and whole.follows(self, first, end - first)
    and every i in 0..end - first { @rank(i) == whole.leaders(first, end, whole.rank(first + i)) }
}

// It has the `size` items of `part`, from index `first` on, in the same order.
pub spec fn Ranking.follows(self, part: Ranking, first: Int, size: Int) -> Bool {
  every i in 0..size {
    every j in 0..size {
      (@rank(first + i) < @rank(first + j)) == (part.rank(i) < part.rank(j))
    }
  }
}

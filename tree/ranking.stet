// The order by score of a node's items, which themselves stay in order of key.
//
// A ranking is one vector of bytes. It takes a few instructions and no comparisons to update it, or
// to pick out the best items in any range of indexes.
import masks

// The most items that a ranking can hold.
pub const capacity = 32

// `indexes[rank]` is the index of the item with that rank, and rank 0 is the best. A ranking
// doesn't know how many items there are. Each unused rank holds its own number, as if a worse item
// were there.
pub type Ranking { indexes: [u8; capacity] = unused }

const unused = own_numbers()

fn own_numbers() -> [u8; capacity] {
  var indexes = [u8(0); capacity]
  for rank in 0..capacity { indexes[rank] = u8(rank) }
  indexes
}

// A set of ranks, which are taken out best first.
pub type Ranks { bits: u32 }

pub fn Ranking.new() -> Ranking { Ranking {} }

pub fn Ranking.at(self, rank: Int) -> Int { @indexes[rank] }

pub inline fn Ranking.rank_of(self, index: Int) -> Int {
  wanted = u8(index)
  masks.bitmask_x32(rank => @indexes[rank] == wanted).trailing_zeros()
}

// Counts the ranks whose item `leads`, which have to come before the rest. The caller knows that
// there are from `least` to `most`. It's often just `least`, so that's tried first.
pub inline fn Ranking.count_leading(self, least: Int, most: Int, leads: fn(Int) -> Bool) -> Int {
  if least == most or not leads(@indexes[least]) { return least }

  // This is a binary search with no branch to mispredict, which partition_point would have here.
  var count = least + 1, choices = most - least
  while choices > 1 {
    half = choices >> 1
    count += half & -Int(leads(@indexes[count + half - 1]))
    choices -= half
  }

  count
}

// The ranks of the items from `first` up to `end`, which is left out.
pub fn Ranking.ranks_in(self, first: Int, end: Int) -> Ranks {
  (low, high) = (u8(first), u8(end))
  Ranks { bits: masks.bitmask_x32(rank => (low <= @indexes[rank]) & (@indexes[rank] < high)) }
}

// Starts to load into the cache the best few of the items from `first` up to `end`.
pub inline fn Ranking.prefetch<T>(self, items: [T], first: Int, end: Int, count: Int) {
  var bits = @ranks_in(first, end).bits
  if bits == 0 { return }

  // If there are too few, the last is asked for again, which costs less than a mispredicted exit.
  for _ in 0..count {
    items.prefetch(@at(bits.trailing_zeros()))
    rest = bits & (bits - 1)
    bits = if rest == 0 { bits } else { rest }
  }
}

pub fn Ranks.count_below(self, rank: Int) -> Int {
  (u64(@bits) & ((u64(1) << rank) - 1)).count_ones()
}

pub fn Ranks.take_best(edit self) -> Int? {
  if @bits == 0 { return none }
  best = @bits.trailing_zeros()
  @bits &= @bits - 1
  best
}

// Follows the insertion of an item into the node's list. The last index is unused, and drops out.
pub simd fn Ranking.insert(edit self, index: Int, rank: Int) {
  (new_index, new_rank) = (u8(index), u8(rank))
  var kept = [u8(0); capacity], shifted = [u8(0); capacity]
  for k in 0..capacity {
    item = @indexes[k]
    kept[k] = if new_index <= item < capacity - 1 { item + 1 } else { item }
  }

  for k in 0..capacity {
    shifted[k] = if k == 0 { 0 } else { kept[k - 1] }
  }

  for k in 0..capacity {
    @indexes[k] = if u8(k) < new_rank {
      kept[k]
    } else if u8(k) == new_rank {
      new_index
    } else {
      shifted[k]
    }
  }
}

// Follows the removal of an item from the node's list.
pub simd fn Ranking.remove(edit self, index: Int) {
  (old_index, old_rank) = (u8(index), u8(@rank_of(index)))
  var kept = [u8(0); capacity], shifted = [u8(0); capacity]
  for k in 0..capacity {
    item = @indexes[k]
    kept[k] = if item > old_index { item - 1 } else { item }
  }

  for k in 0..capacity {
    shifted[k] = if k == capacity - 1 { capacity - 1 } else { kept[k + 1] }
  }

  for k in 0..capacity {
    @indexes[k] = if u8(k) < old_rank { kept[k] } else { shifted[k] }
  }
}

// The ranking of just the items from `first` up to `end`, which are numbered again from 0.
pub fn Ranking.slice(self, first: Int, end: Int) -> Ranking {
  var part = Ranking(), ranks = @ranks_in(first, end), size = 0
  while ranks.take_best() is some(rank) {
    part.indexes[size] = u8(@at(rank) - first)
    size += 1
  }

  part
}

// The ranking of one list followed by another. `overtakes(b, a)` says whether the second list's
// item b is better than the first one's item a.
pub fn Ranking.joined(
  self,
  size: Int,
  next: Ranking,
  next_size: Int,
  overtakes: fn(Int, Int) -> Bool,
) -> Ranking {
  var whole = Ranking(), a = 0, b = 0
  for rank in 0..size + next_size {
    if a == size or (b < next_size and overtakes(next.at(b), @at(a))) {
      whole.indexes[rank] = u8(size + next.at(b))
      b += 1
    } else {
      whole.indexes[rank] = u8(@at(a))
      a += 1
    }
  }

  whole
}

// Whether this ranks `size` items in the order that `outranks` puts their indexes in.
pub spec fn Ranking.sorts(self, size: Int, outranks: fn(Int, Int) -> Bool) -> Bool {
  (every rank in 0..size { @indexes[rank] < size })
    and (every rank in 1..size { outranks(@indexes[rank - 1], @indexes[rank]) })
    and every rank in size..capacity { @indexes[rank] == rank }
}

// Lemmas about rankings.
part of ranking

proof fn rank_is_first_match(ranking: Ranking, index: Int, rank: Int) {
  require 0 <= rank < capacity, ranking.item(rank) == index
  claim ranking.rank(index) <= rank and ranking.item(ranking.rank(index)) == index
}

pub proof fn unused_ranks_are_filled(ranking: Ranking, size: Int) {
  require ranking.is_for(size)
  claim ranking.is_for(capacity)
}

pub proof fn insertion_extends(before: Ranking, after: Ranking, size: Int, index: Int, rank: Int) {
  require before.is_for(size), size < capacity, 0 <= index <= size, 0 <= rank <= size
  require every k in 0..capacity { after.item(k) == before.item_after_insert(index, rank, k) }
  claim after.extends(before, size, index) and after.rank(index) == rank

  prove after.rank(index) == rank
  prove every i in 0..size {
    after.rank(i + Int(i >= index)) == before.rank(i) + Int(before.rank(i) >= rank)
  } by {
    rank_is_first_match(after, i + Int(i >= index), before.rank(i) + Int(before.rank(i) >= rank))
  }

  prove every i in 0..size + 1 { after.rank(i) <= size and after.item(after.rank(i)) == i } by {
    if i != index { prove before.rank(i - Int(i > index)) < size }
  }
}

pub proof fn removal_shrinks(before: Ranking, after: Ranking, size: Int, index: Int) {
  require before.is_for(size + 1), 0 <= index <= size
  require every k in 0..capacity { after.item(k) == before.item_after_remove(index, k) }
  claim before.extends(after, size, index)

  rank = before.rank(index)
  prove every i in 0..size {
    own_rank = before.rank(i + Int(i >= index))
    after.rank(i) == own_rank - Int(own_rank > rank) and after.item(after.rank(i)) == i
  } by {
    former = before.rank(i + Int(i >= index))
    rank_is_first_match(after, i, former - Int(former > rank))
  }
}

proof fn leaders_skip(ranking: Ranking, first: Int, end: Int, start: Int, rank: Int) {
  require 0 <= start <= rank, every r in start..rank { not (first <= ranking.item(r) < end) }
  claim ranking.leaders(first, end, rank) == ranking.leaders(first, end, start)

  if start < rank { leaders_skip(ranking, first, end, start, rank - 1) }
}

proof fn leaders_widen(ranking: Ranking, first: Int, end: Int, rank: Int) {
  require ranking.is_for(capacity), 0 <= first <= end <= capacity, 0 <= rank <= capacity
  claim ranking.leaders(first, end, rank)
    == if first == end {
      0
    } else {
      ranking.leaders(first, end - 1, rank) + Int(ranking.rank(end - 1) < rank)
    }

  if rank > 0 { leaders_widen(ranking, first, end, rank - 1) }
}

proof fn all_lead(ranking: Ranking, first: Int, end: Int) {
  require ranking.is_for(capacity), 0 <= first <= end <= capacity
  claim ranking.leaders(first, end, capacity) == end - first

  leaders_widen(ranking, first, end, capacity)
  if first < end { all_lead(ranking, first, end - 1) }
}

// Counting leaders numbers the items of a range from 0, in their order of rank.
pub proof fn leaders_are_counted(ranking: Ranking, first: Int, end: Int) {
  require ranking.is_for(capacity), 0 <= first <= end <= capacity
  claim ranking.leaders(first, end, capacity) == end - first
  claim every rank in 0..=capacity { ranking.leaders(first, end, rank) <= end - first }
  claim every i in first..end {
    every rank in 0..=capacity {
      (ranking.leaders(first, end, ranking.rank(i)) < ranking.leaders(first, end, rank))
        == (ranking.rank(i) < rank)
    }
  }

  all_lead(ranking, first, end)
}

proof fn slice_is_complete(whole: Ranking, part: Ranking, first: Int, end: Int) {
  require whole.is_for(capacity), 0 <= first <= end <= capacity
  require every r in end - first..capacity { part.item(r) == r }
  require every r in 0..end - first {
    part.item(r) < end - first and whole.leaders(first, end, whole.rank(part.item(r) + first)) == r
  }

  require every i in first..end {
    part.item(whole.leaders(first, end, whole.rank(i))) == i - first
  }

  claim part.is_slice_of(whole, first, end)

  leaders_are_counted(whole, first, end)
  prove every i in 0..end - first {
    part.rank(i) == whole.leaders(first, end, whole.rank(first + i)) < end - first
  } by {
    rank_is_first_match(part, i, whole.leaders(first, end, whole.rank(first + i)))
  }
}

proof fn count_below_steps(ranks: Ranks, rank: Int) {
  require 0 <= rank <= capacity
  claim if rank == 0 { ranks.count_below(rank) == 0 }
  claim if rank > 0 {
    ranks.count_below(rank) == ranks.count_below(rank - 1) + Int(ranks.has(rank - 1))
  }
}

pub proof fn count_below_counts_leaders(
  ranking: Ranking,
  ranks: Ranks,
  first: Int,
  end: Int,
  rank: Int,
) {
  require 0 <= rank <= capacity
  require every r in 0..capacity { ranks.has(r) == (first <= ranking.item(r) < end) }
  claim ranks.count_below(rank) == ranking.leaders(first, end, rank)

  count_below_steps(ranks, rank)
  if rank > 0 {
    count_below_counts_leaders(ranking, ranks, first, end, rank - 1)
  }
}

// So far, it has the best `a` items of one ranking and the best `b` of the next, each in order.
spec fn Ranking.interleaves(
  self,
  first: Ranking,
  size: Int,
  next: Ranking,
  next_size: Int,
  a: Int,
  b: Int,
) -> Bool {
  opaque
  (every rank in a + b..capacity { @item(rank) == rank })
    and (every rank in 0..a + b {
      x = @item(rank)
      @rank(x) == rank
        and x < size + next_size
        and if x < size { first.rank(x) < a } else { next.rank(x - size) < b }
    })
    and @has_best_of(first, 0, size, a, a + b)
    and @has_best_of(next, size, next_size, b, a + b)
}

// Its ranks up to `end` have the best `count` items of `part`, in order.
spec fn Ranking.has_best_of(
  self,
  part: Ranking,
  first: Int,
  size: Int,
  count: Int,
  end: Int,
) -> Bool {
  every i in 0..size {
    if part.rank(i) < count {
      @rank(first + i) < end and @item(@rank(first + i)) == first + i and every j in 0..size {
        if part.rank(j) < part.rank(i) { @rank(first + j) < @rank(first + i) }
      }
    }
  }
}

proof fn one_more_is_joined(
  before: Ranking,
  after: Ranking,
  first: Ranking,
  size: Int,
  next: Ranking,
  next_size: Int,
  a: Int,
  b: Int,
  is_next: Bool,
) {
  require first.is_for(size), next.is_for(next_size), size + next_size <= capacity
  require 0 <= a <= size, 0 <= b <= next_size, if is_next { b < next_size } else { a < size }
  require before.interleaves(first, size, next, next_size, a, b)
  require after.item(a + b) == if is_next { size + next.item(b) } else { first.item(a) }
  require every r in 0..capacity { r == a + b or after.item(r) == before.item(r) }
  claim after.interleaves(first, size, next, next_size, a + Int(not is_next), b + Int(is_next))
}

// If whatever outranks a winner wins too, then counting the winners tells which ranks they have.
pub proof fn winners_come_first(ranking: Ranking, wins: [Bool], end: Int) {
  require ranking.is_for(wins.size), 0 <= end <= wins.size
  require every i in 0..wins.size {
    if wins[i] { ranking.rank(i) < end }
  }

  require every i in 0..wins.size {
    every j in 0..wins.size {
      if ranking.rank(i) < ranking.rank(j) and wins[j] { wins[i] }
    }
  }

  decreases end
  claim every i in 0..wins.size {
    wins[i] == (ranking.rank(i) < wins.count(has_won => has_won))
  }

  claim wins.count(has_won => has_won) <= end

  if end > 0 {
    last = ranking.item(end - 1)
    others = wins.with_item_at(last, false)
    winners_come_first(ranking, others, end - 1)
    if wins[last] and end > 1 { prove others[ranking.item(end - 2)] }
  }
}

// Why a branch's ranking stays sorted and its leads stay safe.
part of branch

// The ranking has every top but this one.
spec fn Branch.awaits(self, index: Int) -> Bool {
  0 <= index < @tops.size <= capacity and @ranking.is_for(@tops.size - 1)
}

// Compared with an earlier branch, its ranking and leads have lost this child.
spec fn Branch.has_unranked(self, earlier: Branch<K, S, P>, index: Int) -> Bool {
  opaque

  claim if result { @awaits(index) and earlier.ranking.rank(index) < @tops.size }

  identical(@tops, earlier.tops)
    and earlier.ranking.extends(@ranking, @tops.size - 1, index)
    and every i in 0..@tops.size - 1 {
      lead = earlier.leads.count(i + Int(i >= index))
      @leads.count(i) == lead - Int(lead > earlier.ranking.rank(index))
    }
}

// Compared with an earlier branch, its ranking and leads have gained this child.
spec fn Branch.has_ranked(self, earlier: Branch<K, S, P>, index: Int) -> Bool {
  opaque

  claim if result { 0 <= index < @tops.size and @leads.count(index) == 0 }

  identical(@tops, earlier.tops)
    and @ranking.extends(earlier.ranking, @tops.size - 1, index)
    and @leads.count(index) == 0
    and every i in 0..@tops.size - 1 {
      lead = earlier.leads.count(i)
      @leads.count(i + Int(i >= index)) <= lead + Int(lead > @ranking.rank(index))
    }
}

// The same, and at the rank that its top deserves.
spec fn Branch.has_sorted_in(
  self,
  order: Order<K, S>,
  earlier: Branch<K, S, P>,
  index: Int,
) -> Bool {
  @has_ranked(earlier, index)
    and sorting.fits_at(
      order,
      earlier.ranking,
      @tops.without(index),
      @tops[index],
      @ranking.rank(index),
    )
}

// This top is all that the ranking lacks, and it deserves a rank from `least` to `most`.
spec fn Branch.can_rank(self, order: Order<K, S>, index: Int, least: Int, most: Int) -> Bool {
  @is_laid_out(order)
    and @awaits(index)
    and is_ranked(order, @ranking, @tops.without(index))
    and 0 <= least <= most < @tops.size
    and every i in 0..@tops.size - 1 {
      other = @tops.without(index)[i]
      (if @ranking.rank(i) < least { order.is_above(other, @tops[index]) })
        and if @ranking.rank(i) >= most { order.is_above(@tops[index], other) }
    }
}

proof fn tops_are_in_order<K: Owned + Copy, S: Owned, P: Owned>(
  order: Order<K, S>,
  branch: Branch<K, S, P>,
  i: Int,
  j: Int,
) {
  require branch.is_laid_out(order), 0 <= i < j < branch.tops.size
  claim sorting.are_in_order(order, branch.tops[i], branch.tops[j])

  spans_are_in_order(order, branch, i, j)
}

proof fn searched_rank_fits<K: Owned + Copy, S: Owned, P: Owned>(
  order: Order<K, S>,
  branch: Branch<K, S, P>,
  index: Int,
  least: Int,
  most: Int,
  rank: Int,
) {
  require branch.can_rank(order, index, least, most), least <= rank <= most

  spec others = branch.tops.without(index)

  require rank == least or order.is_above(others[branch.ranking.item(rank - 1)], branch.tops[index])
  require rank == most or order.is_above(branch.tops[index], others[branch.ranking.item(rank)])

  claim sorting.fits_at(order, branch.ranking, others, branch.tops[index], rank)
}

// A lead is safe among the tops other than the one that the ranking lacks.
spec fn Branch.has_safe_lead_without(
  self,
  order: Order<K, S>,
  absent: Int,
  index: Int,
  child: Node<K, S, P>,
) -> Bool {
  0 <= absent < @tops.size
    and child.trails(
      order,
      @ranking,
      @tops.without(absent),
      @leads.count(index - Int(index > absent)),
    )
}

proof fn unranking_stays_ranked<K: Owned + Copy, S: Owned, P: Owned>(
  order: Order<K, S>,
  before: Branch<K, S, P>,
  after: Branch<K, S, P>,
  index: Int,
) {
  require is_ranked(order, before.ranking, before.tops), after.has_unranked(before, index)
  claim is_ranked(order, after.ranking, after.tops.without(index))
}

proof fn unranking_keeps_lead<K: Owned + Copy, S: Owned, P: Owned>(
  order: Order<K, S>,
  before: Branch<K, S, P>,
  after: Branch<K, S, P>,
  index: Int,
  other: Int,
  child: Node<K, S, P>,
) {
  require after.has_unranked(before, index), 0 <= other < after.tops.size, other != index
  require before.has_safe_lead(order, other, child)
  claim after.has_safe_lead_without(order, index, other, child)
}

proof fn ranking_stays_ranked<K: Owned + Copy, S: Owned, P: Owned>(
  order: Order<K, S>,
  before: Branch<K, S, P>,
  after: Branch<K, S, P>,
  index: Int,
) {
  require after.has_sorted_in(order, before, index),
    is_ranked(order, before.ranking, after.tops.without(index))
  claim is_ranked(order, after.ranking, after.tops)
}

proof fn ranking_keeps_lead<K: Owned + Copy, S: Owned, P: Owned>(
  order: Order<K, S>,
  before: Branch<K, S, P>,
  after: Branch<K, S, P>,
  index: Int,
  other: Int,
  child: Node<K, S, P>,
) {
  require order.is_lawful(),
    after.has_sorted_in(order, before, index),
    0 <= other < after.tops.size,
    other != index
  require before.has_safe_lead_without(order, index, other, child)
  claim after.has_safe_lead(order, other, child)

  (others, rank) = (before.tops.without(index), after.ranking.rank(index))
  lead = before.leads.count(other - Int(other > index))

  // The new top only counts if it's above one that already did.
  if rank < lead {
    prove child.is_below(order, others[before.ranking.item(rank)])
    prove child.is_below(order, after.tops[index])
  }
}

// Taking one top out of the ranking and putting another in its place leaves the rest right.
proof fn reranking_is_sound<K: Owned + Copy, S: Owned, P: Owned>(
  order: Order<K, S>,
  before: Branch<K, S, P>,
  unranked: Branch<K, S, P>,
  swapped: Branch<K, S, P>,
  after: Branch<K, S, P>,
  index: Int,
) {
  require before.is_ordered(order),
    unranked.has_unranked(before, index),
    after.has_sorted_in(order, swapped, index)
  require swapped.has_other_top(unranked, index)
  claim is_ranked(order, after.ranking, after.tops)
  claim every i in 0..before.tops.size {
    i == index or after.has_safe_lead(order, i, before.children.at(i))
  } by {
    ranking_keeps_lead(order, swapped, after, index, i, before.children.at(i))
  }

  ranking_stays_ranked(order, swapped, after, index)
}

// It has an earlier branch's ranking, leads and tops, apart from the top at this index.
spec fn Branch.has_other_top(self, earlier: Branch<K, S, P>, index: Int) -> Bool {
  identical(@ranking, earlier.ranking)
    and identical(@leads, earlier.leads)
    and differ_only_at(@tops, earlier.tops, index)
}

spec fn differ_only_at<T: Exact>(after: [T], before: [T], index: Int) -> Bool {
  0 <= index < before.size == after.size
    and identical(after, before.with_item_at(index, after[index]))
}

// What `top_outranks` returns.
spec fn Branch.is_leader(self, order: Order<K, S>, index: Int, child: Int, score: S) -> Bool {
  0 <= index < @tops.size
    and @tops[index] is some(top)
    and if index <= child {
      not order.scores(score, top.score)
    } else {
      order.scores(top.score, score)
    }
}

// The best `lead` of the tops outrank the entry.
spec fn Branch.is_behind(self, order: Order<K, S>, entry: Entry<K, S, P>, lead: Int) -> Bool {
  every i in 0..@tops.size {
    if @ranking.rank(i) < lead { order.is_above(@tops[i], some(entry)) }
  }
}

proof fn last_leader_decides<K: Owned + Copy, S: Owned, P: Owned>(
  order: Order<K, S>,
  branch: Branch<K, S, P>,
  index: Int,
  entry: Entry<K, S, P>,
  lead: Int,
) {
  require branch.is_laid_out(order),
    is_ranked(order, branch.ranking, branch.tops),
    0 < lead <= branch.tops.size
  require branch.routes(order, entry.key, index), order.tops(branch.tops[index], entry)

  spec last = branch.ranking.item(lead - 1)
  claim if last == index or branch.is_leader(order, last, index, entry.score) {
    branch.is_behind(order, entry, lead)
  }

  if last == index or branch.is_leader(order, last, index, entry.score) {
    prove order.is_above(branch.tops[last], some(entry)) by {
      if last != index {
        spans_are_in_order(order, branch, min(last, index), max(last, index))
      }
    }
  }
}

// `best` is the best entry here, or none if there are none.
spec fn Node.has_best(self, order: Order<K, S>, best: Entry<K, S, P>?) -> Bool {
  (if best is some(entry) { @holds(order, entry) }) and every entry: Entry<K, S, P> {
    if @holds(order, entry) { order.is_no_worse(best, entry) }
  }
}

spec fn Node.first_ranked(self) -> Entry<K, S, P>? {
  match self {
    :leaf(leaf) => leaf.entries.get(leaf.ranking.item(0))
    :branch(branch) => if branch.ranking.item(0) < branch.tops.size {
      branch.tops[branch.ranking.item(0)]
    } else {
      none
    }
  }
}

proof fn first_rank_is_best<K: Owned + Copy, S: Owned, P: Owned>(
  order: Order<K, S>,
  node: Node<K, S, P>,
) {
  require node.is_sound(order)
  claim node.has_best(order, node.first_ranked())

  if node is :branch(branch) {
    prove every entry: Entry<K, S, P> {
      if node.holds(order, entry) { order.is_no_worse(node.first_ranked(), entry) }
    } by {
      entry_has_source(order, branch, entry)
      rank_hides(order, branch, branch.source_of(order, :entry(entry)), 0)
    }
  }
}

// `leads` has what `leads_within` gives, for the children up to `done`.
spec fn Branch.has_leads_within(self, leads: Leads, first: Int, end: Int, done: Int) -> Bool {
  every i in first..min(done, end) {
    if @leads.count(i) <= capacity {
      leads.count(i - first) == @ranking.leaders(first, end, @leads.count(i))
    }
  }
}

// Each lead that differs in `after` is one of this branch's, and ends at the same top as it did.
spec fn Branch.has_carried(self, whole: Ranking, first: Int, before: Leads, after: Leads) -> Bool {
  every i in 0..capacity {
    lead = @leads.count(i - first)
    after.count(i) == before.count(i)
      or (first <= i < first + @tops.size
        and lead > 0
        and after.count(i) == whole.rank(first + @ranking.item(lead - 1)) + 1)
  }
}

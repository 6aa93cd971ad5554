// Why splitting a child or merging two leaves a branch in order.
part of branch

// `wide` has the items of `narrow`, but with two in place of the one at this index.
spec fn has_two_for_one<T: Exact>(wide: [T], narrow: [T], index: Int) -> Bool {
  0 <= index < narrow.size == wide.size - 1
    and identical(wide, narrow[..index] + [wide[index], wide[index + 1]] + narrow[index + 1..])
}

spec fn Node.can_join(self, order: Order<K, S>, split: K, next: Node<K, S, P>) -> Bool {
  @is_sound(order)
    and next.is_sound(order)
    and @level() == next.level()
    and @width() + next.width() <= capacity
    and identical(@span().high, some(split))
    and identical(next.span().low, some(split))
}

spec fn Node.is_cut_at(
  self,
  order: Order<K, S>,
  split: K,
  left: Node<K, S, P>,
  right: Node<K, S, P>,
) -> Bool {
  @is_sound(order)
    and left.can_join(order, split, right)
    and @level() == left.level()
    and @width() == left.width() + right.width()
    and identical(@span(), Span { low: left.span().low, high: right.span().high })
    and every probe: Probe<K, S, P> {
      gain = if @level() == 0 { probe.gain_from_cut(left.span(), right.span()) } else { 0 }
      @count(order, probe) + gain == left.count(order, probe) + right.count(order, probe)
    }
}

spec fn Branch.can_split(self, order: Order<K, S>, index: Int) -> Bool {
  @is_ordered(order) and 0 <= index < @tops.size < capacity and @children.at(index).width() >= 2
}

spec fn Branch.can_merge(self, order: Order<K, S>, index: Int) -> Bool {
  @is_ordered(order)
    and 0 <= index < @splits.size
    and @load(index) + @load(index + 1) <= capacity
    and (@level == 1 or @node().has_room(order, none, capacity + 1))
}

spec fn Branch.has_wider_frame_than(self, narrow: Branch<K, S, P>, index: Int) -> Bool {
  @has_matching_lists()
    and identical(@span, narrow.span)
    and @level == narrow.level
    and has_two_for_one(@tops, narrow.tops, index)
    and has_two_for_one(@children.nodes(), narrow.children.nodes(), index)
    and identical(@splits.without(index), narrow.splits)
}

// It has two children where `narrow` has one, and the same entries.
spec fn Branch.is_split_of(self, order: Order<K, S>, narrow: Branch<K, S, P>, index: Int) -> Bool {
  @has_wider_frame_than(narrow, index)
    and @load(index) + @load(index + 1) == narrow.load(index)
    and every probe: Probe<K, S, P> {
      gain = if @level == 1 { probe.gain_from_cut(@span_of(index), @span_of(index + 1)) } else { 0 }
      @count(order, probe) == narrow.count(order, probe) + gain
    }
}

// It has the children of `whole` from this index on, with their tops and splits.
spec fn Branch.is_part_of(self, whole: Branch<K, S, P>, first: Int) -> Bool {
  end = first + @tops.size
  whole.has_matching_lists()
    and 0 <= first < end <= whole.tops.size
    and @level == whole.level
    and identical(@tops, whole.tops[first..end])
    and identical(@splits, whole.splits[first..end - 1])
    and identical(@children.nodes(), whole.children.nodes()[first..end])
    and identical(@span, Span { low: whole.span_of(first).low, high: whole.span_of(end - 1).high })
}

spec fn Branch.is_slice_of(self, whole: Branch<K, S, P>, first: Int, end: Int) -> Bool {
  @is_part_of(whole, first)
    and end == first + @tops.size
    and @ranking.is_slice_of(whole.ranking, first, end)
    and whole.has_leads_within(@leads, first, end, end)
}

proof fn part_is_laid_out<K: Owned + Copy, S: Owned, P: Owned>(
  order: Order<K, S>,
  whole: Branch<K, S, P>,
  part: Branch<K, S, P>,
  first: Int,
) {
  require whole.is_laid_out(order), part.is_part_of(whole, first)
  claim part.is_laid_out(order)

  last = first + part.splits.size
  child_is_laid_out(order, whole, first)
  child_is_laid_out(order, whole, last)
  if first < last { spans_are_in_order(order, whole, first, last) }
  prove every i in 0..part.tops.size { part.has_laid_out(order, i) }
}

spec fn Branch.has_laid_out(self, order: Order<K, S>, index: Int) -> Bool {
  require @has_matching_lists(), 0 <= index < @tops.size

  child = @children.at(index)
  child.level() == @level - 1
    and identical(child.span(), @span_of(index))
    and child.is_sound_under(order, @tops[index])
}

proof fn slice_keeps_lead<K: Owned + Copy, S: Owned, P: Owned>(
  order: Order<K, S>,
  whole: Ranking,
  tops: [Entry<K, S, P>?],
  part: Ranking,
  first: Int,
  end: Int,
  child: Node<K, S, P>,
  lead: Int,
) {
  require whole.is_for(tops.size),
    0 <= first <= end <= tops.size,
    part.is_slice_of(whole, first, end)
  require lead >= 0, child.trails(order, whole, tops, lead)
  claim child.trails(order, part, tops[first..end], whole.leaders(first, end, lead))
}

proof fn slice_is_sound<K: Owned + Copy, S: Owned, P: Owned>(
  order: Order<K, S>,
  whole: Branch<K, S, P>,
  part: Branch<K, S, P>,
  first: Int,
  end: Int,
) {
  require whole.is_sound(order), part.is_slice_of(whole, first, end)
  claim part.is_sound(order)

  part_is_laid_out(order, whole, part, first)
  sorting.slice_stays_ranked(order, whole.ranking, whole.tops, part.ranking, first, end)
  prove every i in 0..part.tops.size { part.has_safe_lead(order, i, part.children.at(i)) } by {
    slice_keeps_lead(
      order,
      whole.ranking,
      whole.tops,
      part.ranking,
      first,
      end,
      whole.children.at(first + i),
      whole.leads.count(first + i),
    )
  }
}

proof fn parts_add_up<K: Owned + Copy, S: Owned, P: Owned>(
  order: Order<K, S>,
  whole: Branch<K, S, P>,
  left: Branch<K, S, P>,
  right: Branch<K, S, P>,
) {
  require identical(whole.tops, left.tops + right.tops),
    identical(whole.children.nodes(), left.children.nodes() + right.children.nodes())
  claim every probe: Probe<K, S, P> {
    whole.count(order, probe) == left.count(order, probe) + right.count(order, probe)
  } by {
    count_is_total(order, whole, probe)
  }
}

proof fn halves_are_sound<K: Owned + Copy, S: Owned, P: Owned>(
  order: Order<K, S>,
  whole: Branch<K, S, P>,
  left: Branch<K, S, P>,
  right: Branch<K, S, P>,
  at: Int,
) {
  require whole.is_sound(order),
    left.is_slice_of(whole, 0, at),
    right.is_slice_of(whole, at, whole.tops.size)
  claim whole.node().is_cut_at(order, whole.splits[at - 1], left.node(), right.node())

  slice_is_sound(order, whole, left, 0, at)
  parts_add_up(order, whole, left, right)
}

proof fn neighbors_tops_are_in_order<K: Owned + Copy, S: Owned, P: Owned>(
  order: Order<K, S>,
  left: Branch<K, S, P>,
  right: Branch<K, S, P>,
) {
  require left.is_laid_out(order), right.is_laid_out(order), order.precedes(left.span, right.span)
  claim every i in 0..left.tops.size {
    every j in 0..right.tops.size { sorting.are_in_order(order, left.tops[i], right.tops[j]) }
  } by {
    span_is_enclosed(order, left, i)
    span_is_enclosed(order, right, j)
  }
}

proof fn carried_lead_is_safe<K: Owned + Copy, S: Owned, P: Owned>(
  order: Order<K, S>,
  whole: Branch<K, S, P>,
  part: Branch<K, S, P>,
  first: Int,
  index: Int,
) {
  require part.is_ordered(order),
    part.is_part_of(whole, first),
    is_ranked(order, whole.ranking, whole.tops),
    0 <= index < part.tops.size

  spec lead = part.leads.count(index)
  spec last = first + part.ranking.item(lead - 1)
  claim if lead > 0 {
    part.children.at(index).trails(order, whole.ranking, whole.tops, whole.ranking.rank(last) + 1)
  }

  if lead > 0 { rank_hides(order, part, index, lead - 1) }
}

proof fn whole_is_sound<K: Owned + Copy, S: Owned, P: Owned>(
  order: Order<K, S>,
  whole: Branch<K, S, P>,
  split: K,
  left: Branch<K, S, P>,
  right: Branch<K, S, P>,
  first_leads: Leads,
) {
  require left.node().can_join(order, split, right.node()), whole.level == left.level
  require identical(whole.tops, left.tops + right.tops),
    identical(whole.children.nodes(), left.children.nodes() + right.children.nodes())
  require identical(whole.splits, left.splits + [split] + right.splits)
  require identical(whole.span, Span { low: left.span.low, high: right.span.high })
  require is_ranked(order, whole.ranking, whole.tops)
  require left.has_carried(whole.ranking, 0, Leads(), first_leads)
  require right.has_carried(whole.ranking, left.tops.size, first_leads, whole.leads)
  claim whole.node().is_cut_at(order, split, left.node(), right.node())

  at = left.tops.size
  prove every i in 0..whole.tops.size { whole.children.at(i).is_fit() }
  prove left.is_part_of(whole, 0), right.is_part_of(whole, at)
  prove whole.is_laid_out(order) by {
    prove every i in 0..whole.tops.size { whole.has_laid_out(order, i) } by {
      if i < at {
        child_is_laid_out(order, left, i)
      } else {
        child_is_laid_out(order, right, i - at)
      }
    }
  }

  prove every i in 0..whole.tops.size { whole.has_safe_lead(order, i, whole.children.at(i)) } by {
    if i < at {
      carried_lead_is_safe(order, whole, left, 0, i)
    } else {
      carried_lead_is_safe(order, whole, right, at, i - at)
    }
  }

  parts_add_up(order, whole, left, right)
}

proof fn other_children_count_alike<K: Owned + Copy, S: Owned, P: Owned>(
  order: Order<K, S>,
  wide: Branch<K, S, P>,
  narrow: Branch<K, S, P>,
  index: Int,
) {
  require wide.has_wider_frame_than(narrow, index)
  claim every probe: Probe<K, S, P> {
    wide.count(order, probe)
        - wide.count_at(order, index, probe)
        - wide.count_at(order, index + 1, probe)
      == narrow.count(order, probe) - narrow.count_at(order, index, probe)
  } by {
    count_is_total(order, narrow, probe)
  }
}

proof fn leaf_width_follows<K: Owned + Copy, S: Owned, P: Owned>(
  order: Order<K, S>,
  before: Node<K, S, P>,
  after: Node<K, S, P>,
  removed: Entry<K, S, P>?,
  added: Entry<K, S, P>?,
) {
  require before.is_sound(order), after.differs_by(order, before, removed, added)
  claim if before.level() == 0 {
    after.width() == before.width() - Int(removed is not none) + Int(added is not none)
  }

  probe = Probe<K, S, P>.entries_in(Span {})
  if before.level() == 0 {
    prove before.count(order, probe) == before.width(), after.count(order, probe) == after.width()
  }
}

proof fn split_is_laid_out<K: Owned + Copy, S: Owned, P: Owned>(
  order: Order<K, S>,
  before: Branch<K, S, P>,
  halves: Children<K, S, P>,
  after: Branch<K, S, P>,
  index: Int,
  vacant: Int,
) {
  require before.is_laid_out(order),
    after.has_wider_frame_than(before, index),
    index <= vacant <= index + 1
  require after.children.differ_only_at(halves, vacant),
    identical(after.tops.without(vacant), before.tops)
  require before.children.at(index)
    .is_cut_at(order, after.splits[index], halves.at(index), halves.at(index + 1))
  require if before.tops[index] is some(top) {
    (vacant > index) == order.keys(top.key, after.splits[index])
  }

  require after.children.at(vacant).differs_by(order, halves.at(vacant), after.tops[vacant], none)
  require after.children.at(vacant).is_under(order, after.tops[vacant])
  claim after.is_laid_out(order), after.is_split_of(order, before, index)

  child_is_sound(order, before, index)
  kept = 2 * index + 1 - vacant
  prove identical(after.tops[kept], before.tops[index])
  prove after.has_laid_out(order, vacant)
  prove after.children.at(kept).is_under(order, after.tops[kept])
  prove after.has_laid_out(order, kept)
  prove every i in 0..after.tops.size { after.has_laid_out(order, i) } by {
    child_is_laid_out(order, before, i - Int(i > index))
  }

  other_children_count_alike(order, after, before, index)
  leaf_width_follows(order, halves.at(vacant), after.children.at(vacant), after.tops[vacant], none)
}

proof fn split_is_ranked<K: Owned + Copy, S: Owned, P: Owned>(
  order: Order<K, S>,
  before: Branch<K, S, P>,
  unranked: Branch<K, S, P>,
  after: Branch<K, S, P>,
  index: Int,
  vacant: Int,
) {
  require before.is_ordered(order),
    after.has_wider_frame_than(before, index),
    index <= vacant <= index + 1
  require identical(unranked.ranking, before.ranking),
    identical(unranked.leads, before.leads),
    identical(unranked.tops, after.tops)
  require identical(after.tops.without(vacant), before.tops),
    after.has_sorted_in(order, unranked, vacant)
  claim is_ranked(order, after.ranking, after.tops)

  claim every i in 0..after.tops.size {
    index <= i <= index + 1 or after.has_safe_lead(order, i, after.children.at(i))
  } by {
    ranking_keeps_lead(order, unranked, after, vacant, i, after.children.at(i))
  }
}

proof fn loser_can_come_down<K: Owned + Copy, S: Owned, P: Owned>(
  order: Order<K, S>,
  branch: Branch<K, S, P>,
  index: Int,
  loser: Int,
) {
  require branch.can_merge(order, index), index <= loser <= index + 1
  claim branch.children.is_sound_at(order, loser)
  claim if branch.tops[loser] is some(top) { branch.children.at(loser).can_take(order, top) }

  leaves_are_local(order, branch, loser)
}

// `lowered` are its children, once this one's top has gone down.
spec fn Branch.has_lowered(
  self,
  order: Order<K, S>,
  lowered: Children<K, S, P>,
  index: Int,
) -> Bool {
  @has_matching_lists()
    and lowered.differ_only_at(@children, index)
    and lowered.at(index).differs_by(order, @children.at(index), none, @tops[index])
}

proof fn halves_can_join<K: Owned + Copy, S: Owned, P: Owned>(
  order: Order<K, S>,
  branch: Branch<K, S, P>,
  halves: Children<K, S, P>,
  index: Int,
  loser: Int,
) {
  require branch.can_merge(order, index),
    index <= loser <= index + 1,
    branch.has_lowered(order, halves, loser)
  claim halves.at(index).can_join(order, branch.splits[index], halves.at(index + 1))

  child_is_sound(order, branch, index)
  leaf_width_follows(order, branch.children.at(loser), halves.at(loser), none, branch.tops[loser])
}

// A top could sit above all of a child that it outranks.
proof fn winner_tops_loser<K: Owned + Copy, S: Owned, P: Owned>(
  order: Order<K, S>,
  branch: Branch<K, S, P>,
  winner: Int,
  loser: Int,
  entry: Entry<K, S, P>,
) {
  require branch.is_ordered(order), 0 <= winner < branch.tops.size, 0 <= loser < branch.tops.size
  require branch.ranking.rank(winner) < branch.ranking.rank(loser)
  claim if branch.count_at(order, loser, :entry(entry)) > 0 {
    order.tops(branch.tops[winner], entry)
  }

  child_is_laid_out(order, branch, winner)
  child_is_sound(order, branch, loser)
  nothing_strays(order, branch.children.at(loser), :entry(entry))
  spans_are_in_order(order, branch, min(winner, loser), max(winner, loser))
}

proof fn merge_is_laid_out<K: Owned + Copy, S: Owned, P: Owned>(
  order: Order<K, S>,
  before: Branch<K, S, P>,
  halves: Children<K, S, P>,
  after: Branch<K, S, P>,
  index: Int,
  loser: Int,
) {
  spec winner = 2 * index + 1 - loser

  require before.is_ordered(order),
    before.has_wider_frame_than(after, index),
    index <= loser <= index + 1
  require before.has_lowered(order, halves, loser),
    identical(before.tops.without(loser), after.tops)
  require after.children.at(index)
    .is_cut_at(order, before.splits[index], halves.at(index), halves.at(index + 1))
  require before.ranking.rank(winner) < before.ranking.rank(loser)

  claim after.is_laid_out(order), before.is_split_of(order, after, index)

  child_is_sound(order, before, winner)
  prove identical(after.tops[index], before.tops[winner])
  prove every entry: Entry<K, S, P> {
    if after.children.at(index).holds(order, entry) { order.tops(after.tops[index], entry) }
  } by {
    winner_tops_loser(order, before, winner, loser, entry)
  }

  child_is_laid_out(order, before, loser)
  prove after.has_laid_out(order, index)
  prove every i in 0..after.tops.size { after.has_laid_out(order, i) } by {
    child_is_laid_out(order, before, i + Int(i > index))
  }

  other_children_count_alike(order, before, after, index)
  leaf_width_follows(order, before.children.at(loser), halves.at(loser), none, before.tops[loser])
}

proof fn merge_is_ranked<K: Owned + Copy, S: Owned, P: Owned>(
  order: Order<K, S>,
  before: Branch<K, S, P>,
  unranked: Branch<K, S, P>,
  after: Branch<K, S, P>,
  index: Int,
  loser: Int,
) {
  require before.is_ordered(order),
    before.has_wider_frame_than(after, index),
    index <= loser <= index + 1
  require identical(after.ranking, unranked.ranking),
    identical(after.leads, unranked.leads),
    identical(unranked.tops, before.tops)
  require identical(before.tops.without(loser), after.tops), unranked.has_unranked(before, loser)
  claim is_ranked(order, after.ranking, after.tops)

  claim every i in 0..after.tops.size {
    i == index or after.has_safe_lead(order, i, after.children.at(i))
  } by {
    unranking_keeps_lead(
      order,
      before,
      unranked,
      loser,
      i + Int(i > index),
      before.children.at(i + Int(i > index)),
    )
  }
}

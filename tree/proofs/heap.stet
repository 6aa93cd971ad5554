// Why shifting entries up and down leaves a branch sound.
part of branch

spec fn Children.is_sound_at(self, order: Order<K, S>, index: Int) -> Bool {
  0 <= index < @nodes().size and @at(index).is_sound(order)
}

spec fn Children.differ_only_at(self, earlier: Children<K, S, P>, index: Int) -> Bool {
  differ_only_at(@nodes(), earlier.nodes(), index)
}

// It's sound, and could stand where an earlier node did.
spec fn Node.replaces(self, order: Order<K, S>, earlier: Node<K, S, P>) -> Bool {
  @is_sound(order) and identical(@span(), earlier.span()) and @level() == earlier.level()
}

// Compared with an earlier node, it has lost `removed` and gained `added`, and has the same leaves.
spec fn Node.differs_by(
  self,
  order: Order<K, S>,
  earlier: Node<K, S, P>,
  removed: Entry<K, S, P>?,
  added: Entry<K, S, P>?,
) -> Bool {
  @replaces(order, earlier)
    and (@level() == 0 or @width() == earlier.width())
    and every probe: Probe<K, S, P> {
      @count(order, probe)
        == earlier.count(order, probe) - probe.hits(order, removed) + probe.hits(order, added)
    }
}

// Counting `added`, no more than `limit` of the entries here belong to any one leaf.
spec fn Node.has_room(self, order: Order<K, S>, added: Entry<K, S, P>?, limit: Int) -> Bool {
  every span: Span<K> {
    probe = Probe<K, S, P>.entries_in(span)
    if @has_leaf(order, span) { @count(order, probe) + probe.hits(order, added) <= limit }
  }
}

// The entry can go down into this node. In a branch, one of each leaf's entries stays out of the
// leaf, as its top.
spec fn Node.can_take(self, order: Order<K, S>, entry: Entry<K, S, P>) -> Bool {
  @is_under(order, entry)
    and if self is :leaf(_) { @width() < capacity } else { @has_room(order, entry, capacity + 1) }
}

spec fn Branch.can_swap(self, order: Order<K, S>, index: Int, entry: Entry<K, S, P>) -> Bool {
  @is_laid_out(order)
    and @routes(order, entry.key, index)
    and @node().has_room(order, entry, capacity + 1)
    and (if @tops[index] is some(top) { order.tops(some(entry), top) })
    and @children.at(index).lacks(order, entry.key)
}

spec fn Branch.can_displace(self, order: Order<K, S>, index: Int, entry: Entry<K, S, P>) -> Bool {
  @is_sound(order) and @can_swap(order, index, entry)
}

spec fn Branch.has_swapped(
  self,
  order: Order<K, S>,
  earlier: Branch<K, S, P>,
  index: Int,
  entry: Entry<K, S, P>,
) -> Bool {
  @is_laid_out(order)
    and @has_frame_of(earlier, index)
    and @children.at(index).is_fit() == earlier.children.at(index).is_fit()
    and @children.at(index).has_best(order, earlier.tops[index])
    and every probe: Probe<K, S, P> {
      @count(order, probe) == earlier.count(order, probe) + probe.hits(order, entry)
    }
}

// Apart from its ranking and leads, it only differs from an earlier branch in one child and its
// top.
spec fn Branch.has_frame_of(self, earlier: Branch<K, S, P>, index: Int) -> Bool {
  identical(@splits, earlier.splits)
    and identical(@span, earlier.span)
    and @level == earlier.level
    and differ_only_at(@tops, earlier.tops, index)
    and @children.differ_only_at(earlier.children, index)
}

proof fn standings_are_ignored<K: Owned + Copy, S: Owned, P: Owned>(
  order: Order<K, S>,
  before: Branch<K, S, P>,
  after: Branch<K, S, P>,
) {
  require identical(after, Branch { ..before, ranking: after.ranking, leads: after.leads })
  claim if before.is_laid_out(order) { after.is_laid_out(order) }
  claim every probe: Probe<K, S, P> { after.count(order, probe) == before.count(order, probe) }
}

proof fn child_was_replaced<K: Owned + Copy, S: Owned, P: Owned>(
  order: Order<K, S>,
  before: Branch<K, S, P>,
  after: Branch<K, S, P>,
  index: Int,
) {
  require before.is_laid_out(order), after.has_frame_of(before, index)

  spec child = after.children.at(index)

  require child.replaces(order, before.children.at(index)), child.is_under(order, after.tops[index])

  claim after.is_laid_out(order)
  claim every probe: Probe<K, S, P> {
    after.count(order, probe)
      == before.count(order, probe)
        - before.count_at(order, index, probe)
        + after.count_at(order, index, probe)
  } by {
    count_is_total(order, before, probe)
    count_is_total(order, after, probe)
  }
}

proof fn child_shrank<K: Owned + Copy, S: Owned, P: Owned>(
  order: Order<K, S>,
  before: Branch<K, S, P>,
  after: Branch<K, S, P>,
  index: Int,
) {
  require before.is_ordered(order), identical(after, Branch { ..before, children: after.children })
  require after.children.differ_only_at(before.children, index)

  spec child = after.children.at(index)
  spec earlier = before.children.at(index)

  require child.replaces(order, earlier)
  require every entry: Entry<K, S, P> {
    if child.holds(order, entry) { earlier.holds(order, entry) }
  }

  claim after.is_ordered(order), child.is_under(order, after.tops[index])

  child_is_sound(order, before, index)
  prove before.has_safe_lead(order, index, earlier)
  prove after.has_safe_lead(order, index, child)
}

proof fn tops_are_held<K: Owned + Copy, S: Owned, P: Owned>(
  order: Order<K, S>,
  branch: Branch<K, S, P>,
) {
  claim every i in 0..branch.tops.size {
    if branch.tops[i] is some(top) { branch.node().holds(order, top) }
  }
}

proof fn first_ranked_could_be_top<K: Owned + Copy, S: Owned, P: Owned>(
  order: Order<K, S>,
  node: Node<K, S, P>,
) {
  require node.is_sound(order)
  claim if node.first_ranked() is some(best) {
    node.count(order, :entry(best)) == 1 and order.spans(node.span(), best.key)
  }

  claim every entry: Entry<K, S, P> {
    if node.holds(order, entry) {
      identical(node.first_ranked(), some(entry)) or order.tops(node.first_ranked(), entry)
    }
  }

  first_rank_is_best(order, node)
  if node.first_ranked() is some(best) {
    entry_is_alone(order, node, best)
    nothing_strays(order, node, :entry(best))
  }
}

// A child's leaves are the branch's too, and of its tops only that child's can belong to them.
proof fn leaves_are_local<K: Owned + Copy, S: Owned, P: Owned>(
  order: Order<K, S>,
  branch: Branch<K, S, P>,
  index: Int,
) {
  require branch.is_laid_out(order), 0 <= index < branch.tops.size
  claim every span: Span<K> {
    if branch.children.at(index).has_leaf(order, span) {
      branch.node().has_leaf(order, span)
        and branch.count(order, :entries_in(span))
          == branch.count_at(order, index, :entries_in(span))
    }
  } by {
    nothing_strays(order, branch.children.at(index), :leaf_for(span))
    count_is_local(order, branch, index, :leaf_for(span))
  }
}

// The entries in a leaf and its top, or the children in a branch.
spec fn Branch.load(self, index: Int) -> Int {
  require @has_matching_lists(), 0 <= index < @tops.size

  @children.at(index).width() + Int(@level == 1 and @tops[index] is not none)
}

proof fn leaf_counts_itself<K: Owned + Copy, S: Owned, P: Owned>(
  order: Order<K, S>,
  node: Node<K, S, P>,
) {
  require node.is_sound(order)
  claim if node.level() == 0 {
    node.count(order, :entries_in(node.span())) == node.width()
      and node.count(order, :leaves) == 1
      and every span: Span<K> { node.has_leaf(order, span) == identical(span, node.span()) }
  }
}

proof fn load_is_counted<K: Owned + Copy, S: Owned, P: Owned>(
  order: Order<K, S>,
  branch: Branch<K, S, P>,
  index: Int,
) {
  require branch.is_laid_out(order), 0 <= index < branch.tops.size, branch.level == 1
  claim branch.node().has_leaf(order, branch.span_of(index))
  claim branch.count(order, :entries_in(branch.span_of(index))) == branch.load(index)

  leaf_counts_itself(order, branch.children.at(index))
  leaves_are_local(order, branch, index)
}

proof fn top_can_come_down<K: Owned + Copy, S: Owned, P: Owned>(
  order: Order<K, S>,
  branch: Branch<K, S, P>,
  index: Int,
  entry: Entry<K, S, P>,
) {
  require branch.can_swap(order, index, entry)
  claim branch.children.is_sound_at(order, index)
  claim if branch.tops[index] is some(top) { branch.children.at(index).can_take(order, top) }

  if branch.level == 1 {
    load_is_counted(order, branch, index)
  } else {
    leaves_are_local(order, branch, index)
  }
}

proof fn better_top_can_rank<K: Owned + Copy, S: Owned, P: Owned>(
  order: Order<K, S>,
  before: Branch<K, S, P>,
  unranked: Branch<K, S, P>,
  swapped: Branch<K, S, P>,
  index: Int,
) {
  require before.is_ordered(order),
    unranked.has_unranked(before, index),
    swapped.has_other_top(unranked, index)
  require identical(unranked.tops, before.tops),
    swapped.is_laid_out(order),
    order.is_above(swapped.tops[index], before.tops[index])
  claim swapped.can_rank(order, index, 0, before.ranking.rank(index))

  unranking_stays_ranked(order, before, unranked, index)
  prove identical(swapped.tops.without(index), unranked.tops.without(index))
}

proof fn worse_top_can_rank<K: Owned + Copy, S: Owned, P: Owned>(
  order: Order<K, S>,
  before: Branch<K, S, P>,
  unranked: Branch<K, S, P>,
  swapped: Branch<K, S, P>,
  index: Int,
  least: Int,
) {
  require before.is_ordered(order),
    unranked.has_unranked(before, index),
    swapped.has_other_top(unranked, index)
  require identical(unranked.tops, before.tops), swapped.is_laid_out(order)
  require if swapped.tops[index] is some(top) { before.children.at(index).holds(order, top) }
  require 0 <= least <= max(before.ranking.rank(index), before.leads.count(index) - 1)
  claim swapped.can_rank(order, index, least, swapped.tops.size - 1)

  prove every i in 0..before.tops.size - 1 {
    if swapped.ranking.rank(i) < least {
      order.is_above(swapped.tops.without(index)[i], swapped.tops[index])
    }
  } by {
    rank_hides(order, before, index, before.ranking.rank(i + Int(i >= index)))
  }
}

proof fn displacing_is_sound<K: Owned + Copy, S: Owned, P: Owned>(
  order: Order<K, S>,
  before: Branch<K, S, P>,
  unranked: Branch<K, S, P>,
  swapped: Branch<K, S, P>,
  reranked: Branch<K, S, P>,
  after: Branch<K, S, P>,
  index: Int,
  entry: Entry<K, S, P>,
) {
  require before.is_sound(order),
    unranked.has_unranked(before, index),
    swapped.has_other_top(unranked, index)
  require swapped.has_swapped(order, before, index, entry),
    order.is_above(swapped.tops[index], before.tops[index])
  require reranked.has_sorted_in(order, swapped, index)
  require identical(after, Branch { ..swapped, ranking: reranked.ranking, leads: after.leads })

  spec lead = before.ranking.rank(index) + 1

  require every i in 0..capacity {
    after.leads.count(i) == if i == index { lead } else { reranked.leads.count(i) }
  }

  require reranked.ranking.rank(index) < lead

  claim after.node().differs_by(order, before.node(), none, entry)

  reranking_is_sound(order, before, unranked, swapped, reranked, index)
  prove identical(reranked.tops, swapped.tops)
  prove after.has_safe_lead(order, index, after.children.at(index)) by {
    if before.tops[index] is some(loser) {
      prove every i in 0..after.tops.size {
        if i != index and after.ranking.rank(i) < lead {
          order.is_above(after.tops[i], some(loser))
        }
      }
    }
  }

  // Without these two, the search is too long for a `()` payload.
  prove every i in 0..after.tops.size { after.has_safe_lead(order, i, after.children.at(i)) }
  prove after.is_sound(order)
}

proof fn measuring_changes_nothing<K: Owned + Copy, S: Owned, P: Owned>(
  order: Order<K, S>,
  before: Branch<K, S, P>,
  after: Branch<K, S, P>,
  index: Int,
) {
  require before.is_sound(order),
    identical(after, Branch { ..before, leads: after.leads }),
    0 <= index < before.tops.size
  require every i in 0..capacity { i == index or after.leads.count(i) == before.leads.count(i) }
  require after.has_safe_lead(order, index, after.children.at(index))
  claim after.node().differs_by(order, before.node(), none, none)

  standings_are_ignored(order, before, after)
}

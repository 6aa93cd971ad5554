// Why the threshold query lists each entry that it should, once. At every step, each such entry has
// either been listed, or is in just one of the nodes that are still to be visited.
part of branch

spec data Query<K: Owned + Copy, S: Owned> {
  order: Order<K, S>,
  low: Bound<K>,
  high: Bound<K>,
  threshold: S,
}

spec fn Query.wants<K: Owned + Copy, S: Owned, P: Owned>(self, entry: Entry<K, S, P>) -> Bool {
  @order.admits(entry.key, @low, @high) and @order.scores(entry.score, @threshold)
}

// How many times a node should have the entry listed.
spec fn Query.due_from<K: Owned + Copy, S: Owned, P: Owned>(
  self,
  node: Node<K, S, P>,
  entry: Entry<K, S, P>,
) -> Int {
  opaque
  Int(@wants(entry) and node.holds(@order, entry))
}

// This and the next are the same for the tops, and for the children, that have a bit in `chosen`.
spec fn Query.due_from_tops<K: Owned + Copy, S: Owned, P: Owned>(
  self,
  branch: Branch<K, S, P>,
  chosen: u32,
  entry: Entry<K, S, P>,
) -> Int {
  opaque

  claim if chosen == 0 { result == 0 }

  index = branch.source_of(@order, :entry(entry))
  Int(
    has_bit32(chosen, index)
      and index < branch.tops.size
      and identical(branch.tops[index], some(entry))
      and @wants(entry)
  )
}

spec fn Query.due_from_children<K: Owned + Copy, S: Owned, P: Owned>(
  self,
  branch: Branch<K, S, P>,
  chosen: u32,
  entry: Entry<K, S, P>,
) -> Int {
  opaque

  claim if chosen == 0 { result == 0 }

  index = branch.source_of(@order, :entry(entry))
  if has_bit32(chosen, index) and index < branch.children.nodes().size {
    @due_from(branch.children.at(index), entry)
  } else {
    0
  }
}

spec fn Query.due_from_leaves<K: Owned + Copy, S: Owned, P: Owned>(
  self,
  visits: [Visit<Leaf<K, S, P>>],
  entry: Entry<K, S, P>,
) -> Int {
  visits.sum(visit => @due_from(:leaf(visit.node), entry))
}

spec fn Query.due_from_branches<K: Owned + Copy, S: Owned, P: Owned>(
  self,
  visits: [Visit<Branch<K, S, P>>],
  entry: Entry<K, S, P>,
) -> Int {
  visits.sum(visit => @due_from(:branch(visit.node), entry))
}

// The node is sound, and its entries meet each bound that it's said not to cross.
spec fn Query.can_visit<K: Owned + Copy, S: Owned, P: Owned>(
  self,
  node: Node<K, S, P>,
  crosses_low: Bool,
  crosses_high: Bool,
) -> Bool {
  opaque
  node.is_sound(@order) and every entry: Entry<K, S, P> {
    if node.holds(@order, entry) {
      (crosses_low or @order.admits(entry.key, @low, :unbounded))
        and (crosses_high or @order.admits(entry.key, :unbounded, @high))
    }
  }
}

spec fn Query.low_for<K: Owned + Copy, S: Owned, P: Owned>(
  self,
  visit: Visit<Branch<K, S, P>>,
) -> Bound<K> {
  if visit.crosses_low { @low } else { :unbounded }
}

spec fn Query.high_for<K: Owned + Copy, S: Owned, P: Owned>(
  self,
  visit: Visit<Branch<K, S, P>>,
) -> Bound<K> {
  if visit.crosses_high { @high } else { :unbounded }
}

spec fn Query.is_aimed<K: Owned + Copy, S: Owned, P: Owned>(
  self,
  visit: Visit<Branch<K, S, P>>,
) -> Bool {
  opaque

  claim if result {
    visit.first <= visit.node.splits.size and visit.last <= visit.node.splits.size
  }

  visit.node.starts_at(@order, @low_for(visit), visit.first)
    and visit.node.ends_at(@order, @high_for(visit), visit.last)
}

spec fn Query.can_scan<K: Owned + Copy, S: Owned, P: Owned>(
  self,
  visit: Visit<Branch<K, S, P>>,
) -> Bool {
  @is_aimed(visit) and @can_visit(:branch(visit.node), visit.crosses_low, visit.crosses_high)
}

spec fn Sweep.is_sound(self, query: Query<K, S>) -> Bool {
  (every visit in @branches {
    query.can_visit(:branch(visit.node), visit.crosses_low, visit.crosses_high)
  })
    and every visit in @leaves {
      query.can_visit(:leaf(visit.node), visit.crosses_low, visit.crosses_high)
    }
}

// How often the entry has been listed, or is due from a node that has been queued.
spec fn Sweep.due(self, query: Query<K, S>, entry: Entry<K, S, P>) -> Int {
  times_listed(@found, entry)
    + query.due_from_branches(@branches, entry)
    + query.due_from_leaves(@leaves, entry)
}

// Once the branches that are `done` are left out, that's just what's due from the root.
spec fn Sweep.is_on_course(self, query: Query<K, S>, root: Node<K, S, P>, done: Int) -> Bool {
  @is_sound(query) and 0 <= done <= @branches.size and every entry: Entry<K, S, P> {
    @due(query, entry) - query.due_from_branches(@branches[..done], entry)
      == query.due_from(root, entry)
  }
}

spec fn Sweep.extends(self, earlier: Sweep<K, S, P>) -> Bool {
  @branches.size >= earlier.branches.size
    and identical(@branches[..earlier.branches.size], earlier.branches)
}

spec fn Sweep.has_aimed(
  self,
  query: Query<K, S>,
  earlier: Sweep<K, S, P>,
  first: Int,
  end: Int,
) -> Bool {
  identical(@found, earlier.found)
    and identical(@leaves, earlier.leaves)
    and @branches.size == earlier.branches.size
    and every i in 0..@branches.size {
      (now, was) = (@branches[i], earlier.branches[i])
      identical(now.node, was.node)
        and now.crosses_low == was.crosses_low
        and now.crosses_high == was.crosses_high
        and if first <= i < end { query.is_aimed(now) }
    }
}

// `passed` has a bit for each child in the range whose top has a better rank than `done`.
spec fn has_passed<K: Owned + Copy, S: Owned, P: Owned>(
  visit: Visit<Branch<K, S, P>>,
  passed: u32,
  done: Int,
) -> Bool {
  every i in 0..capacity {
    has_bit32(passed, i) == (visit.first <= i <= visit.last and visit.node.ranking.rank(i) < done)
  }
}

// Where an entry of the branch is says which bounds it's sure to meet.
proof fn entry_is_bracketed<K: Owned + Copy, S: Owned, P: Owned>(
  query: Query<K, S>,
  visit: Visit<Branch<K, S, P>>,
  index: Int,
  entry: Entry<K, S, P>,
) {
  spec order = query.order

  require query.can_scan(visit),
    visit.node.has_matching_lists(),
    0 <= index < visit.node.tops.size,
    visit.node.count_at(order, index, :entry(entry)) > 0

  claim visit.node.source_of(order, :entry(entry)) == index, visit.node.node().holds(order, entry)
  claim if not (visit.crosses_low and index == visit.first) {
    order.admits(entry.key, query.low, :unbounded) == (index >= visit.first)
  }

  claim if not (visit.crosses_high and index == visit.last) {
    order.admits(entry.key, :unbounded, query.high) == (index <= visit.last)
  }

  branch = visit.node
  prove branch.node().holds(order, entry)
  prove branch.routes(order, entry.key, index) by {
    child_is_sound(order, branch, index)
    nothing_strays(order, branch.children.at(index), :entry(entry))
  }

  entry_has_source(order, branch, entry)
  key_has_one_route(order, branch, entry.key, index, branch.source_of(order, :entry(entry)))
  range_is_bracketed(
    order,
    branch,
    query.low_for(visit),
    query.high_for(visit),
    visit.first,
    visit.last,
    index,
    entry.key,
  )
}

proof fn top_is_passed<K: Owned + Copy, S: Owned, P: Owned>(
  query: Query<K, S>,
  visit: Visit<Branch<K, S, P>>,
  passed: u32,
  index: Int,
  top: Entry<K, S, P>,
) {
  require query.can_scan(visit),
    visit.node.has_matching_lists(),
    visit.first <= index <= visit.last,
    not has_bit32(passed, index)
  require identical(visit.node.tops[index], some(top))

  spec more = passed | (u32(1) << index)
  claim every i in 0..capacity { has_bit32(more, i) == (has_bit32(passed, i) or i == index) }
  claim every entry: Entry<K, S, P> {
    query.due_from_tops(visit.node, more, entry)
      == query.due_from_tops(visit.node, passed, entry)
        + Int(identical(entry, top) and query.wants(top))
  }

  claim (visit.crosses_low and index == visit.first)
    or query.order.admits(top.key, query.low, :unbounded)
  claim (visit.crosses_high and index == visit.last)
    or query.order.admits(top.key, :unbounded, query.high)

  entry_is_bracketed(query, visit, index, top)
}

proof fn child_is_queued<K: Owned + Copy, S: Owned, P: Owned>(
  query: Query<K, S>,
  visit: Visit<Branch<K, S, P>>,
  before: u32,
  after: u32,
  index: Int,
) {
  require query.can_scan(visit),
    visit.node.has_matching_lists(),
    visit.first <= index <= visit.last,
    has_bit32(before, index)
  require every i in 0..capacity { has_bit32(after, i) == (has_bit32(before, i) and i != index) }

  spec child = visit.node.children.at(index)
  claim query.can_visit(
    child,
    visit.crosses_low and index == visit.first,
    visit.crosses_high and index == visit.last,
  )
  claim every entry: Entry<K, S, P> {
    query.due_from_children(visit.node, before, entry)
      == query.due_from_children(visit.node, after, entry) + query.due_from(child, entry)
  }

  order = query.order
  prove child.is_sound(order) by { child_is_sound(order, visit.node, index) }
  prove every entry: Entry<K, S, P> {
    if child.holds(order, entry) {
      visit.node.source_of(order, :entry(entry)) == index
        and ((visit.crosses_low and index == visit.first)
          or order.admits(entry.key, query.low, :unbounded))
        and ((visit.crosses_high and index == visit.last)
          or order.admits(entry.key, :unbounded, query.high))
    }
  } by {
    entry_is_bracketed(query, visit, index, entry)
  }
}

// The scan stopped at rank `done`, which is past the last or has a top that failed.
proof fn scan_misses_nothing<K: Owned + Copy, S: Owned, P: Owned>(
  query: Query<K, S>,
  visit: Visit<Branch<K, S, P>>,
  passed: u32,
  chosen: u32,
  done: Int,
) {
  spec branch = visit.node
  spec stop = branch.ranking.item(done)

  require query.can_scan(visit), has_passed(visit, passed, done)
  require every i in 0..branch.tops.size {
    has_bit32(chosen, i)
      == (has_bit32(passed, i) and (done == capacity or branch.leads.count(i) <= done))
  }

  require done == capacity
    or (0 <= done < capacity
      and stop < branch.tops.size
      and if branch.tops[stop] is some(top) { not query.order.scores(top.score, query.threshold) })

  claim every entry: Entry<K, S, P> {
    query.due_from_tops(branch, passed, entry) + query.due_from_children(branch, chosen, entry)
      == query.due_from(branch.node(), entry)
  } by {
    order = query.order
    prove branch.is_sound(order)
    count_has_source(order, branch, :entry(entry))
    index = branch.source_of(order, :entry(entry))
    child_is_sound(order, branch, index)
    if branch.count_at(order, index, :entry(entry)) > 0 and query.wants(entry) {
      entry_is_bracketed(query, visit, index, entry)
      if done < capacity { rank_hides(order, branch, index, done) }
    }
  }
}

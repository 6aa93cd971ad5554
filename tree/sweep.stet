// The threshold query. It sweeps the tree a level at a time, and asks for each node's memory well
// before it reads it, so that the cache misses of a whole level overlap.
//
// A node's items are tried best first. So away from the range's two ends, each comparison either
// reports an entry or finishes a node, and a node is only reached if its top was reported.
part of branch

// How many of a node's best items to ask for ahead of time.
const lookahead = 3

// Each list starts with this much capacity, so that a typical query never has to grow one.
const starting_capacity = 32

type Sweep<K: Owned + Copy, S: Owned, P: Owned> {
  found: List<read Entry<K, S, P>> = [],
  branches: List<Visit<Branch<K, S, P>>> = [],
  leaves: List<Visit<Leaf<K, S, P>>> = [],
}

// A node that the sweep has reached, and which of the range's bounds its keys may cross.
type Visit<N> {
  node: read N,
  crosses_low: Bool,
  crosses_high: Bool,
  // In a branch, the first and the last child that may have keys in the range, once they're known.
  first: u8 = 0,
  last: u8 = 0,
}

fn Branch.beating(
  self,
  order: Order<K, S>,
  low: Bound<K>,
  high: Bound<K>,
  threshold: S,
) -> List<read Entry<K, S, P>> {
  from self
  spec query = Query { order, low, high, threshold }
  spec is_ready = @is_sound(order)

  claim if is_ready {
    every entry: Entry<K, S, P> {
      times_listed(result, entry) == query.due_from(@node(), entry)
    }
  }

  var sweep = Sweep<K, S, P> {}, done = 0
  sweep.found.reserve(starting_capacity)
  sweep.branches.reserve(starting_capacity)
  sweep.leaves.reserve(starting_capacity)
  sweep.branches.push(Visit { node: self, crosses_low: true, crosses_high: true })
  while done < sweep.branches.size {
    invariant if is_ready { sweep.is_on_course(query, @node(), done) }

    end = sweep.branches.size
    sweep.aim(done, order, low, high, threshold)
    for i in done..end {
      invariant if is_ready { sweep.is_on_course(query, @node(), i) }

      sweep.take_tops(sweep.branches[i], order, low, high, threshold)
    }

    done = end
  }

  for visit in sweep.leaves {
    leaf = visit.node
    if visit.crosses_low or visit.crosses_high {
      leaf.prefetch()
    } else {
      leaf.ranking.prefetch(leaf.entries, 0, leaf.entries.size, lookahead)
    }
  }

  var found = take sweep.found
  leaves = take sweep.leaves
  for at, visit in leaves {
    invariant if is_ready {
      every entry: Entry<K, S, P> {
        times_listed(found, entry) + query.due_from_leaves(leaves[at..], entry)
          == query.due_from(@node(), entry)
      }
    }

    prove if is_ready {
      query.can_visit(:leaf(visit.node), visit.crosses_low, visit.crosses_high)
    }

    visit.node.list_beating(
      order,
      if visit.crosses_low { low } else { :unbounded },
      if visit.crosses_high { high } else { :unbounded },
      threshold,
      edit found,
    )
  }

  found
}

// Finds which children the range covers in each branch from `done` on, and asks for the best of
// their tops.
inline fn Sweep.aim(
  edit self,
  done: Int,
  order: Order<K, S>,
  low: Bound<K>,
  high: Bound<K>,
  _threshold: S,
) {
  spec query = Query { order, low, high, threshold: _threshold }

  claim @branches.size == old @branches.size
  claim if 0 <= done <= @branches.size { @has_aimed(query, old self, done, @branches.size) }

  for i in done..@branches.size {
    invariant if 0 <= done <= @branches.size { @has_aimed(query, old self, done, i) }

    edit visit = @branches[i]
    branch = visit.node
    first = if visit.crosses_low { branch.first_child(order, low) } else { 0 }
    last = if visit.crosses_high { branch.last_child(order, high) } else { branch.splits.size }
    (visit.first, visit.last) = (u8(first), u8(last))
    branch.ranking.prefetch(branch.tops, first, last + 1, lookahead)
  }
}

// Reports a branch's tops that beat the threshold, and queues their children.
inline fn Sweep.take_tops(
  edit self,
  visit: Visit<Branch<K, S, P>>,
  order: Order<K, S>,
  low: Bound<K>,
  high: Bound<K>,
  threshold: S,
) {
  from visit
  spec query = Query { order, low, high, threshold }
  spec is_ready = query.can_scan(visit) and (old self).is_sound(query)

  claim @extends(old self)
  claim if is_ready {
    @is_sound(query) and every entry: Entry<K, S, P> {
      @due(query, entry) == (old self).due(query, entry) + query.due_from(visit.node.node(), entry)
    }
  }

  passed = report_tops(visit, order, low, high, threshold, edit @found)
  @queue_children(visit, passed, proof_only(query))
}

// Reports a branch's tops that beat the threshold. It returns the children that may hold more such
// entries, as a bit for each.
inline fn report_tops<K: Owned + Copy, S: Owned, P: Owned>(
  visit: Visit<Branch<K, S, P>>,
  order: Order<K, S>,
  low: Bound<K>,
  high: Bound<K>,
  threshold: S,
  edit found: List<read Entry<K, S, P>>,
) -> u32 {
  from visit
  spec query = Query { order, low, high, threshold }
  spec is_ready = query.can_scan(visit)

  claim if is_ready {
    every i in 0..capacity {
      if has_bit32(result, i) { visit.first <= i <= visit.last }
    }
  }

  claim if is_ready {
    every entry: Entry<K, S, P> {
      times_listed(found, entry) + query.due_from_children(visit.node, result, entry)
        == times_listed(old found, entry) + query.due_from(visit.node.node(), entry)
    }
  }

  branch = visit.node
  var ranks = branch.ranking.ranks_in(visit.first, Int(visit.last) + 1)
  var passed: u32 = 0
  prove if is_ready {
    branch.has_matching_lists() and branch.ranking.is_for(branch.tops.size)
  }

  spec var done = 0
  while ranks.take_best() is some(rank) {
    invariant every r in 0..capacity {
      ranks.has(r) == (r >= done and visit.first <= branch.ranking.item(r) <= visit.last)
    }

    invariant if is_ready { has_passed(visit, passed, done) }
    invariant if is_ready {
      every entry: Entry<K, S, P> {
        times_listed(found, entry)
          == times_listed(old found, entry) + query.due_from_tops(branch, passed, entry)
      }
    }

    index = branch.ranking.at(rank)
    top = branch.top_beating(order, index, threshold) else {
      promising = branch.leads.may_outrank(rank)
      proof if is_ready {
        scan_misses_nothing(query, visit, passed, passed & promising, rank)
      }

      return passed & promising
    }

    proof if is_ready { top_is_passed(query, visit, passed, index, top) }
    passed |= u32(1) << index
    is_outside = (visit.crosses_low and index == visit.first and not order.meets_low(top.key, low))
      or (visit.crosses_high and index == visit.last and not order.meets_high(top.key, high))
    if not is_outside { found.push(top) }
    spec done = rank + 1
  }

  proof if is_ready { scan_misses_nothing(query, visit, passed, passed, capacity) }
  passed
}

// A child's top, if it beats the threshold.
inline fn Branch.top_beating(
  self,
  order: Order<K, S>,
  index: Int,
  threshold: S,
) -> read Entry<K, S, P>? {
  from self

  top = try @tops[index]
  if order.beats(top.score, threshold) { top } else { none }
}

// Queues each child that has a bit in `chosen`.
inline fn Sweep.queue_children(
  edit self,
  visit: Visit<Branch<K, S, P>>,
  chosen: u32,
  query: ProofOnly<Query<K, S>>,
) {
  from visit
  spec is_ready = query.can_scan(visit) and (old self).is_sound(query) and every i in 0..capacity {
    if has_bit32(chosen, i) { visit.first <= i <= visit.last }
  }

  claim @extends(old self)
  claim if is_ready {
    @is_sound(query) and every entry: Entry<K, S, P> {
      @due(query, entry)
        == (old self).due(query, entry) + query.due_from_children(visit.node, chosen, entry)
    }
  }

  branch = visit.node
  var left = chosen
  while left != 0 {
    invariant every i in 0..capacity {
      if has_bit32(left, i) { has_bit32(chosen, i) }
    }

    invariant if is_ready {
      @is_sound(query) and every entry: Entry<K, S, P> {
        @due(query, entry) + query.due_from_children(branch, left, entry)
          == (old self).due(query, entry) + query.due_from_children(branch, chosen, entry)
      }
    }

    index = left.trailing_zeros()
    proof if is_ready {
      child_is_queued(query, visit, left, left & (left - 1), index)
    }

    left &= left - 1
    crosses_low = visit.crosses_low and index == visit.first
    crosses_high = visit.crosses_high and index == visit.last
    branch.children.prefetch(index)
    match branch.children {
      :leaves(leaves) => @leaves.push(Visit { node: leaves[index], crosses_low, crosses_high })
      :branches(branches) =>
        @branches.push(Visit { node: branches[index], crosses_low, crosses_high })
    }
  }
}

// The threshold query. It sweeps the tree a level at a time, and asks for each node's memory well
// before it reads it, so that the cache misses of a whole level overlap.
//
// A node's items are tried best first. So away from the range's two ends, each comparison either
// reports an entry or finishes a node, and a node is only reached if its top was reported.
part of branch

// How many of a node's best items to ask for ahead of time.
const lookahead = 3

// Each list starts with this much room, so that a typical query never has to grow one.
const starting_room = 32

type Sweep<K: Owned + Copy, S: Owned, P: Owned> {
  found: List<read Entry<K, S, P>> = [],
  branches: List<Visit<Branch<K, S, P>>> = [],
  leaves: List<Visit<Leaf<K, S, P>>> = [],
}

// A node that the sweep has reached, and which of the range's bounds its keys may cross.
type Visit<N> {
  node: read N,
  crosses_low: Bool,
  crosses_high: Bool,
  // In a branch, the first and the last child that may have keys in the range, once they're known.
  first: u8 = 0,
  last: u8 = 0,
}

fn Branch.beating(
  self,
  order: Order<K, S>,
  low: Bound<K>,
  high: Bound<K>,
  threshold: S,
) -> List<read Entry<K, S, P>> {
  from self

  var sweep = Sweep<K, S, P> {}, done = 0
  sweep.found.reserve(starting_room)
  sweep.branches.reserve(starting_room)
  sweep.leaves.reserve(starting_room)
  sweep.branches.push(Visit { node: self, crosses_low: true, crosses_high: true })
  while done < sweep.branches.size {
    end = sweep.branches.size
    for edit visit in sweep.branches[done..] { aim(edit visit, order, low, high) }
    for i in done..end {
      sweep.take_tops(sweep.branches[i], order, low, high, threshold)
    }

    done = end
  }

  for visit in sweep.leaves {
    leaf = visit.node
    if visit.crosses_low or visit.crosses_high {
      leaf.prefetch()
    } else {
      leaf.ranking.prefetch(leaf.entries, 0, leaf.entries.size, lookahead)
    }
  }

  for visit in sweep.leaves {
    var ranks = visit.node.ranks_in(
      order,
      if visit.crosses_low { low } else { :unbounded },
      if visit.crosses_high { high } else { :unbounded },
    )
    while ranks.take_best() is some(rank) {
      entry = visit.node.ranked(rank)
      if not order.beats(entry.score, threshold) { break }
      sweep.found.push(entry)
    }
  }

  take sweep.found
}

// Finds which of a branch's children the range covers, and asks for the best of their tops.
inline fn aim<K: Owned + Copy, S: Owned, P: Owned>(
  edit visit: Visit<Branch<K, S, P>>,
  order: Order<K, S>,
  low: Bound<K>,
  high: Bound<K>,
) {
  branch = visit.node
  first = if visit.crosses_low { branch.first_child(order, low) } else { 0 }
  last = if visit.crosses_high { branch.last_child(order, high) } else { branch.splits.size }
  (visit.first, visit.last) = (u8(first), u8(last))
  branch.ranking.prefetch(branch.tops, first, last + 1, lookahead)
}

// Reports a branch's tops that beat the threshold, and queues their children.
inline fn Sweep.take_tops(
  edit self,
  visit: Visit<Branch<K, S, P>>,
  order: Order<K, S>,
  low: Bound<K>,
  high: Bound<K>,
  threshold: S,
) {
  from visit

  branch = visit.node
  var ranks = branch.ranking.ranks_in(visit.first, Int(visit.last) + 1)
  var passed: u32 = 0
  while ranks.take_best() is some(rank) {
    index = branch.ranking.at(rank)
    if branch.tops[index] is not some(top) or not order.beats(top.score, threshold) {
      passed &= branch.leads.may_outrank(rank)
      break
    }

    passed |= u32(1) << index
    is_outside = (visit.crosses_low and index == visit.first and not order.meets_low(top.key, low))
      or (visit.crosses_high and index == visit.last and not order.meets_high(top.key, high))
    if not is_outside { @found.push(top) }
  }

  while passed != 0 {
    index = passed.trailing_zeros()
    passed &= passed - 1
    crosses_low = visit.crosses_low and index == visit.first
    crosses_high = visit.crosses_high and index == visit.last
    branch.children.prefetch(index)
    match branch.children {
      :leaves(leaves) => @leaves.push(Visit { node: leaves[index], crosses_low, crosses_high })
      :branches(branches) =>
        @branches.push(Visit { node: branches[index], crosses_low, crosses_high })
    }
  }
}

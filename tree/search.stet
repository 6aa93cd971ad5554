// The queries, which only read the tree.
part of branch

fn Branch.find(self, order: Order<K, S>, key: K) -> read Entry<K, S, P>? {
  from self

  @find_in_child(order, @child_for(order, key), key)
}

fn Branch.find_in_child(self, order: Order<K, S>, index: Int, key: K) -> read Entry<K, S, P>? {
  from self

  top = try @tops[index]
  if order.is_same_key(top.key, key) { return top }
  match @children {
    :leaves(leaves) => leaves[index].find(order, key)
    :branches(branches) => branches[index].find(order, key)
  }
}

// The first and the last child that may have keys in a range.
fn Branch.span(self, order: Order<K, S>, low: Bound<K>, high: Bound<K>) -> (Int, Int) {
  first = match low {
    :unbounded => 0
    :inclusive(limit) | :exclusive(limit) => @child_for(order, limit)
  }

  last = match high {
    :unbounded => @splits.size
    :inclusive(limit) => @child_for(order, limit)
    :exclusive(limit) => @splits.partition_point(split => order.is_before(split, limit))
  }

  (first, last)
}

// Improves on `best` with any entry in the range that outranks it. Only the first and the last
// child can cross a bound, so the search only goes down the two paths that lead to the range's
// ends.
fn Branch.find_best(
  self,
  order: Order<K, S>,
  low: Bound<K>,
  high: Bound<K>,
  edit best: read Entry<K, S, P>?,
) {
  from self

  (first, last) = @span(order, low, high)
  var ranks = @ranking.ranks_in(first, last + 1), opens_first = false, opens_last = false
  while ranks.take_best() is some(rank) {
    index = @ranking.at(rank)
    top = @tops[index] else break
    if best is some(rival) and order.outranks(rival, top) { break }
    if index == first and not order.meets_low(top.key, low) {
      opens_first = true
    } else if index == last and not order.meets_high(top.key, high) {
      opens_last = true
    } else {
      best = top
      break
    }
  }

  if first == last {
    if opens_first or opens_last { @children.find_best(order, first, low, high, edit best) }
    return
  }

  if opens_first {
    @children.find_best(order, first, low, :unbounded, edit best)
  }

  if opens_last {
    @children.find_best(order, last, :unbounded, high, edit best)
  }
}

fn Children.find_best(
  self,
  order: Order<K, S>,
  index: Int,
  low: Bound<K>,
  high: Bound<K>,
  edit best: read Entry<K, S, P>?,
) {
  from self

  match self {
    :branches(branches) => branches[index].find_best(order, low, high, edit best)
    :leaves(leaves) => {
      leaf = leaves[index]
      var ranks = leaf.ranks_in(order, low, high)
      entry = leaf.ranked(ranks.take_best() else return)
      if best is not some(rival) or order.outranks(entry, rival) { best = entry }
    }
  }
}

// Adds to `found` the entries in the range that beat the threshold. A node's items are tried best
// first, so away from the range's two ends, each comparison either reports an entry or ends a node.
fn Branch.collect(
  self,
  order: Order<K, S>,
  low: Bound<K>,
  high: Bound<K>,
  threshold: S,
  edit found: List<read Entry<K, S, P>>,
) {
  from self

  (first, last) = @span(order, low, high)
  var ranks = @ranking.ranks_in(first, last + 1)
  while ranks.take_best() is some(rank) {
    index = @ranking.at(rank)
    top = @tops[index] else break
    if not order.beats(top.score, threshold) { break }
    own_low = if index == first { low } else { :unbounded }
    own_high = if index == last { high } else { :unbounded }
    if order.is_within(top.key, own_low, own_high) { found.push(top) }
    match @children {
      :branches(branches) =>
        branches[index].collect(order, own_low, own_high, threshold, edit found)
      :leaves(leaves) => {
        leaf = leaves[index]
        var entries = leaf.ranks_in(order, own_low, own_high)
        while entries.take_best() is some(entry_rank) {
          entry = leaf.ranked(entry_rank)
          if not order.beats(entry.score, threshold) { break }
          found.push(entry)
        }
      }
    }
  }
}

// Finds the entry with a key, or the best one in a range.
part of branch

fn Branch.find(self, order: Order<K, S>, key: K) -> read Entry<K, S, P>? {
  from self
  claim if @is_laid_out(order) and order.spans(@span, key) and succeeds {
    comparisons() <= @node().descent_cost(2) + 1
  }

  claim if result is not none or (@is_laid_out(order) and order.spans(@span, key)) {
    @node().answers(order, key, result)
  }

  @find_in_child(order, @child_for(order, key), key)
}

fn Branch.find_in_child(self, order: Order<K, S>, index: Int, key: K) -> read Entry<K, S, P>? {
  from self
  spec is_ready = @is_laid_out(order) and @routes(order, key, index)

  claim if is_ready and succeeds {
    comparisons() <= @node().descent_cost(2) + 1 - halvings(@splits.size)
  }

  claim if result is not none or is_ready { @node().answers(order, key, result) }

  proof {
    child_is_node(@children, index)
    child_is_counted(order, self, index)
    if is_ready {
      child_is_sound(order, self, index)
      path_cost_falls(order, self, index)
      key_is_local(order, self, index, key)
    }
  }

  @tops.prefetch(index)
  @children.prefetch_keys(index)
  top = try @tops[index]
  if order.is_same_key(top.key, key) { return top }
  match @children {
    :leaves(leaves) => leaves[index].find(order, key)
    :branches(branches) => branches[index].find(order, key)
  }
}

// The first child that may have keys in a range.
inline fn Branch.first_child(self, order: Order<K, S>, low: Bound<K>) -> Int {
  claim comparisons() <= per_bound(low, :unbounded, halvings(@splits.size))
  claim @starts_at(order, low, result)

  match low {
    :unbounded => 0
    :inclusive(limit) | :exclusive(limit) => @child_for(order, limit)
  }
}

// The last child that may have keys in a range.
inline fn Branch.last_child(self, order: Order<K, S>, high: Bound<K>) -> Int {
  claim comparisons() <= per_bound(:unbounded, high, halvings(@splits.size))
  claim @ends_at(order, high, result)

  match high {
    :unbounded => @splits.size
    :inclusive(limit) => @child_for(order, limit)
    :exclusive(limit) => {
      @prefetch_splits()
      bisect(@splits.size, index => order.is_before(@splits[index], limit))
    }
  }
}

// Improves on `best` with any entry in the range that outranks it. Only the first and the last
// child can cross a bound, so the search only goes down the two paths that lead to the range's
// ends.
fn Branch.find_best(
  self,
  order: Order<K, S>,
  low: Bound<K>,
  high: Bound<K>,
  edit best: read Entry<K, S, P>?,
) {
  from self
  spec is_ready = @is_sound(order)

  claim if is_ready and succeeds {
    comparisons() <= per_bound(low, high, @node().descent_cost(8)) + 3
  }

  claim if is_ready { @node().improves(order, low, high, old best, best) }
  claim if is_ready { @node().yields_to(order, low, high, best) }

  (first, last) = (@first_child(order, low), @last_child(order, high))
  @children.prefetch(first)
  @children.prefetch(last)
  cutoff = @scan_tops(order, low, high, first, last, edit best)
  @search_ends(order, low, high, first, last, cutoff, edit best)
}

// Tries the tops of the children from `first` to `last`, best first, and passes over any that are
// outside the range. It stops at the first that improves on `best` or can't, and returns its rank.
// Nothing that this top outranks is of any use.
inline fn Branch.scan_tops(
  self,
  order: Order<K, S>,
  low: Bound<K>,
  high: Bound<K>,
  first: Int,
  last: Int,
  edit best: read Entry<K, S, P>?,
) -> Int {
  from self
  spec is_ready = @is_sound(order) and @starts_at(order, low, first) and @ends_at(order, high, last)

  claim if is_ready and succeeds { comparisons() <= per_bound(low, high, 4) + 3 }
  claim if is_ready { @node().improves(order, low, high, old best, best) }
  claim if is_ready { @has_scanned(order, low, high, first, last, result, best) }

  var ranks = @ranking.ranks_in(first, last + 1)
  spec var done = 0
  while ranks.take_best() is some(rank) {
    invariant 0 <= done <= capacity and identical(best, old best)
    invariant every r in 0..capacity {
      ranks.has(r) == (r >= done and first <= @ranking.item(r) <= last)
    }

    invariant if is_ready { @has_passed_over(order, low, high, first, last, done) }
    invariant if is_ready {
      comparisons()
        <= 4 * Int(low is not :unbounded and @ranking.rank(first) < done)
          + 4 * Int(high is not :unbounded and @ranking.rank(last) < done)
    }

    index = @ranking.at(rank)
    top = @tops[index] else return rank
    if best is some(rival) and not order.outranks(top, rival) { return rank }
    proof if is_ready {
      child_is_laid_out(order, self, index)
      child_is_counted(order, self, index)
      range_is_bracketed(order, self, low, high, first, last, index, top.key)
    }

    is_outside = (index == first and not order.meets_low(top.key, low))
      or (index == last and not order.meets_high(top.key, high))
    if not is_outside {
      best = top
      return rank
    }

    spec done = rank + 1
  }

  capacity
}

// Whether a child may hold something better than the top with this rank.
inline fn Branch.may_outrank(self, index: Int, rank: Int) -> Bool {
  claim result == (@ranking.rank(index) < rank and @leads.count(index) <= rank)

  @leads.of(index) <= rank and @ranking.rank_of(index) < rank
}

// Goes down into the first and the last child, unless the scan's `cutoff` rules them out.
inline fn Branch.search_ends(
  self,
  order: Order<K, S>,
  low: Bound<K>,
  high: Bound<K>,
  first: Int,
  last: Int,
  cutoff: Int,
  edit best: read Entry<K, S, P>?,
) {
  from self
  spec is_ready = @is_sound(order)
    and @starts_at(order, low, first)
    and @ends_at(order, high, last)
    and @has_scanned(order, low, high, first, last, cutoff, old best)

  claim if is_ready and succeeds {
    comparisons() <= per_bound(low, high, @node().descent_cost(8) - halvings(@splits.size) - 4)
  }

  claim if is_ready { @node().improves(order, low, high, old best, best) }
  claim if is_ready { @node().yields_to(order, low, high, best) }

  proof if is_ready {
    scan_settles(order, self, low, high, first, last, cutoff, best)
    child_is_sound(order, self, last)
    path_cost_falls(order, self, first)
    path_cost_falls(order, self, last)
  }

  // Nothing outranks the best top of all, and a range that ends before it starts has no children.
  if cutoff == 0 or first > last {
    proof if is_ready {
      search_is_complete(order, self, low, high, first, last, best, best, best)
    }

    return
  }

  opens_first = @may_outrank(first, cutoff)
  if opens_first { @children.prefetch_keys(first) }
  if first == last {
    if opens_first { @children.find_best(order, first, low, high, edit best) }
    proof if is_ready {
      child_improves(order, self, low, high, first, last, first, old best, old best, best)
      search_is_complete(order, self, low, high, first, last, old best, best, best)
    }

    return
  }

  opens_last = @may_outrank(last, cutoff)
  if opens_last { @children.prefetch_keys(last) }
  if opens_first {
    @children.find_best(order, first, low, :unbounded, edit best)
  }

  spec runner_up = best
  if opens_last {
    @children.find_best(order, last, :unbounded, high, edit best)
  }

  proof if is_ready {
    child_improves(order, self, low, high, first, last, first, old best, old best, runner_up)
    child_improves(order, self, low, high, first, last, last, old best, runner_up, best)
    search_is_complete(order, self, low, high, first, last, old best, runner_up, best)
  }
}

fn Children.find_best(
  self,
  order: Order<K, S>,
  index: Int,
  low: Bound<K>,
  high: Bound<K>,
  edit best: read Entry<K, S, P>?,
) {
  from self
  spec is_ready = 0 <= index < @nodes().size and @at(index).is_sound(order)

  claim if is_ready and succeeds {
    comparisons() <= per_bound(low, high, @at(index).descent_cost(8)) + 3
  }

  claim if is_ready { @at(index).improves(order, low, high, old best, best) }
  claim if is_ready { @at(index).yields_to(order, low, high, best) }

  proof child_is_node(self, index)
  match self {
    :branches(branches) => branches[index].find_best(order, low, high, edit best)
    :leaves(leaves) => {
      entry = leaves[index].best(order, low, high) else return
      if best is not some(rival) or order.outranks(entry, rival) { best = entry }
    }
  }
}

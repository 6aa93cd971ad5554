// Finds the entry with a key, or the best one in a range.
part of branch

fn Branch.find(self, order: Order<K, S>, key: K) -> read Entry<K, S, P>? {
  from self
  claim if @is_laid_out(order) and order.spans(@span, key) and succeeds {
    comparisons() <= @node().descent_cost(2) + 1
  }

  claim if result is not none or (@is_laid_out(order) and order.spans(@span, key)) {
    @node().answers(order, key, result)
  }

  @find_in_child(order, @child_for(order, key), key)
}

fn Branch.find_in_child(self, order: Order<K, S>, index: Int, key: K) -> read Entry<K, S, P>? {
  from self
  spec is_ready = @is_laid_out(order) and @routes(order, key, index)

  claim if is_ready and succeeds {
    comparisons() <= @node().descent_cost(2) + 1 - halvings(@splits.size)
  }

  claim if result is not none or is_ready { @node().answers(order, key, result) }

  proof {
    child_is_node(@children, index)
    child_is_counted(order, self, index)
    if is_ready {
      child_is_sound(order, self, index)
      path_cost_falls(order, self, index)
      key_is_local(order, self, index, key)
    }
  }

  @tops.prefetch(index)
  @children.prefetch_keys(index)
  top = try @tops[index]
  if order.is_same_key(top.key, key) { return top }
  match @children {
    :leaves(leaves) => leaves[index].find(order, key)
    :branches(branches) => branches[index].find(order, key)
  }
}

// The first child that may have keys in a range.
inline fn Branch.first_child(self, order: Order<K, S>, low: Bound<K>) -> Int {
  claim comparisons() <= per_bound(low, :unbounded, halvings(@splits.size))
  claim @starts_at(order, low, result)

  match low {
    :unbounded => 0
    :inclusive(limit) | :exclusive(limit) => @child_for(order, limit)
  }
}

// The last child that may have keys in a range.
inline fn Branch.last_child(self, order: Order<K, S>, high: Bound<K>) -> Int {
  claim comparisons() <= per_bound(:unbounded, high, halvings(@splits.size))
  claim @ends_at(order, high, result)

  match high {
    :unbounded => @splits.size
    :inclusive(limit) => @child_for(order, limit)
    :exclusive(limit) => {
      @prefetch_splits()
      bisect(@splits.size, index => order.is_before(@splits[index], limit))
    }
  }
}

// Improves on `best` with any entry in the range that outranks it. Only the first and the last
// child can cross a bound, so the search only goes down the two paths that lead to the range's
// ends.
fn Branch.find_best(
  self,
  order: Order<K, S>,
  low: Bound<K>,
  high: Bound<K>,
  edit best: read Entry<K, S, P>?,
) {
  from self
  spec is_ready = @is_sound(order)

  claim if is_ready and succeeds {
    comparisons() <= per_bound(low, high, @node().descent_cost(8)) + 3
  }

  claim if is_ready { @node().improves(order, low, high, old best, best) }
  claim if is_ready { @node().yields_to(order, low, high, best) }

  (first, last) = (@first_child(order, low), @last_child(order, high))
  @children.prefetch(first)
  @children.prefetch(last)
  var ranks = @ranking.ranks_in(first, last + 1), opens_first = false, opens_last = false

  // The rank of the top that ended the scan. Nothing that it outranks is of any use.
  var cutoff = capacity
  spec var done = 0
  while ranks.take_best() is some(rank) {
    invariant 0 <= done <= capacity and cutoff == capacity and identical(best, old best)
    invariant every r in 0..capacity {
      ranks.has(r) == (r >= done and first <= @ranking.item(r) <= last)
    }

    invariant if opens_first or opens_last { first <= last }
    invariant (not opens_first or low is not :unbounded)
      and (not opens_last or high is not :unbounded)
    invariant if is_ready {
      (not opens_first or @ranking.rank(first) < done)
        and (not opens_last or @ranking.rank(last) < done)
    }

    invariant if is_ready and opens_first and opens_last { first < last }
    invariant if is_ready {
      comparisons()
        <= per_bound(low, high, halvings(@splits.size))
          + 4 * (Int(opens_first) + Int(opens_last))
          + Int(opens_last and first == last and low is not :unbounded)
    }

    invariant if is_ready {
      every i in first..last + 1 {
        if @ranking.rank(i) < done {
          ((i == first and opens_first) or (i == last and opens_last))
            and @has_top_outside(order, low, high, i)
        }
      }
    }

    index = @ranking.at(rank)
    spec done = rank
    proof if is_ready and @tops[index] is some(held) {
      child_is_laid_out(order, self, index)
      range_is_bracketed(order, self, low, high, first, last, index, held.key)
    }

    top = @tops[index] else break
    if best is not some(rival) or order.outranks(top, rival) {
      if index == first and not order.meets_low(top.key, low) {
        opens_first = true
        spec done = rank + 1
        continue
      }

      if index == last and not order.meets_high(top.key, high) {
        opens_last = true
        spec done = rank + 1
        continue
      }

      best = top
    }

    cutoff = rank
    break
  }

  prove if is_ready {
    comparisons() <= per_bound(low, high, halvings(@splits.size) + 5) + 3
  }

  opens_first = opens_first and @leads.of(first) <= cutoff
  opens_last = opens_last and @leads.of(last) <= cutoff
  prove (not opens_first or low is not :unbounded) and (not opens_last or high is not :unbounded)
  spec leader = best
  proof if is_ready {
    child_is_counted(order, self, @ranking.item(done))
    prove @node().improves(order, low, high, old best, best)
    prove every i in first..last + 1 {
      @top_yields_to(order, low, high, i, best)
        and ((i == first and opens_first)
          or (i == last and opens_last)
          or @children.at(i).yields_to(order, low, high, best))
    } by {
      scan_settles(order, self, low, high, i, done, cutoff, best)
    }

    child_is_sound(order, self, first)
    child_is_sound(order, self, last)
    path_cost_falls(order, self, first)
    path_cost_falls(order, self, last)
  }

  if opens_first { @children.prefetch_keys(first) }
  if opens_last { @children.prefetch_keys(last) }
  if first == last {
    if opens_first or opens_last { @children.find_best(order, first, low, high, edit best) }
    proof if is_ready {
      child_improves(order, self, low, high, first, last, first, old best, leader, best)
      search_is_complete(order, self, low, high, first, last, leader, best, best)
    }

    return
  }

  if opens_first {
    @children.find_best(order, first, low, :unbounded, edit best)
  }

  spec runner_up = best
  if opens_last {
    @children.find_best(order, last, :unbounded, high, edit best)
  }

  proof if is_ready {
    if first < last {
      child_improves(order, self, low, high, first, last, first, old best, leader, runner_up)
      child_improves(order, self, low, high, first, last, last, old best, runner_up, best)
    }

    search_is_complete(order, self, low, high, first, last, leader, runner_up, best)
  }
}

fn Children.find_best(
  self,
  order: Order<K, S>,
  index: Int,
  low: Bound<K>,
  high: Bound<K>,
  edit best: read Entry<K, S, P>?,
) {
  from self
  spec is_ready = 0 <= index < @nodes().size and @at(index).is_sound(order)

  claim if is_ready and succeeds {
    comparisons() <= per_bound(low, high, @at(index).descent_cost(8)) + 3
  }

  claim if is_ready { @at(index).improves(order, low, high, old best, best) }
  claim if is_ready { @at(index).yields_to(order, low, high, best) }

  proof child_is_node(self, index)
  match self {
    :branches(branches) => branches[index].find_best(order, low, high, edit best)
    :leaves(leaves) => {
      entry = leaves[index].best(order, low, high) else return
      if best is not some(rival) or order.outranks(entry, rival) { best = entry }
    }
  }
}

// Why a search for the best may skip the children that it does.
part of branch

// A range's low bound falls in this child.
spec fn Branch.starts_at(self, order: Order<K, S>, low: Bound<K>, index: Int) -> Bool {
  0 <= index <= @splits.size and match low {
    :unbounded => index == 0
    :inclusive(limit) | :exclusive(limit) => (index == 0
        or not order.keys(limit, @splits[index - 1]))
      and (index == @splits.size or order.keys(limit, @splits[index]))
  }
}

spec fn Branch.ends_at(self, order: Order<K, S>, high: Bound<K>, index: Int) -> Bool {
  0 <= index <= @splits.size
    and (index == 0 or order.admits(@splits[index - 1], :unbounded, high))
    and (index == @splits.size or not order.admits(@splits[index], :unbounded, high))
}

proof fn range_is_bracketed<K: Owned + Copy, S: Owned, P: Owned>(
  order: Order<K, S>,
  branch: Branch<K, S, P>,
  low: Bound<K>,
  high: Bound<K>,
  first: Int,
  last: Int,
  index: Int,
  key: K,
) {
  require branch.is_laid_out(order), branch.routes(order, key, index)
  require branch.starts_at(order, low, first), branch.ends_at(order, high, last)
  claim if index != first { order.admits(key, low, :unbounded) == (index > first) }
  claim if index != last { order.admits(key, :unbounded, high) == (index < last) }

  if index != first {
    spans_are_in_order(order, branch, min(index, first), max(index, first))
  }

  if index != last {
    spans_are_in_order(order, branch, min(index, last), max(index, last))
  }
}

// `after` is at least as good as `before`.
spec fn is_progress<K: Owned + Copy, S: Owned, P: Owned>(
  order: Order<K, S>,
  before: Entry<K, S, P>?,
  after: Entry<K, S, P>?,
) -> Bool {
  identical(before, after) or if before is some(earlier) { order.is_no_worse(after, earlier) }
}

// `after` is either `before`, or an entry here that's in the range and at least as good.
spec fn Node.improves(
  self,
  order: Order<K, S>,
  low: Bound<K>,
  high: Bound<K>,
  before: Entry<K, S, P>?,
  after: Entry<K, S, P>?,
) -> Bool {
  opaque

  claim if identical(before, after) { result }

  identical(before, after)
    or (after is some(best)
      and @holds(order, best)
      and order.admits(best.key, low, high)
      and is_progress(order, before, after))
}

// No entry here that's in the range outranks `best`.
spec fn Node.yields_to(
  self,
  order: Order<K, S>,
  low: Bound<K>,
  high: Bound<K>,
  best: Entry<K, S, P>?,
) -> Bool {
  opaque
  every entry: Entry<K, S, P> {
    if @holds(order, entry) and order.admits(entry.key, low, high) {
      order.is_no_worse(best, entry)
    }
  }
}

spec fn Branch.has_top_outside(
  self,
  order: Order<K, S>,
  low: Bound<K>,
  high: Bound<K>,
  index: Int,
) -> Bool {
  0 <= index < @tops.size and @tops[index] is some(top) and not order.admits(top.key, low, high)
}

spec fn Branch.top_yields_to(
  self,
  order: Order<K, S>,
  low: Bound<K>,
  high: Bound<K>,
  index: Int,
  best: Entry<K, S, P>?,
) -> Bool {
  opaque
  if 0 <= index < @tops.size and @tops[index] is some(top) and order.admits(top.key, low, high) {
    order.is_no_worse(best, top)
  }
}

// Each top from `first` to `last` with a better rank than `done` is beyond one of the range's ends.
spec fn Branch.has_passed_over(
  self,
  order: Order<K, S>,
  low: Bound<K>,
  high: Bound<K>,
  first: Int,
  last: Int,
  done: Int,
) -> Bool {
  every i in first..last + 1 {
    if @ranking.rank(i) < done {
      ((i == first and low is not :unbounded) or (i == last and high is not :unbounded))
        and @has_top_outside(order, low, high, i)
    }
  }
}

// The scan stopped at rank `cutoff`: past the last rank, at a vacant top, or at one that's no
// better than `best`.
spec fn Branch.has_scanned(
  self,
  order: Order<K, S>,
  low: Bound<K>,
  high: Bound<K>,
  first: Int,
  last: Int,
  cutoff: Int,
  best: Entry<K, S, P>?,
) -> Bool {
  stop = @ranking.item(cutoff)
  @has_passed_over(order, low, high, first, last, cutoff)
    and (cutoff == capacity
      or (0 <= cutoff < capacity
        and stop < @tops.size
        and if @tops[stop] is some(top) { order.is_no_worse(best, top) }))
}

// After a scan, only a child that may outrank the cutoff can hold anything better than `best`.
proof fn scan_settles<K: Owned + Copy, S: Owned, P: Owned>(
  order: Order<K, S>,
  branch: Branch<K, S, P>,
  low: Bound<K>,
  high: Bound<K>,
  first: Int,
  last: Int,
  cutoff: Int,
  best: Entry<K, S, P>?,
) {
  require branch.is_sound(order), 0 <= first, last < branch.tops.size
  require branch.has_scanned(order, low, high, first, last, cutoff, best)
  claim every i in first..last + 1 {
    branch.top_yields_to(order, low, high, i, best)
      and ((branch.ranking.rank(i) < cutoff and branch.leads.count(i) <= cutoff)
        or branch.children.at(i).yields_to(order, low, high, best))
  } by {
    if cutoff < branch.tops.size { rank_hides(order, branch, i, cutoff) }
  }
}

// What the top with this rank is known to be above.
proof fn rank_hides<K: Owned + Copy, S: Owned, P: Owned>(
  order: Order<K, S>,
  branch: Branch<K, S, P>,
  index: Int,
  rank: Int,
) {
  require branch.is_ordered(order), 0 <= index < branch.tops.size, 0 <= rank < branch.tops.size

  spec top = branch.tops[branch.ranking.item(rank)]

  claim if rank < branch.ranking.rank(index) { order.is_above(top, branch.tops[index]) }
  claim if rank <= branch.ranking.rank(index) or rank < branch.leads.count(index) {
    branch.children.at(index).is_below(order, top)
  }
}

// A child is searched without any bound that it can't cross.
proof fn child_improves<K: Owned + Copy, S: Owned, P: Owned>(
  order: Order<K, S>,
  branch: Branch<K, S, P>,
  low: Bound<K>,
  high: Bound<K>,
  first: Int,
  last: Int,
  index: Int,
  start: Entry<K, S, P>?,
  before: Entry<K, S, P>?,
  after: Entry<K, S, P>?,
) {
  require branch.is_laid_out(order),
    branch.starts_at(order, low, first),
    branch.ends_at(order, high, last),
    first <= index <= last

  spec child = branch.children.at(index)
  spec own_low = if index == first { low } else { :unbounded }
  spec own_high = if index == last { high } else { :unbounded }

  require branch.node().improves(order, low, high, start, before),
    child.improves(order, own_low, own_high, before, after)

  claim branch.node().improves(order, low, high, start, after), is_progress(order, before, after)
  claim if child.yields_to(order, own_low, own_high, after) {
    child.yields_to(order, low, high, after)
  }

  child_is_counted(order, branch, index)
  if not identical(before, after) and after is some(best) {
    nothing_strays(order, child, :entry(best))
    range_is_bracketed(order, branch, low, high, first, last, index, best.key)
  }
}

// The best so far was `leader` after the scan, and `runner_up` after the first child's search.
proof fn search_is_complete<K: Owned + Copy, S: Owned, P: Owned>(
  order: Order<K, S>,
  branch: Branch<K, S, P>,
  low: Bound<K>,
  high: Bound<K>,
  first: Int,
  last: Int,
  leader: Entry<K, S, P>?,
  runner_up: Entry<K, S, P>?,
  best: Entry<K, S, P>?,
) {
  require branch.is_laid_out(order),
    branch.starts_at(order, low, first),
    branch.ends_at(order, high, last)
  require is_progress(order, leader, runner_up), is_progress(order, runner_up, best)
  require every i in first..last + 1 {
    child = branch.children.at(i)
    branch.top_yields_to(order, low, high, i, leader)
      and (child.yields_to(order, low, high, leader)
        or child.yields_to(order, low, high, runner_up)
        or child.yields_to(order, low, high, best))
  }

  claim branch.node().yields_to(order, low, high, best)

  prove every entry: Entry<K, S, P> {
    if branch.node().holds(order, entry) and order.admits(entry.key, low, high) {
      order.is_no_worse(best, entry)
    }
  } by {
    entry_has_source(order, branch, entry)
    index = branch.source_of(order, :entry(entry))
    range_is_bracketed(order, branch, low, high, first, last, index, entry.key)
  }
}

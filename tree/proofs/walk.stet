// Why a frontier hands out each entry of its range once, best first. Each entry that's left is
// counted by just one candidate, and is that candidate or is outranked by it.
part of branch

// The entry is a top that has one of these ranks, or is in such a top's child.
spec fn Branch.holds_under(self, order: Order<K, S>, ranks: Ranks, entry: Entry<K, S, P>) -> Bool {
  opaque
  @node().holds(order, entry) and ranks.has(@ranking.rank(@source_of(order, :entry(entry))))
}

spec fn Followers.count(self, order: Order<K, S>, entry: Entry<K, S, P>) -> Int {
  match self {
    :nobody => 0
    :in_leaf(leaf, ranks) => Int(leaf.holds_among(order, ranks, entry))
    :in_branch(branch, index, ranks) => Int(branch.holds_under(order, ranks, entry)) + Int(
      0 <= index < branch.children.nodes().size and branch.children.at(index).holds(order, entry)
    )
  }
}

spec fn Followers.is_sound(self, order: Order<K, S>) -> Bool {
  match self {
    :nobody => true
    :in_leaf(leaf, ranks) => leaf.is_sound(order) and ranks.is_within(leaf.entries.size)
    :in_branch(branch, index, ranks) =>
      branch.is_sound(order) and 0 <= index < branch.tops.size and ranks.is_within(branch.tops.size)
  }
}

// How many times the candidate stands for the entry.
spec fn Candidate.count(self, order: Order<K, S>, entry: Entry<K, S, P>) -> Int {
  opaque

  claim result >= 0

  Int(identical(entry, @entry)) + @followers.count(order, entry)
}

spec fn Candidate.is_sound(self, order: Order<K, S>) -> Bool {
  opaque
  @followers.is_sound(order) and every entry: Entry<K, S, P> {
    if @followers.count(order, entry) > 0 { order.prefers(@entry, entry) }
  }
}

spec fn count_for<K: Owned + Copy, S: Owned, P: Owned>(
  order: Order<K, S>,
  candidate: Candidate<K, S, P>?,
  entry: Entry<K, S, P>,
) -> Int {
  if candidate is some(held) { held.count(order, entry) } else { 0 }
}

spec fn count_among<K: Owned + Copy, S: Owned, P: Owned>(
  order: Order<K, S>,
  candidates: [Candidate<K, S, P>],
  entry: Entry<K, S, P>,
) -> Int {
  candidates.sum(candidate => candidate.count(order, entry))
}

// The same, but 0 unless the entry comes after the place.
spec fn count_after<K: Owned + Copy, S: Owned, P: Owned>(
  order: Order<K, S>,
  candidates: [Candidate<K, S, P>],
  place: Place<K, S>,
  entry: Entry<K, S, P>,
) -> Int {
  if order.follows(entry, place) { count_among(order, candidates, entry) } else { 0 }
}

spec fn are_sound<K: Owned + Copy, S: Owned, P: Owned>(
  order: Order<K, S>,
  candidates: [Candidate<K, S, P>],
) -> Bool {
  every candidate in candidates { candidate.is_sound(order) }
}

spec fn Frontier.count(self, entry: Entry<K, S, P>) -> Int {
  count_among(@order, @candidates.items(), entry)
}

spec fn Frontier.is_ordered(self) -> Bool {
  @order.is_lawful()
    and are_sound(@order, @candidates.items())
    and is_heap(@candidates.items(), (a, b) => @order.prefers(a.entry, b.entry))
}

// The entry is still to be handed out.
pub spec fn Frontier.holds(self, entry: Entry<K, S, P>) -> Bool {
  opaque
  @count(entry) > 0
}

// It's in order, and counts no key twice.
pub spec fn Frontier.is_sound(self) -> Bool {
  opaque

  claim if result { @order.is_lawful() }

  @is_ordered()
    and (every entry: Entry<K, S, P> { @count(entry) <= 1 })
    and every a: Entry<K, S, P> {
      every b: Entry<K, S, P> {
        if @holds(a) and @holds(b) and @order.matches(a.key, b.key) { identical(a, b) }
      }
    }
}

// `rest` is `ranks` without its best, which is `rank`.
proof fn best_top_leads<K: Owned + Copy, S: Owned, P: Owned>(
  order: Order<K, S>,
  branch: Branch<K, S, P>,
  ranks: Ranks,
  rank: Int,
  rest: Ranks,
) {
  require branch.is_sound(order), ranks.is_within(branch.tops.size), ranks.starts_with(rank, rest)

  spec index = branch.ranking.item(rank)
  claim 0 <= index < branch.tops.size
  claim every entry: Entry<K, S, P> {
    (is_top, is_below) =
      (identical(branch.tops[index], some(entry)), branch.children.at(index).holds(order, entry))
    is_later = branch.holds_under(order, rest, entry)
    Int(branch.holds_under(order, ranks, entry)) == Int(is_top) + Int(is_below) + Int(is_later)
      and if is_below or is_later { order.is_above(branch.tops[index], some(entry)) }
  } by {
    entry_is_in_one_child(order, branch, index, entry)
    if branch.node().holds(order, entry) {
      entry_has_source(order, branch, entry)
      rank_hides(order, branch, branch.source_of(order, :entry(entry)), rank)
    }
  }
}

proof fn entry_is_in_one_child<K: Owned + Copy, S: Owned, P: Owned>(
  order: Order<K, S>,
  branch: Branch<K, S, P>,
  index: Int,
  entry: Entry<K, S, P>,
) {
  require branch.is_laid_out(order), 0 <= index < branch.tops.size

  spec is_top = identical(branch.tops[index], some(entry))
  spec is_below = branch.children.at(index).holds(order, entry)
  claim Int(is_top) + Int(is_below)
    == Int(branch.node().holds(order, entry) and branch.source_of(order, :entry(entry)) == index)

  child_is_counted(order, branch, index)
  child_is_sound(order, branch, index)
  nothing_strays(order, branch.children.at(index), :entry(entry))
  if branch.node().holds(order, entry) {
    entry_has_source(order, branch, entry)
    if is_top or is_below {
      key_has_one_route(order, branch, entry.key, index, branch.source_of(order, :entry(entry)))
    }
  }
}

proof fn ranks_name_children<K: Owned + Copy, S: Owned, P: Owned>(
  order: Order<K, S>,
  branch: Branch<K, S, P>,
  ranks: Ranks,
  first: Int,
  end: Int,
) {
  require branch.is_sound(order), end <= branch.tops.size
  require every rank in 0..capacity {
    ranks.has(rank) == (first <= branch.ranking.item(rank) < end)
  }

  claim ranks.is_within(branch.tops.size)
  claim every entry: Entry<K, S, P> {
    branch.holds_under(order, ranks, entry)
      == (branch.node().holds(order, entry)
        and first <= branch.source_of(order, :entry(entry)) < end)
  }
}

// How many times an entry should be counted for one child and its top.
spec fn Branch.due_at(
  self,
  order: Order<K, S>,
  index: Int,
  low: Bound<K>,
  high: Bound<K>,
  entry: Entry<K, S, P>,
) -> Int {
  Int(
    @node().holds(order, entry)
      and @source_of(order, :entry(entry)) == index
      and order.admits(entry.key, low, high)
  )
}

// The heap's first candidate is no worse than any other, and so than any entry that's left.
proof fn first_is_best<K: Owned + Copy, S: Owned, P: Owned>(frontier: Frontier<K, S, P>) {
  require frontier.is_ordered()

  spec (order, items) = (frontier.order, frontier.candidates.items())
  claim if items.size > 0 { frontier.count(items[0].entry) > 0 }
  claim every entry: Entry<K, S, P> {
    if frontier.count(entry) > 0 { items.size > 0 and not order.prefers(entry, items[0].entry) }
  }
}

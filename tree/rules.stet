// What the claims mean by a sound tree. None of this is compiled.
part of branch

// A child of either kind.
spec type Node<K: Owned + Copy, S: Owned, P: Owned> = leaf(Leaf<K, S, P>) | branch(Branch<K, S, P>)

spec fn Children.nodes(self) -> [Node<K, S, P>] {
  opaque

  claim result.size == match self {
    :leaves(leaves) => leaves.size
    :branches(branches) => branches.size
  }

  match self {
    :leaves(leaves) => leaves.map(leaf => Node<K, S, P>.leaf(leaf))
    :branches(branches) => branches.map(branch => branch.node())
  }
}

spec fn Children.at(self, index: Int) -> Node<K, S, P> {
  require 0 <= index < @nodes().size

  @nodes()[index]
}

spec fn Branch.node(self) -> Node<K, S, P> { :branch(self) }

spec fn Node.span(self) -> Span<K> {
  match self {
    :leaf(leaf) => leaf.span
    :branch(branch) => branch.span
  }
}

spec fn Node.level(self) -> Int {
  if self is :branch(branch) { branch.level } else { 0 }
}

spec fn Node.width(self) -> Int {
  match self {
    :leaf(leaf) => leaf.entries.size
    :branch(branch) => branch.tops.size
  }
}

spec fn Node.count(self, order: Order<K, S>, probe: Probe<K, S, P>) -> Int {
  match self {
    :leaf(leaf) => leaf.count(order, probe)
    :branch(branch) => branch.count(order, probe)
  }
}

spec fn Branch.count(self, order: Order<K, S>, probe: Probe<K, S, P>) -> Int {
  opaque

  claim result >= 0

  @tops.sum(top => probe.hits(order, top)) + match @children {
    :leaves(leaves) => leaves.sum(leaf => leaf.count(order, probe))
    :branches(branches) => branches.sum(child => child.count(order, probe))
  }
}

spec fn Node.holds(self, order: Order<K, S>, entry: Entry<K, S, P>) -> Bool {
  @count(order, :entry(entry)) > 0
}

spec fn Node.has_leaf(self, order: Order<K, S>, span: Span<K>) -> Bool {
  @count(order, :leaf_for(span)) > 0
}

pub spec fn Root.holds(self, order: Order<K, S>, entry: Entry<K, S, P>) -> Bool {
  @branch.node().holds(order, entry)
}

pub spec fn Root.size(self, order: Order<K, S>) -> Int {
  @branch.count(order, :entries_in(Span {}))
}

spec fn Node.lacks(self, order: Order<K, S>, key: K) -> Bool {
  every entry: Entry<K, S, P> {
    if @holds(order, entry) { not order.matches(entry.key, key) }
  }
}

// `found` is the entry here that has the key, or none if there isn't one.
spec fn Node.answers(self, order: Order<K, S>, key: K, found: Entry<K, S, P>?) -> Bool {
  if found is some(entry) {
    @holds(order, entry) and order.matches(entry.key, key)
  } else {
    @lacks(order, key)
  }
}

pub spec fn Root.answers(self, order: Order<K, S>, key: K, found: Entry<K, S, P>?) -> Bool {
  @branch.node().answers(order, key, found)
}

pub spec fn Root.is_sound(self, order: Order<K, S>) -> Bool {
  ceiling = @ceiling else return order.is_lawful() and identical(self, Root<K, S, P> {})
  @is_balanced(order) and @branch.node().has_apt_leaves(order) and every entry: Entry<K, S, P> {
    if @holds(order, entry) { not order.keys(ceiling, entry.key) }
  }
}

spec fn Root.is_balanced(self, order: Order<K, S>) -> Bool {
  @branch.is_sound(order)
    and @branch.span.is_whole()
    and @branch.level == @height <= most_levels
    and min(@height, 2) <= @branch.tops.size <= most_children
}

// Some entry belongs to each leaf, and all that do would fit in it.
spec fn Node.has_apt_leaves(self, order: Order<K, S>) -> Bool {
  every span: Span<K> {
    if @has_leaf(order, span) { 1 <= @count(order, :entries_in(span)) <= capacity }
  }
}

spec fn Node.is_sound(self, order: Order<K, S>) -> Bool {
  decreases (max(@level(), 0), 3)

  match self {
    :leaf(leaf) => leaf.is_sound(order)
    :branch(branch) => branch.is_sound(order)
  }
}

spec fn Branch.is_sound(self, order: Order<K, S>) -> Bool {
  decreases (max(@level, 0), 2)

  @is_ordered(order) and every i in 0..@children.nodes().size { @children.at(i).is_fit() }
}

spec fn Node.is_fit(self) -> Bool {
  @level() == 0 or fewest_children <= @width() <= most_children
}

// It's sound, except that a child may be due to split or merge.
spec fn Branch.is_ordered(self, order: Order<K, S>) -> Bool {
  decreases (max(@level, 0), 1)

  @has_matching_lists()
    and @is_laid_out(order)
    and is_ranked(order, @ranking, @tops)
    and every i in 0..@tops.size { @has_safe_lead(order, i, @children.at(i)) }
}

spec fn Branch.has_matching_lists(self) -> Bool {
  @children.nodes().size == @tops.size == @splits.size + 1 and @tops.size <= capacity
}

// It's a search tree by key and a heap by score, whatever its own ranking and leads say.
spec fn Branch.is_laid_out(self, order: Order<K, S>) -> Bool {
  opaque

  decreases (max(@level, 0), 0)
  claim if result {
    order.is_lawful() and order.is_proper(@span) and @level >= 1 and @has_matching_lists()
  }

  order.is_lawful()
    and order.is_proper(@span)
    and @level >= 1
    and @has_matching_lists()
    and every i in 0..@tops.size {
      child = @children.at(i)
      child.level() == @level - 1
        and identical(child.span(), @span_of(i))
        and child.is_sound_under(order, @tops[i])
    }
}

spec fn Branch.span_of(self, index: Int) -> Span<K> {
  Span {
    low: if 0 < index <= @splits.size { some(@splits[index - 1]) } else { @span.low },
    high: if 0 <= index < @splits.size { some(@splits[index]) } else { @span.high },
  }
}

// The key belongs to the child at this index.
spec fn Branch.routes(self, order: Order<K, S>, key: K, index: Int) -> Bool {
  0 <= index < @tops.size and order.spans(@span_of(index), key)
}

spec fn Node.is_sound_under(self, order: Order<K, S>, top: Entry<K, S, P>?) -> Bool {
  opaque

  decreases (max(@level(), 0), 4)

  @is_sound(order) and @is_under(order, top)
}

// The entry could be this node's top.
spec fn Node.is_under(self, order: Order<K, S>, top: Entry<K, S, P>?) -> Bool {
  (if top is some(entry) { order.spans(@span(), entry.key) }) and every entry: Entry<K, S, P> {
    if @holds(order, entry) { order.tops(top, entry) }
  }
}

// The top, which may be any child's, outranks all that's here.
spec fn Node.is_below(self, order: Order<K, S>, top: Entry<K, S, P>?) -> Bool {
  every entry: Entry<K, S, P> {
    if @holds(order, entry) { order.is_above(top, some(entry)) }
  }
}

spec fn Branch.has_safe_lead(self, order: Order<K, S>, index: Int, child: Node<K, S, P>) -> Bool {
  child.trails(order, @ranking, @tops, @leads.count(index))
}

// The best `lead` of the tops outrank all that's here.
spec fn Node.trails(
  self,
  order: Order<K, S>,
  ranking: Ranking,
  tops: [Entry<K, S, P>?],
  lead: Int,
) -> Bool {
  opaque

  claim if result { lead <= tops.size }
  claim if lead == 0 { result }

  lead <= tops.size and every i in 0..tops.size {
    if ranking.rank(i) < lead { @is_below(order, tops[i]) }
  }
}

// Compared with an earlier tree, this one has lost `removed` and gained `added`, and that's all.
pub spec fn Root.differs_by(
  self,
  order: Order<K, S>,
  earlier: Root<K, S, P>,
  removed: Entry<K, S, P>?,
  added: Entry<K, S, P>?,
) -> Bool {
  @size(order) == earlier.size(order) - Int(removed is not none) + Int(added is not none)
    and every entry: Entry<K, S, P> {
      is_kept = earlier.holds(order, entry) and not identical(removed, some(entry))
      @holds(order, entry) == (is_kept or identical(added, some(entry)))
    }
}

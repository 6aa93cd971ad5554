// Why the shortcuts at the tree's two ends need no mending.
part of branch

// The key comes after every entry and split here.
spec fn Node.ends_before(self, order: Order<K, S>, key: K) -> Bool {
  (every entry: Entry<K, S, P> {
    if @holds(order, entry) { order.keys(entry.key, key) }
  })
    and every span: Span<K> {
      if @has_leaf(order, span) and span.low is some(low) { order.keys(low, key) }
    }
}

spec fn Branch.can_append(self, order: Order<K, S>, height: Int, entry: Entry<K, S, P>) -> Bool {
  @can_update(order, height, entry.key, entry) and @node().ends_before(order, entry.key)
}

spec fn Branch.has_appended(
  self,
  order: Order<K, S>,
  height: Int,
  earlier: Branch<K, S, P>,
  entry: Entry<K, S, P>,
) -> Bool {
  @node().is_update_of(order, height, earlier.node(), entry.key, none, entry)
    and earlier.tops.size <= @tops.size <= most_children
}

spec fn Node.has_better_than(self, order: Order<K, S>, entry: Entry<K, S, P>) -> Bool {
  opaque
  any held: Entry<K, S, P> { @holds(order, held) and order.prefers(held, entry) }
}

// The entry can't go in the last leaf, since that's full or has no top that's as good.
spec fn Branch.needs_top(self, order: Order<K, S>, height: Int, entry: Entry<K, S, P>) -> Bool {
  last = @splits.size
  match @children {
    :branches(branches) => last < branches.size and branches[last].needs_top(order, height, entry)
    :leaves(leaves) => if last < min(leaves.size, @tops.size) and @tops[last] is some(top) {
      order.scores(entry.score, top.score) or leaves[last].entries.size >= capacity - height
    }
  }
}

proof fn node_has_a_leaf<K: Owned + Copy, S: Owned, P: Owned>(
  order: Order<K, S>,
  node: Node<K, S, P>,
) {
  require node.is_sound(order)
  decreases max(node.level(), 0)
  claim any span: Span<K> {
    node.has_leaf(order, span) and identical(span.low, node.span().low)
  }

  if node is :branch(branch) {
    child_is_sound(order, branch, 0)
    child_is_counted(order, branch, 0)
    node_has_a_leaf(order, branch.children.at(0))
  }
}

proof fn last_child_can_append<K: Owned + Copy, S: Owned, P: Owned>(
  order: Order<K, S>,
  height: Int,
  branch: Branch<K, S, P>,
  entry: Entry<K, S, P>,
) {
  require branch.can_append(order, height, entry)

  spec last = branch.splits.size
  spec child = branch.children.at(last)
  claim branch.routes(order, entry.key, last), child.ends_before(order, entry.key)
  claim child.is_sound(order),
    identical(child.span(), branch.span_of(last)),
    child.level() == branch.level - 1
  claim if branch.tops[last] is some(top) { order.keys(top.key, entry.key) }
  claim if child is :branch(below) { below.can_append(order, height, entry) }

  child_is_sound(order, branch, last)
  child_is_counted(order, branch, last)
  prove branch.routes(order, entry.key, last) by { node_has_a_leaf(order, child) }
  leaves_are_local(order, branch, last)
}

// Whatever outranks all of a child also outranks an entry that loses to one there.
proof fn better_entry_shields<K: Owned + Copy, S: Owned, P: Owned>(
  order: Order<K, S>,
  branch: Branch<K, S, P>,
  index: Int,
  entry: Entry<K, S, P>,
) {
  require branch.is_ordered(order),
    0 <= index < branch.tops.size,
    branch.children.at(index).has_better_than(order, entry)
  claim order.is_above(branch.tops[index], some(entry)),
    branch.is_behind(order, entry, branch.leads.count(index))
}

proof fn child_has_appended<K: Owned + Copy, S: Owned, P: Owned>(
  order: Order<K, S>,
  height: Int,
  before: Branch<K, S, P>,
  after: Branch<K, S, P>,
  entry: Entry<K, S, P>,
) {
  spec last = before.splits.size

  require after.has_updated_child(order, height, before, last, entry.key, none, entry)
  require every i in 0..capacity { i == last or after.leads.count(i) == before.leads.count(i) }
  require after.leads.count(last) == 0
    or (identical(after.leads, before.leads)
      and before.is_behind(order, entry, before.leads.count(last)))
  require after.children.at(last).is_fit(),
    if before.level == 1 { before.children.at(last).width() < capacity - height }

  claim after.has_appended(order, height, before, entry),
    before.node().has_better_than(order, entry)

  update = Update { earlier: before, key: entry.key, added: entry }
  child_was_updated(order, height, after, last, update)
  prove if before.level == 1 { after.load(last) == before.load(last) + 1 } by {
    load_is_counted(order, before, last)
    load_is_counted(order, after, last)
  }

  mending_completes(order, height, after, after, last, update)
  if before.tops[last] is some(top) {
    prove before.node().holds(order, top) by { tops_are_held(order, before) }
  }
}

proof fn roomy_leaf_is_mended<K: Owned + Copy, S: Owned, P: Owned>(
  order: Order<K, S>,
  height: Int,
  before: Branch<K, S, P>,
  after: Branch<K, S, P>,
  index: Int,
  entry: Entry<K, S, P>,
) {
  require before.is_laid_out(order), before.level == 1, before.routes(order, entry.key, index)
  require after.node().differs_by(order, before.node(), none, entry),
    before.load(index) <= capacity - height
  claim after.node().is_mended(order, height, before.node(), entry.key)

  prove every span: Span<K> {
    if after.node().has_leaf(order, span) {
      after.node().vouches_for(order, height, before.node(), entry.key, span)
    }
  } by {
    leaf_has_source(order, before, span)
    other_leaf_is_witness(
      order,
      before,
      index,
      entry.key,
      before.source_of(order, :leaf_for(span)),
      span,
    )
  }
}

spec fn Branch.can_start_leaf(
  self,
  order: Order<K, S>,
  height: Int,
  entry: Entry<K, S, P>,
) -> Bool {
  @can_append(order, height, entry)
    and @level == 1
    and @tops.size < most_children
    and @children.at(@splits.size).width() > 0
}

spec fn Branch.has_started_leaf(
  self,
  order: Order<K, S>,
  earlier: Branch<K, S, P>,
  entry: Entry<K, S, P>,
) -> Bool {
  last = earlier.splits.size
  @has_wider_frame_than(earlier, last)
    and identical(@tops, earlier.tops + [some(entry)])
    and identical(@splits[last], entry.key)
    and @children.at(last + 1).width() == 0
    and earlier.children.at(last)
      .is_cut_at(order, entry.key, @children.at(last), @children.at(last + 1))
}

proof fn new_leaf_is_laid_out<K: Owned + Copy, S: Owned, P: Owned>(
  order: Order<K, S>,
  height: Int,
  before: Branch<K, S, P>,
  after: Branch<K, S, P>,
  entry: Entry<K, S, P>,
) {
  require before.can_start_leaf(order, height, entry), after.has_started_leaf(order, before, entry)
  claim after.is_laid_out(order), after.node().has_entries_of(order, before.node(), none, entry)

  last = before.splits.size
  prove before.routes(order, entry.key, last)
      and if before.tops[last] is some(top) { order.keys(top.key, entry.key) } by {
    last_child_can_append(order, height, before, entry)
  }

  child_is_sound(order, before, last)
  prove after.children.at(last).is_under(order, after.tops[last])
  prove after.children.at(last + 1).is_under(order, after.tops[last + 1])
  prove after.has_laid_out(order, last), after.has_laid_out(order, last + 1)
  prove every i in 0..after.tops.size { after.has_laid_out(order, i) } by {
    child_is_laid_out(order, before, min(i, last))
  }

  other_children_count_alike(order, after, before, last)
}

proof fn new_leaf_is_mended<K: Owned + Copy, S: Owned, P: Owned>(
  order: Order<K, S>,
  height: Int,
  before: Branch<K, S, P>,
  after: Branch<K, S, P>,
  entry: Entry<K, S, P>,
) {
  require before.can_start_leaf(order, height, entry),
    after.has_started_leaf(order, before, entry),
    after.is_laid_out(order)
  claim after.node().is_mended(order, height, before.node(), entry.key)

  last = before.splits.size
  prove before.routes(order, entry.key, last) by {
    last_child_can_append(order, height, before, entry)
  }

  prove every span: Span<K> {
    if after.node().has_leaf(order, span) {
      after.node().vouches_for(order, height, before.node(), entry.key, span)
    }
  } by {
    leaf_has_source(order, after, span)
    other_leaf_is_witness(
      order,
      before,
      last,
      entry.key,
      after.source_of(order, :leaf_for(span)),
      span,
    )
    load_is_counted(order, before, last)
    leaf_is_witness(order, before.node(), before.span_of(last), span, entry.key)
  }
}

// Some entry here belongs to the same leaf as the key.
spec fn Node.uses_leaf_of(self, order: Order<K, S>, key: K) -> Bool {
  opaque
  every span: Span<K> {
    if @has_leaf(order, span) and order.spans(span, key) { @count(order, :entries_in(span)) >= 1 }
  }
}

proof fn first_leaf_stays_used<K: Owned + Copy, S: Owned, P: Owned>(
  order: Order<K, S>,
  before: Branch<K, S, P>,
  after: Branch<K, S, P>,
  removed: Entry<K, S, P>,
) {
  require before.is_sound(order),
    before.routes(order, removed.key, 0),
    after.node().differs_by(order, before.node(), removed, none)
  require if before.level == 1 {
    before.children.at(0).width() > 0
  } else {
    after.has_frame_of(before, 0) and after.children.at(0).uses_leaf_of(order, removed.key)
  }

  claim after.node().uses_leaf_of(order, removed.key)

  prove every span: Span<K> {
    if after.node().has_leaf(order, span) and order.spans(span, removed.key) {
      after.count(order, :entries_in(span)) >= 1
    }
  } by {
    if before.level == 1 {
      leaf_has_source(order, before, span)
      key_has_one_route(order, before, removed.key, 0, before.source_of(order, :leaf_for(span)))
      vacant_leaf_is_empty(order, before, 0)
    } else {
      leaf_has_source(order, after, span)
      key_has_one_route(order, after, removed.key, 0, after.source_of(order, :leaf_for(span)))
    }
  }
}

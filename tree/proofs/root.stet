// Why an update of the top branch leaves the whole tree sound.
part of branch

// Its leaves are apt, except that an only leaf may have no entry yet, or have lost its last.
spec fn Node.has_nearly_apt_leaves(self, order: Order<K, S>) -> Bool {
  every span: Span<K> {
    if @has_leaf(order, span) {
      Int(not span.is_whole()) <= @count(order, :entries_in(span)) <= capacity
    }
  }
}

spec fn Root.can_update(self, order: Order<K, S>) -> Bool {
  @is_balanced(order) and @branch.node().has_nearly_apt_leaves(order)
}

spec fn Root.is_update_of(
  self,
  order: Order<K, S>,
  earlier: Root<K, S, P>,
  removed: Entry<K, S, P>?,
  added: Entry<K, S, P>?,
) -> Bool {
  @can_update(order) and @branch.node().has_entries_of(order, earlier.branch.node(), removed, added)
}

spec fn Root.can_mend(self, order: Order<K, S>) -> Bool {
  @branch.is_sound(order)
    and @branch.span.is_whole()
    and @branch.level == @height <= most_levels
    and @branch.node().has_room(order, none, capacity)
}

spec fn Root.has_mended(self, order: Order<K, S>, earlier: Root<K, S, P>) -> Bool {
  @is_balanced(order) and every probe: Probe<K, S, P> {
    @branch.count(order, probe) == earlier.branch.count(order, probe)
  }
}

proof fn only_child_has_all<K: Owned + Copy, S: Owned, P: Owned>(
  order: Order<K, S>,
  branch: Branch<K, S, P>,
) {
  require branch.has_matching_lists(), branch.tops.size == 1
  claim every probe: Probe<K, S, P> {
    branch.count(order, probe) == branch.count_at(order, 0, probe)
  }
}

proof fn first_branch_is_sound<K: Owned + Copy, S: Owned, P: Owned>(
  order: Order<K, S>,
  before: Root<K, S, P>,
  after: Root<K, S, P>,
) {
  require order.is_lawful(), identical(before, Root<K, S, P> {})
  require identical(after, Root<K, S, P> {
    branch: Branch { tops: [none], children: :leaves([Leaf()]) },
  })

  claim after.is_update_of(order, before, none, none)
  claim every key: K { after.branch.node().ends_before(order, key) }

  prove after.branch.has_laid_out(order, 0)

  prove every probe: Probe<K, S, P> {
    before.branch.count(order, probe) == 0
      and after.branch.count(order, probe) == Int(probe.finds_leaf(Span {}))
  }
}

proof fn counted_entry_is_held<K: Owned + Copy, S: Owned, P: Owned>(
  order: Order<K, S>,
  node: Node<K, S, P>,
  span: Span<K>,
) {
  require node.is_sound(order), node.count(order, :entries_in(span)) > 0
  decreases max(node.level(), 0)
  claim any entry: Entry<K, S, P> { node.holds(order, entry) and order.spans(span, entry.key) }

  if node is :leaf(leaf) {
    leaf_nodes.entries_are_held(order, leaf)
    prove any entry in leaf.entries { order.spans(span, entry.key) }
  }

  if node is :branch(branch) {
    count_has_source(order, branch, :entries_in(span))
    index = branch.source_of(order, :entries_in(span))
    child_is_sound(order, branch, index)
    child_is_counted(order, branch, index)
    if branch.tops[index] is some(top) and order.spans(span, top.key) {
      prove node.holds(order, top)
    } else {
      counted_entry_is_held(order, branch.children.at(index), span)
    }
  }
}

proof fn nothing_passes_ceiling<K: Owned + Copy, S: Owned, P: Owned>(
  order: Order<K, S>,
  root: Root<K, S, P>,
  key: K,
) {
  require root.is_sound(order), root.ceiling is some(ceiling) and order.keys(ceiling, key)
  claim root.branch.node().ends_before(order, key)

  prove every span: Span<K> {
    if root.branch.node().has_leaf(order, span) and span.low is some(low) { order.keys(low, key) }
  } by {
    counted_entry_is_held(order, root.branch.node(), span)
  }
}

proof fn size_bounds_counts<K: Owned + Copy, S: Owned, P: Owned>(
  order: Order<K, S>,
  node: Node<K, S, P>,
) {
  require node.is_sound(order)
  claim every probe: Probe<K, S, P> {
    if probe.is_for_entries() {
      node.count(order, probe) <= node.count(order, :entries_in(Span {}))
    }
  } by {
    counts_compare(order, node, probe, :entries_in(Span {}))
  }
}

proof fn leaves_stay_apt<K: Owned + Copy, S: Owned, P: Owned>(
  order: Order<K, S>,
  height: Int,
  before: Node<K, S, P>,
  after: Node<K, S, P>,
  key: K,
  removed: Entry<K, S, P>?,
  added: Entry<K, S, P>?,
) {
  require before.is_sound(order), before.has_nearly_apt_leaves(order), before.level() == height >= 1
  require after.is_update_of(order, height, before, key, removed, added)
  require if removed is some(entry) { order.matches(entry.key, key) }
  require if added is some(entry) { identical(entry.key, key) }
  claim after.has_nearly_apt_leaves(order)

  prove after.has_room(order, none, capacity) by {
    prove every span: Span<K> {
      if after.has_leaf(order, span) { after.count(order, :entries_in(span)) <= capacity }
    } by {
      part_of_leaf_has_room(order, before, span, none, capacity)
    }
  }

  prove every span: Span<K> {
    if after.has_leaf(order, span) and not span.is_whole() {
      after.count(order, :entries_in(span)) >= 1
    }
  } by {
    prove every own: Span<K> {
      if before.has_leaf(order, own) and order.encloses(span, own) and not order.spans(own, key) {
        after.count(order, :entries_in(span)) >= 1
      }
    } by {
      counts_compare(order, after, :entries_in(own), :entries_in(span))
    }
  }
}

// This is a lemma of its own so that its proof stays short for any types, even a `()` payload.
proof fn entry_is_kept_or_added<K: Owned + Copy, S: Owned, P: Owned>(
  order: Order<K, S>,
  before: Node<K, S, P>,
  after: Node<K, S, P>,
  removed: Entry<K, S, P>?,
  added: Entry<K, S, P>?,
  entry: Entry<K, S, P>,
) {
  require after.has_entries_of(order, before, removed, added)
  require if removed is some(gone) { before.is_sound(order) and before.holds(order, gone) }

  spec is_kept = before.holds(order, entry) and not identical(removed, some(entry))
  claim after.holds(order, entry) == (is_kept or identical(added, some(entry)))

  probe = Probe<K, S, P>.entry(entry)
  prove after.count(order, probe)
    == before.count(order, probe) - probe.hits(order, removed) + probe.hits(order, added)
  if removed is some(gone) and identical(gone, entry) {
    counts_compare(order, before, :entry(gone), probe)
    keys_are_unique(order, before, entry, entry)
  }
}

proof fn only_its_entry_changed<K: Owned + Copy, S: Owned, P: Owned>(
  order: Order<K, S>,
  before: Root<K, S, P>,
  after: Root<K, S, P>,
  key: K,
  removed: Entry<K, S, P>?,
  added: Entry<K, S, P>?,
) {
  require before.is_sound(order),
    before.answers(order, key, removed),
    after.is_update_of(order, before, removed, added)
  claim after.differs_by(order, before, removed, added) by {
    prove every entry: Entry<K, S, P> {
      is_kept = before.holds(order, entry) and not identical(removed, some(entry))
      after.holds(order, entry) == (is_kept or identical(added, some(entry)))
    } by {
      entry_is_kept_or_added(
        order,
        before.branch.node(),
        after.branch.node(),
        removed,
        added,
        entry,
      )
    }
  }

  claim (after.size(order) > 0) == any entry: Entry<K, S, P> { after.holds(order, entry) }
  claim if after.size(order) > 0 or added is not none { after.branch.node().has_apt_leaves(order) }

  new_root_is_empty(order, before)

  size_bounds_counts(order, after.branch.node())
  if after.size(order) > 0 { counted_entry_is_held(order, after.branch.node(), Span {}) }
}

pub proof fn size_counts_entries<K: Owned + Copy, S: Owned, P: Owned>(
  order: Order<K, S>,
  root: Root<K, S, P>,
) {
  require root.is_sound(order)
  claim (root.size(order) > 0) == any entry: Entry<K, S, P> { root.holds(order, entry) }

  if root.ceiling is not none {
    size_bounds_counts(order, root.branch.node())
    if root.size(order) > 0 { counted_entry_is_held(order, root.branch.node(), Span {}) }
  }
}

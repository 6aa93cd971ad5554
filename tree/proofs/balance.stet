// Why mending keeps the tree balanced, and leaves no leaf too full or without an entry.
part of branch

// It has a second child to merge one with, unless it's a root whose only leaf needn't be.
spec fn Branch.has_workable_width(self) -> Bool {
  @tops.size <= most_children and (@tops.size >= 2 or (@level == 1 and @span.is_whole()))
}

// It's sound, except that this child may have one item too many or too few.
spec fn Branch.is_sound_around(self, order: Order<K, S>, index: Int) -> Bool {
  @is_ordered(order)
    and 0 <= index < @tops.size
    and @has_workable_width()
    and (every i in 0..@tops.size { i == index or @children.at(i).is_fit() })
    and if @level > 1 {
      @children.at(index).width() >= fewest_children - 1
        and @node().has_room(order, none, capacity + 1)
    }
}

spec fn Branch.can_mend(self, order: Order<K, S>, height: Int, index: Int) -> Bool {
  @is_sound_around(order, index) and @level <= height <= most_levels
}

spec fn Branch.has_small_child(self, order: Order<K, S>, index: Int, most: Int) -> Bool {
  @is_sound_around(order, index)
    and if @level == 1 {
      @children.at(index).width() <= few_entries and capacity - most_levels <= most < capacity
    } else {
      @children.at(index).width() < fewest_children and most == most_children
    }
}

spec fn Branch.has_mended(
  self,
  order: Order<K, S>,
  most: Int,
  earlier: Branch<K, S, P>,
  index: Int,
) -> Bool {
  @node().replaces(order, earlier.node())
    and -1 <= @tops.size - earlier.tops.size <= 1
    and (every probe: Probe<K, S, P> {
      if @level > 1 or probe.is_for_entries() {
        @count(order, probe) == earlier.count(order, probe)
      }
    })
    and if @level == 1 {
      every i in 0..@tops.size { @has_settled(order, most, earlier, index, i) }
    }
}

// The leaf is one that mending didn't touch. Or else it has at most `most` entries and a top, and
// either has one of those or has taken over all of a neighbor's keys.
spec fn Branch.has_settled(
  self,
  order: Order<K, S>,
  most: Int,
  earlier: Branch<K, S, P>,
  mended: Int,
  index: Int,
) -> Bool {
  require @has_matching_lists(), 0 <= index < @tops.size

  span = @span_of(index)
  shifted = index + earlier.tops.size - @tops.size
  (index < mended and identical(span, earlier.span_of(index)))
    or (shifted > mended and identical(span, earlier.span_of(shifted)))
    or (@load(index) <= most + 1
      and (@load(index) >= 1
        or span.is_whole()
        or (mended > 0 and order.encloses(span, earlier.span_of(mended - 1)))
        or (mended < earlier.splits.size and order.encloses(span, earlier.span_of(mended + 1)))))
}

proof fn vacant_leaf_is_empty<K: Owned + Copy, S: Owned, P: Owned>(
  order: Order<K, S>,
  branch: Branch<K, S, P>,
  index: Int,
) {
  require branch.is_laid_out(order), 0 <= index < branch.tops.size
  claim if branch.level == 1 and branch.tops[index] is none { branch.load(index) == 0 }

  if branch.children.at(index) is :leaf(leaf) and leaf.entries.size > 0 {
    prove branch.children.at(index).holds(order, leaf.entries[0])
  }
}

proof fn merging_mends<K: Owned + Copy, S: Owned, P: Owned>(
  order: Order<K, S>,
  most: Int,
  before: Branch<K, S, P>,
  after: Branch<K, S, P>,
  index: Int,
  neighbor: Int,
) {
  require before.has_small_child(order, index, most), before.are_neighbors(index, neighbor)
  require after.is_ordered(order), before.is_split_of(order, after, min(index, neighbor))
  require before.load(index) + before.load(neighbor) <= most + Int(before.level == 1)
  claim after.has_mended(order, most, before, index)

  child_is_laid_out(order, before, index)
  child_is_laid_out(order, before, neighbor)
  prove after.is_sound(order)
}

spec fn Branch.are_neighbors(self, index: Int, neighbor: Int) -> Bool {
  0 <= neighbor < @tops.size and (neighbor == index - 1 or neighbor == index + 1)
}

// It has cut an earlier branch's child into even halves.
spec fn Branch.has_halved(self, order: Order<K, S>, earlier: Branch<K, S, P>, index: Int) -> Bool {
  @is_ordered(order)
    and @is_split_of(order, earlier, index)
    and @load(index) >= earlier.children.at(index).width() / 2
    and @load(index + 1) >= (earlier.children.at(index).width() + 1) / 2
}

proof fn borrowing_mends<K: Owned + Copy, S: Owned, P: Owned>(
  order: Order<K, S>,
  most: Int,
  before: Branch<K, S, P>,
  wide: Branch<K, S, P>,
  after: Branch<K, S, P>,
  index: Int,
  neighbor: Int,
) {
  require before.has_small_child(order, index, most),
    before.are_neighbors(index, neighbor),
    wide.has_halved(order, before, neighbor)
  require after.is_ordered(order), wide.is_split_of(order, after, index)
  require before.load(index) + before.children.at(neighbor).width() > most,
    if before.level == 1 { before.load(index) == 0 }
  claim after.has_mended(order, most, before, index)

  child_is_laid_out(order, before, neighbor)
  prove fewest_children <= after.load(neighbor) <= capacity / 2 + Int(before.level == 1)
  prove fewest_children
    <= after.load(index)
    <= before.load(index) + capacity / 2 + Int(before.level == 1)
  prove every i in 0..after.tops.size {
    i == index or i == neighbor or identical(after.children.at(i), before.children.at(i))
  }

  prove every i in 0..after.tops.size {
    i == index or i == neighbor or identical(after.span_of(i), before.span_of(i))
  }

  prove after.is_sound(order)
}

spec fn Branch.can_update(
  self,
  order: Order<K, S>,
  height: Int,
  key: K,
  added: Entry<K, S, P>?,
) -> Bool {
  @is_sound(order)
    and @level <= height <= most_levels
    and @has_workable_width()
    and order.spans(@span, key)
    and @node().has_room(order, added, capacity + 1)
}

// It's ready for the entry, whose key belongs to this child.
spec fn Branch.can_insert_at(
  self,
  order: Order<K, S>,
  height: Int,
  index: Int,
  entry: Entry<K, S, P>,
) -> Bool {
  @can_update(order, height, entry.key, entry) and @routes(order, entry.key, index)
}

// Either the entry was refused since an earlier branch had its key, or it's here in place of
// `left_out`, which is whatever had that key.
spec fn Branch.has_inserted(
  self,
  order: Order<K, S>,
  height: Int,
  earlier: Branch<K, S, P>,
  entry: Entry<K, S, P>,
  on_duplicate: OnDuplicate,
  left_out: Entry<K, S, P>?,
) -> Bool {
  if on_duplicate is :refuse and left_out is not none {
    not earlier.node().lacks(order, entry.key)
  } else {
    earlier.node().answers(order, entry.key, left_out)
      and @node().is_update_of(order, height, earlier.node(), entry.key, left_out, entry)
  }
}

spec fn Children.can_update(
  self,
  order: Order<K, S>,
  height: Int,
  index: Int,
  key: K,
  added: Entry<K, S, P>?,
) -> Bool {
  0 <= index < @nodes().size and match @at(index) {
    :leaf(leaf) => leaf.is_sound(order)
      and order.spans(leaf.span, key)
      and (added is none or leaf.entries.size < capacity)
    :branch(branch) => branch.can_update(order, height, key, added)
  }
}

spec fn Children.are_update_of(
  self,
  order: Order<K, S>,
  height: Int,
  earlier: Children<K, S, P>,
  index: Int,
  key: K,
  removed: Entry<K, S, P>?,
  added: Entry<K, S, P>?,
) -> Bool {
  @differ_only_at(earlier, index)
    and @at(index).is_update_of(order, height, earlier.at(index), key, removed, added)
}

// Compared with an earlier node it has lost `removed` and gained `added`, and the path to the key
// has been mended.
spec fn Node.is_update_of(
  self,
  order: Order<K, S>,
  height: Int,
  earlier: Node<K, S, P>,
  key: K,
  removed: Entry<K, S, P>?,
  added: Entry<K, S, P>?,
) -> Bool {
  @replaces(order, earlier)
    and @has_entries_of(order, earlier, removed, added)
    and if @level() > 0 {
      -1 <= @width() - earlier.width() <= 1 and @is_mended(order, height, earlier, key)
    }
}

spec fn Node.has_entries_of(
  self,
  order: Order<K, S>,
  earlier: Node<K, S, P>,
  removed: Entry<K, S, P>?,
  added: Entry<K, S, P>?,
) -> Bool {
  every probe: Probe<K, S, P> {
    if probe.is_for_entries() {
      @count(order, probe)
        == earlier.count(order, probe) - probe.hits(order, removed) + probe.hits(order, added)
    }
  }
}

// If the earlier node's leaves were apt then so are these, whatever the branches above hold.
spec fn Node.is_mended(
  self,
  order: Order<K, S>,
  height: Int,
  earlier: Node<K, S, P>,
  key: K,
) -> Bool {
  opaque
  every span: Span<K> {
    if @has_leaf(order, span) { @vouches_for(order, height, earlier, key, span) }
  }
}

spec fn Node.vouches_for(
  self,
  order: Order<K, S>,
  height: Int,
  earlier: Node<K, S, P>,
  key: K,
  span: Span<K>,
) -> Bool {
  count = @count(order, :entries_in(span))
  (count + height - @level() <= capacity
      or (not order.spans(span, key) and earlier.has_leaf_around(order, span)))
    and (count >= 1 or span.is_whole() or earlier.has_other_leaf_within(order, span, key))
}

spec fn Node.has_leaf_around(self, order: Order<K, S>, span: Span<K>) -> Bool {
  opaque
  any own: Span<K> { @has_leaf(order, own) and order.encloses(own, span) }
}

// A leaf that the key doesn't belong to is inside the span.
spec fn Node.has_other_leaf_within(self, order: Order<K, S>, span: Span<K>, key: K) -> Bool {
  opaque
  any own: Span<K> {
    @has_leaf(order, own) and order.encloses(span, own) and not order.spans(own, key)
  }
}

proof fn leaf_is_witness<K: Owned + Copy, S: Owned, P: Owned>(
  order: Order<K, S>,
  node: Node<K, S, P>,
  own: Span<K>,
  span: Span<K>,
  key: K,
) {
  require node.has_leaf(order, own)
  claim if order.encloses(own, span) { node.has_leaf_around(order, span) }
  claim if order.encloses(span, own) and not order.spans(own, key) {
    node.has_other_leaf_within(order, span, key)
  }
}

proof fn witnesses_carry_over<K: Owned + Copy, S: Owned, P: Owned>(
  order: Order<K, S>,
  part: Node<K, S, P>,
  whole: Node<K, S, P>,
  span: Span<K>,
  key: K,
) {
  require every own: Span<K> {
    if part.has_leaf(order, own) { whole.has_leaf(order, own) }
  }

  claim if part.has_leaf_around(order, span) { whole.has_leaf_around(order, span) }
  claim if part.has_other_leaf_within(order, span, key) {
    whole.has_other_leaf_within(order, span, key)
  }
}

// What's true of each entry here is true of the totals.
proof fn counts_compare<K: Owned + Copy, S: Owned, P: Owned>(
  order: Order<K, S>,
  node: Node<K, S, P>,
  a: Probe<K, S, P>,
  b: Probe<K, S, P>,
) {
  require node.is_sound(order), a.is_for_entries()
  require every entry: Entry<K, S, P> {
    if a.finds(order, entry) { b.finds(order, entry) }
  }

  decreases max(node.level(), 0)
  claim node.count(order, a) <= node.count(order, b)

  if node is :branch(branch) {
    prove every i in 0..branch.tops.size {
      branch.children.at(i).count(order, a) <= branch.children.at(i).count(order, b)
    } by {
      child_is_sound(order, branch, i)
      counts_compare(order, branch.children.at(i), a, b)
    }

    count_is_total(order, branch, a)
    sum_le(branch.children.nodes(), child => child.count(order, a), child => child.count(order, b))
  }
}

proof fn part_of_leaf_has_room<K: Owned + Copy, S: Owned, P: Owned>(
  order: Order<K, S>,
  node: Node<K, S, P>,
  span: Span<K>,
  added: Entry<K, S, P>?,
  limit: Int,
) {
  require node.is_sound(order), node.has_room(order, added, limit)

  spec probe = Probe<K, S, P>.entries_in(span)
  claim if node.has_leaf_around(order, span) {
    node.count(order, probe) + probe.hits(order, added) <= limit
  }

  prove every own: Span<K> {
    if node.has_leaf(order, own) and order.encloses(own, span) {
      node.count(order, probe) + probe.hits(order, added) <= limit
    }
  } by {
    counts_compare(order, node, probe, :entries_in(own))
  }
}

proof fn child_can_update<K: Owned + Copy, S: Owned, P: Owned>(
  order: Order<K, S>,
  height: Int,
  branch: Branch<K, S, P>,
  index: Int,
  key: K,
  added: Entry<K, S, P>?,
) {
  require branch.can_update(order, height, key, added), branch.routes(order, key, index)
  require if added is some(entry) { identical(entry.key, key) and branch.tops[index] is not none }
  claim branch.children.can_update(order, height, index, key, added)

  child_is_sound(order, branch, index)
  if branch.level == 1 {
    load_is_counted(order, branch, index)
  } else {
    leaves_are_local(order, branch, index)
  }
}

proof fn leaf_has_source<K: Owned + Copy, S: Owned, P: Owned>(
  order: Order<K, S>,
  branch: Branch<K, S, P>,
  span: Span<K>,
) {
  require branch.is_laid_out(order), branch.node().has_leaf(order, span)

  spec index = branch.source_of(order, :leaf_for(span))
  claim 0 <= index < branch.tops.size
    and branch.children.at(index).has_leaf(order, span)
    and order.encloses(branch.span_of(index), span)
    and branch.count(order, :entries_in(span)) == branch.count_at(order, index, :entries_in(span))
    and if branch.level == 1 {
      identical(span, branch.span_of(index))
        and branch.count(order, :entries_in(span)) == branch.load(index)
    }

  count_has_source(order, branch, :leaf_for(span))
  child_is_sound(order, branch, index)
  nothing_strays(order, branch.children.at(index), :leaf_for(span))
  leaves_are_local(order, branch, index)
  leaf_counts_itself(order, branch.children.at(index))
}

proof fn key_has_one_route<K: Owned + Copy, S: Owned, P: Owned>(
  order: Order<K, S>,
  branch: Branch<K, S, P>,
  key: K,
  index: Int,
  other: Int,
) {
  require branch.is_laid_out(order), branch.routes(order, key, index)
  claim other == index or not branch.routes(order, key, other)

  if other != index and 0 <= other < branch.tops.size {
    spans_are_in_order(order, branch, min(index, other), max(index, other))
  }
}

proof fn mending_rises<K: Owned + Copy, S: Owned, P: Owned>(
  order: Order<K, S>,
  height: Int,
  before: Branch<K, S, P>,
  after: Branch<K, S, P>,
  index: Int,
  key: K,
) {
  require before.is_laid_out(order),
    after.is_laid_out(order),
    after.has_frame_of(before, index),
    before.routes(order, key, index)
  require after.children.at(index).is_mended(order, height, before.children.at(index), key)
  claim after.node().is_mended(order, height, before.node(), key)

  prove every span: Span<K> {
    if after.node().has_leaf(order, span) {
      after.node().vouches_for(order, height, before.node(), key, span)
    }
  } by {
    leaf_has_source(order, after, span)
    source = after.source_of(order, :leaf_for(span))
    child_is_counted(order, before, source)
    if source == index {
      witnesses_carry_over(order, before.children.at(index), before.node(), span, key)
    } else {
      key_has_one_route(order, before, key, index, source)
    }
  }
}

// One child has been updated, and all that's left is to mend it.
spec fn Branch.awaits_mending(
  self,
  order: Order<K, S>,
  height: Int,
  earlier: Branch<K, S, P>,
  index: Int,
  key: K,
  removed: Entry<K, S, P>?,
  added: Entry<K, S, P>?,
) -> Bool {
  opaque
  earlier.is_laid_out(order)
    and earlier.routes(order, key, index)
    and @has_frame_of(earlier, index)
    and @node().has_entries_of(order, earlier.node(), removed, added)
    and if @level > 1 { @node().is_mended(order, height, earlier.node(), key) }
}

spec fn Branch.has_updated_child(
  self,
  order: Order<K, S>,
  height: Int,
  earlier: Branch<K, S, P>,
  index: Int,
  key: K,
  removed: Entry<K, S, P>?,
  added: Entry<K, S, P>?,
) -> Bool {
  earlier.can_update(order, height, key, added)
    and earlier.routes(order, key, index)
    and identical(self, Branch { ..earlier, children: @children, leads: @leads })
    and @children.are_update_of(order, height, earlier.children, index, key, removed, added)
    and if added is some(entry) { order.tops(@tops[index], entry) }
}

// What an update has done to a branch since it was `earlier`, on the path to a key.
spec data Update<K: Owned + Copy, S: Owned, P: Owned> {
  earlier: Branch<K, S, P>,
  key: K,
  removed: Entry<K, S, P>? = none,
  added: Entry<K, S, P>? = none,
}

// The update has been made in this child, and the leads are still safe.
spec fn Branch.can_finish(
  self,
  order: Order<K, S>,
  height: Int,
  index: Int,
  update: Update<K, S, P>,
) -> Bool {
  earlier = update.earlier
  @has_updated_child(order, height, earlier, index, update.key, update.removed, update.added)
    and (every i in 0..capacity { i == index or @leads.count(i) == earlier.leads.count(i) })
    and (@has_safe_lead(order, index, @children.at(index))
      or (identical(@leads, earlier.leads)
        and if update.added is some(entry) {
          earlier.is_behind(order, entry, earlier.leads.count(index))
        }))
}

spec fn Branch.has_finished(
  self,
  order: Order<K, S>,
  height: Int,
  update: Update<K, S, P>,
) -> Bool {
  @node()
    .is_update_of(order, height, update.earlier.node(), update.key, update.removed, update.added)
}

proof fn update_is_laid_out<K: Owned + Copy, S: Owned, P: Owned>(
  order: Order<K, S>,
  height: Int,
  before: Branch<K, S, P>,
  after: Branch<K, S, P>,
  index: Int,
  key: K,
  removed: Entry<K, S, P>?,
  added: Entry<K, S, P>?,
) {
  require after.has_updated_child(order, height, before, index, key, removed, added)
  claim after.is_laid_out(order), after.node().has_entries_of(order, before.node(), removed, added)

  child_is_sound(order, before, index)
  child_was_replaced(order, before, after, index)
}

proof fn child_was_updated<K: Owned + Copy, S: Owned, P: Owned>(
  order: Order<K, S>,
  height: Int,
  after: Branch<K, S, P>,
  index: Int,
  update: Update<K, S, P>,
) {
  spec (before, key, removed, added) = (update.earlier, update.key, update.removed, update.added)

  require after.can_finish(order, height, index, update)

  claim after.can_mend(order, height, index),
    after.awaits_mending(order, height, before, index, key, removed, added)

  update_is_laid_out(order, height, before, after, index, key, removed, added)
  prove before.has_safe_lead(order, index, before.children.at(index))
  prove after.has_safe_lead(order, index, after.children.at(index))
  if before.level > 1 {
    child_is_laid_out(order, before, index)
    mending_rises(order, height, before, after, index, key)
    prove every span: Span<K> {
      if after.node().has_leaf(order, span) {
        after.count(order, :entries_in(span)) <= capacity + 1
      }
    } by {
      part_of_leaf_has_room(order, before.node(), span, added, capacity + 1)
    }
  }
}

proof fn other_leaf_is_witness<K: Owned + Copy, S: Owned, P: Owned>(
  order: Order<K, S>,
  branch: Branch<K, S, P>,
  index: Int,
  key: K,
  other: Int,
  span: Span<K>,
) {
  require branch.is_laid_out(order), branch.level == 1, branch.routes(order, key, index)

  spec is_other = 0 <= other < branch.tops.size and other != index
  claim if is_other and order.encloses(span, branch.span_of(other)) {
    branch.node().has_other_leaf_within(order, span, key)
  }

  claim if is_other and identical(span, branch.span_of(other)) {
    branch.node().has_other_leaf_within(order, span, key)
      and branch.node().has_leaf_around(order, span)
      and not order.spans(span, key)
  }

  if is_other {
    load_is_counted(order, branch, other)
    key_has_one_route(order, branch, key, index, other)
  }
}

proof fn mending_completes<K: Owned + Copy, S: Owned, P: Owned>(
  order: Order<K, S>,
  height: Int,
  unmended: Branch<K, S, P>,
  after: Branch<K, S, P>,
  index: Int,
  update: Update<K, S, P>,
) {
  spec (before, key) = (update.earlier, update.key)

  require unmended.awaits_mending(order, height, before, index, key, update.removed, update.added)
  require after.has_mended(order, capacity - height, unmended, index)

  claim after.has_finished(order, height, update)

  prove every span: Span<K> {
    if after.node().has_leaf(order, span) {
      after.node().vouches_for(order, height, before.node(), key, span)
    }
  } by {
    if after.level > 1 {
      // Splitting or merging branches changes no leaf.
      prove unmended.node().has_leaf(order, span)
    } else {
      leaf_has_source(order, after, span)
      source = after.source_of(order, :leaf_for(span))
      other_leaf_is_witness(order, before, index, key, source, span)
      other_leaf_is_witness(
        order,
        before,
        index,
        key,
        source + before.tops.size - after.tops.size,
        span,
      )
      other_leaf_is_witness(order, before, index, key, index - 1, span)
      other_leaf_is_witness(order, before, index, key, index + 1, span)
    }
  }
}

// An update may begin by shifting entries, since that leaves the same leaves.
proof fn updates_compose<K: Owned + Copy, S: Owned, P: Owned>(
  order: Order<K, S>,
  height: Int,
  before: Node<K, S, P>,
  shifted: Node<K, S, P>,
  after: Node<K, S, P>,
  key: K,
) {
  require every span: Span<K> {
    if shifted.has_leaf(order, span) { before.has_leaf(order, span) }
  }

  require after.is_mended(order, height, shifted, key)
  claim after.is_mended(order, height, before, key)
}

proof fn key_is_vacated<K: Owned + Copy, S: Owned, P: Owned>(
  order: Order<K, S>,
  height: Int,
  before: Branch<K, S, P>,
  after: Branch<K, S, P>,
  entry: Entry<K, S, P>,
  replaced: Entry<K, S, P>?,
) {
  require before.can_update(order, height, entry.key, entry),
    before.node().answers(order, entry.key, replaced)
  require after.node().differs_by(order, before.node(), replaced, none)
  claim after.can_update(order, height, entry.key, entry), after.node().lacks(order, entry.key)

  if replaced is some(held) { entry_is_alone(order, before.node(), held) }
}

// Shortcuts for the two ends of the tree, since keys such as times are mostly added after all the
// others and removed oldest first. Each goes straight down the tree's edge, and leaves anything
// that reaches above the lowest branch to the general update.
//
// The lead of a child at either end keeps changing, so these leave it at 0 and don't measure it.
part of branch

// Adds an entry whose key comes after every key and split in the tree, or else hands it back.
inline fn Branch.try_append(
  edit self,
  order: Order<K, S>,
  height: Int,
  take entry: Entry<K, S, P>,
) -> Entry<K, S, P>? {
  spec is_ready = (old self).can_append(order, height, old entry)

  claim result is none or identical(result, some(old entry))
  claim if is_ready and result is none { @has_appended(order, height, old self, old entry) }
  claim if is_ready and result is not none {
    @node().differs_by(order, (old self).node(), none, none)
  }

  handed_back = try @try_append_to_leaf(order, height, entry)
  @try_append_above_leaf(order, height, handed_back)
}

// Most entries lose to their leaf's top, and so to every top above it, which needn't be read.
fn Branch.try_append_to_leaf(
  edit self,
  order: Order<K, S>,
  height: Int,
  take entry: Entry<K, S, P>,
) -> Entry<K, S, P>? {
  spec is_ready = (old self).can_append(order, height, old entry)

  claim result is none or identical(result, some(old entry))
  claim if is_ready and result is none { @has_appended(order, height, old self, old entry) }
  claim if is_ready and result is none { (old self).node().has_better_than(order, old entry) }
  claim if result is not none {
    identical(self, old self) and @needs_top(order, height, old entry)
  }

  last = @splits.size
  proof if is_ready { last_child_can_append(order, height, self, entry) }
  match edit @children {
    :branches(branches) => {
      handed_back = branches[last].try_append_to_leaf(order, height, entry)
      if handed_back is not none { return handed_back }
    }
    :leaves(leaves) => {
      top = @tops[last] else return entry
      if order.beats_or_panic(entry.score, top.score)
          or leaves[last].entries.size >= most_entries(height) {
        return entry
      }

      @leads.set(last, 0)
      leaves[last].push(order, entry, most_entries(height))
    }
  }

  proof if is_ready {
    if @level > 1 { better_entry_shields(order, old self, last, old entry) }
    child_has_appended(order, height, old self, self, old entry)
  }

  none
}

// Makes the entry the top of the last leaf, or of a new one if that's full.
fn Branch.try_append_above_leaf(
  edit self,
  order: Order<K, S>,
  height: Int,
  take entry: Entry<K, S, P>,
) -> Entry<K, S, P>? {
  spec is_ready = (old self).can_append(order, height, old entry)
    and (old self).needs_top(order, height, old entry)

  claim result is none or identical(result, some(old entry))
  claim if is_ready and result is none { @has_appended(order, height, old self, old entry) }
  claim if is_ready and result is not none {
    @node().differs_by(order, (old self).node(), none, none)
  }

  last = @splits.size
  @leads.set(last, 0)
  spec start = self
  proof if is_ready {
    standings_are_ignored(order, old self, self)
    prove @node().differs_by(order, (old self).node(), none, none)
    last_child_can_append(order, height, self, entry)
  }

  if edit @children is :branches(branches) {
    top = @tops[last] else return entry
    if order.beats(entry.score, top.score) { return entry }
    handed_back = branches[last].try_append_above_leaf(order, height, entry)
    if handed_back is not none {
      proof if is_ready {
        child_shrank(order, start, self, last)
        child_was_replaced(order, start, self, last)
      }

      return handed_back
    }

    proof if is_ready { child_has_appended(order, height, start, self, old entry) }
  } else if @children.size_of(last) >= most_entries(height) {
    if @tops.size == most_children { return entry }
    @start_leaf(order, height, entry)
  } else {
    @displace_top(order, last, entry)
    proof if is_ready {
      roomy_leaf_is_mended(order, height, start, self, last, old entry)
    }
  }

  proof if is_ready {
    updates_compose(order, height, (old self).node(), start.node(), @node(), (old entry).key)
  }

  none
}

// Makes the entry the top of a new leaf. That leaves the last one full, where a split would leave
// it half empty.
fn Branch.start_leaf(edit self, order: Order<K, S>, height: Int, take entry: Entry<K, S, P>) {
  spec is_ready = (old self).can_start_leaf(order, height, old entry)

  claim if is_ready { @has_appended(order, height, old self, old entry) }

  last = @splits.size
  if edit @children is :leaves(leaves) {
    next = leaves[last].start_next(entry.key, most_entries(height))
    push_to_last_branch(edit leaves, next)
  }

  push_to_last_branch(edit @splits, entry.key)
  push_to_last_branch(edit @tops, entry)
  spec unranked = self
  proof if is_ready {
    last_child_can_append(order, height, old self, old entry)
    prove has_two_for_one(@children.nodes(), (old @children).nodes(), last)
    prove (old @children).at(last)
      .is_cut_at(order, (old entry).key, @children.at(last), @children.at(last + 1))
    new_leaf_is_laid_out(order, height, old self, self, old entry)
  }

  @rank_new(order, last + 1)
  proof if is_ready {
    split_is_ranked(order, old self, unranked, self, last, last + 1)
    standings_are_ignored(order, unranked, self)
  }

  @measure_lead(order, last)
  proof if is_ready {
    new_leaf_is_laid_out(order, height, old self, self, old entry)
    prove @is_ordered(order)
    prove every i in 0..@tops.size { @children.at(i).is_fit() }

    new_leaf_is_mended(order, height, old self, self, old entry)
  }
}

// Removes the entry that has this key, if it's the first in the first leaf or that leaf's top.
fn Branch.try_remove_first(edit self, order: Order<K, S>, key: K) -> Entry<K, S, P>? {
  spec is_ready = (old self).is_sound(order) and (old self).has_workable_width()

  claim if result is none { identical(self, old self) }
  claim if is_ready and result is some(removed) {
    order.matches(removed.key, key)
      and @node().differs_by(order, (old self).node(), result, none)
      and @node().uses_leaf_of(order, removed.key)
  }

  proof if is_ready { child_is_sound(order, self, 0) }
  removed = match edit @children {
    :branches(branches) => {
      if not order.is_before(key, @splits[0]) { return none }
      try branches[0].try_remove_first(order, key)
    }
    :leaves(leaves) => {
      // The leaf mustn't be left with nothing, since it would then have to be merged.
      first = try leaves[0].entries.first()
      if not order.is_same_key(first.key, key) {
        if not order.is_same_key((try @tops[0]).key, key) { return none }
        top = try @take_top_unmeasured(order, 0)
        proof if is_ready { first_leaf_stays_used(order, old self, self, top) }
        return top
      }

      leaves[0].remove_first()
    }
  }

  proof if is_ready {
    prove @children.at(0).differs_by(order, (old @children).at(0), removed, none)
    prove (old @children).at(0).holds(order, removed)
    child_shrank(order, old self, self, 0)
    child_was_replaced(order, old self, self, 0)
    nothing_strays(order, (old @children).at(0), :entry(removed))
  }

  removed
}

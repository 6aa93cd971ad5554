// Shortcuts for the two ends of the tree, since keys such as times are mostly added after all the
// others and removed oldest first. Each goes straight down the tree's edge, and leaves anything
// that reaches above the lowest branch to the general update.
part of branch

// Adds an entry whose key comes after every key and split in the tree, or else hands it back.
fn Branch.try_append(
  edit self,
  order: Order<K, S>,
  height: Int,
  take entry: Entry<K, S, P>,
) -> Entry<K, S, P>? {
  last = @splits.size

  // The last child's lead keeps changing, so it's only measured once there's a child after it.
  @leads.set(last, 0)
  goes_below = @tops[last] is some(top) and not order.beats(entry.score, top.score)
  match edit @children {
    :branches(branches) => {
      return if goes_below { branches[last].try_append(order, height, entry) } else { entry }
    }
    :leaves(leaves) if leaves[last].entries.size >= most_entries(height) => {
      if @tops.size == most_children { return entry }

      // Starting a new leaf leaves the last one full, where a split would leave it half empty.
      leaves.push(Leaf.with_room_for(most_entries(height)))
      @splits.push(entry.key)
      @tops.push(entry)
      @rank_new(order, last + 1)
      @measure_lead(order, last)
    }
    :leaves(leaves) if goes_below => leaves[last].push(order, entry)
    :leaves(_) => @displace_top(order, last, entry)
  }

  none
}

// Removes the entry that has this key, if it's the first in the first leaf or that leaf's top.
fn Branch.try_remove_first(edit self, order: Order<K, S>, key: K) -> Entry<K, S, P>? {
  match edit @children {
    :branches(branches) => {
      if order.is_before(key, @splits[0]) { branches[0].try_remove_first(order, key) } else { none }
    }
    :leaves(leaves) => {
      // The leaf mustn't be left with nothing, since it would then have to be merged.
      first = try leaves[0].entries.first()
      if order.is_same_key(first.key, key) { return leaves[0].remove_at(0) }
      if order.is_same_key((try @tops[0]).key, key) { @take_top_unmeasured(order, 0) } else { none }
    }
  }
}

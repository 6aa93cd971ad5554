// Shortcuts for the two ends of the tree, since keys such as times are mostly added after all the
// others and removed oldest first. Each goes straight down the tree's edge, and leaves anything
// that reaches above the lowest branch to the general update.
//
// The lead of a child at either end keeps changing, so these leave it at 0 and don't measure it.
part of branch

// Adds an entry whose key comes after every key and split in the tree, or else hands it back.
inline fn Branch.try_append(
  edit self,
  order: Order<K, S>,
  height: Int,
  take entry: Entry<K, S, P>,
) -> Entry<K, S, P>? {
  handed_back = try @try_append_to_leaf(order, height, entry)
  @try_append_above_leaf(order, height, handed_back)
}

// Most entries lose to their leaf's top, and so to every top above it, which needn't be read.
fn Branch.try_append_to_leaf(
  edit self,
  order: Order<K, S>,
  height: Int,
  take entry: Entry<K, S, P>,
) -> Entry<K, S, P>? {
  last = @splits.size
  match edit @children {
    :branches(branches) => branches[last].try_append_to_leaf(order, height, entry)
    :leaves(leaves) => {
      top = @tops[last] else return entry
      if order.beats(entry.score, top.score) or leaves[last].entries.size >= most_entries(height) {
        return entry
      }

      @leads.set(last, 0)
      leaves[last].push(order, entry)
      none
    }
  }
}

// Makes the entry the top of the last leaf, or of a new one if that's full.
fn Branch.try_append_above_leaf(
  edit self,
  order: Order<K, S>,
  height: Int,
  take entry: Entry<K, S, P>,
) -> Entry<K, S, P>? {
  last = @splits.size
  @leads.set(last, 0)
  match edit @children {
    :branches(branches) => {
      top = @tops[last] else return entry
      if order.beats(entry.score, top.score) { return entry }
      return branches[last].try_append_above_leaf(order, height, entry)
    }
    :leaves(leaves) if leaves[last].entries.size >= most_entries(height) => {
      if @tops.size == most_children { return entry }

      // Starting a new leaf leaves the last one full, where a split would leave it half empty.
      next = leaves[last].start_next(entry.key, most_entries(height))
      leaves.push(next)
      @splits.push(entry.key)
      @tops.push(entry)
      @rank_new(order, last + 1)
      @measure_lead(order, last)
    }
    :leaves(_) => @displace_top(order, last, entry)
  }

  none
}

// Removes the entry that has this key, if it's the first in the first leaf or that leaf's top.
fn Branch.try_remove_first(edit self, order: Order<K, S>, key: K) -> Entry<K, S, P>? {
  match edit @children {
    :branches(branches) => {
      if order.is_before(key, @splits[0]) { branches[0].try_remove_first(order, key) } else { none }
    }
    :leaves(leaves) => {
      // The leaf mustn't be left with nothing, since it would then have to be merged.
      first = try leaves[0].entries.first()
      if order.is_same_key(first.key, key) { return leaves[0].remove_at(0) }
      if order.is_same_key((try @tops[0]).key, key) { @take_top_unmeasured(order, 0) } else { none }
    }
  }
}

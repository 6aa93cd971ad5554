// Moves entries in and out of the tree, and up and down it. Each call follows one path.
//
// An update is told the tree's `height`, which is its number of levels of branches, since that
// decides how full a leaf may get.
part of branch

// Adds an entry. If its key is taken, this returns the entry that was refused or replaced.
fn Branch.insert(
  edit self,
  order: Order<K, S>,
  height: Int,
  take entry: Entry<K, S, P>,
  on_duplicate: OnDuplicate,
) -> Entry<K, S, P>? {
  index = @child_for(order, entry.key)
  @tops.prefetch(index)
  @children.prefetch_keys(index)
  placing = @placing(order, index, entry)
  if placing is not :below {
    if placing is :same_key and on_duplicate is :refuse { return entry }

    // allow(may-not-terminate): insert_at_top only calls back for a child, which is a level lower.
    return @insert_at_top(order, height, index, entry, on_duplicate)
  }

  cuts_lead = @cuts_lead(order, index, entry)
  left_out = @children.insert(order, height, index, entry, on_duplicate)
  if left_out is not none and on_duplicate is :refuse { return left_out }
  if cuts_lead { @measure_lead(order, index) }
  @mend(order, height, index)
  left_out
}

// How an entry stands to a child's top.
type Placing = below | above | same_key

// The keys are compared first. That says who'd win a tie, so one comparison of scores is enough.
inline fn Branch.placing(self, order: Order<K, S>, index: Int, entry: Entry<K, S, P>) -> Placing {
  top = @tops[index] else return :above
  if order.is_before(top.key, entry.key) {
    if order.beats(entry.score, top.score) { :above } else { :below }
  } else if order.is_before(entry.key, top.key) {
    if order.beats(top.score, entry.score) { :below } else { :above }
  } else {
    :same_key
  }
}

inline fn Children.insert(
  edit self,
  order: Order<K, S>,
  height: Int,
  index: Int,
  take entry: Entry<K, S, P>,
  on_duplicate: OnDuplicate,
) -> Entry<K, S, P>? {
  match edit self {
    :leaves(leaves) => leaves[index].insert(order, entry, on_duplicate)
    :branches(branches) => branches[index].insert(order, height, entry, on_duplicate)
  }
}

// Inserts an entry that has the same key as a child's top, or else outranks it.
fn Branch.insert_at_top(
  edit self,
  order: Order<K, S>,
  height: Int,
  index: Int,
  take entry: Entry<K, S, P>,
  on_duplicate: OnDuplicate,
) -> Entry<K, S, P>? {
  var replaced: Entry<K, S, P>? = none
  if on_duplicate is :replace {
    replaced = @withdraw(order, index, entry.key)
  } else if @find_in_child(order, index, entry.key) is not none {
    return entry
  }

  if @placing(order, index, entry) is :below {
    _ = @children.insert(order, height, index, entry, :refuse)
    @measure_lead(order, index)
  } else {
    @displace_top(order, index, entry)
    if @tops[index] is some(top) { @children.mend_path(order, height, index, top.key) }
  }

  @mend(order, height, index)
  replaced
}

// Takes out an entry that's about to be replaced, from a child or its top. Unlike `remove` it
// merges nothing, since the key still needs its room in its leaf.
fn Branch.withdraw(edit self, order: Order<K, S>, index: Int, key: K) -> Entry<K, S, P>? {
  if order.is_same_key((try @tops[index]).key, key) { return @take_top(order, index) }
  @children.withdraw(order, index, key)
}

fn Children.withdraw(edit self, order: Order<K, S>, index: Int, key: K) -> Entry<K, S, P>? {
  match edit self {
    :leaves(leaves) => leaves[index].remove(order, key)
    :branches(branches) => {
      edit child = branches[index]
      child.withdraw(order, child.child_for(order, key), key)
    }
  }
}

// Removes the entry that has this key, if there is one.
fn Branch.remove(edit self, order: Order<K, S>, height: Int, key: K) -> Entry<K, S, P>? {
  index = @child_for(order, key)
  @tops.prefetch(index)
  @children.prefetch_keys(index)
  if order.is_same_key((try @tops[index]).key, key) {
    return @remove_top(order, height, index, key)
  }

  removed = @children.remove(order, height, index, key)
  if removed is not none { @mend(order, height, index) }
  removed
}

inline fn Children.remove(
  edit self,
  order: Order<K, S>,
  height: Int,
  index: Int,
  key: K,
) -> Entry<K, S, P>? {
  match edit self {
    :leaves(leaves) => leaves[index].remove(order, key)
    :branches(branches) => branches[index].remove(order, height, key)
  }
}

fn Branch.remove_top(
  edit self,
  order: Order<K, S>,
  height: Int,
  index: Int,
  key: K,
) -> Entry<K, S, P>? {
  removed = @take_top(order, index)
  @children.mend_path(order, height, index, key)
  @mend(order, height, index)
  removed
}

// Makes an entry a child's top. It has to outrank the present one, which moves down.
fn Branch.displace_top(edit self, order: Order<K, S>, index: Int, take entry: Entry<K, S, P>) {
  if replace(edit @tops[index], entry) is some(loser) { @children.demote(order, index, loser) }
  former_rank = @unrank(index)
  @rank_between(order, index, 0, former_rank)
  @leads.set(index, former_rank + 1)
}

// Removes a child's top, and moves the child's best entry up in its place.
fn Branch.take_top(edit self, order: Order<K, S>, index: Int) -> Entry<K, S, P>? {
  top = @take_top_unmeasured(order, index)
  @measure_lead(order, index)
  top
}

// The same, but it leaves the child with a lead of 0.
fn Branch.take_top_unmeasured(edit self, order: Order<K, S>, index: Int) -> Entry<K, S, P>? {
  top = try @tops[index].take()
  @tops[index] = @children.pop(order, index)

  // The tops that led the child's best entry still lead it, apart from the one that has left.
  still_leading = if @tops[index] is none { 0 } else { @leads.of(index) - 1 }
  former_rank = @unrank(index)
  @rank_between(order, index, max(former_rank, still_leading), @tops.size - 1)
  top
}

// Removes a child's best entry.
fn Children.pop(edit self, order: Order<K, S>, index: Int) -> Entry<K, S, P>? {
  match edit self {
    :leaves(leaves) => leaves[index].pop()
    :branches(branches) => {
      edit child = branches[index]
      child.take_top(order, child.ranking.at(0))
    }
  }
}

// Moves a child's former top into it. That outranks all that's there, and so does each top that it
// displaces on the way down, so no scores are compared.
fn Children.demote(edit self, order: Order<K, S>, index: Int, take entry: Entry<K, S, P>) {
  match edit self {
    :leaves(leaves) => leaves[index].demote(order, entry)
    :branches(branches) => branches[index].demote(order, entry)
  }
}

fn Branch.demote(edit self, order: Order<K, S>, take entry: Entry<K, S, P>) {
  index = @child_for(order, entry.key)
  if replace(edit @tops[index], entry) is some(loser) { @children.demote(order, index, loser) }
  former_rank = @unrank(index)
  @rank_at(index, 0)
  @leads.set(index, former_rank + 1)
}

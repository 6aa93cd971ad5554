// Moves entries in and out of the tree, and up and down it. Each call follows one path.
//
// An update is told the tree's `height`, which is its number of levels of branches, since that
// decides how full a leaf may get.
part of branch

// Adds an entry. If its key is taken, this returns the entry that was refused or replaced.
fn Branch.insert(
  edit self,
  order: Order<K, S>,
  height: Int,
  take entry: Entry<K, S, P>,
  on_duplicate: OnDuplicate,
) -> Entry<K, S, P>? {
  index = @child_for(order, entry.key)
  @tops.prefetch(index)
  @children.prefetch_keys(index)
  placing = @placing(order, index, entry)
  if placing is not :below {
    if placing is :same_key and on_duplicate is :refuse { return entry }

    // allow(may-not-terminate): insert_at_top only calls back for a child, which is a level lower.
    return @insert_at_top(order, height, index, entry, on_duplicate)
  }

  cuts_lead = @cuts_lead(order, index, entry)
  left_out = @children.insert(order, height, index, entry, on_duplicate)
  if left_out is not none and on_duplicate is :refuse { return left_out }
  if cuts_lead { @measure_lead(order, index) }
  @mend(order, height, index)
  left_out
}

// How an entry stands to a child's top.
type Placing = below | above | same_key

// The keys are compared first. That says who'd win a tie, so one comparison of scores is enough.
inline fn Branch.placing(self, order: Order<K, S>, index: Int, entry: Entry<K, S, P>) -> Placing {
  top = @tops[index] else return :above
  if order.is_before(top.key, entry.key) {
    if order.beats(entry.score, top.score) { :above } else { :below }
  } else if order.is_before(entry.key, top.key) {
    if order.beats(top.score, entry.score) { :below } else { :above }
  } else {
    :same_key
  }
}

inline fn Children.insert(
  edit self,
  order: Order<K, S>,
  height: Int,
  index: Int,
  take entry: Entry<K, S, P>,
  on_duplicate: OnDuplicate,
) -> Entry<K, S, P>? {
  match edit self {
    :leaves(leaves) => leaves[index].insert(order, entry, on_duplicate)
    :branches(branches) => branches[index].insert(order, height, entry, on_duplicate)
  }
}

// Inserts an entry that has the same key as a child's top, or else outranks it.
fn Branch.insert_at_top(
  edit self,
  order: Order<K, S>,
  height: Int,
  index: Int,
  take entry: Entry<K, S, P>,
  on_duplicate: OnDuplicate,
) -> Entry<K, S, P>? {
  var replaced: Entry<K, S, P>? = none
  if on_duplicate is :replace {
    replaced = @withdraw(order, index, entry.key)
  } else if @find_in_child(order, index, entry.key) is not none {
    return entry
  }

  if @placing(order, index, entry) is :below {
    _ = @children.insert(order, height, index, entry, :refuse)
    @measure_lead(order, index)
  } else {
    @displace_top(order, index, entry)
    if @tops[index] is some(top) { @children.mend_path(order, height, index, top.key) }
  }

  @mend(order, height, index)
  replaced
}

// Takes out an entry that's about to be replaced, from a child or its top. Unlike `remove` it
// merges nothing, since the key still needs its room in its leaf.
fn Branch.withdraw(edit self, order: Order<K, S>, index: Int, key: K) -> Entry<K, S, P>? {
  spec is_ready = (old self).is_sound(order) and (old self).routes(order, key, index)

  claim if is_ready { (old self).node().answers(order, key, result) }
  claim if is_ready { @node().differs_by(order, (old self).node(), result, none) }

  proof if is_ready {
    child_is_sound(order, self, index)
    key_is_local(order, self, index, key)
  }

  if order.is_same_key((try @tops[index]).key, key) { return @take_top(order, index) }
  withdrawn = @children.withdraw(order, index, key)
  proof if is_ready {
    child_shrank(order, old self, self, index)
    child_was_replaced(order, old self, self, index)
  }

  withdrawn
}

fn Children.withdraw(edit self, order: Order<K, S>, index: Int, key: K) -> Entry<K, S, P>? {
  spec is_ready =
    (old self).is_sound_at(order, index) and order.spans((old self).at(index).span(), key)

  claim @differ_only_at(old self, index)
  claim if is_ready { (old self).at(index).answers(order, key, result) }
  claim if is_ready {
    @at(index).differs_by(order, (old self).at(index), result, none)
  }

  match edit self {
    :leaves(leaves) => leaves[index].remove(order, key)
    :branches(branches) => {
      edit child = branches[index]
      child.withdraw(order, child.child_for(order, key), key)
    }
  }
}

// Removes the entry that has this key, if there is one.
fn Branch.remove(edit self, order: Order<K, S>, height: Int, key: K) -> Entry<K, S, P>? {
  index = @child_for(order, key)
  @tops.prefetch(index)
  @children.prefetch_keys(index)
  if order.is_same_key((try @tops[index]).key, key) {
    return @remove_top(order, height, index, key)
  }

  removed = @children.remove(order, height, index, key)
  if removed is not none { @mend(order, height, index) }
  removed
}

inline fn Children.remove(
  edit self,
  order: Order<K, S>,
  height: Int,
  index: Int,
  key: K,
) -> Entry<K, S, P>? {
  match edit self {
    :leaves(leaves) => leaves[index].remove(order, key)
    :branches(branches) => branches[index].remove(order, height, key)
  }
}

fn Branch.remove_top(
  edit self,
  order: Order<K, S>,
  height: Int,
  index: Int,
  key: K,
) -> Entry<K, S, P>? {
  removed = @take_top(order, index)
  @children.mend_path(order, height, index, key)
  @mend(order, height, index)
  removed
}

// Makes an entry a child's top. It has to outrank the present one, which moves down.
fn Branch.displace_top(edit self, order: Order<K, S>, index: Int, take entry: Entry<K, S, P>) {
  spec is_ready = (old self).can_displace(order, index, old entry)

  claim identical(@tops.get(index), some(some(old entry)))
  claim if is_ready {
    @node().differs_by(order, (old self).node(), none, old entry)
  }

  former_rank = @unrank(index)
  spec unranked = self
  @swap_top(order, index, entry)
  spec swapped = self
  proof if is_ready {
    standings_are_ignored(order, old self, unranked)
    better_top_can_rank(order, old self, unranked, self, index)
  }

  @rank_between(order, index, 0, former_rank)
  spec reranked = self
  @leads.set(index, former_rank + 1)
  proof if is_ready {
    displacing_is_sound(order, old self, unranked, swapped, reranked, self, index, old entry)
  }
}

// The same, but it leaves the ranking and the leads to its caller.
inline fn Branch.swap_top(edit self, order: Order<K, S>, index: Int, take entry: Entry<K, S, P>) {
  spec is_ready = (old self).can_swap(order, index, old entry)

  claim differ_only_at(@tops, old @tops, index) and identical(@tops[index], some(old entry))
  claim if is_ready { @has_swapped(order, old self, index, old entry) }

  proof if is_ready { top_can_come_down(order, self, index, entry) }
  if replace(edit @tops[index], entry) is some(loser) { @children.demote(order, index, loser) }
  proof if is_ready {
    child_is_sound(order, old self, index)
    child_was_replaced(order, old self, self, index)
  }
}

// Removes a child's top, and moves the child's best entry up in its place.
fn Branch.take_top(edit self, order: Order<K, S>, index: Int) -> Entry<K, S, P>? {
  spec is_ready = (old self).is_sound(order) and 0 <= index < old @tops.size

  claim if is_ready { identical(result, (old @tops)[index]) }
  claim if is_ready { @node().differs_by(order, (old self).node(), result, none) }

  top = @take_top_unmeasured(order, index)
  spec unmeasured = self
  @measure_lead(order, index)
  proof standings_are_ignored(order, unmeasured, self)
  top
}

// The same, but it leaves the child with a lead of 0.
fn Branch.take_top_unmeasured(edit self, order: Order<K, S>, index: Int) -> Entry<K, S, P>? {
  spec is_ready = (old self).is_sound(order) and 0 <= index < old @tops.size

  claim if result is none { identical(self, old self) }
  claim if is_ready { identical(result, (old @tops)[index]) }
  claim if is_ready { @node().differs_by(order, (old self).node(), result, none) }

  if @tops[index] is none { return none }
  proof if is_ready { child_is_sound(order, self, index) }
  promoted = @children.pop(order, index)

  // The tops that led the child's best entry still lead it, apart from the one that has left.
  still_leading = if promoted is none { 0 } else { @leads.of(index) - 1 }
  former_rank = @unrank(index)
  spec unranked = self
  top = replace(edit @tops[index], promoted)
  spec swapped = self
  proof if is_ready {
    child_was_replaced(order, old self, self, index)
    prove unranked.has_unranked(old self, index)
    worse_top_can_rank(order, old self, unranked, self, index, max(former_rank, still_leading))
  }

  @rank_between(order, index, max(former_rank, still_leading), @tops.size - 1)
  proof if is_ready {
    standings_are_ignored(order, swapped, self)
    reranking_is_sound(order, old self, unranked, swapped, self, index)
  }

  top
}

// Removes a child's best entry.
fn Children.pop(edit self, order: Order<K, S>, index: Int) -> Entry<K, S, P>? {
  spec is_ready = (old self).is_sound_at(order, index)

  claim @differ_only_at(old self, index)
  claim if is_ready {
    @at(index).differs_by(order, (old self).at(index), result, none)
  }

  claim if is_ready { @at(index).is_under(order, result) }

  proof if is_ready { first_ranked_could_be_top(order, @at(index)) }
  popped = match edit self {
    :leaves(leaves) => leaves[index].pop()
    :branches(branches) => {
      edit child = branches[index]
      child.take_top(order, child.ranking.at(0))
    }
  }

  prove if is_ready { identical(popped, (old self).at(index).first_ranked()) }
  popped
}

// Moves a child's former top into it. That outranks all that's there, and so does each top that it
// displaces on the way down, so no scores are compared.
fn Children.demote(edit self, order: Order<K, S>, index: Int, take entry: Entry<K, S, P>) {
  spec is_ready =
    (old self).is_sound_at(order, index) and (old self).at(index).can_take(order, old entry)

  claim @differ_only_at(old self, index)
  claim if is_ready {
    @at(index).differs_by(order, (old self).at(index), none, old entry)
  }

  match edit self {
    :leaves(leaves) => leaves[index].demote(order, entry)
    :branches(branches) => branches[index].demote(order, entry)
  }
}

fn Branch.demote(edit self, order: Order<K, S>, take entry: Entry<K, S, P>) {
  spec is_ready = (old self).is_sound(order) and (old self).node().can_take(order, old entry)

  claim if is_ready {
    @node().differs_by(order, (old self).node(), none, old entry)
  }

  index = @child_for(order, entry.key)
  former_rank = @unrank(index)
  spec unranked = self
  proof if is_ready {
    child_is_counted(order, old self, index)
    prove (old self).can_swap(order, index, entry)
    standings_are_ignored(order, old self, self)
  }

  @swap_top(order, index, entry)
  spec swapped = self
  @rank_at(index, 0)
  spec reranked = self
  @leads.set(index, former_rank + 1)
  proof if is_ready {
    tops_are_held(order, old self)
    displacing_is_sound(order, old self, unranked, swapped, reranked, self, index, old entry)
  }
}

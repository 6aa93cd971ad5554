// Adds and removes entries, and shifts them up and down the tree. Each call follows one path.
//
// An update is told the tree's `height`, which is its number of levels of branches, since that
// decides how full a leaf may get.
part of branch

// Adds an entry. If its key is taken, this returns the entry that was refused or replaced.
fn Branch.insert(
  edit self,
  order: Order<K, S>,
  height: Int,
  take entry: Entry<K, S, P>,
  on_duplicate: OnDuplicate,
) -> Entry<K, S, P>? {
  spec is_ready = (old self).can_update(order, height, (old entry).key, old entry)

  claim if on_duplicate is :refuse and result is not none { identical(self, old self) }
  claim if is_ready {
    @has_inserted(order, height, old self, old entry, on_duplicate, result)
  }

  index = @child_for(order, entry.key)
  proof if is_ready { key_is_local(order, self, index, entry.key) }
  @tops.prefetch(index)
  @children.prefetch_keys(index)

  // All three are inline. A real call to one would have the entry copied on every level.
  match @relation_to_top(order, index, entry) {
    :below => {
      cuts_lead = @cuts_lead(order, index, entry)
      @insert_below_top(order, height, index, entry, on_duplicate, may_cut_lead: cuts_lead)
    }
    :above => @insert_above_top(order, height, index, entry, on_duplicate)
    :same_key if on_duplicate is :refuse => entry
    :same_key => @replace_top(order, height, index, entry)
  }
}

// How an entry stands to a child's top.
type Relation = below | above | same_key

// The keys are compared first. That says who'd win a tie, so one comparison of scores is enough.
// The second comparison of keys needs no check, since the first has just said no to its reverse.
inline fn Branch.relation_to_top(
  self,
  order: Order<K, S>,
  index: Int,
  entry: Entry<K, S, P>,
) -> Relation {
  claim 0 <= index < @tops.size
    and if order.is_lawful() {
      match result {
        :below => order.tops(@tops[index], entry)
        :above => if @tops[index] is some(top) { order.tops(some(entry), top) }
        :same_key => @tops[index] is some(top) and order.matches(top.key, entry.key)
      }
    }

  top = @tops[index] else return :above
  if order.is_before_or_panic(top.key, entry.key) {
    if order.beats_or_panic(entry.score, top.score) { :above } else { :below }
  } else if order.is_before(entry.key, top.key) {
    if order.beats_or_panic(top.score, entry.score) { :below } else { :above }
  } else {
    :same_key
  }
}

// Inserts an entry that a child's top outranks. If that may cut the child's lead, the lead is
// measured again.
inline fn Branch.insert_below_top(
  edit self,
  order: Order<K, S>,
  height: Int,
  index: Int,
  take entry: Entry<K, S, P>,
  on_duplicate: OnDuplicate,
  may_cut_lead: Bool,
) -> Entry<K, S, P>? {
  spec key = (old entry).key
  spec is_ready = (old self).can_insert_at(order, height, index, old entry)
    and order.tops((old @tops)[index], old entry)
    and (may_cut_lead or (old self).is_behind(order, old entry, (old @leads).count(index)))

  claim if on_duplicate is :refuse and result is not none { identical(self, old self) }
  claim if is_ready {
    @has_inserted(order, height, old self, old entry, on_duplicate, result)
  }

  proof if is_ready {
    key_is_local(order, self, index, key)
    child_can_update(order, height, self, index, key, entry)
  }

  left_out = @children.insert(order, height, index, entry, on_duplicate)
  if left_out is not none and on_duplicate is :refuse { return left_out }
  spec update = Update { earlier: old self, key, removed: left_out, added: old entry }
  proof if is_ready {
    update_is_laid_out(order, height, old self, self, index, key, left_out, old entry)
  }

  if may_cut_lead { @measure_lead(order, index) }
  @finish_update(order, height, index, proof_only(update))
  left_out
}

inline fn Children.insert(
  edit self,
  order: Order<K, S>,
  height: Int,
  index: Int,
  take entry: Entry<K, S, P>,
  on_duplicate: OnDuplicate,
) -> Entry<K, S, P>? {
  spec key = (old entry).key
  spec is_ready = (old self).can_update(order, height, index, key, old entry)
  spec is_refused = on_duplicate is :refuse and result is not none

  claim if is_refused { identical(self, old self) }
  claim if is_ready and is_refused { not (old self).at(index).lacks(order, key) }
  claim if is_ready and not is_refused {
    (old self).at(index).answers(order, key, result)
      and @are_update_of(order, height, old self, index, key, result, old entry)
  }

  match edit self {
    :leaves(leaves) => leaves[index].insert(order, entry, on_duplicate)
    // allow(may-not-terminate): each call is for a child, which is a level lower.
    :branches(branches) => branches[index].insert(order, height, entry, on_duplicate)
  }
}

// Inserts an entry that outranks a child's top, and has another key. The child may hold that key.
inline fn Branch.insert_above_top(
  edit self,
  order: Order<K, S>,
  height: Int,
  index: Int,
  take entry: Entry<K, S, P>,
  on_duplicate: OnDuplicate,
) -> Entry<K, S, P>? {
  spec key = (old entry).key
  spec is_ready = (old self).can_insert_at(order, height, index, old entry)
    and if (old @tops)[index] is some(top) { order.tops(some(old entry), top) }

  claim if on_duplicate is :refuse and result is not none { identical(self, old self) }
  claim if is_ready {
    @has_inserted(order, height, old self, old entry, on_duplicate, result)
  }

  if on_duplicate is :refuse and @find_in_child(order, index, entry.key) is not none {
    return entry
  }

  replaced = if on_duplicate is :replace { @withdraw(order, index, entry.key) } else { none }
  spec vacated = self
  proof if is_ready {
    key_is_vacated(order, height, old self, self, entry, replaced)
    key_is_local(order, self, index, key)
  }

  @add_top(order, height, index, entry)
  proof if is_ready {
    updates_compose(order, height, (old self).node(), vacated.node(), @node(), key)
  }

  replaced
}

// Takes out a child's top and returns it, and inserts an entry that has the same key. That goes
// below the next top if its score is too poor.
inline fn Branch.replace_top(
  edit self,
  order: Order<K, S>,
  height: Int,
  index: Int,
  take entry: Entry<K, S, P>,
) -> Entry<K, S, P>? {
  spec key = (old entry).key
  spec is_ready = (old self).can_insert_at(order, height, index, old entry)
    and (old @tops)[index] is some(top)
    and order.matches(top.key, key)

  claim if is_ready {
    @has_inserted(order, height, old self, old entry, :replace, result)
  }

  replaced = @take_top(order, index)
  spec vacated = self
  proof if is_ready {
    key_is_vacated(order, height, old self, self, entry, replaced)
    key_is_local(order, self, index, key)
  }

  if @relation_to_top(order, index, entry) is :below {
    _ = @insert_below_top(order, height, index, entry, :refuse, may_cut_lead: true)
  } else {
    @add_top(order, height, index, entry)
  }

  proof if is_ready {
    updates_compose(order, height, (old self).node(), vacated.node(), @node(), key)
  }

  replaced
}

// Adds an entry whose key is free, and which outranks a child's top.
inline fn Branch.add_top(
  edit self,
  order: Order<K, S>,
  height: Int,
  index: Int,
  take entry: Entry<K, S, P>,
) {
  spec key = (old entry).key
  spec is_ready = (old self).can_update(order, height, key, old entry)
    and (old self).can_swap(order, index, old entry)

  claim if is_ready {
    @node().is_update_of(order, height, (old self).node(), key, none, old entry)
  }

  @displace_top(order, index, entry)
  spec displaced = self
  proof if is_ready { child_can_update(order, height, self, index, key, none) }
  if @tops[index] is some(top) { @children.mend_path(order, height, index, top.key) }
  @finish_update(order, height, index, proof_only(Update { earlier: displaced, key }))
  proof if is_ready {
    updates_compose(order, height, (old self).node(), displaced.node(), @node(), key)
  }
}

// Takes out an entry that's about to be replaced, from a child or its top. Unlike `remove` it
// merges nothing, since the key still needs its room in its leaf.
fn Branch.withdraw(edit self, order: Order<K, S>, index: Int, key: K) -> Entry<K, S, P>? {
  spec is_ready = (old self).is_sound(order) and (old self).routes(order, key, index)

  claim if is_ready { (old self).node().answers(order, key, result) }
  claim if is_ready { @node().differs_by(order, (old self).node(), result, none) }
  claim if is_ready {
    identical(@tops, old @tops) or (result is not none and identical(result, (old @tops)[index]))
  }

  proof if is_ready {
    child_is_sound(order, self, index)
    key_is_local(order, self, index, key)
  }

  if order.is_same_key((try @tops[index]).key, key) { return @take_top(order, index) }
  withdrawn = @children.withdraw(order, index, key)
  proof if is_ready {
    child_shrank(order, old self, self, index)
    child_was_replaced(order, old self, self, index)
  }

  withdrawn
}

fn Children.withdraw(edit self, order: Order<K, S>, index: Int, key: K) -> Entry<K, S, P>? {
  spec is_ready =
    (old self).is_sound_at(order, index) and order.spans((old self).at(index).span(), key)

  claim @differ_only_at(old self, index)
  claim if is_ready { (old self).at(index).answers(order, key, result) }
  claim if is_ready {
    @at(index).differs_by(order, (old self).at(index), result, none)
  }

  match edit self {
    :leaves(leaves) => leaves[index].remove(order, key)
    :branches(branches) => {
      edit child = branches[index]
      child.withdraw(order, child.child_for(order, key), key)
    }
  }
}

// Removes the entry that has this key, if there is one.
fn Branch.remove(edit self, order: Order<K, S>, height: Int, key: K) -> Entry<K, S, P>? {
  spec is_ready = (old self).can_update(order, height, key, none)

  claim if is_ready and result is none { identical(self, old self) }
  claim if is_ready { (old self).node().answers(order, key, result) }
  claim if is_ready and result is not none {
    @node().is_update_of(order, height, (old self).node(), key, result, none)
  }

  index = @child_for(order, key)
  proof if is_ready { key_is_local(order, self, index, key) }

  @tops.prefetch(index)
  @children.prefetch_keys(index)
  if order.is_same_key((try @tops[index]).key, key) {
    return @remove_top(order, height, index, key)
  }

  proof if is_ready { child_can_update(order, height, self, index, key, none) }
  removed = try @children.remove(order, height, index, key)
  @finish_update(order, height, index, proof_only(Update { earlier: old self, key, removed }))

  removed
}

inline fn Children.remove(
  edit self,
  order: Order<K, S>,
  height: Int,
  index: Int,
  key: K,
) -> Entry<K, S, P>? {
  spec is_ready = (old self).can_update(order, height, index, key, none)

  claim if is_ready { (old self).at(index).answers(order, key, result) }
  claim if is_ready and result is none { identical(self, old self) }
  claim if is_ready and result is not none {
    @are_update_of(order, height, old self, index, key, result, none)
  }

  match edit self {
    :leaves(leaves) => leaves[index].remove(order, key)
    :branches(branches) => branches[index].remove(order, height, key)
  }
}

fn Branch.remove_top(
  edit self,
  order: Order<K, S>,
  height: Int,
  index: Int,
  key: K,
) -> Entry<K, S, P>? {
  spec is_ready =
    (old self).can_update(order, height, key, none) and (old self).routes(order, key, index)

  claim if is_ready { identical(result, (old @tops)[index]) }
  claim if is_ready {
    @node().is_update_of(order, height, (old self).node(), key, result, none)
  }

  removed = @take_top(order, index)
  spec vacated = self
  proof if is_ready { child_can_update(order, height, self, index, key, none) }
  @children.mend_path(order, height, index, key)
  @finish_update(order, height, index, proof_only(Update { earlier: vacated, key }))
  proof if is_ready {
    updates_compose(order, height, (old self).node(), vacated.node(), @node(), key)
  }

  removed
}

// Makes an entry a child's top. It has to outrank the present one, which goes down. If it's known
// to outrank all the tops, no scores are compared.
inline fn Branch.displace_top(
  edit self,
  order: Order<K, S>,
  index: Int,
  take entry: Entry<K, S, P>,
  outranks_all: Bool = false,
) {
  spec is_ready = (old self).can_displace(order, index, old entry)
    and if outranks_all { (old self).node().is_under(order, old entry) }

  claim identical(@tops.get(index), some(some(old entry)))
  claim if is_ready {
    @node().differs_by(order, (old self).node(), none, old entry)
  }

  former_rank = @unrank(index)
  spec unranked = self
  @swap_top(order, index, entry)
  spec swapped = self
  proof if is_ready {
    standings_are_ignored(order, old self, unranked)
    better_top_can_rank(order, old self, unranked, self, index)
  }

  if outranks_all { @rank_at(index, 0) } else { @rank_between(order, index, 0, former_rank) }
  spec reranked = self
  @leads.set(index, former_rank + 1)
  proof if is_ready {
    tops_are_held(order, old self)
    displacing_is_sound(order, old self, unranked, swapped, reranked, self, index, old entry)
  }
}

// The same, but it leaves the ranking and the leads to its caller.
inline fn Branch.swap_top(edit self, order: Order<K, S>, index: Int, take entry: Entry<K, S, P>) {
  spec is_ready = (old self).can_swap(order, index, old entry)

  claim differ_only_at(@tops, old @tops, index) and identical(@tops[index], some(old entry))
  claim if is_ready { @has_swapped(order, old self, index, old entry) }

  proof if is_ready { top_can_come_down(order, self, index, entry) }
  if replace(edit @tops[index], entry) is some(loser) { @children.demote(order, index, loser) }
  proof if is_ready {
    child_is_sound(order, old self, index)
    child_was_replaced(order, old self, self, index)
  }
}

// Removes a child's top, and the child's best entry takes over.
fn Branch.take_top(edit self, order: Order<K, S>, index: Int) -> Entry<K, S, P>? {
  spec is_ready = (old self).is_sound(order) and 0 <= index < old @tops.size

  claim if is_ready { identical(result, (old @tops)[index]) }
  claim if is_ready { @node().differs_by(order, (old self).node(), result, none) }

  top = @take_top_unmeasured(order, index)
  spec unmeasured = self
  @measure_lead(order, index)
  proof if is_ready { measuring_changes_nothing(order, unmeasured, self, index) }
  top
}

// The same, but it leaves the child with a lead of 0.
fn Branch.take_top_unmeasured(edit self, order: Order<K, S>, index: Int) -> Entry<K, S, P>? {
  spec is_ready = (old self).is_sound(order) and 0 <= index < old @tops.size

  claim if result is none { identical(self, old self) }
  claim if is_ready { identical(result, (old @tops)[index]) }
  claim if is_ready { @node().differs_by(order, (old self).node(), result, none) }

  if @tops[index] is none { return none }
  proof if is_ready { child_is_sound(order, self, index) }
  promoted = @children.pop(order, index)

  // The tops that led the child's best entry still lead it, apart from the one that has left.
  still_leading = if promoted is none { 0 } else { @leads.of(index) - 1 }
  former_rank = @unrank(index)
  spec unranked = self
  top = replace(edit @tops[index], promoted)
  spec swapped = self
  proof if is_ready {
    child_was_replaced(order, old self, self, index)
    worse_top_can_rank(order, old self, unranked, self, index, max(former_rank, still_leading))
  }

  @rank_between(order, index, max(former_rank, still_leading), @tops.size - 1)
  proof if is_ready {
    standings_are_ignored(order, swapped, self)
    reranking_is_sound(order, old self, unranked, swapped, self, index)
  }

  top
}

// Removes a child's best entry.
fn Children.pop(edit self, order: Order<K, S>, index: Int) -> Entry<K, S, P>? {
  spec is_ready = (old self).is_sound_at(order, index)

  claim @differ_only_at(old self, index)
  claim if is_ready {
    @at(index).differs_by(order, (old self).at(index), result, none)
  }

  claim if is_ready { @at(index).is_under(order, result) }

  proof if is_ready { first_ranked_could_be_top(order, @at(index)) }
  popped = match edit self {
    :leaves(leaves) => leaves[index].pop()
    :branches(branches) => {
      edit child = branches[index]
      child.take_top(order, child.ranking.at(0))
    }
  }

  prove if is_ready { identical(popped, (old self).at(index).first_ranked()) }
  popped
}

// Shifts a child's former top into it. That outranks all that's there, and so does each top that it
// displaces on the way down, so no scores are compared.
fn Children.demote(edit self, order: Order<K, S>, index: Int, take entry: Entry<K, S, P>) {
  spec is_ready =
    (old self).is_sound_at(order, index) and (old self).at(index).can_take(order, old entry)

  claim @differ_only_at(old self, index)
  claim if is_ready {
    @at(index).differs_by(order, (old self).at(index), none, old entry)
  }

  match edit self {
    :leaves(leaves) => leaves[index].demote(order, entry)
    :branches(branches) => branches[index].demote(order, entry)
  }
}

fn Branch.demote(edit self, order: Order<K, S>, take entry: Entry<K, S, P>) {
  spec is_ready = (old self).is_sound(order) and (old self).node().can_take(order, old entry)

  claim if is_ready {
    @node().differs_by(order, (old self).node(), none, old entry)
  }

  index = @child_for(order, entry.key)
  proof if is_ready { child_is_counted(order, self, index) }
  @displace_top(order, index, entry, outranks_all: true)
}

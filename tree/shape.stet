// Splits and merges nodes, and keeps each entry on the path to its leaf.
//
// Every leaf is at the same depth, and every branch but the root has 8 to 31 children.
//
// Each split or merge shifts entries along one more path, so the rare update that does it on all h
// levels makes about h²/2 shifts. A merge may have to split a neighbor first, but that leaves its
// parent as wide as it was, so it's the last.
part of branch

const fewest_children = 8
const most_children = capacity - 1

// A taller tree couldn't keep room in its leaves for their tops. It would have 2^50 entries.
const most_levels = capacity / 2

// A leaf with so few entries is merged, if a neighbor has room to spare.
const few_entries = 6

// A leaf has to keep room for its entries that are tops, since those can come down at any time.
// There's at most one on each level.
fn most_entries(height: Int) -> Int { capacity - height }

// The number of entries in a leaf, or of children in a branch.
fn Children.size_of(self, index: Int) -> Int {
  claim 0 <= index < @nodes().size and result == @at(index).width()

  match self {
    :leaves(leaves) => leaves[index].entries.size
    :branches(branches) => branches[index].tops.size
  }
}

// Mends each node below a child on the path to a key's leaf, from the bottom up.
fn Children.mend_path(edit self, order: Order<K, S>, height: Int, index: Int, key: K) {
  spec is_ready = (old self).can_update(order, height, index, key, none)

  claim if is_ready {
    @are_update_of(order, height, old self, index, key, none, none)
  }

  if edit self is :branches(branches) { branches[index].mend_path(order, height, key) }
}

fn Branch.mend_path(edit self, order: Order<K, S>, height: Int, key: K) {
  spec is_ready = (old self).can_update(order, height, key, none)

  claim if is_ready {
    @node().is_update_of(order, height, (old self).node(), key, none, none)
  }

  index = @child_for(order, key)
  proof if is_ready { child_can_update(order, height, self, index, key, none) }
  @children.mend_path(order, height, index, key)
  @finish_update(order, height, index, proof_only(Update { earlier: old self, key }))
}

// The last step of every update in a branch, once the child on its path has been updated and mended
// below. It mends that child, which makes the update whole for this branch too.
inline fn Branch.finish_update(
  edit self,
  order: Order<K, S>,
  height: Int,
  index: Int,
  update: ProofOnly<Update<K, S, P>>,
) {
  spec is_ready = (old self).can_finish(order, height, index, update)

  claim if is_ready { @has_finished(order, height, update) }

  proof if is_ready { child_was_updated(order, height, self, index, update) }
  @mend(order, height, index)
  proof if is_ready {
    mending_completes(order, height, old self, self, index, update)
  }
}

// Splits or merges a child, if an update has left it too large or too small.
inline fn Branch.mend(edit self, order: Order<K, S>, height: Int, index: Int) {
  spec is_ready = (old self).can_mend(order, height, index)

  claim if is_ready { @has_mended(order, capacity - height, old self, index) }

  proof if is_ready { child_is_laid_out(order, self, index) }
  size = @children.size_of(index)
  has_leaves = @children is :leaves(_)
  most = if has_leaves { most_entries(height) } else { most_children }
  if size > most {
    @split(order, index)
  } else if size <= if has_leaves { few_entries } else { fewest_children - 1 } {
    @merge_with_neighbor(order, index, most)
  }
}

fn Branch.merge_with_neighbor(edit self, order: Order<K, S>, index: Int, most: Int) {
  spec is_ready = (old self).has_small_child(order, index, most)

  claim if is_ready { @has_mended(order, most, old self, index) }

  if @tops.size == 1 { return }
  prefers_next = index == 0
    or (index + 1 < @tops.size and @children.size_of(index + 1) < @children.size_of(index - 1))
  neighbor = if prefers_next { index + 1 } else { index - 1 }
  total = @children.size_of(index) + @children.size_of(neighbor)

  // A leaf only has to go once it's empty. Until then, a merge shouldn't lead straight to a split.
  proof if is_ready {
    child_is_laid_out(order, self, neighbor)
    vacant_leaf_is_empty(order, self, index)
  }

  is_optional = @children is :leaves(_) and @tops[index] is not none
  if is_optional and total >= most - few_entries { return }

  if total > most {
    @split(order, neighbor)
    spec wide = self
    @merge(order, index)
    proof if is_ready {
      borrowing_mends(order, most, old self, wide, self, index, neighbor)
    }
  } else {
    @merge(order, min(index, neighbor))
    proof if is_ready { merging_mends(order, most, old self, self, index, neighbor) }
  }
}

// Cuts a child in two. Its top stays with one part, and the other's best entry goes up.
fn Branch.split(edit self, order: Order<K, S>, index: Int) {
  spec is_ready = (old self).can_split(order, index)

  claim if is_ready { @has_halved(order, old self, index) }

  proof if is_ready { child_is_sound(order, self, index) }
  at = @children.size_of(index) / 2
  split = @children.split(index, at)
  spec halves = @children
  prove if is_ready {
    (old @children).at(index).is_cut_at(order, split, halves.at(index), halves.at(index + 1))
  }

  goes_left = @tops[index] is some(top) and order.is_before(top.key, split)
  vacant = index + Int(goes_left)
  insert_snugly(edit @splits, index, split)
  promoted = @children.pop(order, vacant)
  insert_snugly(edit @tops, vacant, promoted)
  spec unranked = self
  proof if is_ready {
    split_is_laid_out(order, old self, halves, self, index, vacant)
    prove identical(@tops.without(vacant), old @tops)
  }

  @rank_new(order, vacant)
  proof if is_ready {
    split_is_ranked(order, old self, unranked, self, index, vacant)
    standings_are_ignored(order, unranked, self)
  }

  @measure_lead(order, index)
  proof standings_are_ignored(order, unranked, self)
  @measure_lead(order, index + 1)
  proof standings_are_ignored(order, unranked, self)
}

// Hands a child's items from `at` on to a new child, and returns the key that divides the two.
fn Children.split(edit self, index: Int, at: Int) -> K {
  claim has_two_for_one(@nodes(), (old self).nodes(), index)
  claim every order: Order<K, S> {
    if (old self).is_sound_at(order, index) and 0 < at < (old self).at(index).width() {
      (old self).at(index).is_cut_at(order, result, @at(index), @at(index + 1))
    }
  }

  match edit self {
    :leaves(leaves) => {
      next = leaves[index].split_off(at)
      split = copy next.entries[0].key
      insert_snugly(edit leaves, index + 1, next)
      split
    }
    :branches(branches) => {
      (split, next) = branches[index].split_off(at)
      insert_snugly(edit branches, index + 1, next)
      split
    }
  }
}

// Hands the children from this index on to a new branch, and returns it with the split before it.
fn Branch.split_off(edit self, at: Int) -> (K, Branch<K, S, P>) {
  claim every order: Order<K, S> {
    if (old self).is_sound(order) and 0 < at < old @tops.size {
      (old self).node().is_cut_at(order, result.0, @node(), result.1.node())
    }
  } by {
    rankings.unused_ranks_are_filled(old @ranking, old @tops.size)
    halves_are_sound(order, old self, self, result.1, at)
  }

  spec limit = @splits.get(at - 1)
  next = Branch {
    ranking: @ranking.slice(at, @tops.size),
    leads: @leads_within(at, @tops.size),
    splits: split_snugly(edit @splits, at),
    tops: split_snugly(edit @tops, at),
    children: @children.split_off(at),
    span: proof_only(Span { low: limit, high: @span.high }),
    level: @level,
  }

  @leads = @leads_within(0, at)
  @ranking = @ranking.slice(0, at)
  @span = proof_only(Span { low: @span.low, high: limit })
  (@splits.remove(at - 1), next)
}

fn Children.split_off(edit self, at: Int) -> Children<K, S, P> {
  claim 0 <= at <= (old self).nodes().size
    and identical(@nodes(), (old self).nodes()[..at])
    and identical(result.nodes(), (old self).nodes()[at..])

  match edit self {
    :leaves(leaves) => :leaves(split_snugly(edit leaves, at))
    :branches(branches) => :branches(split_snugly(edit branches, at))
  }
}

// Joins a child and the next one. The better of their tops stays, and the other goes down.
fn Branch.merge(edit self, order: Order<K, S>, index: Int) {
  spec is_ready = (old self).can_merge(order, index)

  claim if is_ready {
    @is_ordered(order) and (old self).is_split_of(order, self, index)
  }

  loser = index + Int(@ranking.rank_of(index) < @ranking.rank_of(index + 1))
  _ = @unrank(loser)
  spec unranked = self
  proof if is_ready { loser_can_come_down(order, old self, index, loser) }
  if remove_snugly(edit @tops, loser) is some(top) { @children.demote(order, loser, top) }
  spec halves = @children
  proof if is_ready { halves_can_join(order, old self, halves, index, loser) }

  @children.join(order, index, remove_snugly(edit @splits, index))
  proof if is_ready {
    merge_is_laid_out(order, old self, halves, self, index, loser)
    merge_is_ranked(order, old self, unranked, self, index, loser)
  }

  @measure_lead(order, index)
}

// Has a child take over the items of the next one. `split` is the key that divided them.
fn Children.join(edit self, order: Order<K, S>, index: Int, take split: K) {
  claim has_two_for_one((old self).nodes(), @nodes(), index)
  claim if (old self).at(index).can_join(order, old split, (old self).at(index + 1)) {
    @at(index).is_cut_at(order, old split, (old self).at(index), (old self).at(index + 1))
  }

  match edit self {
    :leaves(leaves) => {
      next = remove_snugly(edit leaves, index + 1)
      leaves[index].absorb(order, next)
    }
    :branches(branches) => {
      next = remove_snugly(edit branches, index + 1)
      branches[index].absorb(order, split, next)
    }
  }
}

// Takes over the children of the next branch in order of key.
fn Branch.absorb(edit self, order: Order<K, S>, take split: K, take next: Branch<K, S, P>) {
  spec is_ready = (old self).node().can_join(order, old split, (old next).node())

  claim if is_ready {
    @node().is_cut_at(order, old split, (old self).node(), (old next).node())
  }

  ranking = @ranking.joined(@tops.size, next.ranking, next.tops.size, (later, earlier) => {
    overtakes(order, next.tops[later], @tops[earlier])
  })

  proof if is_ready {
    neighbors_tops_are_in_order(order, self, next)
    sorting.join_is_ranked(
      order,
      @ranking,
      @tops,
      next.ranking,
      next.tops,
      ranking,
      @tops + next.tops,
    )
  }

  var leads = Leads()
  @carry_leads(ranking, 0, edit leads)
  spec first_leads = leads
  next.carry_leads(ranking, @tops.size, edit leads)
  (@ranking, @leads) = (ranking, leads)
  @span = proof_only(Span { low: @span.low, high: next.span.high })

  Branch { splits, tops, children, .. } = take next
  insert_snugly(edit @splits, @splits.size, split)
  absorb_snugly(edit @splits, splits)
  absorb_snugly(edit @tops, tops)
  @children.absorb(children)
  proof if is_ready {
    whole_is_sound(order, self, old split, old self, old next, first_leads)
  }
}

fn Children.absorb(edit self, take next: Children<K, S, P>) {
  claim identical(@nodes(), (old self).nodes() + (old next).nodes())

  match take next {
    :leaves(more) if edit self is :leaves(leaves) => absorb_snugly(edit leaves, more)
    :branches(more) if edit self is :branches(branches) => absorb_snugly(edit branches, more)
    else => panic("siblings have to be of the same height")
  }
}

// The whole tree, and the only way into it from outside this module.
part of branch

pub type Root<K: Owned + Copy, S: Owned, P: Owned> {
  // It has no children until the first entry comes.
  branch: Branch<K, S, P> = Branch {},
  // The number of levels of branches.
  height: Int = 1,
  // No key or split in the tree comes after this one. It's none exactly when the tree is empty.
  ceiling: K? = none,
}

pub fn Root.new() -> Root<K, S, P> { Root {} }

fn Root.is_empty(self) -> Bool { @ceiling is none }

pub fn Root.find(self, order: Order<K, S>, key: K) -> read Entry<K, S, P>? {
  from self
  claim if @is_sound(order) and succeeds { comparisons() <= @descent_cost(2) + 1 }
  claim if result is not none or @is_sound(order) { @answers(order, key, result) }

  if @is_empty() { none } else { @branch.find(order, key) }
}

pub fn Root.best(self, order: Order<K, S>, low: Bound<K>, high: Bound<K>) -> read Entry<K, S, P>? {
  from self
  claim if @is_sound(order) and succeeds { comparisons() <= 2 * @descent_cost(8) + 3 }
  claim if @is_sound(order) and result is some(found) {
    @holds(order, found) and order.admits(found.key, low, high)
  }

  claim if @is_sound(order) {
    every entry: Entry<K, S, P> {
      if @holds(order, entry) and order.admits(entry.key, low, high) {
        result is some(found) and (identical(found, entry) or order.prefers(found, entry))
      }
    }
  }

  var best: read Entry<K, S, P>? = none
  if not @is_empty() { @branch.find_best(order, low, high, edit best) }
  proof if @is_sound(order) {
    new_root_is_empty(order, self)
    copies_are_held(order, self)
    if best is some(found) { entry_is_alone(order, @branch.node(), found) }
  }

  best
}

pub fn Root.beating(
  self,
  order: Order<K, S>,
  low: Bound<K>,
  high: Bound<K>,
  threshold: S,
) -> List<read Entry<K, S, P>> {
  from self
  claim if @is_sound(order) {
    every entry: Entry<K, S, P> {
      is_wanted = @holds(order, entry)
        and order.admits(entry.key, low, high)
        and order.scores(entry.score, threshold)
      times_listed(result, entry) == Int(is_wanted)
    }
  }

  if @is_empty() { [] } else { @branch.beating(order, low, high, threshold) }
}

// Adds an entry. If its key is taken, this returns the entry that was refused or replaced.
pub inline fn Root.insert(
  edit self,
  order: Order<K, S>,
  take entry: Entry<K, S, P>,
  on_duplicate: OnDuplicate,
) -> Entry<K, S, P>? {
  spec key = (old entry).key
  spec is_ready = (old self).is_sound(order)
  spec is_refused = on_duplicate is :refuse and result is not none

  claim if is_refused { identical(self, old self) }
  claim if is_ready and is_refused { not (old self).answers(order, key, none) }
  claim if is_ready and not is_refused {
    @is_sound(order)
      and (old self).answers(order, key, result)
      and @differs_by(order, old self, result, old entry)
  }

  if @ceiling is some(ceiling) {
    if not order.is_before_or_panic(ceiling, entry.key) {
      left_out = @insert_anywhere(order, entry, on_duplicate)
      proof if is_ready and (left_out is none or on_duplicate is :replace) {
        only_its_entry_changed(order, old self, self, key, left_out, old entry)
      }

      return left_out
    }
  } else {
    @branch = Branch { tops: [none], children: :leaves([Leaf()]) }
    proof if is_ready { first_branch_is_sound(order, old self, self) }
  }

  @ceiling = entry.key
  proof if is_ready and old @ceiling is not none { nothing_passes_ceiling(order, old self, key) }
  @append(order, entry)
  proof if is_ready {
    only_its_entry_changed(order, old self, self, key, none, old entry)
  }

  none
}

// Adds an entry whose key comes after every key and split in the tree.
inline fn Root.append(edit self, order: Order<K, S>, take entry: Entry<K, S, P>) {
  spec is_ready =
    (old self).can_update(order) and (old @branch).node().ends_before(order, (old entry).key)

  claim if is_ready { @is_update_of(order, old self, none, old entry) }

  if @branch.try_append(order, @height, entry) is some(handed_back) {
    _ = @insert_anywhere(order, handed_back, :refuse)
  } else {
    proof if is_ready {
      leaves_stay_apt(
        order,
        @height,
        (old @branch).node(),
        @branch.node(),
        (old entry).key,
        none,
        old entry,
      )
    }
  }
}

fn Root.insert_anywhere(
  edit self,
  order: Order<K, S>,
  take entry: Entry<K, S, P>,
  on_duplicate: OnDuplicate,
) -> Entry<K, S, P>? {
  spec key = (old entry).key
  spec is_ready = (old self).can_update(order)
  spec is_refused = on_duplicate is :refuse and result is not none

  claim if is_refused { identical(self, old self) }
  claim if is_ready and is_refused { not (old self).answers(order, key, none) }
  claim if is_ready and not is_refused {
    (old self).answers(order, key, result) and @is_update_of(order, old self, result, old entry)
  }

  left_out = @branch.insert(order, @height, entry, on_duplicate)
  if left_out is not none and on_duplicate is :refuse { return left_out }
  proof if is_ready {
    leaves_stay_apt(order, @height, (old @branch).node(), @branch.node(), key, left_out, old entry)
  }

  @mend(order)
  left_out
}

// Removes the entry that has this key, if there is one.
pub inline fn Root.remove(edit self, order: Order<K, S>, key: K) -> Entry<K, S, P>? {
  spec is_ready = (old self).is_sound(order)

  claim if is_ready and result is none { identical(self, old self) }
  claim if is_ready {
    @is_sound(order)
      and (old self).answers(order, key, result)
      and @differs_by(order, old self, result, none)
  }

  if @is_empty() { return none }
  removed = @branch.try_remove_first(order, key) else return @remove_anywhere(order, key)
  proof if is_ready {
    only_its_entry_changed(order, old self, self, key, removed, none)
  }

  removed
}

fn Root.remove_anywhere(edit self, order: Order<K, S>, key: K) -> Entry<K, S, P>? {
  spec is_ready = (old self).is_sound(order) and old @ceiling is not none

  claim if is_ready and result is none { identical(self, old self) }
  claim if is_ready {
    @is_sound(order)
      and (old self).answers(order, key, result)
      and @differs_by(order, old self, result, none)
  }

  removed = try @branch.remove(order, @height, key)
  proof if is_ready {
    leaves_stay_apt(order, @height, (old @branch).node(), @branch.node(), key, removed, none)
  }

  @mend(order)
  proof if is_ready {
    only_its_entry_changed(order, old self, self, key, removed, none)
    first_rank_is_best(order, @branch.node())
  }

  if @branch.tops[@branch.ranking.at(0)] is none { self = Root {} }
  proof new_root_is_empty(order, self)
  removed
}

pub type MoveOutcome = moved | no_entry | key_taken

// Gives the entry that has this key a new one, unless another entry has that.
pub fn Root.move(edit self, order: Order<K, S>, key: K, take new_key: K) -> MoveOutcome {
  spec is_ready = (old self).is_sound(order)
  spec is_taken =
    not ((old self).answers(order, old new_key, none) or order.matches(key, old new_key))

  claim if is_ready {
    (result is :no_entry) == (old self).answers(order, key, none)
  }

  claim if is_ready and result is not :no_entry { (result is :key_taken) == is_taken }
  claim if is_ready and result is not :moved { identical(self, old self) }
  claim if is_ready and result is :moved {
    @is_sound(order) and every found: Entry<K, S, P> {
      if (old self).answers(order, key, found) {
        @differs_by(order, old self, found, Entry { ..found, key: old new_key })
      }
    }
  }

  if @find(order, new_key) is not none and not order.is_same_key(key, new_key) {
    return if @find(order, key) is none { :no_entry } else { :key_taken }
  }

  var entry = @remove(order, key) else return :no_entry
  proof if is_ready { answer_is_unique(order, old self, key, entry) }
  entry.key = new_key
  refused = @insert(order, entry, :refuse)

  // The key is free by now, unless the comparison is faulty.
  prove if is_ready { refused is none }
  if refused is not none { panic_over_contradicted_move() }

  :moved
}

// Adds a level above a branch that's too large, or drops one that has a single branch below it.
fn Root.mend(edit self, order: Order<K, S>) {
  claim if (old self).can_mend(order) { @has_mended(order, old self) }

  if @branch.tops.size > most_children {
    @add_level(order)
  } else if @branch.tops.size == 1 and @height > 1 {
    @drop_level(order)
  }
}

fn Root.add_level(edit self, order: Order<K, S>) {
  spec is_ready = (old self).can_mend(order) and old @branch.tops.size > most_children

  claim if is_ready { @has_mended(order, old self) }

  if @height >= most_levels { panic("the tree can't grow any taller") }
  @height += 1
  below = replace(edit @branch, Branch { level: proof_only(@height) })
  @branch.children = :branches([below])
  prove identical(@branch.children.at(0), (old @branch).node())
  @branch.tops = [@branch.children.pop(order, 0)]
  spec narrow = @branch
  proof if is_ready {
    prove narrow.has_laid_out(order, 0)
    prove narrow.is_laid_out(order), is_ranked(order, narrow.ranking, narrow.tops)
    only_child_has_all(order, narrow)
  }

  @branch.split(order, 0)
}

fn Root.drop_level(edit self, order: Order<K, S>) {
  spec is_ready = (old self).can_mend(order) and old @branch.tops.size == 1 and old @height > 1

  claim if is_ready { @has_mended(order, old self) }

  proof if is_ready { only_child_has_all(order, @branch) }

  if @branch.tops[0].take() is some(top) { @branch.children.demote(order, 0, top) }
  if edit @branch.children is :branches(branches) { @branch = branches.remove(0) }
  @height -= 1
}

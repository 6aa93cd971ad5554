// The whole tree, and the only way into it from outside this module.
part of branch

pub type Root<K: Owned + Copy, S: Owned, P: Owned> {
  // It has no children until the first entry comes.
  branch: Branch<K, S, P> = Branch {},
  // The number of levels of branches.
  height: Int = 1,
  // No key or split in the tree comes after this one. It's none exactly when the tree is empty.
  ceiling: K? = none,
}

pub fn Root.new() -> Root<K, S, P> { Root {} }

fn Root.is_empty(self) -> Bool { @ceiling is none }

pub fn Root.find(self, order: Order<K, S>, key: K) -> read Entry<K, S, P>? {
  from self
  claim if result is not none or @is_sound(order) { @answers(order, key, result) }

  proof new_root_is_empty(order, self)
  if @is_empty() { none } else { @branch.find(order, key) }
}

pub fn Root.best(self, order: Order<K, S>, low: Bound<K>, high: Bound<K>) -> read Entry<K, S, P>? {
  from self
  claim if @is_sound(order) and result is some(found) {
    @holds(order, found) and order.admits(found.key, low, high)
  }

  claim if @is_sound(order) {
    every entry: Entry<K, S, P> {
      if @holds(order, entry) and order.admits(entry.key, low, high) {
        result is some(found) and (identical(found, entry) or order.prefers(found, entry))
      }
    }
  }

  var best: read Entry<K, S, P>? = none
  if not @is_empty() { @branch.find_best(order, low, high, edit best) }
  proof if @is_sound(order) {
    new_root_is_empty(order, self)
    if best is some(found) { entry_is_alone(order, @branch.node(), found) }
  }

  best
}

pub fn Root.beating(
  self,
  order: Order<K, S>,
  low: Bound<K>,
  high: Bound<K>,
  threshold: S,
) -> List<read Entry<K, S, P>> {
  from self

  if @is_empty() { [] } else { @branch.beating(order, low, high, threshold) }
}

// Adds an entry. If its key is taken, this returns the entry that was refused or replaced.
pub inline fn Root.insert(
  edit self,
  order: Order<K, S>,
  take entry: Entry<K, S, P>,
  on_duplicate: OnDuplicate,
) -> Entry<K, S, P>? {
  if @ceiling is some(ceiling) {
    if not order.is_before(ceiling, entry.key) {
      return @insert_anywhere(order, entry, on_duplicate)
    }
  } else {
    @branch = Branch { tops: [none], children: :leaves([Leaf()]) }
  }

  @ceiling = entry.key
  if @branch.try_append(order, @height, entry) is some(handed_back) {
    _ = @insert_anywhere(order, handed_back, on_duplicate)
  }

  none
}

fn Root.insert_anywhere(
  edit self,
  order: Order<K, S>,
  take entry: Entry<K, S, P>,
  on_duplicate: OnDuplicate,
) -> Entry<K, S, P>? {
  left_out = @branch.insert(order, @height, entry, on_duplicate)
  if left_out is none or on_duplicate is :replace { @mend(order) }
  left_out
}

// Removes the entry that has this key, if there is one.
pub inline fn Root.remove(edit self, order: Order<K, S>, key: K) -> Entry<K, S, P>? {
  if @is_empty() { return none }
  @branch.try_remove_first(order, key) else @remove_anywhere(order, key)
}

fn Root.remove_anywhere(edit self, order: Order<K, S>, key: K) -> Entry<K, S, P>? {
  removed = try @branch.remove(order, @height, key)
  @mend(order)
  if @branch.tops[@branch.ranking.at(0)] is none { self = Root {} }
  removed
}

// Adds a level above a branch that's too large, or drops one that has a single branch below it.
fn Root.mend(edit self, order: Order<K, S>) {
  if @branch.tops.size > most_children {
    below = replace(edit @branch, Branch {})
    @branch.children = :branches([below])
    @branch.tops = [@branch.children.pop(order, 0)]
    @branch.split(order, 0)
    @height += 1
  } else if @branch.tops.size == 1 and @height > 1 {
    if @branch.tops[0].take() is some(top) { @branch.children.demote(order, 0, top) }
    if edit @branch.children is :branches(branches) { @branch = branches.remove(0) }
    @height -= 1
  }
}

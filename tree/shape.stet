// Changes the tree's shape, and keeps each entry on the path to its leaf.
part of node

// Puts two subtrees under a new branch. `near` goes on the given side, and `far` on the other.
fn Node.join(
  order: Order<K, S>,
  take split: K,
  side: Side,
  take near: Node<K, S, P>,
  take far: Node<K, S, P>,
) -> Node<K, S, P> {
  spec on_left = if side is :left { old near } else { old far }
  spec on_right = if side is :left { old far } else { old near }

  claim result.rank == max(on_left.rank, on_right.rank) + 1
  claim identical(
    result.shape(),
    :branch(old split, result.rank, on_left.shape(), on_right.shape()),
  )
  claim if order.is_lawful()
      and on_left.is_ordered(order)
      and on_right.is_ordered(order)
      and is_split(order, old split, on_left, on_right) {
    result.is_ordered(order) and is_union(order, result, on_left, on_right)
  }

  claim if on_left.is_balanced() and on_right.is_balanced() { comparisons() <= result.rank }

  proof {
    entries_have_leaves(near, order)
    entries_have_leaves(far, order)
  }

  var children = match side {
    :left => Children { left: near, right: far }
    :right => Children { left: far, right: near }
  }

  top = children.on(children.leading_side(order)).pop(order)
  rank = max(children.left.rank, children.right.rank) + 1
  Node { key: split, rank, top, children: Box.of(children) }
}

// Undoes a join. It moves a branch's top down, and takes out its children, starting with the one
// on the given side. The branch that's left has to be overwritten or dropped.
fn Node.detach(edit self, order: Order<K, S>, side: Side) -> (Node<K, S, P>, Node<K, S, P>) {
  spec on_left = if side is :left { result.0 } else { result.1 }
  spec on_right = if side is :left { result.1 } else { result.0 }

  claim identical((old self).shape(), :branch(@key, old @rank, on_left.shape(), on_right.shape()))
  claim if order.is_lawful() and (old self).is_ordered(order) {
    on_left.is_ordered(order)
      and on_right.is_ordered(order)
      and is_split(order, @key, on_left, on_right)
      and is_union(order, old self, on_left, on_right)
  }

  claim if on_left.is_balanced() and on_right.is_balanced() {
    comparisons() <= 4 * max(on_left.rank, on_right.rank) + 5
  }

  var children = @children.take() else panic("a leaf has no children to detach")
  if @top.take() is some(top) { children.on(side_of(order, top.key, @key)).push(order, top) }
  Children { left, right } = take children.value
  if side is :left { (left, right) } else { (right, left) }
}

// Adds a leaf for a key that has none.
pub fn Node.add_leaf(edit self, order: Order<K, S>, key: K) {
  spec is_sound =
    order.is_lawful() and (old self).is_ordered(order) and not (old self).has_leaf(order, key)

  claim if is_sound {
    @is_ordered(order) and have_same_entries(old self, self) and every other: K {
      @has_leaf(order, other) == ((old self).has_leaf(order, other) or order.matches(other, key))
    }
  }

  claim @leaf_count() == (old self).leaf_count() + 1
  claim if (old self).is_balanced() {
    @is_balanced()
      and (@rank == old @rank or (@rank == old @rank + 1 and (@rank == 1 or @shape().tilt() != 0)))
  }

  claim if (old self).is_balanced() {
    comparisons() <= old @rank + 2 + rotation_cost(old self, self)
  }

  if edit @children is some(children) {
    edit child = children.on(side_of(order, key, @key))
    rank_before = child.rank
    child.add_leaf(order, key)
    prove if is_sound { @is_ordered(order) and have_same_entries(old self, self) }
    if child.rank != rank_before { @rebalance(order) }
    return
  }

  side = side_of(order, key, @key)
  split = if side is :left { copy @key } else { copy key }
  neighbor = Node { key: @key, rank: 0, top: @top.take(), children: none }
  self = Node.join(order, split, side, Node.leaf(key), neighbor)
}

// Removes a key's leaf from a branch, once its entry has been extracted. The leaf's sibling takes
// their parent's place.
pub fn Node.remove_leaf(edit self, order: Order<K, S>, key: K) {
  spec is_sound = order.is_lawful()
    and (old self).is_ordered(order)
    and (old self).has_leaf(order, key)
    and not (old self).uses_key(order, key)

  claim if is_sound {
    @is_ordered(order) and have_same_entries(old self, self) and every other: K {
      @has_leaf(order, other)
        == ((old self).has_leaf(order, other) and not order.matches(other, key))
    }
  }

  claim @leaf_count() == (old self).leaf_count() - 1
  claim if (old self).is_balanced() { @is_balanced() and old @rank - 1 <= @rank <= old @rank }
  claim if (old self).is_balanced() {
    comparisons() <= old @rank + 9 + rotation_cost(old self, self)
  }

  side = side_of(order, key, @key)
  edit children = @children else panic("a leaf has no leaves to remove")
  prove if is_sound { children.on(side).has_leaf(order, key) }
  prove if is_sound { not children.on(side).uses_key(order, key) }
  if children.on(side).is_leaf() {
    (_leaf, sibling) = @detach(order, side)

    // The leaf's entry is gone, so nothing was pushed into it, and dropping it loses nothing.
    prove if is_sound { _leaf.children is none and _leaf.top is none }
    self = sibling
    return
  }

  edit child = children.on(side)
  rank_before = child.rank
  child.remove_leaf(order, key)

  // Only the ranks can be wrong now. Saying so keeps the proof's search short.
  prove if is_sound { is_split(order, @key, children.left, children.right) }

  // The top's own leaf is still there, since it isn't the removed key's.
  prove if is_sound and @top is some(top) { @has_leaf(order, top.key) }

  // The entries are as they were.
  prove if is_sound { have_same_entries(old self, self) and @is_ordered(order) }
  if child.rank != rank_before { @rebalance(order) }
}

// Restores the rule for ranks in a branch, after one child's rank has gone up or down by one.
fn Node.rebalance(edit self, order: Order<K, S>) {
  claim is_rearrangement(order, old self, self)
  claim @leaf_count() == (old self).leaf_count()
  claim if (old self).shape().can_be_rebalanced() and (old self).children is some(before) {
    tilt = before.left.rank - before.right.rank
    tallest = max(before.left.rank, before.right.rank)
    @is_balanced()
      and if -1 <= tilt <= 1 {
        @rank == tallest + 1 and @shape().tilt() == tilt
      } else {
        tallest <= @rank <= old @rank
      }
  }

  claim if (old self).shape().can_be_rebalanced() { comparisons() <= rotation_cost(old self, self) }

  edit children = @children else panic("a leaf has nothing to balance")
  side: Side = if children.left.rank > children.right.rank { :left } else { :right }
  gap = (children.left.rank - children.right.rank).abs()
  edit taller = children.on(side)
  if gap <= 1 {
    @rank = taller.rank + 1
  } else if taller.has_rank_to_spare() {
    taller.rank -= 1
    @rank = taller.rank + 1
  } else {
    @rotate(order, side)
  }
}

fn Node.has_rank_to_spare(self) -> Bool {
  @children is some(children) and max(children.left.rank, children.right.rank) + 1 < @rank
}

// Lifts the taller child, which is on the given side, or else that child's inner child. The
// branch keeps its rank, so it looks the same from above, and nothing there has to rotate.
fn Node.rotate(edit self, order: Order<K, S>, side: Side) {
  spec is_sound = order.is_lawful() and (old self).is_ordered(order)
  spec needs_rotating = (old self).shape().needs_rotating(side)

  claim is_rearrangement(order, old self, self)
  claim @rank == old @rank and @leaf_count() == (old self).leaf_count()
  claim if needs_rotating { @is_balanced() }
  claim if needs_rotating { comparisons() <= 15 * @rank + 5 }

  rank = @rank
  var (taller, shorter) = @detach(order, side)
  var (outer, inner) = taller.detach(order, side)
  proof has_first_key(inner.shape(), order)
  if outer.rank >= inner.rank {
    lowered = Node.join(order, @key, side, inner, shorter)
    self = Node.join(order, taller.key, side, outer, lowered)
  } else {
    (inner_near, inner_far) = inner.detach(order, side)
    proof {
      has_first_key(inner_near.shape(), order)
      has_first_key(inner_far.shape(), order)
    }

    near = Node.join(order, taller.key, side, outer, inner_near)
    far = Node.join(order, @key, side, inner_far, shorter)
    prove if is_sound { near.is_ordered(order) and far.is_ordered(order) }
    self = Node.join(order, inner.key, side, near, far)
  }

  @rank = rank
}

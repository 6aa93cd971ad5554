// Changes the tree's shape, and keeps each entry on the path to its leaf.
part of node

// Puts two subtrees under a new branch. `near` goes on the given side, and `far` on the other.
fn Node.join(
  order: Order<K, S>,
  take split: K,
  side: Side,
  take near: Node<K, S, P>,
  take far: Node<K, S, P>,
) -> Node<K, S, P> {
  var children = match side {
    :left => Children { left: near, right: far }
    :right => Children { left: far, right: near }
  }

  top = children.on(children.leading_side(order)).pop(order)
  rank = max(children.left.rank, children.right.rank) + 1
  Node { key: split, rank, top, children: Box.of(children) }
}

// Undoes a join. It moves a branch's top down, and takes out its children, starting with the one
// on the given side. The branch that's left has to be overwritten or dropped.
fn Node.detach(edit self, order: Order<K, S>, side: Side) -> (Node<K, S, P>, Node<K, S, P>) {
  var children = @children.take() else panic("a leaf has no children to detach")
  if @top.take() is some(top) { children.on(side_of(order, top.key, @key)).push(order, top) }
  Children { left, right } = take children.value
  if side is :left { (left, right) } else { (right, left) }
}

// Adds a leaf for a key that has none.
pub fn Node.add_leaf(edit self, order: Order<K, S>, key: K) {
  if edit @children is some(children) {
    edit child = children.on(side_of(order, key, @key))
    rank_before = child.rank
    child.add_leaf(order, key)
    if child.rank != rank_before { @rebalance(order) }
    return
  }

  side = side_of(order, key, @key)
  split = if side is :left { copy @key } else { copy key }
  neighbor = Node { key: @key, rank: 0, top: @top.take(), children: none }
  self = Node.join(order, split, side, Node.leaf(key), neighbor)
}

// Removes a key's leaf from a branch, once its entry has been extracted. The leaf's sibling takes
// their parent's place.
pub fn Node.remove_leaf(edit self, order: Order<K, S>, key: K) {
  side = side_of(order, key, @key)
  edit children = @children else panic("a leaf has no leaves to remove")
  if children.on(side).is_leaf() {
    (_, sibling) = @detach(order, side)
    self = sibling
    return
  }

  edit child = children.on(side)
  rank_before = child.rank
  child.remove_leaf(order, key)
  if child.rank != rank_before { @rebalance(order) }
}

// Restores the rule for ranks in a branch, after one child's rank has gone up or down by one.
fn Node.rebalance(edit self, order: Order<K, S>) {
  edit children = @children else panic("a leaf has nothing to balance")
  side: Side = if children.left.rank > children.right.rank { :left } else { :right }
  gap = (children.left.rank - children.right.rank).abs()
  edit taller = children.on(side)
  if gap <= 1 {
    @rank = taller.rank + 1
  } else if taller.has_rank_to_spare() {
    taller.rank -= 1
    @rank = taller.rank + 1
  } else {
    // With its rank unchanged, the branch looks the same from above, so nothing there rotates.
    rank = @rank
    @rotate(order, side)
    @rank = rank
  }
}

fn Node.has_rank_to_spare(self) -> Bool {
  @children is some(children) and max(children.left.rank, children.right.rank) + 1 < @rank
}

// Lifts the taller child, which is on the given side, or else that child's inner child.
fn Node.rotate(edit self, order: Order<K, S>, side: Side) {
  var (taller, shorter) = @detach(order, side)
  var (outer, inner) = taller.detach(order, side)
  if outer.rank >= inner.rank {
    lowered = Node.join(order, @key, side, inner, shorter)
    self = Node.join(order, taller.key, side, outer, lowered)
  } else {
    (inner_near, inner_far) = inner.detach(order, side)
    near = Node.join(order, taller.key, side, outer, inner_near)
    far = Node.join(order, @key, side, inner_far, shorter)
    self = Node.join(order, inner.key, side, near, far)
  }
}

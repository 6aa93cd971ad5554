// Changes the tree's shape, and keeps each entry on the path to its leaf.
part of node

// Puts two subtrees under a new branch. `near` goes on the given side, and `far` on the other.
fn Node.join(
  order: Order<K, S>,
  take split: K,
  side: Side,
  take near: Node<K, S, P>,
  take far: Node<K, S, P>,
) -> Node<K, S, P> {
  var children = match side {
    :left => Children { left: near, right: far }
    :right => Children { left: far, right: near }
  }

  top = children.on(children.leading_side(order)).pop(order)
  Node { key: split, top, children: Box.of(children) }
}

// Undoes a join. It moves a branch's top down, and takes out its children, starting with the one
// on the given side. The branch that's left has to be overwritten or dropped.
fn Node.detach(edit self, order: Order<K, S>, side: Side) -> (Node<K, S, P>, Node<K, S, P>) {
  var children = @children.take() else panic("a leaf has no children to detach")
  if @top.take() is some(top) { children.on(side_of(order, top.key, @key)).push(order, top) }
  Children { left, right } = take children.value
  if side is :left { (left, right) } else { (right, left) }
}

// Adds a leaf for a key that has none.
pub fn Node.add_leaf(edit self, order: Order<K, S>, key: K) {
  if edit @children is some(children) {
    children.on(side_of(order, key, @key)).add_leaf(order, key)
    return
  }

  side = side_of(order, key, @key)
  split = if side is :left { @key } else { key }
  neighbor = Node { key: @key, top: @top.take(), children: none }
  self = Node.join(order, split, side, Node.leaf(key), neighbor)
}

// Removes a key's leaf from a branch, once its entry has been extracted. The leaf's sibling takes
// their parent's place.
pub fn Node.remove_leaf(edit self, order: Order<K, S>, key: K) {
  side = side_of(order, key, @key)
  edit children = @children else panic("a leaf has no leaves to remove")
  if children.on(side).is_leaf() {
    (_, sibling) = @detach(order, side)
    self = sibling
    return
  }

  children.on(side).remove_leaf(order, key)
}

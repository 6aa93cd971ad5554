// Changes the tree's shape, and keeps each entry on the path to its leaf.
part of node

// Puts two subtrees under a new branch. `near` goes on the given side, and `far` on the other.
fn Node.join(
  order: Order<K, S>,
  take split: K,
  side: Side,
  take near: Node<K, S, P>,
  take far: Node<K, S, P>,
) -> Node<K, S, P> {
  var children = if side == left { [near, far] } else { [far, near] }
  top = children[leading_side(order, children[left].top, children[right].top)].pop(order)
  Node { key: split, top, children: Box.of(children) }
}

// Adds a leaf for a key that has none.
pub fn Node.add_leaf(edit self, order: Order<K, S>, key: K) {
  if edit @children is some(children) {
    children[side_of(order, key, @key)].add_leaf(order, key)
    return
  }

  side = side_of(order, key, @key)
  split = if side == left { @key } else { key }
  neighbor = Node { key: @key, top: @top.take(), children: none }
  self = Node.join(order, split, side, Node.leaf(key), neighbor)
}

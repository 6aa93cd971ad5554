// What the claims mean by a sound tree, and the lemmas about one. None of this is compiled.
part of node

// Whether the entry is somewhere in this subtree.
pub spec fn Node.holds(self, entry: Entry<K, S, P>) -> Bool {
  identical(@top, some(entry))
    or (@children is some(children) and (children.left.holds(entry) or children.right.holds(entry)))
}

pub spec fn Node.has_leaf(self, order: Order<K, S>, key: K) -> Bool {
  children = @children else return order.matches(@key, key)
  children.left.has_leaf(order, key) or children.right.has_leaf(order, key)
}

// It's a search tree by key and a heap by score, and each entry has a leaf to itself.
pub spec fn Node.is_ordered(self, order: Order<K, S>) -> Bool {
  (if @top is some(top) { @has_leaf(order, top.key) })
    and if @children is some(children) {
      children.left.is_ordered(order)
        and children.right.is_ordered(order)
        and is_split(order, @key, children.left, children.right)
        and is_above(order, @top, children.left)
        and is_above(order, @top, children.right)
    }
}

spec fn is_split<K: Owned + Copy, S: Owned, P: Owned>(
  order: Order<K, S>,
  split: K,
  left: Node<K, S, P>,
  right: Node<K, S, P>,
) -> Bool {
  (every key: K {
    if left.has_leaf(order, key) { order.keys(key, split) }
  })
    and every key: K {
      if right.has_leaf(order, key) { not order.keys(key, split) }
    }
}

spec fn is_above<K: Owned + Copy, S: Owned, P: Owned>(
  order: Order<K, S>,
  top: Entry<K, S, P>?,
  child: Node<K, S, P>,
) -> Bool {
  every entry: Entry<K, S, P> {
    if child.holds(entry) {
      top is some(best) and order.prefers(best, entry) and not order.matches(best.key, entry.key)
    }
  }
}

proof fn entries_have_leaves<K: Owned + Copy, S: Owned, P: Owned>(
  node: Node<K, S, P>,
  order: Order<K, S>,
) {
  claim if node.is_ordered(order) {
    every entry: Entry<K, S, P> {
      if node.holds(entry) { node.has_leaf(order, entry.key) }
    }
  }

  if node.children is some(children) {
    entries_have_leaves(children.left, order)
    entries_have_leaves(children.right, order)
  }
}

// Each entry below a branch is on the side that its key says.
proof fn entries_are_split<K: Owned + Copy, S: Owned, P: Owned>(
  node: Node<K, S, P>,
  order: Order<K, S>,
) {
  claim if node.is_ordered(order) and node.children is some(children) {
    (every entry: Entry<K, S, P> {
      if children.left.holds(entry) { order.keys(entry.key, node.key) }
    })
      and every entry: Entry<K, S, P> {
        if children.right.holds(entry) { not order.keys(entry.key, node.key) }
      }
  }

  if node.children is some(children) {
    entries_have_leaves(children.left, order)
    entries_have_leaves(children.right, order)
  }
}

// How many times the entry is in the list.
pub spec fn times_listed<K: Owned + Copy, S: Owned, P: Owned>(
  list: [read Entry<K, S, P>],
  entry: Entry<K, S, P>,
) -> Int {
  list.count(item => identical(item, entry))
}

// What the claims mean by a sound tree, and the lemmas about one. None of this is compiled.
part of node

// Whether the entry is somewhere in this subtree.
pub spec fn Node.holds(self, entry: Entry<K, S, P>) -> Bool {
  identical(@top, some(entry))
    or (@children is some(children) and (children.left.holds(entry) or children.right.holds(entry)))
}

// Whether some entry in this subtree has the key.
pub spec fn Node.uses_key(self, order: Order<K, S>, key: K) -> Bool {
  any entry: Entry<K, S, P> { @holds(entry) and order.matches(entry.key, key) }
}

// A tree without its entries: each node's key and rank, and then its children.
spec type Shape<K: Owned + Copy> = leaf(K, Int) | branch(K, Int, Shape<K>, Shape<K>)

spec fn Node.shape(self) -> Shape<K> {
  claim result.rank() == @rank

  children = @children else return :leaf(@key, @rank)
  :branch(@key, @rank, children.left.shape(), children.right.shape())
}

spec fn Shape.has_leaf<K: Owned + Copy, S: Owned>(self, order: Order<K, S>, key: K) -> Bool {
  match self {
    :leaf(own_key, _) => order.matches(own_key, key)
    :branch(_, _, left, right) => left.has_leaf(order, key) or right.has_leaf(order, key)
  }
}

pub spec fn Node.has_leaf(self, order: Order<K, S>, key: K) -> Bool {
  @shape().has_leaf(order, key)
}

// This only holds at the root, since a subtree's entries may sit above it.
pub spec fn Node.has_no_spare_leaf(self, order: Order<K, S>) -> Bool {
  every key: K {
    if @has_leaf(order, key) { @uses_key(order, key) }
  }
}

// It's a search tree by key and a heap by score, and each entry has a leaf to itself.
pub spec fn Node.is_ordered(self, order: Order<K, S>) -> Bool {
  (if @top is some(top) { @has_leaf(order, top.key) })
    and if @children is some(children) {
      children.left.is_ordered(order)
        and children.right.is_ordered(order)
        and is_split(order, @key, children.left, children.right)
        and is_above(order, @top, children.left)
        and is_above(order, @top, children.right)
    }
}

spec fn is_split<K: Owned + Copy, S: Owned, P: Owned>(
  order: Order<K, S>,
  split: K,
  left: Node<K, S, P>,
  right: Node<K, S, P>,
) -> Bool {
  (every key: K {
    if left.has_leaf(order, key) { order.keys(key, split) }
  })
    and every key: K {
      if right.has_leaf(order, key) { not order.keys(key, split) }
    }
}

spec fn is_above<K: Owned + Copy, S: Owned, P: Owned>(
  order: Order<K, S>,
  top: Entry<K, S, P>?,
  child: Node<K, S, P>,
) -> Bool {
  every entry: Entry<K, S, P> {
    if child.holds(entry) {
      top is some(best) and order.prefers(best, entry) and not order.matches(best.key, entry.key)
    }
  }
}

// The second tree has the first one's entries, apart from the one that was removed, if any.
spec fn is_removal<K: Owned + Copy, S: Owned, P: Owned>(
  before: Node<K, S, P>,
  after: Node<K, S, P>,
  removed: Entry<K, S, P>?,
) -> Bool {
  every entry: Entry<K, S, P> {
    after.holds(entry) == (before.holds(entry) and not identical(removed, some(entry)))
  }
}

// The whole has just the entries and the leaves of the two parts.
spec fn is_union<K: Owned + Copy, S: Owned, P: Owned>(
  order: Order<K, S>,
  whole: Node<K, S, P>,
  a: Node<K, S, P>,
  b: Node<K, S, P>,
) -> Bool {
  (every entry: Entry<K, S, P> { whole.holds(entry) == (a.holds(entry) or b.holds(entry)) })
    and every key: K {
      whole.has_leaf(order, key) == (a.has_leaf(order, key) or b.has_leaf(order, key))
    }
}

spec fn have_same_entries<K: Owned + Copy, S: Owned, P: Owned>(
  a: Node<K, S, P>,
  b: Node<K, S, P>,
) -> Bool {
  every entry: Entry<K, S, P> { a.holds(entry) == b.holds(entry) }
}

// If the first tree is ordered then so is the second, and it has the same entries and leaves.
spec fn is_rearrangement<K: Owned + Copy, S: Owned, P: Owned>(
  order: Order<K, S>,
  before: Node<K, S, P>,
  after: Node<K, S, P>,
) -> Bool {
  if order.is_lawful() and before.is_ordered(order) {
    after.is_ordered(order)
      and have_same_entries(before, after)
      and every key: K { after.has_leaf(order, key) == before.has_leaf(order, key) }
  }
}

proof fn entries_have_leaves<K: Owned + Copy, S: Owned, P: Owned>(
  node: Node<K, S, P>,
  order: Order<K, S>,
) {
  claim if node.is_ordered(order) {
    every entry: Entry<K, S, P> {
      if node.holds(entry) { node.has_leaf(order, entry.key) }
    }
  }

  if node.children is some(children) {
    entries_have_leaves(children.left, order)
    entries_have_leaves(children.right, order)
  }
}

// Each entry below a branch is on the side that its key says.
proof fn entries_are_split<K: Owned + Copy, S: Owned, P: Owned>(
  node: Node<K, S, P>,
  order: Order<K, S>,
) {
  claim if node.is_ordered(order) and node.children is some(children) {
    (every entry: Entry<K, S, P> {
      if children.left.holds(entry) { order.keys(entry.key, node.key) }
    })
      and every entry: Entry<K, S, P> {
        if children.right.holds(entry) { not order.keys(entry.key, node.key) }
      }
  }

  if node.children is some(children) {
    entries_have_leaves(children.left, order)
    entries_have_leaves(children.right, order)
  }
}

pub proof fn used_key_has_leaf<K: Owned + Copy, S: Owned, P: Owned>(
  node: Node<K, S, P>,
  order: Order<K, S>,
  key: K,
) {
  claim if order.is_lawful() and node.is_ordered(order) and node.uses_key(order, key) {
    node.has_leaf(order, key)
  }

  entries_have_leaves(node, order)
  prove every entry: Entry<K, S, P> {
    if order.is_lawful() and order.matches(entry.key, key) {
      node.has_leaf(order, entry.key) == node.has_leaf(order, key)
    }
  } by {
    matching_keys_share_a_leaf(node.shape(), order, entry.key, key)
  }
}

proof fn matching_keys_share_a_leaf<K: Owned + Copy, S: Owned>(
  shape: Shape<K>,
  order: Order<K, S>,
  a: K,
  b: K,
) {
  claim if order.is_lawful() and order.matches(a, b) {
    shape.has_leaf(order, a) == shape.has_leaf(order, b)
  }

  if shape is :branch(_, _, left, right) {
    matching_keys_share_a_leaf(left, order, a, b)
    matching_keys_share_a_leaf(right, order, a, b)
  }
}

spec fn Shape.first_key(self) -> K {
  match self {
    :leaf(key, _) => key
    :branch(_, _, left, _) => left.first_key()
  }
}

// No subtree is without a leaf. That's what puts the keys of two branches in order.
proof fn has_first_key<K: Owned + Copy, S: Owned>(shape: Shape<K>, order: Order<K, S>) {
  claim if order.is_lawful() { shape.has_leaf(order, shape.first_key()) }

  if shape is :branch(_, _, left, _) { has_first_key(left, order) }
}

// How many times the entry is in the list.
pub spec fn times_listed<K: Owned + Copy, S: Owned, P: Owned>(
  list: [read Entry<K, S, P>],
  entry: Entry<K, S, P>,
) -> Int {
  list.count(item => identical(item, entry))
}

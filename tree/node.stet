// The tree itself, which is a search tree by key and a heap by score at once (McCreight, 1985).
//
// Each key has a leaf. Its entry sits somewhere on the path from the root to that leaf, as high as
// its score has earned: every node holds the best entry of its subtree that no node above it holds.
//
// It's balanced as a weak AVL tree (Haeupler, Sen and Tarjan, 2015). A rotation has to move entries
// along whole paths, so it takes logarithmic time. An ordinary AVL tree may rotate at every level
// for one removal, but a weak one stops after a single or a double rotation.
part heap, shape, search, rules, balance_rules

import ./order { Bound, Entry, Order, bound_count, comparisons }

pub type Node<K: Owned + Copy, S: Owned, P: Owned> {
  // In a branch, the keys before this one are on the left and the rest are on the right. It may be
  // the key of an entry that has since been removed.
  key: K,
  // A leaf's rank is 0. A branch's is 1 or 2 more than each child's, and is 1 if both are leaves.
  rank: Int,
  // If this is none, then so is every top below it.
  top: Entry<K, S, P>?,
  // A leaf has none.
  children: Box<Children<K, S, P>>?,
}

// Siblings share an allocation, since a move up the heap reads them both.
type Children<K: Owned + Copy, S: Owned, P: Owned> { left: Node<K, S, P>, right: Node<K, S, P> }

// Lets one piece of code serve for both mirror images.
type Side = left | right

fn Children.on(self, side: Side) -> edit Node<K, S, P> {
  if side is :left { @left } else { @right }
}

fn side_of<K: Owned + Copy, S: Owned>(order: Order<K, S>, key: K, split: K) -> Side {
  if order.is_before(key, split) { :left } else { :right }
}

// Makes a leaf, whose entry has yet to be pushed.
fn Node.leaf(take key: K) -> Node<K, S, P> { Node { key, rank: 0, top: none, children: none } }

pub fn Node.single(take entry: Entry<K, S, P>) -> Node<K, S, P> {
  key = copy entry.key
  Node { key, rank: 0, top: entry, children: none }
}

pub fn Node.is_leaf(self) -> Bool { @children is none }

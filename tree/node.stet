// The tree itself, which is a search tree by key and a heap by score at once (McCreight, 1985).
//
// Each key has a leaf. Its entry sits somewhere on the path from the root to that leaf, as high as
// its score has earned: every node holds the best entry of its subtree that no node above it holds.
part heap, shape, search

import ./order { Bound, Entry, Order }

pub type Node<K: Owned + Copy, S: Owned, P: Owned> {
  // In a branch, the keys before this one are on the left and the rest are on the right. It may be
  // the key of an entry that has since been removed.
  key: K,
  // If this is none, then so is every top below it.
  top: Entry<K, S, P>?,
  // A leaf has none.
  children: Box<[Node<K, S, P>; 2]>?,
}

// An index into a branch's children, so that one piece of code serves for both mirror images.
type Side = Int where 0 <= it <= 1

const left: Side = 0
const right: Side = 1

fn side_of<K: Owned + Copy, S: Owned>(order: Order<K, S>, key: K, split: K) -> Side {
  if order.is_before(key, split) { left } else { right }
}

// Makes a leaf, whose entry has yet to be pushed.
fn Node.leaf(take key: K) -> Node<K, S, P> { Node { key, top: none, children: none } }

pub fn Node.single(take entry: Entry<K, S, P>) -> Node<K, S, P> {
  key = copy entry.key
  Node { key, top: entry, children: none }
}

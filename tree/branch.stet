// The tree itself, which is a search tree by key and a heap by score at once (McCreight, 1985).
//
// It's shaped like a B-tree, since a wide node costs far fewer cache misses than five levels of
// narrow ones. Each key belongs to a leaf. Its entry sits somewhere on the path from the root to
// that leaf, as high as its score has earned: for each child, a branch holds a *top*, which is the
// best entry of that child's keys that no branch above it holds.
part root, heap, standings, shape, ends, search, sweep, rules

import hint
import ./leads { Leads }
import ./leaf { Leaf, OnDuplicate }
import ./order { Bound, Entry, Order }
import ./ranking { Ranking, Ranks, capacity }

type Branch<K: Owned + Copy, S: Owned, P: Owned> {
  // Child i has the keys from split i - 1 up to split i, which is left out. A split may be the key
  // of an entry that has since been removed.
  splits: List<K> = [],
  // If a child's top is none, then the child holds nothing.
  tops: List<Entry<K, S, P>?> = [],
  // Ranks the tops. Any that are none come last.
  ranking: Ranking = Ranking(),
  leads: Leads = Leads(),
  children: Children<K, S, P> = :leaves([]),
}

// The children are stored inline, so that only their own lists are a pointer away.
type Children<K: Owned + Copy, S: Owned, P: Owned> =
  | leaves(List<Leaf<K, S, P>>)
  | branches(List<Branch<K, S, P>>)

// The index of the child that this key belongs to.
fn Branch.child_for(self, order: Order<K, S>, key: K) -> Int {
  @splits.partition_point(split => not order.is_before(key, split))
}

// Starts to load all that a search for a key could read in a child, which would otherwise wait for
// one cache line at a time.
inline fn Children.prefetch_keys(self, index: Int) {
  match self {
    :leaves(leaves) => leaves[index].prefetch()
    :branches(branches) => {
      splits = branches[index].splits
      for i in 0..splits.size by 4 { splits.prefetch(i) }
      splits.prefetch(splits.size - 1)
    }
  }
}

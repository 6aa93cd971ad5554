// The tree itself, which is a search tree by key and a heap by score at once (McCreight, 1985).
//
// It's shaped like a B-tree, since a wide node costs far fewer cache misses than five levels of
// narrow ones. Each key belongs to a leaf. Its entry sits somewhere on the path from the root to
// that leaf, as high as its score has earned: for each child, a branch holds a *top*, which is the
// best entry of that child's keys that no branch above it holds.
part root, heap, standings, shape, ends, search, sweep, walk, rules
part proofs/layout, proofs/search, proofs/standings, proofs/heap, proofs/shape, proofs/balance
part proofs/ends, proofs/root, proofs/sweep, proofs/walk, proofs/cost

import ./bisection { bisect, halvings }
import ./leads { Leads }
import ./leaf as leaf_nodes { Leaf, OnDuplicate }
import ./order {
  Bound, Entry, Order, Place, Span, comparisons, panic_over_contradicted_move, per_bound,
  times_listed,
}
import ./probe { Probe }
import ./proofs/ranked as sorting { is_ranked }
import ./ranking as rankings { Ranking, Ranks, capacity }
import ./spare { absorb_snugly, insert_snugly, push_to_last_branch, remove_snugly, split_snugly }

type Branch<K: Owned + Copy, S: Owned, P: Owned> {
  // Child i has the keys from split i - 1 up to split i, which is left out. A split may be the key
  // of an entry that has since been removed.
  splits: List<K> = [],
  // If a child's top is none, then the child holds nothing.
  tops: List<Entry<K, S, P>?> = [],
  // Ranks the tops. Any that are none come last.
  ranking: Ranking = Ranking(),
  leads: Leads = Leads(),
  children: Children<K, S, P> = :leaves([]),
  span: ProofOnly<Span<K>> = proof_only(Span {}),
  // It's 1 if the children are leaves.
  level: ProofOnly<Int> = proof_only(1),
}

// The children are stored inline, so that only their own lists are a pointer away.
type Children<K: Owned + Copy, S: Owned, P: Owned> =
  | leaves(List<Leaf<K, S, P>>)
  | branches(List<Branch<K, S, P>>)

// The index of the child that this key belongs to.
fn Branch.child_for(self, order: Order<K, S>, key: K) -> Int {
  claim comparisons() <= halvings(@splits.size)
  claim 0 <= result <= @splits.size
  claim if result > 0 { not order.keys(key, @splits[result - 1]) }
  claim if result < @splits.size { order.keys(key, @splits[result]) }
  claim if @is_laid_out(order) and order.spans(@span, key) { @routes(order, key, result) }

  @prefetch_splits()
  bisect(@splits.size, index => not order.is_before(key, @splits[index]))
}

// The rest only start to load memory into the cache, so that misses overlap instead of coming one
// after another.

inline fn Branch.prefetch_splits(self) {
  for eighths in [1, 4, 7] { @splits.prefetch((@splits.size * eighths) >> 3) }
}

// Asks for a child's own record, which says where its lists are.
inline fn Children.prefetch(self, index: Int) {
  match self {
    :leaves(leaves) => leaves.prefetch(index)
    :branches(branches) => branches.prefetch(index)
  }
}

// Asks for what a search for a key would read in a child.
inline fn Children.prefetch_keys(self, index: Int) {
  match self {
    :leaves(leaves) => leaves[index].prefetch()
    :branches(branches) => branches[index].prefetch_splits()
  }
}

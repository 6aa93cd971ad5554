// This file is only here for its proofs, and the package's users can't import it.
//
// Generic code is proved for the types and functions that it's given. Here each comparison looks
// its answer up in an arbitrary table, so the proofs can rely on nothing but the laws of an order.
import ./prioritytree { Entry, KeyRange, PriorityTree }

pub data AnyKey { id: Int }
pub data AnyScore { id: Int }
pub type Tree = PriorityTree<AnyKey, AnyScore, Int>
pub type Row = Entry<AnyKey, AnyScore, Int>

fn is_listed<T: Equal + Copy>(a: T, b: T, pairs: [(T, T)]) -> Bool { pairs.has((a, b)) }

pub fn with_any_comparisons(keys: [(AnyKey, AnyKey)], scores: [(AnyScore, AnyScore)]) -> Tree {
  Tree.new(is_listed(_, _, keys), is_listed(_, _, scores))
}

// These two have each claim of the package that isn't marked `tested` proved for those comparisons.
pub fn query(tree: Tree, key: AnyKey, range: KeyRange<AnyKey>, threshold: AnyScore) -> Bool {
  tree.has(key) and tree.best(range) is none and tree.beating(range, threshold).is_empty()
}

pub fn update(edit tree: Tree, row: Row) {
  _ = tree.put(row.key, row.score, row.payload)
  _ = tree.remove(row.key)
  tree.add(row.key, row.score, row.payload)
}

// What the claims mean by a balanced tree, and why one is shallow. None of this is compiled.
part of node

pub spec fn Node.is_balanced(self) -> Bool { @shape().is_balanced() }

pub spec fn Node.leaf_count(self) -> Int { @shape().leaf_count() }

spec fn Shape.rank(self) -> Int {
  match self {
    :leaf(_, rank) | :branch(_, rank, _, _) => rank
  }
}

spec fn Shape.leaf_count(self) -> Int {
  claim result >= 1

  :branch(_, _, left, right) = self else return 1
  left.leaf_count() + right.leaf_count()
}

spec fn Shape.is_balanced(self) -> Bool {
  claim if result { @rank() >= 0 }

  :branch(_, rank, left, right) = self else return @rank() == 0
  left.is_balanced()
    and right.is_balanced()
    and 1 <= rank - left.rank() <= 2
    and 1 <= rank - right.rank() <= 2
    and (rank == 1 or left.rank() > 0 or right.rank() > 0)
}

// How far the left child's rank is above the right one's.
spec fn Shape.tilt(self) -> Int {
  :branch(_, _, left, right) = self else return 0
  left.rank() - right.rank()
}

// A branch whose children are balanced, and whose ranks are as an update can leave them.
spec fn Shape.can_be_rebalanced(self) -> Bool {
  :branch(_, rank, left, right) = self else return false
  taller = if @tilt() > 0 { left } else { right }
  has_grown = rank == taller.rank() and taller.tilt() != 0
  has_shrunk = rank == taller.rank() + 1
  left.is_balanced()
    and right.is_balanced()
    and (-1 <= @tilt() <= 1 or (-2 <= @tilt() <= 2 and (has_grown or has_shrunk)))
}

// The child on this side is too tall, and has no rank to spare.
spec fn Shape.needs_rotating(self, side: Side) -> Bool {
  :branch(_, _, left, right) = self else return false
  (taller, shorter) = if side is :left { (left, right) } else { (right, left) }
  :branch(_, rank, a, b) = taller else return false
  @can_be_rebalanced() and rank == shorter.rank() + 2 and rank == max(a.rank(), b.rank()) + 1
}

// The comparisons that an update may spend on rotating. A subtree whose rank has changed hasn't
// rotated, and only such a subtree can make its parent rotate, so this is paid just once.
spec fn rotation_cost<K: Owned + Copy, S: Owned, P: Owned>(
  before: Node<K, S, P>,
  after: Node<K, S, P>,
) -> Int {
  if after.rank == before.rank { 15 * after.rank + 5 } else { 0 }
}

// The logarithm to base 2, rounded down, or 0 for 0.
pub spec fn log2(n: Int) -> Int {
  claim result >= 0

  if n <= 1 { 0 } else { log2(n / 2) + 1 }
}

pub proof fn log2_never_falls(a: Int, b: Int) {
  claim if a <= b { log2(a) <= log2(b) }

  if 1 < a <= b { log2_never_falls(a / 2, b / 2) }
}

pub proof fn rank_is_logarithmic<K: Owned + Copy, S: Owned, P: Owned>(node: Node<K, S, P>) {
  claim if node.is_balanced() { 0 <= node.rank <= 2 * log2(node.leaf_count()) }

  if node.children is some(children) {
    rank_is_logarithmic(children.left)
    rank_is_logarithmic(children.right)
    log2_never_falls(children.left.leaf_count(), node.leaf_count() / 2)
    log2_never_falls(children.right.leaf_count(), node.leaf_count() / 2)
  }
}

// Hands out a range's entries best first.
//
// A heap holds a few candidates, each of which stands for entries that it outranks. Taking one adds
// at most two more: the next best item of its node, and the best of the child below it. So no node
// is read before it's needed, apart from those on the paths to the range's two ends.
part of branch

// The entries of a range that are still to be handed out.
pub type Frontier<K: Owned + Copy, S: Owned, P: Owned> {
  order: read Order<K, S>,
  candidates: Heap<Candidate<K, S, P>>,
}

type Candidate<K: Owned + Copy, S: Owned, P: Owned> {
  entry: read Entry<K, S, P>,
  followers: Followers<K, S, P>,
}

// The entries that wait for a candidate to be taken. All of them are in the range.
type Followers<K: Owned + Copy, S: Owned, P: Owned> =
  | nobody
  // The leaf's entries that have these ranks.
  | in_leaf(read Leaf<K, S, P>, Ranks)
  // The child at this index, whose top is the candidate, and each top and child with these ranks.
  | in_branch(read Branch<K, S, P>, Int, Ranks)

pub fn Root.frontier(self, order: Order<K, S>, low: Bound<K>, high: Bound<K>) -> Frontier<K, S, P> {
  from self, order

  var found = List<Candidate<K, S, P>>()
  if not @is_empty() { @branch.gather(order, low, high, edit found) }
  Frontier { order, candidates: Heap.of(found, (a, b) => order.outranks(a.entry, b.entry)) }
}

// Adds candidates that stand for just the entries in a range. It follows both ends of the range all
// the way down, so that no later step has to test a bound, or pass over a top that's outside one.
fn Branch.gather(
  self,
  order: Order<K, S>,
  low: Bound<K>,
  high: Bound<K>,
  edit found: List<Candidate<K, S, P>>,
) {
  from self

  (first, last) = (@first_child(order, low), @last_child(order, high))
  (has_low, has_high) = (low is not :unbounded, high is not :unbounded)
  inner = @ranking.ranks_in(first + Int(has_low), last + 1 - Int(has_high))
  if @candidate(inner) is some(candidate) { found.push(candidate) }
  if first < last {
    if has_low { @gather_child(order, first, low, :unbounded, edit found) }
    if has_high { @gather_child(order, last, :unbounded, high, edit found) }
  } else if first == last and (has_low or has_high) {
    @gather_child(order, first, low, high, edit found)
  }
}

// The same, for one child and its top.
fn Branch.gather_child(
  self,
  order: Order<K, S>,
  index: Int,
  low: Bound<K>,
  high: Bound<K>,
  edit found: List<Candidate<K, S, P>>,
) {
  from self

  @children.prefetch_keys(index)
  top = @tops[index] else return
  if order.meets_low(top.key, low) and order.meets_high(top.key, high) {
    found.push(Candidate { entry: top, followers: :nobody })
  }

  match @children {
    :branches(branches) => branches[index].gather(order, low, high, edit found)
    :leaves(leaves) => {
      leaf = leaves[index]
      if leaf_candidate(leaf, leaf.ranks_in(order, low, high)) is some(candidate) {
        found.push(candidate)
      }
    }
  }
}

// The candidate for the tops that have these ranks, and their children, unless they hold nothing.
fn Branch.candidate(self, ranks: Ranks) -> Candidate<K, S, P>? {
  var rest = ranks
  index = @ranking.at(try rest.take_best())
  Candidate { entry: try @tops[index], followers: :in_branch(self, index, rest) }
}

// The candidate for the entries that have these ranks, if there are any.
fn leaf_candidate<K: Owned + Copy, S: Owned, P: Owned>(
  leaf: Leaf<K, S, P>,
  ranks: Ranks,
) -> Candidate<K, S, P>? {
  var rest = ranks
  entry = leaf.ranked(try rest.take_best())
  Candidate { entry, followers: :in_leaf(leaf, rest) }
}

// The candidate for all that a child holds, if it holds anything.
fn Children.candidate(self, index: Int) -> Candidate<K, S, P>? {
  match self {
    :leaves(leaves) => {
      leaf = leaves[index]
      leaf_candidate(leaf, leaf.ranking.ranks_in(0, leaf.entries.size))
    }
    :branches(branches) => {
      branch = branches[index]
      branch.candidate(branch.ranking.ranks_in(0, branch.tops.size))
    }
  }
}

// Takes the best entry that's left, unless there's a threshold that it doesn't beat.
//
// The frontier doesn't keep the threshold, or its entries would count as borrowing that too.
pub fn Frontier.take_best(edit self, threshold: read S?) -> read Entry<K, S, P>? {
  from self

  order = @order
  if threshold is some(limit) and not order.beats((try @candidates.peek()).entry.score, limit) {
    return none
  }

  best = try @candidates.pop((a, b) => order.outranks(a.entry, b.entry))
  match best.followers {
    :nobody => {}
    :in_leaf(leaf, ranks) => @add(leaf_candidate(leaf, ranks))
    :in_branch(branch, index, ranks) => {
      @add(branch.candidate(ranks))
      @add(branch.children.candidate(index))
    }
  }

  best.entry
}

// Drops the entries that don't come after a place. It stops early at one that fails the threshold,
// since all that are left then do.
pub fn Frontier.skip_past(edit self, place: Place<K, S>, threshold: read S?) {
  while @candidates.peek() is some(best) and not @order.is_past(best.entry, place) {
    if @take_best(threshold) is none { return }
  }
}

fn Frontier.add(edit self, take candidate: Candidate<K, S, P>?) {
  order = @order
  if candidate is some(added) {
    @candidates.push(added, (a, b) => order.outranks(a.entry, b.entry))
  }
}

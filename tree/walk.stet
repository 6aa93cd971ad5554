// Hands out a range's entries best first.
//
// A heap holds a few candidates, each of which stands for entries that it outranks. Taking one adds
// at most two more: the next best item of its node, and the best of the child below it. So no node
// is read before it's needed, apart from those on the paths to the range's two ends, and those that
// hold entries before a place.
part of branch

// The entries of a range that are still to be handed out.
pub type Frontier<K: Owned + Copy, S: Owned, P: Owned> {
  pub readonly order: read Order<K, S>,
  candidates: Heap<Candidate<K, S, P>>,
}

type Candidate<K: Owned + Copy, S: Owned, P: Owned> {
  entry: read Entry<K, S, P>,
  followers: Followers<K, S, P>,
}

// The entries that wait for a candidate to be taken. All of them are in the range.
type Followers<K: Owned + Copy, S: Owned, P: Owned> =
  | nobody
  // The leaf's entries that have these ranks.
  | in_leaf(read Leaf<K, S, P>, Ranks)
  // The child at this index, whose top is the candidate, and each top and child with these ranks.
  | in_branch(read Branch<K, S, P>, Int, Ranks)

// The order of the heap.
inline fn Candidate.comes_before(self, order: Order<K, S>, other: Candidate<K, S, P>) -> Bool {
  order.outranks(@entry, other.entry)
}

pub fn Frontier.empty(order: Order<K, S>) -> Frontier<K, S, P> {
  from order
  claim identical(result.order, order)
  claim if order.is_lawful() {
    result.is_sound() and every entry: Entry<K, S, P> { not result.holds(entry) }
  }

  Frontier { order, candidates: Heap() }
}

pub fn Root.frontier(
  self,
  order: Order<K, S>,
  low: Bound<K>,
  high: Bound<K>,
  after: Place<K, S>?,
) -> Frontier<K, S, P> {
  from self, order
  claim identical(result.order, order)
  claim if @is_sound(order) {
    result.is_sound() and every entry: Entry<K, S, P> {
      result.holds(entry)
        == (@holds(order, entry)
          and order.admits(entry.key, low, high)
          and order.follows(entry, after))
    }
  }

  var found = List<Candidate<K, S, P>>()
  if not @is_empty() { @branch.gather(order, low, high, edit found) }
  if after is some(place) { found = skip_past(order, found, place) }
  frontier = Frontier { order, candidates: Heap.of(found, (a, b) => a.comes_before(order, b)) }

  proof if @is_sound(order) {
    // Each entry in the range is counted once, and the tree's keys are unique.
    prove every entry: Entry<K, S, P> {
      frontier.count(entry) == Int(
        @holds(order, entry) and order.admits(entry.key, low, high) and order.follows(entry, after)
      )
    }

    prove every a: Entry<K, S, P> {
      every b: Entry<K, S, P> {
        if @holds(order, a) and @holds(order, b) and order.matches(a.key, b.key) { identical(a, b) }
      }
    } by {
      keys_are_unique(order, @branch.node(), a, b)
    }
  }

  frontier
}

// Adds candidates that stand for just the entries in a range. It follows both ends of the range all
// the way down, so that no later step has to test a bound, or pass over a top that's outside one.
fn Branch.gather(
  self,
  order: Order<K, S>,
  low: Bound<K>,
  high: Bound<K>,
  edit found: List<Candidate<K, S, P>>,
) {
  from self
  spec is_ready = @is_sound(order) and are_sound(order, old found)

  claim if is_ready {
    are_sound(order, found) and every entry: Entry<K, S, P> {
      is_wanted = @node().holds(order, entry) and order.admits(entry.key, low, high)
      count_among(order, found, entry) == count_among(order, old found, entry) + Int(is_wanted)
    }
  }

  (first, last) = (@first_child(order, low), @last_child(order, high))
  (has_low, has_high) = (low is not :unbounded, high is not :unbounded)
  inner = @ranking.ranks_in(first + Int(has_low), last + 1 - Int(has_high))
  proof if is_ready {
    ranks_name_children(order, self, inner, first + Int(has_low), last + 1 - Int(has_high))
    prove every entry: Entry<K, S, P> {
      index = @source_of(order, :entry(entry))
      if @node().holds(order, entry) {
        (if index != first { order.admits(entry.key, low, :unbounded) == (index > first) })
          and if index != last { order.admits(entry.key, :unbounded, high) == (index < last) }
      }
    } by {
      entry_has_source(order, self, entry)
      range_is_bracketed(
        order,
        self,
        low,
        high,
        first,
        last,
        @source_of(order, :entry(entry)),
        entry.key,
      )
    }
  }

  if @candidate(order, inner) is some(candidate) { found.push(candidate) }
  if first < last {
    if has_low { @gather_child(order, first, low, :unbounded, edit found) }
    if has_high { @gather_child(order, last, :unbounded, high, edit found) }
  } else if first == last and (has_low or has_high) {
    @gather_child(order, first, low, high, edit found)
  }
}

// The same, for one child and its top.
fn Branch.gather_child(
  self,
  order: Order<K, S>,
  index: Int,
  low: Bound<K>,
  high: Bound<K>,
  edit found: List<Candidate<K, S, P>>,
) {
  from self
  spec is_ready = @is_sound(order) and 0 <= index < @tops.size and are_sound(order, old found)

  claim if is_ready {
    are_sound(order, found) and every entry: Entry<K, S, P> {
      count_among(order, found, entry)
        == count_among(order, old found, entry) + @due_at(order, index, low, high, entry)
    }
  }

  proof if is_ready {
    child_is_node(@children, index)
    child_is_sound(order, self, index)
    prove every entry: Entry<K, S, P> {
      is_admitted = order.admits(entry.key, low, high)
      @due_at(order, index, low, high, entry)
        == Int(is_admitted and identical(@tops[index], some(entry)))
          + Int(is_admitted and @children.at(index).holds(order, entry))
    } by {
      entry_is_in_one_child(order, self, index, entry)
    }
  }

  @children.prefetch_keys(index)
  top = @tops[index] else return
  if order.meets_low(top.key, low) and order.meets_high(top.key, high) {
    found.push(Candidate { entry: top, followers: :nobody })
  }

  match @children {
    :branches(branches) => branches[index].gather(order, low, high, edit found)
    :leaves(leaves) => {
      leaf = leaves[index]
      ranks = leaf.ranks_in(order, low, high)
      proof if is_ready { leaf_nodes.ranks_name_entries(order, leaf, ranks) }
      if leaf_candidate(order, leaf, ranks) is some(candidate) { found.push(candidate) }
    }
  }
}

// Returns candidates that stand for just those of the entries that come after a place. The others
// needn't be dropped in order, so there's no heap yet, and each costs only a few comparisons.
fn skip_past<K: Owned + Copy, S: Owned, P: Owned>(
  order: Order<K, S>,
  take pending: List<Candidate<K, S, P>>,
  place: Place<K, S>,
) -> List<Candidate<K, S, P>> {
  from pending
  spec is_ready = order.is_lawful() and are_sound(order, old pending)

  claim if is_ready {
    are_sound(order, result) and every entry: Entry<K, S, P> {
      count_among(order, result, entry) == count_after(order, old pending, place, entry)
    }
  }

  var kept = List<Candidate<K, S, P>>()
  while pending.pop() is some(candidate) {
    invariant if is_ready { are_sound(order, pending) and are_sound(order, kept) }
    invariant if is_ready {
      every entry: Entry<K, S, P> {
        count_among(order, kept, entry) + count_after(order, pending, place, entry)
          == count_after(order, old pending, place, entry)
      }
    }

    if order.is_past(candidate.entry, place) {
      kept.push(candidate)
      continue
    }

    // A leaf's entries are all at hand, so they're passed over in one go.
    if candidate.followers is :in_leaf(leaf, ranks) {
      later = leaf.ranks_after(order, ranks, place)
      if leaf_candidate(order, leaf, later) is some(next) { kept.push(next) }
      continue
    }

    spec waiting = pending
    candidate.followers.open(order, edit pending, (edit list, take next) => list.push(next))
    prove if is_ready {
      every entry: Entry<K, S, P> {
        count_among(order, pending, entry)
          == count_among(order, waiting, entry) + candidate.followers.count(order, entry)
      }
    }
  }

  kept
}

// Adds to a queue the candidates that succeed one that has gone: the next best item of its node,
// and the best of the child below it. Returning them as a pair would cost a page about a tenth
// more.
inline fn Followers.open<K: Owned + Copy, S: Owned, P: Owned, T>(
  self,
  order: Order<K, S>,
  edit queue: T,
  add: fn(edit T, take Candidate<K, S, P>),
) {
  from self, add

  match self {
    :nobody => {}
    :in_leaf(leaf, ranks) => if leaf_candidate(order, leaf, ranks) is some(next) {
      add(edit queue, next)
    }
    :in_branch(branch, index, ranks) => {
      proof if @is_sound(order) { child_is_sound(order, branch, index) }
      if branch.candidate(order, ranks) is some(next) { add(edit queue, next) }
      if branch.children.candidate(order, index) is some(next) { add(edit queue, next) }
    }
  }
}

// The candidate for the tops that have these ranks, and their children, unless they hold nothing.
fn Branch.candidate(self, _order: Order<K, S>, ranks: Ranks) -> Candidate<K, S, P>? {
  from self
  spec is_ready = @is_sound(_order) and ranks.is_within(@tops.size)

  claim if is_ready and result is some(found) { found.is_sound(_order) }
  claim if is_ready {
    every entry: Entry<K, S, P> {
      count_for(_order, result, entry) == Int(@holds_under(_order, ranks, entry))
    }
  }

  var rest = ranks
  rank = try rest.take_best()
  proof if is_ready { best_top_leads(_order, self, ranks, rank, rest) }
  index = @ranking.at(rank)
  Candidate { entry: try @tops[index], followers: :in_branch(self, index, rest) }
}

// The candidate for the entries that have these ranks, if there are any.
fn leaf_candidate<K: Owned + Copy, S: Owned, P: Owned>(
  _order: Order<K, S>,
  leaf: Leaf<K, S, P>,
  ranks: Ranks,
) -> Candidate<K, S, P>? {
  from leaf
  spec is_ready = leaf.is_sound(_order) and ranks.is_within(leaf.entries.size)

  claim if is_ready and result is some(found) { found.is_sound(_order) }
  claim if is_ready {
    every entry: Entry<K, S, P> {
      count_for(_order, result, entry) == Int(leaf.holds_among(_order, ranks, entry))
    }
  }

  var rest = ranks
  rank = try rest.take_best()
  proof if is_ready { leaf_nodes.best_entry_leads(_order, leaf, ranks, rank, rest) }
  Candidate { entry: leaf.ranked(rank), followers: :in_leaf(leaf, rest) }
}

// The candidate for all that a child holds, if it holds anything.
fn Children.candidate(self, order: Order<K, S>, index: Int) -> Candidate<K, S, P>? {
  from self
  spec is_ready = 0 <= index < @nodes().size and @at(index).is_sound(order)

  claim if is_ready and result is some(found) { found.is_sound(order) }
  claim if is_ready {
    every entry: Entry<K, S, P> {
      count_for(order, result, entry) == Int(@at(index).holds(order, entry))
    }
  }

  proof child_is_node(self, index)
  match self {
    :leaves(leaves) => {
      leaf = leaves[index]
      ranks = leaf.ranking.ranks_in(0, leaf.entries.size)
      proof if is_ready { leaf_nodes.ranks_name_entries(order, leaf, ranks) }
      leaf_candidate(order, leaf, ranks)
    }
    :branches(branches) => {
      branch = branches[index]
      branch.candidate(order, branch.ranking.ranks_in(0, branch.tops.size))
    }
  }
}

// Takes the best entry that's left, unless there's a threshold that it doesn't beat.
//
// The frontier doesn't keep the threshold, or its entries would count as borrowing that too.
pub fn Frontier.take_best(edit self, threshold: read S?) -> read Entry<K, S, P>? {
  from self
  spec is_ready = (old self).is_sound()

  claim identical(@order, old @order)
  claim if result is none { identical(self, old self) }
  claim if is_ready { @is_sound() }
  claim if is_ready and result is some(best) {
    (old self).holds(best) and @order.clears(best.score, threshold)
  }

  claim if is_ready {
    every entry: Entry<K, S, P> {
      @holds(entry) == ((old self).holds(entry) and not identical(result, some(entry)))
    }
  }

  claim if is_ready {
    every entry: Entry<K, S, P> {
      if @holds(entry) {
        if result is some(best) {
          @order.prefers(best, entry)
        } else {
          not @order.clears(entry.score, threshold)
        }
      }
    }
  }

  proof if is_ready { first_is_best(self) }
  if threshold is some(limit) and not @order.beats((try @candidates.peek()).entry.score, limit) {
    return none
  }

  @pop()
}

fn Frontier.pop(edit self) -> read Entry<K, S, P>? {
  spec is_ready = (old self).is_ordered()

  claim identical(@order, old @order)
  claim if result is some(best) {
    old @candidates.size > 0 and identical(best, (old @candidates).items()[0].entry)
  } else {
    old @candidates.size == 0 and identical(self, old self)
  }

  claim if is_ready {
    @is_ordered() and every entry: Entry<K, S, P> {
      @count(entry) == (old self).count(entry) - Int(identical(result, some(entry)))
    }
  }

  order = @order
  best = try @candidates.pop((a, b) => a.comes_before(order, b))
  prove if is_ready {
    best.is_sound(order) and @is_ordered() and every entry: Entry<K, S, P> {
      @count(entry) == (old self).count(entry) - best.count(order, entry)
    }
  }

  best.followers.open(order, edit self, (edit frontier, take next) => frontier.add(next))
  best.entry
}

fn Frontier.add(edit self, take candidate: Candidate<K, S, P>) {
  spec is_ready = (old self).is_ordered() and (old candidate).is_sound(old @order)

  claim identical(@order, old @order)
  claim if is_ready {
    @is_ordered() and every entry: Entry<K, S, P> {
      @count(entry) == (old self).count(entry) + (old candidate).count(@order, entry)
    }
  }

  order = @order
  @candidates.push(candidate, (a, b) => a.comes_before(order, b))
}

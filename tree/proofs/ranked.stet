// What it means for a ranking to sort a node's items, and why each kind of change keeps that true.
// The items are a branch's tops, or a leaf's entries.
import ../order { Entry, Order }
import ../ranking { Ranking }

pub spec fn is_ranked<K: Owned + Copy, S: Owned, P: Owned>(
  order: Order<K, S>,
  ranking: Ranking,
  items: [Entry<K, S, P>?],
) -> Bool {
  opaque

  claim if result { ranking.is_for(items.size) }

  ranking.is_for(items.size) and every i in 0..items.size {
    every j in 0..items.size {
      if ranking.rank(i) < ranking.rank(j) { order.is_above(items[i], items[j]) }
    }
  }
}

pub proof fn above_chains<K: Owned + Copy, S: Owned, P: Owned>(
  order: Order<K, S>,
  a: Entry<K, S, P>?,
  b: Entry<K, S, P>?,
  c: Entry<K, S, P>?,
) {
  claim if order.is_lawful() and order.is_above(a, b) and order.is_above(b, c) {
    order.is_above(a, c)
  }
}

// `more` has the items of `fewer`, and one more at this index.
pub spec fn has_one_more<T: Exact>(more: [T], fewer: [T], index: Int) -> Bool {
  more.size == fewer.size + 1
    and 0 <= index <= fewer.size
    and every i in 0..fewer.size { identical(more[i + Int(i >= index)], fewer[i]) }
}

pub proof fn removal_stays_ranked<K: Owned + Copy, S: Owned, P: Owned>(
  order: Order<K, S>,
  before: Ranking,
  more: [Entry<K, S, P>?],
  after: Ranking,
  fewer: [Entry<K, S, P>?],
  index: Int,
) {
  require is_ranked(order, before, more), before.extends(after, fewer.size, index)
  require has_one_more(more, fewer, index)
  claim is_ranked(order, after, fewer)
}

// The item fits between those on either side of this rank.
pub spec fn fits_at<K: Owned + Copy, S: Owned, P: Owned>(
  order: Order<K, S>,
  ranking: Ranking,
  items: [Entry<K, S, P>?],
  item: Entry<K, S, P>?,
  rank: Int,
) -> Bool {
  0 <= rank <= items.size and every i in 0..items.size {
    if ranking.rank(i) < rank {
      order.is_above(items[i], item)
    } else {
      order.is_above(item, items[i])
    }
  }
}

pub proof fn insertion_stays_ranked<K: Owned + Copy, S: Owned, P: Owned>(
  order: Order<K, S>,
  before: Ranking,
  fewer: [Entry<K, S, P>?],
  after: Ranking,
  more: [Entry<K, S, P>?],
  index: Int,
) {
  require is_ranked(order, before, fewer), after.extends(before, fewer.size, index)
  require has_one_more(more, fewer, index),
    fits_at(order, before, fewer, more[index], after.rank(index))
  claim is_ranked(order, after, more)

  prove every i in 0..more.size {
    every j in 0..more.size {
      if after.rank(i) < after.rank(j) { order.is_above(more[i], more[j]) }
    }
  } by {
    (a, b) = (i - Int(i > index), j - Int(j > index))
    if i != index {
      prove identical(more[i], fewer[a])
        and after.rank(i) == before.rank(a) + Int(before.rank(a) >= after.rank(index))
    }

    if j != index {
      prove identical(more[j], fewer[b])
        and after.rank(j) == before.rank(b) + Int(before.rank(b) >= after.rank(index))
    }
  }
}

pub proof fn slice_stays_ranked<K: Owned + Copy, S: Owned, P: Owned>(
  order: Order<K, S>,
  whole: Ranking,
  items: [Entry<K, S, P>?],
  part: Ranking,
  first: Int,
  end: Int,
) {
  require is_ranked(order, whole, items),
    0 <= first <= end <= items.size,
    part.is_slice_of(whole, first, end)
  claim is_ranked(order, part, items[first..end])
}

// Each item is above the one with the next rank.
pub spec fn is_stepwise<K: Owned + Copy, S: Owned, P: Owned>(
  order: Order<K, S>,
  ranking: Ranking,
  items: [Entry<K, S, P>?],
) -> Bool {
  ranking.is_for(items.size) and every i in 0..items.size {
    every j in 0..items.size {
      if ranking.rank(i) + 1 == ranking.rank(j) { order.is_above(items[i], items[j]) }
    }
  }
}

proof fn steps_chain<K: Owned + Copy, S: Owned, P: Owned>(
  order: Order<K, S>,
  ranking: Ranking,
  items: [Entry<K, S, P>?],
  i: Int,
  j: Int,
) {
  require order.is_lawful(), is_stepwise(order, ranking, items)
  require 0 <= i < items.size, 0 <= j < items.size, ranking.rank(i) < ranking.rank(j)
  decreases ranking.rank(j)
  claim order.is_above(items[i], items[j])

  if ranking.rank(i) + 1 < ranking.rank(j) {
    between = ranking.item(ranking.rank(j) - 1)
    steps_chain(order, ranking, items, i, between)
  }
}

pub proof fn stepwise_is_ranked<K: Owned + Copy, S: Owned, P: Owned>(
  order: Order<K, S>,
  ranking: Ranking,
  items: [Entry<K, S, P>?],
) {
  require order.is_lawful(), is_stepwise(order, ranking, items)
  claim is_ranked(order, ranking, items)

  prove every i in 0..items.size {
    every j in 0..items.size {
      if ranking.rank(i) < ranking.rank(j) { order.is_above(items[i], items[j]) }
    }
  } by {
    steps_chain(order, ranking, items, i, j)
  }
}

// Whether an item outranks one whose key is known to come first.
pub spec fn is_overtaking<K: Owned + Copy, S: Owned, P: Owned>(
  order: Order<K, S>,
  later: Entry<K, S, P>?,
  earlier: Entry<K, S, P>?,
) -> Bool {
  later is some(challenger)
    and if earlier is some(holder) { order.scores(challenger.score, holder.score) }
}

pub spec fn are_in_order<K: Owned + Copy, S: Owned, P: Owned>(
  order: Order<K, S>,
  earlier: Entry<K, S, P>?,
  later: Entry<K, S, P>?,
) -> Bool {
  if earlier is some(a) and later is some(b) { order.keys(a.key, b.key) }
}

pub proof fn join_is_ranked<K: Owned + Copy, S: Owned, P: Owned>(
  order: Order<K, S>,
  first: Ranking,
  left: [Entry<K, S, P>?],
  next: Ranking,
  right: [Entry<K, S, P>?],
  whole: Ranking,
  items: [Entry<K, S, P>?],
) {
  require order.is_lawful(), is_ranked(order, first, left), is_ranked(order, next, right)
  require identical(items, left + right), whole.is_for(items.size)
  require whole.follows(first, 0, left.size), whole.follows(next, left.size, right.size)
  require every i in 0..left.size {
    every j in 0..right.size { are_in_order(order, left[i], right[j]) }
  }

  require every rank in 1..items.size {
    (x, y) = (whole.item(rank - 1), whole.item(rank))
    (if x < left.size <= y { not is_overtaking(order, right[y - left.size], left[x]) })
      and if y < left.size <= x { is_overtaking(order, right[x - left.size], left[y]) }
  }

  claim is_ranked(order, whole, items)

  stepwise_is_ranked(order, whole, items)
}

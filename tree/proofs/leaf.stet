// Why each kind of change leaves a leaf sound.
part of leaf

pub proof fn entries_are_held<K: Owned + Copy, S: Owned, P: Owned>(
  order: Order<K, S>,
  leaf: Leaf<K, S, P>,
) {
  claim every i in 0..leaf.entries.size { leaf.holds(order, leaf.entries[i]) }
  claim every entry: Entry<K, S, P> {
    if leaf.holds(order, entry) {
      any i in 0..leaf.entries.size { identical(leaf.entries[i], entry) }
    }
  }
}

// The key is free, and this is where it would go.
spec fn Leaf.has_gap_at<K: Owned + Copy, S: Owned, P: Owned>(
  self,
  order: Order<K, S>,
  index: Int,
  key: K,
) -> Bool {
  0 <= index <= @entries.size and every i in 0..@entries.size {
    if i < index { order.keys(@entries[i].key, key) } else { order.keys(key, @entries[i].key) }
  }
}

proof fn insertion_is_sound<K: Owned + Copy, S: Owned, P: Owned>(
  order: Order<K, S>,
  before: Leaf<K, S, P>,
  after: Leaf<K, S, P>,
  entry: Entry<K, S, P>,
  index: Int,
  rank: Int,
) {
  require before.has_room_for(order, entry.key), before.has_gap_at(order, index, entry.key)
  require ranked.fits_at(order, before.ranking, before.items(), some(entry), rank)
  require identical(after.span, before.span),
    identical(after.entries, before.entries[..index] + [entry] + before.entries[index..])
  require every k in 0..capacity {
    after.ranking.item(k) == before.ranking.item_after_insert(index, rank, k)
  }

  claim after.differs_by(order, before, none, entry)

  rankings.insertion_extends(before.ranking, after.ranking, before.entries.size, index, rank)
  ranked.insertion_stays_ranked(
    order,
    before.ranking,
    before.items(),
    after.ranking,
    after.items(),
    index,
  )
}

proof fn removal_is_sound<K: Owned + Copy, S: Owned, P: Owned>(
  order: Order<K, S>,
  before: Leaf<K, S, P>,
  after: Leaf<K, S, P>,
  index: Int,
) {
  require before.is_sound(order), 0 <= index < before.entries.size
  require identical(after.span, before.span),
    identical(after.entries, before.entries.without(index))
  require every k in 0..capacity {
    after.ranking.item(k) == before.ranking.item_after_remove(index, k)
  }

  claim after.differs_by(order, before, before.entries[index], none)

  rankings.removal_shrinks(before.ranking, after.ranking, after.entries.size, index)
  ranked.removal_stays_ranked(
    order,
    before.ranking,
    before.items(),
    after.ranking,
    after.items(),
    index,
  )
}

// The number of entries that outrank a score, if the earlier ones win a tie with it.
spec fn rank_among<K: Owned + Copy, S: Owned, P: Owned>(
  order: Order<K, S>,
  score: S,
  earlier: [Entry<K, S, P>],
  later: [Entry<K, S, P>],
) -> Int {
  earlier.size
    - earlier.count(entry => order.scores(score, entry.score))
    + later.count(entry => order.scores(entry.score, score))
}

proof fn counted_rank_fits<K: Owned + Copy, S: Owned, P: Owned>(
  order: Order<K, S>,
  leaf: Leaf<K, S, P>,
  entry: Entry<K, S, P>,
  index: Int,
  rank: Int,
) {
  require leaf.is_sound(order), leaf.has_gap_at(order, index, entry.key)
  require rank == rank_among(order, entry.score, leaf.entries[..index], leaf.entries[index..])
  claim ranked.fits_at(order, leaf.ranking, leaf.items(), some(entry), rank)

  count_same(
    leaf.entries[..index],
    held => order.prefers(held, entry),
    held => not order.scores(entry.score, held.score),
  )
  count_same(
    leaf.entries[index..],
    held => order.prefers(held, entry),
    held => order.scores(held.score, entry.score),
  )
  wins = leaf.entries.map(held => order.prefers(held, entry))
  prove every i in 0..wins.size {
    every j in 0..wins.size {
      if leaf.ranking.rank(i) < leaf.ranking.rank(j) and wins[j] { wins[i] }
    }
  } by {
    ranked.above_chains(order, leaf.items()[i], leaf.items()[j], some(entry))
  }

  rankings.winners_come_first(leaf.ranking, wins, wins.size)
}

proof fn split_is_sound<K: Owned + Copy, S: Owned, P: Owned>(
  order: Order<K, S>,
  whole: Leaf<K, S, P>,
  left: Leaf<K, S, P>,
  right: Leaf<K, S, P>,
  at: Int,
) {
  require whole.is_sound(order), 0 < at < whole.entries.size
  require identical(left.entries, whole.entries[..at]),
    identical(right.entries, whole.entries[at..])
  require identical(left.span, Span { low: whole.span.low, high: whole.entries[at].key })
  require identical(right.span, Span { low: whole.entries[at].key, high: whole.span.high })
  require if whole.ranking.is_for(capacity) {
    left.ranking.is_slice_of(whole.ranking, 0, at)
      and right.ranking.is_slice_of(whole.ranking, at, whole.entries.size)
  }

  claim whole.is_union_of(order, left, right)

  size = whole.entries.size
  rankings.unused_ranks_are_filled(whole.ranking, size)
  ranked.slice_stays_ranked(order, whole.ranking, whole.items(), left.ranking, 0, at)
  prove identical(left.items(), whole.items()[0..at]),
    identical(right.items(), whole.items()[at..size])
}

pub proof fn keys_are_unique<K: Owned + Copy, S: Owned, P: Owned>(
  order: Order<K, S>,
  leaf: Leaf<K, S, P>,
  a: Entry<K, S, P>,
  b: Entry<K, S, P>,
) {
  require leaf.is_sound(order),
    leaf.holds(order, a),
    leaf.holds(order, b),
    order.matches(a.key, b.key)
  claim identical(a, b) and leaf.count(order, :entry(a)) == 1
}

spec fn Leaf.rank_of(self, entry: Entry<K, S, P>) -> Int {
  opaque
  @ranking.rank(@entries.find_where(held => identical(held, entry)) else 0)
}

proof fn entries_have_ranks<K: Owned + Copy, S: Owned, P: Owned>(
  order: Order<K, S>,
  leaf: Leaf<K, S, P>,
) {
  require leaf.is_sound(order)
  claim leaf.ranking.is_for(leaf.entries.size)
  claim every entry: Entry<K, S, P> {
    rank = leaf.rank_of(entry)
    if leaf.holds(order, entry) {
      0 <= rank < leaf.entries.size and identical(leaf.entries[leaf.ranking.item(rank)], entry)
    }
  }
}

proof fn rest_are_no_better<K: Owned + Copy, S: Owned, P: Owned>(
  order: Order<K, S>,
  leaf: Leaf<K, S, P>,
  rank: Int,
) {
  require leaf.is_sound(order), 0 <= rank < leaf.entries.size

  spec next = leaf.entries[leaf.ranking.item(rank)]
  claim leaf.holds(order, next), leaf.rank_of(next) == rank
  claim every entry: Entry<K, S, P> {
    if leaf.holds(order, entry) and leaf.rank_of(entry) > rank { order.prefers(next, entry) }
  }
}

// The entry is here, and has one of these ranks.
pub spec fn Leaf.holds_among(
  self,
  order: Order<K, S>,
  ranks: Ranks,
  entry: Entry<K, S, P>,
) -> Bool {
  opaque
  @holds(order, entry) and ranks.has(@rank_of(entry))
}

pub proof fn best_entry_leads<K: Owned + Copy, S: Owned, P: Owned>(
  order: Order<K, S>,
  leaf: Leaf<K, S, P>,
  ranks: Ranks,
  rank: Int,
  rest: Ranks,
) {
  require leaf.is_sound(order), ranks.is_within(leaf.entries.size), ranks.starts_with(rank, rest)

  spec best = leaf.entries[leaf.ranking.item(rank)]
  claim every entry: Entry<K, S, P> {
    is_later = leaf.holds_among(order, rest, entry)
    Int(leaf.holds_among(order, ranks, entry)) == Int(identical(entry, best)) + Int(is_later)
      and if is_later { order.prefers(best, entry) }
  }

  entries_have_ranks(order, leaf)
}

pub proof fn ranks_name_entries<K: Owned + Copy, S: Owned, P: Owned>(
  order: Order<K, S>,
  leaf: Leaf<K, S, P>,
  ranks: Ranks,
) {
  require leaf.is_sound(order)
  claim leaf.ranking.is_for(leaf.entries.size)
  claim every entry: Entry<K, S, P> {
    if leaf.holds_among(order, ranks, entry) { leaf.holds(order, entry) }
  }

  claim every entry: Entry<K, S, P> {
    if leaf.holds(order, entry) {
      any rank in 0..leaf.entries.size {
        identical(leaf.entries[leaf.ranking.item(rank)], entry)
          and leaf.holds_among(order, ranks, entry) == ranks.has(rank)
      }
    }
  }
}

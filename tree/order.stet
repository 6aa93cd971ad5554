// Entries, key ranges, and the only code that calls the user's two comparisons.
part strictness, proofs/order

pub data Entry<K: Owned + Copy, S: Owned, P: Owned> { key: K, score: S, payload: P }

// One end of a range of keys.
pub type Bound<K: Owned + Copy> = unbounded | inclusive(K) | exclusive(K)

// A point in the order that entries are ranked in, whether or not an entry is there.
pub data Place<K: Owned + Copy, S: Owned> { score: read S, key: read K }

// The keys that belong to a node, from `low` up to `high`, which is left out. Only proofs keep one.
pub data Span<K: Owned + Copy> { low: K? = none, high: K? = none }

pub data Order<K: Owned + Copy, S: Owned> { keys: fn(K, K) -> Bool, scores: fn(S, S) -> Bool }

pub fn Order.is_before(self, a: K, b: K) -> Bool { @keys(a, b) }

pub fn Order.beats(self, a: S, b: S) -> Bool { @scores(a, b) }

pub fn Order.is_same_key(self, a: K, b: K) -> Bool { not @is_before(a, b) and not @is_before(b, a) }

// The better score wins, and the first key settles a tie. No two entries of a tree have the same
// key, so this puts them all in one order, which owes nothing to the tree's shape.
pub fn Order.outranks<K: Owned + Copy, S: Owned, P: Owned>(
  self,
  a: Entry<K, S, P>,
  b: Entry<K, S, P>,
) -> Bool {
  claim comparisons() <= 3

  @beats(a.score, b.score) or (not @beats(b.score, a.score) and @is_before(a.key, b.key))
}

// Whether an entry at this place would outrank this one.
pub fn Order.is_past<K: Owned + Copy, S: Owned, P: Owned>(
  self,
  entry: Entry<K, S, P>,
  place: Place<K, S>,
) -> Bool {
  @beats(place.score, entry.score)
    or (not @beats(entry.score, place.score) and @is_before(place.key, entry.key))
}

pub fn Order.meets_low(self, key: K, low: Bound<K>) -> Bool {
  claim comparisons() <= Int(low is not :unbounded)

  match low {
    :unbounded => true
    :inclusive(limit) => not @is_before(key, limit)
    :exclusive(limit) => @is_before(limit, key)
  }
}

pub fn Order.meets_high(self, key: K, high: Bound<K>) -> Bool {
  claim comparisons() <= Int(high is not :unbounded)

  match high {
    :unbounded => true
    :inclusive(limit) => not @is_before(limit, key)
    :exclusive(limit) => @is_before(key, limit)
  }
}

// The definitions below are only for claims. They call none of the code above, so that a slip in
// it can't be on both sides of a claim.

// Both comparisons are strict weak orders: no two values each come first, and if a is ahead of c,
// then any b is behind a or ahead of c.
pub spec fn Order.is_lawful(self) -> Bool {
  opaque
  (every a: K {
    every b: K { not (@keys(a, b) and @keys(b, a)) }
  })
    and (every a: S {
      every b: S { not (@scores(a, b) and @scores(b, a)) }
    })
    and (every a: K {
      every b: K {
        every c: K {
          if @keys(a, c) { @keys(a, b) or @keys(b, c) }
        }
      }
    })
    and (every a: S {
      every b: S {
        every c: S {
          if @scores(a, c) { @scores(a, b) or @scores(b, c) }
        }
      }
    })
}

pub spec fn Order.matches(self, a: K, b: K) -> Bool { not (@keys(a, b) or @keys(b, a)) }

pub spec fn Order.prefers<K: Owned + Copy, S: Owned, P: Owned>(
  self,
  a: Entry<K, S, P>,
  b: Entry<K, S, P>,
) -> Bool {
  is_tie = not (@scores(a.score, b.score) or @scores(b.score, a.score))
  if is_tie { @keys(a.key, b.key) } else { @scores(a.score, b.score) }
}

pub spec fn Order.admits(self, key: K, low: Bound<K>, high: Bound<K>) -> Bool {
  (if low is :inclusive(first) { not @keys(key, first) })
    and (if low is :exclusive(start) { @keys(start, key) })
    and (if high is :inclusive(last) { not @keys(last, key) })
    and (if high is :exclusive(end) { @keys(key, end) })
}

// There's no threshold, or the entry beats it.
pub spec fn Order.clears(self, score: S, threshold: read S?) -> Bool {
  if threshold is some(limit) { @scores(score, limit) }
}

// There's no place, or the entry comes strictly after it.
pub spec fn Order.follows<K: Owned + Copy, S: Owned, P: Owned>(
  self,
  entry: Entry<K, S, P>,
  after: Place<K, S>?,
) -> Bool {
  place = after else return true
  is_tie = not (@scores(place.score, entry.score) or @scores(entry.score, place.score))
  if is_tie { @keys(place.key, entry.key) } else { @scores(place.score, entry.score) }
}

// The first outranks the second, unless there is no second.
pub spec fn Order.is_above<K: Owned + Copy, S: Owned, P: Owned>(
  self,
  upper: Entry<K, S, P>?,
  lower: Entry<K, S, P>?,
) -> Bool {
  if lower is some(worse) { upper is some(better) and @prefers(better, worse) }
}

// There's a `best`, and the entry doesn't outrank it.
pub spec fn Order.is_no_worse<K: Owned + Copy, S: Owned, P: Owned>(
  self,
  best: Entry<K, S, P>?,
  entry: Entry<K, S, P>,
) -> Bool {
  best is some(found) and not @prefers(entry, found)
}

// The top may sit above the entry: it outranks it, and has another key.
pub spec fn Order.tops<K: Owned + Copy, S: Owned, P: Owned>(
  self,
  top: Entry<K, S, P>?,
  entry: Entry<K, S, P>,
) -> Bool {
  top is some(better) and @prefers(better, entry) and not @matches(better.key, entry.key)
}

pub spec fn Order.spans(self, span: Span<K>, key: K) -> Bool {
  (if span.low is some(low) { not @keys(key, low) })
    and if span.high is some(high) { @keys(key, high) }
}

pub spec fn Span.is_whole(self) -> Bool { @low is none and @high is none }

pub spec fn Order.encloses(self, outer: Span<K>, inner: Span<K>) -> Bool {
  (if outer.low is some(limit) { inner.low is some(low) and not @keys(low, limit) })
    and if outer.high is some(limit) { inner.high is some(high) and not @keys(limit, high) }
}

// The first span ends where the second starts, or before.
pub spec fn Order.precedes(self, first: Span<K>, second: Span<K>) -> Bool {
  first.high is some(end) and second.low is some(start) and not @keys(start, end)
}

// The span starts before it ends.
pub spec fn Order.is_proper(self, span: Span<K>) -> Bool {
  if span.low is some(low) and span.high is some(high) { @keys(low, high) }
}

pub spec fn times_listed<K: Owned + Copy, S: Owned, P: Owned>(
  list: [read Entry<K, S, P>],
  entry: Entry<K, S, P>,
) -> Int {
  list.count(listed => identical(listed, entry))
}

// A cost that's paid for each end of a range that has a bound.
pub spec fn per_bound<K: Owned + Copy>(low: Bound<K>, high: Bound<K>, cost: Int) -> Int {
  (if low is :unbounded { 0 } else { cost }) + if high is :unbounded { 0 } else { cost }
}

// How many times a call has used either comparison. Only `is_before` and `beats` use them directly.
pub spec fn comparisons() -> Int { Order.is_before.calls.size + Order.beats.calls.size }

// The queries, which only read the tree.
part of node

pub fn Node.find(self, order: Order<K, S>, key: K) -> read Entry<K, S, P>? {
  from self
  claim if result is some(found) { @holds(found) and order.matches(found.key, key) }
  claim if order.is_lawful() and @is_ordered(order) {
    every entry: Entry<K, S, P> {
      if @holds(entry) and order.matches(entry.key, key) { identical(result, some(entry)) }
    }
  }

  claim if @is_balanced() { comparisons() <= 3 * @rank + 2 }

  proof entries_are_split(self, order)
  top = try @top
  if order.is_same_key(top.key, key) { return top }
  children = try @children
  children.on(side_of(order, key, @key)).find(order, key)
}

// Where the range covers part of both children, each of them can only cross one of its bounds, so
// the other is dropped. A subtree with no bounds left answers with its top. So the search only goes
// down the two paths that lead to the range's ends.
pub fn Node.best(self, order: Order<K, S>, low: Bound<K>, high: Bound<K>) -> read Entry<K, S, P>? {
  from self
  spec is_sound = order.is_lawful() and @is_ordered(order)

  claim if is_sound and result is some(best) { @holds(best) and order.admits(best.key, low, high) }
  claim if is_sound {
    every entry: Entry<K, S, P> {
      if @holds(entry) and order.admits(entry.key, low, high) {
        result is some(best) and (identical(best, entry) or order.prefers(best, entry))
      }
    }
  }

  claim if @is_balanced() { comparisons() <= bound_count(low, high) * 5 * (@rank + 1) }

  proof entries_are_split(self, order)
  top = try @top
  if order.is_within(top.key, low, high) { return top }
  children = try @children
  if not order.starts_before(low, @key) { return children.right.best(order, low, high) }
  if not order.meets_high(@key, high) { return children.left.best(order, low, high) }

  on_left = children.left.best(order, low, :unbounded)
  on_right = children.right.best(order, :unbounded, high)
  a = on_left else return on_right
  b = on_right else return on_left
  if order.outranks(a, b) { a } else { b }
}

// Adds to `found` the entries in the range that beat the threshold. Bounds are dropped as they are
// in `best`, so away from the two paths, each node is either reported or ends its branch of the
// walk.
pub fn Node.collect(
  self,
  order: Order<K, S>,
  low: Bound<K>,
  high: Bound<K>,
  threshold: S,
  edit found: List<read Entry<K, S, P>>,
) {
  from self
  claim if order.is_lawful() and @is_ordered(order) {
    every entry: Entry<K, S, P> {
      is_wanted = @holds(entry)
        and order.admits(entry.key, low, high)
        and order.scores(entry.score, threshold)
      times_listed(found, entry) == times_listed(old found, entry) + Int(is_wanted)
    }
  }

  claim if @is_balanced() {
    comparisons()
      <= bound_count(low, high) * 4 * (@rank + 1) + 2 * (found.size - old found.size) + 1
  }

  claim found.size >= old found.size

  proof entries_are_split(self, order)
  top = @top else return
  if not order.beats(top.score, threshold) { return }
  if order.is_within(top.key, low, high) { found.push(top) }
  children = @children else return
  if not order.starts_before(low, @key) {
    children.right.collect(order, low, high, threshold, edit found)
  } else if not order.meets_high(@key, high) {
    children.left.collect(order, low, high, threshold, edit found)
  } else {
    children.left.collect(order, low, :unbounded, threshold, edit found)
    children.right.collect(order, :unbounded, high, threshold, edit found)
  }
}

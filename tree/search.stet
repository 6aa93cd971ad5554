// The queries, which only read the tree.
part of node

pub fn Node.find(self, order: Order<K, S>, key: K) -> read Entry<K, S, P>? {
  from self

  top = try @top
  if order.is_same_key(top.key, key) { return top }
  children = try @children
  children[side_of(order, key, @key)].find(order, key)
}

// Where the range covers part of both children, each of them can only cross one of its bounds, so
// the other is dropped. A subtree with no bounds left answers with its top. So the search only goes
// down the two paths that lead to the range's ends.
pub fn Node.best(self, order: Order<K, S>, low: Bound<K>, high: Bound<K>) -> read Entry<K, S, P>? {
  from self

  top = try @top
  if order.is_within(top.key, low, high) { return top }
  children = try @children
  if not order.starts_before(low, @key) { return children[right].best(order, low, high) }
  if not order.meets_high(@key, high) { return children[left].best(order, low, high) }

  on_left = children[left].best(order, low, :unbounded)
  on_right = children[right].best(order, :unbounded, high)
  a = on_left else return on_right
  b = on_right else return on_left
  if order.outranks(a, b) { a } else { b }
}

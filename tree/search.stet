// The queries, which only read the tree.
part of node

pub fn Node.find(self, order: Order<K, S>, key: K) -> read Entry<K, S, P>? {
  from self

  top = try @top
  if order.is_same_key(top.key, key) { return top }
  children = try @children
  children[side_of(order, key, @key)].find(order, key)
}

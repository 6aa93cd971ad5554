// Moves entries up and down the tree, whose shape stays as it is. Each call follows one path.
part of node

// Adds an entry whose leaf is already in this subtree.
pub fn Node.push(edit self, order: Order<K, S>, take entry: Entry<K, S, P>) {
  claim identical(@shape(), (old self).shape()) and @holds(old entry)
  claim every other: Entry<K, S, P> {
    @holds(other) == ((old self).holds(other) or identical(other, old entry))
  }

  claim if order.is_lawful()
      and (old self).is_ordered(order)
      and (old self).has_leaf(order, (old entry).key)
      and not (old self).uses_key(order, (old entry).key) {
    @is_ordered(order)
  }

  claim if (old self).is_balanced() { comparisons() <= 4 * (@rank + 1) }

  proof entries_are_split(self, order)
  var loser = entry
  if edit @top is some(top) {
    if order.outranks(loser, top) { swap(edit loser, edit top) }
  } else {
    @top = loser
    return
  }

  edit children = @children else panic("the comparison for keys isn't a consistent order")
  children.on(side_of(order, loser.key, @key)).push(order, loser)
}

// Removes the best entry of this subtree.
fn Node.pop(edit self, order: Order<K, S>) -> Entry<K, S, P>? {
  claim identical(@shape(), (old self).shape()) and identical(result, old @top)
  claim if order.is_lawful() and (old self).is_ordered(order) {
    @is_ordered(order) and is_removal(old self, self, result)
  }

  claim if (old self).is_balanced() { comparisons() <= @rank }

  proof entries_are_split(self, order)
  best = try @top.take()
  if edit @children is some(children) {
    @top = children.on(children.leading_side(order)).pop(order)
  }

  best
}

// Removes the entry that has this key, and leaves its leaf behind.
pub fn Node.extract(edit self, order: Order<K, S>, key: K) -> Entry<K, S, P>? {
  spec is_sound = order.is_lawful() and (old self).is_ordered(order)

  claim identical(@shape(), (old self).shape())
  claim if result is some(found) { (old self).holds(found) and order.matches(found.key, key) }
  claim if is_sound { @is_ordered(order) and is_removal(old self, self, result) }
  claim if is_sound { not @uses_key(order, key) }
  claim if (old self).is_balanced() { comparisons() <= 3 * @rank + 2 }

  proof entries_are_split(self, order)
  if order.is_same_key((try @top).key, key) { return @pop(order) }
  edit children = try @children
  children.on(side_of(order, key, @key)).extract(order, key)
}

// Says which of two children's tops should move up.
fn Children.leading_side(self, order: Order<K, S>) -> Side {
  a = @left.top else return :right
  b = @right.top else return :left

  // The left one has the first key, so it wins a tie.
  if order.beats(b.score, a.score) { :right } else { :left }
}

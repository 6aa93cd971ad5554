// Moves entries up and down the tree, whose shape stays as it is. Each call follows one path.
part of node

// Adds an entry whose leaf is already in this subtree.
pub fn Node.push(edit self, order: Order<K, S>, take entry: Entry<K, S, P>) {
  var loser = entry
  if edit @top is some(top) {
    if order.outranks(loser, top) { swap(edit loser, edit top) }
  } else {
    @top = loser
    return
  }

  edit children = @children else panic("the comparison for keys isn't a consistent order")
  children[side_of(order, loser.key, @key)].push(order, loser)
}

// Removes the best entry of this subtree.
fn Node.pop(edit self, order: Order<K, S>) -> Entry<K, S, P>? {
  best = try @top.take()
  if edit @children is some(children) {
    @top = children[leading_side(order, children[left].top, children[right].top)].pop(order)
  }

  best
}

// Says which of two children's tops should move up.
fn leading_side<K: Owned + Copy, S: Owned, P: Owned>(
  order: Order<K, S>,
  on_left: Entry<K, S, P>?,
  on_right: Entry<K, S, P>?,
) -> Side {
  a = on_left else return right
  b = on_right else return left

  // The left one has the first key, so it wins a tie.
  if order.beats(b.score, a.score) { right } else { left }
}

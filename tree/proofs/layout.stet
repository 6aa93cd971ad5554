// Where a branch's entries and leaves have to be, given that it's a search tree.
part of branch

// The count in one child and its top.
spec fn Branch.count_at(self, order: Order<K, S>, index: Int, probe: Probe<K, S, P>) -> Int {
  require @has_matching_lists(), 0 <= index < @tops.size

  probe.hits(order, @tops[index]) + @children.at(index).count(order, probe)
}

spec fn total<K: Owned + Copy, S: Owned, P: Owned>(
  order: Order<K, S>,
  tops: [Entry<K, S, P>?],
  nodes: [Node<K, S, P>],
  probe: Probe<K, S, P>,
) -> Int {
  tops.sum(top => probe.hits(order, top)) + nodes.sum(node => node.count(order, probe))
}

proof fn count_is_total<K: Owned + Copy, S: Owned, P: Owned>(
  order: Order<K, S>,
  branch: Branch<K, S, P>,
  probe: Probe<K, S, P>,
) {
  claim branch.count(order, probe) == total(order, branch.tops, branch.children.nodes(), probe)
}

proof fn child_is_node<K: Owned + Copy, S: Owned, P: Owned>(
  children: Children<K, S, P>,
  index: Int,
) {
  about children.at(index)
  claim if 0 <= index < children.nodes().size {
    match children {
      :leaves(leaves) => identical(children.at(index), :leaf(leaves[index]))
      :branches(branches) => identical(children.at(index), :branch(branches[index]))
    }
  }
}

proof fn child_is_counted<K: Owned + Copy, S: Owned, P: Owned>(
  order: Order<K, S>,
  branch: Branch<K, S, P>,
  index: Int,
) {
  claim every probe: Probe<K, S, P> {
    (if 0 <= index < branch.tops.size {
      branch.count(order, probe) >= probe.hits(order, branch.tops[index])
    })
      and if 0 <= index < branch.children.nodes().size {
        branch.count(order, probe) >= branch.children.at(index).count(order, probe)
      }
  }
}

proof fn child_is_laid_out<K: Owned + Copy, S: Owned, P: Owned>(
  order: Order<K, S>,
  branch: Branch<K, S, P>,
  index: Int,
) {
  require branch.is_laid_out(order), 0 <= index < branch.tops.size

  spec child = branch.children.at(index)

  claim child.level() == branch.level - 1, identical(child.span(), branch.span_of(index))
  claim child.is_sound_under(order, branch.tops[index]), order.is_proper(branch.span_of(index))
  claim if branch.tops[index] is some(top) { branch.routes(order, top.key, index) }
  claim (branch.children is :leaves(_)) == (branch.level == 1),
    (child is :leaf(_)) == (branch.level == 1)
  claim child.width() <= capacity
}

proof fn child_is_sound<K: Owned + Copy, S: Owned, P: Owned>(
  order: Order<K, S>,
  branch: Branch<K, S, P>,
  index: Int,
) {
  require branch.is_laid_out(order), 0 <= index < branch.tops.size

  spec child = branch.children.at(index)

  claim child.is_sound(order), child.is_under(order, branch.tops[index])
  claim child.level() == branch.level - 1, identical(child.span(), branch.span_of(index))
}

proof fn spans_are_in_order<K: Owned + Copy, S: Owned, P: Owned>(
  order: Order<K, S>,
  branch: Branch<K, S, P>,
  i: Int,
  j: Int,
) {
  require branch.is_laid_out(order), 0 <= i < j < branch.tops.size
  decreases j
  claim order.precedes(branch.span_of(i), branch.span_of(j))

  if i + 1 < j {
    spans_are_in_order(order, branch, i, j - 1)
    child_is_laid_out(order, branch, j - 1)
  }
}

proof fn span_is_enclosed<K: Owned + Copy, S: Owned, P: Owned>(
  order: Order<K, S>,
  branch: Branch<K, S, P>,
  index: Int,
) {
  require branch.is_laid_out(order), 0 <= index < branch.tops.size
  claim order.encloses(branch.span, branch.span_of(index))

  last = branch.splits.size
  child_is_laid_out(order, branch, 0)
  child_is_laid_out(order, branch, last)
  if index > 0 { spans_are_in_order(order, branch, 0, index) }
  if index < last { spans_are_in_order(order, branch, index, last) }
}

// The index of a child that adds to the count, itself or by its top.
spec fn Branch.source_of(self, order: Order<K, S>, probe: Probe<K, S, P>) -> Int {
  opaque
  @tops.find_where(top => probe.hits(order, top) > 0)
    else (@children.nodes().find_where(node => node.count(order, probe) > 0) else 0)
}

proof fn count_has_source<K: Owned + Copy, S: Owned, P: Owned>(
  order: Order<K, S>,
  branch: Branch<K, S, P>,
  probe: Probe<K, S, P>,
) {
  require branch.has_matching_lists()

  spec index = branch.source_of(order, probe)

  claim 0 <= index < branch.tops.size
    and if branch.count(order, probe) > 0 { branch.count_at(order, index, probe) > 0 }

  count_is_total(order, branch, probe)
}

proof fn nothing_strays<K: Owned + Copy, S: Owned, P: Owned>(
  order: Order<K, S>,
  node: Node<K, S, P>,
  probe: Probe<K, S, P>,
) {
  require node.is_sound(order)
  decreases max(node.level(), 0)
  claim if probe.misses(order, node.span()) { node.count(order, probe) == 0 }

  if node is :branch(branch) {
    count_has_source(order, branch, probe)
    index = branch.source_of(order, probe)
    child_is_sound(order, branch, index)
    span_is_enclosed(order, branch, index)
    nothing_strays(order, branch.children.at(index), probe)
  }
}

proof fn sum_of_one<T: Exact>(items: [T], index: Int, f: fn(T) -> Int) {
  require 0 <= index < items.size, every i in 0..items.size { i == index or f(items[i]) == 0 }
  claim items.sum(f) == f(items[index])
}

proof fn sibling_adds_nothing<K: Owned + Copy, S: Owned, P: Owned>(
  order: Order<K, S>,
  branch: Branch<K, S, P>,
  index: Int,
  sibling: Int,
  probe: Probe<K, S, P>,
) {
  require branch.is_laid_out(order), 0 <= index < branch.tops.size, 0 <= sibling < branch.tops.size
  require sibling != index, probe.is_inside(order, branch.span_of(index))
  claim probe.hits(order, branch.tops[sibling]) == 0,
    branch.children.at(sibling).count(order, probe) == 0

  spans_are_in_order(order, branch, min(index, sibling), max(index, sibling))
  nothing_strays(order, branch.children.at(sibling), probe)
}

proof fn count_is_local<K: Owned + Copy, S: Owned, P: Owned>(
  order: Order<K, S>,
  branch: Branch<K, S, P>,
  index: Int,
  probe: Probe<K, S, P>,
) {
  require branch.is_laid_out(order),
    0 <= index < branch.tops.size,
    probe.is_inside(order, branch.span_of(index))
  claim branch.count(order, probe) == branch.count_at(order, index, probe)

  prove every i in 0..branch.tops.size { i == index or probe.hits(order, branch.tops[i]) == 0 } by {
    sibling_adds_nothing(order, branch, index, i, probe)
  }

  prove every i in 0..branch.tops.size {
    i == index or branch.children.at(i).count(order, probe) == 0
  }

  count_is_total(order, branch, probe)
  sum_of_one(branch.tops, index, top => probe.hits(order, top))
}

// An entry with this key can only be in the child that the key belongs to, or be its top.
proof fn key_is_local<K: Owned + Copy, S: Owned, P: Owned>(
  order: Order<K, S>,
  branch: Branch<K, S, P>,
  index: Int,
  key: K,
) {
  require branch.is_laid_out(order), branch.routes(order, key, index)
  claim every entry: Entry<K, S, P> {
    if order.matches(entry.key, key) {
      branch.count(order, :entry(entry)) == branch.count_at(order, index, :entry(entry))
    }
  } by {
    count_is_local(order, branch, index, :entry(entry))
  }
}

proof fn entry_has_source<K: Owned + Copy, S: Owned, P: Owned>(
  order: Order<K, S>,
  branch: Branch<K, S, P>,
  entry: Entry<K, S, P>,
) {
  require branch.is_laid_out(order), branch.node().holds(order, entry)

  spec index = branch.source_of(order, :entry(entry))

  claim branch.routes(order, entry.key, index)
    and (identical(branch.tops[index], some(entry))
      or (branch.children.at(index).holds(order, entry) and order.tops(branch.tops[index], entry)))

  count_has_source(order, branch, :entry(entry))
  nothing_strays(order, branch.children.at(index), :entry(entry))
}

proof fn keys_are_unique<K: Owned + Copy, S: Owned, P: Owned>(
  order: Order<K, S>,
  node: Node<K, S, P>,
  a: Entry<K, S, P>,
  b: Entry<K, S, P>,
) {
  require node.is_sound(order),
    node.holds(order, a),
    node.holds(order, b),
    order.matches(a.key, b.key)
  decreases max(node.level(), 0)
  claim identical(a, b) and node.count(order, :entry(a)) == 1

  if node is :leaf(leaf) { leaf_nodes.keys_are_unique(order, leaf, a, b) }
  if node is :branch(branch) {
    entry_has_source(order, branch, a)
    index = branch.source_of(order, :entry(a))
    count_is_local(order, branch, index, :entry(a))
    count_is_local(order, branch, index, :entry(b))
    child_is_sound(order, branch, index)
    child = branch.children.at(index)
    if child.holds(order, a) and child.holds(order, b) { keys_are_unique(order, child, a, b) }
  }
}

proof fn copy_counts_alike<K: Owned + Copy, S: Owned, P: Owned>(
  order: Order<K, S>,
  branch: Branch<K, S, P>,
  a: Entry<K, S, P>,
  b: Entry<K, S, P>,
) {
  require identical(a, b)
  claim branch.count(order, :entry(a)) == branch.count(order, :entry(b))
}

// If an entry has a `()` in it, the prover needs this to get from a lent entry to its value.
pub proof fn copies_are_held<K: Owned + Copy, S: Owned, P: Owned>(
  order: Order<K, S>,
  root: Root<K, S, P>,
) {
  claim every a: Entry<K, S, P> {
    every b: Entry<K, S, P> {
      if identical(a, b) { root.holds(order, a) == root.holds(order, b) }
    }
  } by {
    copy_counts_alike(order, root.branch, a, b)
  }
}

// The entry is there once, and no other has its key.
proof fn entry_is_alone<K: Owned + Copy, S: Owned, P: Owned>(
  order: Order<K, S>,
  node: Node<K, S, P>,
  entry: Entry<K, S, P>,
) {
  require node.is_sound(order), node.holds(order, entry)
  claim node.count(order, :entry(entry)) == 1 by { keys_are_unique(order, node, entry, entry) }
  claim every other: Entry<K, S, P> {
    if node.holds(order, other) and order.matches(entry.key, other.key) { identical(entry, other) }
  }
}

pub proof fn new_root_is_empty<K: Owned + Copy, S: Owned, P: Owned>(
  order: Order<K, S>,
  root: Root<K, S, P>,
) {
  claim if identical(root, Root<K, S, P> {}) {
    root.size(order) == 0 and every entry: Entry<K, S, P> { not root.holds(order, entry) }
  }
}

pub proof fn answer_is_unique<K: Owned + Copy, S: Owned, P: Owned>(
  order: Order<K, S>,
  root: Root<K, S, P>,
  key: K,
  found: Entry<K, S, P>?,
) {
  require root.is_sound(order), root.answers(order, key, found)
  claim every entry: Entry<K, S, P> {
    if root.holds(order, entry) and order.matches(entry.key, key) { identical(found, some(entry)) }
  }

  if found is some(held) { entry_is_alone(order, root.branch.node(), held) }
}

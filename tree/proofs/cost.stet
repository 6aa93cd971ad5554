// Why a sound tree is shallow, and what it costs to search one path.
part of branch

// The most comparisons that the binary searches make on a path from this node down.
spec fn Node.path_cost(self) -> Int {
  opaque

  claim result >= 0

  :branch(branch) = self else return halvings(@width())
  if branch.level > 1 { return 5 * branch.level + 6 }
  halvings(branch.splits.size) + halvings(branch.widest_child())
}

spec fn Branch.widest_child(self) -> Int {
  opaque

  claim every i in 0..@children.nodes().size { @children.at(i).width() <= result }
  claim result == 0 or any i in 0..@children.nodes().size { @children.at(i).width() == result }

  @children.nodes().map(node => node.width()).max() else 0
}

// The same, with this many more comparisons in each branch.
spec fn Node.descent_cost(self, each_level: Int) -> Int { @path_cost() + each_level * @level() }

pub spec fn Root.descent_cost(self, each_level: Int) -> Int {
  @branch.node().descent_cost(each_level)
}

pub spec fn Root.levels(self) -> Int { @branch.level }

proof fn path_cost_is_bounded<K: Owned + Copy, S: Owned, P: Owned>(
  order: Order<K, S>,
  branch: Branch<K, S, P>,
) {
  require branch.is_laid_out(order)
  claim halvings(branch.splits.size) <= branch.node().path_cost() <= 5 * branch.level + 6

  prove every i in 0..branch.tops.size { branch.children.at(i).width() <= capacity }
}

proof fn path_cost_falls<K: Owned + Copy, S: Owned, P: Owned>(
  order: Order<K, S>,
  branch: Branch<K, S, P>,
  index: Int,
) {
  require branch.is_laid_out(order), 0 <= index < branch.tops.size
  claim halvings(branch.splits.size) + branch.children.at(index).path_cost()
    <= branch.node().path_cost()
  claim branch.children.at(index).level() == branch.level - 1

  if branch.children.at(index) is :branch(child) { path_cost_is_bounded(order, child) }
}

proof fn counts_add<K: Owned + Copy, S: Owned, P: Owned>(
  order: Order<K, S>,
  node: Node<K, S, P>,
  a: Probe<K, S, P>,
  b: Probe<K, S, P>,
  both: Probe<K, S, P>,
) {
  require node.is_sound(order), a.is_for_entries(), b.is_for_entries()
  require every entry: Entry<K, S, P> {
    Int(a.finds(order, entry)) + Int(b.finds(order, entry)) <= Int(both.finds(order, entry))
  }

  decreases max(node.level(), 0)
  claim node.count(order, a) + node.count(order, b) <= node.count(order, both)

  if node is :branch(branch) {
    prove every i in 0..branch.tops.size {
      child = branch.children.at(i)
      child.count(order, a) + child.count(order, b) <= child.count(order, both)
    } by {
      counts_add(order, branch.children.at(i), a, b, both)
    }

    count_is_total(order, branch, a)
    sums_add(
      branch.children.nodes(),
      child => child.count(order, a),
      child => child.count(order, b),
      child => child.count(order, both),
    )
  }
}

proof fn sums_add<T: Exact>(items: [T], f: fn(T) -> Int, g: fn(T) -> Int, both: fn(T) -> Int) {
  require every item in items { f(item) + g(item) <= both(item) }
  claim items.sum(f) + items.sum(g) <= items.sum(both)
}

// The whole tree has at least one entry for each leaf of the node.
proof fn leaves_have_entries<K: Owned + Copy, S: Owned, P: Owned>(
  order: Order<K, S>,
  tree: Node<K, S, P>,
  node: Node<K, S, P>,
) {
  require tree.is_sound(order), node.is_sound(order), tree.uses_leaves_of(order, node)
  decreases (max(node.level(), 0), capacity + 1)
  claim tree.count(order, :entries_in(node.span())) >= node.count(order, :leaves)

  leaf_counts_itself(order, node)
  if node is :branch(branch) {
    first_children_have_entries(order, tree, branch, branch.splits.size)
    count_is_total(order, branch, :leaves)
  } else {
    prove node.has_leaf(order, node.span())
  }
}

spec fn Node.uses_leaves_of(self, order: Order<K, S>, node: Node<K, S, P>) -> Bool {
  every span: Span<K> {
    if node.has_leaf(order, span) { @count(order, :entries_in(span)) >= 1 }
  }
}

proof fn first_children_have_entries<K: Owned + Copy, S: Owned, P: Owned>(
  order: Order<K, S>,
  tree: Node<K, S, P>,
  branch: Branch<K, S, P>,
  last: Int,
) {
  require tree.is_sound(order),
    branch.is_sound(order),
    tree.uses_leaves_of(order, branch.node()),
    0 <= last < branch.tops.size
  decreases (max(branch.level, 0), last)

  spec span = Span { low: branch.span.low, high: branch.span_of(last).high }
  claim tree.count(order, :entries_in(span))
    >= branch.children.nodes()[..last + 1].sum(child => child.count(order, :leaves))

  prove tree.count(order, :entries_in(branch.span_of(last)))
      >= branch.children.at(last).count(order, :leaves) by {
    child_is_sound(order, branch, last)
    child_is_counted(order, branch, last)
    leaves_have_entries(order, tree, branch.children.at(last))
  }

  if last > 0 {
    first_children_have_entries(order, tree, branch, last - 1)
    child_is_laid_out(order, branch, last)
    span_is_enclosed(order, branch, last)
    earlier = Span { low: branch.span.low, high: branch.span_of(last - 1).high }
    counts_add(
      order,
      tree,
      :entries_in(earlier),
      :entries_in(branch.span_of(last)),
      :entries_in(span),
    )
  }
}

// How many splits there are in the whole tree.
pub spec fn Root.signposts(self) -> Int { @branch.signposts() }

spec fn Branch.signposts(self) -> Int {
  @splits.size
    + if @children is :branches(branches) { branches.sum(child => child.signposts()) } else { 0 }
}

spec fn Node.signposts(self) -> Int {
  if self is :branch(branch) { branch.signposts() } else { 0 }
}

// The fewest leaves that there can be under a child at this level.
spec fn fewest_leaves(level: Int) -> Int {
  claim result >= 1

  if level <= 0 { 1 } else { fewest_children * fewest_leaves(level - 1) }
}

proof fn sum_is_large<T: Exact>(items: [T], f: fn(T) -> Int, least: Int) {
  require every item in items { f(item) >= least }
  claim items.sum(f) >= items.size * least

  if items.size > 0 { sum_is_large(items[1..], f, least) }
}

proof fn leaves_are_many<K: Owned + Copy, S: Owned, P: Owned>(
  order: Order<K, S>,
  branch: Branch<K, S, P>,
) {
  require branch.is_sound(order)
  decreases max(branch.level, 0)

  spec leaves = branch.count(order, :leaves)
  spec each = fewest_leaves(branch.level - 1)
  claim leaves == branch.signposts() + 1
  claim if branch.tops.size >= 2 { leaves >= 2 * each }
  claim if branch.tops.size >= fewest_children { leaves >= fewest_children * each }

  prove every i in 0..branch.tops.size {
    branch.children.at(i).signposts() + 1 == branch.children.at(i).count(order, :leaves) >= each
  } by {
    if branch.children.at(i) is :branch(child) { leaves_are_many(order, child) }
  }

  nodes = branch.children.nodes()
  prove leaves == nodes.sum(node => node.count(order, :leaves))

  prove branch.signposts() == branch.splits.size + nodes.sum(node => node.signposts())

  prove leaves == nodes.size + nodes.sum(node => node.signposts())
  sum_is_large(nodes, node => node.count(order, :leaves), each)
}

pub proof fn entries_outnumber_signposts<K: Owned + Copy, S: Owned, P: Owned>(
  order: Order<K, S>,
  root: Root<K, S, P>,
) {
  require root.is_sound(order)
  claim root.signposts() <= root.size(order)

  if root.ceiling is not none {
    leaves_are_many(order, root.branch)
    leaves_have_entries(order, root.branch.node(), root.branch.node())
  }
}

proof fn levels_take_digits(level: Int, size: Size) {
  require 0 <= level, size >= 2 * fewest_leaves(level)
  decreases level
  claim u64(size).bit_width() >= 3 * level + 2

  if level > 0 { levels_take_digits(level - 1, size / 8) }
}

proof fn lone_branch_is_narrow<K: Owned + Copy, S: Owned, P: Owned>(
  order: Order<K, S>,
  root: Root<K, S, P>,
) {
  require root.is_sound(order), root.ceiling is not none, root.height == 1
  claim root.branch.tops.size + root.branch.widest_child() <= root.size(order)

  (branch, all) = (root.branch, Probe<K, S, P>.entries_in(Span {}))
  prove every i in 0..branch.tops.size { all.hits(order, branch.tops[i]) == 1 } by {
    load_is_counted(order, branch, i)
    vacant_leaf_is_empty(order, branch, i)
  }

  prove branch.tops.sum(top => all.hits(order, top)) == branch.tops.size
  below = branch.children.nodes().sum(node => node.count(order, all))
  prove every i in 0..branch.tops.size { branch.children.at(i).width() <= below } by {
    child_is_laid_out(order, branch, i)
    prove branch.children.at(i).count(order, all) == branch.children.at(i).width()
  }

  count_is_total(order, branch, all)
}

pub proof fn tree_is_shallow<K: Owned + Copy, S: Owned, P: Owned>(
  order: Order<K, S>,
  root: Root<K, S, P>,
  size: Size,
) {
  spec is_valid = root.is_sound(order) and root.size(order) == size
  spec searches = root.descent_cost(0)
  claim if is_valid {
    1 <= root.levels() <= most_levels and 0 <= searches <= 5 * root.levels() + 6
  }

  claim if is_valid and root.levels() > 1 { 3 * root.levels() - 1 <= u64(size).bit_width() }
  claim if is_valid and root.levels() == 1 { searches <= 3 * max(u64(size).bit_width() - 1, 0) }

  if is_valid and root.ceiling is not none {
    path_cost_is_bounded(order, root.branch)
    if root.height == 1 {
      lone_branch_is_narrow(order, root)
    } else {
      leaves_are_many(order, root.branch)
      leaves_have_entries(order, root.branch.node(), root.branch.node())
      levels_take_digits(root.height - 1, size)
    }
  }
}

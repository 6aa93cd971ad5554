// Splits and merges nodes, and keeps each entry on the path to its leaf.
//
// Every leaf is at the same depth, and every branch but the root has 8 to 31 children.
part of branch

const fewest_children = 8
const most_children = capacity - 1

// A taller tree couldn't keep room in its leaves for their tops. It would have 2^50 entries.
const most_levels = capacity / 2

// A leaf with so few entries is merged, if a neighbor has room to spare.
const few_entries = 6

// A leaf has to keep room for its entries that are tops, since those can come down at any time.
// There's at most one on each level.
fn most_entries(height: Int) -> Int { capacity - height }

// The number of entries in a leaf, or of children in a branch.
fn Children.size_of(self, index: Int) -> Int {
  match self {
    :leaves(leaves) => leaves[index].entries.size
    :branches(branches) => branches[index].tops.size
  }
}

// Mends each node below a child on the path to a key's leaf, from the bottom up.
fn Children.mend_path(edit self, order: Order<K, S>, height: Int, index: Int, key: K) {
  :branches(branches) = edit self else return
  edit child = branches[index]
  below = child.child_for(order, key)
  child.children.mend_path(order, height, below, key)
  child.mend(order, height, below)
}

// Splits or merges a child, if an update has left it too large or too small.
inline fn Branch.mend(edit self, order: Order<K, S>, height: Int, index: Int) {
  size = @children.size_of(index)
  has_leaves = @children is :leaves(_)
  most = if has_leaves { most_entries(height) } else { most_children }
  if size > most {
    @split(order, index)
  } else if size <= if has_leaves { few_entries } else { fewest_children - 1 } {
    @merge_with_neighbor(order, index, most)
  }
}

fn Branch.merge_with_neighbor(edit self, order: Order<K, S>, index: Int, most: Int) {
  if @tops.size == 1 { return }
  prefers_next = index == 0
    or (index + 1 < @tops.size and @children.size_of(index + 1) < @children.size_of(index - 1))
  neighbor = if prefers_next { index + 1 } else { index - 1 }
  total = @children.size_of(index) + @children.size_of(neighbor)

  // A leaf only has to go once it's empty. Until then, a merge shouldn't lead straight to a split.
  is_optional = @children is :leaves(_) and @tops[index] is not none
  if is_optional and total >= most - few_entries { return }

  if total > most { @split(order, neighbor) }
  @merge(order, if prefers_next or total > most { index } else { neighbor })
}

// Cuts a child in two. Its top stays with one part, and the other's best entry moves up.
fn Branch.split(edit self, order: Order<K, S>, index: Int) {
  at = @children.size_of(index) / 2
  split = @children.split(index, at)
  goes_left = @tops[index] is some(top) and order.is_before(top.key, split)
  vacant = index + Int(goes_left)
  insert_snugly(edit @splits, index, split)
  promoted = @children.pop(order, vacant)
  insert_snugly(edit @tops, vacant, promoted)
  @rank_new(order, vacant)
  @measure_lead(order, index)
  @measure_lead(order, index + 1)
}

// Moves a child's items from `at` on to a new child, and returns the key that divides the two.
fn Children.split(edit self, index: Int, at: Int) -> K {
  match edit self {
    :leaves(leaves) => {
      next = leaves[index].split_off(at)
      split = copy next.entries[0].key
      insert_snugly(edit leaves, index + 1, next)
      split
    }
    :branches(branches) => {
      next = branches[index].split_off(at)
      split = branches[index].splits.remove(at - 1)
      insert_snugly(edit branches, index + 1, next)
      split
    }
  }
}

// Moves the children from this index on to a new branch. The split before them is left behind.
fn Branch.split_off(edit self, at: Int) -> Branch<K, S, P> {
  ranking = @ranking.slice(at, @tops.size)
  leads = @leads_within(at, @tops.size)
  @leads = @leads_within(0, at)
  @ranking = @ranking.slice(0, at)
  children: Children<K, S, P> = match edit @children {
    :leaves(leaves) => :leaves(split_snugly(edit leaves, at))
    :branches(branches) => :branches(split_snugly(edit branches, at))
  }

  Branch {
    splits: split_snugly(edit @splits, at),
    tops: split_snugly(edit @tops, at),
    ranking,
    leads,
    children,
  }
}

// Joins a child and the next one. The better of their tops stays, and the other moves down.
fn Branch.merge(edit self, order: Order<K, S>, index: Int) {
  loser = index + Int(@ranking.rank_of(index) < @ranking.rank_of(index + 1))
  _ = @unrank(loser)
  if @tops.remove(loser) is some(top) { @children.demote(order, loser, top) }
  split = @splits.remove(index)
  match edit @children {
    :leaves(leaves) => {
      next = leaves.remove(index + 1)
      leaves[index].append(order, next)
    }
    :branches(branches) => {
      next = branches.remove(index + 1)
      branches[index].append(order, split, next)
    }
  }

  @measure_lead(order, index)
}

// Takes over the children of the next branch in order of key.
fn Branch.append(edit self, order: Order<K, S>, take split: K, take next: Branch<K, S, P>) {
  ranking = @ranking.joined(@tops.size, next.ranking, next.tops.size, (later, earlier) => {
    overtakes(order, next.tops[later], @tops[earlier])
  })

  var leads = Leads()
  @carry_leads(ranking, 0, edit leads)
  next.carry_leads(ranking, @tops.size, edit leads)
  (@ranking, @leads) = (ranking, leads)

  Branch { splits, tops, children, .. } = take next
  insert_snugly(edit @splits, @splits.size, split)
  append_snugly(edit @splits, splits)
  append_snugly(edit @tops, tops)
  match take children {
    :leaves(more) if edit @children is :leaves(leaves) => append_snugly(edit leaves, more)
    :branches(more) if edit @children is :branches(branches) => append_snugly(edit branches, more)
    else => panic("siblings have to be of the same height")
  }
}

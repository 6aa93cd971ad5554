// What the claims mean by a sound tree. None of this is compiled.
part of branch

pub spec fn Root.holds(self, entry: Entry<K, S, P>) -> Bool { @branch.holds(entry) }

spec fn Branch.holds(self, entry: Entry<K, S, P>) -> Bool {
  @tops.any(top => identical(top, some(entry))) or match @children {
    :leaves(leaves) => leaves.any(leaf => leaf.entries.any(held => identical(held, entry)))
    :branches(branches) => branches.any(child => child.holds(entry))
  }
}

// It's a sound tree of this many entries.
pub spec fn Root.is_sound(self, order: Order<K, S>, size: Int) -> Bool {
  ceiling = @ceiling else return size == 0 and identical(self, Root<K, S, P> {})
  size > 0
    and @branch.tops.size >= (if @height == 1 { 1 } else { 2 })
    and @branch.is_sound(order, @height, :unbounded, :inclusive(ceiling), [])
    and @branch.entry_count() == size
}

spec fn Branch.entry_count(self) -> Int {
  @tops.count(top => top is not none) + match @children {
    :leaves(leaves) => leaves.sum(leaf => leaf.entries.size)
    :branches(branches) => branches.sum(child => child.entry_count())
  }
}

// `above` has the keys of the tops on the path to this branch.
spec fn Branch.is_sound(
  self,
  order: Order<K, S>,
  height: Int,
  low: Bound<K>,
  high: Bound<K>,
  above: [K],
) -> Bool {
  child_count = match @children {
    :leaves(leaves) => leaves.size
    :branches(branches) => branches.size
  }

  child_count == @tops.size == @splits.size + 1
    and child_count <= most_children
    and @splits.all(split => order.admits(split, low, high))
    and (every i in 1..@splits.size { order.keys(@splits[i - 1], @splits[i]) })
    and @ranking.sorts(@tops.size, (a, b) => if @tops[a] is none {
      @tops[b] is none and a < b
    } else {
      is_above(order, @tops[a], @tops[b])
    })
    and (every i in 0..@tops.size { @has_safe_lead(order, i) })
    and every i in 0..@tops.size {
      own_low = if i == 0 { low } else { :inclusive(@splits[i - 1]) }
      own_high = if i == @splits.size { high } else { :exclusive(@splits[i]) }
      @has_sound_child(
        order,
        height,
        i,
        own_low,
        own_high,
        above.filter(key => order.admits(key, own_low, own_high)),
      )
    }
}

spec fn Branch.has_safe_lead(self, order: Order<K, S>, index: Int) -> Bool {
  lead = @leads.of(index)
  if lead == 0 { return true }
  if lead > @tops.size { return false }
  last_leader = @tops[@ranking.at(lead - 1)]
  match @children {
    :leaves(leaves) => leaves[index].entries.all(entry => is_above(order, last_leader, entry))
    :branches(branches) => branches[index].tops.all(top => is_above(order, last_leader, top))
  }
}

spec fn Branch.has_sound_child(
  self,
  order: Order<K, S>,
  height: Int,
  index: Int,
  low: Bound<K>,
  high: Bound<K>,
  above: [K],
) -> Bool {
  top = @tops[index]
  raised = if top is some(entry) { above + [entry.key] } else { above.list() }
  (if top is some(entry) {
    order.admits(entry.key, low, high) and not above.any(key => order.matches(key, entry.key))
  })
    and match @children {
      :leaves(leaves) => {
        leaf = leaves[index]
        height == 1
          and leaf.is_sound(order)
          and leaf.entries.size + raised.size <= capacity
          and leaf.entries.size + raised.size > 0
          and leaf.entries.all(entry => {
            order.admits(entry.key, low, high)
              and is_above(order, top, entry)
              and not raised.any(key => order.matches(key, entry.key))
          })
      }
      :branches(branches) => {
        child = branches[index]
        child.tops.size >= fewest_children
          and child.is_sound(order, height - 1, low, high, raised)
          and child.tops.all(below => is_above(order, top, below))
      }
    }
}

// The first outranks the second, unless there is no second.
spec fn is_above<K: Owned + Copy, S: Owned, P: Owned>(
  order: Order<K, S>,
  upper: Entry<K, S, P>?,
  lower: Entry<K, S, P>?,
) -> Bool {
  if lower is some(worse) { upper is some(better) and order.prefers(better, worse) }
}

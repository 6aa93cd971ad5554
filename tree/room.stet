// A node's lists grow a few items at a time. If they doubled, over a third of the tree's memory
// would be spare capacity. They hold at most 32 items, so the extra moves cost little.

const step = 4

// Inserts an item, and leaves the list with little spare capacity.
pub inline fn insert_snugly<T>(edit items: List<T>, index: Int, take item: T) {
  items.reserve_exact(step - items.size % step)
  items.insert(index, item)
}

// Cuts a list in two, and frees the capacity that the first part no longer needs.
pub fn split_snugly<T>(edit items: List<T>, at: Int) -> List<T> {
  rest = items.split_off(at)
  items.shrink_to_fit()
  rest
}

pub fn append_snugly<T>(edit items: List<T>, take more: List<T>) {
  items.reserve_exact(more.size)
  items.append(more)
}

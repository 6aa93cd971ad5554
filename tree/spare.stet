// Decides how much spare capacity a node's lists keep.
//
// They grow and shrink a few items at a time. If they doubled, over a third of the tree's memory
// would be spare capacity, and if they never shrank, nearly all of it could be. They hold at most
// 32 items, so reallocating them costs little. The exceptions are at the end of this file.

// A short list takes smaller steps, so that its spare capacity stays a small part of it.
fn step(size: Size) -> Int {
  if size < 12 { 2 } else { 4 }
}

fn to_next_step(size: Size) -> Int { step(size) - size % step(size) }

// Inserts an item, and leaves the list with little spare capacity.
pub inline fn insert_snugly<T>(edit items: List<T>, index: Int, take item: T) {
  items.reserve_exact(to_next_step(items.size))
  items.insert(index, item)
}

// The same at the end of a list that isn't meant to outgrow `full_size`, so it reserves no more.
pub inline fn push_snugly<T>(edit items: List<T>, take item: T, full_size: Int) {
  items.reserve_exact(min(to_next_step(items.size), full_size - items.size))
  items.push(item)
}

// Removes an item, and leaves the list with little spare capacity. It shrinks first, which keeps
// the item's slot, so that the next insertion doesn't have to reallocate the list.
pub inline fn remove_snugly<T>(edit items: List<T>, index: Int) -> T {
  if items.size % step(items.size) == 0 { items.shrink_to_fit() }
  items.remove(index)
}

// Cuts a list in two, and frees the capacity that the first part no longer needs.
pub fn split_snugly<T>(edit items: List<T>, at: Int) -> List<T> {
  rest = items.split_off(at)
  items.shrink_to_fit()
  rest
}

pub fn absorb_snugly<T>(edit items: List<T>, take more: List<T>) {
  items.reserve_exact(more.size)
  items.append(more)
}

// The exceptions are for the nodes at the tree's two ends, where keys that arrive in order and
// leave oldest first would have the lists reallocated over and over. Few nodes are there, so that
// wastes little memory.

// A new last leaf usually fills up, so it gets all its capacity at once.
pub inline fn reserve_for_last_leaf<T>(edit items: List<T>, full_size: Int) {
  items.reserve_exact(full_size)
}

// The last leaf's parent usually fills up too, so its lists may double. They're trimmed when it
// splits.
pub inline fn push_to_last_branch<T>(edit items: List<T>, take item: T) { items.push(item) }

// The first leaf is usually on its way to being empty, so it isn't shrunk.
pub inline fn pop_from_first_leaf<T>(edit items: List<T>) -> T { items.remove(0) }

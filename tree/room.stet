// A node's lists grow and shrink a few items at a time. If they doubled, over a third of the tree's
// memory would be spare capacity, and if they never shrank, nearly all of it could be. They hold at
// most 32 items, so reallocating them costs little.

// A short list takes smaller steps, so that its spare capacity stays a small part of it.
fn step(size: Size) -> Int {
  if size < 12 { 2 } else { 4 }
}

fn to_next_step(size: Size) -> Int { step(size) - size % step(size) }

// Inserts an item, and leaves the list with little spare capacity.
pub inline fn insert_snugly<T>(edit items: List<T>, index: Int, take item: T) {
  items.reserve_exact(to_next_step(items.size))
  items.insert(index, item)
}

// The same at the end of a list that isn't meant to outgrow `room`. If it has that, it isn't
// reallocated.
pub inline fn push_snugly<T>(edit items: List<T>, take item: T, room: Int) {
  items.reserve_exact(min(to_next_step(items.size), room - items.size))
  items.push(item)
}

// Removes an item, and leaves the list with little spare capacity. It shrinks first, which keeps
// the item's room, so that the next insertion doesn't have to reallocate the list.
pub inline fn remove_snugly<T>(edit items: List<T>, index: Int) -> T {
  if items.size % step(items.size) == 0 { items.shrink_to_fit() }
  items.remove(index)
}

// Cuts a list in two, and frees the capacity that the first part no longer needs.
pub fn split_snugly<T>(edit items: List<T>, at: Int) -> List<T> {
  rest = items.split_off(at)
  items.shrink_to_fit()
  rest
}

pub fn absorb_snugly<T>(edit items: List<T>, take more: List<T>) {
  items.reserve_exact(more.size)
  items.append(more)
}

// The binary search of a node's keys. It stands in for partition_point, whose tests a proof can't
// count.

// Returns the first index below `size` that fails a test, or else `size`. Any that pass have to
// come before the rest.
pub inline fn bisect(size: Size, passes: fn(Int) -> Bool) -> Int {
  claim 0 <= result <= size
  claim if result > 0 { passes(result - 1) }
  claim if result < size { not passes(result) }

  var low = 0, high = size
  for _step in 0..u64(u8(size)).bit_width() {
    invariant 0 <= low <= high <= size
    invariant high - low <= Int(u8(size)) >> _step

    // The answer lies between the last index that passed and the first that failed.
    invariant if low > 0 { passes(low - 1) }
    invariant if high < size { not passes(high) }

    if low == high { break }
    middle = (low + high) >> 1
    if passes(middle) { low = middle + 1 } else { high = middle }
  }

  low
}

// The most tests that a search of this many indexes makes.
pub spec fn halvings(size: Int) -> Int {
  Int(size > 0)
    + Int(size > 1)
    + Int(size > 3)
    + Int(size > 7)
    + Int(size > 15)
    + Int(size > 31)
    + Int(size > 63)
    + Int(size > 127)
}

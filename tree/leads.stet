// For each child of a branch, how many of the branch's tops are known to outrank all that the child
// holds. Once one of those tops has failed a query, the child can be skipped without reading it,
// which saves two cache misses for most of the entries that a query reports.
//
// A lead that's too small only wastes time, so 0 is always safe.
import masks
import ./ranking { capacity }

// `counts` is indexed by child.
pub type Leads { counts: [u8; capacity] = [0; capacity] }

pub fn Leads.new() -> Leads { Leads {} }

pub fn Leads.of(self, child: Int) -> Int { @counts[child] }

pub fn Leads.set(edit self, child: Int, lead: Int) { @counts[child] = u8(lead) }

// The children that may hold something better than the top with this rank, as a bit for each.
pub fn Leads.may_outrank(self, rank: Int) -> u32 {
  claim every child in 0..capacity { has_bit32(result, child) == (@count(child) <= rank) }

  limit = u8(rank)
  masks.bitmask_x32(child => @counts[child] <= limit)
}

// Follows the insertion of a child whose top has this rank. Its own lead starts at 0.
pub simd fn Leads.insert(edit self, child: Int, rank: Int) {
  claim every k in 0..capacity {
    lead = (old self).count(k - Int(k > child))
    @count(k) == if k == child { 0 } else { lead + Int(rank < lead < capacity) }
  }

  (new_child, new_rank) = (u8(child), u8(rank))
  var kept = [u8(0); capacity], shifted = [u8(0); capacity]
  for k in 0..capacity {
    lead = @counts[k]
    kept[k] = if new_rank < lead < capacity { lead + 1 } else { lead }
  }

  for k in 0..capacity {
    shifted[k] = if k == 0 { 0 } else { kept[k - 1] }
  }

  for k in 0..capacity {
    @counts[k] = if u8(k) < new_child {
      kept[k]
    } else if u8(k) == new_child {
      0
    } else {
      shifted[k]
    }
  }
}

// Follows the removal of a child whose top had this rank.
pub simd fn Leads.remove(edit self, child: Int, rank: Int) {
  claim every k in 0..capacity - 1 {
    lead = (old self).count(k + Int(k >= child))
    @count(k) == lead - Int(lead > rank)
  }

  (old_child, old_rank) = (u8(child), u8(rank))
  var kept = [u8(0); capacity], shifted = [u8(0); capacity]
  for k in 0..capacity {
    lead = @counts[k]
    kept[k] = if lead > old_rank { lead - 1 } else { lead }
  }

  for k in 0..capacity {
    shifted[k] = if k == capacity - 1 { 0 } else { kept[k + 1] }
  }

  for k in 0..capacity {
    @counts[k] = if u8(k) < old_child { kept[k] } else { shifted[k] }
  }
}

// A child's lead, for claims.
pub spec fn Leads.count(self, child: Int) -> Int {
  if 0 <= child < capacity { @counts[child] } else { 0 }
}

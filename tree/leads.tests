import random

// Each child has the score of its top and of the best entry inside it. The lowest score is the
// best.
fn leads_for(children: [(Int, Int)]) -> List<Int> {
  children.map(((_, inside)) => children.count(((top, _)) => top < inside))
}

test "no lead grows past the truth as children come and go" (seed: u64) {
  var rng = random.new(seed), children = List<(Int, Int)>(), leads = Leads()
  for step in 0..200 {
    if children.size == capacity or (children.size > 0 and rng.chance(0.4)) {
      child = rng.below(children.size)
      (top, _) = children.remove(child)
      leads.remove(child, children.count(other => other.0 < top))
    } else {
      (child, top) = (rng.between(0, children.size), rng.below(1000) * 200 + step)
      leads.insert(child, children.count(other => other.0 < top))
      children.insert(child, (top, top + 1 + rng.below(99_999)))
      expect leads.of(child) == 0
      leads.set(child, leads_for(children)[child])
    }

    for child, lead in leads_for(children) { expect leads.of(child) <= lead }
  }
}

test "a lead counts a new top that's ahead of one of its own, and loses one that leaves" {
  var leads = Leads()
  leads.set(0, 1)
  leads.set(1, 2)
  leads.insert(1, 1)
  expect leads.counts[..3] == [1, 0, 3]
  expect leads.may_outrank(2) & 0b111 == 0b011
  leads.remove(0, 0)
  expect leads.counts[..2] == [0, 2]
}

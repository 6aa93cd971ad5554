// Keeps a branch's ranking and leads in step with its tops.
part of branch

// Takes a child out of the ranking and the leads, and returns the rank that its top had.
fn Branch.unrank(edit self, index: Int) -> Int {
  claim result == (old @ranking).rank(index)
  claim if (old @ranking).is_for(@tops.size) and 0 <= index < @tops.size {
    @has_unranked(old self, index)
  }

  rank = @ranking.rank_of(index)
  @ranking.remove(index)
  @leads.remove(index, rank)
  proof if (old @ranking).is_for(@tops.size) and 0 <= index < @tops.size {
    rankings.removal_shrinks(old @ranking, @ranking, @tops.size - 1, index)
  }

  rank
}

fn Branch.rank_at(edit self, index: Int, rank: Int) {
  spec is_ready = (old self).awaits(index) and 0 <= rank < old @tops.size

  claim if is_ready {
    @has_ranked(old self, index) and @ranking.rank(index) == rank
  }

  @ranking.insert(index, rank)
  @leads.insert(index, rank)
  proof if is_ready {
    rankings.insertion_extends(old @ranking, @ranking, @tops.size - 1, index, rank)
  }
}

// Ranks a top that's in the list, but not yet in the ranking.
fn Branch.rank_new(edit self, order: Order<K, S>, index: Int) {
  claim if (old self).can_rank(order, index, 0, @tops.size - 1) {
    @has_sorted_in(order, old self, index)
  }

  @rank_between(order, index, 0, @tops.size - 1)
}

// The same, for a top whose rank is known to be from `least` to `most`.
fn Branch.rank_between(edit self, order: Order<K, S>, index: Int, least: Int, most: Int) {
  spec is_ready = (old self).can_rank(order, index, least, most)

  claim if is_ready {
    @has_sorted_in(order, old self, index) and @ranking.rank(index) <= most
  }

  rank = @ranking.count_leading(
    least,
    most,
    ranked => @is_ahead(order, ranked + Int(ranked >= index), index),
  )
  proof if is_ready { searched_rank_fits(order, self, index, least, most, rank) }
  @rank_at(index, rank)
}

// Whether one child's top ranks before another's.
inline fn Branch.is_ahead(self, order: Order<K, S>, other: Int, index: Int) -> Bool {
  claim if @is_laid_out(order)
      and other != index
      and 0 <= min(other, index)
      and max(other, index) < @tops.size {
    if result {
      order.is_above(@tops[other], @tops[index])
    } else {
      order.is_above(@tops[index], @tops[other])
    }
  } by {
    tops_are_in_order(order, self, min(index, other), max(index, other))
  }

  overtakes(order, @tops[max(index, other)], @tops[min(index, other)]) == (other > index)
}

// Whether a top outranks that of an earlier child, which has the first key and so wins a tie.
fn overtakes<K: Owned + Copy, S: Owned, P: Owned>(
  order: Order<K, S>,
  later: Entry<K, S, P>?,
  earlier: Entry<K, S, P>?,
) -> Bool {
  claim result == sorting.is_overtaking(order, later, earlier)

  challenger = later else return false
  holder = earlier else return true
  order.beats(challenger.score, holder.score)
}

// Whether an entry that goes below a child's top might shorten that child's lead.
inline fn Branch.cuts_lead(self, order: Order<K, S>, index: Int, entry: Entry<K, S, P>) -> Bool {
  spec is_ready =
    @is_ordered(order) and @routes(order, entry.key, index) and order.tops(@tops[index], entry)

  claim if is_ready and not result { @is_behind(order, entry, @leads.count(index)) }

  lead = @leads.of(index)
  proof if is_ready and lead > 0 { last_leader_decides(order, self, index, entry, lead) }
  lead > 0 and not @top_outranks(order, @ranking.at(lead - 1), index, entry.score)
}

// Whether one child's top outranks a score that's held inside a child.
inline fn Branch.top_outranks(self, order: Order<K, S>, index: Int, child: Int, score: S) -> Bool {
  claim result == @is_leader(order, index, child, score)

  top = @tops[index] else return false
  if index <= child { not order.beats(score, top.score) } else { order.beats(top.score, score) }
}

fn Branch.measure_lead(edit self, order: Order<K, S>, index: Int) {
  spec is_ready = (old self).is_laid_out(order)
    and is_ranked(order, old @ranking, old @tops)
    and 0 <= index < old @tops.size

  claim every i in 0..capacity { i == index or @leads.count(i) == (old @leads).count(i) }
  claim if is_ready { @has_safe_lead(order, index, @children.at(index)) }

  best = @children.best(index) else {
    @leads.set(index, @tops.size)
    return
  }

  lead = @ranking.count_leading(
    @ranking.rank_of(index) + 1,
    @tops.size,
    other => @top_outranks(order, other, index, best.score),
  )
  proof if is_ready {
    nothing_strays(order, @children.at(index), :entry(best))
    last_leader_decides(order, self, index, best, lead)
  }

  @leads.set(index, lead)
}

// The best entry that a child holds.
fn Children.best(self, index: Int) -> read Entry<K, S, P>? {
  claim every order: Order<K, S> {
    if 0 <= index < @nodes().size and @at(index).is_sound(order) {
      @at(index).has_best(order, result)
    }
  } by {
    first_rank_is_best(order, @at(index))
  }

  match self {
    :leaves(leaves) => leaves[index].entries.get(leaves[index].ranking.at(0))
    :branches(branches) => branches[index].tops[branches[index].ranking.at(0)]
  }
}

// The leads of the children from `first` up to `end`, among just those children's tops.
fn Branch.leads_within(self, first: Int, end: Int) -> Leads {
  claim @has_leads_within(result, first, end, end)

  var leads = Leads()
  ranks = @ranking.ranks_in(first, end)
  for index in first..end {
    invariant @has_leads_within(leads, first, end, index)

    proof if @leads.count(index) <= capacity {
      rankings.count_below_counts_leaders(@ranking, ranks, first, end, @leads.count(index))
    }

    leads.set(index - first, ranks.count_below(@leads.of(index)))
  }

  leads
}

// Writes the leads of this branch's children as they are in a larger one, whose ranking is `whole`,
// and where they start at `first`.
fn Branch.carry_leads(self, whole: Ranking, first: Int, edit leads: Leads) {
  claim @has_carried(whole, first, old leads, leads)

  for index in 0..@tops.size {
    lead = @leads.of(index)
    if lead > 0 {
      leads.set(first + index, whole.rank_of(first + @ranking.at(lead - 1)) + 1)
    }
  }
}

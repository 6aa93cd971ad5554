// Keeps a branch's ranking and leads in step with its tops.
part of branch

// Takes a child out of the ranking and the leads, and returns the rank that its top had.
fn Branch.unrank(edit self, index: Int) -> Int {
  rank = @ranking.rank_of(index)
  @ranking.remove(index)
  @leads.remove(index, rank)
  rank
}

fn Branch.rank_at(edit self, index: Int, rank: Int) {
  @ranking.insert(index, rank)
  @leads.insert(index, rank)
}

// Ranks a top that's in the list, but not yet in the ranking.
fn Branch.rank_new(edit self, order: Order<K, S>, index: Int) {
  @rank_between(order, index, 0, @tops.size - 1)
}

// The same, for a top whose rank is known to be from `least` to `most`.
fn Branch.rank_between(edit self, order: Order<K, S>, index: Int, least: Int, most: Int) {
  rank = @ranking.count_leading(least, most, ranked => {
    other = ranked + Int(ranked >= index)
    overtakes(order, @tops[max(index, other)], @tops[min(index, other)]) == (other > index)
  })

  @rank_at(index, rank)
}

// Whether a top outranks that of an earlier child, which has the first key and so wins a tie.
fn overtakes<K: Owned + Copy, S: Owned, P: Owned>(
  order: Order<K, S>,
  later: Entry<K, S, P>?,
  earlier: Entry<K, S, P>?,
) -> Bool {
  challenger = later else return false
  holder = earlier else return true
  order.beats(challenger.score, holder.score)
}

// Whether an entry that goes below a child's top might shorten that child's lead.
inline fn Branch.cuts_lead(self, order: Order<K, S>, index: Int, entry: Entry<K, S, P>) -> Bool {
  lead = @leads.of(index)
  lead > 0 and not @top_outranks(order, @ranking.at(lead - 1), index, entry.score)
}

// Whether one child's top outranks a score that's held inside a child.
inline fn Branch.top_outranks(self, order: Order<K, S>, index: Int, child: Int, score: S) -> Bool {
  top = @tops[index] else return false
  if index <= child { not order.beats(score, top.score) } else { order.beats(top.score, score) }
}

fn Branch.measure_lead(edit self, order: Order<K, S>, index: Int) {
  lead = if @children.best(index) is some(best) {
    @ranking.count_leading(
      @ranking.rank_of(index) + 1,
      @tops.size,
      other => @top_outranks(order, other, index, best.score),
    )
  } else {
    @tops.size
  }

  @leads.set(index, lead)
}

// The best entry that a child holds.
fn Children.best(self, index: Int) -> read Entry<K, S, P>? {
  match self {
    :leaves(leaves) => leaves[index].entries.get(leaves[index].ranking.at(0))
    :branches(branches) => branches[index].tops[branches[index].ranking.at(0)]
  }
}

// The leads of the children from `first` up to `end`, among just those children's tops.
fn Branch.leads_within(self, first: Int, end: Int) -> Leads {
  var leads = Leads()
  ranks = @ranking.ranks_in(first, end)
  for index in first..end {
    leads.set(index - first, ranks.count_below(@leads.of(index)))
  }

  leads
}

// Writes the leads of this branch's children as they are in a larger one, whose ranking is `whole`,
// and where they start at `first`.
fn Branch.carry_leads(self, whole: Ranking, first: Int, edit leads: Leads) {
  for index in 0..@tops.size {
    lead = @leads.of(index)
    if lead > 0 {
      leads.set(first + index, whole.rank_of(first + @ranking.at(lead - 1)) + 1)
    }
  }
}

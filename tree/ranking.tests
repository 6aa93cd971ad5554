import random

// The plain way to rank scores. The lowest is the best, and the first wins a tie.
fn ranking_of(scores: [Int]) -> Ranking {
  var ranking = Ranking()
  for rank, index in scores.sorted_indexes((a, b) => a < b) { ranking.indexes[rank] = u8(index) }
  ranking
}

fn any_scores(edit rng: random.Rng, most: Int) -> List<Int> {
  List.filled_by(rng.between(0, most), _ => rng.below(9))
}

test "a ranking follows its list as that fills up and empties" (seed: u64) {
  var rng = random.new(seed), scores = List<Int>(), ranking = Ranking()
  while scores.size < capacity {
    index = rng.between(0, scores.size)
    scores.insert(index, rng.below(9))
    ranking.insert(index, ranking_of(scores).rank_of(index))
    expect ranking == ranking_of(scores)
  }

  while scores.size > 0 {
    index = rng.below(scores.size)
    scores.remove(index)
    ranking.remove(index)
    expect ranking == ranking_of(scores)
  }
}

test "a range's items come out best first" (seed: u64) {
  var rng = random.new(seed), found = List<Int>()
  scores = any_scores(edit rng, capacity)
  (first, end) = (rng.between(0, scores.size), rng.between(0, scores.size))
  ranking = ranking_of(scores)
  var ranks = ranking.ranks_in(first, end)
  while ranks.take_best() is some(rank) { found.push(ranking.at(rank)) }
  expect found == scores.sorted_indexes((a, b) => a < b).filter(index => first <= index < end)
}

test "a ranking is cut and joined as its list is" (seed: u64) {
  var rng = random.new(seed)
  scores = any_scores(edit rng, capacity)
  cut = rng.between(0, scores.size)
  (whole, left, right) = (ranking_of(scores), ranking_of(scores[..cut]), ranking_of(scores[cut..]))
  expect whole.slice(0, cut) == left and whole.slice(cut, scores.size) == right
  expect left.joined(cut, right, scores.size - cut, (b, a) => scores[cut + b] < scores[a]) == whole
}

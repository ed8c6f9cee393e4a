fn votes_of(pairs: [(Int, Int)]) -> List<Vote> {
  pairs.map(((winner, loser)) => Vote { winner, loser })
}

fn scores(painting_count: Size, pairs: [(Int, Int)]) -> List<F64> {
  estimate(painting_count, votes_of(pairs)).map(rating => rating.score)
}

type Number = Int where 1 <= it <= 6

fn distinct_pairs(drawn: [(Number, Number)]) -> List<(Int, Int)> {
  drawn.filter(((a, b)) => a != b).map(((a, b)) => (Int(a), Int(b)))
}

test "a painting without votes is average, and is the least certain" {
  ratings = estimate(3, votes_of([(1, 2), (1, 2), (2, 1)]))
  expect ratings[2].score == 0.0 and ratings[0].score > 0.0 > ratings[1].score
  expect ratings[2].variance > ratings[0].variance
  expect estimate(0, []).is_empty()
}

test "paintings that never met are ordered through those between them" {
  chain = scores(4, [(1, 2), (2, 3), (3, 4)])
  expect chain[0] > chain[1] > chain[2] > chain[3]
}

test "beating a favorite counts for more than beating a weak painting" {
  found = scores(4, [(1, 2), (1, 2), (1, 2), (3, 1), (4, 2)])
  expect found[2] > found[3]
}

test "a circle of votes is a tie" {
  expect scores(3, [(1, 2), (2, 3), (3, 1)]).all(score => score.abs() < 1e-6)
}

test "a long run of unanimous votes gives finite scores, in order" {
  var pairs = List<(Int, Int)>()
  for winner in 1..30 { pairs.grow_by(10, (winner, winner + 1)) }
  found = scores(30, pairs)
  for i in 1..30 { expect 100.0 > found[i - 1] > found[i] > -100.0 }
}

// This is what makes a fit the likeliest one, whichever way it was found.
test "each painting is expected to win as often as it did" (drawn: List<(Number, Number)>) {
  pairs = distinct_pairs(drawn)
  found = scores(6, pairs)
  for index, score in found {
    var surplus = 0.5 - 1.0 / (1.0 + (-score).exp())
    for (winner, loser) in pairs {
      upset_chance = 1.0 / (1.0 + (found[winner - 1] - found[loser - 1]).exp())
      if winner == index + 1 { surplus += upset_chance }
      if loser == index + 1 { surplus -= upset_chance }
    }

    expect surplus.abs() < 1e-6
  }
}

test "a win never hurts, and a loss never helps" (drawn: List<(Number, Number)>) {
  pairs = distinct_pairs(drawn)
  before = scores(6, pairs)
  after = scores(6, pairs + [(1, 2)])
  expect after[0] > before[0] and after[1] < before[1]
}

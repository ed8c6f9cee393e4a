// Estimates how much the class likes each painting, by the Bradley-Terry model: a painting of
// strength a is chosen over one of strength b with the chance a / (a + b). So beating a well-liked
// painting counts for more than beating a weak one, and the order of the votes doesn't matter.
import ./class { Vote }

// `score` is the logarithm of the strength, and `variance` is how unsure that is.
pub data Rating { score: F64, variance: F64 }

// Each painting starts with this much of a win, and of a loss, against an average painting of
// strength 1. So one without votes is average, and an unbeaten one has a finite score.
const imagined_wins = 0.5

// The fit ends when no strength moves by more than this part of itself.
const tolerance = 1e-10

// Returns a rating for each painting from No. 1 to No. `painting_count`.
pub fn estimate(painting_count: Size, votes: [Vote]) -> List<Rating> {
  claim result.size == painting_count

  strengths = fit(painting_count, votes)
  var known = strengths.map(strength => 2.0 * imagined_wins * evenness(strength, 1.0))
  for vote in votes {
    learned = evenness(strengths[vote.winner - 1], strengths[vote.loser - 1])
    known[vote.winner - 1] += learned
    known[vote.loser - 1] += learned
  }

  List.filled_by(painting_count, i => {
    // A painting that wins every vote has nothing to bound it above but the imagined loss, which
    // would leave it less certain than one with no votes at all.
    Rating { score: strengths[i].ln(), variance: 1.0 / max(known[i], imagined_wins / 2.0) }
  })
}

// How much one vote between these paintings would tell us. It's most for an even match.
pub fn information(a: Rating, b: Rating) -> F64 { evenness(a.score.exp(), b.score.exp()) }

// The chance that the class really prefers the one with the lower score. The factor of 1.7 makes
// the logistic curve close to the normal one.
pub fn chance_of_wrong_order(a: Rating, b: Rating) -> F64 {
  1.0 / (1.0 + (1.7 * (a.score - b.score).abs() / (a.variance + b.variance).sqrt()).exp())
}

fn evenness(a: F64, b: F64) -> F64 { a * b / ((a + b) * (a + b)) }

// Finds the strengths under which each painting is expected to win as often as it did.
fn fit(painting_count: Size, votes: [Vote]) -> List<F64> {
  var wins = List.filled(painting_count, imagined_wins)
  for vote in votes { wins[vote.winner - 1] += 1.0 }

  // A class that always agrees takes many passes, so each pass visits a repeated vote only once.
  var counts = Map<Vote, Int>()
  for vote in votes { counts.increment(vote) }

  var strengths = List.filled(painting_count, 1.0)
  loop {
    // Times a painting's strength, this is the number of wins that it's expected to have.
    var exposure = strengths.map(strength => 2.0 * imagined_wins / (strength + 1.0))
    for vote, count in counts {
      share = F64(count) / (strengths[vote.winner - 1] + strengths[vote.loser - 1])
      exposure[vote.winner - 1] += share
      exposure[vote.loser - 1] += share
    }

    var largest_change = 0.0
    for i, edit strength in strengths {
      next = wins[i] / exposure[i]
      largest_change = max(largest_change, (next / strength - 1.0).abs())
      strength = next
    }

    if largest_change <= tolerance { return strengths }
  }
}

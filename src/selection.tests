import random
import ./classes { class_of, numbers, vote, vote_in_order }

// One student painted No. 1 to No. 22, and four guests only judge. No. 1 is the best liked.
fn crowded_class() -> Class {
  var class = class_of([22, 0, 0, 0, 0])
  vote_in_order(edit class, numbers(1, 22))
  class
}

test "if there's room for everything, no votes are needed" {
  expect select(class_of([])).is_empty()
  expect select(class_of([15, 5])) == numbers(1, 20)
  expect select(class_of([15, 6])) fails NeedsVotes { painting_count: 21, is_any_away: false }
}

test "the least liked student has a place before the favorite has a twentieth" {
  var class = class_of([21, 2, 0, 0, 0, 0])
  vote_in_order(edit class, numbers(1, 23))
  expect select(class) == numbers(1, 19) + [22]
}

test "with more than twenty students, nobody has two places" {
  var class = class_of([3] + List.filled(21, 1))
  vote_in_order(edit class, numbers(1, 24))
  expect select(class) == [1] + numbers(4, 22)
}

test "the list is in the order of the numbers, and not of the ranks" {
  var class = class_of([22, 0, 0, 0, 0])
  vote_in_order(edit class, numbers(1, 22).reversed())
  expect select(class) == numbers(3, 22)
}

test "a withdrawn painting frees its place" {
  var class = crowded_class()
  class.withdraw(1)
  expect select(class) == numbers(2, 21)
}

test "a newcomer is left out only after four votes" {
  var class = crowded_class()
  (newcomer, _) = class.enter("Student 0", "Late")
  for _ in 0..3 { vote(edit class, 22, newcomer) }
  expect select(class) fails NeedsVotes { painting_count: 1, is_any_away: false }
  vote(edit class, 22, newcomer)
  expect select(class) == numbers(1, 20)
}

test "a painting that has never lost isn't left out" {
  var class = class_of(List.filled(20, 1))
  (newcomer, _) = class.enter("Student 0", "Late")
  for loser in 2..=12 { vote(edit class, 1, loser) }
  for loser in 2..=5 { vote(edit class, newcomer, loser) }
  expect select(class) fails NeedsVotes { painting_count: 1, is_any_away: false }
  vote(edit class, 1, newcomer)
  expect select(class) == numbers(1, 20)
}

test "a newcomer that has lost only to the favorite isn't left out" {
  var class = class_of([60] + List.filled(12, 0))
  vote_in_order(edit class, numbers(1, 60))
  for winner in 1..=30 {
    for loser in 31..=60 { vote(edit class, winner, loser) }
  }

  (second, _) = class.enter("Student 0", "Late")
  (favorite, _) = class.enter("Student 0", "Later")
  for loser in 40..50 {
    vote(edit class, second, loser)
    vote(edit class, favorite, 1)
  }

  vote(edit class, favorite, second)
  expect select(class) fails NeedsVotes { painting_count: 1, is_any_away: false }

  for _ in 0..4 { vote(edit class, second, 10) }
  expect select(class).last_items(2) == [second, favorite]
}

type PaintingCount = Int where 0 <= it <= 5
type Score = Int where -3 <= it <= 3

// The model fills one place at a time, with the best painting whose painter may have it.
test "places go by score, as far as sharing them allows" (
  counts: [PaintingCount; 24],
  scores: [Score; 120],
  student_count: u8,
) {
  class = class_of(counts.first_items(Int(student_count) % 25).map(count => Int(count)))
  var waiting = numbers(1, class.paintings.size), hung = List<Int>(), served = Set<Int>()
  while hung.size < 20 and not waiting.is_empty() {
    unserved = waiting.filter(number => not served.has(class.paintings[number - 1].painter))
    candidates = if unserved.is_empty() { copy waiting } else { unserved }
    best = candidates.min_by(number => (-scores[number - 1], number)) else panic("one is waiting")
    hung.push(best)
    served.add(class.paintings[best - 1].painter)
    waiting.retain(number => number != best)
  }

  rated = scores.map(score => Rating { score: F64(score), variance: 1.0 })
  expect leaders(class, rated) == hung.sorted()
}

test "a painting is crowded out just when it has no place though it beats all the rest" (
  counts: [PaintingCount; 24],
  student_count: u8,
  seed: Int,
) {
  var class = class_of(counts.first_items(Int(student_count) % 25).map(count => Int(count)))
  var rng = random.new(seed)
  withdrawn_share = each(0.0, 0.2, 0.5)
  for number in class.entered() {
    if rng.chance(withdrawn_share) { class.withdraw(number) }
  }

  var order = class.entered()
  rng.shuffle(edit order)
  var rated = List.filled(class.paintings.size, Rating { score: 0.0, variance: 1.0 })
  for rank, number in order { rated[number - 1].score = -F64(rank) }

  hanging = leaders(class, rated)
  for rank, number in order {
    expect is_crowded_out(class, Set.of(order[..rank]), number) == not hanging.has(number)
  }
}

fn hangs_if_rated_last(class: Class, number: PaintingNumber) -> Bool {
  var rated = List.filled(class.paintings.size, Rating { score: 0.0, variance: 1.0 })
  rated[number - 1].score = -1.0
  leaders(class, rated).has(number)
}

type FewPaintings = Int where 1 <= it <= 3
type WithdrawalCount = Int where 0 <= it <= 6
type VoteCount = Int where 0 <= it <= 100

test "a leader waits for its four votes just when it wouldn't hang if it were rated last" (
  counts: [FewPaintings; 23],
  withdrawals: WithdrawalCount,
  vote_total: VoteCount,
  seed: Int,
) {
  entries = counts.first_items(each(10, 11, 20, 21, 23)).map(count => Int(count))
  var class = class_of(entries + List.filled(12, 0)), rng = random.new(seed)
  for _ in 0..vote_total {
    pair = rng.sample(class.entered(), 2)
    vote(edit class, pair[0], pair[1])
  }

  for number in rng.sample(class.entered(), withdrawals) { class.withdraw(number) }
  votes = class.votes()
  hanging = current_leaders(class)
  waiting = awaited(class, hanging)
  for number in hanging {
    count = votes.count(cast => cast.winner == number or cast.loser == number)
    expect waiting.has(number) == (count < 4 and not hangs_if_rated_last(class, number))
  }
}

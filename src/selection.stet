// Decides which paintings hang.
part proofs/selection

import ./class { Class, Painting, PaintingNumber, StudentId, Vote, differ_only_in_marks }
import ./defeats { betters }
import ./ratings { Rating }

pub const places = 20

// A painting can't be left out, or take a place from another, on fewer votes than this.
pub const min_votes = 4

// Some paintings are awaited. Naming them would give away their rank.
pub data NeedsVotes {
  painting_count: Int,
  is_any_away: Bool,  // among all that are entered, so that it doesn't hint at which wait
}

// It takes three judges to be sure that someone may judge each pair.
pub NeedsVotes is Shown {
  fn text(self) -> Text {
    advice_on_away = "; run `exhibit bring` to see what's needed from home, and "
      + "`exhibit withdraw` any painting that will never come back"
    "no selection yet: {@painting_count.with_noun("painting needs", "paintings need")} more votes, "
      + "so run another round of ballots, and add a guest if there are fewer than three judges"
      + if @is_any_away { advice_on_away } else { "" }
  }
}

// Returns the paintings that hang, in the order of their numbers, which says nothing about rank.
pub fn select(class: Class) -> List<PaintingNumber> {
  claim if succeeds { result.size == min(20, class.entered().size) }
  claim if succeeds {
    every number in result { class.is_entered(number) }
  }

  claim if succeeds { is_rising(result) }
  claim if succeeds { is_shared_fairly(class.paintings, class.entered(), result) }

  // No painting wins or loses a place for lack of votes, and that's the only reason to wait.
  spec votes = class.votes()
  spec leading = current_leaders(class)
  claim if succeeds { result == leading }
  claim succeeds == awaited(class, leading).is_empty()
  claim succeeds == every number in class.entered() {
    if leading.has(number) {
      had_four_votes(votes, number) or is_sure_of_place(class, number)
    } else {
      had_four_votes_and_a_loss(votes, number)
        and is_crowded_out(class, betters(defeats.of(votes), number), number)
    }
  }

  hanging = current_leaders(class)
  painting_count = awaited(class, hanging).size
  if painting_count > 0 {
    fail NeedsVotes { painting_count, is_any_away: class.away_count() > 0 }
  }

  hanging
}

// No painting takes a place that another could have had, until it has had four votes. One that
// hangs on fewer would hang however the paintings were rated.
pub proof fn no_place_is_taken_unjudged(class: Class, rated: [Rating]) {
  claim if select(class) returns hanging and leaders(class, rated) returns otherwise {
    every number in hanging {
      had_four_votes(class.votes(), number) or otherwise.has(number)
    }
  } by {
    sure_paintings_hang(class, class.entered(), leaders(class, rated))
  }
}

// Marking paintings away or back never changes which ones hang, or whether the selection waits.
pub proof fn marks_decide_nothing(a: Class, b: Class) {
  require differ_only_in_marks(a, b)
  claim if select(a) returns hanging and select(b) returns other { hanging == other } by {
    same_standing(a, b)
  }

  claim if select(a) returns _ and select(b) fails _ { false } by {
    same_standing(a, b)
    spec waiting = awaited(b, current_leaders(b))
    prove waiting.size > 0 and waiting.has(waiting[0])
  }
}

// Returns the paintings among `hanging` that can't hang yet, and the others that can't be left out
// yet. A low rating isn't enough, since a painting that has lost only to the favorites may never
// have met one at the cutoff.
pub fn awaited(class: Class, hanging: [PaintingNumber]) -> List<PaintingNumber> {
  votes = class.votes()
  lost_to = defeats.of(votes)
  class.entered().filter(number => {
    if hanging.has(number) {
      vote_count(votes, number) < min_votes and not is_sure_of_place(class, number)
    } else {
      not (has_min_votes_and_a_loss(votes, number)
        and is_crowded_out(class, betters(lost_to, number), number))
    }
  })
}

// Whether this entered painting would hang even if it were rated last.
fn is_sure_of_place(class: Class, number: PaintingNumber) -> Bool {
  claim result
    == (class.entered().size <= 20 or (is_only_entry(class, number) and entrants(class).size <= 20))

  entered = class.entered()
  painter = class.paintings[number - 1].painter
  is_alone = entered.all(other => other == number or class.paintings[other - 1].painter != painter)
  entered.size <= places or (is_alone and entrant_count(class) <= places)
}

// Whether the paintings in `ahead` would leave this one no place, even if it beat all the rest.
pub fn is_crowded_out(class: Class, ahead: Set<PaintingNumber>, number: PaintingNumber) -> Bool {
  claim result == leaves_no_place(class, ahead, number)

  painters_ahead = Set.of(ahead.map(other => class.paintings[other - 1].painter))
  proof same_size(painters_ahead, painters_among(class, ahead))
  if not painters_ahead.has(class.paintings[number - 1].painter) {
    return painters_ahead.size >= places
  }

  // It isn't its painter's best, so it comes after every entrant's first place.
  entrant_count(class) + (ahead.size - painters_ahead.size) >= places
}

// Its painter's best competes only for a first place. Any other competes for what's left when each
// student who has a painting entered has had one.
spec fn leaves_no_place(class: Class, ahead: Set<PaintingNumber>, number: PaintingNumber) -> Bool {
  painting = class.paintings.get(number - 1) else return false
  firsts = painters_among(class, ahead)
  if firsts.has(painting.painter) {
    ahead.size - firsts.size >= 20 - entrants(class).size
  } else {
    firsts.size >= 20
  }
}

fn entrant_count(class: Class) -> Int {
  claim result == entrants(class).size

  painters = Set.of(class.entered().map(number => class.paintings[number - 1].painter))
  prove every index, painting in class.paintings {
    painting.is_withdrawn or (class.entered().has(index + 1) and painters.has(painting.painter))
  }

  proof same_size(painters, entrants(class))
  painters.size
}

fn has_min_votes_and_a_loss(votes: [Vote], number: PaintingNumber) -> Bool {
  vote_count(votes, number) >= min_votes and votes.any(vote => vote.loser == number)
}

pub fn vote_count(votes: [Vote], number: PaintingNumber) -> Int {
  votes.count(vote => vote.winner == number or vote.loser == number)
}

// Returns the paintings that would hang on today's votes, if the selection didn't wait for any.
pub fn current_leaders(class: Class) -> List<PaintingNumber> {
  // `select` and its claims both call this, so it needs a claim of its own.
  claim result == leaders(class, ratings.estimate(class.paintings.size, class.votes()))

  rated = ratings.estimate(class.paintings.size, class.votes())
  leaders(class, rated)
}

// Returns the paintings that would hang on these ratings, in the order of their numbers.
pub fn leaders(class: Class, rated: [Rating]) -> List<PaintingNumber> {
  claim result.size == min(20, class.entered().size)
  claim every number in result { class.is_entered(number) }
  claim is_rising(result)
  claim is_shared_fairly(class.paintings, class.entered(), result)

  // Rounding keeps the last digits of the arithmetic from deciding a tie. The sort is stable, so
  // a tie goes to the painting that was entered first.
  ranked = class.entered().sorted_by(number => -(rated[number - 1].score * 1e6).round())
  allot(class.paintings.map(painting => painting.painter), ranked).sorted()
}

// Gives places to each student's best painting, and then to the others, in the order of `ranked`.
// It's told only who painted each one, so that nothing else about a painting can sway it.
fn allot(painters: [StudentId], ranked: [PaintingNumber]) -> List<PaintingNumber> {
  proved require ranked.all_distinct(number => number)
  claim result.size == min(20, ranked.size)
  claim every number in result { ranked.has(number) }
  claim result.all_distinct(number => number)
  claim result.all_distinct(number => painters.get(number - 1)) or every number in ranked {
    any hung in result { painters.get(hung - 1) == painters.get(number - 1) }
  }

  var firsts = List<PaintingNumber>(), others = List<PaintingNumber>()
  for at, number in ranked {
    invariant firsts.size + others.size == at
    invariant every n in firsts { ranked[..at].has(n) and not others.has(n) }
    invariant every n in others { ranked[..at].has(n) }
    invariant firsts.all_distinct(n => n) and others.all_distinct(n => n)
    invariant firsts.all_distinct(first => painters.get(first - 1))
    invariant every done in ranked[..at] {
      any first in firsts { painters.get(first - 1) == painters.get(done - 1) }
    }

    has_first = firsts.any(first => painters[first - 1] == painters[number - 1])
    if has_first { others.push(number) } else { firsts.push(number) }
  }

  var queue = firsts + others
  queue.truncate(places)
  queue
}

spec fn had_four_votes_and_a_loss(votes: [Vote], number: PaintingNumber) -> Bool {
  had_four_votes(votes, number) and any vote in votes { vote.loser == number }
}

pub spec fn had_four_votes(votes: [Vote], number: PaintingNumber) -> Bool {
  votes.count(vote => vote.winner == number or vote.loser == number) >= 4
}

// The students who are owed a place. One whose paintings are all withdrawn isn't among them.
spec fn entrants(class: Class) -> [StudentId] {
  claim result.all_distinct(id => id) and every id: Int { result.has(id) == has_entry(class, id) }

  range_list(0, class.students.size).filter(id => has_entry(class, id))
}

spec fn has_entry(class: Class, student: StudentId) -> Bool {
  any painting in class.paintings { painting.painter == student and not painting.is_withdrawn }
}

spec fn painters_among(class: Class, numbers: Set<PaintingNumber>) -> [StudentId] {
  claim result.all_distinct(id => id) and every id: Int {
    result.has(id) == any number in numbers { class.paintings.get(number - 1)?.painter == id }
  }

  range_list(0, class.students.size).filter(id => {
    any number in numbers { class.paintings.get(number - 1)?.painter == id }
  })
}

spec fn is_only_entry(class: Class, number: PaintingNumber) -> Bool {
  every index, other in class.paintings {
    index + 1 == number
      or other.is_withdrawn
      or not same_painter(class.paintings, index + 1, number)
  }
}

spec fn is_rising(numbers: [PaintingNumber]) -> Bool {
  every later in 0..numbers.size {
    every i in 0..later { numbers[i] < numbers[later] }
  }
}

// If anyone has two places, then everyone who entered has one.
spec fn is_shared_fairly(
  paintings: [Painting],
  entered: [PaintingNumber],
  hanging: [PaintingNumber],
) -> Bool {
  someone_has_two = any a in hanging {
    any b in hanging { a != b and same_painter(paintings, a, b) }
  }

  not someone_has_two or every number in entered {
    any hung in hanging { same_painter(paintings, hung, number) }
  }
}

spec fn same_painter(paintings: [Painting], a: PaintingNumber, b: PaintingNumber) -> Bool {
  paintings.get(a - 1)?.painter == paintings.get(b - 1)?.painter
}

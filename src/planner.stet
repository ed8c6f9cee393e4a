// Chooses the next questions. Each is about the painting that most needs a vote, and pairs it with
// the one that will tell us most. The plan doesn't depend on its own judges' blank ballots, so
// planning again at once gives the same questions.
//
// A painting that's away is rated and shuffled like any other, and is passed over only in
// `candidates`. So the plan is the one for everything here, if the paintings in that plan are here.
// `bring` relies on that.
part proofs/planner

import random
import ./class { Ballot, Class, PaintingNumber, Question, StudentId, Vote, differ_only_in_marks }
import ./defeats
import ./panels { Panel }
import ./ratings { Rating }
import ./selection { current_leaders, had_four_votes }

// A painting that's in the running.
type Prospect {
  number: PaintingNumber,
  painter: StudentId,
  is_away: Bool,
  rating: Rating,
  hangs: Bool,          // on the votes so far
  painter_places: Int,  // how many of its painter's paintings hang
  votes_wanted: Int,    // how many more this round should give it, if it's unsettled
  doubt: F64 = 0.0,     // the chance that it's on the wrong side of the cutoff

  // These are only for a painting that's still awaited after its first four votes.
  betters: Set<PaintingNumber>,
  may_be_painters_best: Bool,
}

type Round {
  prospects: List<Prospect>,
  asked: Set<Question>,  // answered before, or planned in this round
  meetings: Map<(PaintingNumber, PaintingNumber), Int>,  // how often each pair has been asked
  shown: Set<(StudentId, PaintingNumber)> = Set(),  // in this round
}

// Even a safe painting is worth an occasional vote, since later entries may move the cutoff.
const least_doubt = 0.01

// A painting that wants votes is treated as a toss-up.
const greatest_doubt = 0.5

// The votes that a round gives to a painting that's still awaited after its first four.
const extra_votes = 2

// Returns `per_judge` questions for each judge, or as many as they have left among the paintings
// that are here.
pub fn plan(class: Class, panel: Panel) -> List<Question> {
  claim every question in result {
    panel.judges.has(question.judge) and is_askable(class, question)
  }

  claim result.all_distinct(question => question)

  // A judge who has a pair left is asked something.
  claim every left: Question {
    if panel.per_judge >= 1 and panel.judges.has(left.judge) and is_askable(class, left) {
      any question in result { question.judge == left.judge }
    }
  }

  // No round is wasted while the selection waits. It asks about a painting that's awaited or lacks
  // four votes, unless these judges have no pair left on one among the paintings that are here.
  spec votes = class.votes()
  spec awaited = selection.awaited(class, current_leaders(class))
  claim every left: Question {
    if panel.per_judge >= 1
        and panel.judges.has(left.judge)
        and is_askable(class, left)
        and is_about_unsettled(votes, awaited, left) {
      asks_about_unsettled(votes, awaited, result)
    }
  }

  var round = Round.new(class, panel)

  // Ties are broken in a different order each week, so that no number or judge always goes first.
  var rng = random.new(round.asked.size), judges = copy panel.judges
  rng.shuffle(edit round.prospects)
  rng.shuffle(edit judges)

  proof round_stands_for(class, votes, awaited, round)
  round.deal(judges, panel.per_judge)
}

// Starts a round from the ballots that have come back. Judges who are named may be only part of the
// evening's round, so theirs also allows for the ballots that the others have out.
fn Round.new(class: Class, panel: Panel) -> Round {
  claim is_start_for(class, class.votes(), selection.awaited(class, current_leaders(class)), result)

  var round = Round { prospects: prospects(class), asked: Set(), meetings: Map() }
  for at, ballot in class.ballots {
    invariant every question: Question {
      round.asked.has(question) == is_answered(class.ballots[..at], question)
    }

    if ballot.choice is not none { round.note(ballot.question) }
  }

  if panel.are_named { round.allow_for_others(class.ballots, panel.judges) }
  round
}

// Gives the judges a question each in turn, so that a newcomer's votes come from different people.
// A judge who has no pair left drops out.
fn Round.deal(edit self, judges: [StudentId], per_judge: Int) -> List<Question> {
  proved require are_numbered(@prospects)
  claim are_allowed(old self, judges, result)
  claim per_judge < 1 or every judge in judges { is_served(old self, result, judge) }

  var questions = List<Question>(), waiting = copy judges
  for turn in 0..per_judge {
    invariant every judge in judges {
      (turn == 0 and waiting.has(judge)) or is_served(old self, questions, judge)
    }

    if waiting.is_empty() { break }
    in_turn = replace(edit waiting, [])
    for at, judge in in_turn {
      invariant is_partly_dealt(old self, self, judges, waiting, questions)
      invariant every other in judges {
        in_turn[at..].has(other) or is_served(old self, questions, other)
      }

      question = @ask(judge) else continue
      questions.push(question)
      waiting.push(judge)
    }
  }

  questions
}

fn prospects(class: Class) -> List<Prospect> {
  claim are_entries(class, result)
  claim wants_just_unsettled(
    class.votes(),
    selection.awaited(class, current_leaders(class)),
    result,
  )

  votes = class.votes()
  rated = ratings.estimate(class.paintings.size, votes)
  hanging = selection.leaders(class, rated)  // These are the current leaders, without a second fit.
  awaited = selection.awaited(class, hanging)
  lost_to = defeats.of(votes)
  entered = class.entered()
  all = entered.map(number => {
    painter = class.paintings[number - 1].painter
    shortfall = max(selection.min_votes - selection.vote_count(votes, number), 0)
    wants_extra = shortfall == 0 and awaited.has(number)
    betters = if wants_extra { defeats.betters(lost_to, number) } else { Set() }
    may_be_painters_best =
      wants_extra and not betters.any(better => class.paintings[better - 1].painter == painter)
    Prospect {
      number,
      painter,
      is_away: class.is_away(number),
      rating: rated[number - 1],
      hangs: hanging.has(number),
      painter_places: hanging.count(hung => class.paintings[hung - 1].painter == painter),
      votes_wanted: if wants_extra { extra_votes } else { shortfall },
      betters,
      may_be_painters_best,
    }
  })

  prove all.size == entered.size and every i in 0..all.size {
    all[i].number == entered[i]
      and all[i].painter == class.paintings[entered[i] - 1].painter
      and all[i].is_away == class.paintings[entered[i] - 1].is_away
  }

  prove are_entries(class, all)
  all.map(prospect => Prospect { ..prospect, doubt: doubt_about(prospect, all) })
}

fn doubt_about(prospect: Prospect, all: [Prospect]) -> F64 {
  var doubt = least_doubt
  for other in all {
    if are_rivals(prospect, other) {
      doubt = max(doubt, ratings.chance_of_wrong_order(prospect.rating, other.rating))
    }
  }

  doubt
}

// Whether one of these could take the other's place. There's more than one cutoff, since a
// student's only place can go just to their own paintings, or to a student who has none.
fn are_rivals(a: Prospect, b: Prospect) -> Bool {
  if a.hangs == b.hangs { return false }
  (hung_places, other_places) = if a.hangs {
    (a.painter_places, b.painter_places)
  } else {
    (b.painter_places, a.painter_places)
  }

  a.painter == b.painter or hung_places > 1 or other_places == 0
}

fn Prospect.can_be_shown_to(self, judge: StudentId) -> Bool { @painter != judge and not @is_away }

// How much another vote on this painting is worth.
fn Prospect.worth(self) -> F64 {
  @rating.variance * if @votes_wanted > 0 { greatest_doubt } else { @doubt }
}

// A painting that may be owed its painter's first place meets the one that has it, however far
// apart the two are rated.
fn Prospect.has_to_meet(self, other: Prospect) -> Bool {
  @may_be_painters_best and @votes_wanted > 0 and other.hangs and other.painter == @painter
}

// Another loss to one of its betters brings an awaited painting no nearer to being settled.
fn is_foregone(a: Prospect, b: Prospect) -> Bool {
  a.betters.has(b.number) or b.betters.has(a.number)
}

// Plans this judge's next question, or returns none if they have had every pair that's here.
fn Round.ask(edit self, judge: StudentId) -> Question? {
  proved require are_numbered(@prospects)
  claim are_same_paintings(old @prospects, @prospects)
  claim every question: Question {
    @asked.has(question) == ((old @asked).has(question) or result == question)
  }

  claim if result is some(question) { question.judge == judge and may_ask(old self, question) }
  claim if result is none {
    every question: Question { question.judge != judge or not may_ask(old self, question) }
  }

  // Paintings that want votes go first.
  claim every question: Question {
    if question.judge == judge
        and may_ask(old self, question)
        and is_wanted(old @prospects, question) {
      result is some(chosen) and is_wanted(old @prospects, chosen)
    }
  }

  claim if result is none or (result is some(chosen) and not is_wanted(old @prospects, chosen)) {
    differ_only_in_ratings(old @prospects, @prospects)
  }

  (subject, partner) = try @best_pair(judge)
  question = Question.of(judge, @prospects[subject].number, @prospects[partner].number)
  @note(question)

  @count_on_answer(subject, partner)
  for index in [subject, partner] {
    edit prospect = @prospects[index]
    prospect.votes_wanted = max(prospect.votes_wanted - 1, 0)
    @shown.add((judge, prospect.number))
  }

  question
}

fn Round.note(edit self, question: Question) {
  @asked.add(question)
  @meetings.increment((question.low, question.high))
}

// Steers the round away from what other judges have been asked. Those ballots may be lost, so a
// painting wants as many votes as it would without them.
fn Round.allow_for_others(edit self, ballots: [Ballot], judges: [StudentId]) {
  claim identical(@asked, old @asked) and differ_only_in_ratings(old @prospects, @prospects)

  positions = Map.of_pairs(List.filled_by(@prospects.size, at => (@prospects[at].number, at)))
  for ballot in ballots {
    Ballot { question, choice, is_void } = ballot
    if choice is not none or is_void or judges.has(question.judge) { continue }

    // A withdrawn painting has no position, and a vote on it wouldn't count.
    low = positions.get(question.low) else continue
    high = positions.get(question.high) else continue
    @meetings.increment((question.low, question.high))
    @count_on_answer(low, high)
  }
}

// Makes these two prospects surer, as an answer would, so that other questions go elsewhere.
fn Round.count_on_answer(edit self, a: Int, b: Int) {
  claim differ_only_in_ratings(old @prospects, @prospects)

  learned = ratings.information(@prospects[a].rating, @prospects[b].rating)
  for index in [a, b] {
    edit rating = @prospects[index].rating
    rating.variance = 1.0 / (1.0 / rating.variance + learned)
  }
}

// Returns two positions in `prospects`. Where there's a choice, a judge sees a painting only once
// in a round, unless it still wants votes.
fn Round.best_pair(self, judge: StudentId) -> (Int, Int)? {
  proved require are_numbered(@prospects)
  claim if result is some((subject, partner)) { may_pair(self, judge, subject, partner) }
  claim if result is none {
    every a in 0..@prospects.size {
      every b in 0..@prospects.size { not may_pair(self, judge, a, b) }
    }
  }

  claim if result is some((subject, _)) and @prospects[subject].votes_wanted == 0 {
    every a, prospect in @prospects {
      every b in 0..@prospects.size {
        prospect.votes_wanted == 0 or not may_pair(self, judge, a, b)
      }
    }
  }

  candidates = @candidates(judge)
  for at, subject in candidates {
    invariant every a in candidates[..at] {
      every b in candidates { not may_pair(self, judge, a, b) }
    }

    partners = candidates.filter(index => @is_new_pair(judge, subject, index))
    partner = partners.min_by(index => {
      prospect = @prospects[subject]
      other = @prospects[index]
      (
        not prospect.has_to_meet(other),
        is_foregone(prospect, other),
        @shown.has((judge, other.number)),
        -@pair_worth(prospect, other),
      )
    }) else continue

    return (subject, partner)
  }

  none
}

// Returns the positions of the paintings that this judge may see, the most pressing first.
fn Round.candidates(self, judge: StudentId) -> List<Int> {
  claim every index: Int {
    result.has(index) == (0 <= index < @prospects.size and @prospects[index].can_be_shown_to(judge))
  }

  claim every later in 0..result.size {
    every earlier in 0..later {
      @prospects[result[earlier]].votes_wanted != 0 or @prospects[result[later]].votes_wanted == 0
    }
  }

  var candidates = List<Int>()
  for index, prospect in @prospects {
    if prospect.can_be_shown_to(judge) { candidates.push(index) }
  }

  candidates.sort_by(index => {
    prospect = @prospects[index]
    (@shown.has((judge, prospect.number)), -prospect.worth())
  })

  // A key with a NaN in it goes last, so this one is kept apart from the arithmetic.
  candidates.sort_by(index => @prospects[index].votes_wanted == 0)
  candidates
}

fn Round.is_new_pair(self, judge: StudentId, a: Int, b: Int) -> Bool {
  a != b and not @asked.has(Question.of(judge, @prospects[a].number, @prospects[b].number))
}

// An even match tells us most. A close call is best settled face to face, and otherwise a pair that
// others have had tells us less. Until both have had their votes, it's too early to call them
// rivals.
fn Round.pair_worth(self, a: Prospect, b: Prospect) -> F64 {
  meetings = @meetings.get((min(a.number, b.number), max(a.number, b.number))) else 0
  is_close_call = are_rivals(a, b) and a.votes_wanted == 0 and b.votes_wanted == 0
  weight = if is_close_call { 2.0 } else { 1.0 / F64(1 + meetings) }
  (a.worth() + b.worth()) * ratings.information(a.rating, b.rating) * weight
}

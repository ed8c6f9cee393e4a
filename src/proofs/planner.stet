// The terms that the planner's claims are stated in, and its lemmas.
part of planner

// ---- What a plan promises ----

// Whether an answer to this question is allowed, and would be a new vote.
pub spec fn is_open(class: Class, question: Question) -> Bool {
  (every number in [question.low, question.high] {
    class.paintings.get(number - 1) is some(painting)
      and not painting.is_withdrawn
      and painting.painter != question.judge
  }) and every ballot in class.ballots { ballot.question != question or ballot.choice is none }
}

// Whether this question is open, and both its paintings are in the room.
pub spec fn is_askable(class: Class, question: Question) -> Bool {
  is_open(class, question)
    and not class.paintings[question.low - 1].is_away
    and not class.paintings[question.high - 1].is_away
}

// A painting is unsettled until it has had four votes, and for as long as the selection awaits it,
// however many it has had.
spec fn is_unsettled(votes: [Vote], awaited: [PaintingNumber], number: PaintingNumber) -> Bool {
  awaited.has(number) or not had_four_votes(votes, number)
}

spec fn is_about_unsettled(votes: [Vote], awaited: [PaintingNumber], question: Question) -> Bool {
  is_unsettled(votes, awaited, question.low) or is_unsettled(votes, awaited, question.high)
}

spec fn asks_about_unsettled(
  votes: [Vote],
  awaited: [PaintingNumber],
  questions: [Question],
) -> Bool {
  any question in questions { is_about_unsettled(votes, awaited, question) }
}

// Whether these questions ask about an unsettled painting, or else the judges have run out of
// pairs on one that's awaited, counting the paintings that are away.
pub spec fn works_on(
  class: Class,
  awaited: [PaintingNumber],
  judges: [StudentId],
  questions: [Question],
) -> Bool {
  asks_about_unsettled(class.votes(), awaited, questions) or any number in awaited {
    every left: Question {
      not (judges.has(left.judge)
        and is_open(class, left)
        and (left.low == number or left.high == number))
    }
  }
}

// A selection that waits is being worked on, if the paintings in the plan for a full room are here.
//
// The last condition is only that `awaited` returns for the full room, which isn't proved of any
// class. What `plan` claims of that room and what `same_standing` says both depend on that call,
// and a lemma may suppose only of its own calls that they return.
pub proof fn waiting_is_worked_on(class: Class, full_room: Class, panel: Panel) {
  require panel.per_judge >= 1, differ_only_in_marks(class, full_room)
  require every painting in full_room.paintings { not painting.is_away }

  spec votes = class.votes()
  spec hanging = current_leaders(class)
  claim if plan(full_room, panel) returns wished
      and (every question in wished { is_askable(class, question) })
      and plan(class, panel) returns questions
      and selection.select(class) fails _
      and selection.awaited(class, hanging) returns awaited
      and selection.awaited(full_room, hanging) returns _ {
    works_on(class, awaited, panel.judges, questions)
  } by {
    selection.same_standing(class, full_room)
    spec waiting = selection.awaited(class, hanging)
    spec waiting_there = selection.awaited(full_room, hanging)
    prove waiting.size > 0 and waiting.has(waiting[0])
    prove every left: Question { is_open(class, left) == is_askable(full_room, left) }
    prove if asks_about_unsettled(votes, waiting_there, plan(full_room, panel)) {
      asks_about_unsettled(votes, waiting, plan(class, panel))
    }
  }
}

// ---- Terms for a round that's being planned ----

spec fn are_numbered(prospects: [Prospect]) -> Bool {
  prospects.all_distinct(prospect => prospect.number)
    and every prospect in prospects { prospect.number >= 1 }
}

// Whether these are the entered paintings, once each and with their painters and marks.
spec fn are_entries(class: Class, prospects: [Prospect]) -> Bool {
  are_numbered(prospects)
    and (every prospect in prospects {
      class.is_entered(prospect.number)
        and class.paintings[prospect.number - 1].painter == prospect.painter
        and class.paintings[prospect.number - 1].is_away == prospect.is_away
    })
    and every index, painting in class.paintings {
      painting.is_withdrawn or any prospect in prospects { prospect.number == index + 1 }
    }
}

// Whether these are the same paintings, with the same painters and marks.
spec fn are_same_paintings(was: [Prospect], now: [Prospect]) -> Bool {
  was.size == now.size and every i, prospect in was {
    now[i].number == prospect.number
      and now[i].painter == prospect.painter
      and now[i].is_away == prospect.is_away
  }
}

spec fn differ_only_in_ratings(was: [Prospect], now: [Prospect]) -> Bool {
  are_same_paintings(was, now)
    and every i, prospect in was { now[i].votes_wanted == prospect.votes_wanted }
}

// Whether this is a round for this class, with nothing planned yet.
spec fn is_start_for(class: Class, votes: [Vote], awaited: [PaintingNumber], round: Round) -> Bool {
  are_entries(class, round.prospects)
    and wants_just_unsettled(votes, awaited, round.prospects)
    and every question: Question {
      round.asked.has(question) == is_answered(class.ballots, question)
    }
}

spec fn is_answered(ballots: [Ballot], question: Question) -> Bool {
  any ballot in ballots { ballot.question == question and ballot.choice is not none }
}

spec fn may_ask(round: Round, question: Question) -> Bool {
  not round.asked.has(question)
    and (any prospect in round.prospects {
      prospect.number == question.low
        and prospect.painter != question.judge
        and not prospect.is_away
    })
    and any prospect in round.prospects {
      prospect.number == question.high
        and prospect.painter != question.judge
        and not prospect.is_away
    }
}

spec fn may_pair(round: Round, judge: StudentId, i: Int, j: Int) -> Bool {
  a = round.prospects.get(i) else return false
  b = round.prospects.get(j) else return false
  if a.is_away or b.is_away { return false }
  i != j and a.painter != judge and b.painter != judge and every question in round.asked {
    not (question.judge == judge
      and question.low == min(a.number, b.number)
      and question.high == max(a.number, b.number))
  }
}

// Whether votes are wanted for just the paintings that are unsettled.
spec fn wants_just_unsettled(
  votes: [Vote],
  awaited: [PaintingNumber],
  prospects: [Prospect],
) -> Bool {
  every prospect in prospects {
    (prospect.votes_wanted != 0) == is_unsettled(votes, awaited, prospect.number)
  }
}

spec fn is_wanted(prospects: [Prospect], question: Question) -> Bool {
  any prospect in prospects {
    prospect.votes_wanted != 0
      and (prospect.number == question.low or prospect.number == question.high)
  }
}

// Lets `plan` restate, of the class, what `deal` claims of the round.
proof fn round_stands_for(class: Class, votes: [Vote], awaited: [PaintingNumber], round: Round) {
  require is_start_for(class, votes, awaited, round)
  claim every question: Question { may_ask(round, question) == is_askable(class, question) }
  claim every question: Question {
    if may_ask(round, question) {
      is_wanted(round.prospects, question) == is_about_unsettled(votes, awaited, question)
    }
  }
}

// ---- Terms for dealing a round out, from where it stood at the `start` ----

spec fn are_allowed(start: Round, judges: [StudentId], dealt: [Question]) -> Bool {
  dealt.all_distinct(question => question)
    and every question in dealt { judges.has(question.judge) and may_ask(start, question) }
}

spec fn has_wanted(start: Round, dealt: [Question]) -> Bool {
  any question in dealt { is_wanted(start.prospects, question) }
}

// If this judge had a pair left, they've been asked something. If that was on a painting that wants
// votes, someone has been asked about such a painting.
spec fn is_served(start: Round, dealt: [Question], judge: StudentId) -> Bool {
  ((any question in dealt { question.judge == judge })
      or every left: Question { left.judge != judge or not may_ask(start, left) })
    and (has_wanted(start, dealt) or every left: Question {
      not (left.judge == judge and may_ask(start, left) and is_wanted(start.prospects, left))
    })
}

// What holds between one question and the next.
spec fn is_partly_dealt(
  start: Round,
  now: Round,
  judges: [StudentId],
  waiting: [StudentId],
  dealt: [Question],
) -> Bool {
  are_allowed(start, judges, dealt)
    and (every judge in waiting { judges.has(judge) })
    and are_same_paintings(start.prospects, now.prospects)
    and (has_wanted(start, dealt) or differ_only_in_ratings(start.prospects, now.prospects))
    and every question: Question {
      now.asked.has(question) == (start.asked.has(question) or dealt.has(question))
    }
}

// The two commands that prepare a round of judging: `ballots` prints its slips, and `bring` lists
// the paintings that those need from home.
import ./class { BallotNumber, Class, Painting, PaintingNumber, Question, differ_only_in_marks }
import ./panels { Attendance, Panel }
import ./planner { is_askable, is_open }
import ./refusals { Refusal }
import ./selection
import ./slips

// Issues the next ballots for those who attend, and returns the sheet to print.
pub fn ballots(edit class: Class, attendance: Attendance, per_judge: Int) -> Text {
  claim adds_blank_ballots(old class, class)

  // The slips have each of the planned questions once, and no others.
  claim if succeeds {
    panel = Panel.of(old class, attendance, per_judge)
    last slips.sheet(_, judges, numbers) returned _
      and judges == panel.judges
      and are_ballots_for(class, numbers, planner.plan(old class, panel))
  }

  // No slip asks about a painting that's away.
  claim if succeeds {
    last slips.sheet(_, _, numbers) returned _ and every number in numbers {
      question = class.ballots[number - 1].question
      not (class.paintings[question.low - 1].is_away or class.paintings[question.high - 1].is_away)
    }
  }

  // No slip asks anyone about their own painting.
  claim if succeeds {
    last slips.sheet(_, _, numbers) returned _ and every number in numbers {
      Question { low, high, judge } = class.ballots[number - 1].question
      class.paintings[low - 1].painter != judge and class.paintings[high - 1].painter != judge
    }
  }

  // It says that the judges have run out of pairs only when they have.
  claim if fails :nothing_to_ask and per_judge >= 1 {
    invited = Panel.of(old class, attendance, per_judge).judges
    every question: Question {
      not (invited.has(question.judge) and is_open(old class, question))
    }
  }

  // It says to bring paintings only when the judges have pairs left, and each needs one from home.
  claim if fails :nothing_here_to_ask and per_judge >= 1 {
    invited = Panel.of(old class, attendance, per_judge).judges
    (any question: Question { invited.has(question.judge) and is_open(old class, question) })
      and every question: Question {
        not (invited.has(question.judge) and is_askable(old class, question))
      }
  }

  panel = Panel.of(class, attendance, per_judge)
  questions = planner.plan(class, panel)
  if questions.is_empty() {
    would_bringing_help = class.away_count() > 0
      and not planner.plan(class.with_everything_here(), Panel { ..panel, per_judge: 1 }).is_empty()
    fail if would_bringing_help { Refusal.nothing_here_to_ask } else { Refusal.nothing_to_ask }
  }

  numbers = issue_all(edit class, questions.sorted_by(question => question.judge))
  slips.sheet(class, panel.judges, numbers)
}

fn issue_all(edit class: Class, questions: [Question]) -> List<BallotNumber> {
  claim adds_blank_ballots(old class, class)
  claim result.size == questions.size
    and every i, number in result { class.ballots.get(number - 1)?.question == questions[i] }

  var numbers = List<BallotNumber>()
  for question in questions { numbers.push(class.issue(question)) }
  numbers
}

spec fn adds_blank_ballots(was: Class, now: Class) -> Bool {
  now.students == was.students
    and now.paintings == was.paintings
    and was.ballots.size <= now.ballots.size
    and (every i in 0..was.ballots.size { now.ballots[i] == was.ballots[i] })
    and every i in was.ballots.size..now.ballots.size { now.ballots[i].choice is none }
}

spec fn are_ballots_for(class: Class, numbers: [BallotNumber], questions: [Question]) -> Bool {
  numbers.size == questions.size
    and (every number in numbers {
      class.ballots.get(number - 1) is some(ballot) and questions.has(ballot.question)
    })
    and every question in questions {
      any number in numbers { class.ballots.get(number - 1)?.question == question }
    }
}

// Lists the away paintings on the slips that `ballots` would print if everything were here.
pub fn bring(class: Class, attendance: Attendance, per_judge: Int) -> Text {
  claim succeeds
    == (Panel.of(class, attendance, per_judge) returns panel
      and not planner.plan(class.with_everything_here(), panel).is_empty())
  claim if succeeds {
    planned = planner.plan(class.with_everything_here(), Panel.of(class, attendance, per_judge))
    result == requests_for(class, to_bring(class, planned))
  }

  questions = planner.plan(class.with_everything_here(), Panel.of(class, attendance, per_judge))
  if questions.is_empty() { fail Refusal.nothing_to_ask }
  requests(class, to_bring(class, questions))
}

// The list is pinned up, so its order says nothing about how much each painting is needed.
fn to_bring(class: Class, questions: [Question]) -> List<PaintingNumber> {
  claim every number: Int {
    result.has(number)
      == (class.is_entered(number)
        and class.paintings[number - 1].is_away
        and any question in questions { question.low == number or question.high == number })
  }

  claim every at, later in result {
    every earlier in result[..at] {
      (class.paintings[earlier - 1].painter, earlier) < (class.paintings[later - 1].painter, later)
    }
  }

  class.entered()
    .filter(
      number => class.is_away(number) and questions.any(question => question.is_about(number))
    )
    .sorted_by(number => (class.paintings[number - 1].painter, number))
}

fn requests(class: Class, numbers: [PaintingNumber]) -> Text {
  claim result == requests_for(class, numbers)

  if numbers.is_empty() { return "Nothing to bring.\n" }
  var text = ""
  for number in numbers {
    Painting { painter, title, .. } = class.paintings[number - 1]
    text.add("{class.students[painter].name}, please bring No. {number}: {title}\n")
  }

  text
}

spec fn requests_for(class: Class, numbers: [PaintingNumber]) -> [u8] {
  if numbers.is_empty() { return "Nothing to bring.\n".bytes }
  numbers.flat_map(number => request_for(class, number))
}

spec fn request_for(class: Class, number: PaintingNumber) -> [u8] {
  painting = class.paintings.get(number - 1) else return []
  "{class.students[painting.painter].name}, please bring No. {number}: {painting.title}\n".bytes
}

// If the class brings what it's asked to, and takes nothing else home, then the next round works on
// a selection that waits. The last condition is there for `waiting_is_worked_on`, which says why.
pub proof fn bringing_is_enough(was: Class, now: Class, panel: Panel) {
  require panel.per_judge >= 1, differ_only_in_marks(was, now)

  spec hanging = selection.current_leaders(now)
  claim if was.with_everything_here() returns full_room
      and planner.plan(full_room, panel) returns wished
      and to_bring(was, wished) returns asked
      and (every index, painting in now.paintings {
        not painting.is_away or (was.paintings[index].is_away and not asked.has(index + 1))
      })
      and planner.plan(now, panel) returns questions
      and selection.select(now) fails _
      and selection.awaited(now, hanging) returns awaited
      and selection.awaited(full_room, hanging) returns _ {
    planner.works_on(now, awaited, panel.judges, questions)
  } by {
    spec full_room = was.with_everything_here()
    spec wished = planner.plan(full_room, panel)
    prove every question in wished { is_askable(now, question) }
    planner.waiting_is_worked_on(now, full_room, panel)
  }
}

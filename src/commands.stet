// What each command does to a class, and the text that it prints. Nothing here uses a port.
import ./class {
  Ballot, BallotNumber, Class, Painting, PaintingNumber, Question, Refusal, StudentId,
  differ_only_in_marks, is_askable, is_open, keeps_marks,
}
import ./names { Name }
import ./planner
import ./ratings
import ./selection
import ./slips

// A returned ballot, as the organizer types it: 17=4 says that No. 4 was circled on ballot 17.
pub data Choice { ballot: BallotNumber, painting: PaintingNumber }

pub Choice is Shown {
  fn text(self) -> Text { "{@ballot}={@painting}" }
}

pub Choice is FromText {
  misfit = "must be BALLOT=PAINTING, as in 17=4"

  fn read(text: Str) -> Choice? {
    (ballot, painting) = text.cut('=')
    Choice { ballot: try ballot.to_int(), painting: try (try painting).to_int() }
  }
}

pub fn join(edit class: Class, students: [Name]) -> Text {
  var report = ""
  for name in students {
    is_new = class.join(name)
    report.add(if is_new { "{name} joined.\n" } else { "{name} is in the class already.\n" })
  }

  report
}

pub fn leave(edit class: Class, student: Str) -> Text {
  class.leave(student)
  "{student} gets no more ballots.\n"
}

pub fn enter(edit class: Class, student: Str, titles: [Name]) -> Text {
  claim if succeeds { adds_entries(old class, class, student, titles) }
  claim keeps_marks(old class.paintings, class.paintings)

  var report = ""
  for at, title in titles {
    invariant adds_entries(old class, class, student, titles[..at])

    (number, is_new) = class.enter(student, title)
    report.add("{title} {if is_new { "is" } else { "was already entered as" }} No. {number}.\n")
  }

  report
}

// Each title is entered under this student's name, and nothing else is added.
pub spec fn adds_entries(was: Class, now: Class, student: Str, titles: [Name]) -> Bool {
  (every title in titles {
    any painting in now.paintings { is_entry(now, painting, student, title) }
  })
    and every i in was.paintings.size..now.paintings.size {
      any title in titles { is_entry(now, now.paintings[i], student, title) }
    }
}

spec fn is_entry(class: Class, painting: Painting, student: Str, title: Name) -> Bool {
  not painting.is_withdrawn
    and names.key(painting.title) == names.key(title)
    and names.key(class.students[painting.painter].name) == names.key(student)
}

pub fn withdraw(edit class: Class, number: PaintingNumber) -> Text {
  class.withdraw(number)
  "Withdrew {caption(class, number)}\n"
}

pub fn restore(edit class: Class, number: PaintingNumber) -> Text {
  class.restore(number)
  "Restored {caption(class, number)}\n"
}

pub fn reassign(edit class: Class, number: PaintingNumber, student: Str) -> Text {
  class.reassign(number, student)
  "Reassigned {caption(class, number)}\n"
}

// Marks the paintings that are numbered, or else all that are entered.
pub fn mark(edit class: Class, numbered: [PaintingNumber], is_away: Bool) -> Text {
  claim succeeds == every number in numbered { (old class).is_entered(number) }
  claim if succeeds {
    sets_marks(old class.paintings, class.paintings, numbered, is_away)
  }

  numbers = if numbered.is_empty() { class.entered() } else { copy numbered }
  for number in numbers { class.mark(number, is_away) }

  away_count = class.away_count()
  here_count = class.entered().size - away_count
  "Here: {here_count.with_noun("painting")}. Away: {away_count.with_noun("painting")}.\n"
}

// The paintings that were meant have this mark, and the others have the one that they had.
pub spec fn sets_marks(
  was: [Painting],
  now: [Painting],
  numbered: [PaintingNumber],
  is_away: Bool,
) -> Bool {
  was.size == now.size and every index, painting in was {
    is_meant = if numbered.is_empty() { not painting.is_withdrawn } else { numbered.has(index + 1) }
    now[index].is_away == if is_meant { is_away } else { painting.is_away }
  }
}

pub fn list(class: Class) -> Text {
  claim result == class.entered().flat_map(number => list_line_for(class, number))

  var text = ""
  for number in class.entered() {
    text.add("{caption(class, number)}{if class.is_away(number) { " (away)" } else { "" }}\n")
  }

  text
}

spec fn list_line_for(class: Class, number: PaintingNumber) -> [u8] {
  painting = class.paintings.get(number - 1) else return []
  caption_for(class, number) + if painting.is_away { " (away)\n".bytes } else { "\n".bytes }
}

// Prints ballots for those who are named, or else for all who haven't left, apart from the absent.
pub fn ballots(edit class: Class, named: [Name], absent: [Name], per_judge: Int) -> Text {
  claim adds_blank_ballots(old class, class)

  // The slips have each of the planned questions once, and no others.
  claim if succeeds {
    last slips.sheet(_, judges, numbers) returned _
      and judges == present(old class, named, absent)
      and are_ballots_for(
        class,
        numbers,
        planner.plan(old class, judges, per_judge, named.size > 0),
      )
  }

  // No slip asks about a painting that's away.
  claim if succeeds {
    last slips.sheet(_, _, numbers) returned _ and every number in numbers {
      question = class.ballots[number - 1].question
      not (class.paintings[question.low - 1].is_away or class.paintings[question.high - 1].is_away)
    }
  }

  // No slip asks anyone about their own painting.
  claim if succeeds {
    last slips.sheet(_, _, numbers) returned _ and every number in numbers {
      Question { low, high, judge } = class.ballots[number - 1].question
      class.paintings[low - 1].painter != judge and class.paintings[high - 1].painter != judge
    }
  }

  // It says that the judges have run out of pairs only when they have.
  claim if fails :nothing_to_ask and per_judge >= 1 {
    every question: Question {
      not (present(old class, named, absent).has(question.judge) and is_open(old class, question))
    }
  }

  // It says to bring paintings only when the judges have pairs left, and each needs one from home.
  claim if fails :nothing_here_to_ask and per_judge >= 1 {
    invited = present(old class, named, absent)
    (any question: Question { invited.has(question.judge) and is_open(old class, question) })
      and every question: Question {
        not (invited.has(question.judge) and is_askable(old class, question))
      }
  }

  judges = present(class, named, absent)
  questions = planner.plan(class, judges, per_judge, are_named: named.size > 0)
  if questions.is_empty() {
    would_bringing_help = class.away_count() > 0
      and not planner.plan(class.with_everything_here(), judges, 1).is_empty()
    fail if would_bringing_help { Refusal.nothing_here_to_ask } else { Refusal.nothing_to_ask }
  }

  numbers = issue_all(edit class, questions.sorted_by(question => question.judge))
  slips.sheet(class, judges, numbers)
}

fn issue_all(edit class: Class, questions: [Question]) -> List<BallotNumber> {
  claim adds_blank_ballots(old class, class)
  claim result.size == questions.size
    and every i, number in result { class.ballots.get(number - 1)?.question == questions[i] }

  var numbers = List<BallotNumber>()
  for question in questions { numbers.push(class.issue(question)) }
  numbers
}

// Lists the away paintings on the slips that `ballots` would print if everything were here.
pub fn bring(class: Class, named: [Name], absent: [Name], per_judge: Int) -> Text {
  claim succeeds
    == (present(class, named, absent) returns judges
      and not planner.plan(class.with_everything_here(), judges, per_judge, named.size > 0)
        .is_empty())
  claim if succeeds {
    invited = present(class, named, absent)
    planned = planner.plan(class.with_everything_here(), invited, per_judge, named.size > 0)
    result == requests_for(class, to_bring(class, planned))
  }

  full_room = class.with_everything_here()
  questions =
    planner.plan(full_room, present(class, named, absent), per_judge, are_named: named.size > 0)
  if questions.is_empty() { fail Refusal.nothing_to_ask }
  requests(class, to_bring(class, questions))
}

// The list is pinned up, so its order says nothing about how much each painting is needed.
fn to_bring(class: Class, questions: [Question]) -> List<PaintingNumber> {
  claim every number: Int {
    result.has(number)
      == (class.is_entered(number)
        and class.paintings[number - 1].is_away
        and any question in questions { question.low == number or question.high == number })
  }

  claim every at, later in result {
    every earlier in result[..at] {
      (class.paintings[earlier - 1].painter, earlier) < (class.paintings[later - 1].painter, later)
    }
  }

  class.entered()
    .filter(
      number => class.is_away(number) and questions.any(question => question.is_about(number))
    )
    .sorted_by(number => (class.paintings[number - 1].painter, number))
}

// If the class brings what it's asked to, and takes nothing else home, then the next round works on
// a selection that waits.
pub proof fn bringing_is_enough(
  was: Class,
  now: Class,
  judges: [StudentId],
  per_judge: Int,
  are_named: Bool,
) {
  require per_judge >= 1, differ_only_in_marks(was, now)

  spec hanging = selection.leaders(now, ratings.estimate(now.paintings.size, now.votes()))
  claim if was.with_everything_here() returns full_room
      and planner.plan(full_room, judges, per_judge, are_named) returns wished
      and to_bring(was, wished) returns asked
      and (every index, painting in now.paintings {
        not painting.is_away or (was.paintings[index].is_away and not asked.has(index + 1))
      })
      and planner.plan(now, judges, per_judge, are_named) returns questions
      and selection.select(now) fails _
      and selection.awaited(now, hanging) returns awaited
      and selection.awaited(full_room, hanging) returns _ {
    planner.works_on(now, awaited, judges, questions)
  } by {
    spec full_room = was.with_everything_here()
    spec wished = planner.plan(full_room, judges, per_judge, are_named)
    prove every question in wished { is_askable(now, question) }
    planner.waiting_is_worked_on(now, full_room, judges, per_judge, are_named)
  }
}

fn requests(class: Class, numbers: [PaintingNumber]) -> Text {
  claim result == requests_for(class, numbers)

  if numbers.is_empty() { return "Nothing to bring.\n" }
  var text = ""
  for number in numbers {
    Painting { painter, title, .. } = class.paintings[number - 1]
    text.add("{class.students[painter].name}, please bring No. {number}: {title}\n")
  }

  text
}

spec fn requests_for(class: Class, numbers: [PaintingNumber]) -> [u8] {
  if numbers.is_empty() { return "Nothing to bring.\n".bytes }
  numbers.flat_map(number => request_for(class, number))
}

spec fn request_for(class: Class, number: PaintingNumber) -> [u8] {
  painting = class.paintings.get(number - 1) else return []
  "{class.students[painting.painter].name}, please bring No. {number}: {painting.title}\n".bytes
}

fn present(class: Class, named: [Name], absent: [Name]) -> List<StudentId> {
  claim succeeds or fails :unknown_student(_)
  claim if succeeds {
    every id, student in class.students {
      is_invited = if named.is_empty() {
        not student.has_left
      } else {
        is_among(named, student.name)
      }

      result.has(id) == (is_invited and not is_among(absent, student.name))
    }
  }

  claim if succeeds {
    result.all_distinct(id => id) and every id in result { 0 <= id < class.students.size }
  }

  named_ids = named.map(name => class.student_named(name))
  absent_ids = absent.map(name => class.student_named(name))
  var judges = List<StudentId>()
  for id, student in class.students {
    invariant every judge in judges { 0 <= judge < id }
    invariant every done in 0..id {
      judges.has(done)
        == ((if named.is_empty() { not class.students[done].has_left } else { named_ids.has(done) })
          and not absent_ids.has(done))
    }

    is_invited = if named.is_empty() { not student.has_left } else { named_ids.has(id) }
    if is_invited and not absent_ids.has(id) { judges.push(id) }
  }

  judges
}

spec fn adds_blank_ballots(was: Class, now: Class) -> Bool {
  now.students == was.students
    and now.paintings == was.paintings
    and was.ballots.size <= now.ballots.size
    and (every i in 0..was.ballots.size { now.ballots[i] == was.ballots[i] })
    and every i in was.ballots.size..now.ballots.size { now.ballots[i].choice is none }
}

spec fn are_ballots_for(class: Class, numbers: [BallotNumber], questions: [Question]) -> Bool {
  numbers.size == questions.size
    and (every number in numbers {
      class.ballots.get(number - 1) is some(ballot) and questions.has(ballot.question)
    })
    and every question in questions {
      any number in numbers { class.ballots.get(number - 1)?.question == question }
    }
}

spec fn is_among(typed: [Name], name: Name) -> Bool {
  any spelling in typed { names.key(spelling) == names.key(name) }
}

pub fn record(edit class: Class, choices: [Choice]) -> Text {
  claim class.students == old class.students and class.paintings == old class.paintings
  claim if succeeds { adds_choices(old class.ballots, class.ballots, choices) }

  // It says to erase a ballot only if that has a saved choice, which this command doesn't give too.
  claim if fails :answered_otherwise(number) {
    (old class.ballots)[number - 1].choice is some(saved) and not gives(choices, number, saved)
  }

  // It says that a ballot is given twice just when the command has both of its paintings.
  claim (fails :given_twice(_))
    == any index, ballot in old class.ballots { gives_both(choices, index + 1, ballot.question) }

  claim if fails :given_twice(number) {
    gives_both(choices, number, (old class.ballots)[number - 1].question)
  }

  if find_given_twice(class.ballots, choices) is some(number) { fail Refusal.given_twice(number) }

  var new_count = 0
  for at, choice in choices {
    invariant adds_choices(old class.ballots, class.ballots, choices[..at])

    if class.record(choice.ballot, choice.painting) { new_count += 1 }
  }

  repeats = choices.size - new_count
  note = if repeats > 0 { ", and skipped {repeats} recorded before" } else { "" }
  "Recorded {new_count.with_noun("choice")}{note}.\n"
}

// Returns the first ballot that has both of its paintings among these choices.
fn find_given_twice(saved: [Ballot], choices: [Choice]) -> BallotNumber? {
  claim if result is some(number) {
    1 <= number <= saved.size and gives_both(choices, number, saved[number - 1].question)
  } else {
    every index, ballot in saved { not gives_both(choices, index + 1, ballot.question) }
  }

  given = Set.of(choices)
  for index, ballot in saved {
    has_low = given.has(Choice { ballot: index + 1, painting: ballot.question.low })
    has_high = given.has(Choice { ballot: index + 1, painting: ballot.question.high })
    if has_low and has_high { return index + 1 }
  }

  none
}

spec fn gives(choices: [Choice], ballot: BallotNumber, painting: PaintingNumber) -> Bool {
  any typed in choices { typed.ballot == ballot and typed.painting == painting }
}

spec fn gives_both(choices: [Choice], ballot: BallotNumber, question: Question) -> Bool {
  gives(choices, ballot, question.low) and gives(choices, ballot, question.high)
}

// Each of these choices is on its ballot, and no other choice was added, changed or lost.
pub spec fn adds_choices(was: [Ballot], now: [Ballot], choices: [Choice]) -> Bool {
  was.size == now.size
    and (every typed in choices {
      now.get(typed.ballot - 1) is some(ballot) and ballot.choice == typed.painting
    })
    and every index, ballot in was {
      now[index].question == ballot.question
        and (now[index].choice == ballot.choice
          or (ballot.choice is none and any typed in choices { typed.ballot == index + 1 }))
    }
}

pub fn erase(edit class: Class, ballot: BallotNumber) -> Text {
  class.erase(ballot)
  "Ballot {ballot} is blank.\n"
}

pub fn select(class: Class) -> Text {
  // It says which paintings hang, and nothing else that the votes decide.
  claim succeeds == (selection.select(class) succeeds)
  claim if succeeds {
    hung = selection.select(class)
    result
      == "The exhibition: {hung.size.with_noun("painting")}, ".bytes
        + "in the order they were entered\n\n".bytes
        + captions_for(class, hung)
  }

  hanging = selection.select(class)
  heading = "The exhibition: {hanging.size.with_noun("painting")}, in the order they were entered"
  "{heading}\n\n{captions(class, hanging)}"
}

fn captions(class: Class, numbers: [PaintingNumber]) -> Text {
  claim result == captions_for(class, numbers)

  var text = ""
  for number in numbers { text.add("{caption(class, number)}\n") }
  text
}

fn caption(class: Class, number: PaintingNumber) -> Text {
  painting = class.paintings[number - 1]
  "No. {number}: {painting.title}, by {class.students[painting.painter].name}"
}

spec fn captions_for(class: Class, numbers: [PaintingNumber]) -> [u8] {
  numbers.flat_map(number => caption_for(class, number) + "\n".bytes)
}

spec fn caption_for(class: Class, number: PaintingNumber) -> [u8] {
  painting = class.paintings.get(number - 1) else return []
  "No. {number}: {painting.title}, by {class.students[painting.painter].name}".bytes
}

// What each command does to a class, and the text that it prints. Nothing here uses a port.
// `ballots` and `bring` are in rounds.stet.
import ./class { Ballot, BallotNumber, Class, Painting, PaintingNumber, Question, keeps_marks }
import ./names { Name }
import ./refusals { Refusal }
import ./selection

// A returned ballot, as the organizer types it: 17=4 says that No. 4 was circled on ballot 17.
pub data Choice { ballot: BallotNumber, painting: PaintingNumber }

pub Choice is Shown {
  fn text(self) -> Text { "{@ballot}={@painting}" }
}

pub Choice is FromText {
  misfit = "must be BALLOT=PAINTING, as in 17=4"

  fn read(text: Str) -> Choice? {
    (ballot, painting) = text.cut('=')
    Choice { ballot: try ballot.to_int(), painting: try (try painting).to_int() }
  }
}

pub fn join(edit class: Class, students: [Name]) -> Text {
  var report = ""
  for name in students {
    is_new = class.join(name)
    report.add(if is_new { "{name} joined.\n" } else { "{name} is in the class already.\n" })
  }

  report
}

pub fn leave(edit class: Class, student: Str) -> Text {
  class.leave(student)
  "{student} gets no more ballots.\n"
}

pub fn enter(edit class: Class, student: Str, titles: [Name]) -> Text {
  claim if succeeds { adds_entries(old class, class, student, titles) }
  claim keeps_marks(old class.paintings, class.paintings)

  var report = ""
  for at, title in titles {
    invariant adds_entries(old class, class, student, titles[..at])

    (number, is_new) = class.enter(student, title)
    report.add("{title} {if is_new { "is" } else { "was already entered as" }} No. {number}.\n")
  }

  report
}

// Each title is entered under this student's name, and nothing else is added.
pub spec fn adds_entries(was: Class, now: Class, student: Str, titles: [Name]) -> Bool {
  (every title in titles {
    any painting in now.paintings { is_entry(now, painting, student, title) }
  })
    and every i in was.paintings.size..now.paintings.size {
      any title in titles { is_entry(now, now.paintings[i], student, title) }
    }
}

spec fn is_entry(class: Class, painting: Painting, student: Str, title: Name) -> Bool {
  not painting.is_withdrawn
    and names.key(painting.title) == names.key(title)
    and names.key(class.students[painting.painter].name) == names.key(student)
}

pub fn withdraw(edit class: Class, number: PaintingNumber) -> Text {
  class.withdraw(number)
  "Withdrew {caption(class, number)}\n"
}

pub fn restore(edit class: Class, number: PaintingNumber) -> Text {
  class.restore(number)
  "Restored {caption(class, number)}\n"
}

pub fn reassign(edit class: Class, number: PaintingNumber, student: Str) -> Text {
  class.reassign(number, student)
  "Reassigned {caption(class, number)}\n"
}

// The paintings that `away` or `back` is to mark.
pub type ToMark = all_entered | numbered(List<PaintingNumber>)

pub fn mark(edit class: Class, to_mark: ToMark, is_away: Bool) -> Text {
  claim succeeds == match to_mark {
    :all_entered => true
    :numbered(numbered) => every number in numbered { (old class).is_entered(number) }
  }

  claim if succeeds {
    sets_marks(old class.paintings, class.paintings, to_mark, is_away)
  }

  numbers = match to_mark {
    :all_entered => class.entered()
    :numbered(numbered) => copy numbered
  }

  for number in numbers { class.mark(number, is_away) }

  away_count = class.away_count()
  here_count = class.entered().size - away_count
  "Here: {here_count.with_noun("painting")}. Away: {away_count.with_noun("painting")}.\n"
}

// The paintings that were meant have this mark, and the others have the one that they had.
pub spec fn sets_marks(was: [Painting], now: [Painting], to_mark: ToMark, is_away: Bool) -> Bool {
  was.size == now.size and every index, painting in was {
    is_meant = match to_mark {
      :all_entered => not painting.is_withdrawn
      :numbered(numbered) => numbered.has(index + 1)
    }

    now[index].is_away == if is_meant { is_away } else { painting.is_away }
  }
}

pub fn list(class: Class) -> Text {
  claim result == class.entered().flat_map(number => list_line_for(class, number))

  var text = ""
  for number in class.entered() {
    text.add("{caption(class, number)}{if class.is_away(number) { " (away)" } else { "" }}\n")
  }

  text
}

spec fn list_line_for(class: Class, number: PaintingNumber) -> [u8] {
  painting = class.paintings.get(number - 1) else return []
  caption_for(class, number) + if painting.is_away { " (away)\n".bytes } else { "\n".bytes }
}

pub fn record(edit class: Class, choices: [Choice]) -> Text {
  claim class.students == old class.students and class.paintings == old class.paintings
  claim if succeeds { adds_choices(old class.ballots, class.ballots, choices) }

  // It says to erase a ballot only if that has a saved choice, which this command doesn't give too.
  claim if fails :answered_otherwise(number) {
    (old class.ballots)[number - 1].choice is some(saved) and not gives(choices, number, saved)
  }

  // It says that a ballot is given twice just when the command has both of its paintings.
  claim (fails :given_twice(_))
    == any index, ballot in old class.ballots { gives_both(choices, index + 1, ballot.question) }

  claim if fails :given_twice(number) {
    gives_both(choices, number, (old class.ballots)[number - 1].question)
  }

  if find_given_twice(class.ballots, choices) is some(number) { fail Refusal.given_twice(number) }

  var new_count = 0
  for at, choice in choices {
    invariant adds_choices(old class.ballots, class.ballots, choices[..at])

    if class.record(choice.ballot, choice.painting) { new_count += 1 }
  }

  repeats = choices.size - new_count
  note = if repeats > 0 { ", and skipped {repeats} recorded before" } else { "" }
  "Recorded {new_count.with_noun("choice")}{note}.\n"
}

// Returns the first ballot that has both of its paintings among these choices.
fn find_given_twice(saved: [Ballot], choices: [Choice]) -> BallotNumber? {
  claim if result is some(number) {
    1 <= number <= saved.size and gives_both(choices, number, saved[number - 1].question)
  } else {
    every index, ballot in saved { not gives_both(choices, index + 1, ballot.question) }
  }

  given = Set.of(choices)
  for index, ballot in saved {
    has_low = given.has(Choice { ballot: index + 1, painting: ballot.question.low })
    has_high = given.has(Choice { ballot: index + 1, painting: ballot.question.high })
    if has_low and has_high { return index + 1 }
  }

  none
}

spec fn gives(choices: [Choice], ballot: BallotNumber, painting: PaintingNumber) -> Bool {
  any typed in choices { typed.ballot == ballot and typed.painting == painting }
}

spec fn gives_both(choices: [Choice], ballot: BallotNumber, question: Question) -> Bool {
  gives(choices, ballot, question.low) and gives(choices, ballot, question.high)
}

// Each of these choices is on its ballot, and no other choice was added, changed or lost.
pub spec fn adds_choices(was: [Ballot], now: [Ballot], choices: [Choice]) -> Bool {
  was.size == now.size
    and (every typed in choices {
      now.get(typed.ballot - 1) is some(ballot) and ballot.choice == typed.painting
    })
    and every index, ballot in was {
      now[index].question == ballot.question
        and (now[index].choice == ballot.choice
          or (ballot.choice is none and any typed in choices { typed.ballot == index + 1 }))
    }
}

pub fn erase(edit class: Class, ballot: BallotNumber) -> Text {
  class.erase(ballot)
  "Ballot {ballot} is blank.\n"
}

pub fn select(class: Class) -> Text {
  // It says which paintings hang, and nothing else that the votes decide.
  claim succeeds == (selection.select(class) succeeds)
  claim if succeeds {
    hung = selection.select(class)
    result
      == "The exhibition: {hung.size.with_noun("painting")}, ".bytes
        + "in the order they were entered\n\n".bytes
        + captions_for(class, hung)
  }

  hanging = selection.select(class)
  heading = "The exhibition: {hanging.size.with_noun("painting")}, in the order they were entered"
  "{heading}\n\n{captions(class, hanging)}"
}

fn captions(class: Class, numbers: [PaintingNumber]) -> Text {
  claim result == captions_for(class, numbers)

  var text = ""
  for number in numbers { text.add("{caption(class, number)}\n") }
  text
}

fn caption(class: Class, number: PaintingNumber) -> Text {
  painting = class.paintings[number - 1]
  "No. {number}: {painting.title}, by {class.students[painting.painter].name}"
}

spec fn captions_for(class: Class, numbers: [PaintingNumber]) -> [u8] {
  numbers.flat_map(number => caption_for(class, number) + "\n".bytes)
}

spec fn caption_for(class: Class, number: PaintingNumber) -> [u8] {
  painting = class.paintings.get(number - 1) else return []
  "No. {number}: {painting.title}, by {class.students[painting.painter].name}".bytes
}

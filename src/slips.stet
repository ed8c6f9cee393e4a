// Lays out ballots for printing. They show numbers only, so that no title or name sways a judge.
import ./class { BallotNumber, Class, StudentId }

const cut_line = "- - - - - - - - - - - - - - - - - - - - - - - - - - - - - -\n"

// Returns a slip for each of the judges who has a ballot among these.
pub fn sheet(class: Class, judges: [StudentId], ballots: [BallotNumber]) -> Text {
  var text: Text = cut_line
  for judge in judges {
    theirs = ballots.filter(number => class.ballots[number - 1].question.judge == judge)
    if theirs.is_empty() { continue }
    text.add("\nFor {class.students[judge].name}: which should hang? Circle one on each line.\n\n")
    for number in theirs { text.add(line(class, number)) }
    text.add("\n{cut_line}")
  }

  text
}

fn line(class: Class, number: BallotNumber) -> Text {
  // People lean toward the first of two, so the older painting isn't always put there.
  question = class.ballots[number - 1].question
  (left, right) = if number % 2 == 1 {
    (question.low, question.high)
  } else {
    (question.high, question.low)
  }

  "  Ballot {"{number}:".pad_end(7)} No. {"{left}".pad_end(3)}  or   No. {right}\n"
}

// Lays out ballots for printing. They show numbers only, so that no title or name sways a judge.
import ./class { BallotNumber, Class, StudentId }

const cut_line = "- - - - - - - - - - - - - - - - - - - - - - - - - - - - - -\n"

// Returns a slip for each of the judges who has a ballot among these.
pub fn sheet(class: Class, judges: [StudentId], ballots: [BallotNumber]) -> Text {
  claim result == sheet_for(class, judges, ballots)

  var text: Text = cut_line
  for judge in judges { text.add(slip(class, judge, ballots)) }
  text
}

fn slip(class: Class, judge: StudentId, ballots: [BallotNumber]) -> Text {
  claim result == slip_for(class, judge, ballots)

  theirs = ballots.filter(number => class.ballots[number - 1].question.judge == judge)
  if theirs.is_empty() { return "" }
  var lines = ""
  for number in theirs { lines.add(line(class, number)) }
  name = class.students[judge].name
  "\nFor {name}: which should hang? Circle one on each line.\n\n{lines}\n{cut_line}"
}

fn line(class: Class, number: BallotNumber) -> Text {
  claim result == line_for(class, number)

  // People lean toward the first of two, so the older painting isn't always put there.
  question = class.ballots[number - 1].question
  (left, right) = if number % 2 == 1 {
    (question.low, question.high)
  } else {
    (question.high, question.low)
  }

  "  Ballot {"{number}:".pad_end(7)} No. {"{left}".pad_end(3)}  or   No. {right}\n"
}

// All that a sheet says.
pub spec fn sheet_for(class: Class, judges: [StudentId], ballots: [BallotNumber]) -> [u8] {
  cut_line.bytes + judges.flat_map(judge => slip_for(class, judge, ballots))
}

// Under a student's name are the ballots whose judge they are, and no others.
spec fn slip_for(class: Class, judge: StudentId, ballots: [BallotNumber]) -> [u8] {
  student = class.students.get(judge) else return []
  theirs = ballots.filter(number => class.ballots.get(number - 1)?.question.judge == judge)
  if theirs.is_empty() { return [] }
  "\nFor {student.name}: which should hang? Circle one on each line.\n\n".bytes
    + theirs.flat_map(number => line_for(class, number))
    + "\n{cut_line}".bytes
}

// A line has a ballot's number and its two paintings, in an order that says nothing about votes.
spec fn line_for(class: Class, number: BallotNumber) -> [u8] {
  ballot = class.ballots.get(number - 1) else return []
  left = if number % 2 == 1 { ballot.question.low } else { ballot.question.high }
  right = if number % 2 == 1 { ballot.question.high } else { ballot.question.low }
  "  Ballot ".bytes
    + "{number}:".bytes.pad_end(7, ' ')
    + " No. ".bytes
    + "{left}".bytes.pad_end(3, ' ')
    + "  or   No. {right}\n".bytes
}

// Lays out ballots for printing. They show numbers only, so that no title or name sways a judge.
import ./class { BallotNumber, Class, PaintingNumber, Question, StudentId }

const cut_line = "- - - - - - - - - - - - - - - - - - - - - - - - - - - - - -\n"
const numbers_per_line = 10

// Returns the paintings to set out, and a slip for each of the judges who has a ballot among these.
pub fn sheet(class: Class, judges: [StudentId], ballots: [BallotNumber]) -> Text {
  claim result == sheet_for(class, judges, ballots)

  lefts = sides(class)
  var text = set_out(paintings_on(class, ballots)) + cut_line
  for judge in judges { text.add(slip(class, lefts, judge, ballots)) }
  text
}

// Which of a ballot's two paintings is printed on the left.
type OnLeft = older | newer

// People lean toward the first of two. So the left goes to the painting that's further behind in
// turns on the left, and where they're level, the older and the newer alternate. Only earlier
// ballots count, and not their choices, so a ballot that's printed again reads as it did.
fn sides(class: Class) -> List<OnLeft> {
  claim result.size == class.ballots.size

  // How many more times each painting has been on the left than on the right.
  var leads = List.filled(class.paintings.size, 0)
  var lefts = List<OnLeft>(), is_olders_turn = true
  for ballot in class.ballots {
    Question { low, high, .. } = ballot.question
    is_level = leads[low - 1] == leads[high - 1]
    is_older_left = if is_level { is_olders_turn } else { leads[low - 1] < leads[high - 1] }
    if is_level { is_olders_turn = not is_olders_turn }

    leads[low - 1] += if is_older_left { 1 } else { -1 }
    leads[high - 1] += if is_older_left { -1 } else { 1 }
    lefts.push(if is_older_left { :older } else { :newer })
  }

  lefts
}

// Returns each painting on these ballots once, in the order of the numbers.
fn paintings_on(class: Class, ballots: [BallotNumber]) -> List<PaintingNumber> {
  claim result == paintings_for(class, ballots)

  questions = ballots.map(number => class.ballots[number - 1].question)
  class.entered().filter(painting => questions.any(question => question.is_about(painting)))
}

fn set_out(paintings: [PaintingNumber]) -> Text {
  claim result == set_out_for(paintings)

  var text = ""
  for at, painting in paintings {
    text.add(if at % numbers_per_line == 0 { "Set out: " } else { ", " })
    text.add("{painting}")
    if (at + 1) % numbers_per_line == 0 or at + 1 == paintings.size { text.add("\n") }
  }

  text
}

fn slip(class: Class, lefts: [OnLeft], judge: StudentId, ballots: [BallotNumber]) -> Text {
  claim result == slip_for(class, lefts, judge, ballots)

  theirs = ballots.filter(number => class.ballots[number - 1].question.judge == judge)
  if theirs.is_empty() { return "" }
  var lines = ""
  for number in theirs { lines.add(line(class, lefts, number)) }
  name = class.students[judge].name
  "\nFor {name}: which should hang? Circle one on each line.\n\n{lines}\n{cut_line}"
}

fn line(class: Class, lefts: [OnLeft], number: BallotNumber) -> Text {
  claim result == line_for(class, lefts, number)

  question = class.ballots[number - 1].question
  (left, right) = if lefts[number - 1] == :older {
    (question.low, question.high)
  } else {
    (question.high, question.low)
  }

  "  Ballot {"{number}:".pad_end(7)} No. {"{left}".pad_end(3)}  or   No. {right}\n"
}

// All that a sheet says.
pub spec fn sheet_for(class: Class, judges: [StudentId], ballots: [BallotNumber]) -> [u8] {
  set_out_for(paintings_for(class, ballots))
    + cut_line.bytes
    + judges.flat_map(judge => slip_for(class, sides(class), judge, ballots))
}

spec fn paintings_for(class: Class, ballots: [BallotNumber]) -> [PaintingNumber] {
  class.entered().filter(painting => any number in ballots {
    class.ballots.get(number - 1) is some(ballot)
      and (ballot.question.low == painting or ballot.question.high == painting)
  })
}

// There are ten to a line, and no line ends with a comma.
spec fn set_out_for(paintings: [PaintingNumber]) -> [u8] {
  range_list(0, paintings.size).flat_map(at => {
    (if at % 10 == 0 { "Set out: ".bytes } else { ", ".bytes })
      + "{paintings[at]}".bytes
      + if at % 10 == 9 or at == paintings.size - 1 { "\n".bytes } else { [] }
  })
}

// Under a student's name are the ballots whose judge they are, and no others.
spec fn slip_for(class: Class, lefts: [OnLeft], judge: StudentId, ballots: [BallotNumber]) -> [u8] {
  student = class.students.get(judge) else return []
  theirs = ballots.filter(number => class.ballots.get(number - 1)?.question.judge == judge)
  if theirs.is_empty() { return [] }
  "\nFor {student.name}: which should hang? Circle one on each line.\n\n".bytes
    + theirs.flat_map(number => line_for(class, lefts, number))
    + "\n{cut_line}".bytes
}

// A line has a ballot's number and its two paintings, whichever of them is on the left.
spec fn line_for(class: Class, lefts: [OnLeft], number: BallotNumber) -> [u8] {
  ballot = class.ballots.get(number - 1) else return []
  on_left = lefts.get(number - 1) else return []
  left = if on_left == :older { ballot.question.low } else { ballot.question.high }
  right = if on_left == :older { ballot.question.high } else { ballot.question.low }
  "  Ballot ".bytes
    + "{number}:".bytes.pad_end(7, ' ')
    + " No. ".bytes
    + "{left}".bytes.pad_end(3, ' ')
    + "  or   No. {right}\n".bytes
}

// Builds classes and panels for the other modules' tests.
import ./class { Class, PaintingNumber, Question, StudentId }
import ./panels { Attendance, Panel }

pub const everyone: Attendance = :all_but([])

// Every student judges, on one sheet.
pub fn whole_panel(class: Class, per_judge: Int) -> Panel { Panel.of(class, everyone, per_judge) }

// Student i enters `painting_counts[i]` paintings, which are numbered student by student.
pub fn class_of(painting_counts: [Int]) -> Class {
  var class = Class.new()
  for student, count in painting_counts {
    _ = class.join("Student {student}")
    for _ in 0..count {
      _ = class.enter("Student {student}", "Study {class.paintings.size}")
    }
  }

  class
}

// Records a vote by the first student who may still judge this pair.
pub fn vote(edit class: Class, winner: PaintingNumber, loser: PaintingNumber) {
  for judge in 0..class.students.size {
    if not (class.may_judge(judge, winner) and class.may_judge(judge, loser)) { continue }
    ballot = class.issue(Question.of(judge, winner, loser))
    if class.ballots[ballot - 1].choice is none {
      _ = class.record(ballot, winner)
      return
    }
  }

  panic("nobody is left to judge this pair")
}

// Each painting beats the next by three votes to one.
pub fn vote_in_order(edit class: Class, best_first: [PaintingNumber]) {
  for i in 1..best_first.size {
    for _ in 0..3 { vote(edit class, best_first[i - 1], best_first[i]) }
    vote(edit class, best_first[i], best_first[i - 1])
  }
}

// Gives a painting to this student, after erasing their choices on it as an organizer would.
pub fn hand_over(edit class: Class, number: PaintingNumber, student: StudentId) {
  for index, ballot in copy class.ballots {
    if ballot.question.judge == student and ballot.question.is_about(number) {
      class.erase(index + 1)
    }
  }

  class.reassign(number, class.students[student].name)
}

pub fn numbers(first: Int, last: Int) -> List<PaintingNumber> {
  List.filled_by(last - first + 1, i => first + i)
}

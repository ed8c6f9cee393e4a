import ./classes { class_of, hand_over, numbers, vote, vote_in_order, whole_panel }

fn panel_of(judges: [StudentId], per_judge: Int) -> Panel {
  Panel { judges, per_judge, are_named: false }
}

fn appearances(questions: [Question], number: PaintingNumber) -> Int {
  questions.count(question => question.low == number or question.high == number)
}

type PaintingCount = Int where 0 <= it <= 3
type PerJudge = Int where 1 <= it <= 12
type Seat = Int where 0 <= it <= 3
type Reply = low | high | lost

test "each judge gets their share of the pairs that they may still be asked" (
  counts: [PaintingCount; 4],
  weeks: [(PerJudge, [Reply; 5], u8, [Bool; 12]?, [Seat?; 12]?); 4],
) {
  var class = class_of(counts.map(count => Int(count)))
  for (per_judge, replies, withdrawn, marks, painters) in weeks {
    for number in class.entered() {
      if painters is some(seats) and seats[number - 1] is some(seat) {
        hand_over(edit class, number, seat)
      }
    }

    for number in class.entered() { class.mark(number, marks is some(away) and away[number - 1]) }
    questions = plan(class, whole_panel(class, per_judge))
    for judge in 0..class.students.size {
      var allowed = List<Question>()
      for high, b in class.paintings {
        for low, a in class.paintings[..high] {
          if a.painter == judge or b.painter == judge or a.is_withdrawn or b.is_withdrawn {
            continue
          }

          if a.is_away or b.is_away { continue }
          allowed.push(Question { low: low + 1, high: high + 1, judge })
        }
      }

      for ballot in class.ballots {
        if ballot.choice is not none { allowed.retain(question => question != ballot.question) }
      }

      theirs = questions.filter(question => question.judge == judge)
      expect theirs.size == min(per_judge, allowed.size) and Set.of(theirs).size == theirs.size
      expect theirs.all(question => allowed.has(question))
    }

    for index, question in questions {
      ballot = class.issue(question)
      match replies[index % replies.size] {
        :low => _ = class.record(ballot, question.low)
        :high => _ = class.record(ballot, question.high)
        :lost => {}
      }
    }

    if class.is_entered(withdrawn) { class.withdraw(withdrawn) }
  }
}

test "asking for more questions than there are gives them all" {
  expect plan(class_of([2, 1, 0]), panel_of([0, 1, 2], Int.max_value())).size == 4
}

test "the first round shows every painting equally often" {
  class = class_of(List.filled(15, 3))
  questions = plan(class, whole_panel(class, 3))
  for number in 1..=45 { expect appearances(questions, number) == 2 }
}

test "a newcomer gets its hearing in one round, from different judges" {
  var class = class_of(List.filled(10, 3))
  vote_in_order(edit class, numbers(1, 30))
  (newcomer, _) = class.enter("Student 0", "Late")
  questions = plan(class, whole_panel(class, 1))
  expect appearances(questions, newcomer) >= 4
}

test "an unbeaten painting that would be left out is asked about first" {
  var class = class_of(List.filled(20, 1))
  vote_in_order(edit class, numbers(2, 20))
  (newcomer, _) = class.enter("Student 0", "Late")
  for loser in 2..=12 { vote(edit class, 1, loser) }
  for loser in 17..=20 { vote(edit class, newcomer, loser) }
  expect appearances(plan(class, panel_of([5], 1)), newcomer) == 1
}

test "when all have been heard, the questions are about the cutoff" {
  var class = class_of([40] + List.filled(12, 0))
  for _ in 0..3 { vote_in_order(edit class, numbers(1, 40)) }
  questions = plan(class, whole_panel(class, 1))
  expect questions.size == 12
  expect questions.all(question => 14 <= question.low and question.high <= 27)
}

test "a student's own paintings are a close call, however far they are from the top" {
  var class = class_of(List.filled(19, 1) + [2])
  vote_in_order(edit class, numbers(1, 21))
  expect plan(class, panel_of([10], 1)) == [Question.of(10, 20, 21)]
}

test "the cutoff is the whole class's, even when the favorites are away" {
  var class = class_of([40] + List.filled(12, 0))
  for _ in 0..3 { vote_in_order(edit class, numbers(1, 40)) }
  for number in numbers(1, 13) + [20] { class.mark(number, is_away: true) }
  questions = plan(class, whole_panel(class, 1))
  expect questions.size == 12 and appearances(questions, 20) == 0
  expect questions.all(question => 14 <= question.low and question.high <= 27)
}

test "a newcomer gets its hearing from the paintings that are here" {
  var class = class_of(List.filled(10, 3))
  vote_in_order(edit class, numbers(1, 30))
  for number in 1..=30 { class.mark(number, is_away: number % 2 == 0) }
  (newcomer, _) = class.enter("Student 0", "Late")
  expect appearances(plan(class, whole_panel(class, 1)), newcomer) >= 4
}

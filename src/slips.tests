import random
import ./classes { class_of, everyone }
import ./rounds
import ./sheets { Line, lines_on }

test "a late painting comes first on about half of its ballots, whatever --each is" {
  var class = class_of(List.filled(14, 3))
  for _ in 0..8 {
    for line in lines_on(rounds.ballots(edit class, everyone, 4)) {
      _ = class.record(line.ballot, if line.ballot % 5 == 0 { line.high() } else { line.low() })
    }
  }

  (late, _) = class.enter("Student 0", "Late")
  lines = lines_on(rounds.ballots(edit class, everyone, each(2..=6)))
  expect lines.count(line => line.is_about(late)) == 13
  expect 4 <= lines.count(line => line.left == late) <= 9
}

type StudentCount = Int where 3 <= it <= 20
type PaintingsEach = Int where 1 <= it <= 3
type PerJudge = Int where 1 <= it <= 8

// Five is the most that's still about half of thirteen: nine on one side, and four on the other.
const greatest_lead = 5

test "all through a term, each painting has come first on about half of its ballots" (
  student_count: StudentCount,
  paintings_each: PaintingsEach,
  per_judge: PerJudge,
  is_one_at_a_time: Bool,
  seed: Int,
) {
  set_time_limit(120s)
  var class = class_of(List.filled(student_count, paintings_each)), rng = random.new(seed)
  var printed = Map<BallotNumber, Line>()
  for week in 0..8 {
    _ = class.enter("Student {rng.below(student_count)}", "Late {week}")
    judges = rng.sample(class.students.map(student => student.name), rng.between(1, student_count))
    for named in judges.chunks(if is_one_at_a_time { 1 } else { judges.size }) {
      sheet = rounds.ballots(edit class, :named(named), per_judge) catch :nothing_to_ask { "" }
      for line in lines_on(sheet) {
        // A ballot that's printed again reads as it did.
        expect printed.get_or_insert(line.ballot, line) == line
        if rng.chance(0.8) {
          _ = class.record(line.ballot, if rng.chance(0.2) { line.high() } else { line.low() })
        }
      }
    }

    for number in class.entered() {
      lefts = printed.count((_, line) => line.left == number)
      rights = printed.count((_, line) => line.right == number)
      expect (lefts - rights).abs() <= greatest_lead
    }
  }
}

test "the newer of two paintings is first about half the time, even on its first ballot" {
  per_judge = each(1..=6)
  var lines = List<Line>(), debuts = List<Line>()
  for student_count in 5..=14 {
    var class = class_of(List.filled(student_count, 2))
    for week in 0..10 {
      (late, _) = class.enter("Student {week % student_count}", "Late {week}")
      round = lines_on(rounds.ballots(edit class, everyone, per_judge))
      for line in round { _ = class.record(line.ballot, line.low()) }
      if round.first_where(line => line.is_about(late)) is some(debut) { debuts.push(debut) }
      lines.extend(round)
    }
  }

  expect 45 <= percent_newer_left(lines) <= 55
  expect 35 <= percent_newer_left(debuts) <= 65
}

fn percent_newer_left(lines: [Line]) -> Int {
  100 * lines.count(line => line.left > line.right) / lines.size
}

import ./classes { class_of }
import ./commands
import ./sheets { Line, lines_on }

test "a late painting comes first on about half of its ballots, whatever --each is" {
  var class = class_of(List.filled(14, 3))
  for _ in 0..8 {
    for line in lines_on(commands.ballots(edit class, [], [], 4)) {
      _ = class.record(line.ballot, if line.ballot % 5 == 0 { line.high() } else { line.low() })
    }
  }

  (late, _) = class.enter("Student 0", "Late")
  lines = lines_on(commands.ballots(edit class, [], [], each(2..=6)))
  expect lines.count(line => line.is_about(late)) == 13
  expect 4 <= lines.count(line => line.left == late) <= 9
}

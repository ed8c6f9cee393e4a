// Reads printed slips as a judge would, for the other modules' tests.
import ./class { BallotNumber, PaintingNumber }

pub data Line { judge: Text, ballot: BallotNumber, left: PaintingNumber, right: PaintingNumber }

pub fn lines_on(sheet: Str) -> List<Line> {
  var judge = "", lines = List<Line>()
  for line in sheet.lines() {
    if line.strip_prefix("For ") is some(rest) { judge = rest.cut(':').0 }
    ["Ballot", label, "No.", first, "or", "No.", second] = line.words().list() else continue
    [ballot, left, right] = [label.trim_suffix(":"), first, second].filter_map(
      word => word.to_int()
    ) else panic("a line has three numbers")

    lines.push(Line { judge, ballot, left, right })
  }

  lines
}

pub fn Line.low(self) -> PaintingNumber { min(@left, @right) }
pub fn Line.high(self) -> PaintingNumber { max(@left, @right) }
pub fn Line.is_about(self, number: PaintingNumber) -> Bool { @left == number or @right == number }

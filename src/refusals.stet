// Why a command may be refused, and what the organizer is told.
import ./class { BallotNumber, PaintingNumber }

pub type Refusal =
  | unknown_student(Text)
  | unknown_painting(PaintingNumber)
  | withdrawn_painting(PaintingNumber)
  | title_taken(PaintingNumber)
  | voted_on(student: Text, painting: PaintingNumber, ballots: List<BallotNumber>)
  | unknown_ballot(BallotNumber)
  | void_ballot(BallotNumber)
  | not_on_ballot(ballot: BallotNumber, painting: PaintingNumber)
  | answered_otherwise(BallotNumber)
  | given_twice(BallotNumber)
  | nothing_to_ask
  | nothing_here_to_ask

pub Refusal is Shown {
  fn text(self) -> Text {
    match self {
      :unknown_student(name) => "{name} hasn't joined the class"
      :unknown_painting(painting) => "there's no painting No. {painting}"
      :withdrawn_painting(painting) => "No. {painting} is withdrawn"
      :title_taken(painting) =>
        "No. {painting} is entered with the same painter and title, so withdraw that first"
      :voted_on(student, painting, ballots) =>
        "{student} has voted on No. {painting}, and nobody may judge their own painting, so first "
          + "erase {ballots.map(ballot => "ballot {ballot}").join(" and ")}"
      :unknown_ballot(ballot) => "there's no ballot {ballot}"
      :void_ballot(ballot) =>
        "ballot {ballot} has a painting that's now its judge's, so leave it out"
      :not_on_ballot(ballot, painting) => "No. {painting} isn't on ballot {ballot}"
      :answered_otherwise(ballot) =>
        "ballot {ballot} has another choice already, so erase that first"
      :given_twice(ballot) => "ballot {ballot} is given twice, with different choices"
      :nothing_to_ask =>
        "these judges have no pair left to compare: enter more paintings, or have a guest join"
      :nothing_here_to_ask => "these judges have no pair left among the paintings that are here: "
        + "run `exhibit bring` to see what's needed from home"
    }
  }
}

// How a class is saved, and the check that a file has to pass before it's used as one.
part of class

pub Class is Json { is_saved = true }

// What a file holds, before it has been checked against the rules.
pub data SavedClass {
  students: List<Student> = [],
  paintings: List<Painting> = [],
  ballots: List<Ballot> = [],
}

pub Class is StandIn {
  rejection = "has the same name twice, or a painting or a ballot that the rules don't allow"

  fn stand_in(self) -> SavedClass {
    SavedClass { students: @students, paintings: @paintings, ballots: @ballots }
  }

  fn from_stand_in(take saved: SavedClass) -> Class? {
    SavedClass { students, paintings, ballots } = take saved
    is_valid = are_distinct(students.map(student => names.key(student.name)))
      and are_distinct(ballots.map(ballot => ballot.question))
      and paintings.all(painting => 0 <= painting.painter < students.size)
      and ballots.all(ballot => {
        Question { high, judge, .. } = ballot.question
        0 <= judge < students.size
          and high <= paintings.size
          and ballot.is_void == is_on_own_painting(paintings, ballot.question)
          and (not ballot.is_void or ballot.choice is none)
      })

    if is_valid { Class { students, paintings, ballots } } else { none }
  }
}

fn are_distinct<T: Key + Copy>(items: [T]) -> Bool {
  claim result == items.all_distinct(item => item)

  Set.of(items).size == items.size
}

// Checking a file never refuses or alters a class that the program saved.
pub proof fn reads_back(class: Class) { claim Class.from_stand_in(class.stand_in()) == class }

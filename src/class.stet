// All that's remembered about a class from week to week.
part class_file

import json { Json }
import ./names { Name }
import ./refusals { Refusal }

// A student's position in `Class.students`.
pub type StudentId = Int

// The number that's pinned to a painting. The first is 1, and none is used twice.
pub type PaintingNumber = Int

// The number that's printed on a ballot. The first is 1, and none is used twice.
pub type BallotNumber = Int

pub data Student { name: Name, has_left: Bool = false }

pub data Painting {
  painter: StudentId,
  title: Name,
  is_withdrawn: Bool = false,
  is_away: Bool = false,  // It isn't in the room, so nobody can judge it.
}

// The lower number comes first, so that there's only one way to write a pair.
pub data Question { low: PaintingNumber, high: PaintingNumber, judge: StudentId }
  where 1 <= low < high

pub data Ballot {
  question: Question,
  choice: PaintingNumber? = none,  // It's none until the ballot comes back.
  is_void: Bool = false,  // Since it was printed, one of its paintings has become its judge's.
} where choice is none or choice == question.low or choice == question.high

pub data Vote { winner: PaintingNumber, loser: PaintingNumber }

pub type Class {
  pub readonly students: List<Student> = [],
  pub readonly paintings: List<Painting> = [],
  pub readonly ballots: List<Ballot> = [],
}
  claim every painting in @paintings { 0 <= painting.painter < @students.size }
  claim every ballot in @ballots {
    0 <= ballot.question.judge < @students.size and ballot.question.high <= @paintings.size
  }

  // One name is one student. The other rules know a student only by their position.
  claim @students.all_distinct(student => names.key(student.name))

  // Nobody judges their own painting. A ballot that asks them to is void, and stays blank.
  claim every ballot in @ballots {
    ballot.is_void
      == (@paintings[ballot.question.low - 1].painter == ballot.question.judge
        or @paintings[ballot.question.high - 1].painter == ballot.question.judge)
  }

  claim every ballot in @ballots { not ballot.is_void or ballot.choice is none }

  // Nobody has two ballots on one pair, and a ballot holds one choice, so nobody is counted twice.
  claim every later in 0..@ballots.size {
    every earlier in 0..later { @ballots[earlier].question != @ballots[later].question }
  }

  // A ballot's number always means the same question, and only `erase` undoes a choice.
  claim every method { keeps_questions(old @ballots, @ballots) }
  claim every method except [erase] { keeps_choices(old @ballots, @ballots) }

  // A position always means the same student, and a number the same painting. Only `reassign`
  // changes its painter.
  claim every method { keeps_names(old @students, @students) }
  claim every method { keeps_titles(old @paintings, @paintings) }
  claim every method except [reassign] { keeps_painters(old @paintings, @paintings) }

  // Only `withdraw` takes a painting out, only `restore` puts it back, and only `enter` adds one.
  claim every method except [withdraw, restore] { keeps_entries(old @paintings, @paintings) }
  claim every method except [enter] { @paintings.size == old @paintings.size }

  // Only `mark` changes whether a painting is away, and a new one is here.
  claim every method except [mark] { keeps_marks(old @paintings, @paintings) }

  // A student's entered paintings have different titles, unless a file came with two the same.
  claim every method {
    not has_distinct_titles(old @paintings) or has_distinct_titles(@paintings)
  }

// The rules on judging as a student would put them: by name, and not by position.
pub proof fn judging_is_fair_by_name(class: Class) {
  claim every ballot in class.ballots {
    every number in [ballot.question.low, ballot.question.high] {
      (ballot.is_void and ballot.choice is none)
        or names.key(class.students[ballot.question.judge].name)
          != names.key(class.students[class.paintings[number - 1].painter].name)
    }
  }

  claim class.ballots.all_distinct(ballot => {
    Question { low, high, judge } = ballot.question
    (names.key(class.students[judge].name), low, high)
  })
}

pub spec fn keeps_questions(was: [Ballot], now: [Ballot]) -> Bool {
  was.size <= now.size and every i in 0..was.size { now[i].question == was[i].question }
}

spec fn keeps_choices(was: [Ballot], now: [Ballot]) -> Bool {
  was.size <= now.size
    and every i in 0..was.size { was[i].choice is none or now[i].choice == was[i].choice }
}

pub spec fn keeps_names(was: [Student], now: [Student]) -> Bool {
  was.size <= now.size and every i in 0..was.size { now[i].name == was[i].name }
}

pub spec fn keeps_titles(was: [Painting], now: [Painting]) -> Bool {
  was.size <= now.size and every i in 0..was.size { now[i].title == was[i].title }
}

pub spec fn keeps_painters(was: [Painting], now: [Painting]) -> Bool {
  was.size <= now.size and every i in 0..was.size { now[i].painter == was[i].painter }
}

spec fn keeps_entries(was: [Painting], now: [Painting]) -> Bool {
  was.size <= now.size and every i in 0..was.size { now[i].is_withdrawn == was[i].is_withdrawn }
}

pub spec fn keeps_marks(was: [Painting], now: [Painting]) -> Bool {
  every i, painting in now { painting.is_away == (i < was.size and was[i].is_away) }
}

spec fn has_distinct_titles(paintings: [Painting]) -> Bool {
  every i, a in paintings {
    every j, b in paintings { i == j or a.is_withdrawn or not holds_title_of(b, a) }
  }
}

spec fn holds_title_of(other: Painting, painting: Painting) -> Bool {
  not other.is_withdrawn
    and other.painter == painting.painter
    and names.key(other.title) == names.key(painting.title)
}

pub fn Class.new() -> Class { Class {} }

fn Class.find_student(self, name: Str) -> StudentId? {
  @students.find_where(student => names.is_same(student.name, name))
}

pub fn Class.student_named(self, name: Str) -> StudentId {
  claim succeeds == any student in @students { names.key(student.name) == names.key(name) }
  claim if succeeds {
    0 <= result < @students.size and every id, student in @students {
      (names.key(student.name) == names.key(name)) == (id == result)
    }
  }

  @find_student(name) else fail Refusal.unknown_student(name)
}

// Returns false if the student was in the class already.
pub fn Class.join(edit self, name: Name) -> Bool {
  if @find_student(name) is some(id) { return replace(edit @students[id].has_left, false) }
  @students.push(Student { name })
  true
}

// A student who leaves gets no more ballots. Their paintings and their votes stay.
pub fn Class.leave(edit self, name: Str) {
  id = @student_named(name)
  @students[id].has_left = true
}

// Returns the painting's number, and whether it's new. Entering it again changes nothing.
pub fn Class.enter(edit self, student: Str, title: Name) -> (PaintingNumber, Bool) {
  claim succeeds == any known in @students { names.key(known.name) == names.key(student) }
  claim if fails { identical(self, old self) }

  // The number is that of an entered painting with this title, by the student with this name.
  claim if succeeds {
    @is_entered(result.0)
      and names.key(@paintings[result.0 - 1].title) == names.key(title)
      and names.key(@students[@paintings[result.0 - 1].painter].name) == names.key(student)
  }

  claim if succeeds { @paintings.size == old @paintings.size + Int(result.1) }

  painter = @student_named(student)
  if @find_entry(painter, title) is some(number) { return (number, false) }
  @paintings.push(Painting { painter, title })
  (@paintings.size, true)
}

fn Class.find_entry(self, painter: StudentId, title: Str) -> PaintingNumber? {
  index = try @paintings.find_where(painting => {
    painting.painter == painter
      and not painting.is_withdrawn
      and names.is_same(painting.title, title)
  })

  index + 1
}

// Returns the position in `paintings` for a number that the organizer typed.
fn Class.index_of(self, number: PaintingNumber) -> Int {
  if not (1 <= number <= @paintings.size) { fail Refusal.unknown_painting(number) }
  number - 1
}

fn Class.index_of_entered(self, number: PaintingNumber) -> Int {
  index = @index_of(number)
  if @paintings[index].is_withdrawn { fail Refusal.withdrawn_painting(number) }
  index
}

pub fn Class.withdraw(edit self, number: PaintingNumber) {
  claim succeeds == (1 <= number <= @paintings.size)
  claim every index, painting in old @paintings {
    @paintings[index].is_withdrawn == (painting.is_withdrawn or index + 1 == number)
  }

  index = @index_of(number)
  @paintings[index].is_withdrawn = true
}

// Puts a withdrawn painting back. Its ballots were kept, so its votes count again.
pub fn Class.restore(edit self, number: PaintingNumber) {
  claim succeeds
    == ((old @paintings).get(number - 1) is some(painting)
      and not (painting.is_withdrawn
        and any other in old @paintings { holds_title_of(other, painting) }))
  claim if succeeds {
    every index, painting in old @paintings {
      @paintings[index].is_withdrawn == (painting.is_withdrawn and index + 1 != number)
    }
  }

  claim if fails { identical(self, old self) }
  claim if fails :title_taken(other) {
    holds_title_of(@paintings[other - 1], @paintings[number - 1])
  }

  index = @index_of(number)
  Painting { painter, title, is_withdrawn, .. } = @paintings[index]
  if is_withdrawn and @find_entry(painter, title) is some(other) { fail Refusal.title_taken(other) }
  @paintings[index].is_withdrawn = false
}

// Withdrawing a painting and at once restoring it leaves the class as it was. This is only for its
// claim, since a lemma can't make calls that edit.
pub fn restore_undoes_withdraw(class: Class, number: PaintingNumber) -> Bool {
  claim if class.is_entered(number) and has_distinct_titles(class.paintings) { succeeds and result }

  var changed = copy class
  changed.withdraw(number)
  changed.restore(number)
  changed == class
}

// Makes this student the painter of an entered painting. A vote of theirs on it could be neither
// counted nor dropped, so the organizer has to erase that first.
pub fn Class.reassign(edit self, number: PaintingNumber, student: Str) {
  claim succeeds == any id, known in @students {
    names.key(known.name) == names.key(student) and may_become_painter(old self, number, id)
  }

  claim if succeeds { sets_painter(old self, self, number, student) }
  claim if fails { identical(self, old self) }
  claim if @paintings == old @paintings { self == old self }
  claim @ballots.size == old @ballots.size
    and every index, ballot in old @ballots { @ballots[index].choice == ballot.choice }

  // No painting gains or loses a vote by it.
  claim @votes() == (old self).votes()

  index = @index_of_entered(number)
  painting = @paintings[index]
  painter = @student_named(student)
  if painter == painting.painter { return }
  if @find_entry(painter, painting.title) is some(other) { fail Refusal.title_taken(other) }
  answered = @answered_ballots(painter, number)
  if not answered.is_empty() {
    fail Refusal.voted_on(@students[painter].name, number, answered)
  }

  @paintings[index].painter = painter
  for edit ballot in @ballots {
    ballot.is_void = is_on_own_painting(@paintings, ballot.question)
  }
}

// Returns this judge's ballots on this painting that have a choice, whether or not it counts today.
fn Class.answered_ballots(self, judge: StudentId, painting: PaintingNumber) -> List<BallotNumber> {
  claim every number: Int {
    result.has(number)
      == (@ballots.get(number - 1) is some(ballot) and is_vote_on(ballot, judge, painting))
  }

  var numbers = List<BallotNumber>()
  for index, ballot in @ballots {
    Ballot { question, choice, .. } = ballot
    if question.judge == judge and question.is_about(painting) and choice is not none {
      numbers.push(index + 1)
    }
  }

  numbers
}

spec fn is_vote_on(ballot: Ballot, judge: StudentId, painting: PaintingNumber) -> Bool {
  ballot.choice is not none
    and ballot.question.judge == judge
    and (ballot.question.low == painting or ballot.question.high == painting)
}

spec fn may_become_painter(class: Class, number: PaintingNumber, student: StudentId) -> Bool {
  painting = class.paintings.get(number - 1) else return false
  has_title = any other in class.paintings {
    holds_title_of(other, Painting { ..painting, painter: student })
  }

  has_voted = any ballot in class.ballots { is_vote_on(ballot, student, number) }
  not painting.is_withdrawn and (painting.painter == student or not (has_title or has_voted))
}

// This painting is by the student with this name, and the others have the painters that they had.
pub spec fn sets_painter(was: Class, now: Class, number: PaintingNumber, student: Str) -> Bool {
  was.paintings.size == now.paintings.size and every index, painting in now.paintings {
    if index + 1 == number {
      names.key(now.students[painting.painter].name) == names.key(student)
    } else {
      painting.painter == was.paintings[index].painter
    }
  }
}

// Marks an entered painting as away, or as here.
pub fn Class.mark(edit self, number: PaintingNumber, is_away: Bool) {
  claim succeeds == is_in_running(old @paintings, number)
  claim every index, painting in old @paintings {
    @paintings[index].is_away
      == if succeeds and index + 1 == number { is_away } else { painting.is_away }
  }

  index = @index_of_entered(number)
  @paintings[index].is_away = is_away
}

pub fn Class.with_everything_here(self) -> Class {
  claim differ_only_in_marks(self, result)
  claim every painting in result.paintings { not painting.is_away }

  Class { ..self, paintings: @paintings.map(painting => Painting { ..painting, is_away: false }) }
}

pub spec fn differ_only_in_marks(a: Class, b: Class) -> Bool {
  a.students == b.students
    and a.ballots == b.ballots
    and a.paintings.size == b.paintings.size
    and keeps_titles(a.paintings, b.paintings)
    and keeps_painters(a.paintings, b.paintings)
    and keeps_entries(a.paintings, b.paintings)
}

pub fn Class.is_away(self, number: PaintingNumber) -> Bool { @paintings[number - 1].is_away }

// How many of the entered paintings are away.
pub fn Class.away_count(self) -> Int {
  @paintings.count(painting => painting.is_away and not painting.is_withdrawn)
}

pub fn Class.is_entered(self, number: PaintingNumber) -> Bool {
  claim result == is_in_running(@paintings, number)

  1 <= number <= @paintings.size and not @paintings[number - 1].is_withdrawn
}

// Returns the numbers of the paintings that haven't been withdrawn.
pub fn Class.entered(self) -> List<PaintingNumber> {
  claim every number: Int { result.has(number) == @is_entered(number) }
  claim every later in 0..result.size {
    every i in 0..later { result[i] < result[later] }
  }

  var numbers = List<PaintingNumber>()
  for index, painting in @paintings {
    if not painting.is_withdrawn { numbers.push(index + 1) }
  }

  numbers
}

pub fn Question.of(judge: StudentId, a: PaintingNumber, b: PaintingNumber) -> Question {
  Question { low: min(a, b), high: max(a, b), judge }
}

pub fn Question.is_about(self, painting: PaintingNumber) -> Bool {
  @low == painting or @high == painting
}

pub fn Class.may_judge(self, judge: StudentId, painting: PaintingNumber) -> Bool {
  @paintings[painting - 1].painter != judge
}

fn is_on_own_painting(paintings: [Painting], question: Question) -> Bool {
  paintings[question.low - 1].painter == question.judge
    or paintings[question.high - 1].painter == question.judge
}

// Returns the number of the ballot that asks this question. A question that has been asked before
// keeps its ballot, so a lost slip can be printed again, and only one copy of it counts.
pub fn Class.issue(edit self, question: Question) -> BallotNumber {
  require 0 <= question.judge < @students.size, question.high <= @paintings.size
  require @may_judge(question.judge, question.low), @may_judge(question.judge, question.high)
  claim 1 <= result <= @ballots.size and @ballots[result - 1].question == question

  if @ballots.find_where(ballot => ballot.question == question) is some(index) { return index + 1 }
  @ballots.push(Ballot { question })
  @ballots.size
}

// Returns false if this very choice was recorded already.
pub fn Class.record(edit self, number: BallotNumber, choice: PaintingNumber) -> Bool {
  claim succeeds == (1 <= number <= @ballots.size and accepts((old @ballots)[number - 1], choice))
  claim if succeeds { @ballots[number - 1].choice == choice }
  claim if fails { identical(self, old self) }
  claim changes_only(number, old @ballots, @ballots)

  if not (1 <= number <= @ballots.size) { fail Refusal.unknown_ballot(number) }
  ballot = @ballots[number - 1]
  if ballot.is_void { fail Refusal.void_ballot(number) }
  if choice != ballot.question.low and choice != ballot.question.high {
    fail Refusal.not_on_ballot(number, choice)
  }

  if ballot.choice == choice { return false }
  if ballot.choice is not none { fail Refusal.answered_otherwise(number) }
  @ballots[number - 1] = Ballot { ..ballot, choice }
  true
}

// Takes back a choice that was recorded by mistake.
pub fn Class.erase(edit self, number: BallotNumber) {
  claim succeeds == (1 <= number <= @ballots.size)
  claim if succeeds { @ballots[number - 1].choice is none }
  claim changes_only(number, old @ballots, @ballots)

  if not (1 <= number <= @ballots.size) { fail Refusal.unknown_ballot(number) }
  @ballots[number - 1].choice = none
}

spec fn accepts(ballot: Ballot, choice: PaintingNumber) -> Bool {
  not ballot.is_void
    and (choice == ballot.question.low or choice == ballot.question.high)
    and (ballot.choice is none or ballot.choice == choice)
}

spec fn changes_only(number: BallotNumber, was: [Ballot], now: [Ballot]) -> Bool {
  was.size == now.size and every i in 0..was.size { i == number - 1 or now[i] == was[i] }
}

// Returns one vote for each ballot that has come back. A withdrawn painting's ballots don't count,
// since it may have been entered under the wrong name, and then shown to its own painter.
pub fn Class.votes(self) -> List<Vote> {
  // The ballots that count and the votes match one for one, in order.
  spec counted = @ballots.filter(ballot => counts(@paintings, ballot))
  claim result.size == counted.size
    and every i in 0..counted.size { says(counted[i], result[i].winner, result[i].loser) }

  // So no painting is credited with a win that it didn't get, or denied one that it did.
  claim every winner: Int {
    every loser: Int {
      result.count(vote => vote.winner == winner and vote.loser == loser)
        == @ballots.count(ballot => counts(@paintings, ballot) and says(ballot, winner, loser))
    }
  }

  @ballots.filter_map(ballot => {
    winner = try ballot.choice
    Question { low, high, .. } = ballot.question
    if not (@is_entered(low) and @is_entered(high)) { return none }
    Vote { winner, loser: if winner == low { high } else { low } }
  })
}

spec fn counts(paintings: [Painting], ballot: Ballot) -> Bool {
  ballot.choice is not none
    and is_in_running(paintings, ballot.question.low)
    and is_in_running(paintings, ballot.question.high)
}

spec fn is_in_running(paintings: [Painting], number: PaintingNumber) -> Bool {
  paintings.get(number - 1) is some(painting) and not painting.is_withdrawn
}

// Whether the judge chose `winner`, and the ballot's other painting is `loser`.
spec fn says(ballot: Ballot, winner: PaintingNumber, loser: PaintingNumber) -> Bool {
  ballot.choice == winner
    and ballot.question.low == min(winner, loser)
    and ballot.question.high == max(winner, loser)
}

// Plays whole terms with simulated students, who each see a painting's true merit through noise.
import random
import ./class { Class, PaintingNumber, Question }
import ./classes { class_of, whole_panel }
import ./planner
import ./ratings { Rating }
import ./selection
import ./simulations { Simulation, play_until_selection }

type Term { class: Class, merits: List<F64> = [], rng: random.Rng }

Term is Simulation {
  fn has_selection(self) -> Bool {
    not (selection.select(@class) catch _ { [] }).is_empty()
  }
}

fn Term.enter(edit self) {
  _ = @class.enter("Student {@rng.below(@class.students.size)}", "Study {@merits.size}")
  @merits.push(1.5 * @rng.normal())
}

fn Term.answer(edit self, question: Question) {
  lead = @merits[question.low - 1] - @merits[question.high - 1]
  choice = if @rng.chance(1.0 / (1.0 + (-lead).exp())) { question.low } else { question.high }
  ballot = @class.issue(question)
  if @class.ballots[ballot - 1].choice is none { _ = @class.record(ballot, choice) }
}

fn Term.aimed_round(edit self) {
  for question in planner.plan(@class, whole_panel(@class, 3)) { @answer(question) }
}

fn Term.random_round(edit self) {
  for judge in 0..@class.students.size {
    allowed = @class.entered().filter(number => @class.may_judge(judge, number))
    for _ in 0..3 {
      pair = @rng.sample(allowed, 2)
      @answer(Question.of(judge, pair[0], pair[1]))
    }
  }
}

// Twelve weeks, with twenty paintings in the first and five more in each of the next eight.
fn play(seed: Int, student_count: Size, round: fn(edit Term)) -> Term {
  var term = Term { class: class_of(List.filled(student_count, 0)), rng: random.new(seed) }
  for week in 0..12 {
    for _ in 0..if week == 0 { 20 } else if week <= 8 { 5 } else { 0 } { term.enter() }
    round(edit term)
  }

  term
}

fn Term.deserving(self) -> List<PaintingNumber> {
  selection.leaders(@class, @merits.map(score => Rating { score, variance: 1.0 }))
}

// How many of the paintings that should hang wouldn't.
fn Term.mistakes(self) -> Int {
  found = selection.current_leaders(@class)
  @deserving().count(number => not found.has(number))
}

test "aimed ballots make at least a fifth fewer mistakes than random ones" {
  set_time_limit(120s)
  student_count = each(8, 14, 24)
  var aimed = 0, unaimed = 0
  for seed in 0..40 {
    aimed += play(seed, student_count, (edit term) => term.aimed_round()).mistakes()
    unaimed += play(seed, student_count, (edit term) => term.random_round()).mistakes()
  }

  expect aimed * 5 <= unaimed * 4
}

test "a term can end on time, or one round after a last-minute entry" {
  var term = play(each(0..20), 14, (edit playing) => playing.aimed_round())
  expect selection.select(term.class).size == 20
  for _ in 0..3 { term.enter() }
  term.aimed_round()
  expect selection.select(term.class).size == 20
}

// The judges all choose the better painting, but some of their slips are lost.
fn Term.agreed_round(edit self, lost_share: F64) {
  for question in planner.plan(@class, whole_panel(@class, 3)) {
    if @rng.chance(lost_share) { continue }
    is_low_better = @merits[question.low - 1] > @merits[question.high - 1]
    _ = @class.record(
      @class.issue(question),
      if is_low_better { question.low } else { question.high },
    )
  }
}

// The class has been getting better, so these are among its best.
fn Term.enter_late(edit self, count: Int) {
  for _ in 0..count {
    @enter()
    @merits[@merits.size - 1] += 3.0
  }
}

type StudentCount = Int where 6 <= it <= 26
type OlderCount = Int where 15 <= it <= 60
type LateCount = Int where 1 <= it <= 8
type WeekCount = Int where 0 <= it <= 8

// Where the judges agree, a wrong pick can only come from a lack of votes.
test "if the judges agree, the selection is the one that they'd make with every vote in" (
  student_count: StudentCount,
  older_count: OlderCount,
  late_count: LateCount,
  weeks: WeekCount,
  loses_slips: Bool,
  seed: Int,
) {
  set_time_limit(120s)
  lost_share = if loses_slips { 0.3 } else { 0.0 }
  var term = Term { class: class_of(List.filled(student_count, 0)), rng: random.new(seed) }
  for _ in 0..older_count { term.enter() }
  for _ in 0..weeks { term.agreed_round(lost_share) }
  term.enter_late(late_count)
  _ = play_until_selection(edit term, 60, (edit playing) => playing.agreed_round(lost_share))
  expect selection.select(term.class) == term.deserving()
}

// The hardest ordinary case is a small class, with many paintings, whose judges all agree.
test "late favorites hold up the selection for only a few rounds" {
  set_time_limit(120s)
  var term = Term { class: class_of(List.filled(8, 0)), rng: random.new(each(0..60)) }
  for week in 0..10 {
    for _ in 0..if week < 5 { 12 } else { 0 } { term.enter() }
    term.agreed_round(0.0)
  }

  term.enter_late(4)
  _ = play_until_selection(edit term, 7, (edit playing) => playing.agreed_round(0.0))
}

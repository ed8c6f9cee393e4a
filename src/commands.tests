// Plays a class's evenings through the commands, with judges who see only what's printed. The tests
// ask whether a selection comes, whether `bring` asks for the right paintings, and how slips do
// when they're printed by name.
import random
import ./classes { class_of, everyone, hand_over, numbers, vote_in_order }
import ./panels { Attendance }
import ./rounds { ballots, bring }
import ./sheets { Line, lines_on }
import ./simulations { Simulation, play_until_selection }

type StudentCount = Int where 1 <= it <= 26
type JudgeCount = Int where 8 <= it <= 20
type GroupSize = Int where 1 <= it <= 3
type PaintingCount = Int where 21 <= it <= 32
type FewPaintings = Int where 1 <= it <= 4
type FewWeeks = Int where 1 <= it <= 4
type PerJudge = Int where 1 <= it <= 8
type FewBallots = Int where 2 <= it <= 4
type Percent = Int where 0 <= it <= 100

table Habit  | share_taken_home: Percent {
  leaves_all | 0
  takes_some | 25
  takes_all  | 100
}

// How a judge chooses. Agreeing leaves paintings unbeaten for longest, and so does spite.
type Taste = agreed | newest | coin | circle | spiteful

type Evening {
  class: Class,
  taste: Taste,
  per_judge: Int,
  rng: random.Rng,
  share_taken_home: Percent = 0,  // before each round
}

Evening is Simulation {
  fn has_selection(self) -> Bool {
    not (select(@class) catch _ { "" }).is_empty()
  }
}

fn Evening.choose(edit self, left: PaintingNumber, right: PaintingNumber) -> PaintingNumber {
  prefers_left = match @taste {
    :agreed => left * 17 % 41 > right * 17 % 41
    :newest => left > right
    :coin => @rng.chance(0.5)
    :circle => (left - right).floor_mod(3) == 1
    :spiteful => losses(@class, left) < losses(@class, right)
  }

  if prefers_left { left } else { right }
}

fn losses(class: Class, number: PaintingNumber) -> Int {
  class.votes().count(vote => vote.loser == number)
}

fn Evening.take_home(edit self) {
  for number in @class.entered() {
    if @rng.below(100) < @share_taken_home {
      _ = mark(edit @class, :numbered([number]), is_away: true)
    }
  }
}

// Brings back what `bring` asks for, and returns those numbers in the order of its list.
fn Evening.bring_back(edit self, attendance: Attendance = everyone) -> List<PaintingNumber> {
  asked = bring(@class, attendance, @per_judge)
    .lines()
    .filter_map(line => { (try line.cut_text("No. ").1).cut(':').0.to_int() })

  for number in asked { _ = mark(edit @class, :numbered([number]), is_away: false) }
  asked
}

fn Evening.one_sheet(edit self) -> List<Line> {
  lines_on(ballots(edit @class, everyone, @per_judge))
}

// The students arrive in any order, and get their slips a few at a time.
fn Evening.slips_on_arrival(edit self, group_size: GroupSize) -> List<Line> {
  var arrivals = roll(@class)
  @rng.shuffle(edit arrivals)
  slips_in_turn(edit @class, arrivals, group_size, @per_judge)
}

// Prints these judges' slips a few at a time, and records nothing.
fn slips_in_turn(
  edit class: Class,
  judges: [Name],
  group_size: GroupSize,
  per_judge: Int,
) -> List<Line> {
  var lines = List<Line>()
  for group in judges.chunks(group_size) {
    lines.extend(lines_on(ballots(edit class, :named(group), per_judge)))
  }

  lines
}

fn roll(class: Class) -> List<Name> { class.students.map(student => student.name) }

// Checks each line against the saved ballot, and records what's circled on it.
fn Evening.hand_in(edit self, lines: [Line]) {
  for line in lines {
    question = @class.ballots[line.ballot - 1].question
    expect @class.students[question.judge].name == line.judge
    expect (question.low, question.high) == (line.low(), line.high())
    choice = Choice { ballot: line.ballot, painting: @choose(line.left, line.right) }
    expect record(edit @class, [choice]) == "Recorded 1 choice.\n"
  }
}

fn Evening.round(edit self) { @hand_in(@one_sheet()) }

// Whether some painting is unsettled or unbeaten, and nobody can give it another vote.
fn has_run_out_of_pairs(class: Class) -> Bool {
  votes = class.votes()
  entered = class.entered()
  awaited = selection.awaited(class, selection.current_leaders(class))
  entered.any(number => {
    count = votes.count(vote => vote.winner == number or vote.loser == number)
    painter = class.paintings[number - 1].painter
    possible = entered.sum(other => {
      painters = if class.paintings[other - 1].painter == painter { 1 } else { 2 }
      if other == number { 0 } else { class.students.size - painters }
    })

    count == possible and (count < 4 or losses(class, number) == 0 or awaited.has(number))
  })
}

// Whether there are just two students, and so nobody to compare one's paintings with the other's.
fn lacks_a_third_judge(class: Class) -> Bool {
  class.students.size == 2 and Set.of(class.paintings.map(painting => painting.painter)).size == 2
}

// Runs rounds until there's a selection, and expects that it takes no more than `limit`. A guest
// joins whenever a vote is needed that the judges can't give.
fn Evening.finish(edit self, limit: Int) {
  _ = play_until_selection(edit self, limit, (edit evening) => {
    if lacks_a_third_judge(evening.class) or has_run_out_of_pairs(evening.class) {
      _ = evening.class.join("Guest {evening.class.students.size}")
    }

    if evening.share_taken_home > 0 {
      evening.take_home()
      _ = evening.bring_back()
    }

    evening.round()
  })
}

// What `select` says to do, or none if it lists the paintings.
fn advice(class: Class) -> Text? {
  _ = select(class) catch shortage { return "{shortage}" }
  none
}

fn paintings_shown(lines: [Line]) -> Int {
  Set.of(lines.map(line => line.left) + lines.map(line => line.right)).size
}

fn pairs_asked(class: Class, attendance: Attendance) -> List<(Text, Int, Int)> {
  var printed = copy class
  lines_on(ballots(edit printed, attendance, 3)).map(line => (line.judge, line.low(), line.high()))
}

// ---- Whether a selection comes ----

test "a selection that waits comes, in a class of any shape that brings what it's asked to" (
  student_count: StudentCount,
  painting_count: PaintingCount,
  first_students_share: Percent,
  taste: Taste,
  per_judge: PerJudge,
  habit: Habit,
  seed: Int,
) {
  set_time_limit(120s)
  var rng = random.new(seed), counts = List.filled(student_count, 0)
  for _ in 0..painting_count {
    counts[if rng.below(100) < first_students_share { 0 } else { rng.below(student_count) }] += 1
  }

  // At worst there's one judge who can help, and each of their ballots helps just one painting.
  var limit = (4 * painting_count).ceil_div(per_judge)

  // Where a pair has just one judge, the estimate can go on favoring its loser. The winner is then
  // awaited until it runs out of pairs, at two a round, and a guest joins.
  if student_count <= 3 { limit += painting_count }
  var evening = Evening {
    class: class_of(counts),
    taste,
    per_judge,
    rng,
    share_taken_home: habit.share_taken_home,
  }

  evening.finish(limit)

  // A withdrawal takes votes away from others, and newcomers have none.
  evening.class.withdraw(1 + rng.below(painting_count))
  for late in 0..3 {
    _ = evening.class.enter("Student {rng.below(student_count)}", "Late {late}")
  }

  evening.finish(limit)

  // New painters change who is owed a place, and who may judge what.
  for number in rng.sample(evening.class.entered(), 3) {
    hand_over(edit evening.class, number, rng.below(evening.class.students.size))
  }

  evening.finish(limit)
}

test "an organizer who does what select says gets a selection, though some paintings never return" (
  student_count: JudgeCount,
  gone_count: FewPaintings,
  weeks_before: FewWeeks,
  taste: Taste,
  seed: Int,
) {
  set_time_limit(120s)
  class = class_of(List.filled(student_count, 40 / student_count))
  var evening = Evening { class, taste, per_judge: 3, rng: random.new(seed) }
  for _ in 1..weeks_before { evening.round() }
  gone = evening.rng.sample(class.entered(), gone_count)
  _ = mark(edit evening.class, :numbered(gone), is_away: true)

  _ = play_until_selection(edit evening, 20, (edit playing) => {
    message = advice(playing.class) else panic("the selection waits")
    if message.contains("`exhibit withdraw` any painting that will never come back") {
      for number in gone { _ = withdraw(edit playing.class, number) }
    }

    if message.contains("run another round") { playing.round() }
  })
}

test "a selection comes within a few rounds of the fewest that could give everything four votes" {
  set_time_limit(120s)
  (student_count, paintings_each) = each((3, 8), (7, 4), (14, 3), (20, 2), (21, 1), (25, 2))
  class = class_of(List.filled(student_count, paintings_each))
  var evening = Evening { class, taste: each(Taste.all), per_judge: 3, rng: random.new(0) }

  // Judges who seldom contradict each other leave few chains of votes, so it takes more to find a
  // painting's betters.
  extra_rounds = if evening.taste is :coin | :circle { 2 } else { 4 }
  evening.finish((2 * paintings_each).ceil_div(3) + extra_rounds)
}

test "one round ends the wait for a late entry that would hang" {
  var class = class_of([22, 0, 0, 0, 0])
  vote_in_order(edit class, numbers(1, 22).reversed())
  _ = class.enter("Student 0", "Late")
  expect select(class) fails selection.NeedsVotes { painting_count: 1, is_any_away: false }

  var evening = Evening { class, taste: :newest, per_judge: 1, rng: random.new(0) }
  evening.round()
  expect selection.select(evening.class) == numbers(4, 23)
}

test "a student who is alone, or who has all but two paintings, needs a guest" {
  var alone = class_of([21])
  expect ballots(edit alone, everyone, 3) fails :nothing_to_ask

  // Both of the second student's paintings have had their only pair, so neither has four votes.
  var evening = Evening {
    class: class_of([38, 2]),
    taste: :coin,
    per_judge: 1000,
    rng: random.new(0),
  }

  evening.round()
  expect ballots(edit evening.class, everyone, 3) fails :nothing_to_ask
  expect select(evening.class) fails selection.NeedsVotes { painting_count: 2, is_any_away: false }
  evening.per_judge = 3
  evening.finish(2)
}

test "two students need a guest, since neither may compare their own with the other's" {
  class = class_of([11, 11])
  var evening = Evening { class, taste: :agreed, per_judge: 1000, rng: random.new(0) }
  evening.round()
  expect select(evening.class) fails selection.NeedsVotes { painting_count: 2, is_any_away: false }
  _ = evening.class.join("Guest")
  evening.per_judge = 3
  evening.finish(6)
}

// ---- What to bring ----

test "bring asks for what a full room's slips need from home, and then those are the slips" (
  counts: [FewPaintings; 12],
  share_taken_home: Percent,
  taste: Taste,
  per_judge: PerJudge,
  seed: Int,
) {
  set_time_limit(120s)
  class = class_of(counts.map(count => Int(count)))
  var evening = Evening { class, taste, per_judge, rng: random.new(seed), share_taken_home }
  for week in 0..6 {
    _ = evening.class.enter("Student {evening.rng.below(counts.size)}", "Late {week}")
    evening.take_home()

    var full_room = copy evening.class
    _ = mark(edit full_room, :all_entered, is_away: false)
    sheet = ballots(edit full_room, everyone, per_judge)
    lines = lines_on(sheet)
    var needed = List<PaintingNumber>()
    for student in 0..counts.size {
      for index, painting in evening.class.paintings {
        is_on_slip = lines.any(line => line.is_about(index + 1))
        if painting.painter == student and painting.is_away and is_on_slip {
          needed.push(index + 1)
        }
      }
    }

    expect evening.bring_back() == needed
    expect ballots(edit evening.class, everyone, per_judge) == sheet
    evening.round()
  }
}

test "a named judge's slip is the one that bring meant, and is the same if it's printed again" (
  counts: [FewPaintings; 10],
  share_taken_home: Percent,
  taste: Taste,
  per_judge: FewBallots,
  seed: Int,
) {
  set_time_limit(120s)
  class = class_of(counts.map(count => Int(count)))
  var evening = Evening { class, taste, per_judge, rng: random.new(seed), share_taken_home }
  for _ in 0..20 {
    named = Attendance.named(evening.rng.sample(roll(class), 1))
    evening.take_home()
    var full_room = evening.class.with_everything_here()
    sheet = ballots(edit full_room, named, per_judge)
    needed = class.entered().filter(number => {
      evening.class.is_away(number) and lines_on(sheet).any(line => line.is_about(number))
    })

    expect evening.bring_back(named).sorted() == needed
    for _ in 0..2 {
      expect ballots(edit evening.class, named, per_judge) == sheet
    }

    for line in lines_on(sheet) {
      if evening.rng.chance(0.3) {
        _ = evening.class.record(line.ballot, evening.choose(line.left, line.right))
      }
    }
  }
}

// ---- Slips that are printed by name ----

test "slips that are printed one at a time cover the class's paintings" {
  var class = class_of(List.filled(14, 3))
  expect paintings_shown(slips_in_turn(edit class, roll(class), 1, 3)) >= 36
}

test "slips that are printed one at a time bring the selection within eight rounds" {
  class = class_of(List.filled(14, 3))
  var evening = Evening { class, taste: :agreed, per_judge: 3, rng: random.new(0) }
  _ = play_until_selection(edit evening, 8, (edit playing) => {
    for line in slips_in_turn(edit playing.class, roll(class), 1, playing.per_judge) {
      _ = playing.class.record(line.ballot, line.low())
    }
  })
}

test "slips that are printed as people arrive do about as well as one sheet" (
  student_count: JudgeCount,
  group_size: GroupSize,
  per_judge: FewBallots,
  taste: Taste,
  seed: Int,
) {
  set_time_limit(120s)
  class = class_of(List.filled(student_count, 40 / student_count))
  var together = Evening { class, taste, per_judge, rng: random.new(seed) }, apart = copy together
  expect 7 * paintings_shown(apart.slips_on_arrival(group_size))
    >= 6 * paintings_shown(together.one_sheet())

  // Nothing comes back from that first evening.
  usual = play_until_selection(edit together, 40, (edit evening) => evening.round())
  _ = play_until_selection(edit apart, usual + 4, (edit evening) => {
    evening.hand_in(evening.slips_on_arrival(group_size))
  })
}

test "ballots that never come back don't keep the selection from coming" (
  student_count: JudgeCount,
  group_size: GroupSize,
  unused_each: PerJudge,
  taste: Taste,
  seed: Int,
) {
  set_time_limit(120s)
  class = class_of(List.filled(student_count, 30 / student_count + 1))
  var together = Evening { class, taste, per_judge: 3, rng: random.new(seed) }

  // A whole sheet is thrown away, and after that just four students return their slips.
  _ = ballots(edit together.class, everyone, unused_each)
  faithful = together.rng.sample(class.students.map(student => Text(student.name)), 4)
  var apart = copy together
  usual = play_until_selection(edit together, 60, (edit evening) => {
    evening.hand_in(evening.one_sheet().filter(line => faithful.has(line.judge)))
  })

  _ = play_until_selection(edit apart, 2 * usual, (edit evening) => {
    evening.hand_in(evening.slips_on_arrival(group_size).filter(line => faithful.has(line.judge)))
  })
}

test "unless judges are named, the ballots that are out make no difference" (
  counts: [FewPaintings; 10],
  seed: Int,
) {
  class = class_of(counts.map(count => Int(count)))
  var evening = Evening { class, taste: :coin, per_judge: 3, rng: random.new(seed) }
  evening.round()
  before = copy evening.class
  _ = evening.slips_on_arrival(1)
  absent = evening.rng.sample(roll(class), each(0, 3))
  expect pairs_asked(evening.class, :all_but(absent)) == pairs_asked(before, :all_but(absent))
}

test "a slip doesn't allow for a ballot that's void, or has a withdrawn painting" {
  var unasked = class_of([4, 0, 0]), asked = copy unasked
  for other in [2, 3] { _ = asked.issue(Question.of(1, 1, other)) }
  if each(false, true) {
    asked.withdraw(1)
    unasked.withdraw(1)
  } else {
    hand_over(edit asked, 1, 1)
    hand_over(edit unasked, 1, 1)
  }

  expect pairs_asked(asked, :named(["Student 2"])) == pairs_asked(unasked, :named(["Student 2"]))
}

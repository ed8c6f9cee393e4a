// Reads the command line, runs one command on the saved class, and prints what it returns.
import cli
import io
import system
import ./class {
  Class, keeps_marks, keeps_names, keeps_painters, keeps_questions, keeps_titles, sets_painter,
}
import ./commands { ToMark }
import ./names { Name }
import ./panels { Attendance }
import ./refusals { Refusal }
import ./rounds
import ./selection
import ./slips
import ./storage

// Chooses the paintings for a class exhibition, from a few two-way choices each week.
data Options {
  folder: cli.File?,  // where the class is kept (default: exhibition)
  command: Command,
}
  where not names_judges_and_absentees(command),
    "put --absent before each absent name, or else name only the judges",
    says_what_to_mark(command), "give either the paintings' numbers or --all"

type Command =
  | join(names: Names)  // add students, or guests who only judge
  | leave(name: Name)  // stop printing ballots for someone, until they join again
  | enter(student: Name, titles: Names)  // enter a student's paintings, and number them
  | withdraw(painting: Int)  // take a painting out
  | restore(painting: Int)  // put a withdrawn painting back, with its votes
  | reassign(painting: Int, student: Name)  // put a painting under its right painter
  | away(paintings: List<Int>, MarkOptions)  // mark paintings that have gone home
  | back(paintings: List<Int>, MarkOptions)  // mark paintings that are in the room again
  | list  // list the paintings
  | ballots(judges: List<Name>, BallotOptions)  // print ballots for everyone, or for these judges
  | bring(judges: List<Name>, BallotOptions)  // list the away paintings that those ballots need
  | record(choices: Choices)  // add returned ballots, each as BALLOT=PAINTING
  | erase(ballot: Int)  // take back a choice that was typed wrongly
  | select  // list the paintings that hang, with no ranks

data MarkOptions {
  all: Bool,  // mark every entered painting
}

data BallotOptions {
  each: BallotCount = 3,  // how many ballots each judge gets
  absent: List<Name>,     // print none for this student
}

type BallotCount = Int where it >= 1
type Choices = List<commands.Choice> where it.size > 0
type Names = List<NewName> where it.size > 0

// This is stricter than `Name`, so that a class which was saved with such a name can still be read.
type NewName = Name where not names.key(it).is_empty(), "can't be blank"

Options is cli.Cli { folder as "--folder DIR", command as "COMMAND" }
MarkOptions is cli.Cli { all as "--all" }
BallotOptions is cli.Cli { each as "--each N", absent as "--absent NAME" }

// In `--absent Cy Bea`, Bea would be read as the only judge.
fn names_judges_and_absentees(command: Command) -> Bool {
  command is (:ballots(judges, options) | :bring(judges, options))
    and not judges.is_empty()
    and not options.absent.is_empty()
}

fn attendance_of(judges: [Name], options: BallotOptions) -> Attendance {
  proved require judges.is_empty() or options.absent.is_empty()
  claim match result {
    :named(named) => named == judges and not judges.is_empty() and options.absent.is_empty()
    :all_but(absent) => absent == options.absent and judges.is_empty()
  }

  if judges.is_empty() { :all_but(options.absent) } else { :named(judges) }
}

fn says_what_to_mark(command: Command) -> Bool {
  match command {
    :away(numbers, options) | :back(numbers, options) => numbers.is_empty() == options.all
    else => true
  }
}

fn to_mark(numbers: [Int], options: MarkOptions) -> ToMark {
  claim match result {
    :all_entered => options.all
    :numbered(numbered) => numbered == numbers and not options.all
  }

  if options.all { :all_entered } else { :numbered(numbers) }
}

// So the claims on `run` cover all that's saved.
claim never uses files except [run]

fn run(folder: Path, command: Command) -> Text {
  proved require not names_judges_and_absentees(command)

  // Whatever a command does, the class that it saves follows from the one that it read. Only a new
  // class is saved without reading one.
  claim never uses files except [storage.load, storage.start, storage.change]
  claim before storage.encode(now) {
    (last storage.decode returned was and may_follow(command, was, now))
      or (storage.decode never called and now == Class.new())
  }

  // Only `list`, `bring` and `select` may succeed without saving, and `bring` never saves.
  claim if succeeds and command is not (:list | :bring(_, _) | :select) { storage.encode called }
  claim if command is :bring(_, _) { io.update never called }

  // A `reassign` that's refused saves nothing.
  claim before storage.encode(_) {
    command is not :reassign(_, _) or last commands.reassign returned _
  }

  // The slips show the class that was saved.
  claim if succeeds and command is :ballots(_, _) {
    last storage.encode(saved) returned _
      and last slips.sheet(_, judges, numbers) returned _
      and result == slips.sheet_for(saved, judges, numbers)
  }

  // The ballots are for the judges, the absences and the count that were asked for.
  claim before rounds.ballots(_, attendance, per_judge) {
    command is :ballots(judges, options)
      and attendance == attendance_of(judges, options)
      and per_judge == options.each
  }

  claim if succeeds and command is :bring(judges, options) {
    last storage.decode returned saved
      and result == rounds.bring(saved, attendance_of(judges, options), options.each)
  }

  claim if succeeds and command is :select {
    last storage.decode returned saved and result == commands.select(saved)
  }

  match command {
    :join(students) => {
      storage.start(folder)
      storage.change(folder, (edit class) => commands.join(edit class, students))
    }
    :leave(student) => storage.change(folder, (edit class) => commands.leave(edit class, student))
    :enter(student, titles) =>
      storage.change(folder, (edit class) => { commands.enter(edit class, student, titles) })
    :withdraw(number) =>
      storage.change(folder, (edit class) => commands.withdraw(edit class, number))
    :restore(number) => storage.change(folder, (edit class) => commands.restore(edit class, number))
    :reassign(number, student) =>
      storage.change(folder, (edit class) => commands.reassign(edit class, number, student))
    :away(numbers, options) => storage.change(folder, (edit class) => {
      commands.mark(edit class, to_mark(numbers, options), is_away: true)
    })
    :back(numbers, options) => storage.change(folder, (edit class) => {
      commands.mark(edit class, to_mark(numbers, options), is_away: false)
    })
    :list => commands.list(storage.load(folder))
    :ballots(judges, options) => storage.change(folder, (edit class) => {
      rounds.ballots(edit class, attendance_of(judges, options), options.each)
    })
    :bring(judges, options) =>
      rounds.bring(storage.load(folder), attendance_of(judges, options), options.each)
    :record(choices) => storage.change(folder, (edit class) => commands.record(edit class, choices))
    :erase(ballot) => storage.change(folder, (edit class) => commands.erase(edit class, ballot))
    :select => commands.select(storage.load(folder))
  }
}

spec fn may_follow(command: Command, was: Class, now: Class) -> Bool {
  keeps_names(was.students, now.students)
    and keeps_titles(was.paintings, now.paintings)
    and keeps_questions(was.ballots, now.ballots)
    and (command is :join(_) | :leave(_) or now.students == was.students)
    and enters_as_told(command, was, now)
    and withdraws_as_told(command, was, now)
    and reassigns_as_told(command, was, now)
    and marks_as_told(command, was, now)
    and records_as_told(command, was, now)
}

spec fn enters_as_told(command: Command, was: Class, now: Class) -> Bool {
  if command is :enter(student, titles) { return commands.adds_entries(was, now, student, titles) }
  now.paintings.size == was.paintings.size
}

spec fn withdraws_as_told(command: Command, was: Class, now: Class) -> Bool {
  every index, painting in now.paintings {
    was_withdrawn = was.paintings.get(index) is some(earlier) and earlier.is_withdrawn
    is_taken_out = command is :withdraw(number) and number == index + 1
    is_put_back = command is :restore(number) and number == index + 1
    painting.is_withdrawn == (is_taken_out or (was_withdrawn and not is_put_back))
  }
}

spec fn reassigns_as_told(command: Command, was: Class, now: Class) -> Bool {
  if command is :reassign(number, student) { return sets_painter(was, now, number, student) }
  keeps_painters(was.paintings, now.paintings)
}

spec fn marks_as_told(command: Command, was: Class, now: Class) -> Bool {
  match command {
    :away(numbers, options) =>
      commands.sets_marks(was.paintings, now.paintings, to_mark(numbers, options), is_away: true)
    :back(numbers, options) =>
      commands.sets_marks(was.paintings, now.paintings, to_mark(numbers, options), is_away: false)
    else => keeps_marks(was.paintings, now.paintings)
  }
}

// A choice comes only from `record`, just as it was typed, and goes only by `erase`.
spec fn records_as_told(command: Command, was: Class, now: Class) -> Bool {
  if command is :record(choices) {
    return commands.adds_choices(was.ballots, now.ballots, choices)
  }

  every index, ballot in now.ballots {
    is_erased = command is :erase(number) and number == index + 1
    ballot.choice
      == if is_erased or index >= was.ballots.size { none } else { was.ballots[index].choice }
  }
}

fn report_error(exit_code: u8, message: Str) -> u8 {
  io.report(exit_code, "exhibit: {system.unquoted_line(message)}")
}

fn main() -> u8 {
  // What `run` returns is printed as it is. Only the help is printed besides.
  claim never uses Stdout except [io.write_stdout, cli.read, cli.report]
  claim before io.write_stdout(printed) { last run returned output and printed == output }

  options = cli.read<Options>("exhibit") catch e { return cli.report(e) }
  folder: Path = if options.folder is some(named) { named.path() } else { "exhibition" }
  output = run(folder, options.command) catch e {
    return match e {
      Refusal(refusal) => report_error(1, "{refusal}; nothing was changed")
      selection.NeedsVotes(shortage) => report_error(1, "{shortage}")
      storage.StorageError(problem) => report_error(2, "{problem}")
      io.Error(problem) => report_error(2, "{problem}")
    }
  }

  io.write_stdout(output) catch e {
    return report_error(3, "the command was carried out, but its output was lost: {e}")
  }

  0
}

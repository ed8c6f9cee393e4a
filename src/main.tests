// These tests run the real main on a simulated machine. The helpers and the classes to start from
// come first, and then the tests, by subject.
import json
import random
import server/scenarios {
  CommandResult, check_all_or_nothing, check_concurrent, read_file, run_command, start_command,
  write_file,
}
import ./classes { class_of, numbers, vote }

// ---- Running commands, and reading what they print ----

const saved_file = "exhibition/class.json"

fn with_tool(scene: fn()) { scenarios.run(main, autostart: false, scene) }

fn with_class(class: Class, scene: fn()) {
  with_tool(() => {
    write_file(saved_file, json.encode(class))
    scene()
  })
}

// Runs a command that has to succeed, and returns what it printed.
fn output_of(arguments: Str) -> Text {
  run = run_command(arguments)
  expect run.stderr == "" and run.exit_code == 0
  run.stdout
}

// Runs a command that has to fail with this message, and to save nothing.
fn expect_error(arguments: Str, exit_code: u8, message: Str) {
  before = read_file(saved_file)
  expect run_command(arguments) == CommandResult { exit_code, stderr: "exhibit: {message}\n" }
  expect read_file(saved_file) == before
}

fn expect_refusal(arguments: Str, reason: Str) {
  expect_error(arguments, 1, "{reason}; nothing was changed")
}

fn expect_wait(shortage: Str, ending: Str = "") {
  expect_error(
    "select",
    1,
    "no selection yet: {shortage}, so run another round of ballots, and add a guest if there are "
      + "fewer than three judges{ending}",
  )
}

fn saved_text() -> Text { read_file(saved_file) else panic("the class was saved") }

fn judges_in(sheet: Str) -> List<Text> {
  sheet.lines().filter_map(line => Text((try line.strip_prefix("For ")).cut(':').0))
}

fn listed_as_away() -> List<Int> {
  output_of("list").lines().filter_map(line => {
    (try line.strip_suffix(" (away)")).trim_prefix("No. ").cut(':').0.to_int()
  })
}

// ---- Messages that several tests expect ----

const broken_rule = "class.json is damaged, and was left as it is: has the same name twice, or a "
  + "painting or a ballot that the rules don't allow"

const mixed_attendance =
  "put --absent before each absent name, or else name only the judges (see --help)"

const advice_on_away = "; run `exhibit bring` to see what's needed from home, and "
  + "`exhibit withdraw` any painting that will never come back"

fn selection_with_late_entry(painter: Str) -> Text {
  "The exhibition: 20 paintings, in the order they were entered\n\n"
    + numbers(1, 19).map(number => "No. {number}: Study {number}, by Ann\n").join("")
    + "No. 22: Late, by {painter}\n"
}

// ---- Classes to start from ----

// Ann painted No. 1, Bea No. 2 and Cy No. 3.
fn with_small_class(scene: fn()) {
  with_tool(() => {
    for command in ["join Ann Bea Cy", "enter Ann Heron", "enter Bea Pears", "enter Cy Fog"] {
      _ = output_of(command)
    }

    scene()
  })
}

// The small class's file has been edited, so that Ann's No. 1 and No. 4 are both "Heron".
fn with_two_herons(scene: fn()) {
  with_small_class(() => {
    _ = output_of("enter Ann Reeds")
    write_file(saved_file, saved_text().replace("Reeds", "Heron"))
    scene()
  })
}

// Ballot 1 has No. 2 and No. 3, ballot 2 has No. 1 and No. 3, and ballot 3 has come back.
fn with_ballots(scene: fn()) {
  with_small_class(() => {
    for command in ["ballots", "record 3=1"] { _ = output_of(command) }
    scene()
  })
}

// No. 4 is withdrawn, and has a title that the sample of `enter` uses too. No. 5 is away.
fn with_withdrawal(scene: fn()) {
  with_ballots(() => {
    for command in ["enter Ann Reeds Mist", "withdraw 4", "away 5"] { _ = output_of(command) }
    scene()
  })
}

// Ann painted No. 1 and No. 4, Cy No. 2, and Bea No. 3 and No. 5, which is withdrawn. The class was
// saved before there were marks, and then No. 2 and No. 4 went home.
fn with_two_away(scene: fn()) {
  with_tool(() => {
    write_file(
      saved_file,
      `{"students":[{"name":"Ann"},{"name":"Bea"},{"name":"Cy"},{"name":"Dee"}],"paintings":[`
        + `{"painter":0,"title":"Heron"},{"painter":2,"title":"Fog"},`
        + `{"painter":1,"title":"Pears"},{"painter":0,"title":"Reeds"},`
        + `{"painter":1,"title":"Old Barn","is_withdrawn":true}],"ballots":[]}`,
    )

    expect output_of("away 4 2 4") == "Here: 2 paintings. Away: 2 paintings.\n"
    scene()
  })
}

// No. 2 is away, and was entered as Cy's. Ann chose it over No. 3 on ballot 1.
fn with_wrong_painter(scene: fn()) {
  with_tool(() => {
    write_file(
      saved_file,
      `{"students":[{"name":"Ann"},{"name":"Bea"},{"name":"Cy"}],"paintings":[`
        + `{"painter":0,"title":"Heron"},{"painter":2,"title":"Fog","is_away":true},`
        + `{"painter":1,"title":"Pears"},{"painter":0,"title":"PEARS"},`
        + `{"painter":1,"title":"Old Barn","is_withdrawn":true}],`
        + `"ballots":[{"question":{"low":2,"high":3,"judge":0},"choice":2}]}`,
    )

    scene()
  })
}

// Ann chose No. 2 on ballot 1, and it has gone home since. Ballot 2 is void, as No. 3 is Bea's.
const void_ballot_file = `{"students":[{"name":"Ann"},{"name":"Bea"},{"name":"Cy"},{"name":"Dee"}],`
  + `"paintings":[{"painter":0,"title":"Heron"},{"painter":2,"title":"Fog","is_away":true},`
  + `{"painter":1,"title":"Pears"}],`
  + `"ballots":[{"question":{"low":2,"high":3,"judge":0},"choice":2},`
  + `{"question":{"low":1,"high":3,"judge":1},"is_void":true}]}`

// Ann painted No. 1 to No. 21. Bea and Cy have put the first twenty in order, and No. 21 below
// No. 19. The last two have had only two votes each.
fn studies() -> Class {
  var class = Class.new()
  for name in ["Ann", "Bea", "Cy", "Dee"] { _ = class.join(name) }
  for number in 1..=21 { _ = class.enter("Ann", "Study {number}") }
  for (winner, loser) in numbers(1, 19).map(number => (number, number + 1)) + [(1, 3), (19, 21)] {
    for _ in 0..2 { vote(edit class, winner, loser) }
  }

  class
}

// Every study has had four votes, and then No. 22 was entered and beat these.
fn studies_and_late_entry(painter: Str, beaten: [Int]) -> Class {
  var class = studies()
  vote(edit class, 20, 21)
  vote(edit class, 21, 20)
  _ = class.enter(painter, "Late")
  for loser in beaten { vote(edit class, 22, loser) }
  class
}

// ---- What README.md says to do ----

test "the example in README.md runs as it's shown" with scenarios {
  with_tool(() => {
    for command in [
      "join Ann Bea Cy",
      `enter Ann "Grey Heron" Reeds`,
      "enter Bea Pears",
      "enter Cy Fog",
    ] {
      _ = output_of(command)
    }

    expect output_of("ballots").contains("""
      For Bea: which should hang? Circle one on each line.

        Ballot 2:      No. 4    or   No. 2
        Ballot 3:      No. 4    or   No. 1
        Ballot 4:      No. 1    or   No. 2

      """)
    expect output_of("record 2=4 3=1 4=2") == "Recorded 3 choices.\n"
    expect output_of("select").starts_with("The exhibition: 4 paintings")

    _ = output_of("away 2 4")
    expect output_of("bring") == "Ann, please bring No. 2: Reeds\nCy, please bring No. 4: Fog\n"
    expect output_of("back 2 4") == "Here: 4 paintings. Away: 0 paintings.\n"
  })
}

test "a name or a title that's corrected in the file keeps its votes" with scenarios {
  with_ballots(() => {
    write_file(saved_file, saved_text().replace("Cy", "Si").replace("Fog", "Fig"))
    expect output_of("list").ends_with("No. 3: Fig, by Si\n")

    // He has had his only pair.
    expect judges_in(output_of("ballots")) == ["Ann", "Bea"]
  })
}

test "two paintings with one title swap painters by way of a third student" with scenarios {
  with_tool(() => {
    for command in ["join Ann Bea Cy", "enter Ann Untitled", "enter Bea Untitled"] {
      _ = output_of(command)
    }

    for command in ["reassign 1 Cy", "reassign 2 Ann", "reassign 1 Bea"] { _ = output_of(command) }
    expect output_of("list") == "No. 1: Untitled, by Bea\nNo. 2: Untitled, by Ann\n"
  })
}

// ---- Students, names and titles ----

test "students join, and their paintings are numbered" with scenarios {
  with_tool(() => {
    expect output_of("join Ann 'Bea Lee' ANN")
      == "Ann joined.\nBea Lee joined.\nANN is in the class already.\n"
    expect output_of("enter 'bea lee' Pears Fog") == "Pears is No. 1.\nFog is No. 2.\n"
    expect output_of("enter Ann Fog fog") == "Fog is No. 3.\nfog was already entered as No. 3.\n"
    expect output_of("list")
      == "No. 1: Pears, by Bea Lee\nNo. 2: Fog, by Bea Lee\nNo. 3: Fog, by Ann\n"
  })
}

test "a student who leaves keeps their paintings, and may come back" with scenarios {
  with_small_class(() => {
    expect output_of("leave Cy") == "Cy gets no more ballots.\n"
    expect output_of("list").contains("Fog, by Cy")
    expect output_of("join Cy Cy") == "Cy joined.\nCy is in the class already.\n"
  })
}

test "a misspelled name doesn't become a second student" with scenarios {
  with_small_class(() => expect_refusal("enter Anne Reeds", "Anne hasn't joined the class"))
}

// A list of names that's pasted from a spreadsheet often begins with a byte-order mark.
test "a character that can't be seen doesn't make a second student" with scenarios {
  with_small_class(() => {
    name = each("\u{feff}Ann", "Ann\u{200b}", "A\u{ad}nn")
    expect output_of("join {name}") == "{name} is in the class already.\n"
  })
}

test "a curly apostrophe or quote doesn't make a second student or painting" with scenarios {
  with_tool(() => {
    expect output_of(`join "O'Brien" O’Brien o‘brien OʼBrien OBrien`)
      == "O'Brien joined.\nO’Brien is in the class already.\no‘brien is in the class already.\n"
        + "OʼBrien is in the class already.\nOBrien joined.\n"
    expect output_of(`enter O’Brien 'Mother’s Garden' "Mother's Garden" 'The "Swan"' 'The “Swan”'`)
      == "Mother’s Garden is No. 1.\nMother's Garden was already entered as No. 1.\n"
        + "The \"Swan\" is No. 2.\nThe “Swan” was already entered as No. 2.\n"
    expect output_of("list")
      == "No. 1: Mother’s Garden, by O'Brien\nNo. 2: The \"Swan\", by O'Brien\n"
    expect judges_in(output_of("ballots")) == ["OBrien"]
  })
}

test "a name with an initial isn't taken for a longer name" with scenarios {
  with_tool(() => {
    expect output_of("join 'Paul A' Paula") == "Paul A joined.\nPaula joined.\n"
    expect output_of("enter Paula 'No Where' Nowhere") == "No Where is No. 1.\nNowhere is No. 2.\n"
    expect output_of("list") == "No. 1: No Where, by Paula\nNo. 2: Nowhere, by Paula\n"
  })
}

test "a name or a title is one line, and isn't blank" with scenarios {
  with_small_class(() => {
    expect run_command(each("join", "join ' '", "enter Ann 'a\nb'", "enter Ann")).exit_code == 2
  })
}

test "a name or a title that can't be seen is blank too" with scenarios {
  with_small_class(() => {
    unseen = each("\u{feff}", "\u{200b} \u{200b}", "\u{3164}")
    expect_error("join '{unseen}'", 2, "NAMES: can't be blank (see --help)")
    expect_error("enter Ann '{unseen}'", 2, "TITLES: can't be blank (see --help)")

    // A class that has such a title can still be read.
    saved = saved_text()
    write_file(saved_file, saved.replace("Fog", unseen))
    expect output_of("withdraw 3") == "Withdrew No. 3: {unseen}, by Cy\n"
  })
}

// ---- Withdrawing and restoring ----

test "a withdrawn painting's number isn't used again" with scenarios {
  with_small_class(() => {
    expect output_of("withdraw 3") == "Withdrew No. 3: Fog, by Cy\n"
    expect output_of("list") == "No. 1: Heron, by Ann\nNo. 2: Pears, by Bea\n"
    expect output_of("enter Cy Fog") == "Fog is No. 4.\n"
    expect_refusal("withdraw 5", "there's no painting No. 5")
  })
}

test "a restored painting has its number and its votes, and so its place" with scenarios {
  var class = studies_and_late_entry("Ann", [10, 10, 11, 11])
  class.withdraw(22)
  with_class(class, () => {
    expect output_of("restore 22") == "Restored No. 22: Late, by Ann\n"
    expect output_of("select") == selection_with_late_entry("Ann")
  })
}

test "restoring undoes a withdrawal, and doing it again changes nothing" with scenarios {
  with_ballots(() => {
    before = read_file(saved_file)
    _ = output_of("withdraw 2")
    for _ in 0..2 {
      expect output_of("restore 2") == "Restored No. 2: Pears, by Bea\n"
      expect read_file(saved_file) == before
    }

    for number in [Int.min_value(), 0, 4] {
      expect_refusal("restore {number}", "there's no painting No. {number}")
    }
  })
}

test "a painting isn't restored while its painter has another with its title" with scenarios {
  with_tool(() => {
    for command in [
      "join Ann Bea Cy Dee",
      "enter Ann Heron",
      "enter Bea Heron",
      "withdraw 1",
      "enter Ann heron",
    ] {
      _ = output_of(command)
    }

    expect_refusal(
      "restore 1",
      "No. 3 is entered with the same painter and title, so withdraw that first",
    )

    _ = output_of("withdraw 3")
    expect output_of("restore 1") == "Restored No. 1: Heron, by Ann\n"
  })
}

test "an entered painting can be restored even if the file gives its title to another"
    with scenarios {
  with_two_herons(() => {
    saved = saved_text()
    number = each(1, 4)
    expect output_of("restore {number}") == "Restored No. {number}: Heron, by Ann\n"
    expect read_file(saved_file) == saved
  })
}

// ---- Reassigning ----

test "a reassigned painting keeps its number, title, votes and mark" with scenarios {
  with_wrong_painter(() => {
    expect output_of("reassign 2 bea") == "Reassigned No. 2: Fog, by Bea\n"
    saved = read_file(saved_file)
    expect output_of("reassign 2 Bea") == "Reassigned No. 2: Fog, by Bea\n"
    expect read_file(saved_file) == saved

    expect output_of("list")
      == "No. 1: Heron, by Ann\nNo. 2: Fog, by Bea (away)\n"
        + "No. 3: Pears, by Bea\nNo. 4: PEARS, by Ann\n"
    expect output_of("record 1=2") == "Recorded 0 choices, and skipped 1 recorded before.\n"
    expect output_of("bring Cy --each 6") == "Bea, please bring No. 2: Fog\n"
    expect output_of("bring Bea --each 6") == "Nothing to bring.\n"
    expect output_of("enter Bea Fog") == "Fog was already entered as No. 2.\n"
    expect output_of("enter Cy Fog") == "Fog is No. 6.\n"
  })
}

test "reassign refuses a wrong number or name, or a title that the student has" with scenarios {
  with_wrong_painter(() => {
    (arguments, message) = each(
      ("4 Bea", "No. 3 is entered with the same painter and title, so withdraw that first"),
      ("5 Cy", "No. 5 is withdrawn"),
      ("5 Bea", "No. 5 is withdrawn"),
      ("1 Zed", "Zed hasn't joined the class"),
      ("0 Cy", "there's no painting No. 0"),
      ("6 Cy", "there's no painting No. 6"),
      ("-9223372036854775808 Cy", "there's no painting No. -9223372036854775808"),
    )

    expect_refusal("reassign {arguments}", message)
  })
}

test "a withdrawn painting's title doesn't stop a reassignment" with scenarios {
  with_wrong_painter(() => {
    _ = output_of("withdraw 3")
    expect output_of("reassign 4 Bea") == "Reassigned No. 4: PEARS, by Bea\n"
  })
}

test "naming a painting's own painter works even if the file gives its title to another"
    with scenarios {
  with_two_herons(() => {
    saved = saved_text()
    number = each(1, 4)
    expect output_of("reassign {number} Ann") == "Reassigned No. {number}: Heron, by Ann\n"
    expect read_file(saved_file) == saved
  })
}

test "a new painter who has left still gets ballots only if they're named" with scenarios {
  with_small_class(() => {
    for command in ["join Dee", "leave Dee"] { _ = output_of(command) }
    expect output_of("reassign 3 dee") == "Reassigned No. 3: Fog, by Dee\n"
    expect judges_in(output_of("ballots")) == ["Ann", "Bea", "Cy"]
    expect judges_in(output_of("ballots Dee")) == ["Dee"]
  })
}

test "a first place is owed to a painting's new painter, and not to its former one" with scenarios {
  with_class(studies_and_late_entry("Ann", []), () => {
    _ = output_of("reassign 22 Dee")
    expect output_of("select") == selection_with_late_entry("Dee")
    _ = output_of("reassign 22 Ann")
    expect_wait("1 painting needs more votes")
  })
}

test "a slip that's out can't become a vote on its judge's own painting" with scenarios {
  with_ballots(() => {
    (number, former) = each((1, "Ann"), (3, "Cy"))
    before = read_file(saved_file)
    _ = output_of("reassign {number} Bea")
    expect_refusal(
      "record 1=2 2={each(1, 3)}",
      "ballot 2 has a painting that's now its judge's, so leave it out",
    )

    // If that name was a mistake too, the ballot is good again once it's put right.
    _ = output_of("reassign {number} {former}")
    expect read_file(saved_file) == before

    _ = output_of("reassign {number} Bea")
    expect not judges_in(output_of("ballots")).has("Bea")
  })
}

test "a student gets a painting that they've voted on only once those votes are erased"
    with scenarios {
  var class = class_of([3, 0])
  for (winner, loser) in [(2, 1), (1, 3), (3, 2)] { vote(edit class, winner, loser) }

  // A vote against a withdrawn painting would count again if that were restored.
  if each(false, true) { class.withdraw(1) }
  with_class(class, () => {
    for (ballot, left) in [(1, "ballot 1 and ballot 3"), (3, "ballot 3")] {
      expect_refusal(
        "reassign 2 'student 1'",
        "Student 1 has voted on No. 2, and nobody may judge their own painting, so first erase "
          + left,
      )

      _ = output_of("erase {ballot}")
    }

    expect output_of("reassign 2 'student 1'") == "Reassigned No. 2: Study 1, by Student 1\n"
  })
}

// ---- Away and back ----

test "paintings are marked away and back, by number or all at once" with scenarios {
  with_two_away(() => {
    expect output_of("back 1 2") == "Here: 3 paintings. Away: 1 painting.\n"
    expect listed_as_away() == [4]
    expect output_of("away --all") == "Here: 0 paintings. Away: 4 paintings.\n"
    expect output_of("back 3") == "Here: 1 painting. Away: 3 paintings.\n"
    expect listed_as_away() == [1, 2, 4]
    expect output_of("back --all") == "Here: 4 paintings. Away: 0 paintings.\n"
  })
}

test "one wrong number stops all the marking, and so do numbers with --all, or neither"
    with scenarios {
  with_two_away(() => {
    command = each("away", "back")
    expect_refusal("{command} 1 2 5", "No. 5 is withdrawn")
    for number in [Int.min_value(), 0, 6] {
      expect_refusal("{command} 1 2 {number}", "there's no painting No. {number}")
    }

    for rest in ["", "1 --all", "--all 6"] {
      expect_error(
        "{command} {rest}",
        2,
        "give either the paintings' numbers or --all (see --help)",
      )
    }
  })
}

test "only the list says which paintings are away" with scenarios {
  with_two_away(() => {
    expect output_of("list")
      == "No. 1: Heron, by Ann\nNo. 2: Fog, by Cy (away)\n"
        + "No. 3: Pears, by Bea\nNo. 4: Reeds, by Ann (away)\n"
    expect output_of("select")
      == "The exhibition: 4 paintings, in the order they were entered\n\n"
        + "No. 1: Heron, by Ann\nNo. 2: Fog, by Cy\nNo. 3: Pears, by Bea\nNo. 4: Reeds, by Ann\n"
    expect output_of("enter Cy Fog") == "Fog was already entered as No. 2.\n"
    expect output_of("withdraw 2") == "Withdrew No. 2: Fog, by Cy\n"
    expect output_of("restore 2") == "Restored No. 2: Fog, by Cy\n"
  })
}

test "no other command changes a mark, and a new painting is here" with scenarios {
  with_two_away(() => {
    for command in [
      "withdraw 2",
      "restore 2",
      "enter Cy Fog Dusk",
      "leave Ann",
      "join Ann",
      "ballots --absent Bea",
    ] {
      _ = output_of(command)
    }

    expect listed_as_away() == [2, 4]
  })
}

test "a withdrawn painting isn't counted, and --all leaves its mark alone" with scenarios {
  with_two_away(() => {
    _ = output_of("withdraw 2")
    expect output_of("back --all") == "Here: 3 paintings. Away: 0 paintings.\n"
    _ = output_of("restore 2")
    expect listed_as_away() == [2]
    for command in ["away --all", "restore 5"] { _ = output_of(command) }
    expect listed_as_away() == [1, 2, 3, 4]
  })
}

// ---- The slips ----

test "each student gets a slip, which is the same if it's printed again" with scenarios {
  with_small_class(() => {
    expected = """
      Set out: 1, 2, 3
      - - - - - - - - - - - - - - - - - - - - - - - - - - - - - -

      For Ann: which should hang? Circle one on each line.

        Ballot 1:      No. 2    or   No. 3

      - - - - - - - - - - - - - - - - - - - - - - - - - - - - - -

      For Bea: which should hang? Circle one on each line.

        Ballot 2:      No. 3    or   No. 1

      - - - - - - - - - - - - - - - - - - - - - - - - - - - - - -

      For Cy: which should hang? Circle one on each line.

        Ballot 3:      No. 1    or   No. 2

      - - - - - - - - - - - - - - - - - - - - - - - - - - - - - -

      """
    for _ in 0..2 { expect output_of("ballots") == expected }
  })
}

test "the paintings to set out are those on the slips, ten to a line" with scenarios {
  first_ten = "Set out: 2, 3, 4, 5, 6, 7, 8, 9, 10, 11\n"
  (count, expected) = each(
    (2, "Set out: 2, 3\n"),
    (10, first_ten),
    (11, "{first_ten}Set out: 12\n"),
    (20, "{first_ten}Set out: 12, 13, 14, 15, 16, 17, 18, 19, 20, 21\n"),
  )

  with_class(class_of([1, count]), () => {
    expect output_of("ballots 'Student 0' --each 30").cut('-').0 == expected
  })
}

test "slips name only the paintings that are here" with scenarios {
  with_two_away(() => {
    _ = output_of("bring")  // This uses up no ballot numbers.
    expect output_of("ballots") == """
      Set out: 1, 3
      - - - - - - - - - - - - - - - - - - - - - - - - - - - - - -

      For Cy: which should hang? Circle one on each line.

        Ballot 1:      No. 1    or   No. 3

      - - - - - - - - - - - - - - - - - - - - - - - - - - - - - -

      For Dee: which should hang? Circle one on each line.

        Ballot 2:      No. 3    or   No. 1

      - - - - - - - - - - - - - - - - - - - - - - - - - - - - - -

      """
  })
}

test "ballots says to bring paintings just when that would give these judges a pair"
    with scenarios {
  with_two_away(() => {
    expect_refusal(
      "ballots Ann Bea",
      "these judges have no pair left among the paintings that are here: run `exhibit bring` to "
        + "see what's needed from home",
    )

    _ = output_of("withdraw 2")
    expect_refusal(
      "ballots Ann",
      "these judges have no pair left to compare: enter more paintings, or have a guest join",
    )
  })
}

test "an earlier ballot on an away painting isn't printed again, but can be recorded or erased"
    with scenarios {
  with_ballots(() => {
    _ = output_of("away 1")
    expect judges_in(output_of("ballots")) == ["Ann"]
    expect output_of("record 2=1") == "Recorded 1 choice.\n"
    expect output_of("erase 3") == "Ballot 3 is blank.\n"
  })
}

test "an erased ballot is printed again, and a void one keeps its number" with scenarios {
  with_tool(() => {
    write_file(saved_file, void_ballot_file)
    expect_refusal(
      "reassign 2 Ann",
      "Ann has voted on No. 2, and nobody may judge their own painting, so first erase ballot 1",
    )

    expect_refusal("record 2=1", "ballot 2 has a painting that's now its judge's, so leave it out")

    expect output_of("erase 1") == "Ballot 1 is blank.\n"
    expect_error("away 1 --all", 2, "give either the paintings' numbers or --all (see --help)")
    expect output_of("back --all") == "Here: 3 paintings. Away: 0 paintings.\n"
    expect output_of("leave Dee") == "Dee gets no more ballots.\n"
    expect output_of("ballots --absent Bea") == """
      Set out: 1, 2, 3
      - - - - - - - - - - - - - - - - - - - - - - - - - - - - - -

      For Ann: which should hang? Circle one on each line.

        Ballot 1:      No. 2    or   No. 3

      - - - - - - - - - - - - - - - - - - - - - - - - - - - - - -

      For Cy: which should hang? Circle one on each line.

        Ballot 3:      No. 1    or   No. 3

      - - - - - - - - - - - - - - - - - - - - - - - - - - - - - -

      """
  })
}

// ---- Who gets a slip ----

type Seat = Int where 0 <= it <= 3
type Mentions = List<(Seat, Bool)> where 1 <= it.size <= 3

test "ballots go to those who are there" with scenarios {
  with_small_class(() => {
    _ = output_of("join Guest")
    _ = output_of("leave Cy")
    expect judges_in(output_of("ballots")) == ["Ann", "Bea", "Guest"]
    expect judges_in(output_of("ballots --absent ann --absent Guest")) == ["Bea"]
    expect judges_in(output_of("ballots Cy Ann ann")) == ["Ann", "Cy"]
    expect output_of("ballots Guest --each 2").count("Ballot") == 2
    expect run_command("ballots --each 0").exit_code == 2
    expect_refusal("ballots --absent Anne", "Anne hasn't joined the class")

    _ = output_of("withdraw 3")
    expect_refusal(
      "ballots Ann Bea",
      "these judges have no pair left to compare: enter more paintings, or have a guest join",
    )
  })
}

test "a second absentee isn't taken for the only judge" with scenarios {
  with_small_class(() => {
    for command in ["join Dee", "enter Ann Reeds"] { _ = output_of(command) }
    expect_error("ballots --absent Cy Bea", 2, mixed_attendance)
  })
}

test "the names on a command line are all of judges or all of absentees, or it's refused" (
  mentions: Mentions,
  seed: Int,
) with scenarios {
  students: List<Text> = ["Ann", "Bea", "Cy", "Dee"]
  var words: List<Text> = ["--each 2"], rng = random.new(seed)
  for (seat, is_absent) in mentions {
    prefix = if not is_absent { "" } else if rng.chance(0.5) { "--absent " } else { "--absent=" }
    words.push("{prefix}{students[seat]}")
  }

  rng.shuffle(edit words)
  command = "ballots {words.join(" ")}"
  typed = mentions.map(((seat, _)) => students[seat])
  absent_count = mentions.count(((_, is_absent)) => is_absent)
  with_small_class(() => {
    _ = output_of("join Dee")
    if absent_count == 0 {
      expect judges_in(output_of(command)) == students.filter(name => typed.has(name))
    } else if absent_count == mentions.size {
      expect judges_in(output_of(command)) == students.filter(name => not typed.has(name))
    } else {
      expect_error(command, 2, mixed_attendance)
    }
  })
}

// ---- What to bring ----

test "bring asks for what these judges' slips would need, by painter, and saves nothing"
    with scenarios {
  with_two_away(() => {
    before = read_file(saved_file)
    expect output_of("bring") == "Ann, please bring No. 4: Reeds\nCy, please bring No. 2: Fog\n"
    expect output_of("bring Ann") == "Cy, please bring No. 2: Fog\n"
    expect read_file(saved_file) == before

    _ = output_of("back 2")
    expect output_of("bring Ann") == "Nothing to bring.\n"
    _ = output_of("away --all")
    expect output_of("bring Dee --each 1").lines().size == 2
  })
}

test "painters who are absent or have left are asked to bring theirs too" with scenarios {
  with_two_away(() => {
    for command in ["away --all", "leave Cy"] { _ = output_of(command) }
    expect output_of("bring --absent Ann")
      == "Ann, please bring No. 1: Heron\nAnn, please bring No. 4: Reeds\n"
        + "Bea, please bring No. 3: Pears\nCy, please bring No. 2: Fog\n"
  })
}

test "bring refuses what ballots would refuse with everything here" with scenarios {
  with_two_away(() => {
    (arguments, exit_code) =
      each(("Ann", 1), ("Anne", 1), ("--absent Anne", 1), ("--each 0", 2), ("--absent Cy Bea", 2))

    _ = output_of("withdraw 3")
    refusal = run_command("bring {arguments}")
    _ = output_of("back --all")
    expect refusal.exit_code == exit_code and refusal == run_command("ballots {arguments}")
  })
}

// ---- Recording choices ----

test "a choice is remembered, and counts once" with scenarios {
  with_ballots(() => {
    expect output_of("record 1=2 1=2 3=1") == "Recorded 1 choice, and skipped 2 recorded before.\n"
    expect judges_in(output_of("ballots")) == ["Bea"]
    expect output_of("record 2=3") == "Recorded 1 choice.\n"
  })
}

test "one wrong choice stops the whole batch" with scenarios {
  with_ballots(() => {
    expect_refusal("record 1=2 2=2", "No. 2 isn't on ballot 2")
    expect_refusal("record 1=2 4=1", "there's no ballot 4")
    expect run_command("record {each("", "1", "1=", "=2", "1=2=3", "a=b")}").exit_code == 2
  })
}

test "a choice changes only if it's erased first" with scenarios {
  with_ballots(() => {
    expect_refusal("record 3=2", "ballot 3 has another choice already, so erase that first")

    expect output_of("erase 3") == "Ballot 3 is blank.\n"
    expect output_of("record 3=2") == "Recorded 1 choice.\n"
  })
}

test "both of a ballot's paintings in one command are refused, whatever was recorded"
    with scenarios {
  with_ballots(() => {
    if each(true, false) { _ = output_of("erase 3") }
    expect_refusal(
      "record {each("3=1 3=2", "3=2 3=1", "3=2 1=2 3=2 3=1")}",
      "ballot 3 is given twice, with different choices",
    )

    expect_refusal("record 3=1 3=3", "No. 3 isn't on ballot 3")
  })
}

// ---- The selection ----

test "the selection is listed, unless a painting would be left out for lack of votes"
    with scenarios {
  with_small_class(() => {
    expect output_of("select")
      == "The exhibition: 3 paintings, in the order they were entered\n\n"
        + "No. 1: Heron, by Ann\nNo. 2: Pears, by Bea\nNo. 3: Fog, by Cy\n"
    _ = output_of("enter Ann a b c d e f g h i j k l m n o p q r s")

    // Eighteen of Ann's would hang, and two would be left out.
    expect_wait("20 paintings need more votes")
  })
}

test "a painting that's handed in last takes no place until it has had four votes" with scenarios {
  beaten = [10, 10, 11].first_items(each(0..4))
  with_class(
    studies_and_late_entry("Ann", beaten),
    () => expect_wait("1 painting needs more votes"),
  )
}

test "a selection that waits says to bring or withdraw just when an entered painting is away"
    with scenarios {
  var class = studies_and_late_entry("Ann", [])
  _ = class.enter("Ann", "Gone")
  class.mark(23, is_away: true)
  class.withdraw(23)
  with_class(class, () => {
    expect_wait("1 painting needs more votes")
    _ = output_of("away {each(1, 22)}")
    expect_wait("1 painting needs more votes", advice_on_away)
  })
}

test "a selection that waits names no painting to withdraw, even if just one is away"
    with scenarios {
  var class = class_of([7, 7, 7])
  class.mark(3, is_away: true)
  with_class(class, () => expect_wait("21 paintings need more votes", advice_on_away))
}

test "an away painting keeps its votes and its place" with scenarios {
  painter = each("Ann", "Dee")
  with_class(studies_and_late_entry(painter, [10, 10, 11, 11]), () => {
    _ = output_of("away {each("22", "--all")}")
    expect output_of("select") == selection_with_late_entry(painter)
  })
}

test "a student's only painting needs no votes, if every student can have a place" with scenarios {
  with_class(studies_and_late_entry("Dee", []), () => {
    expect output_of("select") == selection_with_late_entry("Dee")
  })
}

test "a student whose paintings are all withdrawn doesn't help to crowd one out" with scenarios {
  var class = studies()
  for loser in [20, 20, 21, 21] { vote(edit class, 18, loser) }
  _ = class.enter("Dee", "Gone")
  class.withdraw(22)
  with_class(class, () => expect_wait("1 painting needs more votes"))
}

// ---- Folders, and damaged files ----

test "each folder has its own class" with scenarios {
  with_small_class(() => {
    expect_error(
      "--folder spring {each("list", "enter Ann Reeds")}",
      2,
      "there's no class here yet: start one with `exhibit join NAME...`",
    )

    expect output_of("--folder spring join Ann") == "Ann joined.\n"
    expect output_of("--folder spring enter Ann Reeds") == "Reeds is No. 1.\n"
  })
}

test "a class that was saved in another folder is changed there" with scenarios {
  with_tool(() => {
    write_file("spring/class.json", void_ballot_file)
    expect output_of("--folder spring withdraw 2") == "Withdrew No. 2: Fog, by Cy\n"
    expect output_of("--folder spring list") == "No. 1: Heron, by Ann\nNo. 3: Pears, by Bea\n"
    expect read_file(saved_file) is none
  })
}

test "a damaged file is reported and kept" with scenarios {
  with_small_class(() => {
    damaged = each("", `{"students":[`, `{"paintings":[{"painter":0,"title":"Fog"}]}`)
    write_file(saved_file, damaged)
    run = run_command("join Dev")
    expect run.exit_code == 2 and run.stderr.starts_with("exhibit: class.json is damaged")
    expect read_file(saved_file) == damaged
  })
}

test "a file that has one student twice is refused, or she'd judge her own paintings"
    with scenarios {
  with_tool(() => {
    for command in ["join Ann Bea Cy", "enter Ann a b", "enter Bea c"] { _ = output_of(command) }
    saved = saved_text()
    write_file(saved_file, saved.replace("Cy", each("Ann", "ann", " Ann ", "Ann\u{200b}")))
    expect_error(each("ballots", "select"), 2, broken_rule)

    write_file(saved_file, saved.replace("Cy", "Ann B."))
    expect judges_in(output_of("ballots")) == ["Bea", "Ann B."]
  })
}

test "a file may have both apostrophes in a student's titles, but not in two students' names"
    with scenarios {
  with_tool(() => {
    write_file(
      saved_file,
      `{"students":[{"name":"Ann"}],"paintings":[{"painter":0,"title":"Mother's Garden"},`
        + `{"painter":0,"title":"Mother’s Garden"}],"ballots":[]}`,
    )

    expect output_of("list") == "No. 1: Mother's Garden, by Ann\nNo. 2: Mother’s Garden, by Ann\n"

    write_file(
      saved_file,
      `{"students":[{"name":"O'Brien"},{"name":"O’Brien"}],`
        + `"paintings":[{"painter":0,"title":"Heron"}],"ballots":[]}`,
    )

    expect_error("list", 2, broken_rule)
  })
}

test "a class that has one student under both apostrophes is mended as README.md says"
    with scenarios {
  // Under her second spelling, she entered No. 3 and voted on No. 1. Under her first, on No. 3.
  saved = `{"students":[{"name":"O'Brien"},{"name":"Bea"},{"name":"O’Brien"}],"paintings":[`
    + `{"painter":0,"title":"Heron"},{"painter":1,"title":"Pears"},{"painter":2,"title":"Fog"}],`
    + `"ballots":[{"question":{"low":1,"high":2,"judge":2},"choice":1},`
    + `{"question":{"low":2,"high":3,"judge":0},"choice":3},`
    + `{"question":{"low":1,"high":3,"judge":1},"choice":3}]}`

  with_tool(() => {
    write_file(
      saved_file,
      saved
        .replace("O’Brien", "Spare")
        .replace(`"judge":2},"choice":1`, `"judge":2},"choice":null`),
    )

    expect run_command("reassign 3 O’Brien").stderr.contains("first erase ballot 2;")
    for command in ["erase 2", "reassign 3 O’Brien", "leave Spare"] { _ = output_of(command) }
    expect output_of("list")
      == "No. 1: Heron, by O'Brien\nNo. 2: Pears, by Bea\nNo. 3: Fog, by O'Brien\n"
    mended = json.decode_saved<Class>(saved_text())
    expect mended.ballots.map(ballot => ballot.choice) == [none, none, 3]
  })
}

// ---- Crashes, lost output and commands that run at once ----

// Every command that saves, and one that only reads.
table Sample | arguments: Str {
  join       | "join Dev"
  enter      | "enter Ann Reeds Dusk"
  leave      | "leave Cy"
  withdraw   | "withdraw 3"
  restore    | "restore 4"
  reassign   | "reassign 3 Bea"
  away       | "away 1 3"
  back       | "back --all"
  ballots    | "ballots"
  record     | "record 1=2 2=3"
  contradict | "record 1=3"
  erase      | "erase 3"
  list       | "list"
}

test "lost output is reported" with scenarios {
  with_small_class(() => {
    process = start_command("list")
    process.close_output()
    expect process.wait_for_exit(1m) == 3
  })
}

test "two commands at once act as if one ran after the other" (first: Sample, second: Sample)
    with scenarios {
  with_withdrawal(() => check_concurrent(first.arguments, second.arguments))
}

test "a vote that comes in as its judge is given the painting is before it, or refused"
    with scenarios {
  with_ballots(() => check_concurrent("reassign 3 Bea", "record 2=3"))
}

test "whatever fails, the class is the old one or the new one" (command: Sample) with scenarios {
  with_withdrawal(() => check_all_or_nothing(command.arguments))
}

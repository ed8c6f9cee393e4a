# exhibit

This command chooses the twenty paintings for a class exhibition, without anyone giving marks. Each
week it prints small ballots that ask which of two numbered paintings should hang. It remembers the
choices, estimates an order from them, and aims the next ballots at newcomers and at close calls. At
term's end it lists the selection, and never anyone's rank.

## Running a term
Build it with `stet release -o out/exhibit`, and put the folder out/ on your PATH. Always run it in
the same folder, since it keeps the class there, in exhibition/class.json.

**At the start,** add the students and their paintings. `enter` prints the number to pin on each
painting. You can add more of both in any week.

    exhibit join Ann Bea Cy
    exhibit enter Ann "Grey Heron" Reeds
    exhibit enter Bea Pears
    exhibit enter Cy Fog

**Each week,** make a sheet of slips, print it and cut it up.

    exhibit ballots > slips.txt

The sheet begins with the paintings to set out, and then has a slip for each judge. This is Bea's:

    For Bea: which should hang? Circle one on each line.

      Ballot 2:      No. 4    or   No. 2
      Ballot 3:      No. 4    or   No. 1
      Ballot 4:      No. 1    or   No. 2

When a slip comes back, type in each ballot's number and the painting that was circled.

    exhibit record 2=4 3=1 4=2

**At term's end,** ask for the list.

    exhibit select

This class has only four paintings, so they all hang. In a larger one, `select` waits until the
paintings have had enough votes, which usually means at least four each. If it says that votes are
needed, run another round of ballots, which can be on the same evening.

## Advice for the organizer
- After late entries, run one more round even if `select` answers, since four votes are thin.
- Correct a misspelled name or title in class.json, with a text editor, and change nothing else
  there. Joining again under the right name would let one person vote twice on a pair.
- If the wait drags on, have a guest join. That can help even when there are three judges, and a
  class of two usually needs one.
- To swap the painters of two paintings with one title, first `reassign` one of them to a third
  student, who hasn't voted on it.
- Don't hand class.json around, since it shows how everyone voted.

## When paintings go home
Slips ask only about the paintings that are in the room, so mark those that go home. `away` and
`back` take either numbers or `--all`.

    exhibit away 2 4     # These went home tonight.
    exhibit bring        # Pin this up. It says who should bring what next week.
    exhibit back 2 4     # These came back. Say so before you print the ballots.

Run `bring` after recording the evening's choices, with the names and options that you expect to
give `ballots`. If you'll print the slips one judge at a time, run it without names.

A painting that's away keeps its votes and can still hang, and `select` waits for it as for any
other. So `withdraw` one that will never come back, or the wait may never end.

## Other things that you can do
| To | Run |
|-|-|
| see every painting, its number and whether it's away | `exhibit list` |
| give each judge five ballots, and not three | `exhibit ballots --each 5` |
| skip someone who's absent | `exhibit ballots --absent Cy` |
| skip two, with `--absent` before each | `exhibit ballots --absent Cy --absent Bea` |
| print for just these judges, without `--absent` | `exhibit ballots Ann Bea` |
| add a guest who only judges | `exhibit join "Ms Ito"` |
| take back a choice that was typed wrongly | `exhibit erase 2` |
| take a painting out | `exhibit withdraw 3` |
| put it back, with its number and its votes | `exhibit restore 3` |
| put a painting under its right painter | `exhibit reassign 2 Bea` |
| stop someone's ballots until they join again | `exhibit leave Cy` |
| keep another class or term | `exhibit --folder spring join Ann` |

You can print each slip as its judge arrives, with `exhibit ballots Ann` and so on. Each one allows
for the ballots that the others have out, so you needn't record until the evening's end.

A student's entered paintings have different titles, so for a second "Untitled", type "Untitled 2".

A reassigned painting keeps its number, its title and its votes. But nobody may judge their own
painting. So if the new painter has voted on it, `reassign` refuses, and says which ballots to
`erase` first. If a ballot of theirs on it is still out, `record` won't take that.

The exit code is 1 if the request is refused or the selection has to wait, 2 for a wrong command
line or trouble with the file, and 3 if output was lost.

## What's proved
These rules are proved for every class, from the one that a command has read to the one that it
hands over to be saved. `stet prove --list-claims` gives them in full.

- Nobody has a recorded choice on their own painting, nobody has two ballots on one pair, and no two
  students have one name. A file is checked against these rules as it's read.
- Each returned ballot is one vote, unless it has a withdrawn painting. A choice comes only from
  `record`, just as it was given, and goes only by `erase`.
- A slip shows blank, saved ballots of the student who is named on it. They ask only about entered
  paintings that are here and aren't that student's. If slips are printed, each judge who attends
  and has such a pair left gets at least one ballot.
- No command alters a name, a title, or a ballot's judge or pair. Only `enter`, `withdraw`,
  `restore`, `reassign`, `away` and `back` change the paintings, and each changes just what it's
  told to.
- The selection has twenty of the entered paintings, or all of them if there are fewer. If anyone
  has two places, everyone who has a painting entered has one.
- A painting is left out only when it has had four votes, has lost one, and is crowded out by the
  paintings that have beaten it, directly or through others. NOTES.md says what crowds one out.
- A painting hangs only when it has had four votes, unless twenty or fewer are entered, or it's its
  painter's only entry and twenty or fewer students have one. In those cases it would hang however
  the paintings were rated. The selection waits only for this rule and the one before it.
- Which paintings are away makes no difference to which ones hang, or to whether the selection
  waits.
- `bring` lists just the away paintings that the slips would have if everything were here, and it
  saves nothing.
- While the selection waits, each round asks about a painting that it's waiting for, or one that
  lacks four votes, unless the judges have used up their pairs on one that it's waiting for. This
  holds if nothing is away, or if the paintings that `bring` listed for that round came back and
  nothing else changed.
- `select` prints a heading and then the paintings in the order of their numbers, so it shows no
  rank.

## What's only tested
- The estimate, which is a Bradley-Terry fit, is tested, and so is that places go to the best-rated
  paintings as far as sharing allows. A test also checks that being crowded out matches the way
  that places are given out. Close calls can still go either way.
- In simulated terms, the ballots lead to at least a fifth fewer wrong picks than random pairs do.
  Judges who all agree get the selection that they would if they'd compared every pair.
- A selection that waits comes, in simulated classes of 1 to 26 students, if they bring what they're
  asked to and return their slips, and a guest joins when one is needed. Withdrawing the paintings
  that never come back lets it come too.
- Each judge gets as many ballots as `--each` says, or all their pairs that are here. A painting is
  on the left of about half of its ballots, and repeating a command at once gives the same slips.
- Once the paintings on `bring`'s list are back, the slips are those for everything here.
- In classes of 8 to 20 students, slips that are printed as people arrive bring the selection within
  four rounds of one sheet, or in at most twice as many if only four students return theirs. Unless
  judges are named, the ballots that are out make no difference to the pairs.
- A crash, a power cut or two commands at once lose no recorded choice.
- Tests cover reading the command line and the file, which spellings are one name, what `join` and
  `leave` change, and the other messages. They also show that commands finish, and that they accept
  good requests.
- The largest class that's tried has 100 students, 1,000 paintings and about 10,000 ballots.

## If class.json has the same name twice
O'Brien and O’Brien are one name, however the apostrophe is typed. An earlier version let both join,
and every command refuses such a class until it's mended. Keep a copy of class.json, and open it in
a text editor.
1. Under `"students"`, change one of the two names, say to `Spare`. Don't remove or move its entry,
   since paintings and ballots refer to students by position. If the two are different people, give
   one an initial instead, and you're done.
2. Spare's votes may be on their own paintings, or on pairs that they've had twice. So find Spare's
   position, counting from 0, and in each ballot with that `"judge"`, change any `"choice"` to
   `null`. Throw away Spare's slips that are still out.
3. Run `exhibit reassign NUMBER "O'Brien"` for each painting that `exhibit list` gives to Spare, or
   `withdraw` it if it was entered under both names. Then run `exhibit leave Spare`.

# exhibit

Chooses the twenty paintings for a class exhibition, without anyone giving marks. Each week it
prints small ballots that ask which of two numbered paintings should hang. It remembers the choices,
estimates an order from them, and aims the next ballots at newcomers and at close calls near the
cutoff. At term's end it lists the selection, and never anyone's rank.

## Running it
Build it with `stet release -o out/exhibit`, and put out/ on your PATH.

    exhibit join Ann Bea Cy                  # once, and again for anyone new
    exhibit enter Ann "Grey Heron" Reeds     # prints the numbers to pin on them
    exhibit enter Bea Pears
    exhibit enter Cy Fog
    exhibit ballots > slips.txt              # each week: print this, and cut it up

A student's entered paintings have different titles, so for a second "Untitled", type "Untitled 2".

The sheet begins with the paintings to set out, as in `Set out: 1, 2, 3, 4`. A slip looks like this:

    For Bea: which should hang? Circle one on each line.

      Ballot 2:      No. 4    or   No. 2
      Ballot 3:      No. 4    or   No. 1
      Ballot 4:      No. 1    or   No. 2

Type in what comes back as BALLOT=PAINTING, and at term's end ask for the list:

    exhibit record 2=4 3=1 4=2
    exhibit select

You can also print each slip as its judge arrives, with `exhibit ballots Ann` and so on. Each one
allows for the ballots that other judges still have out, so you needn't record until the evening's
end.

Slips ask only about the paintings that are in the room, so mark those that go home. They keep their
votes and can still hang, and `select` waits for them as for any other. So if a painting will never
come back, `exhibit withdraw` it, or the wait may never end. `select` reminds you of this while
anything is away, but doesn't say which paintings it's waiting for.

    exhibit away 2 4                         # or --all
    exhibit bring                            # pin this up: who should bring what next week
    exhibit back 4                           # next week, before the ballots; or --all

Run `bring` after recording the evening's choices, with the judges and options that you expect to
give `ballots`. If its paintings come and nothing else changes, the slips are the ones that you'd
get with everything here. Printing one judge's slip is a change for the next, so if you print them
one at a time, run `bring` without names. The slips then choose among the paintings that came.

`select` won't leave a painting out until it has had four votes, and the paintings that have beaten
it, directly or through others, would leave it no place. Nor will it hang one on fewer than four
votes, unless that one would hang even if it were rated last. If it says that votes are needed, run
another round of ballots. That can be on the same evening. If the class is very small, its judges
may run out of pairs first, and then a guest has to join. A class of two usually needs one.

| To | Run |
|-|-|
| see every painting, its number and whether it's away | `exhibit list` |
| give each judge five ballots, and not three | `exhibit ballots --each 5` |
| skip someone who's absent | `exhibit ballots --absent Cy` |
| skip two, with `--absent` before each | `exhibit ballots --absent Cy --absent Bea` |
| print for just these judges, without `--absent` | `exhibit ballots Ann Bea` |
| add a guest who only judges | `exhibit join "Ms Ito"` |
| take back a choice that was typed wrongly | `exhibit erase 2` |
| take a painting out | `exhibit withdraw 3` |
| put it back, with its number and its votes | `exhibit restore 3` |
| put a painting under its right painter | `exhibit reassign 2 Bea` |
| stop someone's ballots until they join again | `exhibit leave Cy` |
| keep another class or term | `exhibit --folder spring join Ann` |

A reassigned painting keeps its number, its title and its votes, and stays here or away. But nobody
may judge their own painting. So if the new painter has voted on it, `reassign` refuses, and says
which ballots to `erase` first. If a ballot of theirs on it is still out, `record` won't take that.

The class is kept in exhibition/class.json, below the folder that you run it in. That file shows how
everyone voted, so don't hand it around. The exit code is 1 if the request is refused or the
selection has to wait, 2 for a wrong command line or trouble with the file, and 3 if output was
lost.

### If class.json has the same name twice
O'Brien and O’Brien are one name, however the apostrophe is typed. An earlier version let both join,
and every command refuses such a class until it's mended. Keep a copy of class.json, and open it in
a text editor.
1. Under `"students"`, change one of the two names, say to `Spare`. Don't remove or move its entry,
   since paintings and ballots refer to students by position. If the two are different people, give
   one an initial instead, and you're done.
2. Spare's votes may be on their own paintings, or on pairs that they've had twice. So find Spare's
   position, counting from 0, and in each ballot with that `"judge"`, change any `"choice"` to
   `null`. Throw away Spare's slips that are still out.
3. Run `exhibit reassign NUMBER "O'Brien"` for each painting that `exhibit list` gives to Spare, or
   `withdraw` it if it was entered under both names. Then run `exhibit leave Spare`.

## What's proved
The proofs start from the class that a command has read, and end with the one that it hands over to
be saved. These parts of the rules below are only tested:
- Reading the command line, and getting the class to and from the disk.
- Which spellings count as the same name or title.
- That a command finishes, and that it accepts a good request, unless a rule says when it refuses.

**Judging**
- No two students have the same name, in a class that's saved or in a file that's accepted.
- Nobody has a recorded choice on a painting that's under their name, even after `reassign`, and
  nobody has two ballots on one pair. A file is checked against these rules as it's read, and that
  check passes every class that the program can save.
- The votes match the returned ballots one for one, leaving out those on a withdrawn painting.
- The slips show the class that was saved. Under a name are only that student's ballots, each with
  its own number and its two paintings. The lines above them list just those paintings, once each.
- Every printed ballot is blank, and is about two entered paintings that aren't away, and aren't its
  judge's. When slips are printed, each judge who is there and has such a pair left gets at least
  one ballot.
- `ballots` suggests a guest only when the judges have no pair left, even with everything here. It
  says to run `bring` only when they have some, and each needs a painting that's away.
- `bring` lists just the away paintings on the ballots that would be planned with everything here,
  by painter and then by number, and prints nothing else about them. It saves nothing.

**Changes**
- No command alters a student's name, a painting's title, or a ballot's judge or pair.
- Only `join` and `leave` change who is in the class. What they change is only tested.
- Only `enter` adds a painting. It enters each title that it's given, under the student that it's
  given, and nothing else. Only `withdraw` takes one out, and only `restore` puts one back. Each
  acts on just the one that it's given.
- Only `away` and `back` change whether a painting is away, and a new one is here. They mark just
  the paintings that they're given, or every entered one. If a number isn't entered, they refuse.
- Only `reassign` changes a painting's painter. It puts just the painting that it's given under the
  student that it's given, and changes no vote. If it's refused, it changes nothing.
- `reassign` refuses in just these cases: the number is unknown or withdrawn, the name hasn't
  joined, or the new painter has voted on the painting or has another entered with its title.
- `restore` refuses only an unknown number, or a withdrawn painting whose painter has another
  entered with its title.
- If each student's entered paintings have different titles, every command keeps them so, and
  withdrawing an entered painting and at once restoring it leaves the class as it was.
- A choice comes only from `record`, which keeps every one that it's given or else saves nothing. It
  goes only by `erase` of that ballot.
- `record` refuses a ballot as given twice just when the command has both of its paintings. It says
  to erase a ballot only if that has a saved choice, which the command doesn't give as well.

**The selection**
- It has twenty different entered paintings, or all of them if there are fewer.
- If anyone has two places, everyone who has a painting entered has one.
- Every painting that's left out has had at least four votes, has lost at least one, and is crowded
  out by its betters. Its betters are the paintings that have beaten it, directly or through others.
  They can include paintings that it has beaten. So where judges disagree, one loss may be enough to
  crowd a painting out, and then only the estimate decides whether it hangs.
- A painting is crowded out in just two cases. That they match the way that places are given out is
  only tested.
  - None of its betters is by its own painter, and they're by twenty or more students.
  - One of its betters is by its own painter, and no spare place is left for it. The spare places
    are those left once each student with a painting entered has one. A student's first painting
    among its betters takes that student's own place, and each of the others takes a spare one.
- Every painting that hangs has had at least four votes, unless twenty or fewer are entered, or it's
  its painter's only entry and twenty or fewer students have one. Any that hangs on fewer votes
  would hang however the paintings were rated.
- The selection waits for nothing else. The count in its message, and when that says to `bring` or
  `withdraw`, are only tested.
- Which paintings are away makes no difference to which ones hang, or to whether it waits.
- While it waits and nothing is away, each round of ballots asks about a painting that it's waiting
  for, or one that lacks four votes, whatever ballots are still out. The exception is when the
  judges who are there have used up their pairs on one that it's waiting for. That the selection
  comes, and how soon, is only tested.
- That rule holds with paintings away too, if those on `bring`'s list came back, nothing else
  changed, and `ballots` is given the same names and options as `bring` was.
- `select` prints a heading, and then each painting's number, title and painter in the order of the
  numbers. So it shows no rank.

## What's only tested
- The estimate (a Bradley-Terry fit), and that places go to the best-rated paintings as far as
  sharing allows.
- The aim of the ballots. In simulated terms they lead to at least a fifth fewer wrong picks than
  random pairs do. The result is still an estimate, and close calls can go either way.
- That judges who all agree get just the selection that they would if they'd compared every pair,
  even with late entries and lost slips.
- That a painting is printed first on about half of its ballots, whatever its age and `--each` are,
  and however many judge.
- That each judge gets as many ballots as `--each` says, or all their pairs that are here.
- That slips printed as people arrive show at least six sevenths as many paintings in the first week
  as one sheet does, and bring the selection within four rounds of it. If only four students ever
  return theirs, it takes at most twice as many rounds as with one sheet. This is tried on classes
  of 8 to 20 students, with 28 to 45 paintings.
- That ballots which are out make no difference to the pairs unless judges are named, and that
  repeating a command at once gives the same slips.
- That once the paintings on `bring`'s list are back, the slips are those for everything here.
- That a selection which waits comes, if the class brings what it's asked to, the slips are returned
  and a guest joins when pairs run out or there are just two students. It's tried on classes of 1 to
  26 students and 21 to 34 paintings, however they're shared out, with five kinds of judge, and with
  none, some or all of the paintings going home each week, and again after some are reassigned. In
  six evenly shared classes with nothing away, it comes within four rounds of the fewest that could
  give every painting four votes, and within two if the judges often disagree.
- That withdrawing the paintings that never come back lets the selection come, and that the steps
  for mending a class with the same name twice work.
- That `ballots` and `bring` refuse named judges together with `--absent`, and that `away` and
  `back` take either numbers or `--all`.
- The other commands' messages, including the numbers that `enter` prints, and all error messages.
- Saving: a crash, a power cut or two commands at once lose no recorded choice, and `join` doesn't
  replace a class that's there.
- Size: test/term.py runs 100 students, 1,000 paintings and about 10,000 ballots through the
  program.

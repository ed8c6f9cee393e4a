# Notes

## Open questions about the spec
None.

## Rules that must always hold
1. Nobody judges their own painting.
2. Nobody is counted twice on the same pair.
3. Every student who entered gets one place before anyone gets a second.
4. A painting is never rejected merely for lacking votes.
5. Twenty paintings hang, or all of them if there are fewer.
6. Nobody's rank is published.
7. A choice that has been recorded is never lost or changed, unless the organizer erases it.
8. One name is one student, however its apostrophe was typed.
9. A painting keeps its number and title, and stays entered until it's withdrawn.
10. A slip shows the saved ballots of the student who is named on it.
11. If the class brings what `bring` asks for before each round of ballots, a selection that waits
    comes, unless the judges run out of pairs.
12. No painting takes a place that another could have had, until it has had four votes.
13. Withdrawing an entered painting and at once restoring it leaves the class as it was, unless its
    painter has another entered with its title.
14. No slip that's printed asks about a painting that's away.
15. Marking paintings away or back never changes which ones `select` lists, or whether it waits.
16. Only `away` and `back` change whether a painting is away. A new one is here.
17. Only `reassign` changes a painting's painter, and only for the painting that it's given.
18. A `reassign` that's refused changes nothing.
19. A painting's age doesn't decide which side of a ballot it's printed on.
20. Ballots that never come back don't keep the selection from coming.

## Other rules that a user would notice
- Names that have the same words are one student, whatever their case, extra spaces, way of typing
  an accent or characters that can't be seen. Titles are compared in the same way. "Paul A" and
  "Paula" are two students, and so are "Mary Ann" and "MaryAnn". Two students with one name need an
  initial.
- In names and titles, ' ‘ ’ and ʼ (U+02BC) are one character, and so are " “ and ”. The spelling
  that was first given is the one that's kept. "OBrien" isn't "O'Brien".
- A class.json that breaks rule 1, 2 or 8 is refused by every command, until it's mended by hand.
  The message doesn't say which entry is at fault. A ballot on its judge's own painting has to be
  blank and marked as void, and no other may have that mark.
- A new name or title needs a character that can be seen.
- A student's entered paintings have different titles. Entering one again gives its old number, and
  adds nothing.
- A saved class in which one student has two entered paintings with one title is still read. If one
  of the two is withdrawn, `restore` refuses it while the other is entered.
- A withdrawn painting's number isn't given to another. A vote counts only while both its paintings
  are entered, so `restore` brings votes back, even those that were recorded while it was out.
- Restoring a painting that's entered prints the same line, and changes nothing. A withdrawn one is
  refused if its painter has another entered with its title, and the message gives that number.
- `reassign` gives an entered painting to anyone who has joined, even a guest or one who has left.
  It keeps its number, title, votes and mark. Naming the painter that it has prints the same line,
  and changes nothing. Otherwise it's refused if the student has another entered with its title, and
  the message gives that number.
- `reassign` is also refused while the student has a recorded choice on a ballot with that painting,
  for it or against it, even if the ballot's other painting is withdrawn. Only the organizer drops
  a vote.
- The new painter's blank ballots on a reassigned painting are void for as long as it's theirs. They
  keep their numbers, aren't printed again, and are refused by `record`. The former painter may now
  be asked about it.
- A student who leaves keeps their paintings, their place and their votes. They get ballots only if
  they're named.
- `away` and `back` take numbers or `--all`. Both, or neither, is a wrong command line. One unknown
  or withdrawn number refuses the whole command. They print the totals for all entered paintings.
- A withdrawn painting keeps its mark, even through `--all`, and has it when it's restored.
- The paintings in a class that was saved without marks are here.
- Only `list` says "(away)".
- `ballots` or `bring` with both named judges and `--absent` is a wrong command line, and saves
  nothing.
- Each judge gets `--each` ballots, or all the pairs that they have left among the paintings that
  are here. The cutoff that they aim at is the whole class's, away paintings included.
- A ballot begins with the painting that's further behind in first places, on all earlier ballots,
  whether or not they came back. Where the two are level, the older and the newer take turns. So a
  ballot that's printed again has the same sides, unless an earlier version first printed it.
- Above the slips, "Set out:" lists their paintings once each, in number order and ten to a line.
- If the judges' only pairs left need a painting that's away, `ballots` refuses, and says to run
  `exhibit bring`.
- `bring` lists the away paintings on the slips that `ballots` would print if everything were here,
  and refuses when that would. It saves nothing. It goes by painter, in the order that they first
  joined, and then by number, and includes painters who are absent or have left.
- Slips for named judges, and `bring` for them, steer away from the blank ballots of everyone else,
  however old, unless they're void or have a withdrawn painting. Without names, no blank ballot
  affects which pairs are asked.
- A blank ballot is never a vote. So a painting that needs votes is asked about on every slip that's
  printed by name, as far as there's room, until they're recorded. Several may have one pair.
- Printing ballots again, with nothing changed in between, gives the same slips. For a named judge,
  new ballots for someone else are a change.
- A ballot may come back in any week, and be recorded or erased while its paintings are away. One
  that hasn't come back, and isn't void, may be printed again under the same number.
- Recording the same choice again is skipped. One wrong choice refuses the whole `record` command.
- A `record` that has both of a ballot's paintings is refused as given twice, whether or not the
  ballot has a choice. That's reported before any other mistake in the command.
- A painting without votes is rated as average. An exact tie goes to the one that was entered first.
- If more than twenty students enter, the twenty whose best paintings did best get one place each.
  Once every entrant has a place, the votes alone decide the rest.
- A painting hangs without four votes only if twenty or fewer are entered, or if it's its painter's
  only entered painting and twenty or fewer students have one entered. Any other that would hang
  makes the selection wait. Its place doesn't go to the next painting.
- One judge may give a painting all four of its votes.
- When the selection has to wait, it says how many paintings need votes, but not which, nor whether
  they would hang. If any entered painting is away, it also says to run `exhibit bring`, and to
  `exhibit withdraw` any painting that will never come back.
- A selection can't be forced, however long it waits. `select` doesn't know who will come, so it
  always says to add a guest if there are fewer than three judges. With more, only `ballots`
  suggests one, once every pair is used up.
- `select` doesn't close the term, so later votes or entries can change its list.

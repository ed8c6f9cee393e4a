# Notes

## Open questions about the spec
- **Should a file be refused if a student has two entered paintings with one title?** It can come
  from editing by hand, or from an early build that let titles differ by a character that can't be
  seen. It's still read. But if one of the two is withdrawn, `restore` refuses it for its title, so
  rule 13 fails for that pair until a title is changed in the file.

## Rules that must always hold
1. Nobody judges their own painting.
2. Nobody is counted twice on the same pair.
3. Every student who entered gets one place before anyone gets a second.
4. A painting is never rejected merely for lacking votes.
5. Twenty paintings hang, or all of them if there are fewer.
6. Nobody's rank is published.
7. A choice that has been recorded is never lost or changed, unless the organizer erases it.
8. One name is one student.
9. A painting keeps its number, painter and title, and stays entered until it's withdrawn.
10. A slip shows the saved ballots of the student who is named on it.
11. A selection that waits comes after more rounds of ballots, unless the judges run out of pairs.
12. No painting takes a place that another could have had, until it has had four votes.
13. Withdrawing an entered painting and at once restoring it leaves the class as it was.

## Other rules that a user would notice
- Names that have the same words are one student, whatever their case, extra spaces, way of typing
  an accent or characters that can't be seen. Titles are compared in the same way. "Paul A" and
  "Paula" are two students, and so are "Mary Ann" and "MaryAnn". Two students with one name need an
  initial.
- A class.json that breaks rule 1, 2 or 8 is refused by every command, until it's mended by hand.
  The message doesn't say which entry is at fault.
- A new name or title needs a character that can be seen.
- A student's entered paintings have different titles. Entering one again gives its old number, and
  adds nothing.
- A withdrawn painting's number isn't given to another. A vote counts only while both its paintings
  are entered, so `restore` brings votes back, even those that were recorded while it was out.
- Restoring a painting that's entered prints the same line, and changes nothing. A withdrawn one is
  refused if its painter has another entered with its title, and the message gives that number.
- A student who leaves keeps their paintings, their place and their votes. They get ballots only if
  they're named.
- `ballots` with both named judges and `--absent` is a wrong command line, and saves nothing.
- Printing ballots again, with nothing changed in between, gives the same slips.
- A ballot may come back in any week. One that hasn't may be printed again under the same number.
- Recording the same choice again is skipped. One wrong choice refuses the whole `record` command.
- A painting without votes is rated as average. An exact tie goes to the one that was entered first.
- If more than twenty students enter, the twenty whose best paintings did best get one place each.
  Once every entrant has a place, the votes alone decide the rest.
- A painting hangs without four votes only if twenty or fewer are entered, or if it's its painter's
  only entered painting and twenty or fewer students have one entered. Any other that would hang
  makes the selection wait. Its place doesn't go to the next painting.
- One judge may give a painting all four of its votes.
- When the selection has to wait, it says how many paintings need votes, but not which, nor whether
  they would hang.
- A selection can't be forced, however long it waits. `select` doesn't know who will come, so it
  always says to add a guest if there are fewer than three judges. With more, only `ballots`
  suggests one, once every pair is used up.
- `select` doesn't close the term, so later votes or entries can change its list.

# Notes

## Open questions about the spec
- **What protects a new painting at term's end?** The spec doesn't say how many votes are enough.
  Here a painting can be left out only after 4 votes, and only if the paintings that have beaten it,
  directly or through others, would leave it no place. Until that's true of every painting that
  would be left out, there's no selection, and the class votes again. That takes longest where the
  judges never disagree: in simulated terms, up to six rounds after a late entry. The alternative
  is to go by the estimate sooner, which can leave out one of the best newcomers.
- **May a painting hang without votes?** Here it may, and is rated as average. And one judge may
  give a painting all four of its votes. Stricter rules would make the selection wait more often.
- **What if a painting can't get its votes?** In a tiny class, or if only its painter comes, nobody
  may have a pair left for it. The selection then waits for another judge. `select` doesn't know
  who will come, so it always says to add a guest if there are fewer than three judges. With more,
  only `ballots` suggests one, once every pair is used up. There's no way to force a selection.
- **What if more than twenty students enter?** They can't all have a place. Nobody gets two, and
  the twenty students whose best paintings did best get one each.
- **Must everyone have a second place before anyone has a third?** The spec doesn't say so. Once
  every entrant has a place, the rest go by the votes alone.
- **Can a withdrawal be undone?** Not here. A painting that's withdrawn by mistake has to be entered
  again, and starts without votes. A painter could use that to shed losses. The alternative is a
  command that puts it back with its votes.
- **Can a student have two paintings with one title?** Not here, so that repeating `enter` is safe.
  A second "Untitled" is given the first one's number, with a message but no error.

## Rules that must always hold
1. Nobody judges their own painting.
2. Nobody is counted twice on the same pair.
3. Every student who entered gets one place before anyone gets a second.
4. A painting is never rejected merely for lacking votes.
5. Twenty paintings hang, or all of them if there are fewer.
6. Nobody's rank is published.
7. A choice that has been recorded is never lost or changed, unless the organizer erases it.
8. One name is one student.
9. A painting keeps its number, painter and title, and stays entered until it's withdrawn.
10. A slip shows the saved ballots of the student who is named on it.
11. A selection that waits comes after more rounds of ballots, unless the judges run out of pairs.

## Other rules that a user would notice
- Names that have the same words are one student, whatever their case, extra spaces, way of typing
  an accent or characters that can't be seen. Titles are compared in the same way. "Paul A" and
  "Paula" are two students, and so are "Mary Ann" and "MaryAnn". Two students with one name need an
  initial.
- A class.json that breaks rule 1, 2 or 8 is refused by every command, until it's mended by hand.
  The message doesn't say which entry is at fault.
- A new name or title needs a character that can be seen.
- Entering a title that the student has entered already gives its old number, and adds nothing.
- A withdrawn painting's number isn't used again. Its votes stop counting, for its opponents too.
- A student who leaves keeps their paintings, their place and their votes. They get ballots only if
  they're named.
- Printing ballots again, with nothing changed in between, gives the same slips.
- A ballot may come back in any week. One that hasn't may be printed again under the same number.
- Recording the same choice again is skipped. One wrong choice refuses the whole `record` command.
- A painting without votes is rated as average. An exact tie goes to the one that was entered first.
- When the selection has to wait, it says how many paintings lack votes, but not which.
- `select` doesn't close the term, so later votes or entries can change its list.

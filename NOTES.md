# Notes

## Rules that must always hold
1. Nobody judges their own painting.
2. Nobody is counted twice on the same pair.
3. One name is one student, however its apostrophe was typed.
4. Twenty paintings hang, or all of them if there are fewer.
5. Every student who entered gets one place before anyone gets a second.
6. A painting is never rejected merely for lacking votes, and takes no place that another could have
   had until it has had four.
7. If the class brings what `bring` asks for before each round, a selection that waits comes, unless
   the judges run out of pairs. Ballots that never come back don't prevent it.
8. Nobody's rank is published.
9. A choice that has been recorded is never lost or changed, unless the organizer erases it.
10. A painting keeps its number and title, and stays entered until it's withdrawn. Restoring it at
    once leaves the class as it was, unless its painter has another entered with its title.
11. Only `reassign` changes a painting's painter, and only for the painting that it's given. If it's
    refused, it changes nothing.
12. A new painting is here, and only `away` and `back` change that mark. The marks never change
    which paintings `select` lists, or whether it waits.
13. A slip shows the saved ballots of the student who is named on it, and never asks about a
    painting that's away.
14. A painting's age doesn't decide which side of a ballot it's printed on.

## Other rules that a user would notice

### Names and titles
- Two names, or two titles, are the same if they have the same words, whatever their case, extra
  spaces, way of typing an accent or characters that can't be seen. ' ‘ ’ and ʼ (U+02BC) count as
  one character, and so do " “ and ”. The spelling that was first given is kept. "Paul A" isn't
  "Paula", and "OBrien" isn't "O'Brien".
- A new name or title needs a character that can be seen.
- A student who leaves keeps their paintings, their place and their votes. They get ballots only if
  they're named.

### Paintings
- Entering a title again, restoring a painting that's entered, or reassigning one to the painter
  that it has, succeeds and changes nothing. `enter` then gives the old number.
- If `restore` or `reassign` is refused because the student has another painting entered with that
  title, the message gives that one's number.
- A withdrawn painting's number isn't given to another. A vote counts only while both its paintings
  are entered, so `restore` brings back even those that were recorded while it was out.
- `reassign` gives an entered painting to anyone who has joined, even a guest or one who has left.
  Any choice of theirs on a ballot with it refuses that, even if the other painting is withdrawn.
  Their blank ballots on it are void for as long as it's theirs: those keep their numbers, and
  aren't printed again. The former painter may now be asked about it.
- One unknown or withdrawn number refuses a whole `away` or `back`. They print the totals for all
  entered paintings. A withdrawn painting keeps its mark, even through `--all`.

### Ballots
- The cutoff that ballots aim at is the whole class's, away paintings included.
- On the left of a ballot is the painting that's further behind in turns on the left, over all
  earlier ballots, whether or not they came back. Where the two are level, the older and the newer
  alternate. So a ballot keeps its sides, unless an earlier version first printed it.
- "Set out:" lists the slips' paintings once each, in number order and ten to a line.
- If the judges have no pair left among the paintings that are here, `ballots` refuses. It says to
  run `bring` if they'd have one with everything here, and otherwise suggests a guest.
- `ballots` or `bring` with both named judges and `--absent` is a wrong command line.
- `bring` refuses when `ballots` would with everything here. It lists painters in the order that
  they first joined, including those who are absent or have left, and then goes by number.
- Slips for named judges, and `bring` for them, steer away from the blank ballots of everyone else,
  however old, unless they're void or have a withdrawn painting. But a blank ballot is never a vote.
  So a painting that needs votes is asked about on every such slip, as far as there's room, and
  several slips may have one pair.
- A ballot may come back in any week, even while its paintings are away. Until then, it may be
  printed again under the same number.
- `record` skips a choice that's recorded already, and one wrong choice refuses the whole command. A
  ballot that's given with both of its paintings is refused as given twice, before any other mistake
  is reported. It says to erase a ballot only if that has another choice saved.

### The selection
- A painting without votes is rated as average. An exact tie goes to the one that was entered first.
- If more than twenty students enter, the twenty whose best paintings did best get one place each.
  Once every entrant has a place, the votes alone decide the rest.
- If a painting would hang but still needs its four votes, its place doesn't go to the next one. One
  judge may give all four.
- A painting's betters are those that have beaten it, directly or through others, even if it has
  beaten them too. So where judges disagree, one loss may be enough for them to crowd it out, and
  then only the estimate decides whether it hangs. They crowd it out in just two cases.
  - None of them is by its own painter, and they're by twenty or more students.
  - One is by its own painter, and they leave it no spare place. The spare places are those left
    once each student with a painting entered has one. A student's first painting among its betters
    takes that student's own place, and each of the others takes a spare one.
- A selection that waits can't be forced. It says how many paintings need votes, but not which, nor
  whether they would hang. It always says to add a guest if there are fewer than three judges. While
  any entered painting is away, it also says to run `bring`, and to `withdraw` any that will never
  come back.
- `select` doesn't close the term, so later votes or entries can change its list.

### The saved file
- A class.json that breaks rule 1, 2 or 3 is refused by every command, until it's mended by hand.
  The message doesn't say which entry is at fault. A ballot on its judge's own painting has to be
  blank and marked as void, and no other may be marked so.
- A file is still read if one student has two entered paintings with one title. A painting that was
  saved without a mark is here.

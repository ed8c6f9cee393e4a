# Reviews

## 2027-01-08, at 46fdbc9
**No bug found.** Five behaviors that could hurt a user are below, for the owner to decide.

### What was tried, on the built program
- 200 random classes, each through 200 steps drawn from all the commands, against a separate model:
  refusals, void ballots, kept choices, the slips, `bring` against a full room, and shared places.
- 3,700 terms played until `select` answered, with 3 to 30 students, 21 to 90 paintings, uneven
  shares, and judges who agree, err or never return a slip. All ended. Another 700 had late entries.
- Odd names and titles (emoji, accents, Turkish, Chinese, a leading dash, invalid UTF-8), the
  extreme numbers, and repeated or misplaced options.
- A class.json that's cut short, is another program's, has a byte order mark or is behind a link;
  60 commands at once; and output to a full disk. Nothing that was saved got lost.
- Size, with judges who all agree: 1,000 paintings and 10,000 ballots take 1 to 2 s a command, and
  60 paintings with all 49,590 ballots take 6 s.

### For the owner to decide, worst first
1. **One stray vote can cancel a newcomer's wait.** Give one student 60 paintings, and have four
   guests choose the lower number in every pair. No. 61 has four votes, all lost to No. 1, and
   `select` rightly waits. Change one guest's choice between Nos. 1 and 21 to 21, and it leaves
   No. 61 out at once. Every painting from 2 to 21 has now beaten it "through others".
   It happens with the program's own ballots too. In a class of 14 with 70 paintings, 14 of them
   late, and one vote in twenty astray, the third best painting won three of its four votes and was
   left out. One more round hung it. This follows README.md, but where judges disagree, four votes
   and one loss may be all the protection that a newcomer has. Is that enough?
2. **`reassign` is often refused, and the cure loses votes.** This is the open question in NOTES.md.
   The ticket lets a painting go to anyone, with its votes. With 14 students and 42 paintings, 47%
   of the possible reassignments were refused after four weeks, and 65% after eight. In README.md's
   example, after `record 2=4 3=1 4=2`, `reassign 4 Bea` says to erase ballots 2 and 3. `erase`
   doesn't say what it removed. So if Bea was a mistake, `reassign 4 Cy` doesn't bring those two
   choices back, and only her paper slip has them.
3. **Three judges can be sent through dozens of rounds, where a guest would need one.** Enter 30
   paintings by A, B and C, who join in that order, as ACABACBAAABAAABBBAAAAAABBABABB. All three
   prefer them in this order: 14 9 18 3 1 12 22 19 20 28 26 5 8 23 13 21 25 27 10 16 29 4 17 30 2 11
   24 15 6 7. From round 10 until round 69, `select` says that 1 painting needs more votes, and to
   add a guest "if there are fewer than three judges". A guest who joins after round 12, 25 or 40
   ends the wait in one round. NOTES.md names this gap, and it's rare: no other term took over 39
   rounds. Should `select` suggest a guest to three judges too?
4. **Two paintings with one title can't simply swap painters.** Ann's No. 1 and Bea's No. 3 are both
   "Untitled", each under the other's name. `reassign 1 Bea` says to withdraw No. 3. After that and
   the `reassign`, `reassign 3 Ann` is refused since No. 3 is withdrawn, and `restore 3` says to
   withdraw No. 1. Each refusal is as the tickets ask. What works is to put one of the two under a
   third student for a moment, and nothing says so.
5. **A curly apostrophe makes a second student.** `join "O'Brien" "O’Brien"` adds two. Enter
   paintings under the first, and the second gets a slip that asks about them. NOTES.md doesn't
   count these as one name, but a list that's pasted from a word processor would have the curly one.

## 2027-01-08, second review, at 744a441
**One bug found,** and four more behaviors for the owner to decide.

### The bug: with an even `--each`, a late painting is nearly always printed second
- **Input.** Join A to N, and have each in turn enter three paintings. Play eight rounds of
  `ballots --each 4`. Record the lower number on each ballot, but the higher where the ballot's own
  number is a multiple of 5. Then run `enter A Late`, and `ballots --each 4`.
- **The right answer.** No. 43 comes first on about half of its ballots, as it does with `--each 3`
  (7 of 13). SPEC.md and README.md don't give the order within a line. But src/slips.stet says that
  "people lean toward the first of two, so the older painting isn't always put there", and no owner
  would want the number of ballots on a slip to count against newcomers.
- **What it did.** No. 43 is second on all 13 of its ballots: 453, 457 and so on to 501. In 100
  simulated terms for each setting, a late painting was second on 89% of its first round's ballots
  with `--each 2`, and on over 99% with 4 or 6. With 3 or 5 it was half. The skew is smaller if the
  judges all agree.
- **The harm** depends on how much real judges lean. Suppose they give an even match to the first
  painting 60 times in 100. Then a late painting that just deserved a place hung in 39% of 500 terms
  with `--each 4`, against 65% with `--each 3`. With no lean it was 65% and 66%. Nothing warns of it.

### What else was tried, on the built program
- `select` against a separate Bradley-Terry fit, on 150 played terms and on 400 classes built for
  exact ties, with circles, mirrored halves and groups that barely met. Every list matched.
- Classes that four earlier versions saved in mid-term, with slips still out. All kept their votes.
  One with the same name twice is refused, as NOTES.md says.
- 300 runs of `record` that were sent a signal at a random moment, a save that hit a limit on file
  size, closed output, an empty class.json and dangling links. No choice was lost or half saved.
- A `--folder` that others can read (`join` warns), and names and titles that look like commands,
  options or the program's own output.
- Terms in which half the class never returns a slip, or slips come back a week late. All ended.
- Size, with judges who all agree: 40 weeks of 30 students and 120 paintings take under a second a
  command. With all 114,000 ballots of 25 students and 100 paintings, `select` takes 17 s.

### For the owner to decide, worst first
1. **A misspelled name can't be corrected, and the way around it counts someone twice.** `select`
   prints the name as it joined. In README.md's example, let Ann join as "Anne", and `record 1=3`.
   Then `join Ann`, reassign Nos. 1 and 2 to her, and `leave Anne`. `ballots Ann` asks her about
   Nos. 3 and 4 again, and `record 8=3` is accepted. When this was done halfway through twelve weeks,
   she was asked a pair twice in 94 of 100 terms. A misspelled title can be corrected only by
   entering the painting afresh, without its votes. Should there be a way to rename?
2. **Slips that are printed one judge at a time nearly all ask the same pairs.** With 14 students
   and 42 new paintings, run `ballots NAME` for each as they arrive, and record at the evening's end.
   The slips cover 8 paintings, where one `ballots` covers all 42, and 12 judges get the same pair.
   Done every week, the selection took 10 rounds and not 3. Should README.md warn of this?
3. **A student who drops out and takes two paintings home stops the selection for good.** Let one
   leave after the first round, with both marked away. In all 30 such terms, `select` still said to
   run another round 20 rounds later. That's as the tickets ask, and `bring` did list the two. But
   only `withdraw` ends the wait if they never come, and no message or line of README.md says so.
4. **`record` gives advice that can't work if one line has two choices for a ballot.** In README.md's
   example, with ballot 3 blank, `record 3=1 3=4` is rightly refused. But it says "ballot 3 has
   another choice already, so erase that first", and after `erase 3` it says the same.

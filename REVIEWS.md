# Reviews

## 2027-01-08, at 46fdbc9
**No bug found.** Five behaviors that could hurt a user are below, for the owner to decide.

### What was tried, on the built program
- 200 random classes, each through 200 steps drawn from all the commands, against a separate model:
  refusals, void ballots, kept choices, the slips, `bring` against a full room, and shared places.
- 3,700 terms played until `select` answered, with 3 to 30 students, 21 to 90 paintings, uneven
  shares, and judges who agree, err or never return a slip. All ended. Another 700 had late entries.
- Odd names and titles (emoji, accents, Turkish, Chinese, a leading dash, invalid UTF-8), the
  extreme numbers, and repeated or misplaced options.
- A class.json that's cut short, is another program's, has a byte order mark or is behind a link;
  60 commands at once; and output to a full disk. Nothing that was saved got lost.
- Size, with judges who all agree: 1,000 paintings and 10,000 ballots take 1 to 2 s a command, and
  60 paintings with all 49,590 ballots take 6 s.

### For the owner to decide, worst first
1. **One stray vote can cancel a newcomer's wait.** Give one student 60 paintings, and have four
   guests choose the lower number in every pair. No. 61 has four votes, all lost to No. 1, and
   `select` rightly waits. Change one guest's choice between Nos. 1 and 21 to 21, and it leaves
   No. 61 out at once. Every painting from 2 to 21 has now beaten it "through others".
   It happens with the program's own ballots too. In a class of 14 with 70 paintings, 14 of them
   late, and one vote in twenty astray, the third best painting won three of its four votes and was
   left out. One more round hung it. This follows README.md, but where judges disagree, four votes
   and one loss may be all the protection that a newcomer has. Is that enough?
2. **`reassign` is often refused, and the cure loses votes.** This is the open question in NOTES.md.
   The ticket lets a painting go to anyone, with its votes. With 14 students and 42 paintings, 47%
   of the possible reassignments were refused after four weeks, and 65% after eight. In README.md's
   example, after `record 2=4 3=1 4=2`, `reassign 4 Bea` says to erase ballots 2 and 3. `erase`
   doesn't say what it removed. So if Bea was a mistake, `reassign 4 Cy` doesn't bring those two
   choices back, and only her paper slip has them.
3. **Three judges can be sent through dozens of rounds, where a guest would need one.** Enter 30
   paintings by A, B and C, who join in that order, as ACABACBAAABAAABBBAAAAAABBABABB. All three
   prefer them in this order: 14 9 18 3 1 12 22 19 20 28 26 5 8 23 13 21 25 27 10 16 29 4 17 30 2 11
   24 15 6 7. From round 10 until round 69, `select` says that 1 painting needs more votes, and to
   add a guest "if there are fewer than three judges". A guest who joins after round 12, 25 or 40
   ends the wait in one round. NOTES.md names this gap, and it's rare: no other term took over 39
   rounds. Should `select` suggest a guest to three judges too?
4. **Two paintings with one title can't simply swap painters.** Ann's No. 1 and Bea's No. 3 are both
   "Untitled", each under the other's name. `reassign 1 Bea` says to withdraw No. 3. After that and
   the `reassign`, `reassign 3 Ann` is refused since No. 3 is withdrawn, and `restore 3` says to
   withdraw No. 1. Each refusal is as the tickets ask. What works is to put one of the two under a
   third student for a moment, and nothing says so.
5. **A curly apostrophe makes a second student.** `join "O'Brien" "O’Brien"` adds two. Enter
   paintings under the first, and the second gets a slip that asks about them. NOTES.md doesn't
   count these as one name, but a list that's pasted from a word processor would have the curly one.

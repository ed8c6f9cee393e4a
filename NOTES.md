# Notes

## Open questions about the spec
- **What protects a new painting at term's end?** The spec doesn't say how many votes are enough.
  Here a painting can be left out only after 4 votes, of which it lost at least one. Until that's
  true of every painting that would be left out, there's no selection, and the class votes again.
  A painting may hang on fewer votes.
- **What if more than twenty students enter?** They can't all have a place. Nobody gets two, and
  the twenty students whose best paintings did best get one each.
- **Must everyone have a second place before anyone has a third?** The spec doesn't say so. Once
  every entrant has a place, the rest go by the votes alone.

## Rules that must always hold
1. Nobody judges their own painting.
2. Nobody is counted twice on the same pair.
3. Every student who entered gets one place before anyone gets a second.
4. A painting is never rejected merely for lacking votes.
5. Twenty paintings hang, or all of them if there are fewer.
6. Nobody's rank is published.
7. A choice that has been recorded is never lost or changed, unless the organizer erases it.

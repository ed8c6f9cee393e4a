# exhibit

Chooses the twenty paintings for a class exhibition, without anyone giving marks. Each week it
prints small ballots that ask which of two numbered paintings should hang. It remembers the choices,
estimates an order from them, and aims the next ballots at newcomers and at close calls near the
cutoff. At term's end it lists the selection, and never anyone's rank.

## Running it
Build it with `stet release -o out/exhibit`, and put out/ on your PATH.

    exhibit join Ann Bea Cy                  # once, and again for anyone new
    exhibit enter Ann "Grey Heron" Reeds     # prints the numbers to pin on them
    exhibit enter Bea Pears
    exhibit enter Cy Fog
    exhibit ballots > slips.txt              # each week: print this, and cut it up

A slip looks like this:

    For Bea: which should hang? Circle one on each line.

      Ballot 2:      No. 4    or   No. 2
      Ballot 3:      No. 1    or   No. 4
      Ballot 4:      No. 2    or   No. 1

Type in what comes back as BALLOT=PAINTING, and at term's end ask for the list:

    exhibit record 2=4 3=1 4=2
    exhibit select

`select` won't leave a painting out until it has had four votes and lost at least one of them. If
it says that votes are lacking, run another round of ballots. That can be on the same evening.

| To | Run |
|-|-|
| see every painting and its number | `exhibit list` |
| give each judge five ballots, and not three | `exhibit ballots --each 5` |
| skip someone who's away | `exhibit ballots --absent Cy` |
| print for just these judges | `exhibit ballots Ann Bea` |
| add a guest who only judges | `exhibit join "Ms Ito"` |
| take back a choice that was typed wrongly | `exhibit erase 2` |
| take a painting out | `exhibit withdraw 3` |
| stop someone's ballots until they join again | `exhibit leave Cy` |
| keep another class or term | `exhibit --folder spring join Ann` |

The class is kept in exhibition/class.json, below the folder that you run it in. That file shows how
everyone voted, so don't hand it around. The exit code is 1 if the request is refused or the
selection has to wait, 2 for a wrong command line or trouble with the file, and 3 if output was lost.

## What's proved
- No saved ballot asks anyone about a painting that was entered under their name, and nobody has two
  ballots on one pair. That the planner proposes only allowed questions is checked on every call,
  and a saved file is checked against both rules as it's read.
- There are exactly as many votes as returned ballots on paintings that haven't been withdrawn, and
  each is a ballot's choice.
- No change to a class alters a ballot's judge or pair, and only `erase` undoes a choice. Getting
  the class to and from the disk is only tested.
- A selection has twenty different entered paintings, or all of them if there are fewer, and is in
  the order of their numbers.
- If anyone has two places, everyone who has a painting entered has one.
- Every painting that's left out has had at least four votes, and lost at least one. When that's
  true of all the paintings, the selection isn't held up.

## What's only tested
- The estimate (a Bradley-Terry fit), and that places go to the best-rated paintings as far as
  sharing allows.
- The aim of the ballots. In simulated terms they lead to at least a fifth fewer wrong picks than
  random pairs do. The result is still an estimate, and close calls can go either way.
- Matching a typed name to its student, and all printed text, including that it shows no rank.
- Saving: a crash, a power cut or two commands at once lose no recorded choice.
- Size: test/term.py runs 100 students, 1,000 paintings and about 10,000 ballots through the program.

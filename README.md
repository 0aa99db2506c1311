# Delegate Apportionment

This command is for the secretary of an association that has to share a fixed number of council
places among branches of very different sizes. You give it each branch's members, and any minimums
or caps. It divides the places by five standard methods, which are largest remainder, D'Hondt,
Sainte-Laguë, Huntington-Hill and Adams, and shows how close each result is. Once you've chosen a
method, it prints the final list. It never settles an exact tie by itself.

## Your first report
Building needs Stet, Python 3.11 or later and a C compiler. Run every example from this folder.

    stet build

That makes the program, tmp/main, and tmp/main.foreign, which has to stay beside it.

The branches go in a CSV file, such as example.csv. It needs the columns `branch` and `members`. The
columns `minimum` and `cap` are optional, and their cells may be blank.

    branch,members,minimum,cap
    Capital,9140,,8
    Harbour,3215,,
    Uplands,1870,,
    Riverside,1105,,
    Moor,430,,
    Isles,95,1,

This shares 18 places among them. If you name no file, the command reads standard input.

    tmp/main --size 18 example.csv

The report starts with the five allocations, side by side:

    Places in a council of 18
    Branch     Members  Minimum  Cap  Largest remainder  D'Hondt  Sainte-Laguë  Huntington-Hill  Adams
    Capital      9,140             8                  8        8             8                8      8
    Harbour      3,215                                4        5             4                4      4
    Uplands      1,870                                3        3             3                2      2
    Riverside    1,105                                1        1             1                2      2
    Moor           430                                1        0             1                1      1
    Isles           95        1                       1        1             1                1      1
    Total       15,855                               18       18            18               18     18

Four more parts follow it:
- **Exact ties** are named, and left for the association to settle. A tied branch shows in the table
  as `3 or 4`.
- **The margins** say how many members each branch is from gaining or losing a place, if no other
  branch changes. Riverside's `+27 / -676*` means that 27 more members win it a place, and 676 fewer
  lose it one. The `*` says that 675 fewer would make an exact tie. A margin of `never` means that
  no change would do it, and `tie only` means that a change could put the place in a tie, but none
  would win or lose it outright.
- **The closest contests** are each method's three smallest margins, with the branches that they'd
  affect, as in `If Riverside gains 27 members: Uplands 3 → 2, Riverside 1 → 2`.
- **Who would lose out** if the council grew by one place comes last. Here that's `Moor 1 → 0`,
  under largest remainder.

Branches can stay tied and still gain or lose between them. If three are tied for two places, and
would then be tied for one, the report says `C, D and E together 2 → 1`.

## From the sitting council to a final list
The optional column `held` has each branch's places now, as in sitting.csv:

    branch,members,held
    A,50,3
    B,20,2
    C,20,0

With that column, the report also shows how many places each branch would gain or lose. By itself,
it changes no allocation.

    tmp/main --size 6 sitting.csv

### The final list
`--final METHOD` prints just that method's allocation, as CSV. The methods are `largest-remainder`,
`dhondt`, `sainte-lague`, `huntington-hill` and `adams`.

    tmp/main --size 6 --final dhondt sitting.csv

    branch,members,held,places,change,lot
    A,50,3,4,1,
    B,20,2,1,-1,
    C,20,0,1,1,

Names are printed as typed, so **a spreadsheet may take one that starts with `=` for a formula.**

### Drawing lots
If there's a tie, the list is refused until you've settled it:

    tmp/main --size 6 --final adams sitting.csv

    apportion: refused: B and C are tied for 1 place, so name 1 of them with --winner

Draw lots, and name exactly one tied branch with `--winner` for each open place:

    tmp/main --size 6 --final adams --winner C sitting.csv

    branch,members,held,places,change,lot
    A,50,3,3,0,
    B,20,2,1,-1,lost
    C,20,0,2,2,won

### Keeping a tied place
With `--keep-held`, a branch that holds its tied place keeps it without a draw. It holds that place
if its `held` is at least the higher of its two figures, so at `1 or 2` it needs 2 or more. The
option needs `--final` and a `held` column.

    tmp/main --size 6 --final adams --keep-held sitting.csv

    branch,members,held,places,change,lot
    A,50,3,3,0,
    B,20,2,2,0,kept
    C,20,0,1,1,lost

The other tied branches draw for any places that are still open, and you enter those with
`--winner`. If none is open, they lose without a draw. **If more branches hold their tied place than
there are places, none keeps it.** They draw among themselves, and the other tied branches lose.

### Limiting losses
`--max-loss N` protects all but N of a branch's held places, up to its cap, as long as it has
members. Here it keeps B at 2 places, where D'Hondt alone gave it 1:

    tmp/main --size 6 --max-loss 0 --final dhondt sitting.csv

    branch,members,held,places,change,lot
    A,50,3,3,0,
    B,20,2,2,0,
    C,20,0,1,1,

The greater of a branch's minimum and its protected places acts as its minimum, in a final list and
throughout the report. So a protected place is lost only with the branch's last member, and a first
member brings the protection back. The council is refused if it's too small for those places.

The option needs a `held` column. A blank `held` is 0, so **`--max-loss` protects nobody if `held`
is all blank.**

## What to watch for
### In the file
Blank rows are skipped, even above the header, and so are spaces and invisible characters around a
heading or a count. A space outside a cell's quotes, as in `A, "5"`, is broken CSV, and is refused.
A column with no heading is ignored if it's all blank, and refused if it has anything in it.

A row named Total, Totals, Subtotal or Grand total, with or without a final colon, is refused,
wherever it stands and whatever its figures. A longer name, such as Total Energy, is an ordinary
branch. **A totals row with any other name isn't noticed,** so one named Sum would get places.

A branch that's listed twice is refused, even if the copies differ in case, in how an accent was
typed, in the kind or number of spaces between words, or by the invisible characters that NOTES.md
lists. For Turkish, i, I, İ and ı count as one letter. A name after `--winner` is matched in the
same way. **Repeats that are spelled differently aren't noticed:** North East and Northeast are two
branches, and so are Vik and Vík. **Nor are capitals that drop an accent,** so Αθήνα and ΑΘΗΝΑ would
both get places.

A name with a line break, a direction mark or another control character in it is refused. At either
end of a name, a line break or a tab only counts as a space.

### Under largest remainder
Largest remainder uses one common rate within the limits. Each branch's quota is its members times
that rate, raised to its minimum or lowered to its cap, and the rate is the one at which the quotas
add up to the council's size. They're then rounded in the usual way. So **a limit that a branch
would have met anyway can move a place between two others.** With 18, 5 and 2 members, 8 places go
6, 1 and 1, but with a minimum of 1 for the smallest they go 5, 2 and 1.

A change in one branch's members can also move a place between two others, and **that isn't listed
as a contest,** however small it is. With 50, 5 and 9 members and 3 places, if the 5 fall to 2, the
9 lose their place to the 50.

### With many branches
A report takes about half a second for 200 branches, five seconds for 1,000, half a minute for 3,000
and two or three minutes for 10,000. A final list needs no margins, and takes 20 seconds for
100,000.

## Exit codes
| Code | Meaning |
|-|-|
| 0 | A final list or a report was printed. A report may have a tie in it. |
| 1 | The council or the draw was refused, and the message says why. |
| 2 | An option or the file is wrong. That includes giving `--size`, `--max-loss` or `--final` twice. |
| 3 | Some of the output was lost. |
| 4 | An allocation failed its check, which would be a bug. |
| 101 | The program crashed, as it does if Python is killed during a run. |

## How sure you can be
The allocations are worked out in src/methods.py, with Python's `fractions`, in a sandbox. Nothing
is proved about that code, so **its answer is checked on every call,** and there's no report or list
if the check fails. That largest remainder's quotas add up to the council's size is also checked on
every call.

The proofs are about any allocation that passes the check, and the figures that are worked out from
it. Apart from the one about names, they start from the list of branches and stop at the figures, so
reading your file and printing the results are only tested. They're about runs that finish, and
don't rule out a crash. `stet prove` checks them, and `stet test --scripts` runs the tests.

### What is proved
**An allocation is complete and fair.**
- The places won outright and those left open by a tie add up to the council's size. A tie has more
  branches in it than places.
- Whoever wins the tie, no branch is below its minimum or above its cap. None that has members loses
  more than `--max-loss`, unless its cap forces that, and no more places are protected than needed.
- Beyond its minimum and protected places, a branch only wins a place outright if the method ranks
  it strictly ahead of every branch with room for another. Tied branches rank exactly level, and
  ahead of the other branches with room.
- The order of the branches changes nobody's places and no tie, and only one answer can pass the
  check.
- More members never hurt a branch, if no other branch changes. Of two branches with the same
  minimum, cap and protection, the larger never does worse, and equal ones fare alike.

**A council is only refused for a true reason.**
- Either no allocation could fit it, or its members total 2^63 or more. For this, a branch with no
  members can have only its minimum.
- The reason's figures are right, and so is any branch that it names. Protected places are only
  given as the reason if no other applies.

**The margins are exact,** among the memberships that the command would accept.
- A branch wins or loses the place outright at its margin and at any larger change, and at no
  smaller one. The council would be accepted with the change that's given.
- At `never`, no membership wins or loses the branch a place, or puts it in a new tie for one. At
  `tie only`, one makes that tie, and none goes further.
- A margin has a `*` just if it's above 1 and one member less leaves the branch tied for that place.

**The right contests and losers are listed, with their true figures.**
- The closest contests are the smallest margins, closest first, and none is repeated. Each wins or
  loses its branch a place, and lists just the branches whose shares change. The count of others
  that are as close as the last is right.
- In a larger council, a branch is listed by itself, once, just if its lower or higher figure falls.
  Some are listed `together` only if one of their joint figures does. If nobody is listed, then
  however today's tie is settled, the larger council's can be settled so that nobody loses a place.
- Branches listed `together` are just those that stay tied for the same place, and no draw takes
  them outside the figures given.

**A final list follows the allocation and the draw.**
- It adds up to the council's size, within every minimum, cap and limit on losses. It differs from
  the allocation only by one tied place for each branch that won or kept one, and just the tied
  branches are marked `kept`, `won` or `lost`.
- With `--keep-held`, a branch that holds its tied place never loses the tie to one that doesn't.
  Such branches all keep theirs if there are enough places, and otherwise none does. No other branch
  keeps a place, and none does without the option.
- Lots are only asked for among the branches still in the draw, for the places still open, and there
  are then more branches than places. Your winners are accepted just if they're all in the draw,
  with one for each open place.

**Matching names are never two branches.** No branch that's read from a file has a name that matches
another branch's or a totals row's, and a branch wins a draw just if its name matches one that you
gave. But **the proofs don't say which names match,** so they don't rule out a branch being counted
twice.

### What is only tested
- **That Python's answers do pass the check.** On small generated councils, the allocations, margins
  and contests are compared with a slow, plain version. On huge ones, Python is asked about each
  margin and each `never`, and about the branches in another order.
- **Reading the file.** The tests check that a good file is read correctly with its columns in any
  order, that nothing in a cell is dropped, and that blank rows, blank columns and stray spaces
  change no answer.
- **Which names match.** Names are retyped with other spaces, accents and invisible characters, and
  every letter is tried in its other case, by the usual rules and the Turkish ones.
- **Reading the options.** That covers refusing a repeated option and an unknown or repeated winner,
  passing on `--max-loss` and `--keep-held`, and finding a wrong option before any refusal.
- **The rest of the `together` figures.** The tests check that they're as narrow as they can be, and
  that they're given whenever they change in a contest, or the lower one falls in a larger council.
- **All of the printing,** including the wording of a refusal. On generated councils, each figure of
  the report is looked for under the right branch and method. Every draw is tried too, and the final
  list's places and lots are compared with the plain version's.

NOTES.md has the rules that must always hold, and the finer ones that this page leaves out.

# Delegate Apportionment

Divides a council's places among branches by largest remainder, D'Hondt, Sainte-Laguë,
Huntington-Hill and Adams. It prints the allocations side by side, any exact ties, how many members
each branch is from gaining or losing a place, each method's three closest contests, and any branch
that would lose out if the council grew by one. It can also compare them with the sitting council,
limit each branch's losses, and print one method's final list.

## Running it
Building needs Python 3.11 or later and a C compiler. Keep tmp/main.foreign beside the program.

    stet build
    tmp/main --size 18 example.csv

The file is CSV, with the columns `branch` and `members`, and optionally `minimum`, `cap` and
`held`, whose cells may be blank. A column with no heading is ignored if it's all blank, and refused
if it has anything in it. Blank rows are skipped, even above the header, and so are spaces and
invisible characters around a heading or a count. With no file, standard input is read. Here is part
of that report:

    Places in a council of 18
    Branch     Members  Minimum  Cap  Largest remainder  D'Hondt  Sainte-Laguë  Huntington-Hill  Adams
    Capital      9,140             8                  8        8             8                8      8
    Harbour      3,215                                4        5             4                4      4
    Uplands      1,870                                3        3             3                2      2
    Riverside    1,105                                1        1             1                2      2
    Moor           430                                1        0             1                1      1
    Isles           95        1                       1        1             1                1      1
    Total       15,855                               18       18            18               18     18

    Closest contests
      Largest remainder
        If Riverside gains 27 members: Uplands 3 → 2, Riverside 1 → 2

    Who would lose out in a council of 19
      Largest remainder: Moor 1 → 0

A branch in an exact tie shows as `3 or 4`, and the tie is left for the association to settle. A
margin of `+27 / -676*` means that 27 more members win the branch a place and 676 fewer lose it one,
if no other branch changes. The `*` says that 675 fewer would make an exact tie. A margin of
`tie only` means that a change could put the place in a tie, but none would win or lose it outright.

Branches can stay tied and still gain or lose between them. If three are tied for two places, and
would then be tied for one, the report says `C, D and E together 2 → 1`.

Largest remainder uses one common rate within the limits. Each branch's quota is its members times
that rate, raised to its minimum or lowered to its cap, and the rate is the one at which the quotas
add up to the council's size. They're then rounded in the usual way. So a limit that a branch would
have met anyway can move a place between two others. With 18, 5 and 2 members, 8 places go 6, 1 and
1, but with a minimum of 1 for the smallest they go 5, 2 and 1.

A row named Total, Totals, Subtotal or Grand total, with or without a final colon, is refused,
wherever it stands and whatever its figures. A longer name, such as Total Energy, is an ordinary
branch. **A totals row with any other name isn't noticed,** so one named Sum would get places.

A branch that's listed twice is refused, even if the copies differ in case, in how an accent was
typed, in the kind or number of spaces between words, or by the invisible characters that NOTES.md
lists. For Turkish, i, I, İ and ı count as one letter. **Repeats that are spelled differently aren't
noticed:** North East and Northeast are two branches, and so are Vik and Vík. **Nor are capitals
that drop an accent,** so Αθήνα and ΑΘΗΝΑ would both get places.

A name with a line break, a direction mark or another control character in it is refused. At either
end of a name, a line break or a tab only counts as a space.

It exits with 0 after a report or a final list, 1 if the council or the draw is refused, 2 for a
wrong option or file, 3 if output was lost, and 4 if an allocation failed its check, which would be
a bug. Giving `--size`, `--max-loss` or `--final` twice is a wrong option.

200 branches take about half a second, 1,000 about five seconds, 3,000 about half a minute and
10,000 two or three minutes. A final list needs no margins, and takes 20 seconds for 100,000.

## From the sitting council to a final list
The column `held` has each branch's places now. With it, the report shows how many each would gain
or lose under each method. By itself it changes no allocation.

`--max-loss N` protects all but N of a branch's held places, up to its cap, as long as it has
members. The greater of its minimum and its protected places then acts as its minimum, throughout
the report. So a protected place is lost only with the branch's last member, and a first member
brings the protection back. The council is refused if it's too small for those places. A blank
`held` is 0, so **`--max-loss` protects nobody if `held` is all blank.**

`--final METHOD` prints just that method's allocation, as CSV. The methods are `largest-remainder`,
`dhondt`, `sainte-lague`, `huntington-hill` and `adams`. If there's a tie, the list is refused until
you've drawn lots and named one tied branch with `--winner` for each open place:

    tmp/main --size 6 --max-loss 1 --final adams --winner C branches.csv

    branch,members,held,places,change,lot
    A,50,3,3,0,
    B,20,2,1,-1,lost
    C,20,0,2,2,won

With `--keep-held`, a tied place stays where it is. A tied branch holds its tied place if its `held`
is at least the higher of its two figures, so at `1 or 2` it needs 2 or more. It then keeps the
place without a draw:

    tmp/main --size 6 --final adams --keep-held branches.csv

    branch,members,held,places,change,lot
    A,50,3,3,0,
    B,20,2,2,0,kept
    C,20,0,1,1,lost

Any places still open are drawn among the other tied branches, and entered with `--winner`. **If
more branches hold their tied place than there are places, none keeps it.** They draw among
themselves, and the other tied branches lose. The option needs `--final` and a `held` column.

Names are printed as typed, so a spreadsheet may take one that starts with `=` for a formula.

## How sure you can be
src/methods.py works out each allocation with Python's `fractions`, in a sandbox. Nothing is proved
about it, so **its answer is checked on every call**, and there's no report if the check fails.

**Proved of every allocation that passes the check:**
- The places won outright and the places left open by a tie add up to the council's size. A tie has
  more branches in it than places.
- No branch is below its minimum or above its cap, whoever wins the tie.
- No branch that has members loses more than `--max-loss`, except as far as its cap forces, whoever
  wins the tie. No more places are protected than that needs.
- Beyond its minimum and protected places, a branch only wins a place outright if the method ranks
  it strictly ahead of every branch with room for another. Tied branches rank exactly level, and
  ahead of the other branches with room.
- Each branch gets the same places, and is tied or not, in whatever order the branches are listed.
  So only one answer can pass the check.
- Of two branches with the same minimum, cap and protection, the larger never does worse, and equal
  ones fare alike.
- More members never hurt a branch, if no other branch changes.

**Proved of the margins,** against any allocation of the changed council that would pass the check:
- A branch wins or loses the place outright at its margin and at any larger change, and at no
  smaller one. The council would be accepted with that change.
- If a margin is `never`, no membership that would be accepted wins or loses the branch a place, or
  puts it in a new tie for one. If it's `tie only`, one makes that tie, and none goes further.
- A margin above 1 has a `*` just if one member less leaves the branch tied for that place. A margin
  of 1 has none.

**Proved of a final list:**
- It adds up to the council's size, within every minimum, cap and limit on losses.
- It differs from the allocation only by one tied place for each branch that won or kept one. Just
  the tied branches are marked `kept`, `won` or `lost`.
- With `--keep-held`, a branch that holds its tied place never loses the tie to one that doesn't.
  If there's a place for every such branch, they all keep theirs, and if not, none does. No other
  branch keeps a place, and none does without the option.
- Lots are only asked for among the branches still in the draw, and for the places still open. There
  are then more branches than places.
- The winners that you name are accepted just if they're all in the draw, with one for each open
  place. A branch wins just if its name matches one that you gave.

**Also proved:**
- The closest contests are the smallest margins, closest first, and none is repeated. Each wins or
  loses its branch a place, and lists just the branches whose shares change, with their true
  figures. The count of those left out that are as close as the last is right. A change that only
  moves a place between two other branches isn't counted as a contest (see NOTES.md).
- A council is refused only if no allocation could fit it, or its members total 2^63 or more. For
  this, a branch with no members can hold only its minimum. The reason that's picked is true, and so
  are its figures and the branch that it names. Protected places are only given as the reason if no
  other applies.
- The branches listed singly as losing out in a larger council are just those whose lower or higher
  figure falls, once each, with their true figures. If some are listed `together`, one of their
  joint figures falls. If nobody is listed, then however today's tie is settled, the larger
  council's can be settled so that everyone keeps their places.
- Branches that are listed `together`, there or in a contest, are just those that stay tied for the
  same place. No way of settling the tie takes them outside the figures given.
- No branch that's read from a file has a name that matches a totals row's, or another branch's.

Apart from that last one, the proofs start from the list of branches and stop at the figures.
They're about runs that finish, and don't rule out a crash. **They don't say which names match,** in
the file or after `--winner`, so they don't rule out a branch being counted twice.

**Checked on every call:** the quotas that largest remainder rounds add up to the council's size.

**Only tested:**
- That Python's answers do pass the check. Allocations, margins and contests are compared with a
  slow, plain version on small generated councils. On huge ones, Python is asked about each margin
  and each `never`, and about the branches in another order.
- That the `together` figures are as narrow as they can be, and that they're given whenever they
  change in a contest, or their lower figure falls in a larger council.
- That a good file is accepted and read correctly, including generated files with their columns in
  any order and with blank columns.
- That blank rows, and spaces or invisible characters around a heading or a count, change no answer
  and no message, apart from its line number.
- Which names match, on names retyped with other spaces, cases, accents and invisible characters,
  and that a `--winner` is a wrong option just if it's unknown or repeated. Every letter that has a
  case is tried in its other one, by the usual rules and the Turkish ones.
- That nothing in a cell is dropped.
- Reading the options, refusing a repeated one, giving `--max-loss` to every branch and
  `--keep-held` to the final list, and finding a wrong option before any refusal.
- Printing the final list. On generated councils, every draw is tried, and the printed places are
  compared with the plain version's. With `--keep-held`, so is the `lot` column.
- The wording of a refusal, and printing the report. On generated councils, the shares, changes,
  protected places, ties, margins, contests and losers are each looked for under the right branch
  and method.

NOTES.md has the choices that were made where the spec is silent.

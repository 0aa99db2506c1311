# Notes

## Rules that must always hold
1. Every allocation adds up to the council's size and respects every minimum and cap, however its
   tie is settled.
2. No branch that has members loses more than `--max-loss`, except as far as its cap forces, whoever
   wins a tie. Without that option, `held` changes no allocation.
3. A council is refused only when no allocation could fit it, or its members total 2^63 or more, and
   the refusal truly says why.
4. No branch is given a place beyond its minimum and its protected places while another has a better
   claim to it under that method.
5. An exact tie is reported, and the order of the file never changes who gets what.
6. A branch that's told it is N members from gaining or losing a place does so at N, and no sooner.
   One that's told `never` never does, even by way of a new tie.
7. The closest contests are the smallest margins. Each one really moves a place, and says who wins
   and who loses.
8. Every branch that would lose out in a council one place larger is named, once, and no other is.
   If nobody is named, everyone can keep their places, however today's tie is settled.
9. A final list obeys rules 1 and 2. It differs from the report's allocation only by one tied place
   for each branch that was named as a winner or kept its place, so nobody outside the tie is
   affected.
10. With `--keep-held`, a branch that holds its tied place never loses the tie to one that doesn't.
11. A file with a totals row or a repeated branch never gets a report or a final list, in whatever
    order its rows come. Names that differ only in case, Turkish or not, are one branch, in the file
    and after `--winner`.
12. Nothing that was typed in a cell, and no option's value, is silently dropped.
13. Blank rows, and spaces or invisible characters around a heading or a count, never change an
    answer, except for a message's line number. In a quoted cell, that's those inside its quotes.

## Other rules
These are the ones that neither SPEC.md nor README.md gives.

### Places
- A minimum is a floor, and not a bonus on top of a branch's share.
- A branch with no members gets its minimum and no more, even if that leaves the council unfilled
  and so refused.
- Under Adams and Huntington-Hill, every first place comes before anyone's second. If there are too
  few to go round, the larger branches get them, and only branches of equal size tie.

### The report
- Branches are listed largest first, and then by name, in a final list too. Names are printed and
  ordered as typed, without the spaces at either end.
- A tied branch's margins are about its tied place.
- Margins are about the memberships that the command would accept. So a branch can't lose its last
  member if that would leave the council unfilled, or gain its first if there's no room for the
  places that would then be protected.
- A margin of `tie only` isn't a contest, and the key explains it just when the table has one.
- Equally close contests are listed in the branches' order, with a gain before a loss.
- If the caps leave no room for a larger council, the report says so.

### The file
- It has to be UTF-8, with lines that end in LF or CR LF. CR alone is refused.
- The header is the first row that isn't blank, and it decides whether commas, semicolons, tabs or
  bars separate the cells. The blank rows above it may have any of the four.
- An unknown column is refused, even if it's empty, so that a misspelled `cap` isn't ignored.
- Counts are plain digits, with no thousands separators.
- Every row that isn't blank needs as many cells as the header, counting those of blank columns.
- The invisible characters are U+00AD, U+200B, U+200C, U+200D, U+2060 and U+FEFF. A cell is blank if
  it has only those and spaces of any kind, and a row is blank if its cells are, however many it
  has. Those characters and spaces are refused inside a heading or a count, and outside a cell's
  quotes. A branch's name and its `members` can't be blank.
- When names are compared, the invisible characters are left out before the spaces are looked at.
  The dot on an i doesn't count, however it was typed, and every other accent does.
- A totals row is known by its name alone, compared as branches' are, even if the row has too many
  cells or too few. `Total :`, with a space before its colon, is one too. A row with a broken quote
  is refused for that instead.

### Messages
- A wrong option or file comes first, then the council's other refusals, then protected places that
  don't fit, and last a draw that doesn't settle the tie.
- A repeated option is wrong even with the same value, but `--keep-held` may be repeated. If it
  lacks the same thing as `--winner` or `--max-loss`, it's the one that's named.
- A file is refused at its first line with a mistake, which for a repeat is the later one. Skipped
  rows count toward the line's number, but a file with nothing but blanks is refused at line 1.

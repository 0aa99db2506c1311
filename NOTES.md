# Notes

## Rules that must always hold
1. Every allocation adds up to the council's size, however its tie is settled.
2. No branch gets less than its minimum or more than its cap.
3. A council is refused only when no allocation could fit it, and the refusal truly says why.
4. No branch is given a place beyond its minimum and its protected places while another has a better
   claim to it under that method.
5. An exact tie is reported, and the order of the file never changes who gets what.
6. A branch that's told it is N members from gaining or losing a place does so at N, and no sooner.
   One that's told `never` never does, even by way of a new tie.
7. Every branch that would lose out in a council one place larger is named, once, and no other is.
   If nobody is named, everyone can keep their places, however today's tie is settled.
8. The closest contests are the smallest margins. Each one really moves a place, and says who wins
   and who loses.
9. A file with a totals row or a repeated branch never gets a report or a final list, in whatever
   order its rows come.
10. Nothing that was typed in a cell is silently dropped.
11. No branch that has members loses more than `--max-loss`, except as far as its cap forces,
    whoever wins a tie. Without that option, `held` changes no allocation.
12. A final list adds up to the council's size, respects every minimum and cap, and differs from the
    report's allocation only by one tied place for each winner who was named, and for each branch
    that kept its place.
13. With `--keep-held`, a branch that holds its tied place never loses the tie to one that doesn't.
14. `--keep-held` only decides tied places. A kept place counts as a named winner's does, and nobody
    outside the tie is affected.
15. Two names that differ only in case, Turkish or not, never both get places, and either finds the
    branch after `--winner`.
16. No option's value is silently dropped.
17. Blank rows, and spaces or invisible characters around a heading or a count, never change an
    answer, except for a message's line number. In a quoted cell, they have to be inside its quotes.

## Other rules
- Largest remainder uses one common rate within the limits. README.md has an example.
- A minimum is a floor, and not a bonus on top of a branch's share.
- A branch's protected places are its held places minus `--max-loss`, but not below 0 or above its
  cap, and there are none while it has no members. The greater of those and its minimum acts as its
  minimum, in margins, contests and the larger council too.
- So a protected place is lost only with the branch's last member, and a branch's first member can
  win it several places. If the council has no room for those, its margin to gain is `never`.
- A blank `held` cell is 0, even if the whole column is blank.
- A wrong option or file comes first, then the council's other refusals, then protected places that
  don't fit, and last a draw that doesn't settle the tie.
- Giving `--size`, `--max-loss` or `--final` more than once is a wrong option, even with the same
  value. `--keep-held` may be repeated.
- A final list needs exactly one winner from the draw for each place that's still open, and none if
  no place is. Winners' names are compared as branches' are.
- A tied branch holds its tied place if its `held` is at least the higher of its two figures. With
  `--keep-held` it keeps that place and isn't in the draw, as long as there's a place for every such
  branch. If that leaves no place open, the other tied branches lose without a draw. With more
  holders than tied places, none keeps its place, the holders draw among themselves, and the other
  tied branches read `lost`.
- `--keep-held` is a wrong option without `--final` or a `held` column. It's the one that's named if
  `--winner` or `--max-loss` lacks the same thing.
- Under Adams and Huntington-Hill, every first place comes before anyone's second. If there are too
  few to go round, the larger branches get them, and only branches of equal size tie.
- A tie is reported, with exit 0. The other places are awarded, and the tied ones are shown as open.
- A contest is a branch winning or losing a place by its own members. Under largest remainder, a
  change can also move a place between two others, and that isn't listed, however small it is. With
  50, 5 and 9 members and 3 places, if the 5 fall to 2, the 9 lose their place to the 50.
- A branch with no members gets its minimum and no more, even if that leaves the council unfilled
  and so refused.
- Branches are listed largest first, and then by name, whatever their order in the file.
- A margin is the change that wins or loses a place outright. For a tied branch, that's the tied
  place.
- `never` and `tie only` are about the memberships that the command would accept. Those have to total
  less than 2^63, and a branch can't lose its last member if that would leave the council unfilled.
  A margin of `tie only` isn't a contest, and the key explains it just when the table has one.
- Equally close contests are listed in the branches' order, with a gain before a loss, and any that
  don't fit are counted.
- In a larger council, a branch loses out if its certain places fall, or the most that it could get
  does. Branches that stay tied for the same place are judged together, by the same rule. If the
  caps leave no room for a larger council, the report says so.
- An unknown column is refused, even if it's empty, so that a misspelled `cap` isn't ignored. Counts
  are plain digits, with no thousands separators.
- The invisible characters are U+00AD, U+200B, U+200C, U+200D, U+2060 and U+FEFF. A cell is blank if
  it has only those and spaces, of any kind. A branch's `members` can't be blank.
- Those same characters are ignored at either end of a heading or a count, and refused inside one.
  A space or an invisible character outside a cell's quotes, as in `A, "5"`, is broken CSV and is
  refused.
- A row of blanks is skipped, however many cells it has. Every other row needs as many cells as the
  header, counting those of blank columns.
- The header is the first row that isn't blank, and it decides the file's separator. The blank rows
  above it may have any of the four. A message gives a line's true number, counting skipped rows.
  A file with nothing but blanks is refused at line 1.
- To compare names, the invisible characters are left out first. Then any run of spaces, of whatever
  kind, counts as one, and spaces at either end, case and the way an accent was typed are ignored.
  i, I, İ and ı are one letter, however the dot was typed, and every other accent counts. A repeat
  is refused at its later line, and a blank name is refused as no name. Names are printed and
  ordered as typed, without the spaces at either end.
- A totals row is known by its name alone, compared in that way, even if the row has too many cells
  or too few. `Total :`, with a space before its colon, is one too. A row with a broken quote is
  refused for that instead. If a file has several mistakes, the first line with one is reported.
- The file has to be UTF-8, and may be separated by commas, semicolons, tabs or bars. Its lines end
  in LF or CR LF, and CR alone is refused.

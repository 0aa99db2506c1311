# Reviews

## 2027-01-06, at 8aa2e35
Three bugs, all in reading the file. None was found in the allocations, margins or final lists.

**Tried on the built program:**
- 1,600 small random councils, with many ties, limits, empty branches and `--max-loss`, against a
  separately written model. The refusals, shares, changes, margins, contests and losers agreed, as
  did 3,290 runs of `--final` with right and wrong draws, with and without `--keep-held`. The
  `together` figures weren't compared.
- 700 councils with numbers up to 2^63 - 1. None crashed or failed its check.
- Reports on 1,000 and 3,000 branches (6 s and 38 s), a final list of 100,000 (17 s), and a draw
  among 10,000, whose refusal names them all.
- Odd names, separators, quotes, blanks and options, a repeated header, a file cut short, a link, a
  pipe, and the program's own output as its input.

### Bugs, worst first
**1. A repeat in capitals is counted twice, if the name has a Turkish İ or ı.**

    printf 'branch,members\nAnkara,100\nİzmir,60\nİZMİR,60\n' | tmp/main --size 4 --final dhondt

It should exit with 2 and `line 4: İZMİR is listed twice`. README.md says that a repeat is refused
"even if the copies differ in case", and so does NOTES.md (rule 9, and how names are compared). It
exits with 0 and gives Ankara 2 places, İZMİR 1 and İzmir 1. Without the repeat, Ankara gets 3 and
İzmir 1. The report counts both too, and `Aydın` and `AYDIN` also pass as two branches. Likewise,
`--winner AYDIN` is told that it isn't one of the branches when the file has `Aydın`.

**2. A row of blanks above the header gets a good file refused, for a false reason.** A spreadsheet
whose table starts in its second row can export this:

    printf ',\nbranch,members\nA,5\nB,3\n' | tmp/main --size 3

It should print the report for A and B, since NOTES.md says that "a row of blanks is skipped". The
same row is skipped below the header, and a wholly empty line is skipped above it. It exits with 2
and `line 1: there's no column named branch`, though the file has that column.

**3. A blank `minimum`, `cap` or `held` is refused if it has a zero-width character in it.**

    printf 'branch,members,cap\nA,5,\342\200\213\nB,3,\n' | tmp/main --size 3

It should print the report, with no cap for A. README.md lets those cells be blank, and NOTES.md
says that "a cell is blank if it has only spaces and zero-width characters". It exits with 2 and
`line 2: cap has to be a whole number from 0 to 9223372036854775807, not ""`, with the invisible
U+200B between the quotes. U+2060 under `minimum` and U+FEFF under `held` do the same.

### For the owner to decide
These aren't counted as bugs, but each gives exit 0 with no warning, and could hurt a user.
- **More holders than tied places** (the open question in NOTES.md). With A, B and C at 5 members,
  holding 1, 1 and 0, `--size 1 --final dhondt --keep-held` has A and B draw lots, and C reads
  `lost` without having drawn. That seems the best reading of the ticket, but it isn't confirmed.
- **A thousands separator can pass for another column.** Under `branch,members,cap`, the rows
  `A,1,500` and `B,300,` give A 1 member and a cap of 500. So D'Hondt gives all of 4 places to B,
  where 1,500 members would give them all to A. It takes a row that also lacks its last comma. The
  report shows the figures as they were read.
- **A file cut inside its last number is accepted.** `A,900` and `B,32`, cut from `B,3200`, give A
  all of 4 places by D'Hondt, and not 1. A last line doesn't need a line ending.
- **Totals rows with other names** get places, as README.md warns and the owner accepted. That
  includes the near misses `Sub-total`, `Grand Totals` and `Total members`.
- **Repeats that are spelled differently** get places twice, as README.md warns. Some are hard to
  see: `St John's` and `St John’s`, or a name with and without the invisible U+FE0F.
- **A name such as `=1+1`** goes into the final list as typed, as README.md warns, so a spreadsheet
  may run it as a formula.
- **Under largest remainder, the contests can leave out a close call,** as NOTES.md says and
  the owner accepted. With 50, 5 and 9 members and 3 places, the 5 falling by 3 moves a place from
  the 9 to the 50. It isn't listed, though changes of 5 and 6 are.

## 2027-01-06, at 41436b4
No new bug. This review looked where the one above didn't. The code is the same, so that review's
three bugs are still there.

**Tried on the built program:**
- The `together` figures, on 1,500 councils of 3 to 10 branches with many ties, limits and
  `--max-loss`, against a separately written model that tries every draw. The shares agreed, and so
  did the moves in 21,951 contests (5,458 with `together`) and the losers in a larger council (309
  with `together`).
- 2,000 files from another CSV writer, with each separator, names full of separators and quotes,
  shuffled and blank columns, blank rows, CR LF and a byte-order mark. The names, members and held
  places all came back unchanged in the final list.
- 4,727 pairs of a letter and its other case or decomposed form, as a branch and its `--winner`.
  Only ı and I failed to match, which is bug 1 above. 17 odd names, copied from the refusal of a
  draw into `--winner`, were all accepted.
- Nine reports on 1,000 branches, with very uneven sizes, or minimums, caps or protection that bind
  nearly everyone (2 to 8 s each), and a final list of 300,000 (60 s).
- An empty environment, a stray fractions.py, wrong Python variables, a link to the program, and
  the file replaced during a run. None made a difference. With main.foreign missing, or Python
  killed during a run, it prints no report and says why. The exits are 2 and 101, and README.md
  doesn't list 101.

### For the owner to decide
These aren't counted as bugs. The first three give exit 0 with no warning.
- **A repeat in capitals is counted twice if the capitals drop an accent,** as Greek ones normally
  do. With `A,100`, `Αθήνα,60` and `ΑΘΗΝΑ,60`, D'Hondt gives A 2 of 4 places, and not 3. Accents
  count in a name, but a Greek reader would say that these two differ only in case.
- **If an option is given twice, the last one wins.** `--size 3 --size 6` fills 6 places, and
  `--final dhondt --final adams` uses Adams. A final list doesn't state its size or its method.
- **`--max-loss` protects nobody if the `held` column is all blank,** since NOTES.md reads blanks as
  0. So a column that was never filled in gets a final list, though a missing column is refused.
- **Three files that look right are refused,** with exit 2, for something that's hard to see:
  - A no-break space after a heading gets `the column "members " isn't branch, members, minimum,
    cap or held`. A plain space there is ignored, and so is a no-break space after a number.
  - A name with a direction mark, as in `חיפה` followed by U+200F, gets `the branch's name has a
    control character in it`. Pasted Hebrew and Arabic can have those marks. A name that's wrapped
    onto two lines in its cell gets the same. Neither README.md nor NOTES.md gives this rule.
  - A line with just a space on it, even the last, gets `a row has a different number of cells than
    the header`. NOTES.md says both that a row of blanks is skipped, and that every row needs all
    its cells.
- **A name with a comma or "and" in it makes a tie hard to read.** Two tied branches can be given
  as `Leeds, North and Tyne and Wear are tied for 1 place`.

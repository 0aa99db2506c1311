// These tests run the real main, and the real Python, on a simulated machine. They follow a run:
// the options, the file, the council, and then the report or a final list.
import random
import server/scenarios { CommandResult, run_command }
import ./methods { Methods, Share }
import ./samples { SmallCouncil }

fn with_tool(scene: fn()) {
  scenarios.run(main, autostart: false, files: [("one.csv", "branch,members\nNorth,5\n")], scene)
}

fn refusal(exit_code: u8, message: Str) -> CommandResult {
  CommandResult { exit_code, stderr: "apportion: {message}\n" }
}

fn printed(stdout: Str) -> CommandResult { CommandResult { exit_code: 0, stdout } }

// A final list with these rows below its header.
fn printed_list(rows: Str) -> CommandResult {
  printed("branch,members,held,places,change,lot\n{rows}\n")
}

fn expect_wrong_option(option: Str, run: CommandResult) {
  expect run.exit_code == 2 and run.stdout == "" and run.stderr.contains(option)
}

const four_by_dhondt = "--size 4 --final dhondt"

const ten_by_remainder = "--size 10 --final largest-remainder"

// What `four_by_dhondt` lists if A has 5 members and B has 3.
const rows_for_a_and_b = "A,5,,3,,\nB,3,,1,,"

// Its minimums add up to 2, and under --max-loss 1 it needs 8 places.
const overprotected = "branch,members,minimum,cap,held\nA,100,,,5\nB,50,,,3\nC,10,2,,\n"

// Under `ten_by_remainder`, all but City are tied for 2 places.
const three_tied = "branch,members\nWest,100\nCity,300\nNorth East,100\nSouth,100\n"

// With 6 places under Adams, B and C are tied for one, which B holds.
const one_holder = "branch,members,held\nC,20,\nA,50,3\nB,20,2\n"

// ## Options

test "--size has to be given, and be at least 1" with scenarios {
  with_tool(() => {
    expect_wrong_option("--size", run_command("one.csv"))
    expect run_command("--size 0 one.csv")
      == refusal(2, "--size: has to be from 1 to 9223372036854775806 (see --help)")
  })
}

test "an unknown method is a wrong option, even if the council is refused" with scenarios {
  with_tool(() => {
    for name in ["hare", "", "sainte_lague", "Adams"] {
      expect_wrong_option("--final", run_command("--size 1 --final={name}", input: overprotected))
    }
  })
}

test "--max-loss needs a count and a held column, even if the council is refused" with scenarios {
  with_tool(() => {
    expect run_command("--size 1 --max-loss 0", input: "branch,members,minimum\nA,5,2")
      == refusal(2, "--max-loss needs a column named held")
    for count in ["-1", "1.5", "two", "", "9223372036854775808"] {
      expect_wrong_option(
        "--max-loss",
        run_command("--size 1 --max-loss={count}", input: overprotected),
      )
    }

    expect run_command("--size 1 --max-loss 0", input: "branch,members,held\nA,5,").exit_code == 0
  })
}

test "--keep-held needs --final and a held column, even if the council is refused" with scenarios {
  no_column = refusal(2, "--keep-held needs a column named held")
  with_tool(() => {
    input = "branch,members\nA,50\nB,20\nC,20\n"
    expect run_command("--size 6 --final adams --keep-held", input: input) == no_column
    for other in ["", "--max-loss 1", "--winner A"] {
      refused = "branch,members,minimum\nA,5,2"
      expect run_command("--size 1 --final adams --keep-held {other}", input: refused) == no_column
      expect run_command("--size 1 --keep-held {other}", input: overprotected)
        == refusal(2, "--keep-held needs --final (see --help)")
    }

    too_many = "branch,members,minimum,held\nA,50,2,3\nB,20,,2\n"
    expect run_command("--size 1 --keep-held", input: too_many)
      == refusal(2, "--keep-held needs --final (see --help)")
  })
}

test "--keep-held takes no value" with scenarios {
  with_tool(() => {
    expect_wrong_option(
      "--keep-held",
      run_command("--size 6 --final adams --keep-held=true", input: one_holder),
    )
  })
}

test "a wrong winner is a wrong option, even if the council is refused" with scenarios {
  with_tool(() => {
    expect run_command("{ten_by_remainder} --winner West --winner WEST", input: three_tied)
      == refusal(2, `--winner "WEST" is named twice`)
    expect run_command("--size 1 --final adams --winner A --winner a", input: overprotected)
      == refusal(2, `--winner "a" is named twice`)
    expect run_command("--size 1 --final adams --winner Z", input: overprotected)
      == refusal(2, `--winner "Z" isn't one of the branches`)
    expect run_command("--size 1 --winner A", input: overprotected)
      == refusal(2, "--winner needs --final (see --help)")
  })
}

// ## Repeated options

test "a second --size is a wrong option, even with the same value" with scenarios {
  with_tool(() => {
    expect run_command("--size=1 --size 1", input: "branch,members,minimum\nA,50,2\nB,20,\n")
      == refusal(2, "--size is given twice (see --help)")
  })
}

test "a second --final or --max-loss is a wrong option" with scenarios {
  with_tool(() => {
    expect run_command("{four_by_dhondt} --final adams", input: "branch,members\nA,90\nB,10\n")
      == refusal(2, "--final is given twice (see --help)")

    input = "branch,members,held\nA,90,3\nB,10,3\n"
    expect run_command("{four_by_dhondt} --max-loss=0 --max-loss 0", input: input)
      == refusal(2, "--max-loss is given twice (see --help)")
  })
}

fn typed_option(name: Str, value: Str, edit rng: random.Rng) -> Text {
  if rng.below(2) == 0 { "{name} {value}" } else { "{name}={value}" }
}

test "no option's value is dropped, however and wherever it's repeated" (seed: Int) with scenarios {
  options = [("--size", "6"), ("--max-loss", "1"), ("--final", "adams")]
  var rng = random.new(seed)
  with_tool(() => {
    for (repeated, first) in options {
      // The council is refused at a size of 1, and "x" is no option's value.
      for second in [first, "1", "dhondt", "x"] {
        var words: List<Text> = ["--keep-held", typed_option(repeated, second, edit rng)]
        for (name, value) in options { words.push(typed_option(name, value, edit rng)) }
        rng.shuffle(edit words)
        expect run_command(words.join(" "), input: one_holder)
          == refusal(2, "{repeated} is given twice (see --help)")
      }
    }
  })
}

test "a second file is a wrong option, and isn't dropped" with scenarios {
  with_tool(() => {
    expect run_command("--size 3 one.csv one.csv")
      == refusal(2, "too many arguments for [FILE]: expected at most 1 (see --help)")
  })
}

test "--keep-held may be repeated, since it has no value to drop" with scenarios {
  with_tool(() => {
    once = run_command("--size 6 --final adams --keep-held", input: one_holder)
    expect once.exit_code == 0
    expect run_command("--keep-held --size 6 --final adams --keep-held", input: one_holder) == once
  })
}

// ## The file and its blanks

test "a named file gives the same report as standard input" with scenarios {
  with_tool(() => {
    piped = run_command("--size 3", input: "branch,members\nNorth,5\n")
    expect piped.exit_code == 0 and piped.stdout.starts_with("Places in a council of 3\n")
    expect run_command("--size 3 one.csv") == piped
  })
}

test "a file that's missing, isn't UTF-8 or has a mistake exits with 2" with scenarios {
  with_tool(() => {
    expect run_command("--size 3 x") == refusal(2, `"x": no such file or folder`)
    expect run_command("--size 3", input: [0xff])
      == refusal(2, `the input isn't UTF-8, so save it as "CSV UTF-8"`)
    expect run_command("--size 3", input: "branch,members\n,1")
      == refusal(2, "line 2: the branch has no name")
  })
}

test "a table may start below the sheet's first row" with scenarios {
  with_tool(() => {
    for input in [
      ",\nbranch,members\nA,5\nB,3\n",
      ";;\r\n\r\n; ;\r\n;branch;members\r\n;A;5\r\n;B;3\r\n",
    ] {
      expect run_command(four_by_dhondt, input: input) == printed_list(rows_for_a_and_b)
    }

    expect run_command(four_by_dhondt, input: ",\n,\nbranch,members\nA,5\nA,3\n")
      == refusal(2, "line 5: A is listed twice")
  })
}

test "a cell that looks blank is blank" with scenarios {
  with_tool(() => {
    expect run_command(four_by_dhondt, input: "branch,members,cap\nA,5,\u{200b}\nB,3,\n")
      == printed_list(rows_for_a_and_b)

    input = "branch,members,minimum,cap,held\nA,5,,\u{200b},2\nB,3,\u{2060}, \u{ad},\u{feff}\n"
    expect run_command(four_by_dhondt, input: input) == printed_list("A,5,2,3,1,\nB,3,0,1,1,")
  })
}

test "stray spaces don't get a good file refused" with scenarios {
  input = each(
    "branch,members\u{a0}\nA,5\nB,3\n",
    "branch,members\nA,5\nB,3\n \n",
    "branch\u{200b},members\u{a0}\nA,5\u{200b}\n,,,\nB,3\n \n",
  )
  with_tool(() => {
    expect run_command(four_by_dhondt, input: input) == printed_list(rows_for_a_and_b)
  })
}

test "a file with bars is read below blank rows that have other separators" with scenarios {
  input = "\u{feff},,\r\n;\r\n Members |HELD|Branch\r\n"
    + "300||Tyne, Wear\r\n|\r\n40||Isles\r\n\" 600\"||City\r\n"
  with_tool(() => {
    expect run_command("--size 5 --max-loss 0 --final huntington-hill", input: input)
      == printed_list("""
        City,600,0,3,3,
        "Tyne, Wear",300,0,1,1,
        Isles,40,0,1,1,
        """)
  })
}

test "a space outside a cell's quotes is broken CSV" with scenarios {
  with_tool(() => {
    expect run_command(four_by_dhondt, input: "branch,members\nA, \"5\"\nB,3\n")
      == refusal(2, "line 2: an unquoted cell contains a quote")
  })
}

test "a column with no heading is ignored if it's empty, and refused if not" with scenarios {
  with_tool(() => {
    without = run_command("--size 6", input: "branch,members\nA,103\nB,47\n")
    expect without.exit_code == 0
    expect run_command("--size 6", input: "branch,members,\nA,103,\nB,47,\n") == without
    expect run_command("--size 6", input: ",branch,members, ,\n,A,103,,\n,B,47, ,\n") == without
    expect run_command("--size 6", input: "branch,members,\nA,100,\nB,50,4\n")
      == refusal(2, `line 3: "4" is in a column with no heading`)
  })
}

// ## Names

test "a branch that's pasted in twice is refused, though the copies only look alike"
    with scenarios {
  with_tool(() => {
    expect run_command("--size 6", input: "branch,members\nNorth East,100\nB,50\nNorth  East,100\n")
      == refusal(2, "line 4: North  East is listed twice")

    disguised = "north \u{200b}\u{a0}ea\u{ad}st \u{2060}"
    expect run_command("--size 6", input: "branch,members\n{disguised},90\nB,50\nNorth East,100\n")
      == refusal(2, "line 4: North East is listed twice")
  })
}

test "a repeat in Turkish capitals is refused" with scenarios {
  with_tool(() => {
    expect run_command(four_by_dhondt, input: "branch,members\nAnkara,100\nİzmir,60\nİZMİR,60\n")
      == refusal(2, "line 4: İZMİR is listed twice")
    expect run_command(four_by_dhondt, input: "branch,members\nAydın,60\nAYDIN,60\n")
      == refusal(2, "line 3: AYDIN is listed twice")
  })
}

test "a repeat is refused at its true line, counting the blank rows" with scenarios {
  input = ",\n\nbranch,members\nİzmir,60\n \nAnkara,100\nI\u{307}ZMI\u{307}R,60\n"
  with_tool(() => {
    expect run_command(four_by_dhondt, input: input)
      == refusal(2, "line 7: I\u{307}ZMI\u{307}R is listed twice")
  })
}

test "names that differ by an accent are two branches" with scenarios {
  with_tool(() => {
    for (larger, smaller) in [("Vik", "Vík"), ("Αθήνα", "ΑΘΗΝΑ")] {
      expect run_command(four_by_dhondt, input: "branch,members\n{smaller},60\n{larger},100\n")
        == printed_list("{larger},100,,3,,\n{smaller},60,,1,,")
    }
  })
}

test "a totals row is refused, and a longer name is an ordinary branch" with scenarios {
  advice = "looks like a totals row, so remove it or rename the branch"
  with_tool(() => {
    expect run_command("--size 6", input: "branch,members\nA,100\nB,50\nTotal,150\n")
      == refusal(2, "line 4: Total {advice}")

    input = "branch,members\nA,1000\nGRAND\u{a0}total:,\"1,500\"\nB,500\n"
    expect run_command("--size 6", input: input) == refusal(2, "line 3: GRAND\u{a0}total: {advice}")

    ordinary = "branch,members\nNortheast,130\nTotal Energy,410\nNorth East,275\n"
    accepted = run_command("--size 7", input: ordinary)
    expect accepted.exit_code == 0 and accepted.stdout.starts_with("""
      Places in a council of 7
      Branch        Members  Minimum  Cap  Largest remainder  D'Hondt  Sainte-Laguë  Huntington-Hill  Adams
      Total Energy      410                                4        4             4                4      3
      North East        275                                2        2             2                2      3
      Northeast         130                                1        1             1                1      1
      Total             815                                7        7             7                7      7
      """)
  })
}

// ## Refused councils

test "a council that can't be filled is refused with the reason" with scenarios {
  input = "branch,members,minimum,cap\nNorth,50,2,4\nSouth,10,1,3\n"
  with_tool(() => {
    expect run_command("--size 2", input: input)
      == refusal(1, "refused: the minimums add up to 3, but the council's size is only 2")
    expect run_command("--size 8", input: input) == refusal(
      1,
      "refused: the council's size is 8, but the branches can hold only 7"
        + " (none goes above its cap, or above its minimum if it has no members)",
    )
    expect run_command("--size 3", input: "branch,members,minimum,cap\nNorth,5,3,2")
      == refusal(1, "refused: North has a minimum above its cap")
    expect run_command("--size 3", input: "branch,members\nNorth,9223372036854775807\nSouth,1")
      == refusal(1, "refused: the memberships add up to more than 9,223,372,036,854,775,807")
  })
}

test "a council is refused if only a branch with no members could fill it" with scenarios {
  input = "branch,members,minimum,cap\nNorth,50,2,4\nSouth,10,1,2\nClosed,0,1,\n"
  with_tool(() => {
    expect run_command("--size 8", input: input) == refusal(
      1,
      "refused: the council's size is 8, but the branches can hold only 7"
        + " (none goes above its cap, or above its minimum if it has no members)",
    )
  })
}

test "a council that's too small for the protected places is refused" with scenarios {
  with_tool(() => {
    expect run_command("--size 7 --max-loss 1", input: overprotected) == refusal(
      1,
      "refused: the minimums and protected places need 8, but the council's size is only 7",
    )
  })
}

test "a wrong answer from Python is never printed" with scenarios {
  Methods.apportion.answer_next([Share { places: 2 }])
  with_tool(() => {
    expect run_command("--size 3 one.csv")
      == refusal(4, "bug: the Largest remainder allocation failed its check")
  })
}

// ## The report

test "the order of the file makes no difference" (small: SmallCouncil, seed: Int) with scenarios {
  council = small.build()
  var rows = council.branches.map(branch => {
    cap = branch.cap.map(cap => "{cap}") else ""
    "{branch.name},{branch.members},{branch.minimum},{cap},{branch.held}\n"
  })

  header = "branch,members,minimum,cap,held\n"
  options = "--size {council.size}{small.max_loss.map(limit => " --max-loss {limit}") else ""}"
  with_tool(() => {
    first = run_command(options, input: header + rows.join(""))
    var rng = random.new(seed)
    rng.shuffle(edit rows)
    expect run_command(options, input: header + rows.join("")) == first
  })
}

test "the whole report on README.md's first example" with scenarios {
  input = "branch,members,minimum,cap\n"
    + "Capital,9140,,8\nHarbour,3215,,\nUplands,1870,,\nRiverside,1105,,\nMoor,430,,\nIsles,95,1,\n"
  with_tool(() => {
    expect run_command("--size 18", input: input) == printed("""
      Places in a council of 18
      Branch     Members  Minimum  Cap  Largest remainder  D'Hondt  Sainte-Laguë  Huntington-Hill  Adams
      Capital      9,140             8                  8        8             8                8      8
      Harbour      3,215                                4        5             4                4      4
      Uplands      1,870                                3        3             3                2      2
      Riverside    1,105                                1        1             1                2      2
      Moor           430                                1        0             1                1      1
      Isles           95        1                       1        1             1                1      1
      Total       15,855                               18       18            18               18     18

      Exact ties, which the association has to settle
        There are none.

      Members from gaining / losing a place, if no other branch changes
      Branch     Largest remainder          D'Hondt     Sainte-Laguë  Huntington-Hill            Adams
      Capital       never / -3,818  never / -4,721*  never / -3,616*   never / -3,428  never / -2,596*
      Harbour          +163 / -868     +526* / -453     +152* / -637      +280 / -571  +1,206* / -411*
      Uplands        +1,151* / -34     +703* / -213    +1,141* / -29       +44 / -854    +274 / -1,067
      Riverside        +27 / -676*      +142 / -570      +18* / -748     +1,169 / -26   +1,039 / -171*
      Moor             +676* / -55     +194 / never      +693* / -62     +676* / -430      +642 / -430
      Isles        +1,011* / never   +1,152 / never  +1,028* / never  +1,011* / never     +977 / never
      (* a change of one member less makes an exact tie; never: no change would do it)

      Closest contests
        Largest remainder
          If Riverside gains 27 members: Uplands 3 → 2, Riverside 1 → 2
          If Uplands loses 34 members: Uplands 3 → 2, Riverside 1 → 2
          If Moor loses 55 members: Riverside 1 → 2, Moor 1 → 0
        D'Hondt
          If Riverside gains 142 members: Uplands 3 → 2, Riverside 1 → 2
          If Moor gains 194 members: Uplands 3 → 2, Moor 0 → 1
          If Uplands loses 213 members: Uplands 3 → 2, Riverside 1 → 2
        Sainte-Laguë
          If Riverside gains 18 members: Uplands 3 → 2, Riverside 1 → 2
          If Uplands loses 29 members: Uplands 3 → 2, Riverside 1 → 2
          If Moor loses 62 members: Riverside 1 → 2, Moor 1 → 0
        Huntington-Hill
          If Riverside loses 26 members: Uplands 2 → 3, Riverside 2 → 1
          If Uplands gains 44 members: Uplands 2 → 3, Riverside 2 → 1
          If Harbour gains 280 members: Harbour 4 → 5, Riverside 2 → 1
        Adams
          If Riverside loses 171 members: Uplands 2 → 3, Riverside 2 → 1
          If Uplands gains 274 members: Harbour 4 → 3, Uplands 2 → 3
          If Harbour loses 411 members: Harbour 4 → 3, Uplands 2 → 3

      Who would lose out in a council of 19
        Largest remainder: Moor 1 → 0

      """)
  })
}

test "the whole report on branches that stay tied and lose out together" with scenarios {
  input = "branch,members\nE,100\nA,300\nC,100\nB,300\nD,100\n"
  with_tool(() => {
    expect run_command("--size 4", input: input) == printed("""
      Places in a council of 4
      Branch  Members  Minimum  Cap  Largest remainder  D'Hondt  Sainte-Laguë  Huntington-Hill       Adams
      A           300                                1        2        1 or 2                1           1
      B           300                                1        2        1 or 2                1           1
      C           100                           0 or 1        0        0 or 1           0 or 1      0 or 1
      D           100                           0 or 1        0        0 or 1           0 or 1      0 or 1
      E           100                           0 or 1        0        0 or 1           0 or 1      0 or 1
      Total       900                       2 + 2 tied        4    2 + 2 tied       2 + 2 tied  2 + 2 tied

      Exact ties, which the association has to settle
        Largest remainder: C, D and E are tied for 2 places.
        Sainte-Laguë: A, B, C, D and E are tied for 2 places.
        Huntington-Hill: C, D and E are tied for 2 places.
        Adams: C, D and E are tied for 2 places.

      Members from gaining / losing a place, if no other branch changes
      Branch  Largest remainder        D'Hondt  Sainte-Laguë  Huntington-Hill          Adams
      A             +34 / -201*  +151* / -101*       +1 / -1    never / -201*  never / -201*
      B             +34 / -201*  +151* / -101*       +1 / -1    never / -201*  never / -201*
      C                 +1 / -1   +51* / never       +1 / -1          +1 / -1        +1 / -1
      D                 +1 / -1   +51* / never       +1 / -1          +1 / -1        +1 / -1
      E                 +1 / -1   +51* / never       +1 / -1          +1 / -1        +1 / -1
      (* a change of one member less makes an exact tie; never: no change would do it)

      Closest contests
        Largest remainder
          If C gains 1 member: C 0 or 1 → 1, D and E together 1 or 2 → 1
          If C loses 1 member: C 0 or 1 → 0, D 0 or 1 → 1, E 0 or 1 → 1
          If D gains 1 member: D 0 or 1 → 1, C and E together 1 or 2 → 1
          (3 more as close as that)
        D'Hondt
          If C gains 51 members: A 2 → 1 or 2, B 2 → 1 or 2, C 0 → 1
          If D gains 51 members: A 2 → 1 or 2, B 2 → 1 or 2, D 0 → 1
          If E gains 51 members: A 2 → 1 or 2, B 2 → 1 or 2, E 0 → 1
        Sainte-Laguë
          If A gains 1 member: A 1 or 2 → 2, B, C, D and E together 2 or 3 → 2
          If A loses 1 member: A 1 or 2 → 1, B, C, D and E together 2 or 3 → 3
          If B gains 1 member: B 1 or 2 → 2, A, C, D and E together 2 or 3 → 2
          (7 more as close as that)
        Huntington-Hill
          If C gains 1 member: C 0 or 1 → 1, D and E together 1 or 2 → 1
          If C loses 1 member: C 0 or 1 → 0, D 0 or 1 → 1, E 0 or 1 → 1
          If D gains 1 member: D 0 or 1 → 1, C and E together 1 or 2 → 1
          (3 more as close as that)
        Adams
          If C gains 1 member: C 0 or 1 → 1, D and E together 1 or 2 → 1
          If C loses 1 member: C 0 or 1 → 0, D 0 or 1 → 1, E 0 or 1 → 1
          If D gains 1 member: D 0 or 1 → 1, C and E together 1 or 2 → 1
          (3 more as close as that)

      Who would lose out in a council of 5
        Largest remainder: C, D and E together 2 → 1

      """)
  })
}

test "the change from the sitting council follows the first table" with scenarios {
  input = "branch,members,minimum,cap,held\nA,50,,,3\nC,20,,,\nB,20,,,2\n"
  with_tool(() => {
    expect run_command("--size 6", input: input) == printed("""
      Places in a council of 6
      Branch  Members  Minimum  Cap  Largest remainder  D'Hondt  Sainte-Laguë  Huntington-Hill       Adams
      A            50                           3 or 4        4             4                4           3
      B            20                           1 or 2        1             1                1      1 or 2
      C            20                           1 or 2        1             1                1      1 or 2
      Total        90                       5 + 1 tied        6             6                6  5 + 1 tied

      Change from the sitting council of 5
      Branch  Held  Protected  Largest remainder  D'Hondt  Sainte-Laguë  Huntington-Hill     Adams
      A          3                       0 or +1       +1            +1               +1         0
      B          2                       -1 or 0       -1            -1               -1   -1 or 0
      C          0                      +1 or +2       +1            +1               +1  +1 or +2

      Exact ties, which the association has to settle
        Largest remainder: A, B and C are tied for 1 place.
        Adams: B and C are tied for 1 place.

      Members from gaining / losing a place, if no other branch changes
      Branch  Largest remainder      D'Hondt  Sainte-Laguë  Huntington-Hill        Adams
      A                 +1 / -1  +51* / -11*    +131* / -4       never / -2  +11* / -11*
      B                 +1 / -1   +6* / -11*      +2 / -14         +1 / -20      +1 / -1
      C                 +1 / -1   +6* / -11*      +2 / -14         +1 / -20      +1 / -1
      (* a change of one member less makes an exact tie; never: no change would do it)

      Closest contests
        Largest remainder
          If A gains 1 member: A 3 or 4 → 4, B 1 or 2 → 1, C 1 or 2 → 1
          If A loses 1 member: A 3 or 4 → 3, B and C together 2 or 3 → 3
          If B gains 1 member: A 3 or 4 → 3, B 1 or 2 → 2, C 1 or 2 → 1
          (3 more as close as that)
        D'Hondt
          If B gains 6 members: A 4 → 3, B 1 → 2
          If C gains 6 members: A 4 → 3, C 1 → 2
          If A loses 11 members: A 4 → 3, B 1 → 1 or 2, C 1 → 1 or 2
          (2 more as close as that)
        Sainte-Laguë
          If B gains 2 members: A 4 → 3, B 1 → 2
          If C gains 2 members: A 4 → 3, C 1 → 2
          If A loses 4 members: A 4 → 3, B 1 → 1 or 2, C 1 → 1 or 2
        Huntington-Hill
          If B gains 1 member: A 4 → 3, B 1 → 2
          If C gains 1 member: A 4 → 3, C 1 → 2
          If A loses 2 members: A 4 → 3, B 1 → 1 or 2, C 1 → 1 or 2
        Adams
          If B gains 1 member: B 1 or 2 → 2, C 1 or 2 → 1
          If B loses 1 member: B 1 or 2 → 1, C 1 or 2 → 2
          If C gains 1 member: B 1 or 2 → 1, C 1 or 2 → 2
          (1 more as close as that)

      Who would lose out in a council of 7
        Nobody, under any method.

      """)
  })
}

test "the whole report obeys the limit on losses" with scenarios {
  input = "branch,members,minimum,cap,held\n"
    + "Capital,9140,,7,9\nHarbour,3215,,,2\nUplands,1870,,,\nMoor,430,1,,4\nClosed,0,,,2\n"
  with_tool(() => {
    expect run_command("--size 15 --max-loss 1", input: input) == printed("""
      Places in a council of 15
      Branch   Members  Minimum  Cap  Largest remainder  D'Hondt  Sainte-Laguë  Huntington-Hill  Adams
      Capital    9,140             7                  7        7             7                7      7
      Harbour    3,215                                3        3             3                3      3
      Uplands    1,870                                2        2             2                2      2
      Moor         430        1                       3        3             3                3      3
      Closed         0                                0        0             0                0      0
      Total     14,655                               15       15            15               15     15

      Change from the sitting council of 17
      Branch   Held  Protected  Largest remainder  D'Hondt  Sainte-Laguë  Huntington-Hill  Adams
      Capital     9          7                 -2       -2            -2               -2     -2
      Harbour     2          1                 +1       +1            +1               +1     +1
      Uplands     0                            +2       +2            +2               +2     +2
      Moor        4          3                 -1       -1            -1               -1     -1
      Closed      2                            -2       -2            -2               -2     -2

      Exact ties, which the association has to settle
        There are none.

      Members from gaining / losing a place, if no other branch changes
      Branch   Largest remainder          D'Hondt      Sainte-Laguë   Huntington-Hill              Adams
      Capital     never / -9,140   never / -9,140    never / -9,140    never / -9,140     never / -9,140
      Harbour   +1,149 / -1,346*  +526* / -1,346*  +1,149 / -1,346*  +1,366 / -1,346*  +2,396* / -1,346*
      Uplands     +1,346* / -493   +1,346* / -263    +1,346* / -493    +1,346* / -558     +1,346* / -799
      Moor         +3,759 / -430   +3,311* / -430     +3,934 / -430     +4,117 / -430      +4,393 / -430
      Closed          +1 / never       +1 / never        +1 / never        +1 / never         +1 / never
      (* a change of one member less makes an exact tie; never: no change would do it)

      Closest contests
        Largest remainder
          If Closed gains 1 member: Uplands 2 → 1, Closed 0 → 1
          If Moor loses 430 members: Harbour 3 → 4, Uplands 2 → 3, Moor 3 → 1
          If Uplands loses 493 members: Harbour 3 → 4, Uplands 2 → 1
        D'Hondt
          If Closed gains 1 member: Uplands 2 → 1, Closed 0 → 1
          If Uplands loses 263 members: Harbour 3 → 4, Uplands 2 → 1
          If Moor loses 430 members: Harbour 3 → 5, Moor 3 → 1
        Sainte-Laguë
          If Closed gains 1 member: Uplands 2 → 1, Closed 0 → 1
          If Moor loses 430 members: Harbour 3 → 4, Uplands 2 → 3, Moor 3 → 1
          If Uplands loses 493 members: Harbour 3 → 4, Uplands 2 → 1
        Huntington-Hill
          If Closed gains 1 member: Harbour 3 → 2, Closed 0 → 1
          If Moor loses 430 members: Harbour 3 → 4, Uplands 2 → 3, Moor 3 → 1
          If Uplands loses 558 members: Harbour 3 → 4, Uplands 2 → 1
        Adams
          If Closed gains 1 member: Harbour 3 → 2, Closed 0 → 1
          If Moor loses 430 members: Harbour 3 → 4, Uplands 2 → 3, Moor 3 → 1
          If Uplands loses 799 members: Harbour 3 → 4, Uplands 2 → 1

      Who would lose out in a council of 16
        Nobody, under any method.

      """)
  })
}

// ## Final lists

test "--final works out the method that it names, and no other" with scenarios {
  at = each(0..5)
  name = ["largest-remainder", "dhondt", "sainte-lague", "huntington-hill", "adams"][at]
  with_tool(() => {
    expect run_command("--size 3 --final {name} one.csv").exit_code == 0
  })

  expect Methods.apportion.calls.map(call => call.args.method) == [Method.all[at]]
}

test "the final list is in the report's order, and obeys the limit on losses" with scenarios {
  input = """
    branch,members,minimum,cap,held
    Closed,0,,,2
    "Moor, ""Old\"\"\",430,1,,4
    Uplands,1870,,,
    Harbour,3215,,,2
    Capital,9140,,7,9
    """
  with_tool(() => {
    expect run_command("--size 15 --max-loss 1 --final sainte-lague", input: input)
      == printed_list("""
        Capital,9140,9,7,-2,
        Harbour,3215,2,3,1,
        Uplands,1870,0,2,2,
        "Moor, ""Old\"\"\",430,4,3,-1,
        Closed,0,2,0,-2,
        """)
  })
}

// ## Draws

test "there's no final list while a tie is unsettled" with scenarios {
  unsettled = refusal(
    1,
    "refused: North East, South and West are tied for 2 places, so name 2 of them with --winner",
  )
  winners = each(
    "",
    "--winner West",
    "--winner West --winner City",
    "--winner West --winner South --winner City",
    "--winner West --winner South --winner 'North East'",
  )
  with_tool(() => {
    expect run_command("{ten_by_remainder} {winners}", input: three_tied) == unsettled
  })
}

test "each winner gets its tied place, in any order and however it's typed" with scenarios {
  settled = printed_list("""
    City,300,,5,,
    North East,100,,2,,won
    South,100,,1,,lost
    West,100,,2,,won
    """)
  with_tool(() => {
    expect run_command("{ten_by_remainder} --winner West --winner 'north  east'", input: three_tied)
      == settled

    disguised = "--winner ' NORTH\u{a0}ea\u{ad}st' --winner west\u{200b}"
    expect run_command("{ten_by_remainder} {disguised}", input: three_tied) == settled
  })
}

test "a winner is found in Turkish capitals" with scenarios {
  input = "branch,members,held\nBursa,5,0\nAydın,5,1\nAnkara,5,1\n"
  options = "--size 1 --final dhondt --keep-held"
  with_tool(() => {
    expect run_command("{options} --winner AYDIN", input: input) == printed_list("""
      Ankara,5,1,0,-1,lost
      Aydın,5,1,1,0,won
      Bursa,5,0,0,0,lost
      """)
    expect run_command("{options} --winner Aydın --winner AYDIN", input: input)
      == refusal(2, `--winner "AYDIN" is named twice`)
  })
}

test "a winner is refused if there's no tie, but the council is refused first" with scenarios {
  with_tool(() => {
    expect run_command("--size 3 --final adams --winner North one.csv")
      == refusal(1, "refused: there is no tie to settle")
    expect run_command("--size 1 --final adams --winner A", input: overprotected)
      == refusal(1, "refused: the minimums add up to 2, but the council's size is only 1")
  })
}

// ## Keeping held places

test "a branch keeps the only tied place if it holds it, and there's no draw" with scenarios {
  with_tool(() => {
    expect run_command("--size 6 --final adams --keep-held", input: one_holder) == printed_list("""
      A,50,3,3,0,
      B,20,2,2,0,kept
      C,20,0,1,1,lost
      """)
    expect run_command(
      "--size 6 --final adams --keep-held --winner {each("B", "C")}",
      input: one_holder,
    ) == refusal(1, "refused: there is no tie to settle")
    expect run_command("--size 6 --final adams", input: one_holder)
      == refusal(1, "refused: B and C are tied for 1 place, so name 1 of them with --winner")
  })
}

test "the places that aren't kept are drawn among the other tied branches" with scenarios {
  input = "branch,members,held\nWest,100,1\nCity,300,6\nSouth,100,3\nNorth East,100,0\n"
  with_tool(() => {
    expect run_command("{ten_by_remainder} --keep-held --winner West", input: input)
      == printed_list("""
        City,300,6,5,-1,
        North East,100,0,1,1,lost
        South,100,3,2,-1,kept
        West,100,1,2,1,won
        """)
    for winners in ["", "--winner South", "--winner South --winner West", "--winner City"] {
      expect run_command("{ten_by_remainder} --keep-held {winners}", input: input) == refusal(
        1,
        "refused: North East and West are tied for 1 place, so name 1 of them with --winner",
      )
    }
  })
}

test "holders draw among themselves if there are more of them than places" with scenarios {
  input = "branch,members,held\nA,20,2\nB,20,5\nC,20,1\n"
  options = "--size 4 --final dhondt --keep-held"
  with_tool(() => {
    expect run_command("{options} --winner A", input: input) == printed_list("""
      A,20,2,2,0,won
      B,20,5,1,-4,lost
      C,20,1,1,0,lost
      """)
    for winners in ["", "--winner C", "--winner A --winner B"] {
      expect run_command("{options} {winners}", input: input)
        == refusal(1, "refused: A and B are tied for 1 place, so name 1 of them with --winner")
    }
  })
}

test "--keep-held and --max-loss work together" with scenarios {
  input = "branch,members,minimum,cap,held\n"
    + "Moor,10,,,3\nHarbour,60,,,1\nCapital,200,,4,6\nUplands,30,,,1\n"
  with_tool(() => {
    expect run_command("--size 8 --max-loss 1 --keep-held --final dhondt", input: input)
      == printed_list("""
        Capital,200,6,4,-2,
        Harbour,60,1,1,0,lost
        Uplands,30,1,1,0,kept
        Moor,10,3,2,-1,
        """)
  })
}

test "--keep-held changes nothing if there's no tie, or nobody holds a tied place" with scenarios {
  no_holder = "branch,members,held\nWest,100,1\nCity,300,6\nSouth,100,1\nNorth East,100,\n"
  with_tool(() => {
    expect run_command("--size 6 --final dhondt --keep-held", input: one_holder) == printed_list("""
      A,50,3,4,1,
      B,20,2,1,-1,
      C,20,0,1,1,
      """)
    for winners in ["", "--winner West", "--winner West --winner South"] {
      expect run_command("{ten_by_remainder} --keep-held {winners}", input: no_holder)
        == run_command("{ten_by_remainder} {winners}", input: no_holder)
    }
  })
}

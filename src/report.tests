import ./council { Branch }
import ./model
import ./samples { SmallCouncil, unlimited }

// The section of the report whose heading starts like this.
fn section_of(council: Council, heading: Str) -> Text {
  section_in(write(council, has_held_column: true), heading)
}

fn section_in(report: Str, heading: Str) -> Text {
  for part in report.split_text("\n\n") {
    if part.starts_with(heading) { return part.trim_end() }
  }

  panic("there's no such section")
}

test "the allocations are side by side" {
  council = Council(10, [
    Branch { name: "Centre", members: 8_800, cap: 9 },
    Branch { name: "Île", members: 1_200, minimum: 1 },
  ])
  expect section_of(council, "Places") == """
    Places in a council of 10
    Branch  Members  Minimum  Cap  Largest remainder  D'Hondt  Sainte-Laguë  Huntington-Hill  Adams
    Centre    8,800             9                  9        9             9                9      8
    Île       1,200        1                       1        1             1                1      2
    Total    10,000                               10       10            10               10     10
    """
  expect section_of(council, "Exact ties").ends_with("\n  There are none.")
}

test "a tie is shown in the table and named below it" {
  council = Council(3, unlimited([3, 1, 1, 1]))
  expect section_of(council, "Places") == """
    Places in a council of 3
    Branch  Members  Minimum  Cap  Largest remainder     D'Hondt  Sainte-Laguë  Huntington-Hill       Adams
    A             3                           1 or 2      2 or 3        1 or 2                1           1
    B             1                           0 or 1      0 or 1        0 or 1           0 or 1      0 or 1
    C             1                           0 or 1      0 or 1        0 or 1           0 or 1      0 or 1
    D             1                           0 or 1      0 or 1        0 or 1           0 or 1      0 or 1
    Total         6                       1 + 2 tied  2 + 1 tied    1 + 2 tied       1 + 2 tied  1 + 2 tied
    """
  expect section_of(council, "Exact ties") == """
    Exact ties, which the association has to settle
      Largest remainder: A, B, C and D are tied for 2 places.
      D'Hondt: A, B, C and D are tied for 1 place.
      Sainte-Laguë: A, B, C and D are tied for 2 places.
      Huntington-Hill: B, C and D are tied for 2 places.
      Adams: B, C and D are tied for 2 places.
    """
}

test "the sitting council may be of any size" {
  held = Int.max_value()
  council = Council(3_000, [
    Branch { name: "A", members: 1, held },
    Branch { name: "B", members: 1, held },
    Branch { name: "C", members: 1, held: 0 },
  ])
  rows =
    rows_of(section_of(council, "Change from the sitting council of 18,446,744,073,709,551,614\n"))
  expect rows[0][..3] == ["A", "9,223,372,036,854,775,807", "-9,223,372,036,854,774,807"]
  expect rows[2][..3] == ["C", "0", "+1,000"]
}

test "held places add their section, and change nothing else" (small: SmallCouncil) {
  sitting = SmallCouncil { ..small, max_loss: none }.build()
  council = Council(sitting.size, sitting.branches.map(branch => Branch { ..branch, held: 0 }))
  report = write(sitting, has_held_column: true)
  expect report.replace("{section_in(report, "Change from")}\n\n", "") == write(council)
}

test "margins are side by side, and marked where they pass through a tie" {
  expect section_of(Council(3, unlimited([101, 40])), "Members from") == """
    Members from gaining / losing a place, if no other branch changes
    Branch  Largest remainder      D'Hondt  Sainte-Laguë  Huntington-Hill         Adams
    A            +100* / -62*  +20* / -62*  +100* / -62*     never / -62*  never / -62*
    B              +62* / -20    +62* / -7    +62* / -20       +62* / -40    +62* / -40
    (* a change of one member less makes an exact tie; never: no change would do it)
    """
}

test "a place that could fall into a tie isn't said to be safe, and the key explains its margin" {
  // Under Adams, A has 2 places. With one member it's tied with B for the second, and with none the
  // council can't be filled.
  council = Council(3, unlimited([5]) + [Branch { name: "B", members: 1, cap: 2 }])
  expect section_of(council, "Members from") == """
    Members from gaining / losing a place, if no other branch changes
    Branch  Largest remainder      D'Hondt  Sainte-Laguë   Huntington-Hill             Adams
    A                 +1 / -1  never / -3*       +1 / -1  never / tie only  never / tie only
    B                 +1 / -1   +1 / never       +1 / -1          +5* / -1          +5* / -1
    (* a change of one member less makes an exact tie; never: no change would do it)
    (tie only: a change could put the place in a tie, but none would win or lose it outright)
    """
}

fn check_key(council: Council) {
  lines = lines_of(section_of(council, "Members from"))
  (rows, key) = (lines[1..][..council.branches.size], lines[1..][council.branches.size..])
  expect key[0].starts_with("(* a change")
  if rows.any(row => row.contains("tie only")) {
    expect key.size == 2 and key[1].starts_with("(tie only: ")
  } else {
    expect key.size == 1
  }
}

// Generated councils seldom have such a margin, which needs a cap that nearly fills the council.
test "tie only is in the key just when it's in the table" {
  for size in 1..=4 {
    for members in 1..=3 {
      for cap in 1..=3 {
        (free, capped) = (Branch { name: "A", members }, Branch { name: "B", members: 1, cap })
        check_key(Council(size, [free, capped]))
        check_key(Council(size, [capped, free]))
      }
    }
  }
}

test "tie only is in the key for a gain too, and not for a branch of that name" {
  // The second branch can gain only enough members to draw level with the first.
  check_key(Council(1, unlimited([(1 << 62) - 1, (1 << 62) - 3, 1])))
  expect not write(Council(1, [Branch { name: "tie only", members: 5 }])).contains("(tie only:")
}

test "the closest contests say who would win and who would lose" {
  expect section_of(Council(3, unlimited([101, 40])), "Closest").starts_with("""
    Closest contests
      Largest remainder
        If B loses 20 members: A 2 → 3, B 1 → 0
        If A loses 62 members: A 2 → 1, B 1 → 2
        If B gains 62 members: A 2 → 1, B 1 → 2
      D'Hondt
    """)
  expect section_of(Council(1, unlimited([5, 5])), "Closest").ends_with("""
      Adams
        If A gains 1 member: A 0 or 1 → 1, B 0 or 1 → 0
        If A loses 1 member: A 0 or 1 → 0, B 0 or 1 → 1
        If B gains 1 member: A 0 or 1 → 0, B 0 or 1 → 1
        (1 more as close as that)
    """)
  expect section_of(Council(1, unlimited([5])), "Closest")
    == "Closest contests\n  No change in one branch's members would move a place."
}

test "a branch that would lose out in a larger council is named" {
  expect section_of(Council(10, unlimited([6, 6, 2])), "Who would")
    == "Who would lose out in a council of 11\n  Largest remainder: C 2 → 1"
  expect section_of(Council(11, unlimited([6, 6, 2])), "Who would")
    == "Who would lose out in a council of 12\n  Nobody, under any method."
  expect section_of(Council(2, [Branch { name: "A", members: 9, cap: 2 }]), "Who would").contains(
    "That council would be refused: the council's size is 3, but the branches can hold only 2"
  )
}

test "branches that would be tied for fewer places in a larger council are named" {
  // C, D and E are tied for 2 places in a council of 4, and for only 1 in a council of 5.
  expect section_of(Council(4, unlimited([300, 300, 100, 100, 100])), "Who would")
    == "Who would lose out in a council of 5\n  Largest remainder: C, D and E together 2 → 1"

  // Four branches are tied for 2 places, and then D and E are two of three that are tied for 1.
  expect section_of(Council(11, unlimited([12, 5, 3, 1, 1])), "Who would")
    .ends_with("\n  Largest remainder: D and E together 0 to 2 → 0 or 1")
}

test "a contest names the tied branches that the place would come from" {
  expect section_of(Council(2, unlimited([5, 5, 5])), "Closest").starts_with("""
    Closest contests
      Largest remainder
        If A gains 1 member: A 0 or 1 → 1, B and C together 1 or 2 → 1
    """)
}

// The claims stop short of the printing, so this checks that each figure lands in its own place.
test "every figure is printed for its own branch and method" (small: SmallCouncil) {
  council = small.build()
  report = write(council, has_held_column: true)
  places = rows_of(section_in(report, "Places"))
  changes = rows_of(section_in(report, "Change from"))
  distances = rows_of(section_in(report, "Members from"))
  var ties = List<Text>(), closest = List<Text>(), losers = List<Text>()
  for column, method in Method.all {
    allocation = Allocation.of(council, method)
    all_margins = margins.of(allocation)
    for at, branch in council.branches {
      // The minimum and the cap may be blank, so this counts from the right.
      row = places[at]
      expect row[..2] == [branch.name, "{branch.members}"]
      expect row[row.size - 5 + column] == plain_share(allocation.shares[at])

      held = branch.held
      protected = model.protected(branch)
      first_method = changes[at].size - 5
      expect changes[at][..first_method].join(" ")
        == "{branch.name} {held}{if protected > 0 { " {protected}" } else { "" }}"
      expect changes[at][first_method + column] == plain_change(allocation.shares[at], held)

      Margins { to_gain, to_lose } = all_margins[at]
      expect distances[at][0] == branch.name
      expect distances[at][1 + column]
        == "{plain_margin("+", to_gain)} / {plain_margin("-", to_lose)}"
    }

    ties.append(plain_tie(allocation))
    closest.append(plain_contests(allocation, all_margins))
    losers.append(plain_losers(allocation))
  }

  expect lines_of(section_in(report, "Exact ties")) == or_else(ties, "There are none.")
  expect lines_of(section_in(report, "Closest"))
    == or_else(closest, "No change in one branch's members would move a place.")

  growth_lines =
    lines_of(section_in(report, "Who would lose out in a council of {council.size + 1}\n"))
  if council.branches.sum(branch => i128(branch.ceiling())) > council.size {
    expect growth_lines == or_else(losers, "Nobody, under any method.")
  } else {
    expect growth_lines.size == 1 and growth_lines[0].starts_with("That council would be refused")
  }
}

// The lines below a section's heading.
fn lines_of(part: Str) -> List<Text> { part.lines()[1..].map(line => "{line.trim()}") }

// The cells below a table's titles, leaving out blank ones.
fn rows_of(part: Str) -> List<List<Text>> {
  lines_of(part)[1..]
    .map(line => line.split_text("  ").map(cell => "{cell.trim()}").filter(cell => cell != ""))
}

fn or_else(lines: [Text], if_empty: Str) -> List<Text> {
  if lines.is_empty() { ["{if_empty}"] } else { lines }
}

fn plain_share(share: Share) -> Text {
  if share.is_tied { "{share.places} or {share.places + 1}" } else { "{share.places}" }
}

fn plain_change(share: Share, held: Int) -> Text {
  var cells = List<Text>()
  for places in share.places..=share.most() {
    cells.push(if places > held { "+{places - held}" } else { "{places - held}" })
  }

  cells.join(" or ")
}

fn plain_margin(sign: Str, margin: Margin) -> Text {
  match margin {
    :outright(members, true) => "{sign}{members.with_commas()}*"
    :outright(members, false) => "{sign}{members.with_commas()}"
    :tie_only => "tie only"
    :out_of_reach => "never"
  }
}

fn plain_range(range: Range) -> Text {
  if range.least == range.most { return "{range.least}" }
  "{range.least} {if range.most == range.least + 1 { "or" } else { "to" }} {range.most}"
}

fn plain_moves(council: Council, moves: Moves) -> Text {
  parts = moves.single.map(
    move => "{council.branches[move.at].name} {plain_share(move.before)} → {plain_share(move.after)}"
  )
  joint = moves.joint else return parts.join(", ")
  var names = joint.branches.map(at => council.branches[at].name)
  last = names.pop() else panic("a joint move has branches")
  figures = "{plain_range(joint.before)} → {plain_range(joint.after)}"
  (parts + ["{names.join(", ")} and {last} together {figures}"]).join(", ")
}

fn plain_tie(allocation: Allocation) -> List<Text> {
  var names = List<Text>()
  for at, branch in allocation.council.branches {
    if allocation.shares[at].is_tied { names.push(branch.name) }
  }

  last = names.pop() else return []
  places = allocation.open_places.with_noun("place")
  ["{allocation.method.title}: {names.join(", ")} and {last} are tied for {places}."]
}

fn plain_contests(allocation: Allocation, all_margins: [Margins]) -> List<Text> {
  found = contests.closest(allocation, all_margins, 3)
  if found.contests.is_empty() { return [] }

  var lines: List<Text> = ["{allocation.method.title}"]
  for contest in found.contests {
    name = allocation.council.branches[contest.change.at].name
    members = contest.change.members
    change = if members < 0 {
      "loses {(-members).with_noun("member")}"
    } else {
      "gains {members.with_noun("member")}"
    }

    lines.push("If {name} {change}: {plain_moves(allocation.council, contest.moves)}")
  }

  if found.others_as_close > 0 {
    lines.push("({found.others_as_close} more as close as that)")
  }

  lines
}

fn plain_losers(allocation: Allocation) -> List<Text> {
  larger = growth.grown(allocation) catch Refusal(_) { return [] }
  losses = growth.losses(allocation, larger)
  if losses.is_empty() {
    []
  } else {
    ["{allocation.method.title}: {plain_moves(allocation.council, losses)}"]
  }
}

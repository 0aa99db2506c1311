import ./council { Branch }
import ./samples { unlimited }

// The section of the report whose heading starts like this.
fn section_of(council: Council, heading: Str) -> Text {
  for part in write(council).split_text("\n\n") {
    if part.starts_with(heading) { return part.trim_end() }
  }

  panic("there's no such section")
}

test "the allocations are side by side" {
  council = Council(10, [
    Branch { name: "Centre", members: 8_800, cap: 9 },
    Branch { name: "Île", members: 1_200, minimum: 1 },
  ])
  expect section_of(council, "Places") == """
    Places in a council of 10
    Branch  Members  Minimum  Cap  Largest remainder  D'Hondt  Sainte-Laguë  Huntington-Hill  Adams
    Centre    8,800             9                  9        9             9                9      8
    Île       1,200        1                       1        1             1                1      2
    Total    10,000                               10       10            10               10     10
    """
  expect section_of(council, "Exact ties").ends_with("\n  There are none.")
}

test "a tie is shown in the table and named below it" {
  council = Council(3, unlimited([3, 1, 1, 1]))
  expect section_of(council, "Places") == """
    Places in a council of 3
    Branch  Members  Minimum  Cap  Largest remainder     D'Hondt  Sainte-Laguë  Huntington-Hill       Adams
    A             3                           1 or 2      2 or 3        1 or 2                1           1
    B             1                           0 or 1      0 or 1        0 or 1           0 or 1      0 or 1
    C             1                           0 or 1      0 or 1        0 or 1           0 or 1      0 or 1
    D             1                           0 or 1      0 or 1        0 or 1           0 or 1      0 or 1
    Total         6                       1 + 2 tied  2 + 1 tied    1 + 2 tied       1 + 2 tied  1 + 2 tied
    """
  expect section_of(council, "Exact ties") == """
    Exact ties, which the association has to settle
      Largest remainder: A, B, C and D are tied for 2 places.
      D'Hondt: A, B, C and D are tied for 1 place.
      Sainte-Laguë: A, B, C and D are tied for 2 places.
      Huntington-Hill: B, C and D are tied for 2 places.
      Adams: B, C and D are tied for 2 places.
    """
}

test "margins are side by side, and marked where they pass through a tie" {
  expect section_of(Council(3, unlimited([101, 40])), "Members from") == """
    Members from gaining / losing a place, if no other branch changes
    Branch  Largest remainder      D'Hondt  Sainte-Laguë  Huntington-Hill         Adams
    A            +100* / -62*  +20* / -62*  +100* / -62*     never / -62*  never / -62*
    B              +62* / -20    +62* / -7    +62* / -20       +62* / -40    +62* / -40
    (* a change of one member less makes an exact tie; never: no change would do it)
    """
}

test "the closest contests say who would win and who would lose" {
  expect section_of(Council(3, unlimited([101, 40])), "Closest").starts_with("""
    Closest contests
      Largest remainder
        If B loses 20 members: A 2 → 3, B 1 → 0
        If A loses 62 members: A 2 → 1, B 1 → 2
        If B gains 62 members: A 2 → 1, B 1 → 2
      D'Hondt
    """)
  expect section_of(Council(1, unlimited([5, 5])), "Closest").ends_with("""
      Adams
        If A gains 1 member: A 0 or 1 → 1, B 0 or 1 → 0
        If A loses 1 member: A 0 or 1 → 0, B 0 or 1 → 1
        If B gains 1 member: A 0 or 1 → 0, B 0 or 1 → 1
        (1 more as close as that)
    """)
  expect section_of(Council(1, unlimited([5])), "Closest")
    == "Closest contests\n  No change in one branch's members would move a place."
}

test "a branch that would lose out in a larger council is named" {
  expect section_of(Council(10, unlimited([6, 6, 2])), "Who would")
    == "Who would lose out in a council of 11\n  Largest remainder: C 2 → 1"
  expect section_of(Council(11, unlimited([6, 6, 2])), "Who would")
    == "Who would lose out in a council of 12\n  Nobody, under any method."
  expect section_of(Council(2, [Branch { name: "A", members: 9, cap: 2 }]), "Who would").contains(
    "That council would be refused: the council's size is 3, but the branches can hold only 2"
  )
}

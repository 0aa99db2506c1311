const limited: List<Branch> = [
  Branch { name: "North", members: 50, minimum: 2, cap: 4 },
  Branch { name: "South", members: 10, minimum: 1, cap: 3 },
]

test "a council may be anywhere from the sum of its minimums to the sum of its caps" {
  size = each(3..=7)
  expect Council(size, limited).size == size
}

expect Council(2, limited) fails :minimums_exceed_size(3, 2)
expect Council(8, limited) fails :ceilings_below_size(7, 8)
expect Council(1, []) fails :ceilings_below_size(0, 1)

expect Council(3, [
  Branch { name: "North", members: 5, minimum: 3, cap: 2 },
]) fails :minimum_above_cap("North")

test "a branch with no members can't take up spare places" {
  dormant = Branch { name: "West", members: 0, minimum: 1 }
  expect Council(8, limited + [dormant]).size == 8
  expect Council(9, limited + [dormant]) fails :ceilings_below_size(8, 9)
}

test "totals that don't fit in an Int are refused" {
  most = Int.max_value()
  crowded = Branch { name: "North", members: most }
  expect Council(most, [crowded]).size == most
  expect Council(1, [crowded, Branch { name: "South", members: 1 }]) fails :too_many_members

  greedy = Branch { name: "North", members: 1, minimum: most }
  expect Council(most, [greedy, greedy]) fails :minimums_exceed_size(minimums, size)
    and minimums == 2 * i128(most)
    and size == most
}

test "protected places that don't fit are refused, if there's no other reason" {
  most = Int.max_value()
  sitting = Branch { name: "East", members: 1, held: 6, max_loss: 1 }
  expect Council(8, limited + [sitting]).size == 8
  expect Council(7, limited + [sitting]) fails :floors_exceed_size(8, 7)
  expect Council(2, limited + [sitting]) fails :minimums_exceed_size(3, 2)
  expect Council(7, limited + [Branch { ..sitting, members: most }]) fails :too_many_members

  greedy = Branch { ..sitting, held: most, max_loss: 0 }
  expect Council(most, [greedy, greedy]) fails :floors_exceed_size(floors, _)
    and floors == 2 * i128(most)
}

import ./samples { LargeCouncil, SmallCouncil, unlimited }

fn quotas_in_tenths(council: Council) -> List<i128> {
  rate = Rate.of(council)
  council.branches.map(branch => rate.quota(branch) * 10 / rate.members)
}

expect quotas_in_tenths(Council(4, unlimited([5, 3, 2]))) == [20, 12, 8]
expect quotas_in_tenths(Council(1, [Branch { name: "A", members: 0, minimum: 1 }])) == [10]

test "a branch rises above its minimum once another's cap frees places" {
  branches = [
    Branch { name: "A", members: 90, cap: 3 },
    Branch { name: "B", members: 5, minimum: 1 },
    Branch { name: "C", members: 5 },
  ]
  expect quotas_in_tenths(Council(10, branches)) == [30, 35, 35]
}

test "a branch falls below its cap once another's minimum takes places" {
  branches = [
    Branch { name: "A", members: 60, cap: 5 },
    Branch { name: "B", members: 30 },
    Branch { name: "C", members: 10, minimum: 7 },
  ]
  expect quotas_in_tenths(Council(10, branches)) == [20, 10, 70]
}

// `Rate.of` panics if it isn't.
test "a rate is always found" (small: SmallCouncil, large: LargeCouncil) {
  _ = Rate.of(small.build())
  _ = Rate.of(large.build())
}

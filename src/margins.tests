import ./methods { Share }
import ./model
import ./samples { LargeCouncil, SmallCouncil, unlimited }

fn margins(method: Method, council: Council) -> List<Margins> { of(Allocation.of(council, method)) }
fn clear(members: Count) -> Margin { :outright(members, false) }
fn past_tie(members: Count) -> Margin { :outright(members, true) }

test "margins that were worked out by hand" {
  // A has 2 places and B has 1. B's second is level with A's at 101 members, and its first is level
  // with A's third at 33 2/3. A's third is level with B's first at 120, and its second at 40.
  expect margins(:dhondt, Council(3, unlimited([101, 40]))) == [
    Margins { to_gain: past_tie(20), to_lose: past_tie(62) },
    Margins { to_gain: past_tie(62), to_lose: clear(7) },
  ]
}

test "one member settles a tie either way" {
  settled = Margins { to_gain: clear(1), to_lose: clear(1) }
  expect margins(each(Method.all), Council(3, unlimited([9, 9]))) == [settled, settled]
}

test "a branch that's pinned by a limit, or has no rival, has no margin" {
  method = each(Method.all)
  fixed = Margins { to_gain: :out_of_reach, to_lose: :out_of_reach }
  pinned = Branch { name: "B", members: 50, minimum: 2, cap: 2 }
  expect margins(method, Council(5, unlimited([10]) + [pinned])) == [fixed, fixed]
}

test "Adams only takes a branch's one place when it has no members left" {
  expect margins(:adams, Council(5, unlimited([100, 7])))[1].to_lose == clear(7)
}

test "no number of members takes another branch's first place under Huntington-Hill" {
  council = Council(2, unlimited([0, 1, 1]))
  expect margins(:huntington_hill, council)[1].to_gain is :out_of_reach
  expect modeled_share(:huntington_hill, council, 1, 2_001) == Share { places: 1 }
}

// The share of one branch with this many members, or none if the council would be refused.
fn modeled_share(method: Method, council: Council, at: Size, members: Count) -> Share? {
  changed = try council.with_members(at, members)
  model.shares(method, changed.size, changed.branches)[at]
}

test "margins agree with changing one member at a time" (
  small: SmallCouncil,
  method: Method,
  pick: u8,
) {
  council = small.build()
  at = pick % council.branches.size
  members = council.branches[at].members
  now = model.shares(method, council.size, council.branches)[at]
  found = margins(method, council)[at]

  var to_lose: Margin = :out_of_reach, before = now
  for lost in 1..=members {
    share = modeled_share(method, council, at, members - lost) else break
    if share.most() < now.most() {
      to_lose = :outright(lost, before != now)
      break
    }

    if share != now { to_lose = :tie_only }
    before = share
  }

  expect found.to_lose == to_lose

  if model.is_shut_out(council, at) {
    expect found.to_gain is :out_of_reach
    return
  }

  // No gain in a small council takes 2,000 members, so that's enough to show that there's none.
  before = now
  for added in (if found.to_gain is :out_of_reach { 2_000 } else { 1 })..=2_000 {
    share =
      modeled_share(method, council, at, members + added) else panic("more members always fit")
    if share.places > now.places {
      expect found.to_gain == :outright(added, before != now)
      return
    }

    before = share
  }

  expect found.to_gain is :out_of_reach and before == now
}

fn share_with(allocation: Allocation, at: Size, members: Count) -> Share {
  changed = allocation.council.with_members(at, members) else panic("a margin can be reached")
  Allocation.of(changed, allocation.method).shares[at]
}

test "at any size, Python moves the place at the margin and no sooner" (
  large: LargeCouncil,
  method: Method,
) {
  allocation = Allocation.of(large.build(), method)
  for at, found in of(allocation) {
    now = allocation.shares[at]
    members = allocation.council.branches[at].members
    if found.to_gain is :outright(margin, passes_tie) {
      expect share_with(allocation, at, members + margin).places > now.places
      short = share_with(allocation, at, members + margin - 1)
      expect short.places == now.places and (short != now) == passes_tie
    }

    if found.to_lose is :outright(margin, passes_tie) {
      expect share_with(allocation, at, members - margin).most() < now.most()
      short = share_with(allocation, at, members - margin + 1)
      expect short.most() == now.most() and (short != now) == passes_tie
    }
  }
}

// More members never hurt, so it's enough to try the most and the fewest that would be accepted.
fn check_nevers(council: Council, method: Method) {
  allocation = Allocation.of(council, method)
  for at, found in of(allocation) {
    now = allocation.shares[at]
    most = Int.max_value() - council.members() + council.branches[at].members
    match found.to_gain {
      :outright(_, _) => {}
      :tie_only => expect not now.is_tied
        and share_with(allocation, at, most) == Share { ..now, is_tied: true }
      :out_of_reach if model.is_shut_out(council, at) =>
        expect council.with_members(at, most) is none
      :out_of_reach => expect share_with(allocation, at, most) == now
    }

    fewest = if council.with_members(at, 0) is none { 1 } else { 0 }
    match found.to_lose {
      :outright(_, _) => {}
      :tie_only => expect share_with(allocation, at, fewest)
        == Share { places: now.places - 1, is_tied: true }
      :out_of_reach => expect share_with(allocation, at, fewest) == now
    }
  }
}

test "at any size, Python doesn't move a place that never moves" (
  large: LargeCouncil,
  method: Method,
) {
  check_nevers(large.build(), method)
}

test "a gain is never only once it would take more members than can be counted" {
  // B passes A with 3 more members, and there's room for just that many.
  method = each(Method.all)
  half = 1 << 62
  expect margins(method, Council(1, unlimited([half - 1, half - 3])))[1].to_gain == past_tie(3)

  // With one more, it could only draw level.
  crowded = Council(1, unlimited([half - 1, half - 3, 1]))
  expect margins(method, crowded)[1].to_gain is :tie_only
  check_nevers(crowded, method)

  // With two more, it couldn't even do that.
  full = Council(1, unlimited([half - 1, half - 3, 2]))
  expect margins(method, full)[1].to_gain is :out_of_reach
  check_nevers(full, method)
}

test "a branch can't lose its last member if that would leave the council unfilled" {
  // A and B are tied for the third place. With a cap of 2, B can't take A's first place as well.
  method = each(Method.all)
  small = Branch { name: "B", members: 1, cap: 2 }
  needed = Council(3, unlimited([1]) + [small])
  expect margins(method, needed)[0].to_lose is :out_of_reach
  check_nevers(needed, method)

  // If A is larger, it can fall into that tie and no further.
  larger = Council(3, unlimited([2]) + [small])
  expect margins(method, larger)[0].to_lose is :tie_only
  check_nevers(larger, method)

  spare = Council(3, unlimited([1]) + [Branch { ..small, cap: 3 }])
  expect margins(method, spare)[0].to_lose == clear(1)
}

test "a protected place goes with the last member, if the others can take it" {
  method = each(Method.all)
  sitting = Branch { name: "B", members: 7, held: 4, max_loss: 1 }
  expect margins(method, Council(5, unlimited([100]) + [sitting]))[1].to_lose == clear(7)

  capped = Branch { name: "A", members: 100, cap: 4 }
  expect margins(method, Council(5, [capped, sitting]))[1].to_lose is :out_of_reach
}

test "a first member brings the protected places, if the council has room for them" {
  method = each(Method.all)
  branches = [
    Branch { name: "A", members: 100, minimum: 1 },
    Branch { name: "B", members: 0, held: 4, max_loss: 1 },
  ]
  expect margins(method, Council(4, branches))[1].to_gain == clear(1)
  expect margins(method, Council(3, branches))[1].to_gain is :out_of_reach
  check_nevers(Council(3, branches), method)

  // Nor can it have a first member that couldn't be counted.
  crowded = Council(4, unlimited([Int.max_value()]) + [branches[1]])
  expect margins(method, crowded)[1].to_gain is :out_of_reach
}

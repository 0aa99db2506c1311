import ./council { Branch }
import ./methods { Method }
import ./model
import ./moves { JointMove }
import ./samples { SmallCouncil, unlimited }
import ./ties { Range }

fn losses_on_growing(method: Method, council: Council) -> Moves {
  allocation = Allocation.of(council, method)
  losses(allocation, grown(allocation))
}

test "the textbook's Alabama paradox" {
  expect losses_on_growing(:largest_remainder, Council(10, unlimited([6, 6, 2])))
    == Moves { single: [Move { at: 2, before: Share { places: 2 }, after: Share { places: 1 } }] }
}

test "falling into a tie is losing out, and so is dropping out of one" {
  expect losses_on_growing(:largest_remainder, Council(5, unlimited([4, 4, 1]))) == Moves {
    single: [
      Move { at: 2, before: Share { places: 1 }, after: Share { places: 0, is_tied: true } },
    ],
  }

  expect losses_on_growing(:largest_remainder, Council(3, unlimited([4, 4, 1]))) == Moves {
    single: [
      Move { at: 2, before: Share { places: 0, is_tied: true }, after: Share { places: 0 } },
    ],
  }
}

test "branches that stay tied lose out together if another joins them for the same places" {
  joint = JointMove {
    branches: [3, 4],
    before: Range { least: 1, most: 1 },
    after: Range { least: 0, most: 1 },
  }

  expect losses_on_growing(:largest_remainder, Council(4, unlimited([12, 11, 11, 3, 3])))
    == Moves { single: [], joint }
}

test "a council that's at its caps can't grow" {
  full = Council(2, [Branch { name: "A", members: 9, cap: 2 }])
  expect losses_on_growing(:adams, full) fails :ceilings_below_size(2, 3)
}

test "nobody loses out under a divisor method" (small: SmallCouncil, method: Method) {
  if method == :largest_remainder { return }
  found = losses_on_growing(method, small.build()) catch :ceilings_below_size(_, _) { return }
  expect found.is_empty()
}

// Generated councils seldom show the paradox, so this tries a family in which it's common.
test "the losers are those that the plain version finds" {
  var losers = 0
  for large in 3..=7 {
    branches = unlimited([1, large, 2, large, large + 1])
    for size in 1..=20 {
      now = model.shares(:largest_remainder, size, branches)
      then = model.shares(:largest_remainder, size + 1, branches)
      expected = List
        .filled_by(branches.size, at => Move { at, before: now[at], after: then[at] })
        .filter(move => rank(move.after) < rank(move.before))
      expect losses_on_growing(:largest_remainder, Council(size, branches))
        == Moves { single: expected }
      losers += expected.size
    }
  }

  expect losers > 0
}

fn rank(share: Share) -> (Int, Bool) { (share.places, share.is_tied) }

// This looks at whole outcomes, and not at shares. Branches of equal size make ties common.
test "somebody is listed just if some way of settling a tie could cost a place" {
  (large, middle, small_branches) = (each(3..=6), each(1..=4), each(2..=3))
  branches = unlimited([large, large, middle] + List.filled(small_branches, 1))
  for size in 1..=9 {
    now = model.possible_outcomes(:largest_remainder, size, branches)
    then = model.possible_outcomes(:largest_remainder, size + 1, branches)
    is_harmless = now.all(before => then.any(after => nobody_falls(before, after)))
      and then.all(after => now.any(before => nobody_falls(before, after)))
    expect losses_on_growing(:largest_remainder, Council(size, branches)).is_empty() == is_harmless
  }
}

fn nobody_falls(before: [Int], after: [Int]) -> Bool {
  for at, places in before {
    if after[at] < places { return false }
  }

  true
}

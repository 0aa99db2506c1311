import ./council { Council }
import ./methods { Share }
import ./samples { unlimited }

fn closest_under_dhondt(council: Council, count: Size) -> Closest {
  allocation = Allocation.of(council, :dhondt)
  closest(allocation, margins.of(allocation), count)
}

test "the closest contest comes first, with the branch that would take the place" {
  found = closest_under_dhondt(Council(4, unlimited([101, 50, 40])), 3)
  expect found.contests.map(contest => (contest.change.at, contest.change.members))
    == [(2, -7), (1, -17), (0, 20)]
  expect found.contests[0].moves == [
    Move { at: 0, before: Share { places: 2 }, after: Share { places: 3 } },
    Move { at: 2, before: Share { places: 1 }, after: Share { places: 0 } },
  ]
  expect found.others_as_close == 0
}

test "contests that are as close as the last one listed are counted" {
  found = closest_under_dhondt(Council(4, unlimited([10, 10, 10])), 2)
  expect found.contests.size == 2 and found.others_as_close == 4
}

test "a lone branch has no contests" {
  expect closest_under_dhondt(Council(4, unlimited([10])), 3)
    == Closest { contests: [], others_as_close: 0 }
}

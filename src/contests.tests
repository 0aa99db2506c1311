import ./council { Council }
import ./methods { Method, Share }
import ./model
import ./moves { Move }
import ./samples { SmallCouncil, unlimited }

fn closest_under_dhondt(council: Council, count: Size) -> Closest {
  allocation = Allocation.of(council, :dhondt)
  closest(allocation, margins.of(allocation), count)
}

test "the closest contest comes first, with the branch that would take the place" {
  found = closest_under_dhondt(Council(4, unlimited([101, 50, 40])), 3)
  expect found.contests.map(contest => (contest.change.at, contest.change.members))
    == [(2, -7), (1, -17), (0, 20)]
  expect found.contests[0].moves == Moves {
    single: [
      Move { at: 0, before: Share { places: 2 }, after: Share { places: 3 } },
      Move { at: 2, before: Share { places: 1 }, after: Share { places: 0 } },
    ],
  }

  expect found.others_as_close == 0
}

test "contests that are as close as the last one listed are counted" {
  found = closest_under_dhondt(Council(4, unlimited([10, 10, 10])), 2)
  expect found.contests.size == 2 and found.others_as_close == 4
}

test "a lone branch has no contests" {
  expect closest_under_dhondt(Council(4, unlimited([10])), 3)
    == Closest { contests: [], others_as_close: 0 }
}

// Tries each change of 1 member, then of 2 and so on, and keeps a branch's first gain and first
// loss.
fn modeled_contests(method: Method, council: Council, farthest: Int) -> List<Contest> {
  now = model.shares(method, council.size, council.branches)
  var found = List<Contest>(), seen = Set<(Int, Int)>()
  for step in 1..=farthest {
    for at, branch in council.branches {
      for sign in [1, -1] {
        members = branch.members + sign * step
        if members < 0 or seen.has((at, sign)) { continue }
        changed = council.with_members(at, members) else continue
        then = model.shares(method, changed.size, changed.branches)
        if then[at].places <= now[at].places and then[at].most() >= now[at].most() { continue }

        seen.add((at, sign))
        moves = model.differences(
          model.possible_outcomes(method, council.size, council.branches),
          model.possible_outcomes(method, changed.size, changed.branches),
        )
        found.push(Contest { change: Change { at, members: sign * step }, moves })
      }
    }
  }

  found
}

type Listed = Int where 1 <= it <= 4

test "the contests agree with trying every change in turn" (
  small: SmallCouncil,
  method: Method,
  count: Listed,
) {
  council = small.build()
  allocation = Allocation.of(council, method)
  found = closest(allocation, margins.of(allocation), count)

  // If the list isn't full, look for more as far as any branch could shrink.
  last = found.contests.last()?.change.members.abs() else 0
  expected = modeled_contests(
    method,
    council,
    if found.contests.size < count { max(last, 12) } else { last },
  )
  expect found.contests == expected.first_items(count)
  expect found.others_as_close == expected.size - found.contests.size

  // A place that one branch wins comes from another, and one that it loses goes to another.
  for contest in found.contests {
    var steps = contest.moves.single.flat_map(move => [
      move.after.places - move.before.places,
      move.after.most() - move.before.most(),
    ])
    if contest.moves.joint is some(move) {
      steps.append([move.after.least - move.before.least, move.after.most - move.before.most])
    }

    expect steps.any(step => step > 0) and steps.any(step => step < 0)
  }
}

test "a change that only moves a place between two other branches isn't a contest" {
  allocation = Allocation.of(Council(3, unlimited([50, 5, 9])), :largest_remainder)
  found = closest(allocation, margins.of(allocation), 3)
  expect found.contests.map(contest => (contest.change.at, contest.change.members))
    == [(2, -2), (1, 5), (0, 6)]

  // B loses 3 members, and C's place goes to A.
  changed = Allocation.of(Council(3, unlimited([50, 2, 9])), :largest_remainder)
  expect moves_between(allocation, changed).single.map(move => move.at) == [0, 2]
}

// The smallest margins, which are the smallest changes in a branch's membership that would win or
// lose it a place, and who'd be affected.
import ./allocation { Allocation, at_best }
import ./margins { Margins, are_true_margins }
import ./moves { Moves, are_all_moves, moves_between }
import ./proofs/standings { is_rerun, race_of }

// `members` is negative if the branch loses them.
pub data Change { at: Size, members: Int }
pub data Contest { change: Change, moves: Moves }

// `others_as_close` counts the contests left out that have the same margin as the last one listed.
pub data Closest { contests: List<Contest>, others_as_close: Size }

// Whether the change is one of the branch's two margins, for an outright gain or loss.
spec fn is_margin(all_margins: [Margins], change: Change) -> Bool {
  margins = all_margins.get(change.at) else return false
  (margins.to_gain is :outright(gain, _) and change.members == gain)
    or (margins.to_lose is :outright(loss, _) and change.members == -loss)
}

// How many of the margins are this many members.
spec fn count_at(all_margins: [Margins], members: Int) -> Int {
  all_margins.count(margins => margins.to_gain.members() == members)
    + all_margins.count(margins => margins.to_lose.members() == members)
}

spec fn distance(change: Change) -> Int { max(change.members, -change.members) }

// Whether `a` is closer than `b`, or as close and for an earlier branch. A gain goes before a loss.
spec fn goes_before(a: Change, b: Change) -> Bool {
  if distance(a) != distance(b) { return distance(a) < distance(b) }
  a.at < b.at or (a.at == b.at and a.members > b.members)
}

// Whether the contest's branch wins or loses a place by its change, and the moves are just those
// that an allocation of the changed council makes.
spec fn is_played_out(allocation: Allocation, contest: Contest) -> Bool {
  Change { at, members } = contest.change
  moves_place = any move in contest.moves.single {
    move.at == at
      and if members > 0 {
        move.after.places > move.before.places
      } else {
        at_best(move.after) < at_best(move.before)
      }
  }

  moves_place and any after: Allocation {
    is_rerun(after, race_of(allocation), at)
      and after.council.branches[at].members == allocation.council.branches[at].members + members
      and are_all_moves(contest.moves, allocation, after)
  }
}

// Returns up to `count` contests, closest first.
pub fn closest(allocation: Allocation, all_margins: [Margins], count: Size) -> Closest {
  proved require are_true_margins(allocation, all_margins)

  // **Each contest is a margin that really moves a place.**
  claim if succeeds {
    every contest in result.contests {
      is_margin(all_margins, contest.change) and is_played_out(allocation, contest)
    }
  }

  // **They're in order,** so none is repeated.
  claim if succeeds {
    result.contests.size <= count and every i in 0..result.contests.size {
      every j in 0..i {
        goes_before(result.contests[j].change, result.contests[i].change)
      }
    }
  }

  // **They're the closest.** A margin is only left out of a list that's full of closer ones.
  claim if succeeds {
    every change: Change {
      if is_margin(all_margins, change)
          and not result.contests.any(contest => contest.change == change) {
        result.contests.size == count
          and every contest in result.contests { goes_before(contest.change, change) }
      }
    }
  }

  // **Those left out that are as close as the last are all counted.**
  claim if succeeds {
    result.others_as_close
      == if result.contests.last() is some(last) {
        count_at(all_margins, distance(last.change))
          - result.contests.count(contest => distance(contest.change) == distance(last.change))
      } else {
        0
      }
  }

  changes = closest_first(all_margins)
  listed = changes.first_items(count)
  var contests = List<Contest>()
  for done, change in listed {
    invariant contests.size == done and every i, contest in contests {
      contest.change == listed[i] and is_played_out(allocation, contest)
    }

    contests.push(play_out(allocation, change))
  }

  last_margin = listed.last()?.members.abs()
  prove if last_margin is some(members) {
    contests.count(contest => distance(contest.change) == members)
        == listed.count(change => distance(change) == members)
      and changes[listed.size..].count(change => change.members.abs() == last_margin)
        == changes[listed.size..].count(change => distance(change) == members)
      and changes.count(change => distance(change) == members) == count_at(all_margins, members)
  }

  Closest {
    contests,
    others_as_close: changes[listed.size..].count(change => change.members.abs() == last_margin),
  }
}

fn closest_first(all_margins: [Margins]) -> List<Change> {
  proved require every margins in all_margins {
    margins.to_gain.members() != 0 and margins.to_lose.members() != 0
  }

  claim every change in result { is_margin(all_margins, change) }
  claim every change: Change {
    if is_margin(all_margins, change) { result.has(change) }
  }

  claim every i in 0..result.size {
    every j in 0..i { goes_before(result[j], result[i]) }
  }

  claim every members: Int {
    result.count(change => distance(change) == members) == count_at(all_margins, members)
  }

  var changes = List<Change>()
  for at, margins in all_margins {
    invariant every change in changes { change.at < at and is_margin(all_margins, change) }

    // No margin so far has been left out.
    invariant every change: Change {
      if change.at < at and is_margin(all_margins, change) { changes.has(change) }
    }

    invariant every i in 0..changes.size {
      every j in 0..i {
        changes[j].at < changes[i].at
          or (changes[j].at == changes[i].at and changes[j].members > changes[i].members)
      }
    }

    if margins.to_gain is :outright(gain, _) { changes.push(Change { at, members: gain }) }
    if margins.to_lose is :outright(loss, _) { changes.push(Change { at, members: -loss }) }
  }

  changes.sort_by(change => change.members.abs())
  changes
}

fn play_out(allocation: Allocation, change: Change) -> Contest {
  claim if succeeds { result.change == change }
  claim if succeeds {
    every all_margins: List<Margins> {
      if are_true_margins(allocation, all_margins) and is_margin(all_margins, change) {
        is_played_out(allocation, result)
      }
    }
  }

  members = allocation.council.branches[change.at].members + change.members
  changed =
    allocation.council.with_members(change.at, members) else panic("a margin can be reached")
  Contest { change, moves: moves_between(allocation, Allocation.of(changed, allocation.method)) }
}

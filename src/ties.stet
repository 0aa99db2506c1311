// What the association may do with a tie, and what tied branches can get between them.
import ./allocation { Allocation, at_best }
import ./council { Count }

// The fewest and the most places that some branches have between them, however the tie is settled.
pub data Range { least: Count, most: Count }

// Some branches that have the same tied share in two allocations, but not the same places between
// them, as when three are tied for two places and then for one.
pub data JointMove { branches: List<Size>, before: Range, after: Range }

// Whether each branch would have these places, after some way of settling the tie.
pub spec fn is_settlement(allocation: Allocation, places: [Int]) -> Bool {
  places.size == allocation.shares.size
    and places.sum() == allocation.council.size
    and every i, share in allocation.shares { share.places <= places[i] <= at_best(share) }
}

// Whether the tie can be settled so that every branch has at least these places.
pub spec fn can_give(allocation: Allocation, places: [Int]) -> Bool {
  places.size == allocation.shares.size
    and (every i, share in allocation.shares { places[i] <= at_best(share) })
    and range_list(0, places.size).count(i => places[i] > allocation.shares[i].places)
      <= allocation.open_places
}

// Whether the move has just the branches that stay tied for the same place, and its figures hold.
pub spec fn is_true_joint_move(move: JointMove, before: Allocation, after: Allocation) -> Bool {
  move.branches == still_tied(before, after, before.shares.size)
    and move.before != move.after
    and always_within(move.before, before, move.branches)
    and always_within(move.after, after, move.branches)
}

// Those of the first `count` branches that are tied for the same place in both.
spec fn still_tied(before: Allocation, after: Allocation, count: Int) -> [Int] {
  range_list(0, count).filter(
    at => before.shares.get(at) is some(share) and share.is_tied and after.shares.get(at) == share
  )
}

spec fn always_within(range: Range, allocation: Allocation, branches: [Int]) -> Bool {
  every places: List<Int> {
    if is_settlement(allocation, places) { range.least <= total(places, branches) <= range.most }
  }
}

spec fn total(places: [Int], branches: [Int]) -> Int { branches.sum(at => places.get(at) else 0) }

spec fn certain_total(allocation: Allocation, branches: [Int]) -> Int {
  branches.sum(at => allocation.shares.get(at)?.places else 0)
}

pub fn joint_move(before: Allocation, after: Allocation) -> JointMove? {
  require before.shares.size == after.shares.size

  spec staying = still_tied(before, after, before.shares.size)

  claim if result is some(move) { is_true_joint_move(move, before, after) }

  // Unless the most that they can get falls, the new tie has a place for each one that won the old.
  claim (result is some(move) and move.after.most < move.before.most)
    or min(before.open_places, staying.size) <= after.open_places

  var branches = List<Size>()
  for at, share in before.shares {
    invariant branches == still_tied(before, after, at)
    invariant certain_total(before, branches) == certain_total(after, branches)

    if share.is_tied and after.shares[at] == share { branches.push(at) }
  }

  (was, now) = (places_between(before, branches), places_between(after, branches))
  prove always_within(was, before, branches) and always_within(now, after, branches) by {
    range_holds(before, before, after)
    range_holds(after, before, after)
  }

  if was == now { none } else { JointMove { branches, before: was, after: now } }
}

// The branches all have to be tied. They do worst if the rest of the tie wins all that it can.
fn places_between(allocation: Allocation, branches: [Size]) -> Range {
  claim result.most <= certain_total(allocation, branches) + allocation.open_places

  certain = branches.sum(at => allocation.shares[at].places)
  prove certain == certain_total(allocation, branches)
  rest = allocation.shares.count(share => share.is_tied) - branches.size
  Range {
    least: certain + max(allocation.open_places - rest, 0),
    most: certain + min(allocation.open_places, branches.size),
  }
}

proof fn range_holds(allocation: Allocation, before: Allocation, after: Allocation) {
  require before.shares.size == after.shares.size and (allocation == before or allocation == after)

  spec branches = still_tied(before, after, before.shares.size)
  spec rest = allocation.shares.count(share => share.is_tied) - branches.size

  claim every places: List<Int> {
    if is_settlement(allocation, places) {
      won = total(places, branches) - certain_total(allocation, branches)
      max(allocation.open_places - rest, 0) <= won <= min(allocation.open_places, branches.size)
    }
  } by {
    winners_add_up(allocation, before, after, places, places.size)
  }
}

// Of the first `count` branches, each tied one wins one of the open places or none.
proof fn winners_add_up(
  allocation: Allocation,
  before: Allocation,
  after: Allocation,
  places: [Int],
  count: Int,
) {
  require before.shares.size == after.shares.size and (allocation == before or allocation == after)
  require is_settlement(allocation, places) and 0 <= count <= places.size

  spec branches = still_tied(before, after, count)
  spec won = total(places, branches) - certain_total(allocation, branches)
  spec all_won = places[..count].sum() - allocation.shares[..count].sum(share => share.places)

  claim 0 <= won <= branches.size
  claim 0
    <= all_won - won
    <= allocation.shares[..count].count(share => share.is_tied) - branches.size

  if count > 0 { winners_add_up(allocation, before, after, places, count - 1) }
}

// If no branch's own share is worse, only those that stay tied need to win the new tie.
pub proof fn winners_can_stay(before: Allocation, after: Allocation, places: [Int]) {
  require before.shares.size == after.shares.size and is_settlement(before, places)
  require every i, share in before.shares {
    share.places <= after.shares[i].places and at_best(share) <= at_best(after.shares[i])
  }

  claim if min(before.open_places, still_tied(before, after, places.size).size)
      <= after.open_places {
    can_give(after, places)
  }

  winners_add_up(before, before, after, places, places.size)
  only_winners_need_to_win(before, after, places, places.size)
}

proof fn only_winners_need_to_win(
  before: Allocation,
  after: Allocation,
  places: [Int],
  count: Int,
) {
  require before.shares.size == after.shares.size and is_settlement(before, places)
  require every i, share in before.shares {
    share.places <= after.shares[i].places and at_best(share) <= at_best(after.shares[i])
  }

  require 0 <= count <= places.size

  spec branches = still_tied(before, after, count)

  claim range_list(0, count).count(i => places[i] > after.shares[i].places)
    == total(places, branches) - certain_total(before, branches)

  if count > 0 { only_winners_need_to_win(before, after, places, count - 1) }
}

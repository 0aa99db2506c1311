// What the branches that stay tied can get between them, however the tie is settled.
part of moves

proof fn range_holds(allocation: Allocation, before: Allocation, after: Allocation) {
  require before.shares.size == after.shares.size and (allocation == before or allocation == after)

  spec branches = still_tied(before, after, before.shares.size)
  spec rest = allocation.shares.count(share => share.is_tied) - branches.size

  claim every places: List<Int> {
    if is_settlement(allocation, places) {
      won = total(places, branches) - certain_total(allocation, branches)
      max(allocation.open_places - rest, 0) <= won <= min(allocation.open_places, branches.size)
    }
  } by {
    winners_add_up(allocation, before, after, places, places.size)
  }
}

// Of the first `count` branches, each tied one wins one of the open places or none.
proof fn winners_add_up(
  allocation: Allocation,
  before: Allocation,
  after: Allocation,
  places: [Int],
  count: Int,
) {
  require before.shares.size == after.shares.size and (allocation == before or allocation == after)
  require is_settlement(allocation, places) and 0 <= count <= places.size

  spec branches = still_tied(before, after, count)
  spec won = total(places, branches) - certain_total(allocation, branches)
  spec all_won = places[..count].sum() - allocation.shares[..count].sum(share => share.places)

  claim 0 <= won <= branches.size
  claim 0
    <= all_won - won
    <= allocation.shares[..count].count(share => share.is_tied) - branches.size

  if count > 0 { winners_add_up(allocation, before, after, places, count - 1) }
}

// If no branch's own share is worse, only those that stay tied need to win the new tie.
pub proof fn winners_can_stay(before: Allocation, after: Allocation, places: [Int]) {
  require before.shares.size == after.shares.size and is_settlement(before, places)
  require every i, share in before.shares {
    share.places <= after.shares[i].places and at_best(share) <= at_best(after.shares[i])
  }

  claim if min(before.open_places, still_tied(before, after, places.size).size)
      <= after.open_places {
    can_give(after, places)
  }

  winners_add_up(before, before, after, places, places.size)
  only_winners_need_to_win(before, after, places, places.size)
}

proof fn only_winners_need_to_win(
  before: Allocation,
  after: Allocation,
  places: [Int],
  count: Int,
) {
  require before.shares.size == after.shares.size and is_settlement(before, places)
  require every i, share in before.shares {
    share.places <= after.shares[i].places and at_best(share) <= at_best(after.shares[i])
  }

  require 0 <= count <= places.size

  spec branches = still_tied(before, after, count)

  claim range_list(0, count).count(i => places[i] > after.shares[i].places)
    == total(places, branches) - certain_total(before, branches)

  if count > 0 { only_winners_need_to_win(before, after, places, count - 1) }
}

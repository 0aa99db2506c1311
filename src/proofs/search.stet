// Why no margin lies outside the range that's searched.
part of margins

spec fn is_better(a: Share, b: Share) -> Bool { a.places > b.places or at_best(a) > at_best(b) }

// A gain takes more members, as many as can be counted, and another branch with a place to lose.
proof fn gains_are_in_range(allocation: Allocation, at: Size) {
  require at < allocation.shares.size

  spec branches = allocation.council.branches
  spec has_defender = any i in 0..branches.size { i != at and can_lose(allocation, i) }

  claim every other: Allocation {
    if is_rerun(other, race_of(allocation), at) {
      added = other.council.branches[at].members - branches[at].members
      added <= Int.max_value() - branches.sum(branch => branch.members)
        and if is_better(other.shares[at], allocation.shares[at]) { added > 0 and has_defender }
    }
  } by {
    prove other.council.branches == branches.with_item_at(at, other.council.branches[at])
    if other.council.branches[at].members <= branches[at].members {
      standings.members_never_hurt(other, allocation, at)
    }

    if not has_defender {
      sums.compare_others(
        standings.possible_places(allocation),
        standings.certain_places(other),
        at,
      )
    }
  }
}

// If the council has room for a branch with some members, it has room for it with one.
proof fn first_member_decides(allocation: Allocation, at: Size) {
  require at < allocation.shares.size

  spec branches = allocation.council.branches

  claim every other: Allocation {
    if is_rerun(other, race_of(allocation), at) and other.council.branches[at].members > 0 {
      can_have(allocation.council, at, 1)
    }
  } by {
    prove other.council.branches == branches.with_item_at(at, other.council.branches[at])
  }
}

// A loss takes fewer members, but enough to fill the council, and another branch with room.
proof fn losses_are_in_range(allocation: Allocation, at: Size) {
  require at < allocation.shares.size

  spec branches = allocation.council.branches
  spec has_challenger = any i in 0..branches.size { i != at and has_room(allocation, i) }

  claim every other: Allocation {
    if is_rerun(other, race_of(allocation), at) {
      members = other.council.branches[at].members
      can_have(allocation.council, at, members)
        and if is_better(allocation.shares[at], other.shares[at]) {
          members < branches[at].members and has_challenger
        }
    }
  } by {
    prove other.council.branches == branches.with_item_at(at, other.council.branches[at])
    if other.council.branches[at].members >= branches[at].members {
      standings.members_never_hurt(allocation, other, at)
    }

    if not has_challenger { keeps_unwanted_places(allocation, at, other) }
  }
}

proof fn keeps_unwanted_places(allocation: Allocation, at: Size, other: Allocation) {
  require is_rerun(other, race_of(allocation), at)
  require every i in 0..allocation.shares.size { i == at or not has_room(allocation, i) }

  claim not is_better(allocation.shares[at], other.shares[at])

  spec (possible, certain) =
    (standings.possible_places(other), standings.certain_places(allocation))
  prove every i in 0..certain.size { i == at or possible[i] <= certain[i] } by {
    standings.within_limits(other, i)
  }

  sums.compare_others(possible, certain, at)
}

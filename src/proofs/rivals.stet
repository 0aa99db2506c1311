// Why one rival says how a branch fares under a divisor method.
part of margins

spec fn bid_of(allocation: Allocation, at: Int, awarded: Int) -> Bid {
  require 0 <= at < allocation.shares.size

  Bid { branch: allocation.council.branches[at], awarded }
}

spec fn can_lose(allocation: Allocation, at: Int) -> Bool {
  0 <= at < allocation.shares.size
    and at_best(allocation.shares[at]) > allocation.council.branches[at].floor()
}

spec fn has_room(allocation: Allocation, at: Int) -> Bool {
  0 <= at < allocation.shares.size
    and allocation.shares[at].places < allocation.council.branches[at].ceiling()
}

spec fn has_true_turn(allocation: Allocation, rival: Rival) -> Bool {
  rival.at < allocation.shares.size
    and allocation.council.branches[rival.at].members > 0
    and rival.turn == Turn.of(
      allocation.method,
      allocation.rate,
      allocation.council.branches[rival.at],
      rival.awarded,
    )
}

spec fn is_defender(allocation: Allocation, rival: Rival) -> Bool {
  has_true_turn(allocation, rival)
    and can_lose(allocation, rival.at)
    and rival.awarded == at_best(allocation.shares[rival.at]) - 1
}

spec fn is_challenger(allocation: Allocation, rival: Rival) -> Bool {
  has_true_turn(allocation, rival)
    and has_room(allocation, rival.at)
    and rival.awarded == allocation.shares[rival.at].places
}

// Whether the rival has the weakest claim to its last place, of all the branches but the one at
// `at`.
spec fn is_weakest_defender(allocation: Allocation, at: Int, rival: Rival) -> Bool {
  is_defender(allocation, rival) and rival.at != at and every i, share in allocation.shares {
    if i != at and can_lose(allocation, i) {
      leads(
        race_of(allocation),
        bid_of(allocation, i, at_best(share) - 1),
        bid_of(allocation, rival.at, rival.awarded),
        false,
      )
    }
  }
}

// Whether the rival has the best claim to another place, of all the branches but the one at `at`.
spec fn is_strongest_challenger(allocation: Allocation, at: Int, rival: Rival) -> Bool {
  is_challenger(allocation, rival) and rival.at != at and every i, share in allocation.shares {
    if i != at and has_room(allocation, i) {
      leads(
        race_of(allocation),
        bid_of(allocation, rival.at, rival.awarded),
        bid_of(allocation, i, share.places),
        false,
      )
    }
  }
}

// Whether the place after the branch's first `awarded` is between it and this rival.
spec fn is_between(allocation: Allocation, at: Int, awarded: Int, rival: Rival) -> Bool {
  if not (0 <= at < allocation.shares.size) { return false }
  share = allocation.shares[at]
  is_gain = awarded == share.places
    and allocation.council.branches[at].cap != awarded
    and allocation.council.branches[at].protection() <= awarded
    and is_weakest_defender(allocation, at, rival)
  is_loss = awarded == at_best(share) - 1
    and can_lose(allocation, at)
    and is_strongest_challenger(allocation, at, rival)
  is_gain or is_loss
}

proof fn place_is_at_stake(
  allocation: Allocation,
  at: Int,
  awarded: Int,
  rival: Rival,
  branches: [Branch],
) {
  require is_between(allocation, at, awarded, rival)
  require differ_only_in_members(allocation.council.branches, branches, at)
    and branches[at].members > 0

  claim is_at_stake(branches, at, awarded)

  spec certain = standings.certain_places(allocation)
  prove certain[at] + certain[rival.at] <= certain.sum()
}

// What the others get if the branch has the place. The rival gives one up, unless a tie has left
// one open.
spec fn others_if_won(allocation: Allocation, at: Int, awarded: Int, rival: Rival) -> [Int] {
  require 0 <= at < allocation.shares.size and rival.at < allocation.shares.size

  places = standings.certain_places(allocation).with_item_at(at, awarded)
  if places.sum() < allocation.council.size {
    places
  } else {
    places.with_item_at(rival.at, rival.awarded)
  }
}

// What the others may get if the branch doesn't have the place.
spec fn others_if_lost(allocation: Allocation, at: Int, awarded: Int, rival: Rival) -> [Int] {
  require 0 <= at < allocation.shares.size and rival.at < allocation.shares.size

  places = standings.possible_places(allocation).with_item_at(at, awarded)
  if places.sum() >= allocation.council.size {
    places
  } else {
    places.with_item_at(rival.at, rival.awarded + 1)
  }
}

proof fn passing_the_rival(
  allocation: Allocation,
  at: Int,
  awarded: Int,
  rival: Rival,
  branches: [Branch],
  strictly: Bool,
) {
  require allocation.method != :largest_remainder and is_between(allocation, at, awarded, rival)
  require differ_only_in_members(allocation.council.branches, branches, at)
    and branches[at].members > 0

  spec race = Race { ..race_of(allocation), branches }
  spec (own, nearest) =
    (Bid { branch: branches[at], awarded }, bid_of(allocation, rival.at, rival.awarded))
  spec others = others_if_won(allocation, at, awarded, rival)

  require leads(race, own, nearest, strictly)

  claim is_ahead(race, at, others, strictly) and others[at] == awarded

  place_is_at_stake(allocation, at, awarded, rival, branches)
  standings.within_limits(allocation, at)
  standings.within_limits(allocation, rival.at)
  prove others.sum() < race.size
  prove every i, branch in branches {
    if i != at and others[i] < branch.ceiling() {
      leads(race, own, Bid { branch, awarded: others[i] }, strictly)
    }
  } by {
    spec bid = Bid { branch, awarded: others[i] }
    if bid != nearest {
      if is_weakest_defender(allocation, at, rival) {
        standings.winners_lead(allocation, rival.at, rival.awarded, i, others[i])
      }

      prove leads(race, nearest, bid, false)
      turns.ranks_in_order(race.method, race.rate, own, bid, nearest)
      turns.ranks_in_order(race.method, race.rate, bid, nearest, own)
    }
  }
}

proof fn trailing_the_rival(
  allocation: Allocation,
  at: Int,
  awarded: Int,
  rival: Rival,
  branches: [Branch],
  strictly: Bool,
) {
  require allocation.method != :largest_remainder and is_between(allocation, at, awarded, rival)
  require differ_only_in_members(allocation.council.branches, branches, at)
    and branches[at].members > 0

  spec race = Race { ..race_of(allocation), branches }
  spec (own, nearest) =
    (Bid { branch: branches[at], awarded }, bid_of(allocation, rival.at, rival.awarded))
  spec others = others_if_lost(allocation, at, awarded, rival)

  require leads(race, nearest, own, strictly)

  claim is_behind(race, at, others, strictly) and others[at] == awarded

  place_is_at_stake(allocation, at, awarded, rival, branches)
  standings.within_limits(allocation, at)
  standings.within_limits(allocation, rival.at)
  prove others.sum() >= race.size
  prove every i, branch in branches { i == at or others[i] <= branch.ceiling() } by {
    standings.within_limits(allocation, i)
  }

  prove every i, branch in branches {
    if i != at and others[i] > branch.floor() {
      leads(race, Bid { branch, awarded: others[i] - 1 }, own, strictly)
    }
  } by {
    spec bid = Bid { branch, awarded: others[i] - 1 }
    if bid != nearest {
      if is_strongest_challenger(allocation, at, rival) {
        standings.winners_lead(allocation, i, others[i] - 1, rival.at, rival.awarded)
      }

      prove leads(race, bid, nearest, false)
      turns.ranks_in_order(race.method, race.rate, nearest, bid, own)
      turns.ranks_in_order(race.method, race.rate, own, nearest, bid)
    }
  }
}

proof fn rival_decides(
  allocation: Allocation,
  at: Int,
  branch: Branch,
  awarded: Count,
  rival: Rival,
  outcome: Outcome,
  other: Allocation,
) {
  require allocation.method != :largest_remainder and is_between(allocation, at, awarded, rival)
  require branch == Branch { ..allocation.council.branches[at], members: branch.members }
    and branch.members > 0
  require is_rerun(other, race_of(allocation), at)

  spec turn = Turn.of(allocation.method, allocation.rate, branch, awarded)

  require (outcome == :wins) == is_earlier(turn, rival.turn)
  require (outcome == :loses) == is_earlier(rival.turn, turn)

  claim bears_out(other, at, branch.members, awarded, outcome)

  spec branches = allocation.council.branches.with_item_at(at, branch)
  spec race = Race { ..race_of(allocation), branches }
  turns.better_claims_go_first(
    race.method,
    race.rate,
    branch,
    awarded,
    branches[rival.at],
    rival.awarded,
  )
  turns.better_claims_go_first(
    race.method,
    race.rate,
    branches[rival.at],
    rival.awarded,
    branch,
    awarded,
  )
  if outcome != :loses {
    passing_the_rival(allocation, at, awarded, rival, branches, outcome == :wins)
  }

  if outcome != :wins {
    trailing_the_rival(allocation, at, awarded, rival, branches, outcome == :loses)
  }

  standing_decides(
    race,
    at,
    awarded,
    others_if_won(allocation, at, awarded, rival),
    others_if_lost(allocation, at, awarded, rival),
    outcome,
    other,
  )
}

spec fn are_rivals(allocation: Allocation, rivals: Rivals) -> Bool {
  are_defenders(allocation, rivals.defenders) and are_challengers(allocation, rivals.challengers)
}

spec fn are_defenders(allocation: Allocation, defenders: [Rival]) -> Bool {
  (every rival in defenders { is_defender(allocation, rival) })
    and (every at in 0..allocation.shares.size {
      if can_lose(allocation, at) { defenders.any(rival => rival.at == at) }
    })
    and every i in 0..defenders.size {
      every j in 0..i { not is_earlier(defenders[j].turn, defenders[i].turn) }
    }
}

spec fn are_challengers(allocation: Allocation, challengers: [Rival]) -> Bool {
  (every rival in challengers { is_challenger(allocation, rival) })
    and (every at in 0..allocation.shares.size {
      if has_room(allocation, at) { challengers.any(rival => rival.at == at) }
    })
    and every i in 0..challengers.size {
      every j in 0..i { not is_earlier(challengers[i].turn, challengers[j].turn) }
    }
}

proof fn first_defender_is_weakest(allocation: Allocation, defenders: [Rival], at: Int) {
  require are_defenders(allocation, defenders)

  spec first = defenders.first_where(rival => rival.at != at)

  claim if first is some(rival) { is_weakest_defender(allocation, at, rival) }
  claim if first is none {
    every i in 0..allocation.shares.size { i == at or not can_lose(allocation, i) }
  }

  if first is some(rival) {
    prove every other in defenders {
      if other.at != at {
        leads(
          race_of(allocation),
          bid_of(allocation, other.at, other.awarded),
          bid_of(allocation, rival.at, rival.awarded),
          false,
        )
      }
    } by {
      turns_follow_claims(allocation, rival, other)
    }
  }
}

proof fn first_challenger_is_strongest(allocation: Allocation, challengers: [Rival], at: Int) {
  require are_challengers(allocation, challengers)

  spec first = challengers.first_where(rival => rival.at != at)

  claim if first is some(rival) { is_strongest_challenger(allocation, at, rival) }
  claim if first is none {
    every i in 0..allocation.shares.size { i == at or not has_room(allocation, i) }
  }

  if first is some(rival) {
    prove every other in challengers {
      if other.at != at {
        leads(
          race_of(allocation),
          bid_of(allocation, rival.at, rival.awarded),
          bid_of(allocation, other.at, other.awarded),
          false,
        )
      }
    } by {
      turns_follow_claims(allocation, other, rival)
    }
  }
}

proof fn turns_follow_claims(allocation: Allocation, a: Rival, b: Rival) {
  require has_true_turn(allocation, a) and has_true_turn(allocation, b)

  claim is_earlier(a.turn, b.turn) == leads(
    race_of(allocation),
    bid_of(allocation, a.at, a.awarded),
    bid_of(allocation, b.at, b.awarded),
    true,
  )
}

// What any Allocation has to give a branch, given how its claim compares with the others'. This is
// all proof. It lets other code say how a council would turn out without apportioning it.
import ../allocation { Allocation, at_best }
import ../council { Branch, differ_only_in_members }
import ../methods { Method }
import ../quotas { Rate, exact_quota }
import ../turns { Bid, is_real, outranks }
import ./sums

// A council under one method, which may never have been apportioned.
pub spec data Race { method: Method, size: Int, branches: [Branch], rate: Rate }

pub spec fn race_of(allocation: Allocation) -> Race {
  Race {
    method: allocation.method,
    size: allocation.council.size,
    branches: allocation.council.branches,
    rate: allocation.rate,
  }
}

pub spec fn is_sound(race: Race) -> Bool {
  (every branch in race.branches { not branch.has_minimum_above_cap() })
    and if race.method is :largest_remainder {
      race.branches.sum(branch => exact_quota(branch, race.rate)) == race.size * race.rate.members
    }
}

// Whether `other` apportions the same council by the same method, except that the branch at `at`
// may have another number of members.
pub spec fn is_rerun(other: Allocation, race: Race, at: Int) -> Bool {
  other.method == race.method
    and other.council.size == race.size
    and differ_only_in_members(race.branches, other.council.branches, at)
}

// Whether `a` has the better claim, or if not `strictly`, at least as good a claim.
pub spec fn leads(race: Race, a: Bid, b: Bid, strictly: Bool) -> Bool {
  if strictly {
    outranks(race.method, race.rate, a, b)
  } else {
    not outranks(race.method, race.rate, b, a)
  }
}

// If the branches were awarded these places, there would be one to spare, and the branch at `at`
// would lead everyone who could take it.
pub spec fn is_ahead(race: Race, at: Int, awarded: [Int], strictly: Bool) -> Bool {
  if awarded.size != race.branches.size or not (0 <= at < awarded.size) { return false }
  own = Bid { branch: race.branches[at], awarded: awarded[at] }
  awarded.sum() < race.size
    and is_real(own)
    and own.awarded < own.branch.ceiling()
    and every i, branch in race.branches {
      if i != at {
        awarded[i] >= branch.floor()
          and if awarded[i] < branch.ceiling() {
            leads(race, own, Bid { branch, awarded: awarded[i] }, strictly)
          }
      }
    }
}

// If the branches were awarded these places, the council would be full, and everyone who could give
// one up would lead the branch at `at`.
pub spec fn is_behind(race: Race, at: Int, awarded: [Int], strictly: Bool) -> Bool {
  if awarded.size != race.branches.size or not (0 <= at < awarded.size) { return false }
  own = Bid { branch: race.branches[at], awarded: awarded[at] }
  awarded.sum() >= race.size
    and is_real(own)
    and own.awarded >= own.branch.floor()
    and every i, branch in race.branches {
      if i != at {
        awarded[i] <= branch.ceiling()
          and if awarded[i] > branch.floor() {
            leads(race, Bid { branch, awarded: awarded[i] - 1 }, own, strictly)
          }
      }
    }
}

// The places that each branch has won outright.
pub spec fn certain_places(allocation: Allocation) -> [Int] {
  opaque

  claim result.size == allocation.shares.size
  claim every i, share in allocation.shares { result[i] == share.places }
  claim result.sum() == allocation.council.size - allocation.open_places

  allocation.shares.map(share => Int(share.places))
}

// The places that each branch would have if it won its tie.
pub spec fn possible_places(allocation: Allocation) -> [Int] {
  opaque

  claim result.size == allocation.shares.size
  claim every i, share in allocation.shares { result[i] == at_best(share) }
  claim result.sum()
    == allocation.council.size
      - allocation.open_places
      + allocation.shares.count(share => share.is_tied)

  allocation.shares.map(share => at_best(share))
}

pub proof fn within_limits(allocation: Allocation, at: Int) {
  require 0 <= at < allocation.shares.size

  spec (branch, share) = (allocation.council.branches[at], allocation.shares[at])

  claim branch.floor() <= share.places and at_best(share) <= branch.ceiling()
  claim if share.is_tied { allocation.open_places > 0 }
  claim (allocation.open_places > 0)
    == (possible_places(allocation).sum() > allocation.council.size)
  claim possible_places(allocation).sum() >= allocation.council.size
}

// The claim to any place that's won or tied for leads the claim to any that wasn't won outright.
// They're only level if both places are in the tie.
pub proof fn winners_lead(allocation: Allocation, i: Int, i_awarded: Int, j: Int, j_awarded: Int) {
  require 0 <= i < allocation.shares.size and 0 <= j < allocation.shares.size

  spec winner = Bid { branch: allocation.council.branches[i], awarded: i_awarded }
  spec loser = Bid { branch: allocation.council.branches[j], awarded: j_awarded }
  spec (i_share, j_share) = (allocation.shares[i], allocation.shares[j])
  spec (method, rate) = (allocation.method, allocation.rate)

  require winner.branch.floor() <= i_awarded < at_best(i_share)
  require j_share.places <= j_awarded < loser.branch.ceiling()

  claim is_real(winner) and is_real(loser)
  claim not outranks(method, rate, loser, winner)
  claim outranks(method, rate, winner, loser)
    == (i_awarded < i_share.places or j_awarded >= at_best(j_share))

  within_limits(allocation, i)
  spec last = Bid { ..winner, awarded: max(i_awarded, i_share.places - 1) }
  spec next = Bid { ..loser, awarded: j_share.places }
  turns.ranks_in_order(method, rate, last, winner, next)

  // The winner's earlier places rank higher still, and the loser's later ones lower.
  if i_awarded < last.awarded { turns.later_places_rank_lower(method, rate, winner, last) }
  if next.awarded < j_awarded { turns.later_places_rank_lower(method, rate, next, loser) }
  turns.ranks_in_order(method, rate, next, winner, loser)
}

// A branch that's ahead gets the place, or at least ties for it, with those members or any more.
pub proof fn ahead_wins(race: Race, at: Int, awarded: [Int], strictly: Bool, other: Allocation) {
  require is_sound(race) and is_ahead(race, at, awarded, strictly) and is_rerun(other, race, at)
  require other.council.branches[at].members >= race.branches[at].members

  spec share = other.shares[at]

  claim awarded[at] < if strictly { share.places } else { at_best(share) }

  if awarded[at] >= (if strictly { share.places } else { at_best(share) }) {
    spec possible = possible_places(other)
    spec own = Bid { branch: other.council.branches[at], awarded: awarded[at] }
    prove own.awarded < own.branch.ceiling()
    prove every i in 0..awarded.size { i == at or possible[i] <= awarded[i] } by {
      if i != at and possible[i] > awarded[i] {
        within_limits(other, i)
        winners_lead(other, i, awarded[i], at, awarded[at])
        growth_keeps_rank(race, race_of(other), at, awarded[at], i, awarded[i])
      }
    }

    sums.compare_others(possible, awarded, at)
    within_limits(other, at)
  }
}

// A branch that's behind misses the place, or at best ties for it, with those members or any fewer.
pub proof fn behind_loses(race: Race, at: Int, awarded: [Int], strictly: Bool, other: Allocation) {
  require is_sound(race) and is_behind(race, at, awarded, strictly) and is_rerun(other, race, at)
  require other.council.branches[at].members <= race.branches[at].members

  spec share = other.shares[at]

  claim awarded[at] >= if strictly { at_best(share) } else { share.places }

  if awarded[at] < (if strictly { at_best(share) } else { share.places }) {
    spec certain = certain_places(other)
    prove every i in 0..awarded.size { i == at or awarded[i] <= certain[i] } by {
      if i != at and awarded[i] > certain[i] {
        within_limits(other, i)
        winners_lead(other, at, awarded[at], i, awarded[i] - 1)
        growth_keeps_rank(race_of(other), race, at, awarded[at], i, awarded[i] - 1)
      }
    }

    sums.compare_others(awarded, certain, at)
    within_limits(other, at)
  }
}

proof fn growth_keeps_rank(
  before: Race,
  after: Race,
  at: Int,
  awarded: Int,
  i: Int,
  i_awarded: Int,
) {
  require is_sound(before) and is_sound(after)
  require before.method == after.method and before.size == after.size
  require differ_only_in_members(before.branches, after.branches, at)
  require 0 <= i < before.branches.size and i != at

  spec own = Bid { branch: before.branches[at], awarded }
  spec grown = Bid { branch: after.branches[at], awarded }
  spec rival = Bid { branch: before.branches[i], awarded: i_awarded }

  require is_real(own) and is_real(rival) and own.branch.members <= grown.branch.members

  claim if leads(before, own, rival, true) { leads(after, grown, rival, true) }
  claim if leads(before, own, rival, false) { leads(after, grown, rival, false) }

  if before.method is :largest_remainder {
    quotas.growth_shifts_quotas(
      before.size, before.branches, before.rate, after.branches, after.rate, at, i,
    )
  }

  turns.growth_keeps_rank(before.method, before.rate, own, after.rate, grown, rival)
}

// **More members never hurt a branch,** under any method, if no other branch changes.
pub proof fn members_never_hurt(before: Allocation, after: Allocation, at: Size) {
  require is_rerun(after, race_of(before), at)
  require after.council.branches[at].members >= before.council.branches[at].members

  claim after.shares[at].places >= before.shares[at].places
  claim at_best(after.shares[at]) >= at_best(before.shares[at])

  spec (race, share) = (race_of(before), before.shares[at])
  if share.places > race.branches[at].floor() {
    spec awarded = certain_places(before).with_item_at(at, share.places - 1)

    // It was ahead for its last place, so it still wins that.
    defender_is_ahead(before, at, share.places - 1)
    ahead_wins(race, at, awarded, true, after)
  }

  if share.is_tied {
    spec awarded = certain_places(before).with_item_at(at, share.places)
    defender_is_ahead(before, at, share.places)

    // Being level with the rest keeps it in the tie, at least.
    ahead_wins(race, at, awarded, false, after)
  }
}

proof fn defender_is_ahead(allocation: Allocation, at: Int, awarded: Int) {
  require 0 <= at < allocation.shares.size
  require allocation.council.branches[at].floor() <= awarded < at_best(allocation.shares[at])

  spec (race, certain) = (race_of(allocation), certain_places(allocation))
  spec strictly = awarded < allocation.shares[at].places

  claim is_ahead(race, at, certain.with_item_at(at, awarded), strictly)

  within_limits(allocation, at)
  prove every i, branch in race.branches {
    if certain[i] < branch.ceiling() {
      leads(
        race,
        Bid { branch: race.branches[at], awarded },
        Bid { branch, awarded: certain[i] },
        strictly,
      )
    }
  } by {
    winners_lead(allocation, at, awarded, i, certain[i])
  }
}

// Why counting remainders says how a branch fares under largest remainder.
part of margins

spec fn remainder_race(council: Council, rate: Rate) -> Race {
  Race { method: :largest_remainder, size: council.size, branches: council.branches, rate }
}

spec fn remainders_of(council: Council, rate: Rate) -> [Int] {
  council.branches.map(branch => exact_quota(branch, rate) % rate.members)
}

// The quotas, rounded up if their remainder is at least `cutoff`, and otherwise down.
spec fn rounded(council: Council, rate: Rate, cutoff: Int) -> [Int] {
  council.branches.map(branch => round(exact_quota(branch, rate), rate.members, cutoff))
}

spec fn round(quota: Int, unit: Int, cutoff: Int) -> Int {
  if unit <= 0 { 0 } else { quota / unit + Int(quota % unit >= cutoff) }
}

proof fn rounding_fits(branch: Branch, rate: Rate, cutoff: Int) {
  require not branch.has_minimum_above_cap() and 1 <= cutoff <= rate.members

  spec quota = exact_quota(branch, rate)
  spec places = round(quota, rate.members, cutoff)

  claim branch.floor() <= places <= branch.ceiling()
  claim cutoff - rate.members <= quota - places * rate.members < cutoff
}

// Rounding every quota down leaves some spare places, and each that's rounded up takes one.
proof fn rounding_adds_up(council: Council, rate: Rate, cutoff: Int) {
  require quotas_add_up(council, rate)

  spec remainders = remainders_of(council, rate)
  spec spare_places = remainders.sum() / rate.members

  claim rounded(council, rate, cutoff).sum()
    == council.size - spare_places + remainders.count(remainder => remainder >= cutoff)
  claim 0 <= spare_places <= remainders.count(remainder => remainder >= 1)

  spec floors = council.branches.sum(branch => exact_quota(branch, rate) / rate.members)
  splits_into_places(
    council.branches.map(branch => exact_quota(branch, rate)),
    rate.members,
    cutoff,
  )
  prove remainders.sum() == (council.size - floors) * rate.members
  prove spare_places == council.size - floors
  prove every remainder in remainders { 0 <= remainder < rate.members }
  sum_by_nonzero(remainders, rate.members)
  prove 0 <= remainders.sum() <= remainders.count(remainder => remainder >= 1) * rate.members
}

proof fn sum_by_nonzero(amounts: [Int], most: Int) {
  require every amount in amounts { 0 <= amount <= most }

  claim 0 <= amounts.sum() <= amounts.count(amount => amount >= 1) * most

  if amounts.size > 0 { sum_by_nonzero(amounts[..amounts.size - 1], most) }
}

proof fn splits_into_places(amounts: [Int], unit: Int, cutoff: Int) {
  require unit > 0

  claim amounts.sum()
    == amounts.sum(amount => amount / unit) * unit + amounts.sum(amount => amount % unit)
  claim amounts.sum(amount => round(amount, unit, cutoff))
    == amounts.sum(amount => amount / unit) + amounts.count(amount => amount % unit >= cutoff)
}

// Rounds everyone else at `cutoff`. If that leaves a place to spare, the branch is ahead of
// those with smaller remainders, and if not, it's behind the rest.
proof fn rounding_decides(
  council: Council,
  rate: Rate,
  at: Int,
  awarded: Int,
  cutoff: Int,
  strictly: Bool,
) {
  require 1 <= cutoff <= rate.members and is_at_stake(council.branches, at, awarded)

  spec race = remainder_race(council, rate)
  spec own = exact_quota(council.branches[at], rate) - awarded * rate.members
  spec places = rounded(council, rate, cutoff)
  spec others = places.with_item_at(at, awarded)
  spec is_spare = places.sum() - places[at] + awarded < council.size

  claim if is_spare and own >= cutoff - Int(not strictly) { is_ahead(race, at, others, strictly) }
  claim if not is_spare and own <= cutoff - Int(strictly) { is_behind(race, at, others, strictly) }
}

proof fn remainders_decide(
  council: Council,
  rate: Rate,
  at: Int,
  awarded: Int,
  outcome: Outcome,
  other: Allocation,
) {
  require quotas_add_up(council, rate) and is_at_stake(council.branches, at, awarded)

  spec race = remainder_race(council, rate)
  spec own = exact_quota(council.branches[at], rate) - awarded * rate.members
  spec remainders = remainders_of(council, rate)
  spec spare_places = remainders.sum() / rate.members
  spec level_or_above = remainders.count(remainder => remainder >= own)
  spec above = remainders.count(remainder => remainder > own)

  require is_rerun(other, race, at)
  require match outcome {
    :wins => own >= rate.members or (own > 0 and level_or_above <= spare_places)
    :ties => 0 < own < rate.members and above < spare_places < level_or_above
    :loses => own <= 0 or (own < rate.members and above >= spare_places)
  }

  claim bears_out(other, at, council.branches[at].members, awarded, outcome)

  // A remainder that's level with the branch's own is rounded up at `low`, and down at `high`.
  spec low = min(max(own, 1), rate.members)
  spec high = min(max(own + 1, 1), rate.members)
  rounding_adds_up(council, rate, low)
  rounding_adds_up(council, rate, high)
  rounding_fits(council.branches[at], rate, low)
  rounding_fits(council.branches[at], rate, high)
  spec (generous, strict) = (rounded(council, rate, low), rounded(council, rate, high))
  prove if own <= 0 {
    strict[at] <= awarded and generous[at] <= awarded and strict.sum() >= council.size
  }

  prove if own >= rate.members { generous[at] > awarded and generous.sum() <= council.size }
  prove if 0 < own < rate.members { generous[at] == awarded + 1 and strict[at] == awarded }
  prove remainders.count(remainder => remainder > own)
    == remainders.count(remainder => remainder >= own + 1)
  rounding_decides(council, rate, at, awarded, low, outcome == :wins)
  rounding_decides(council, rate, at, awarded, high, outcome == :loses)
  standing_decides(
    race,
    at,
    awarded,
    (if outcome == :wins { generous } else { strict }).with_item_at(at, awarded),
    (if outcome == :loses { strict } else { generous }).with_item_at(at, awarded),
    outcome,
    other,
  )
}

// `ahead` and `behind` are what the others get in each argument. A tie takes both.
proof fn standing_decides(
  race: Race,
  at: Int,
  awarded: Int,
  ahead: [Int],
  behind: [Int],
  outcome: Outcome,
  other: Allocation,
) {
  require is_sound(race) and is_rerun(other, race, at)
  require outcome == :loses
    or (is_ahead(race, at, ahead, outcome == :wins) and ahead[at] == awarded)
  require outcome == :wins
    or (is_behind(race, at, behind, outcome == :loses) and behind[at] == awarded)

  claim bears_out(other, at, race.branches[at].members, awarded, outcome)

  spec added = other.council.branches[at].members - race.branches[at].members
  if added >= 0 and outcome != :loses {
    standings.ahead_wins(race, at, ahead, outcome == :wins, other)
  }

  if added <= 0 and outcome != :wins {
    standings.behind_loses(race, at, behind, outcome == :loses, other)
  }
}

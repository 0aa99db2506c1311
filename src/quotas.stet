// Each branch's exact share of the places, before any rounding. Python works these out too, in
// another way, so that largest remainder isn't checked against its own figures.
import ./council { Branch, Council, Count, differ_only_in_members, have_same_limits }
import ./proofs/sums

// So many places for so many members. Quotas are counted in 1/members of a place, to stay whole.
pub data Rate { places: Count, members: Count } where members > 0

pub spec fn exact_quota(branch: Branch, rate: Rate) -> Int {
  proportional = branch.members * rate.places
  min(max(proportional, branch.floor() * rate.members), branch.ceiling() * rate.members)
}

pub spec fn quotas_add_up(council: Council, rate: Rate) -> Bool {
  council.branches.sum(branch => exact_quota(branch, rate)) == council.size * rate.members
}

pub fn Rate.scaled(self, places: Count) -> i128 { i128(places) * @members }

fn Rate.proportional(self, branch: Branch) -> i128 { i128(branch.members) * @places }

pub fn Rate.quota(self, branch: Branch) -> i128 {
  claim result == exact_quota(branch, self)

  min(max(@proportional(branch), @scaled(branch.floor())), @scaled(branch.ceiling()))
}

// Returns a rate at which the quotas add up to the council's size.
pub fn Rate.of(council: Council) -> Rate {
  claim quotas_add_up(council, result)

  rate = find_rate(council)
  if council.branches.sum(branch => rate.quota(branch)) != rate.scaled(council.size) {
    panic("the quotas don't add up")
  }

  rate
}

// Shares the places in proportion, and then pins at their limits either the branches that fall
// short or those that go over, and tries again with the rest. Only the side with the larger error
// is safe to pin, since the rate then moves further that way (Bitran and Hax, 1981).
fn find_rate(council: Council) -> Rate {
  branches = council.branches
  var free = List.filled_by(branches.size, at => at), places = council.size
  loop {
    members = free.sum(at => branches[at].members)
    if members == 0 { return Rate { places: 0, members: 1 } }  // Nobody has any members.

    rate = Rate { places, members }
    adjustment = free.sum(at => rate.quota(branches[at]) - rate.proportional(branches[at]))
    if adjustment == 0 { return rate }

    free.retain(at => {
      branch = branches[at]
      limit = if adjustment > 0 { branch.floor() } else { branch.ceiling() }
      is_pinned = (rate.scaled(limit) - rate.proportional(branch)).sign() == adjustment.sign()
      if is_pinned { places -= limit }
      not is_pinned
    })
  }
}

// Whether one quota is no more than another, when each has its own rate.
pub spec fn quota_at_most(a: Branch, a_rate: Rate, b: Branch, b_rate: Rate) -> Bool {
  exact_quota(a, a_rate) * b_rate.members <= exact_quota(b, b_rate) * a_rate.members
}

// When one branch grows, its quota doesn't fall and nobody else's rises.
pub proof fn growth_shifts_quotas(
  size: Int,
  before: [Branch],
  rate: Rate,
  after: [Branch],
  new_rate: Rate,
  at: Int,
  other: Int,
) {
  require differ_only_in_members(before, after, at) and before[at].members <= after[at].members
  require 0 <= other < before.size and other != at
  require every branch in before { not branch.has_minimum_above_cap() }
  require before.sum(branch => exact_quota(branch, rate)) == size * rate.members
  require after.sum(branch => exact_quota(branch, new_rate)) == size * new_rate.members

  claim quota_at_most(before[at], rate, after[at], new_rate)
  claim quota_at_most(before[other], new_rate, before[other], rate)

  // Over a common denominator, both lists of quotas have the same total.
  spec was = scaled_quotas(before, rate, new_rate.members)
  spec now = scaled_quotas(after, new_rate, rate.members)
  prove was.sum() == now.sum()
  if rate.places * new_rate.members <= new_rate.places * rate.members {
    prove every i in 0..before.size { was[i] <= now[i] } by {
      quota_rises(before[i], rate, after[i], new_rate)
    }

    // No quota falls, so none can rise either.
    sums.compare_others(was, now, other)
  } else {
    prove every i in 0..before.size {
      if i != at { now[i] <= was[i] }
    } by {
      quota_rises(after[i], new_rate, before[i], rate)
    }

    // What the others lose goes to the branch that grew.
    sums.compare_others(now, was, at)
  }
}

spec fn scaled_quotas(branches: [Branch], rate: Rate, factor: Int) -> [Int] {
  opaque

  claim result.size == branches.size
  claim every i, branch in branches { result[i] == exact_quota(branch, rate) * factor }
  claim result.sum() == branches.sum(branch => exact_quota(branch, rate)) * factor

  branches.map(branch => exact_quota(branch, rate) * factor)
}

proof fn quota_rises(a: Branch, a_rate: Rate, b: Branch, b_rate: Rate) {
  require have_same_limits(a, b) and a.members <= b.members
  require not a.has_minimum_above_cap()
  require a_rate.places * b_rate.members <= b_rate.places * a_rate.members

  claim quota_at_most(a, a_rate, b, b_rate)

  quota_scales(a, a_rate, b_rate.members)
  prove a.members * a_rate.places * b_rate.members <= b.members * b_rate.places * a_rate.members
}

proof fn quota_scales(branch: Branch, rate: Rate, factor: Int) {
  require factor > 0

  spec whole = rate.members * factor

  claim exact_quota(branch, rate) * factor == min(
    max(branch.members * rate.places * factor, branch.floor() * whole),
    branch.ceiling() * whole,
  )
}

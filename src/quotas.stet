// Each branch's exact share of the places, before any rounding. Python works these out too, in
// another way, so that largest remainder isn't checked against its own figures.
import ./council { Branch, Council, Count }

// So many places for so many members. Quotas are counted in 1/members of a place, to stay whole.
pub data Rate { places: Count, members: Count } where members > 0

pub spec fn exact_quota(branch: Branch, rate: Rate) -> Int {
  proportional = branch.members * rate.places
  min(max(proportional, branch.minimum * rate.members), branch.ceiling() * rate.members)
}

pub spec fn quotas_add_up(council: Council, rate: Rate) -> Bool {
  council.branches.sum(branch => exact_quota(branch, rate)) == council.size * rate.members
}

pub fn Rate.scaled(self, places: Count) -> i128 { i128(places) * @members }

fn Rate.proportional(self, branch: Branch) -> i128 { i128(branch.members) * @places }

pub fn Rate.quota(self, branch: Branch) -> i128 {
  claim result == exact_quota(branch, self)

  min(max(@proportional(branch), @scaled(branch.minimum)), @scaled(branch.ceiling()))
}

// Returns a rate at which the quotas add up to the council's size.
pub fn Rate.of(council: Council) -> Rate {
  claim quotas_add_up(council, result)

  rate = find_rate(council)
  if council.branches.sum(branch => rate.quota(branch)) != rate.scaled(council.size) {
    panic("the quotas don't add up")
  }

  rate
}

// Shares the places in proportion, and then holds at their limits either the branches that fall
// short or those that go over, and tries again with the rest. Only the side with the larger error
// is safe to hold, since the rate then moves further that way (Bitran and Hax, 1981).
fn find_rate(council: Council) -> Rate {
  branches = council.branches
  var free = List.filled_by(branches.size, at => at), places = council.size
  loop {
    members = free.sum(at => branches[at].members)
    if members == 0 { return Rate { places: 0, members: 1 } }  // Nobody has any members.

    rate = Rate { places, members }
    adjustment = free.sum(at => rate.quota(branches[at]) - rate.proportional(branches[at]))
    if adjustment == 0 { return rate }

    free.retain(at => {
      branch = branches[at]
      is_held = (rate.quota(branch) - rate.proportional(branch)).sign() == adjustment.sign()
      if is_held {
        places -= if adjustment > 0 { branch.minimum } else { branch.ceiling() }
      }

      not is_held
    })
  }
}

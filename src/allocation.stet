// One method's allocation of a council. Nothing can be proved about the Python that works it out,
// so its answer is checked here, and the claims say that no Allocation can skip the check.
import ./council { Branch, Council, Count, have_same_limits, obeys_max_loss }
import ./methods { Method, Methods, Share }
import ./quotas { Rate, quotas_add_up }
import ./turns { Bid, Turn, outranks }

pub type Allocation {
  pub readonly method: Method,
  pub readonly council: Council,
  pub readonly shares: List<Share>,  // one for each of the council's branches
  pub readonly open_places: Count,   // what the tied branches are tied for, at most one each
  pub readonly rate: Rate,           // gives the quotas
}
  claim @shares.size == @council.branches.size and quotas_add_up(@council, @rate)

  // **It adds up.**
  claim @shares.sum(share => share.places) + @open_places == @council.size

  // **A tie is a real contest,** with some open places and more branches than places.
  claim if @shares.any(share => share.is_tied) {
    0 < @open_places < @shares.count(share => share.is_tied)
  } else {
    @open_places == 0
  }

  // **Limits hold,** whoever wins the tie.
  claim every i, branch in @council.branches {
    branch.floor() <= @shares[i].places
      and (if branch.cap is some(cap) { at_best(@shares[i]) <= cap })
      and (if branch.members == 0 { at_best(@shares[i]) == branch.minimum })
  }

  // **Nobody falls below their minimum or loses more than the limit,** even by losing the tie.
  claim every i, branch in @council.branches {
    branch.minimum <= @shares[i].places and obeys_max_loss(branch, @shares[i].places)
  }

  // **Nobody is passed over, and no tie is settled.**
  claim every i, a in @council.branches {
    every j, b in @council.branches { is_fair(@method, @rate, a, @shares[i], b, @shares[j]) }
  }

// Whether what `a` got is fair to `b`, if `b` has room for another place.
spec fn is_fair(
  method: Method,
  rate: Rate,
  a: Branch,
  a_share: Share,
  b: Branch,
  b_share: Share,
) -> Bool {
  last = Bid { branch: a, awarded: a_share.places - 1 }
  next = Bid { branch: a, awarded: a_share.places }
  rival = Bid { branch: b, awarded: b_share.places }

  // A place is only won outright by a strictly better claim.
  is_earned = if a_share.places > a.floor() { outranks(method, rate, last, rival) }

  // A tied branch is exactly level with the others in the tie, and ahead of everyone else.
  is_level = if a_share.is_tied { outranks(method, rate, next, rival) == not b_share.is_tied }

  if b_share.places < b.ceiling() { is_earned and is_level }
}

pub spec fn at_best(share: Share) -> Int {
  if share.is_tied { share.places + 1 } else { share.places }
}

// Python's answer broke a rule, which is a bug in this program.
pub data WrongAnswer { method: Method }

pub fn Allocation.of(council: Council, method: Method) -> Allocation {
  claim if succeeds { result.council == council and result.method == method }

  shares = Methods.apportion(method, council.size, council.branches)
  if shares.size != council.branches.size { fail WrongAnswer { method } }
  for at, share in shares {
    if not is_within_limits(council.branches[at], share) { fail WrongAnswer { method } }
  }

  open_places = council.size - shares.sum(share => i128(share.places))
  tied = shares.count(share => share.is_tied)
  adds_up = if tied == 0 { open_places == 0 } else { 0 < open_places < tied }
  if not adds_up { fail WrongAnswer { method } }

  rate = Rate.of(council)
  if not follows_turns(method, rate, council.branches, shares) { fail WrongAnswer { method } }

  Allocation { method, council, shares, open_places: Int(open_places), rate }
}

fn is_within_limits(branch: Branch, share: Share) -> Bool {
  share.places >= branch.floor()
    and if share.is_tied {
      share.places < branch.ceiling()
    } else {
      share.places <= branch.ceiling()
    }
}

// Compares each branch with the first turn that wasn't awarded, which saves comparing every pair.
fn follows_turns(method: Method, rate: Rate, branches: [Branch], shares: [Share]) -> Bool {
  require shares.size == branches.size
  require every i, branch in branches { is_within_limits(branch, shares[i]) }
  claim if result {
    every i, a in branches {
      every j, b in branches { is_fair(method, rate, a, shares[i], b, shares[j]) }
    }
  }

  cutoff = first_unawarded_turn(method, rate, branches, shares) else return true
  has_tie = shares.any(share => share.is_tied)
  for at, branch in branches {
    if not fits_cutoff(method, rate, branch, shares[at], cutoff, has_tie) { return false }
  }

  prove every i, a in branches {
    every j, b in branches { is_fair(method, rate, a, shares[i], b, shares[j]) }
  } by {
    cutoff_is_fair(method, rate, a, shares[i], b, shares[j], cutoff, has_tie)
  }

  true
}

fn first_unawarded_turn(method: Method, rate: Rate, branches: [Branch], shares: [Share]) -> Turn? {
  require shares.size == branches.size
  claim if result is none {
    every i, branch in branches { shares[i].places >= branch.ceiling() }
  }

  var first: Turn? = none
  for at, branch in branches {
    if shares[at].places >= branch.ceiling() { continue }
    turn = Turn.of(method, rate, branch, shares[at].places)
    if first is some(earliest) and earliest.compare(turn) <= 0 { continue }
    first = turn
  }

  first
}

fn fits_cutoff(
  method: Method,
  rate: Rate,
  branch: Branch,
  share: Share,
  cutoff: Turn,
  has_tie: Bool,
) -> Bool {
  require is_within_limits(branch, share)

  if share.places > branch.floor() {
    if Turn.of(method, rate, branch, share.places - 1).compare(cutoff) >= 0 { return false }
  }

  if share.places == branch.ceiling() { return true }
  order = Turn.of(method, rate, branch, share.places).compare(cutoff)
  order >= 0 and share.is_tied == (has_tie and order == 0)
}

proof fn cutoff_is_fair(
  method: Method,
  rate: Rate,
  a: Branch,
  a_share: Share,
  b: Branch,
  b_share: Share,
  cutoff: Turn,
  has_tie: Bool,
) {
  require is_within_limits(a, a_share) and is_within_limits(b, b_share)
  require fits_cutoff(method, rate, a, a_share, cutoff, has_tie)
  require fits_cutoff(method, rate, b, b_share, cutoff, has_tie)
  claim is_fair(method, rate, a, a_share, b, b_share)

  if b_share.places < b.ceiling() {
    if a_share.places > a.floor() {
      turns.better_claims_go_first(method, rate, a, a_share.places - 1, b, b_share.places)
    }

    if a_share.is_tied {
      turns.better_claims_go_first(method, rate, a, a_share.places, b, b_share.places)
    }
  }
}

// The harm that an unfair or order-dependent method would do. Of two branches with the same limits,
// the larger never does worse, and equal ones fare exactly alike, wherever they are in the list.
pub proof fn size_never_hurts(allocation: Allocation, i: Size, j: Size) {
  require i < allocation.shares.size and j < allocation.shares.size

  spec (a, b) = (allocation.council.branches[i], allocation.council.branches[j])

  require have_same_limits(a, b) and a.members >= b.members

  claim allocation.shares[i].places >= allocation.shares[j].places
  claim at_best(allocation.shares[i]) >= at_best(allocation.shares[j])

  spec (method, rate) = (allocation.method, allocation.rate)
  spec rival = Bid { branch: a, awarded: allocation.shares[i].places }
  spec awarded = allocation.shares[j].places
  if b.members > 0 {
    turns.smaller_never_outranks(method, rate, Bid { branch: b, awarded: awarded - 1 }, rival)
    turns.smaller_never_outranks(method, rate, Bid { branch: b, awarded }, rival)
  }
}

// One method's allocation of a council. Nothing can be proved about the Python that works it out,
// so its answer is checked here, and the claims say that no Allocation can skip the check.
import ./council { Branch, Council, Count }
import ./methods { Method, Methods, Share }

pub type Allocation {
  pub readonly method: Method,
  pub readonly council: Council,
  pub readonly shares: List<Share>,  // one for each of the council's branches
  pub readonly open_places: Count,   // what the tied branches are tied for, at most one each
}
  claim @shares.size == @council.branches.size

  // **It adds up.**
  claim @shares.sum(share => share.places) + @open_places == @council.size

  // **A tie is a real contest,** with some open places and more branches than places.
  claim if @shares.any(share => share.is_tied) {
    0 < @open_places < @shares.count(share => share.is_tied)
  } else {
    @open_places == 0
  }

  // **Limits hold,** whoever wins the tie.
  claim every i, branch in @council.branches {
    branch.minimum <= @shares[i].places
      and (if branch.cap is some(cap) { at_best(@shares[i]) <= cap })
      and (if branch.members == 0 { at_best(@shares[i]) == branch.minimum })
  }

pub spec fn at_best(share: Share) -> Int {
  if share.is_tied { share.places + 1 } else { share.places }
}

// Python's answer broke a rule, which is a bug in this program.
pub data WrongAnswer { method: Method }

pub fn Allocation.of(council: Council, method: Method) -> Allocation {
  claim if succeeds { result.council == council and result.method == method }

  shares = Methods.apportion(method, council.size, council.branches)
  if shares.size != council.branches.size { fail WrongAnswer { method } }
  for at, share in shares {
    if not is_within_limits(council.branches[at], share) { fail WrongAnswer { method } }
  }

  open_places = council.size - shares.sum(share => i128(share.places))
  tied = shares.count(share => share.is_tied)
  adds_up = if tied == 0 { open_places == 0 } else { 0 < open_places < tied }
  if not adds_up { fail WrongAnswer { method } }

  Allocation { method, council, shares, open_places: Int(open_places) }
}

fn is_within_limits(branch: Branch, share: Share) -> Bool {
  share.places >= branch.minimum
    and if share.is_tied {
      share.places < branch.ceiling()
    } else {
      share.places <= branch.ceiling()
    }
}

// The order in which a method awards places. A branch has a turn for each place that it could win,
// and the earliest turns win.
import big
import ./council { Branch, Count, have_same_limits }
import ./methods { Method }
import ./quotas { Rate, exact_quota, quota_at_most }

// A branch that has been awarded some places so far, asking for one more.
pub spec data Bid { branch: Branch, awarded: Int }

// Whether `a` has a strictly better claim than `b`, in the textbook's terms with the fractions
// multiplied out. `rate` gives the quotas, which only largest remainder uses.
pub spec fn outranks(method: Method, rate: Rate, a: Bid, b: Bid) -> Bool {
  (a_members, b_members) = (a.branch.members, b.branch.members)
  if method is :huntington_hill | :adams and a.awarded == 0 {
    return b.awarded > 0 or a_members > b_members
  }

  match method {
    // quota - awarded
    :largest_remainder => exact_quota(a.branch, rate) - a.awarded * rate.members
      > exact_quota(b.branch, rate) - b.awarded * rate.members
    // members / (awarded + 1)
    :dhondt => a_members * (b.awarded + 1) > b_members * (a.awarded + 1)
    // members / (2 awarded + 1)
    :sainte_lague => a_members * (2 * b.awarded + 1) > b_members * (2 * a.awarded + 1)
    // members / sqrt(awarded (awarded + 1))
    :huntington_hill => (a_members * a_members) * (b.awarded * (b.awarded + 1))
      > (b_members * b_members) * (a.awarded * (a.awarded + 1))
    // members / awarded
    :adams => a_members * b.awarded > b_members * a.awarded
  }
}

pub data Turn { numerator: i128, denominator: i128 } where denominator > 0

pub spec fn is_earlier(a: Turn, b: Turn) -> Bool {
  a.numerator * b.denominator < b.numerator * a.denominator
}

// Returns -1, 0 or 1, as this turn comes before, with or after the other.
pub fn Turn.compare(self, other: Turn) -> Int {
  claim (result < 0) == is_earlier(self, other)
  claim (result > 0) == is_earlier(other, self)

  product(@numerator, other.denominator).compare(product(other.numerator, @denominator))
}

fn product(a: i128, b: i128) -> big.Integer {
  claim result.value() == a * b

  big.Integer.from_i128(a).mul(big.Integer.from_i128(b))
}

// The branch's turn for another place, after its first `awarded`.
pub fn Turn.of(method: Method, rate: Rate, branch: Branch, awarded: Count) -> Turn {
  require branch.members > 0

  members = i128(branch.members)
  places = i128(awarded)
  match method {
    :largest_remainder => Turn {
      numerator: rate.scaled(awarded) - rate.quota(branch),
      denominator: 1,
    }
    :dhondt => Turn { numerator: places + 1, denominator: members }
    :sainte_lague => Turn { numerator: 2 * places + 1, denominator: members }
    // A first place comes before all the others, and then the larger branch goes first.
    :huntington_hill | :adams if awarded == 0 => Turn { numerator: -members, denominator: 1 }
    :huntington_hill => Turn { numerator: places * (places + 1), denominator: members * members }
    :adams => Turn { numerator: places, denominator: members }
  }
}

pub proof fn better_claims_go_first(
  method: Method,
  rate: Rate,
  a: Branch,
  a_awarded: Count,
  b: Branch,
  b_awarded: Count,
) {
  require a.members > 0 and b.members > 0

  claim is_earlier(Turn.of(method, rate, a, a_awarded), Turn.of(method, rate, b, b_awarded))
    == outranks(
      method,
      rate,
      Bid { branch: a, awarded: a_awarded },
      Bid { branch: b, awarded: b_awarded },
    )
}

pub proof fn smaller_never_outranks(method: Method, rate: Rate, small: Bid, large: Bid) {
  require have_same_limits(small.branch, large.branch)
  require 0 < small.branch.members <= large.branch.members

  claim if small.awarded >= large.awarded >= 0 { not outranks(method, rate, small, large) }
}

pub spec fn is_real(bid: Bid) -> Bool { bid.branch.members > 0 and bid.awarded >= 0 }

// Claims are in a consistent order.
pub proof fn ranks_in_order(method: Method, rate: Rate, a: Bid, b: Bid, c: Bid) {
  require is_real(a) and is_real(b) and is_real(c)

  claim not (outranks(method, rate, a, b) and outranks(method, rate, b, a))
  claim if outranks(method, rate, a, c) {
    outranks(method, rate, a, b) or outranks(method, rate, b, c)
  }

  if method is :huntington_hill and a.awarded > 0 and b.awarded > 0 and c.awarded > 0 {
    fractions_in_order(
      a.branch.members * a.branch.members,
      a.awarded * (a.awarded + 1),
      b.branch.members * b.branch.members,
      b.awarded * (b.awarded + 1),
      c.branch.members * c.branch.members,
      c.awarded * (c.awarded + 1),
    )
  }
}

proof fn fractions_in_order(a: Int, a_under: Int, b: Int, b_under: Int, c: Int, c_under: Int) {
  require a_under > 0 and b_under > 0 and c_under > 0

  claim if a * c_under > c * a_under { a * b_under > b * a_under or b * c_under > c * b_under }
}

// A branch's claim to each place is weaker than its claim to the one before.
pub proof fn later_places_rank_lower(method: Method, rate: Rate, early: Bid, late: Bid) {
  require is_real(early) and late.branch == early.branch and early.awarded < late.awarded

  claim outranks(method, rate, early, late)
}

// A branch that grows doesn't fall behind a rival. Under largest remainder, that's so as long as
// its quota doesn't fall and the rival's doesn't rise.
pub proof fn growth_keeps_rank(
  method: Method,
  rate: Rate,
  bid: Bid,
  new_rate: Rate,
  grown: Bid,
  rival: Bid,
) {
  require is_real(bid) and is_real(rival)
  require grown.awarded == bid.awarded and grown.branch.members >= bid.branch.members
  require if method is :largest_remainder {
    quota_at_most(bid.branch, rate, grown.branch, new_rate)
      and quota_at_most(rival.branch, new_rate, rival.branch, rate)
  }

  claim if outranks(method, rate, bid, rival) { outranks(method, new_rate, grown, rival) }
  claim if outranks(method, new_rate, rival, grown) { outranks(method, rate, rival, bid) }

  if method is :largest_remainder {
    spec lead = exact_quota(bid.branch, rate)
      - exact_quota(rival.branch, rate)
      - (bid.awarded - rival.awarded) * rate.members
    spec new_lead = exact_quota(grown.branch, new_rate)
      - exact_quota(rival.branch, new_rate)
      - (bid.awarded - rival.awarded) * new_rate.members
    prove lead * new_rate.members <= new_lead * rate.members
    prove if lead > 0 { new_lead > 0 }
  } else {
    // The grown bid ranks no lower than the old one, and the rival's hasn't moved.
    ranks_in_order(method, rate, rival, bid, grown)
  }
}

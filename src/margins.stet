// How many members each branch is from gaining or losing a place, if no other branch changes.
//
// A search tries dozens of memberships for every branch, so it doesn't apportion the council again
// for each. It only asks how that branch would fare in the contest for one place. The parts prove
// that any allocation of the changed council would agree.
part proofs/remainders, proofs/rivals, proofs/search

import ./allocation { Allocation, at_best }
import ./council { Branch, Council, Count, can_have, differ_only_in_members }
import ./methods { Method, Share }
import ./proofs/standings { Race, is_ahead, is_behind, is_rerun, is_sound, leads, race_of }
import ./proofs/sums
import ./quotas { Rate, exact_quota, quotas_add_up }
import ./turns { Bid, Turn, is_earlier }

pub type Margin =
  // The smallest change in members that wins or loses the place outright. One member short of that,
  // the branch may be in a new tie for it.
  | outright(members: Count, passes_tie: Bool)
  | tie_only      // the largest change that's accepted only makes a new tie
  | out_of_reach  // no change does even that

pub fn Margin.members(self) -> Count? {
  if self is :outright(members, _) { members } else { none }
}

// For a tied branch, both are about the tied place.
pub data Margins { to_gain: Margin, to_lose: Margin }

type Outcome = wins | ties | loses

// **A branch gains a place with that many more members, or any more, and with no fewer.** If it's
// out of reach, no membership would even give the chance of it. `other` is any answer that would
// pass the check.
pub spec fn is_true_gain(allocation: Allocation, at: Int, margin: Margin) -> Bool {
  if not (0 <= at < allocation.shares.size) { return false }
  members = allocation.council.branches[at].members
  awarded = allocation.shares[at].places
  countable = Int.max_value() - allocation.council.branches.sum(branch => branch.members)
  is_reachable = match margin {
    :outright(gain, _) => gain > 0 and can_have(allocation.council, at, members + gain)
    :tie_only => makes_tie(allocation, at, members + countable, awarded)
    :out_of_reach => true
  }

  is_reachable and every other: Allocation {
    if is_rerun(other, race_of(allocation), at) {
      added = other.council.branches[at].members - members
      (other.shares[at].places > awarded) == (margin is :outright(gain, _) and added >= gain)
        and marks_tie(margin, added, awarded, other.shares[at])
        and if margin is :out_of_reach {
          at_best(other.shares[at]) <= at_best(allocation.shares[at])
        }
    }
  }
}

// **The same for losing one.**
pub spec fn is_true_loss(allocation: Allocation, at: Int, margin: Margin) -> Bool {
  if not (0 <= at < allocation.shares.size) { return false }
  members = allocation.council.branches[at].members
  awarded = at_best(allocation.shares[at]) - 1
  is_reachable = match margin {
    :outright(loss, _) => loss > 0 and can_have(allocation.council, at, members - loss)
    :tie_only => makes_tie(allocation, at, 1, awarded)
    :out_of_reach => true
  }

  is_reachable and every other: Allocation {
    if is_rerun(other, race_of(allocation), at) {
      lost = members - other.council.branches[at].members
      (at_best(other.shares[at]) <= awarded) == (margin is :outright(loss, _) and lost >= loss)
        and marks_tie(margin, lost, awarded, other.shares[at])
        and if margin is :out_of_reach { other.shares[at].places >= allocation.shares[at].places }
    }
  }
}

// A margin is marked just if a change of one member less leaves the branch tied for that place.
spec fn marks_tie(margin: Margin, change: Int, awarded: Int, share: Share) -> Bool {
  if margin is :outright(members, passes_tie) and change == members - 1 {
    passes_tie == (change > 0 and share.places == awarded and share.is_tied)
  }
}

// Whether this many members would be accepted, and put the branch in a new tie for that place.
spec fn makes_tie(allocation: Allocation, at: Int, members: Int, awarded: Int) -> Bool {
  can_have(allocation.council, at, members)
    and not allocation.shares[at].is_tied
    and every other: Allocation {
      if is_rerun(other, race_of(allocation), at)
          and other.council.branches[at].members == members {
        other.shares[at].places == awarded and other.shares[at].is_tied
      }
    }
}

pub spec fn are_true_margins(allocation: Allocation, all_margins: [Margins]) -> Bool {
  all_margins.size == allocation.shares.size and every at, margins in all_margins {
    is_true_gain(allocation, at, margins.to_gain) and is_true_loss(allocation, at, margins.to_lose)
  }
}

// Returns the margins of each of the council's branches.
pub fn of(allocation: Allocation) -> List<Margins> {
  claim are_true_margins(allocation, result)

  rivals = Rivals.of(allocation)
  List.filled_by(allocation.shares.size, at => Margins {
    to_gain: to_gain(allocation, rivals, at),
    to_lose: to_lose(allocation, rivals, at),
  })
}

fn to_gain(allocation: Allocation, rivals: Rivals, at: Size) -> Margin {
  proved require are_rivals(allocation, rivals) and at < allocation.shares.size
  claim is_true_gain(allocation, at, result)

  proof gains_are_in_range(allocation, at)
  proof first_defender_is_weakest(allocation, rivals.defenders, at)
  branch = allocation.council.branches[at]
  awarded = allocation.shares[at].places
  if branch.cap == awarded { return :out_of_reach }

  // Only a branch with no members can be short of its protection, which comes with the first one.
  if awarded < branch.protection() {
    proof first_member_decides(allocation, at)
    can_join = allocation.council.with_members(at, 1) is not none
    return if can_join { :outright(1, false) } else { :out_of_reach }
  }

  rival = first_other(rivals.defenders, at) else return :out_of_reach
  countable = Int.max_value() - allocation.council.members()
  margin_to(:wins, countable, allocation, at, awarded, rival)
}

fn to_lose(allocation: Allocation, rivals: Rivals, at: Size) -> Margin {
  proved require are_rivals(allocation, rivals) and at < allocation.shares.size
  claim is_true_loss(allocation, at, result)

  proof losses_are_in_range(allocation, at)
  proof first_challenger_is_strongest(allocation, rivals.challengers, at)
  branch = allocation.council.branches[at]
  awarded = allocation.shares[at].most() - 1
  if awarded < branch.minimum { return :out_of_reach }

  rival = first_other(rivals.challengers, at) else return :out_of_reach
  can_empty = allocation.council.with_members(at, 0) is not none

  // A protected place only goes with the last member.
  if awarded < branch.protection() {
    return if can_empty { :outright(branch.members, false) } else { :out_of_reach }
  }

  most_lost = if can_empty { branch.members } else { branch.members - 1 }
  margin_to(:loses, most_lost, allocation, at, awarded, rival)
}

// Finds the smallest change from 1 to `limit` that's enough: a gain of members if the goal is to
// win, and otherwise a loss. It doubles before it bisects, since most margins are tiny beside the
// limit.
fn margin_to(
  goal: Outcome,
  limit: Count,
  allocation: Allocation,
  at: Size,
  awarded: Count,
  rival: Rival,
) -> Margin {
  proved require goal != :ties and is_between(allocation, at, awarded, rival)
  claim if result is :outright(members, passes_tie) {
    1 <= members <= limit and not (members == 1 and passes_tie)
  }

  claim if result is :tie_only {
    limit > 0
      and not allocation.shares[at].is_tied
      and (goal == :wins or limit < allocation.council.branches[at].members)
  }

  claim every other: Allocation {
    if is_rerun(other, race_of(allocation), at) {
      added = other.council.branches[at].members - allocation.council.branches[at].members
      change = if goal == :wins { added } else { -added }
      share = other.shares[at]
      is_enough = if goal == :wins { share.places > awarded } else { at_best(share) <= awarded }
      is_tie = share.places == awarded and share.is_tied
      if 0 < change <= limit {
        is_enough == (result is :outright(members, _) and change >= members)
          and marks_tie(result, change, awarded, share)
          and (if result is :tie_only and change == limit { is_tie })
          and if result is :out_of_reach and is_tie { allocation.shares[at].is_tied }
      }
    }
  }

  now = allocation.council.branches[at].members
  step = if goal == :wins { 1 } else { -1 }
  if limit == 0 { return :out_of_reach }
  at_limit = outcome(allocation, at, now + step * limit, awarded, rival)
  if at_limit == :ties and not allocation.shares[at].is_tied { return :tie_only }
  if at_limit != goal { return :out_of_reach }

  var too_small = 0, enough = limit, passes_tie = false
  while enough - too_small > 1 {
    invariant 0 <= too_small < enough <= limit
    invariant always_holds(allocation, at, now + step * enough, awarded, goal)
    invariant if too_small == 0 {
      not passes_tie
    } else {
      always_holds(
        allocation,
        at,
        now + step * too_small,
        awarded,
        if passes_tie { :ties } else if goal == :wins { :loses } else { :wins },
      )
    }

    change = too_small + min(too_small + 1, (enough - too_small) / 2)
    found = outcome(allocation, at, now + step * change, awarded, rival)
    if found == goal {
      enough = change
    } else {
      too_small = change
      passes_tie = found == :ties
    }
  }

  :outright(enough, passes_tie)
}

// Whether the branch may compete for the place after its first `awarded`.
spec fn is_at_stake(branches: [Branch], at: Int, awarded: Int) -> Bool {
  0 <= at < branches.size and branches[at].floor() <= awarded < branches[at].ceiling()
}

// Whether `other` agrees with the outcome that was found for this many members. With more the
// branch does at least as well for that place, and with fewer it does no better.
spec fn bears_out(
  other: Allocation,
  at: Int,
  members: Int,
  awarded: Int,
  outcome: Outcome,
) -> Bool {
  if not (0 <= at < other.shares.size) { return false }
  added = other.council.branches[at].members - members
  has_won = other.shares[at].places > awarded
  has_lost = at_best(other.shares[at]) <= awarded
  match outcome {
    :wins => if added >= 0 { has_won }
    :ties => (if added >= 0 { not has_lost }) and (if added <= 0 { not has_won })
    :loses => if added <= 0 { has_lost }
  }
}

spec fn always_holds(
  allocation: Allocation,
  at: Int,
  members: Int,
  awarded: Int,
  outcome: Outcome,
) -> Bool {
  every other: Allocation {
    if is_rerun(other, race_of(allocation), at) { bears_out(other, at, members, awarded, outcome) }
  }
}

// How the branch would fare for the place after its first `awarded`, if it had this many members.
fn outcome(
  allocation: Allocation,
  at: Size,
  members: Count,
  awarded: Count,
  rival: Rival,
) -> Outcome {
  claim every other: Allocation {
    if is_between(allocation, at, awarded, rival) and is_rerun(other, race_of(allocation), at) {
      bears_out(other, at, members, awarded, result)
    }
  } by {
    if members > 0 {
      spec branch = Branch { ..allocation.council.branches[at], members }
      place_is_at_stake(
        allocation,
        at,
        awarded,
        rival,
        allocation.council.branches.with_item_at(at, branch),
      )
      if allocation.method != :largest_remainder {
        rival_decides(allocation, at, branch, awarded, rival, result, other)
      }
    }
  }

  if members == 0 { return :loses }
  if allocation.method == :largest_remainder {
    changed = allocation.council.with_members(at, members) else panic("the search stays in range")
    return outcome_by_remainders(changed, Rate.of(changed), at, awarded)
  }

  // Under a divisor method the others' turns don't move, so only the nearest rival matters.
  branch = Branch { ..allocation.council.branches[at], members }
  order = Turn.of(allocation.method, allocation.rate, branch, awarded).compare(rival.turn)
  if order < 0 { :wins } else if order == 0 { :ties } else { :loses }
}

// One branch's members move everyone's quotas, so all the remainders have to be counted again.
fn outcome_by_remainders(council: Council, rate: Rate, at: Size, awarded: Count) -> Outcome {
  proved require quotas_add_up(council, rate)
  claim every other: Allocation {
    if is_at_stake(council.branches, at, awarded)
        and is_rerun(other, remainder_race(council, rate), at) {
      bears_out(other, at, council.branches[at].members, awarded, result)
    }
  } by {
    remainders_decide(council, rate, at, awarded, result, other)
  }

  own = rate.quota(council.branches[at]) - rate.scaled(awarded)
  if own <= 0 { return :loses }
  if own >= rate.members { return :wins }

  remainders = council.branches.map(branch => rate.quota(branch) % rate.members)
  prove remainders == remainders_of(council, rate)
  spare_places = remainders.sum() / rate.members
  prove spare_places == remainders_of(council, rate).sum() / rate.members
  if remainders.count(remainder => remainder >= own) <= spare_places { return :wins }
  if remainders.count(remainder => remainder > own) < spare_places { :ties } else { :loses }
}

// A branch's turn for the place after its first `awarded`.
data Rival { at: Size, awarded: Count, turn: Turn }

fn Rival.of(allocation: Allocation, at: Size, awarded: Count) -> Rival {
  branch = allocation.council.branches[at]
  Rival { at, awarded, turn: Turn.of(allocation.method, allocation.rate, branch, awarded) }
}

// A tied branch is in both lists, with its turn for the tied place.
data Rivals {
  defenders: List<Rival>,    // those with a place that they could lose, weakest first
  challengers: List<Rival>,  // those with room for another place, strongest first
}

fn Rivals.of(allocation: Allocation) -> Rivals {
  claim are_rivals(allocation, result)

  var defenders = List<Rival>(), challengers = List<Rival>()
  for at, branch in allocation.council.branches {
    invariant every rival in defenders { is_defender(allocation, rival) }
    invariant every rival in challengers { is_challenger(allocation, rival) }
    invariant every i in 0..at {
      if can_lose(allocation, i) { defenders.any(rival => rival.at == i) }
    }

    invariant every i in 0..at {
      if has_room(allocation, i) { challengers.any(rival => rival.at == i) }
    }

    share = allocation.shares[at]
    if share.most() > branch.floor() { defenders.push(Rival.of(allocation, at, share.most() - 1)) }
    if share.places < branch.ceiling() { challengers.push(Rival.of(allocation, at, share.places)) }
  }

  Rivals { defenders: in_turn(defenders).reversed(), challengers: in_turn(challengers) }
}

fn in_turn(take rivals: List<Rival>) -> List<Rival> {
  claim is_permutation(result, old rivals)
  claim every i in 0..result.size {
    every j in 0..i { not is_earlier(result[i].turn, result[j].turn) }
  }

  prove every a in rivals {
    every b in rivals { a.turn.compare(b.turn) returns _ }
  }

  prove is_strict_weak_order(rivals, (a, b) => is_earlier(a.turn, b.turn))
  prove is_strict_weak_order(rivals, (a, b) => a.turn.compare(b.turn) < 0)
  rivals.sort_with((a, b) => a.turn.compare(b.turn) < 0)
  rivals
}

fn first_other(rivals: [Rival], at: Size) -> Rival? { rivals.first_where(rival => rival.at != at) }

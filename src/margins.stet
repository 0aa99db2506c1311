// How many members each branch is from gaining or losing a place, if no other branch changes.
//
// A search tries dozens of memberships for every branch, so it doesn't apportion the council again
// for each. It only asks how that branch would fare in the contest for one place.
part proofs/remainders, proofs/rivals

import ./allocation { Allocation, at_best }
import ./council { Branch, Council, Count, differ_only_in_members }
import ./methods { Method }
import ./quotas { Rate, exact_quota, quotas_add_up }
import ./standings { Race, is_ahead, is_behind, is_rerun, is_sound, leads, race_of }
import ./turns { Bid, Turn, is_earlier }

// The smallest change in members that wins or loses the place outright. One member short of that,
// the branch may be in a new tie for it.
pub data Margin { members: Count, passes_tie: Bool }

// A margin is none if no change would do it. For a tied branch, both are about the tied place.
pub data Margins { to_gain: Margin?, to_lose: Margin? }

type Outcome = wins | ties | loses

// Returns the margins of each of the council's branches.
pub fn of(allocation: Allocation) -> List<Margins> {
  rivals = Rivals.of(allocation)
  List.filled_by(allocation.shares.size, at => Margins {
    to_gain: to_gain(allocation, rivals, at),
    to_lose: to_lose(allocation, rivals, at),
  })
}

fn to_gain(allocation: Allocation, rivals: Rivals, at: Size) -> Margin? {
  branch = allocation.council.branches[at]
  held = allocation.shares[at].places
  if branch.cap == held { return none }

  rival = try first_other(rivals.holders, at)
  countable = Int.max_value() - allocation.council.members()
  margin_to(:wins, countable, added => outcome(allocation, at, branch.members + added, held, rival))
}

fn to_lose(allocation: Allocation, rivals: Rivals, at: Size) -> Margin? {
  branch = allocation.council.branches[at]
  held = allocation.shares[at].most() - 1
  if held < branch.minimum { return none }

  rival = try first_other(rivals.challengers, at)
  can_empty = allocation.council.with_members(at, 0) is not none
  most_lost = if can_empty { branch.members } else { branch.members - 1 }
  margin_to(:loses, most_lost, lost => outcome(allocation, at, branch.members - lost, held, rival))
}

fn margin_to(goal: Outcome, limit: Count, outcome_after: fn(Count) -> Outcome) -> Margin? {
  members = try first_change(limit, change => outcome_after(change) == goal)
  Margin { members, passes_tie: members > 1 and outcome_after(members - 1) == :ties }
}

// Returns the first change from 1 to `limit` that's enough, given that all larger ones are too.
// It doubles before it bisects, since most margins are tiny beside the limit.
fn first_change(limit: Count, is_enough: fn(Count) -> Bool) -> Count? {
  claim (result is none) == (limit == 0 or not is_enough(limit))
  claim if result is some(change) {
    1 <= change <= limit and is_enough(change) and (change == 1 or not is_enough(change - 1))
  }

  if limit == 0 or not is_enough(limit) { return none }
  var too_small = 0, enough = limit
  while enough - too_small > 1 {
    change = too_small + min(too_small + 1, (enough - too_small) / 2)
    if is_enough(change) { enough = change } else { too_small = change }
  }

  enough
}

// Whether the branch may compete for the place after its first `held`.
spec fn is_at_stake(branches: [Branch], at: Int, held: Int) -> Bool {
  0 <= at < branches.size and branches[at].minimum <= held < branches[at].ceiling()
}

// Whether `other` agrees with the outcome that was found for this many members. With more the
// branch does at least as well for that place, and with fewer it does no better.
spec fn bears_out(other: Allocation, at: Int, members: Int, held: Int, outcome: Outcome) -> Bool {
  if not (0 <= at < other.shares.size) { return false }
  added = other.council.branches[at].members - members
  has_won = other.shares[at].places > held
  has_lost = at_best(other.shares[at]) <= held
  match outcome {
    :wins => if added >= 0 { has_won }
    :ties => (if added >= 0 { not has_lost }) and (if added <= 0 { not has_won })
    :loses => if added <= 0 { has_lost }
  }
}

// How the branch would fare for the place after its first `held`, if it had this many members.
fn outcome(allocation: Allocation, at: Size, members: Count, held: Count, rival: Rival) -> Outcome {
  claim every other: Allocation {
    if is_between(allocation, at, held, rival) and is_rerun(other, race_of(allocation), at) {
      bears_out(other, at, members, held, result)
    }
  } by {
    if members > 0 {
      spec branch = Branch { ..allocation.council.branches[at], members }
      place_is_at_stake(
        allocation,
        at,
        held,
        rival,
        allocation.council.branches.with_item_at(at, branch),
      )
      if allocation.method != :largest_remainder {
        rival_decides(allocation, at, branch, held, rival, result, other)
      }
    }
  }

  if members == 0 { return :loses }
  if allocation.method == :largest_remainder {
    changed = allocation.council.with_members(at, members) else panic("the search stays in range")
    return outcome_by_remainders(changed, Rate.of(changed), at, held)
  }

  // Under a divisor method the others' turns don't move, so only the nearest rival matters.
  branch = Branch { ..allocation.council.branches[at], members }
  order = Turn.of(allocation.method, allocation.rate, branch, held).compare(rival.turn)
  if order < 0 { :wins } else if order == 0 { :ties } else { :loses }
}

// One branch's members move everyone's quotas, so all the remainders have to be counted again.
fn outcome_by_remainders(council: Council, rate: Rate, at: Size, held: Count) -> Outcome {
  proved require quotas_add_up(council, rate)
  claim every other: Allocation {
    if is_at_stake(council.branches, at, held)
        and is_rerun(other, remainder_race(council, rate), at) {
      bears_out(other, at, council.branches[at].members, held, result)
    }
  } by {
    remainders_decide(council, rate, at, held, result, other)
  }

  own = rate.quota(council.branches[at]) - rate.scaled(held)
  if own <= 0 { return :loses }
  if own >= rate.members { return :wins }

  remainders = council.branches.map(branch => rate.quota(branch) % rate.members)
  prove remainders == remainders_of(council, rate)
  spare_places = remainders.sum() / rate.members
  prove spare_places == remainders_of(council, rate).sum() / rate.members
  prove remainders.count(remainder => remainder >= own)
    == remainders_of(council, rate).count(remainder => remainder >= own)
  prove remainders.count(remainder => remainder > own)
    == remainders_of(council, rate).count(remainder => remainder > own)
  if remainders.count(remainder => remainder >= own) <= spare_places { return :wins }
  if remainders.count(remainder => remainder > own) < spare_places { :ties } else { :loses }
}

// A branch's turn for the place after its first `held`.
data Rival { at: Size, held: Count, turn: Turn }

fn Rival.of(allocation: Allocation, at: Size, held: Count) -> Rival {
  branch = allocation.council.branches[at]
  Rival { at, held, turn: Turn.of(allocation.method, allocation.rate, branch, held) }
}

// A tied branch is in both lists, with its turn for the tied place.
data Rivals {
  holders: List<Rival>,      // those with a place that they could lose, weakest first
  challengers: List<Rival>,  // those with room for another place, strongest first
}

fn Rivals.of(allocation: Allocation) -> Rivals {
  var holders = List<Rival>(), challengers = List<Rival>()
  for at, branch in allocation.council.branches {
    share = allocation.shares[at]
    if share.most() > branch.minimum { holders.push(Rival.of(allocation, at, share.most() - 1)) }
    if share.places < branch.ceiling() { challengers.push(Rival.of(allocation, at, share.places)) }
  }

  holders.sort_with((a, b) => a.turn.compare(b.turn) > 0)
  challengers.sort_with((a, b) => a.turn.compare(b.turn) < 0)
  Rivals { holders, challengers }
}

fn first_other(rivals: [Rival], at: Size) -> Rival? { rivals.first_where(rival => rival.at != at) }

// How two allocations differ.
part proofs/joint_moves

import ./allocation { Allocation, at_best }
import ./methods { Share }
import ./ties {
  Range, always_within, can_give, certain_total, is_settlement, places_between, total,
}

// A branch whose share differs between two allocations.
pub data Move { at: Size, before: Share, after: Share }

// Some branches that have the same tied share in two allocations, but not the same places between
// them, as when three are tied for two places and then for one.
pub data JointMove { branches: List<Size>, before: Range, after: Range }

// A place can go to or from a tie without changing any tied share.
pub data Moves { single: List<Move>, joint: JointMove? = none }

pub fn Moves.is_empty(self) -> Bool { @single.is_empty() and @joint is none }

// Whether each move has its true figures. The single ones are in the branches' order, so none is
// repeated.
pub spec fn are_true_moves(moves: Moves, before: Allocation, after: Allocation) -> Bool {
  (every move in moves.single {
    before.shares.get(move.at) == move.before and after.shares.get(move.at) == move.after
  })
    and (if moves.joint is some(move) { is_true_joint_move(move, before, after) })
    and every i in 0..moves.single.size {
      every j in 0..i { moves.single[j].at < moves.single[i].at }
    }
}

// Whether the single moves are also just the branches whose shares differ.
pub spec fn are_all_moves(moves: Moves, before: Allocation, after: Allocation) -> Bool {
  are_true_moves(moves, before, after)
    and (every move in moves.single { move.before != move.after })
    and before.shares.size == after.shares.size
    and every at in 0..before.shares.size {
      if before.shares[at] != after.shares[at] { moves.single.any(move => move.at == at) }
    }
}

// Whether the move has just the branches that stay tied for the same place, and its figures hold.
spec fn is_true_joint_move(move: JointMove, before: Allocation, after: Allocation) -> Bool {
  move.branches == still_tied(before, after, before.shares.size)
    and move.before != move.after
    and always_within(move.before, before, move.branches)
    and always_within(move.after, after, move.branches)
}

// Those of the first `count` branches that are tied for the same place in both.
spec fn still_tied(before: Allocation, after: Allocation, count: Int) -> [Int] {
  range_list(0, count).filter(
    at => before.shares.get(at) is some(share) and share.is_tied and after.shares.get(at) == share
  )
}

pub fn moves_between(before: Allocation, after: Allocation) -> Moves {
  require before.shares.size == after.shares.size

  claim are_all_moves(result, before, after)

  single = List
    .filled_by(before.shares.size, at => Move {
      at,
      before: before.shares[at],
      after: after.shares[at],
    })
    .filter(move => move.before != move.after)
  Moves { single, joint: joint_move(before, after) }
}

fn joint_move(before: Allocation, after: Allocation) -> JointMove? {
  require before.shares.size == after.shares.size

  spec staying = still_tied(before, after, before.shares.size)

  claim if result is some(move) { is_true_joint_move(move, before, after) }

  // Unless the most that they can get falls, the new tie has a place for each one that won the old.
  claim (result is some(move) and move.after.most < move.before.most)
    or min(before.open_places, staying.size) <= after.open_places

  var branches = List<Size>()
  for at, share in before.shares {
    invariant branches == still_tied(before, after, at)
    invariant certain_total(before, branches) == certain_total(after, branches)

    if share.is_tied and after.shares[at] == share { branches.push(at) }
  }

  (was, now) = (places_between(before, branches), places_between(after, branches))
  prove always_within(was, before, branches) and always_within(now, after, branches) by {
    range_holds(before, before, after)
    range_holds(after, before, after)
  }

  if was == now { none } else { JointMove { branches, before: was, after: now } }
}

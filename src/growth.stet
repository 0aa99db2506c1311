// Who would lose out if the council had one more place, which is known as the Alabama paradox.
import ./allocation { Allocation, at_best }
import ./council { Council, Refusal, is_true_of }
import ./methods { Share }
import ./moves { Move, Moves, are_true_moves, moves_between, winners_can_stay }
import ./ties { can_give, is_settlement }

// Fails with the Refusal of the larger council, if it has one.
pub fn grown(allocation: Allocation) -> Allocation {
  require allocation.council.size < Int.max_value()

  claim if succeeds {
    result.council.size == allocation.council.size + 1
      and result.council.branches == allocation.council.branches
      and result.method == allocation.method
  }

  claim if fails Refusal(refusal) {
    is_true_of(refusal, allocation.council.size + 1, allocation.council.branches)
  }

  Allocation.of(
    Council(allocation.council.size + 1, allocation.council.branches),
    allocation.method,
  )
}

// Falling into a tie for a place that was certain is losing out, and so is dropping out of a tie.
spec fn is_worse(after: Share, before: Share) -> Bool {
  after.places < before.places or at_best(after) < at_best(before)
}

pub fn losses(before: Allocation, after: Allocation) -> Moves {
  require before.shares.size == after.shares.size

  // **If nobody is listed, everyone can keep their places,** however today's tie is settled.
  claim every places: List<Int> {
    if result.is_empty() and is_settlement(before, places) { can_give(after, places) }
  } by {
    if result.is_empty() and is_settlement(before, places) {
      winners_can_stay(before, after, places)
    }
  }

  claim every at in 0..before.shares.size {
    result.single.has(Move { at, before: before.shares[at], after: after.shares[at] })
      == is_worse(after.shares[at], before.shares[at])
  }

  // There's nothing else in the list, and nothing twice.
  claim are_true_moves(result, before, after)
  claim every move in result.single { is_worse(move.after, move.before) }
  claim if result.joint is some(move) {
    move.after.least < move.before.least or move.after.most < move.before.most
  }

  var moves = moves_between(before, after)
  moves.single.retain(
    move => move.after.places < move.before.places or move.after.most() < move.before.most()
  )
  if moves.joint is some(move)
      and move.after.least >= move.before.least
      and move.after.most >= move.before.most {
    moves.joint = none
  }

  moves
}

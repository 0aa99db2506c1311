// The proof that the order of the branches never changes who gets what.
import ../allocation { Allocation, at_best, size_never_hurts }
import ../council { Branch }
import ../quotas { exact_quota }
import ../turns { Bid }
import ./standings { Race, is_ahead, is_sound, leads, race_of }

// **A branch gets the same share wherever it and the others are in the list,** and is in the same
// tie. That goes for two lists in one order too, so the check allows only one answer.
pub proof fn order_is_ignored(a: Allocation, b: Allocation, i: Size, j: Size) {
  require a.method == b.method and a.council.size == b.council.size
  require is_permutation(a.council.branches, b.council.branches)
  require i < a.shares.size and j < b.shares.size
  require a.council.branches[i] == b.council.branches[j]

  claim a.shares[i] == b.shares[j]

  does_no_worse(a, b, i, j)
  does_no_worse(b, a, j, i)
}

// Puts the shares of `a` in the order of `b`, where they show that the branch is ahead.
proof fn does_no_worse(a: Allocation, b: Allocation, i: Size, j: Size) {
  require a.method == b.method and a.council.size == b.council.size
  require is_permutation(a.council.branches, b.council.branches)
  require i < a.shares.size and j < b.shares.size
  require a.council.branches[i] == b.council.branches[j]

  claim a.shares[i].places <= b.shares[j].places and at_best(a.shares[i]) <= at_best(b.shares[j])

  spec race = Race { ..race_of(a), branches: b.council.branches }

  // The quotas still add up in the other order.
  permutation_sum(a.council.branches, race.branches, branch => exact_quota(branch, a.rate))

  spec share = a.shares[i]
  if share.places > race.branches[j].floor() {
    stays_ahead(a, race.branches, i, j, share.places - 1)
    standings.ahead_wins(
      race,
      j,
      reordered(a, race.branches).with_item_at(j, share.places - 1),
      true,
      b,
    )
  }

  if share.is_tied {
    stays_ahead(a, race.branches, i, j, share.places)

    // Being level with the rest keeps it in the tie, at least.
    standings.ahead_wins(
      race,
      j,
      reordered(a, race.branches).with_item_at(j, share.places),
      false,
      b,
    )
  }
}

proof fn stays_ahead(allocation: Allocation, branches: [Branch], i: Int, j: Int, awarded: Int) {
  require is_permutation(allocation.council.branches, branches)
  require 0 <= i < allocation.shares.size and 0 <= j < branches.size
  require allocation.council.branches[i] == branches[j]
  require branches[j].floor() <= awarded < at_best(allocation.shares[i])

  spec race = Race { ..race_of(allocation), branches }
  spec certain = reordered(allocation, branches)
  spec strictly = awarded < allocation.shares[i].places

  claim is_ahead(race, j, certain.with_item_at(j, awarded), strictly)

  standings.within_limits(allocation, i)
  alike_fare_alike(allocation)
  permutation_sum(allocation.council.branches, branches, branch => places_of(allocation, branch))
  prove allocation.council.branches.map(branch => places_of(allocation, branch))
    == standings.certain_places(allocation)
  prove every k, branch in branches {
    certain[k] >= branch.floor()
      and if certain[k] < branch.ceiling() {
        leads(
          race,
          Bid { branch: branches[j], awarded },
          Bid { branch, awarded: certain[k] },
          strictly,
        )
      }
  } by {
    if allocation.council.branches.find(branch) is some(at) and certain[k] < branch.ceiling() {
      standings.winners_lead(allocation, i, awarded, at, certain[k])
    }
  }
}

spec fn reordered(allocation: Allocation, branches: [Branch]) -> [Int] {
  branches.map(branch => places_of(allocation, branch))
}

spec fn places_of(allocation: Allocation, branch: Branch) -> Int {
  at = allocation.council.branches.find(branch) else return 0
  allocation.shares[at].places
}

// A branch may be in the list twice, but then either one will do.
proof fn alike_fare_alike(allocation: Allocation) {
  claim every i, branch in allocation.council.branches {
    places_of(allocation, branch) == allocation.shares[i].places
  } by {
    if allocation.council.branches.find(branch) is some(first) {
      size_never_hurts(allocation, i, first)
      size_never_hurts(allocation, first, i)
    }
  }
}

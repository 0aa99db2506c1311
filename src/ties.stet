// What the association may do with a tie, and what tied branches can get between them.
import ./allocation { Allocation, at_best }
import ./council { Count }

// The fewest and the most places that some branches have between them, however the tie is settled.
pub data Range { least: Count, most: Count }

// Whether each branch would have these places, after some way of settling the tie.
pub spec fn is_settlement(allocation: Allocation, places: [Int]) -> Bool {
  places.size == allocation.shares.size
    and places.sum() == allocation.council.size
    and every i, share in allocation.shares { share.places <= places[i] <= at_best(share) }
}

// Whether the tie can be settled so that every branch has at least these places.
pub spec fn can_give(allocation: Allocation, places: [Int]) -> Bool {
  places.size == allocation.shares.size
    and (every i, share in allocation.shares { places[i] <= at_best(share) })
    and range_list(0, places.size).count(i => places[i] > allocation.shares[i].places)
      <= allocation.open_places
}

// Whether the branches' joint places are in the range, however the tie is settled.
pub spec fn always_within(range: Range, allocation: Allocation, branches: [Int]) -> Bool {
  every places: List<Int> {
    if is_settlement(allocation, places) { range.least <= total(places, branches) <= range.most }
  }
}

// The places that these branches have between them.
pub spec fn total(places: [Int], branches: [Int]) -> Int {
  branches.sum(at => places.get(at) else 0)
}

// The places that these branches have won outright between them.
pub spec fn certain_total(allocation: Allocation, branches: [Int]) -> Int {
  branches.sum(at => allocation.shares.get(at)?.places else 0)
}

// The branches all have to be tied. They do worst if the rest of the tie wins all that it can.
pub fn places_between(allocation: Allocation, branches: [Size]) -> Range {
  claim result.most <= certain_total(allocation, branches) + allocation.open_places

  certain = branches.sum(at => allocation.shares[at].places)
  prove certain == certain_total(allocation, branches)
  rest = allocation.shares.count(share => share.is_tied) - branches.size
  Range {
    least: certain + max(allocation.open_places - rest, 0),
    most: certain + min(allocation.open_places, branches.size),
  }
}

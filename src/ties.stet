// What the association may do with a tie.
import ./allocation { Allocation, at_best }

// Whether each branch would have these places, after some way of settling the tie.
pub spec fn is_settlement(allocation: Allocation, places: [Int]) -> Bool {
  places.size == allocation.shares.size
    and places.sum() == allocation.council.size
    and every i, share in allocation.shares { share.places <= places[i] <= at_best(share) }
}

// Whether the tie can be settled so that every branch has at least these places.
pub spec fn can_give(allocation: Allocation, places: [Int]) -> Bool {
  places.size == allocation.shares.size
    and (every i, share in allocation.shares { places[i] <= at_best(share) })
    and range_list(0, places.size).count(i => places[i] > allocation.shares[i].places)
      <= allocation.open_places
}

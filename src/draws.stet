// Which tied branches keep their place without a draw, and which draw lots for the rest.
import ./allocation { Allocation, at_best }
import ./council { Count }

// The lists have an item for each of the council's branches.
pub type Draw {
  pub readonly keeps: List<Bool>,       // gets its tied place without a draw
  pub readonly is_entered: List<Bool>,  // draws lots
  pub readonly open_places: Count,      // what the lots are drawn for
}
  // **A draw is a real contest,** so lots are only asked for if they can settle something.
  claim if @open_places > 0 {
    @open_places < @is_entered.count(is_entered => is_entered)
  } else {
    every is_entered in @is_entered { not is_entered }
  }

// Whether the branch is tied, and has at least the higher of its two figures in the sitting
// council.
pub spec fn holds_tied_place(allocation: Allocation, at: Int) -> Bool {
  allocation.shares.get(at) is some(share)
    and share.is_tied
    and allocation.council.branches[at].held >= at_best(share)
}

spec fn holder_count(allocation: Allocation) -> Int {
  range_list(0, allocation.shares.size).count(at => holds_tied_place(allocation, at))
}

// Places are only kept if there's one for every holder. Otherwise the council would be too large.
spec fn can_keep(allocation: Allocation, keep_held: Bool) -> Bool {
  keep_held and holder_count(allocation) <= allocation.open_places
}

pub spec fn keeps_place(allocation: Allocation, keep_held: Bool, at: Int) -> Bool {
  can_keep(allocation, keep_held) and holds_tied_place(allocation, at)
}

pub spec fn places_to_draw(allocation: Allocation, keep_held: Bool) -> Int {
  allocation.open_places
    - if can_keep(allocation, keep_held) { holder_count(allocation) } else { 0 }
}

pub spec fn is_in_draw(allocation: Allocation, keep_held: Bool, at: Int) -> Bool {
  is_tied = allocation.shares.get(at) is some(share) and share.is_tied
  if not keep_held {
    is_tied
  } else if can_keep(allocation, keep_held) {
    is_tied and not holds_tied_place(allocation, at) and places_to_draw(allocation, keep_held) > 0
  } else {
    holds_tied_place(allocation, at)
  }
}

pub fn Draw.new(allocation: Allocation, keep_held: Bool) -> Draw {
  claim result.open_places == places_to_draw(allocation, keep_held)
  claim result.keeps.count(keeps => keeps) + result.open_places == allocation.open_places
  claim result.keeps.size == result.is_entered.size == allocation.shares.size
  claim every at in 0..allocation.shares.size {
    result.keeps[at] == keeps_place(allocation, keep_held, at)
      and result.is_entered[at] == is_in_draw(allocation, keep_held, at)
  }

  shares = allocation.shares
  is_holder = List.filled_by(shares.size, at => {
    keep_held and shares[at].is_tied and allocation.council.branches[at].held > shares[at].places
  })

  holders = is_holder.count(holds => holds)
  if holders > allocation.open_places {
    // They can't all keep a place, so they draw among themselves.
    keeps = List.filled(shares.size, false)
    return Draw { keeps, is_entered: is_holder, open_places: allocation.open_places }
  }

  open_places = allocation.open_places - holders
  is_entered =
    List.filled_by(shares.size, at => open_places > 0 and shares[at].is_tied and not is_holder[at])
  Draw { keeps: is_holder, is_entered, open_places }
}

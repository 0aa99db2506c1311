import random
import ../council { Council }
import ../margins
import ../methods { Method }
import ../samples { LargeCouncil, SmallCouncil }

// main sorts the branches, so only a test that goes round it lets Python see another order.
fn check_shuffled(council: Council, method: Method, seed: Int) {
  var order = List.filled_by(council.branches.size, at => at), rng = random.new(seed)
  rng.shuffle(edit order)
  first = Allocation.of(council, method)
  shuffled = Allocation.of(Council(council.size, order.map(at => council.branches[at])), method)
  expect shuffled.shares == order.map(at => first.shares[at])

  first_margins = margins.of(first)
  expect margins.of(shuffled) == order.map(at => first_margins[at])
}

test "shares and margins follow their branches through a shuffle" (
  small: SmallCouncil,
  method: Method,
  seed: Int,
) {
  check_shuffled(small.build(), method, seed)
}

test "at any size, shares and margins follow their branches through a shuffle" (
  large: LargeCouncil,
  method: Method,
  seed: Int,
) {
  check_shuffled(large.build(), method, seed)
}

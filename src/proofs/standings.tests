import ../model
import ../samples { SmallCouncil }

// The proof only speaks of answers that pass the check, so this also shows that there are some.
test "more members never hurt a branch" (small: SmallCouncil, method: Method, pick: u8, added: u8) {
  council = small.build()
  at = pick % council.branches.size
  members = council.branches[at].members + added
  grown = council.with_members(at, members) else {
    // More members always fit, unless the first one brings protected places that don't.
    expect model.is_shut_out(council, at)
    return
  }

  before = Allocation.of(council, method).shares[at]
  after = Allocation.of(grown, method).shares[at]
  expect after.places >= before.places and after.most() >= before.most()
}

import ./samples { LargeCouncil, unlimited }

fn won(places: Count) -> Share { Share { places } }
fn tied(places: Count) -> Share { Share { places, is_tied: true } }

// Whether these shares would be believed if Python returned them.
fn accepts(council: Council, method: Method, take shares: List<Share>) -> Bool {
  Methods.apportion.answer_next(shares)
  _ = Allocation.of(council, method) catch WrongAnswer(_) { return false }
  true
}

test "a tie leaves its places open" {
  allocation = Allocation.of(Council(5, unlimited([10, 10, 10])), each(Method.all))
  expect allocation.shares == [tied(1), tied(1), tied(1)] and allocation.open_places == 2
}

test "an answer that doesn't add up is refused" {
  council = Council(4, unlimited([10, 10]))
  expect accepts(council, :dhondt, [won(2), won(2)])
  expect not accepts(council, :dhondt, [won(4)])
  expect not accepts(council, :dhondt, [won(2), won(1)])
  expect not accepts(council, :dhondt, [won(2), won(3)])
  expect not accepts(council, :dhondt, [won(Int.max_value()), won(Int.max_value())])
}

test "a tie for no places, or with a place for everyone, is refused" {
  council = Council(4, unlimited([10, 10]))
  expect not accepts(council, :dhondt, [tied(2), tied(2)])
  expect not accepts(council, :dhondt, [tied(1), tied(1)])
}

test "an answer that breaks a limit, or could by winning a tie, is refused" {
  council = Council(6, [
    Branch { name: "A", members: 90, cap: 2 },
    Branch { name: "B", members: 30 },
    Branch { name: "C", members: 1, minimum: 1 },
  ])
  expect accepts(council, :dhondt, [won(2), won(3), won(1)])
  expect not accepts(council, :dhondt, [won(3), won(2), won(1)])
  expect not accepts(council, :dhondt, [won(2), won(4), won(0)])
  expect not accepts(council, :dhondt, [tied(2), tied(2), won(1)])
}

test "an answer that takes a protected place, or could by a lost tie, is refused" {
  council = Council(4, unlimited([90]) + [Branch { name: "B", members: 60, held: 3, max_loss: 1 }])
  expect accepts(council, :dhondt, [won(2), won(2)])
  expect not accepts(council, :dhondt, [won(3), won(1)])
  expect not accepts(council, :dhondt, [tied(2), tied(1)])
}

test "a tie that's settled, hidden from a branch or made up is refused" {
  method = each(Method.all)
  equal = Council(4, unlimited([10, 10, 10]))
  expect accepts(equal, method, [tied(1), tied(1), tied(1)])
  expect not accepts(equal, method, [won(2), won(1), won(1)])
  expect not accepts(equal, method, [tied(1), tied(1), won(1)])

  close = Council(3, unlimited([1000, 1001]))
  expect accepts(close, method, [won(1), won(2)])
  expect not accepts(close, method, [tied(1), tied(1)])
}

test "one method's answer is refused as another's" {
  council = Council(8, unlimited([100, 80, 30, 20]))
  expect accepts(council, :dhondt, [won(4), won(3), won(1), won(0)])
  expect not accepts(council, :sainte_lague, [won(4), won(3), won(1), won(0)])
}

test "Python's answers pass the check at any size" (large: LargeCouncil) {
  council = large.build()
  for method in Method.all { _ = Allocation.of(council, method) }
}

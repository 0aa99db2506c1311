// These tests call the real Python.
import ./samples { unlimited }

// Writes each branch's places, with a + if it's tied for another.
fn places(method: Method, size: Count, branches: [Branch]) -> Text {
  Methods.apportion(method, size, branches)
    .map(share => if share.is_tied { "{share.places}+" } else { "{share.places}" })
    .join(" ")
}

test "the methods differ as they do in the textbook's example" {
  parties = unlimited([100_000, 80_000, 30_000, 20_000])
  expect places(:dhondt, 8, parties) == "4 3 1 0"
  expect places(:sainte_lague, 8, parties) == "3 3 1 1"
  expect places(:huntington_hill, 8, parties) == "3 3 1 1"
}

test "Hamilton's and Jefferson's apportionments of the US House in 1792" {
  states = unlimited([
    630_560, 475_327, 432_879, 353_523, 331_589, 278_514, 236_841, 206_236, 179_570, 141_822,
    85_533, 70_835, 68_705, 68_446, 55_540,
  ])
  expect places(:largest_remainder, 105, states) == "18 14 13 10 10 8 7 6 5 4 2 2 2 2 2"
  expect places(:dhondt, 105, states) == "19 14 13 10 10 8 7 6 5 4 2 2 2 2 1"
}

test "Adams favors small branches more than Huntington-Hill does" {
  expect places(:huntington_hill, 10, unlimited([880, 120])) == "9 1"
  expect places(:adams, 10, unlimited([880, 120])) == "8 2"
}

test "first places go to the larger branches when there are too few" {
  method = each(Method.huntington_hill, Method.adams)
  expect places(method, 2, unlimited([5, 900, 7])) == "0 1 1"
  expect places(method, 2, unlimited([5, 900, 5])) == "0+ 1 0+"
}

test "a minimum is a floor, and what a cap frees goes to the others" {
  branches = [
    Branch { name: "A", members: 900, cap: 4 },
    Branch { name: "B", members: 60, minimum: 1 },
    Branch { name: "C", members: 30 },
    Branch { name: "D", members: 1, minimum: 2 },
    Branch { name: "E", members: 0 },
  ]
  expect places(each(Method.all), 12, branches) == "4 4 2 2 0"
}

test "largest remainder uses one common rate, so a minimum that's already met can move a place" {
  var branches = unlimited([18, 5, 2])
  expect places(:largest_remainder, 8, branches) == "6 1 1"
  branches[2].minimum = 1
  expect places(:largest_remainder, 8, branches) == "5 2 1"
}

test "branches of different sizes can tie exactly" {
  expect places(:largest_remainder, 2, unlimited([3, 1])) == "1+ 0+"
  expect places(:dhondt, 2, unlimited([2, 1])) == "1+ 0+"
  expect places(:sainte_lague, 2, unlimited([3, 1])) == "1+ 0+"
  expect places(:huntington_hill, 10, unlimited([6, 1])) == "8+ 1+"
  expect places(:adams, 4, unlimited([2, 1])) == "2+ 1+"
}

test "a difference too small for a float isn't a tie" {
  expect places(each(Method.all), 3, unlimited([1 << 61, (1 << 61) + 1])) == "1 2"
}

test "a huge council isn't filled a place at a time" {
  expect places(each(Method.all), 4_000_000_000_000_000_000, unlimited([3, 1]))
    == "3000000000000000000 1000000000000000000"
}

// Compares two branches that have no limits, each given as (members, places awarded).
fn compare(method: Method, a: (Count, Count), b: (Count, Count)) -> Int {
  rate = Rate { places: 1, members: 10 }
  first = Turn.of(method, rate, Branch { name: "A", members: a.0 }, a.1)
  first.compare(Turn.of(method, rate, Branch { name: "B", members: b.0 }, b.1))
}

expect compare(:largest_remainder, (17, 1), (36, 3)) == -1
expect compare(:largest_remainder, (17, 1), (37, 3)) == 0
expect compare(:dhondt, (20, 1), (10, 0)) == 0
expect compare(:sainte_lague, (20, 1), (10, 0)) == 1
expect compare(:huntington_hill, (6, 8), (1, 1)) == 0
expect compare(:adams, (1, 0), (1_000_000, 1)) == -1
expect compare(:adams, (1, 0), (2, 0)) == 1

test "one member makes the difference at the largest numbers" {
  most = Int.max_value()
  expect compare(each(Method.all), (most, most), (most - 1, most)) == -1
}

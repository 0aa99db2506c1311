import csv
import ./methods { Method }
import ./model
import ./samples { SmallCouncil }

fn csv_of(branch: Branch) -> Text {
  FinalList(Allocation.of(Council(2_000, [branch]), :adams), [false]).csv()
}

fn row_of(branch: Branch) -> Text { csv_of(branch).lines()[1] }

test "numbers have no separators or plus signs" {
  branch = Branch { name: "A", members: 12_345 }
  expect row_of(branch) == "A,12345,,2000,,"
  expect row_of(Branch { ..branch, held: 0 }) == "A,12345,0,2000,2000,"
  expect row_of(Branch { ..branch, held: 2_000 }) == "A,12345,2000,2000,0,"
  expect row_of(Branch { ..branch, held: 3_500 }) == "A,12345,3500,2000,-1500,"
}

test "a name is quoted just if it has a comma or a double quote" {
  expect name_cell("Tyne, Wear") == `"Tyne, Wear"`
  expect name_cell(`The "Old" Moor`) == `"The ""Old"" Moor"`

  plain = each("Tyne; Wear", "St John's", "=Île", "\u{feff}North")
  expect name_cell(plain) == plain
}

test "any printable name reads back from the list" (name: Text) {
  if name.chars.any(char => char.is_unsafe_to_print()) { return }
  expect csv.rows(csv_of(Branch { name, members: 1 }), ',')[1] == [name, "1", "", "2000", "", ""]
}

test "the draws that are accepted give just the plain version's outcomes" (
  small: SmallCouncil,
  method: Method,
) {
  council = small.build()
  allocation = Allocation.of(council, method)
  var lists = List<List<Int>>()
  for draw in 0..(1 << council.branches.size) {
    is_winner = List.filled_by(council.branches.size, at => ((draw >> at) & 1) == 1)
    list = FinalList(allocation, is_winner) catch DrawRefusal(_) { continue }
    rows = csv.rows(list.csv(), ',')
    lists.push(rows[1..].map(row => row[3].to_int() else panic("places are numbers")))
  }

  expect lists.sorted() == model.possible_outcomes(method, council.size, council.branches).sorted()
}

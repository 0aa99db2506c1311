import csv
import ./methods { Method }
import ./model
import ./samples { SmallCouncil }

fn csv_of(branch: Branch, has_held_column: Bool = false) -> Text {
  FinalList(Allocation.of(Council(2_000, [branch]), :adams), [false]).csv(has_held_column)
}

fn row_of(branch: Branch) -> Text { csv_of(branch, has_held_column: true).lines()[1] }

test "numbers have no separators or plus signs" {
  branch = Branch { name: "A", members: 12_345 }
  expect csv_of(branch).lines()[1] == "A,12345,,2000,,"
  expect row_of(Branch { ..branch, held: 0 }) == "A,12345,0,2000,2000,"
  expect row_of(Branch { ..branch, held: 2_000 }) == "A,12345,2000,2000,0,"
  expect row_of(Branch { ..branch, held: 3_500 }) == "A,12345,3500,2000,-1500,"
}

test "a name is quoted just if it has a comma or a double quote" {
  expect name_cell("Tyne, Wear") == `"Tyne, Wear"`
  expect name_cell(`The "Old" Moor`) == `"The ""Old"" Moor"`

  plain = each("Tyne; Wear", "St John's", "=Île", "\u{feff}North")
  expect name_cell(plain) == plain
}

test "any printable name reads back from the list" (name: Text) {
  if name.chars.any(char => char.is_unsafe_to_print()) { return }
  expect csv.rows(csv_of(Branch { name, members: 1 }), ',')[1] == [name, "1", "", "2000", "", ""]
}

// Tries every draw, and compares the printed places and lots with the plain version's.
fn check_every_draw(council: Council, method: Method, keep_held: Bool) {
  outcomes = model.possible_outcomes(method, council.size, council.branches)
  allowed = if keep_held { model.keeping_held(outcomes, council.branches) } else { outcomes }
  allocation = Allocation.of(council, method)
  var lists = List<List<Int>>()
  for draw in 0..(1 << council.branches.size) {
    is_winner = List.filled_by(council.branches.size, at => ((draw >> at) & 1) == 1)
    list = FinalList(allocation, is_winner, keep_held) catch DrawRefusal(_) { continue }
    rows = csv.rows(list.csv(), ',')
    places = rows[1..].map(row => row[3].to_int() else panic("places are numbers"))
    for at, row in rows[1..] {
      has_won = outcomes.any(outcome => outcome[at] < places[at])
      has_lost = outcomes.any(outcome => outcome[at] > places[at])
      was_drawn = allowed.any(outcome => outcome[at] != places[at])
      expect (row[5] == "kept") == (has_won and not was_drawn)
      expect (row[5] == "won") == (has_won and was_drawn)
      expect (row[5] == "won") == is_winner[at]
      expect (row[5] == "lost") == has_lost
    }

    lists.push(places)
  }

  expect lists.sorted() == allowed.sorted()
}

test "the draws that are accepted give just the plain version's outcomes" (
  small: SmallCouncil,
  method: Method,
) {
  check_every_draw(small.build(), method, keep_held: false)
}

test "keeping held places gives just the outcomes in which holders come first" (
  small: SmallCouncil,
  method: Method,
) {
  check_every_draw(small.build(), method, keep_held: true)
}

// Generated councils seldom have a wide tie. Here four branches are at 1 or 2.
test "holders come first, whether there are fewer than the open places, as many or more" {
  held = [each(0, 3), each(1, 2), each(1, 2), each(0, 2)]
  var branches = samples.unlimited([10, 10, 10, 10])
  for at, edit branch in branches { branch.held = held[at] }
  check_every_draw(Council(each(5..=7), branches), each(Method.all), keep_held: true)
}

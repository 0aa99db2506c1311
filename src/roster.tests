// These read whole files, as do blanks.tests, header.tests and names.tests.
import random
import ./sample_files {
  Separator, accepted, answer_for, file_of, not_a_count, unknown_column, wrong_cell_count,
}

// ## Good files

test "limits may be blank, and a cap of 0 isn't a blank one" {
  expect answer_for("branch,members,minimum,cap\nNorth,50,2,4\nSouth,0,,\nWest,7,,0\n")
    == accepted([
      Branch { name: "North", members: 50, minimum: 2, cap: 4 },
      Branch { name: "South", members: 0 },
      Branch { name: "West", members: 7, cap: 0 },
    ])
}

test "held is read like minimum, and is known even if it's all blank" {
  north = Branch { name: "North", members: 50, held: 7 }
  south = Branch { name: "South", members: 1, held: 0 }
  expect answer_for(" Held ,branch,members\n7,North,50\n,South,1")
    == accepted([north, south], has_held_column: true)
  expect answer_for("branch,members,held\nNorth,50,")
    == accepted([Branch { ..north, held: 0 }], has_held_column: true)
  expect answer_for("branch,members,held\nNorth,1,-1") == not_a_count(2, "held", "-1")
}

test "a spreadsheet's export is read, with its columns in any order" {
  expect answer_for("\u{feff}Members; Branch\r\n 12 ;\"Tyne; Wear\"\r\n;\r\n")
    == accepted([Branch { name: "Tyne; Wear", members: 12 }])
}

data Row { members: Count, minimum: Count?, cap: Count? }

fn cell_for(limit: Count?) -> Text { limit.map(count => "{count}") else "" }

test "any branches read back, with any separator and order of columns" (
  first: Row,
  others: List<Row>,
  separator: Separator,
  seed: Int,
) {
  var columns: List<Size> = [0, 1, 2, 3], rng = random.new(seed)
  rng.shuffle(edit columns)
  var cells: List<List<Text>> = [["branch", "members", "minimum", "cap"]], branches = List<Branch>()
  for at, row in [first] + others {
    name = "Branch {at}"
    branches.push(Branch { name, members: row.members, minimum: row.minimum else 0, cap: row.cap })
    cells.push([name, "{row.members}", cell_for(row.minimum), cell_for(row.cap)])
  }

  expect answer_for(file_of(cells.map(row => columns.map(column => row[column])), separator))
    == accepted(branches)
}

// ## Mistakes

test "each mistake is explained, with its line" {
  expect answer_for("") == :refused(1, "there's no column named branch")
  expect answer_for("branch,cap\nNorth,1") == :refused(1, "there's no column named members")
  expect answer_for("branch,members,max\nNorth,1,1") == unknown_column(1, "max")
  expect answer_for("\nbranch,members,cap, Cap\nNorth,1,1,2")
    == :refused(2, "two columns have the same name")
  expect answer_for("branch,members,cap\nNorth,1") == wrong_cell_count(2)
  expect answer_for("branch,members\n") == :refused(1, "no branches follow the header")
  expect answer_for("branch,members\n ,1") == :refused(2, "the branch has no name")
  expect answer_for("branch,members\n\"a\nb\",1")
    == :refused(2, "the branch's name has a control character in it")
  expect answer_for("branch,members\nÉvry,1\n\névry ,2") == :refused(4, "évry is listed twice")
  expect answer_for("branch,members,cap\nNorth,1,x") == not_a_count(2, "cap", "x")
  expect answer_for("branch,members\n\"North,1") == :refused(2, "a quote isn't closed")
  expect answer_for("branch,members\rNorth,1\r") == :refused(1, "a CR isn't followed by an LF")
}

test "a count is only digits" {
  cell = each("", "-1", "1.5", "1 200", "ten", "9223372036854775808")
  expect answer_for("branch,members\nNorth,{cell}") == not_a_count(2, "members", cell)
}

test "a thousands separator doesn't split a count into two cells" {
  expect answer_for("branch,members,cap\nNorth,1,200,3") == wrong_cell_count(2)
}

test "a name with a line break, a direction mark or another control character is refused" {
  expect answer_for("branch,members\n\"A{each("\nB", "\u{200f}", "\u{202a}", "\tB", "\u{1b}")}\",1")
    == :refused(2, "the branch's name has a control character in it")
  expect answer_for("branch,members\n\"\tA\n\",1") == accepted([Branch { name: "A", members: 1 }])
}

test "a damaged file is read or refused, and never panics" (position: u8, damage: Text) {
  var text = "branch,members,minimum,cap\n\"North\",50,2,4\r\nSouth,0,,\n"
  text.insert(Int(position) % text.size, damage)
  _ = answer_for(text)
}

import random

fn reason_for(text: Str) -> Text {
  _ = read(text) catch e { return e.reason() }
  "accepted"
}

test "limits may be blank, and a cap of 0 isn't a blank one" {
  expect read("branch,members,minimum,cap\nNorth,50,2,4\nSouth,0,,\nWest,7,,0\n") == [
    Branch { name: "North", members: 50, minimum: 2, cap: 4 },
    Branch { name: "South", members: 0 },
    Branch { name: "West", members: 7, cap: 0 },
  ]
}

test "a spreadsheet's export is read, with its columns in any order" {
  expect read("\u{feff}Members; Branch\r\n 12 ;\"Tyne; Wear\"\r\n;\r\n")
    == [Branch { name: "Tyne; Wear", members: 12 }]
}

test "a count is only digits" {
  cell = each("", "-1", "1.5", "1 200", "ten", "9223372036854775808")
  expect read("branch,members\nNorth,{cell}") fails RosterError {
    line: 2,
    mistake: :not_a_count("members", _),
  }
}

test "a thousands separator doesn't split a count into two cells" {
  expect read("branch,members,cap\nNorth,1,200,3") fails RosterError {
    line: 2,
    mistake: :not_csv(:wrong_cell_count),
  }
}

test "each mistake is explained, with its line" {
  expect reason_for("") == "line 1: there's no column named branch"
  expect reason_for("branch,cap\nNorth,1") == "line 1: there's no column named members"
  expect reason_for("branch,members,max\nNorth,1,1")
    == `line 1: the column "max" isn't branch, members, minimum or cap`
  expect reason_for("branch,members\n") == "line 1: no branches follow the header"
  expect reason_for("branch,members\n ,1") == "line 2: the branch has no name"
  expect reason_for("branch,members\n\"a\nb\",1")
    == "line 2: the branch's name has a control character in it"
  expect reason_for("branch,members\nÉvry,1\n\névry ,2") == "line 4: évry is listed twice"
  expect reason_for("branch,members,cap\nNorth,1,x")
    == `line 2: cap has to be a whole number from 0 to 9223372036854775807, not "x"`
  expect reason_for("branch,members\n\"North,1") == "line 2: a quote isn't closed"
  expect reason_for("branch,members\rNorth,1\r") == "line 1: a CR isn't followed by an LF"
}

test "a damaged file is read or refused, and never panics" (position: u8, damage: Text) {
  var text = "branch,members,minimum,cap\n\"North\",50,2,4\r\nSouth,0,,\n"
  text.insert(Int(position) % text.size, damage)
  _ = reason_for(text)
}

type Separator = comma | semicolon | tab | bar
data Row { members: Count, minimum: Count?, cap: Count? }

test "any branches read back, with any separator and order of columns" (
  first: Row,
  others: List<Row>,
  separator: Separator,
  seed: Int,
) {
  var columns: List<Size> = [0, 1, 2, 3], rng = random.new(seed)
  rng.shuffle(edit columns)
  var cells: List<List<Text>> = [["branch", "members", "minimum", "cap"]], branches = List<Branch>()
  for at, row in [first] + others {
    name = "Branch {at}"
    branches.push(Branch { name, members: row.members, minimum: row.minimum else 0, cap: row.cap })
    cells.push([name, "{row.members}", cell_for(row.minimum), cell_for(row.cap)])
  }

  between = [",", ";", "\t", "|"][Int(separator)]
  text = cells.map(row => columns.map(column => row[column]).join(between)).join("\n")
  expect read(text) == branches
}

fn cell_for(limit: Count?) -> Text { limit.map(count => "{count}") else "" }

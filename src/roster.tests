import random
import unicode

// A refusal has its line, and the rest of its message.
type Answer = accepted(Roster) | refused(Int, Text)

fn answer_for(file: Str) -> Answer {
  found = read(file) catch e {
    detail = e.reason().strip_prefix("line {e.line}: ") else panic("a message starts with its line")
    return :refused(e.line, detail)
  }

  :accepted(found)
}

fn accepted(take branches: List<Branch>, has_held_column: Bool = false) -> Answer {
  :accepted(Roster { branches, has_held_column })
}

fn unknown_column(line: Int, heading: Str) -> Answer {
  :refused(line, "the column \"{heading}\" isn't branch, members, minimum, cap or held")
}

fn not_a_count(line: Int, column: Str, cell: Str) -> Answer {
  :refused(line, "{column} has to be a whole number from 0 to 9223372036854775807, not \"{cell}\"")
}

fn wrong_cell_count(line: Int) -> Answer {
  :refused(line, "a row has a different number of cells than the header")
}

test "limits may be blank, and a cap of 0 isn't a blank one" {
  expect answer_for("branch,members,minimum,cap\nNorth,50,2,4\nSouth,0,,\nWest,7,,0\n")
    == accepted([
      Branch { name: "North", members: 50, minimum: 2, cap: 4 },
      Branch { name: "South", members: 0 },
      Branch { name: "West", members: 7, cap: 0 },
    ])
}

test "held is read like minimum, and is known even if it's all blank" {
  north = Branch { name: "North", members: 50, held: 7 }
  south = Branch { name: "South", members: 1, held: 0 }
  expect answer_for(" Held ,branch,members\n7,North,50\n,South,1")
    == accepted([north, south], has_held_column: true)
  expect answer_for("branch,members,held\nNorth,50,")
    == accepted([Branch { ..north, held: 0 }], has_held_column: true)
  expect answer_for("branch,members,held\nNorth,1,-1") == not_a_count(2, "held", "-1")
}

test "a spreadsheet's export is read, with its columns in any order" {
  expect answer_for("\u{feff}Members; Branch\r\n 12 ;\"Tyne; Wear\"\r\n;\r\n")
    == accepted([Branch { name: "Tyne; Wear", members: 12 }])
}

test "a count is only digits" {
  cell = each("", "-1", "1.5", "1 200", "ten", "9223372036854775808")
  expect answer_for("branch,members\nNorth,{cell}") == not_a_count(2, "members", cell)
}

test "a thousands separator doesn't split a count into two cells" {
  expect answer_for("branch,members,cap\nNorth,1,200,3") == wrong_cell_count(2)
}

test "each mistake is explained, with its line" {
  expect answer_for("") == :refused(1, "there's no column named branch")
  expect answer_for("branch,cap\nNorth,1") == :refused(1, "there's no column named members")
  expect answer_for("branch,members,max\nNorth,1,1") == unknown_column(1, "max")
  expect answer_for("\nbranch,members,cap, Cap\nNorth,1,1,2")
    == :refused(2, "two columns have the same name")
  expect answer_for("branch,members,cap\nNorth,1") == wrong_cell_count(2)
  expect answer_for("branch,members\n") == :refused(1, "no branches follow the header")
  expect answer_for("branch,members\n ,1") == :refused(2, "the branch has no name")
  expect answer_for("branch,members\n\"a\nb\",1")
    == :refused(2, "the branch's name has a control character in it")
  expect answer_for("branch,members\nÉvry,1\n\névry ,2") == :refused(4, "évry is listed twice")
  expect answer_for("branch,members,cap\nNorth,1,x") == not_a_count(2, "cap", "x")
  expect answer_for("branch,members\n\"North,1") == :refused(2, "a quote isn't closed")
  expect answer_for("branch,members\rNorth,1\r") == :refused(1, "a CR isn't followed by an LF")
}

test "a blank heading excuses neither an unknown one nor a short row" {
  expect answer_for("branch,members,,max\nNorth,1,,") == unknown_column(1, "max")
  expect answer_for("branch,members,cap,\nNorth,1,200") == wrong_cell_count(2)
}

test "a damaged file is read or refused, and never panics" (position: u8, damage: Text) {
  var text = "branch,members,minimum,cap\n\"North\",50,2,4\r\nSouth,0,,\n"
  text.insert(Int(position) % text.size, damage)
  _ = answer_for(text)
}

type Separator = comma | semicolon | tab | bar
data Row { members: Count, minimum: Count?, cap: Count? }

test "any branches read back, with any separator and order of columns" (
  first: Row,
  others: List<Row>,
  separator: Separator,
  seed: Int,
) {
  var columns: List<Size> = [0, 1, 2, 3], rng = random.new(seed)
  rng.shuffle(edit columns)
  var cells: List<List<Text>> = [["branch", "members", "minimum", "cap"]], branches = List<Branch>()
  for at, row in [first] + others {
    name = "Branch {at}"
    branches.push(Branch { name, members: row.members, minimum: row.minimum else 0, cap: row.cap })
    cells.push([name, "{row.members}", cell_for(row.minimum), cell_for(row.cap)])
  }

  expect answer_for(file_of(cells.map(row => columns.map(column => row[column])), separator))
    == accepted(branches)
}

fn Separator.mark(self) -> Str { [",", ";", "\t", "|"][Int(self)] }

fn file_of(cells: [List<Text>], separator: Separator) -> Text {
  cells.map(row => row.join(separator.mark())).join("\n")
}

fn cell_for(limit: Count?) -> Text { limit.map(count => "{count}") else "" }

const invisibles = "\u{ad}\u{200b}\u{200c}\u{200d}\u{2060}\u{feff}"

const spaces = " \u{a0}\u{1680}\u{2000}\u{2001}\u{2002}\u{2003}\u{2004}\u{2005}\u{2006}\u{2007}"
  + "\u{2008}\u{2009}\u{200a}\u{202f}\u{205f}\u{3000}"

// Up to two of the characters.
fn a_few_of(chars: Str, edit rng: random.Rng) -> Text {
  var text = ""
  for _ in 0..rng.below(3) { text.push_char(one_of(chars, edit rng)) }
  text
}

fn one_of(chars: Str, edit rng: random.Rng) -> Char {
  rng.choice(chars.char_list()) else panic("there are characters to choose from")
}

// Another way to type the same name.
fn retyped(name: Str, edit rng: random.Rng) -> Text {
  spelling = if rng.below(2) == 0 { unicode.nfc(name) } else { unicode.nfd(name) }
  var typed = a_few_of(spaces + invisibles, edit rng)
  for char in spelling.chars {
    if char == ' ' {
      typed.push_char(one_of(spaces, edit rng))
      typed.add(a_few_of(spaces + invisibles, edit rng))
    } else {
      typed.push_char(if rng.below(2) == 0 { char } else { unicode.upper_char(char) })
      typed.add(a_few_of(invisibles, edit rng))
    }
  }

  typed + a_few_of(spaces + invisibles, edit rng)
}

// These are all different branches.
table Place  | spelling: Str {
  north_east | "north east"
  northeast  | "northeast"
  hyphenated | "north-east"
  accented   | "évry"
  plain      | "evry"
}

test "a file is refused just if a branch is repeated, however and wherever it's typed" (
  first: Place,
  others: [Place?; 4],
  seed: Int,
) {
  places = [first] + others.filter_map(other => other)
  var rng = random.new(seed), text = "branch,members\n", branches = List<Branch>()
  for place in places {
    typed = retyped(place.spelling, edit rng)
    text.add("{typed},1\n")
    branches.push(Branch { name: unicode.trim(typed), members: 1 })
  }

  for at, place in places {
    if places[..at].has(place) {
      expect answer_for(text) == :refused(at + 2, "{branches[at].name} is listed twice")
      return
    }
  }

  expect answer_for(text) == accepted(branches)
}

// The name in capitals and in small letters, by the usual rules and by the Turkish ones.
fn cases_of(name: Str) -> List<Text> {
  [
    unicode.upper(name),
    unicode.lower(name),
    unicode.upper(name.replace("i", "İ")),
    unicode.lower(name.replace("I", "ı").replace("İ", "i")),
  ]
}

fn check_every_case_repeats(name: Str) {
  for spelling in [unicode.nfc(name), unicode.nfd(name)] {
    for recased in cases_of(spelling) {
      for repeat in [unicode.nfc(recased), unicode.nfd(recased)] {
        expect answer_for("branch,members\n{name},1\n{repeat},1")
          == :refused(3, "{repeat} is listed twice")
      }
    }
  }
}

test "no letter in Unicode makes a new branch by changing its case" {
  for code in u32(0)..=0x10ffff {
    letter = Char.of(code) else continue
    if unicode.is_upper(letter) or unicode.is_lower(letter) { check_every_case_repeats("{letter}") }
  }
}

test "no name with accents on its letters makes a new branch by changing its case" (seed: Int) {
  var rng = random.new(seed), name = ""
  for _ in 0..3 {
    name.push_char(one_of("iIİıíÏįịzŞ", edit rng))
    name.add(a_few_of("\u{301}\u{307}\u{323}\u{328}", edit rng))
  }

  check_every_case_repeats(name)
}

test "the four i's are one letter, and every other accent counts" {
  letters: List<List<Text>> = [
    ["i", "I", "İ", "ı", "I\u{307}", "i\u{307}", "ı\u{307}", "I\u{200b}\u{307}"],
    ["í", "Í", "ı\u{301}", "İ\u{301}"],
    ["ị", "İ\u{323}", "I\u{323}\u{307}"],
    ["í\u{307}"],  // This dot is on the accent.
    ["ï"],
    ["iz"],
    ["iż", "İZ\u{307}"],
  ]
  for i, spellings in letters {
    for j, others in letters {
      for first in spellings {
        for second in others {
          answer = answer_for("branch,members\nV{first}k,1\nV{second}k,1")
          if i == j {
            expect answer == :refused(3, "V{second}k is listed twice")
          } else {
            expect answer is :accepted(_)
          }
        }
      }
    }
  }
}

test "a name that's only spaces and invisible characters is no name" (seed: Int) {
  var rng = random.new(seed)
  expect answer_for("branch,members\n{retyped("", edit rng)},1")
    == :refused(2, "the branch has no name")
}

test "a name with a line break, a direction mark or another control character is refused" {
  expect answer_for("branch,members\n\"A{each("\nB", "\u{200f}", "\u{202a}", "\tB", "\u{1b}")}\",1")
    == :refused(2, "the branch's name has a control character in it")
  expect answer_for("branch,members\n\"\tA\n\",1") == accepted([Branch { name: "A", members: 1 }])
}

const totals_names = ["total", "totals", "subtotal", "grand total"]

test "a totals row is refused, whatever its name's form, its figures and its line" (seed: Int) {
  advice = "looks like a totals row, so remove it or rename the branch"
  var rng = random.new(seed)

  // The last three of these make the row too long or too short.
  for figures in [",150,", ",7,1", ",,", ",#REF!,x", ",\"1,500\",", ",1,500,", ",150", ""] {
    for name in totals_names {
      for colon in ["", ":", " :"] {
        typed = retyped(name + colon, edit rng)
        var rows: List<Text> = ["A,100,", "B,50,"]
        at = rng.below(3)
        rows.insert(at, typed + figures)
        expect answer_for("branch,members,cap\n{rows.join("\n")}")
          == :refused(at + 2, "{unicode.trim(typed)} {advice}")
      }
    }
  }
}

test "a name that only resembles a totals row's is an ordinary branch" (seed: Int) {
  var rng = random.new(seed)
  for name in ["total energy", "total: north", "east total", "totalston", "grand", "sub total"] {
    typed = retyped(name, edit rng)
    expect answer_for("branch,members\n{typed},1")
      == accepted([Branch { name: unicode.trim(typed), members: 1 }])
  }
}

const blank_chars = spaces + invisibles

// Two branches and an empty row, with that many blank columns put in anywhere.
fn cells_with_blank_columns(count: Size, edit rng: random.Rng) -> List<List<Text>> {
  var cells: List<List<Text>> = [
    ["branch", "members", "cap"],
    ["A", "100", ""],
    ["", "", ""],
    ["B", "50", "2"],
  ]
  for _ in 0..count {
    at = rng.below(cells[0].size + 1)
    for edit row in cells { row.insert(at, a_few_of(blank_chars, edit rng)) }
  }

  cells
}

type FewColumns = Int where 1 <= it <= 20

test "blank columns make no difference, wherever they stand" (
  count: FewColumns,
  separator: Separator,
  seed: Int,
) {
  var rng = random.new(seed)
  expect answer_for(file_of(cells_with_blank_columns(count, edit rng), separator))
    == accepted([Branch { name: "A", members: 100 }, Branch { name: "B", members: 50, cap: 2 }])
}

test "nothing under a blank heading is dropped, and the first is reported" (
  count: FewColumns,
  separator: Separator,
  seed: Int,
) {
  var rng = random.new(seed)
  blank = cells_with_blank_columns(count, edit rng)
  for column, heading in blank[0] {
    if heading is "branch" | "members" | "cap" { continue }

    // This fills the column from the bottom up.
    var cells = copy blank
    for (at, typed) in [(3, "0"), (2, "a note"), (1, "-")] {
      cells[at][column] = typed
      expect answer_for(file_of(cells, separator))
        == :refused(at + 1, "\"{typed}\" is in a column with no heading")
    }
  }
}

// A good table, and one for each kind of mistake. They're written with commas, and a ~ stands for
// a separator that the file doesn't use.
const tables = [
  "branch,members,minimum,cap,held\nA,5,1,,2\nB,3,,4,",
  "members,,branch\n5,,A~ B~ C\n3,,D~ E~ F",
  "branch,members\nA,5\n,\nB,3",
  "name,count\nA,5",
  "branch,members,notes~ if any\nA,5,",
  "branch,cap\nA,5",
  "branch,members,cap,cap\nA,5,,",
  "branch,members",
  "branch,members\nA,5\nB,3\na,1",
  "branch,members\nA,5\nTotal,5",
  "branch,members\nA,5\n,3",
  "branch,members\nA,5\nB,",
  "branch,members,cap\nA,5,1 0",
  "branch,members,\nA,5,x",
  "branch,members,cap\nA,5,\nB,3",
  "branch,members\nA,5\nB",
  "branch,members\nA,5,\nB,3",
  "branch,members\nA,5\n\"B,3",
]

fn cells_of(table: Str, separator: Separator) -> List<List<Text>> {
  unused = if separator is :comma { ";" } else { "," }
  table.lines().map(line => line.split(',').map(cell => cell.replace("~", unused)))
}

fn blank_row(width: Size, separator: Separator, edit rng: random.Rng) -> Text {
  cells = List.filled_by(width, _ => {
    blank = a_few_of(blank_chars, edit rng)
    if rng.below(4) == 0 { "\"{blank}\"" } else { blank }
  })

  cells.join(separator.mark()) + if rng.below(2) == 0 { "\n" } else { "\r\n" }
}

// There may be more than the 20 rows that the CSV library guesses a separator from.
fn blank_rows(separator: Separator, edit rng: random.Rng) -> Text {
  List.filled_by(rng.below(50), _ => blank_row(rng.below(8), separator, edit rng)).join("")
}

test "blank rows of any width, anywhere, change nothing but a line's number" (
  separator: Separator,
  seed: Int,
) {
  var rng = random.new(seed)
  for table in tables {
    cells = cells_of(table, separator)
    var text = "", new_lines = List<Int>()
    for row in cells {
      text.add(blank_rows(separator, edit rng))
      new_lines.push(text.count("\n") + 1)
      text.add(row.join(separator.mark()) + "\n")
    }

    // An open quote would take in the rows below it.
    if not table.has('"') { text.add(blank_rows(separator, edit rng)) }

    var expected = answer_for(file_of(cells, separator))
    if edit expected is :refused(line, _) { line = new_lines[line - 1] }
    expect answer_for(text) == expected
  }
}

test "a blank row above the header may have another separator than the table" {
  blank = each(" ", `""`)
  above = file_of(List.filled(30, ["", blank, ""]), each(Separator.all))
  table = file_of([["branch", "members"], ["A", "5"]], each(Separator.all))
  expect answer_for("{above}\n{table}") == accepted([Branch { name: "A", members: 5 }])
}

test "nothing that's typed above the header is skipped" {
  typed = each("council 2027", "-", "0", ";")
  expect answer_for(",\n,{typed}\nbranch,members\nA,5") == unknown_column(2, typed)
}

test "a file with nothing but blanks is refused" (separator: Separator, seed: Int) {
  var rng = random.new(seed)
  expect answer_for(blank_rows(separator, edit rng))
    == :refused(1, "there's no column named branch")
}

test "a row of empty quotes is blank, though it's broken CSV with any separator but its own" {
  expect answer_for("\"\"|\"\"\n") == :refused(1, "there's no column named branch")
}

test "any blank cell reads as an empty one, wherever it stands" (separator: Separator, seed: Int) {
  var rng = random.new(seed)
  for table in tables {
    var cells = cells_of(table, separator)
    expected = answer_for(file_of(cells, separator))
    for edit row in cells {
      for edit cell in row {
        if cell == "" { cell = a_few_of(blank_chars, edit rng) }
      }
    }

    expect answer_for(file_of(cells, separator)) == expected
  }
}

test "no other character makes a blank cell, even if it's invisible" {
  cell = each("\u{200e}", "\u{fe0f}", "\u{34f}", "\u{2061}", "\u{0}", "-")
  expect answer_for("branch,members,cap\nA,5,{cell}") == not_a_count(2, "cap", cell)
}

test "spaces and invisible characters around a heading or a count change nothing" (
  separator: Separator,
  seed: Int,
) {
  var rng = random.new(seed)
  for table in tables {
    var cells = cells_of(table, separator)
    expected = answer_for(file_of(cells, separator))
    headings = copy cells[0]

    // A tab is a space too, unless it's the separator.
    padding = if separator is :tab {
      blank_chars
    } else if rng.below(2) == 0 {
      blank_chars + "\t"
    } else {
      "\t"
    }

    for line, edit row in cells {
      for at, edit cell in row {
        if line == 0 or headings.get(at) is some("members" | "minimum" | "cap" | "held") {
          cell = a_few_of(padding, edit rng) + cell + a_few_of(padding, edit rng)
        }
      }
    }

    expect answer_for(file_of(cells, separator)) == expected
  }
}

test "stray tabs aren't taken for the separator, even if no column is known" {
  expect answer_for("\tbranch\t,\tmembers\t\nA,\t5\t")
    == accepted([Branch { name: "A", members: 5 }])
  expect answer_for("name,\tcount\t\nA,\t5\t") == answer_for("name,count\nA,5")
}

test "a header with no known column is refused for its first heading" {
  expect answer_for(file_of([["name", "count"], ["A", "5"]], each(Separator.all)))
    == unknown_column(1, "name")
}

test "a comma in a wrong heading isn't taken for the separator" {
  expect answer_for("branch;members;minimum, cap\nA;5;1") == unknown_column(1, "minimum, cap")
}

test "a space or an invisible character inside a heading or a count is refused" {
  for char in blank_chars.chars {
    expect answer_for("branch,mem{char}bers\nA,5") == unknown_column(1, "mem{char}bers")
    expect answer_for("branch,members\nA,1{char}000") == not_a_count(2, "members", "1{char}000")
  }
}

test "a row with anything in it still needs as many cells as the header" {
  expect answer_for("branch,members\nA,5\n{each("B", ",,3", "B,3, ", ";")}") == wrong_cell_count(3)
}

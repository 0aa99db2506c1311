// Files for the tests, and what reading one comes to.
import random
import ./council { Branch }
import ./roster { Roster }

// A refusal has its line, and the rest of its message.
pub type Answer = accepted(Roster) | refused(Int, Text)

pub fn answer_for(file: Str) -> Answer {
  found = roster.read(file) catch e {
    detail = e.reason().strip_prefix("line {e.line}: ") else panic("a message starts with its line")
    return :refused(e.line, detail)
  }

  :accepted(found)
}

pub fn accepted(take branches: List<Branch>, has_held_column: Bool = false) -> Answer {
  :accepted(Roster { branches, has_held_column })
}

pub fn unknown_column(line: Int, heading: Str) -> Answer {
  :refused(line, "the column \"{heading}\" isn't branch, members, minimum, cap or held")
}

pub fn not_a_count(line: Int, column: Str, cell: Str) -> Answer {
  :refused(line, "{column} has to be a whole number from 0 to 9223372036854775807, not \"{cell}\"")
}

pub fn wrong_cell_count(line: Int) -> Answer {
  :refused(line, "a row has a different number of cells than the header")
}

pub type Separator = comma | semicolon | tab | bar

pub fn Separator.mark(self) -> Str { [",", ";", "\t", "|"][Int(self)] }

pub fn file_of(cells: [List<Text>], separator: Separator) -> Text {
  cells.map(row => row.join(separator.mark())).join("\n")
}

// A good table, and one for each kind of mistake. They're written with commas, and a ~ stands for
// a separator that the file doesn't use.
pub const tables = [
  "branch,members,minimum,cap,held\nA,5,1,,2\nB,3,,4,",
  "members,,branch\n5,,A~ B~ C\n3,,D~ E~ F",
  "branch,members\nA,5\n,\nB,3",
  "name,count\nA,5",
  "branch,members,notes~ if any\nA,5,",
  "branch,cap\nA,5",
  "branch,members,cap,cap\nA,5,,",
  "branch,members",
  "branch,members\nA,5\nB,3\na,1",
  "branch,members\nA,5\nTotal,5",
  "branch,members\nA,5\n,3",
  "branch,members\nA,5\nB,",
  "branch,members,cap\nA,5,1 0",
  "branch,members,\nA,5,x",
  "branch,members,cap\nA,5,\nB,3",
  "branch,members\nA,5\nB",
  "branch,members\nA,5,\nB,3",
  "branch,members\nA,5\n\"B,3",
]

pub fn cells_of(table: Str, separator: Separator) -> List<List<Text>> {
  unused = if separator is :comma { ";" } else { "," }
  table.lines().map(line => line.split(',').map(cell => cell.replace("~", unused)))
}

pub const invisibles = "\u{ad}\u{200b}\u{200c}\u{200d}\u{2060}\u{feff}"

pub const spaces = " \u{a0}\u{1680}\u{2000}\u{2001}\u{2002}\u{2003}\u{2004}\u{2005}\u{2006}\u{2007}"
  + "\u{2008}\u{2009}\u{200a}\u{202f}\u{205f}\u{3000}"

pub const blank_chars = spaces + invisibles

// Up to two of the characters.
pub fn a_few_of(chars: Str, edit rng: random.Rng) -> Text {
  var text = ""
  for _ in 0..rng.below(3) { text.push_char(one_of(chars, edit rng)) }
  text
}

pub fn one_of(chars: Str, edit rng: random.Rng) -> Char {
  rng.choice(chars.char_list()) else panic("there are characters to choose from")
}

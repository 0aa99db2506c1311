// Reads the secretary's list of branches, which is CSV with a header row.
import csv
import unicode
import ./blanks { is_blank_cell, unpadded }
import ./council { Branch, Count }
import ./names { is_totals_name, key_for }

type Column = branch | members | minimum | cap | held

pub type Mistake =
  | not_csv(csv.ErrorKind)
  | unknown_column(Text)
  | missing_column(Text)
  | no_heading(cell: Text)
  | no_branches
  | blank_name
  | unprintable_name
  | repeated_name(Text)
  | totals_row(Text)
  | not_a_count(column: Text, cell: Text)

pub data RosterError { line: Int, mistake: Mistake }

pub fn RosterError.reason(self) -> Text {
  detail = match @mistake {
    :not_csv(kind) => "{kind.message()}"
    :unknown_column(name) => "the column \"{name}\" isn't branch, members, minimum, cap or held"
    :missing_column(name) => "there's no column named {name}"
    :no_heading(cell) => "\"{cell}\" is in a column with no heading"
    :no_branches => "no branches follow the header"
    :blank_name => "the branch has no name"
    :unprintable_name => "the branch's name has a control character in it"
    :repeated_name(name) => "{name} is listed twice"
    :totals_row(name) => "{name} looks like a totals row, so remove it or rename the branch"
    :not_a_count(column, cell) =>
      "{column} has to be a whole number from 0 to {Int.max_value()}, not \"{cell}\""
  }

  "line {@line}: {detail}"
}

// No branch is counted twice, wherever its rows stand.
spec fn has_no_repeats(branches: [Branch]) -> Bool {
  every i in 0..branches.size {
    every j in 0..i { key_for(branches[i].name) != key_for(branches[j].name) }
  }
}

spec fn has_no_totals(branches: [Branch]) -> Bool {
  every branch in branches { not is_totals_name(branch.name) }
}

pub fn read(text: Str) -> List<Branch> {
  claim if succeeds { has_no_repeats(result) and has_no_totals(result) }

  read_rows(with_top_rows_emptied(text)) catch csv.ParseError(e) {
    fail RosterError { line: e.line, mistake: :not_csv(e.kind) }
  }
}

fn read_rows(text: Str) -> List<Branch> {
  claim if succeeds { has_no_repeats(result) and has_no_totals(result) }

  var sheet = Sheet(text), branches = List<Branch>(), keys = Set<Text>()
  header_line = sheet.rows.line
  while next_filled_row(edit sheet.rows) {
    invariant every branch in branches { keys.has(key_for(branch.name)) }

    check_row(sheet)
    branch = read_branch(sheet)
    if not keys.add(key_for(branch.name)) { fail error_at(sheet, :repeated_name(branch.name)) }

    branches.push(branch)
  }

  if branches.is_empty() {
    fail RosterError { line: header_line, mistake: :no_branches }
  }

  branches
}

// `csv.named_reader` won't do, since it refuses a row of the wrong length before its name is seen.
type Sheet { rows: csv.Reader, headings: List<Text> }

// Reads the header.
fn Sheet.new(text: Str) -> Sheet {
  var rows = csv.reader(text, separator_of(text))
  if not next_filled_row(edit rows) {
    fail RosterError { line: 1, mistake: :missing_column(Column.branch.name) }
  }

  headings = rows.row.map(heading_in)
  sheet = Sheet { rows, headings }
  check_header(sheet)
  sheet
}

// A tab comes last, since it may only be a space beside the real separator.
const separators: [csv.Separator; 4] = [',', ';', '|', '\t']

// The header decides, since blank rows and stray tabs can mislead `csv.guess_separator`.
fn separator_of(text: Str) -> csv.Separator {
  var best: csv.Separator? = none, most = 0
  for separator in separators {
    count = known_headings(text, separator)
    if count > most {
      best = separator
      most = count
    }
  }

  if best is some(separator) { return separator }

  // The file will be refused, so this only affects the message.
  filled = text.lines().filter(line => not is_blank_line(line))
  csv.guess_separator(filled.map(without_stray_tabs).join("\n"))
}

fn known_headings(text: Str, separator: csv.Separator) -> Size {
  var rows = csv.reader(text, separator)
  has_header = next_filled_row(edit rows) catch _ { false }
  if not has_header { return 0 }
  rows.row.count(cell => Column.from_name(heading_in(cell)) is not none)
}

// A tab that's beside another separator, or at either end of the line, is only a space.
fn without_stray_tabs(line: Str) -> Text {
  var tidy: Text = line
  for mark in [",", ";", "|"] {
    tidy = tidy.split_text(mark).map(cell => unpadded(cell)).join(mark)
  }

  tidy
}

// The blank rows above the header may have any separator, so no one reader could skip them all.
// They're left as empty lines, which a reader skips but still counts.
fn with_top_rows_emptied(text: Str) -> Text {
  var lines = text.split('\n').list()
  for edit line in lines {
    if not is_blank_line(line.trim_suffix("\r")) { break }
    line = ""
  }

  lines.join("\n")
}

fn is_blank_line(line: Str) -> Bool {
  separators.any(separator => {
    var rows = csv.reader(line, separator)
    is_filled = next_filled_row(edit rows) catch _ { true }
    not is_filled
  })
}

// Returns false if only rows of blanks are left.
fn next_filled_row(edit rows: csv.Reader) -> Bool {
  while rows.next() {
    if not rows.row.all(is_blank_cell) { return true }
  }

  false
}

fn heading_in(cell: Str) -> Text { unpadded(cell).lower_ascii() }

fn check_header(sheet: Sheet) {
  named = sheet.headings.filter(heading => heading != "")
  if Set.of(named).size < named.size { fail error_at(sheet, :not_csv(:duplicate_column)) }

  // Skipping a column such as "max" would silently drop the limits in it.
  if named.first_where(name => Column.from_name(name) is none) is some(name) {
    fail error_at(sheet, :unknown_column(name))
  }

  for column in [Column.branch, Column.members] {
    if not named.has(column.name) { fail error_at(sheet, :missing_column(column.name)) }
  }
}

// Refuses a row that can't be a branch.
fn check_row(sheet: Sheet) {
  claim if succeeds { not is_totals_name(cell_in(sheet, :branch)) }

  // This comes first, since figures such as 1,500 give a totals row too many cells.
  name = cell_in(sheet, :branch)
  if is_totals_name(name) { fail error_at(sheet, :totals_row(name)) }

  if sheet.rows.row.size != sheet.headings.size {
    fail error_at(sheet, :not_csv(:wrong_cell_count))
  }

  for at, cell in sheet.rows.row {
    if sheet.headings[at] == "" and not is_blank_cell(cell) {
      fail error_at(sheet, :no_heading(unicode.trim(cell)))
    }
  }
}

fn read_branch(sheet: Sheet) -> Branch {
  claim if succeeds { result.name == cell_in(sheet, :branch) }

  name = cell_in(sheet, :branch)
  if is_blank_cell(name) { fail error_at(sheet, :blank_name) }
  if name.chars.any(char => char.is_unsafe_to_print()) { fail error_at(sheet, :unprintable_name) }

  Branch {
    name,
    members: count_in(sheet, :members),
    minimum: count_or_zero_in(sheet, :minimum),
    cap: if is_blank_cell(cell_in(sheet, :cap)) { none } else { count_in(sheet, :cap) },
    held: if sheet.headings.has(Column.held.name) { count_or_zero_in(sheet, :held) } else { none },
  }
}

// A column that the file or the row leaves out reads as blank.
fn cell_in(sheet: Sheet, column: Column) -> Text {
  at = sheet.headings.find(column.name) else return ""
  unicode.trim(sheet.rows.row.get(at) else return "")
}

fn count_in(sheet: Sheet, column: Column) -> Count {
  cell = unpadded(cell_in(sheet, column))
  cell.parse_digits(10) else fail error_at(sheet, :not_a_count(column.name, cell))
}

fn count_or_zero_in(sheet: Sheet, column: Column) -> Count {
  if is_blank_cell(cell_in(sheet, column)) { 0 } else { count_in(sheet, column) }
}

fn error_at(sheet: Sheet, take mistake: Mistake) -> RosterError {
  RosterError { line: sheet.rows.line, mistake }
}

// Turns the rows of the secretary's file into branches, or says which line is wrong.
import csv
import unicode
import ./blanks { is_blank_cell, unpadded }
import ./council { Branch, Count }
import ./header { Table }
import ./names { is_totals_name, key_for }
import ./sheet { Sheet }

type Column = branch | members | minimum | cap | held

// Without a `held` column the sitting council isn't known, and each branch's `held` is 0.
pub data Roster { branches: List<Branch>, has_held_column: Bool = false }

pub type Mistake =
  | not_csv(csv.ErrorKind)
  | unknown_column(Text)
  | missing_column(Text)
  | no_heading(cell: Text)
  | no_branches
  | blank_name
  | unprintable_name
  | repeated_name(Text)
  | totals_row(Text)
  | not_a_count(column: Text, cell: Text)

pub data RosterError { line: Int, mistake: Mistake }

pub fn RosterError.reason(self) -> Text {
  detail = match @mistake {
    :not_csv(kind) => "{kind.message()}"
    :unknown_column(name) => "the column \"{name}\" isn't branch, members, minimum, cap or held"
    :missing_column(name) => "there's no column named {name}"
    :no_heading(cell) => "\"{cell}\" is in a column with no heading"
    :no_branches => "no branches follow the header"
    :blank_name => "the branch has no name"
    :unprintable_name => "the branch's name has a control character in it"
    :repeated_name(name) => "{name} is listed twice"
    :totals_row(name) => "{name} looks like a totals row, so remove it or rename the branch"
    :not_a_count(column, cell) =>
      "{column} has to be a whole number from 0 to {Int.max_value()}, not \"{cell}\""
  }

  "line {@line}: {detail}"
}

// No branch is counted twice, wherever its rows stand.
spec fn has_no_repeats(branches: [Branch]) -> Bool {
  every i in 0..branches.size {
    every j in 0..i { key_for(branches[i].name) != key_for(branches[j].name) }
  }
}

spec fn has_no_totals(branches: [Branch]) -> Bool {
  every branch in branches { not is_totals_name(branch.name) }
}

pub fn read(file: Str) -> Roster {
  claim if succeeds {
    has_no_repeats(result.branches) and has_no_totals(result.branches)
  }

  table = header.find_table(file, Column.all.map(column => column.name))
  read_table(table) catch csv.ParseError(e) {
    fail RosterError { line: e.line, mistake: :not_csv(e.kind) }
  }
}

fn read_table(table: Table) -> Roster {
  claim if succeeds {
    has_no_repeats(result.branches) and has_no_totals(result.branches)
  }

  var sheet = Sheet(table.text, table.separator), branches = List<Branch>(), keys = Set<Text>()
  check_header(sheet)
  header_line = sheet.rows.line
  while sheet.next_row() {
    invariant every branch in branches { keys.has(key_for(branch.name)) }

    check_row(sheet)
    branch = read_branch(sheet)
    if not keys.add(key_for(branch.name)) { fail error_at(sheet, :repeated_name(branch.name)) }

    branches.push(branch)
  }

  if branches.is_empty() {
    fail RosterError { line: header_line, mistake: :no_branches }
  }

  Roster { branches, has_held_column: sheet.headings.has(Column.held.name) }
}

fn check_header(sheet: Sheet) {
  if sheet.headings.is_empty() {
    fail RosterError { line: 1, mistake: :missing_column(Column.branch.name) }
  }

  named = sheet.headings.filter(heading => heading != "")
  if Set.of(named).size < named.size { fail error_at(sheet, :not_csv(:duplicate_column)) }

  // Skipping a column such as "max" would silently drop the limits in it.
  if named.first_where(name => Column.from_name(name) is none) is some(name) {
    fail error_at(sheet, :unknown_column(name))
  }

  for column in [Column.branch, Column.members] {
    if not named.has(column.name) { fail error_at(sheet, :missing_column(column.name)) }
  }
}

// Refuses a row that can't be a branch.
fn check_row(sheet: Sheet) {
  claim if succeeds { not is_totals_name(name_in(sheet)) }

  // This comes first, since figures such as 1,500 give a totals row too many cells.
  name = name_in(sheet)
  if is_totals_name(name) { fail error_at(sheet, :totals_row(name)) }

  if sheet.rows.row.size != sheet.headings.size {
    fail error_at(sheet, :not_csv(:wrong_cell_count))
  }

  for at, cell in sheet.rows.row {
    if sheet.headings[at] == "" and not is_blank_cell(cell) {
      fail error_at(sheet, :no_heading(unicode.trim(cell)))
    }
  }
}

fn read_branch(sheet: Sheet) -> Branch {
  claim if succeeds { result.name == name_in(sheet) }

  name = name_in(sheet)
  if is_blank_cell(name) { fail error_at(sheet, :blank_name) }
  if name.chars.any(char => char.is_unsafe_to_print()) { fail error_at(sheet, :unprintable_name) }

  members =
    count_in(sheet, :members) else fail error_at(sheet, :not_a_count(Column.members.name, ""))
  Branch {
    name,
    members,
    minimum: count_in(sheet, :minimum) else 0,
    cap: count_in(sheet, :cap),
    held: count_in(sheet, :held) else 0,
  }
}

// A name is printed as it was typed, so it only loses the spaces at either end. Unlike a count, it
// keeps any invisible characters there, which `key_for` leaves out when names are compared.
fn name_in(sheet: Sheet) -> Text { unicode.trim(sheet.cell(Column.branch.name)) }

// Returns none if the cell is blank.
fn count_in(sheet: Sheet, column: Column) -> Count? {
  cell = unpadded(sheet.cell(column.name))
  if cell.is_empty() { return none }
  cell.parse_digits(10) else fail error_at(sheet, :not_a_count(column.name, cell))
}

fn error_at(sheet: Sheet, take mistake: Mistake) -> RosterError {
  RosterError { line: sheet.rows.line, mistake }
}

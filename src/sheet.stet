// A CSV table, read a row at a time. Its first row that isn't blank is the header.
import csv
import ./blanks { is_blank_cell, unpadded }

// `csv.named_reader` won't do, since it refuses a row of the wrong length before its name is seen.
pub type Sheet {
  pub readonly rows: csv.Reader,      // has the current row's cells and line
  pub readonly headings: List<Text>,  // unpadded and in lower case, or empty if every row is blank
}

// Reads as far as the header.
pub fn Sheet.new(text: Str, separator: csv.Separator) -> Sheet {
  var rows = csv.reader(text, separator)
  if not next_filled_row(edit rows) { return Sheet { rows, headings: [] } }

  headings = rows.row.map(cell => unpadded(cell).lower_ascii())
  Sheet { rows, headings }
}

// Returns false if only blank rows are left.
pub fn Sheet.next_row(edit self) -> Bool { next_filled_row(edit @rows) }

// The current row's cell, as it was typed. A column that the header or the row leaves out is empty.
pub fn Sheet.cell(self, heading: Str) -> Str {
  at = @headings.find(heading) else return ""
  @rows.row.get(at) else ""
}

// Whether a Sheet would skip all of the text. It doesn't skip broken CSV.
pub fn has_only_blank_rows(text: Str, separator: csv.Separator) -> Bool {
  var rows = csv.reader(text, separator)
  has_row = next_filled_row(edit rows) catch _ { true }
  not has_row
}

// This alone decides which rows are blank.
fn next_filled_row(edit rows: csv.Reader) -> Bool {
  while rows.next() {
    if not rows.row.all(is_blank_cell) { return true }
  }

  false
}

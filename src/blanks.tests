import random
import ./council { Branch }
import ./sample_files {
  Separator, a_few_of, accepted, answer_for, blank_chars, cells_of, file_of, not_a_count, tables,
  unknown_column, wrong_cell_count,
}

// ## Blank cells and padding

test "any blank cell reads as an empty one, wherever it stands" (separator: Separator, seed: Int) {
  var rng = random.new(seed)
  for table in tables {
    var cells = cells_of(table, separator)
    expected = answer_for(file_of(cells, separator))
    for edit row in cells {
      for edit cell in row {
        if cell == "" { cell = a_few_of(blank_chars, edit rng) }
      }
    }

    expect answer_for(file_of(cells, separator)) == expected
  }
}

test "no other character makes a blank cell, even if it's invisible" {
  cell = each("\u{200e}", "\u{fe0f}", "\u{34f}", "\u{2061}", "\u{0}", "-")
  expect answer_for("branch,members,cap\nA,5,{cell}") == not_a_count(2, "cap", cell)
}

test "spaces and invisible characters around a heading or a count change nothing" (
  separator: Separator,
  seed: Int,
) {
  var rng = random.new(seed)
  for table in tables {
    var cells = cells_of(table, separator)
    expected = answer_for(file_of(cells, separator))
    headings = copy cells[0]

    // A tab is a space too, unless it's the separator.
    padding = if separator is :tab {
      blank_chars
    } else if rng.below(2) == 0 {
      blank_chars + "\t"
    } else {
      "\t"
    }

    for line, edit row in cells {
      for at, edit cell in row {
        if line == 0 or headings.get(at) is some("members" | "minimum" | "cap" | "held") {
          cell = a_few_of(padding, edit rng) + cell + a_few_of(padding, edit rng)
        }
      }
    }

    expect answer_for(file_of(cells, separator)) == expected
  }
}

test "a space or an invisible character inside a heading or a count is refused" {
  for char in blank_chars.chars {
    expect answer_for("branch,mem{char}bers\nA,5") == unknown_column(1, "mem{char}bers")
    expect answer_for("branch,members\nA,1{char}000") == not_a_count(2, "members", "1{char}000")
  }
}

// ## Blank rows

fn blank_row(width: Size, separator: Separator, edit rng: random.Rng) -> Text {
  cells = List.filled_by(width, _ => {
    blank = a_few_of(blank_chars, edit rng)
    if rng.below(4) == 0 { "\"{blank}\"" } else { blank }
  })

  cells.join(separator.mark()) + if rng.below(2) == 0 { "\n" } else { "\r\n" }
}

// There may be more than the 20 rows that the CSV library guesses a separator from.
fn blank_rows(separator: Separator, edit rng: random.Rng) -> Text {
  List.filled_by(rng.below(50), _ => blank_row(rng.below(8), separator, edit rng)).join("")
}

test "blank rows of any width, anywhere, change nothing but a line's number" (
  separator: Separator,
  seed: Int,
) {
  var rng = random.new(seed)
  for table in tables {
    cells = cells_of(table, separator)
    var text = "", new_lines = List<Int>()
    for row in cells {
      text.add(blank_rows(separator, edit rng))
      new_lines.push(text.count("\n") + 1)
      text.add(row.join(separator.mark()) + "\n")
    }

    // An open quote would take in the rows below it.
    if not table.has('"') { text.add(blank_rows(separator, edit rng)) }

    var expected = answer_for(file_of(cells, separator))
    if edit expected is :refused(line, _) { line = new_lines[line - 1] }
    expect answer_for(text) == expected
  }
}

test "a row with anything in it still needs as many cells as the header" {
  expect answer_for("branch,members\nA,5\n{each("B", ",,3", "B,3, ", ";")}") == wrong_cell_count(3)
}

test "a file with nothing but blanks is refused" (separator: Separator, seed: Int) {
  var rng = random.new(seed)
  expect answer_for(blank_rows(separator, edit rng))
    == :refused(1, "there's no column named branch")
}

// ## Blank columns

// Two branches and an empty row, with that many blank columns put in anywhere.
fn cells_with_blank_columns(count: Size, edit rng: random.Rng) -> List<List<Text>> {
  var cells: List<List<Text>> = [
    ["branch", "members", "cap"],
    ["A", "100", ""],
    ["", "", ""],
    ["B", "50", "2"],
  ]
  for _ in 0..count {
    at = rng.below(cells[0].size + 1)
    for edit row in cells { row.insert(at, a_few_of(blank_chars, edit rng)) }
  }

  cells
}

type FewColumns = Int where 1 <= it <= 20

test "blank columns make no difference, wherever they stand" (
  count: FewColumns,
  separator: Separator,
  seed: Int,
) {
  var rng = random.new(seed)
  expect answer_for(file_of(cells_with_blank_columns(count, edit rng), separator))
    == accepted([Branch { name: "A", members: 100 }, Branch { name: "B", members: 50, cap: 2 }])
}

test "nothing under a blank heading is dropped, and the first is reported" (
  count: FewColumns,
  separator: Separator,
  seed: Int,
) {
  var rng = random.new(seed)
  blank = cells_with_blank_columns(count, edit rng)
  for column, heading in blank[0] {
    if heading is "branch" | "members" | "cap" { continue }

    // This fills the column from the bottom up.
    var cells = copy blank
    for (at, typed) in [(3, "0"), (2, "a note"), (1, "-")] {
      cells[at][column] = typed
      expect answer_for(file_of(cells, separator))
        == :refused(at + 1, "\"{typed}\" is in a column with no heading")
    }
  }
}

test "a blank heading excuses neither an unknown one nor a short row" {
  expect answer_for("branch,members,,max\nNorth,1,,") == unknown_column(1, "max")
  expect answer_for("branch,members,cap,\nNorth,1,200") == wrong_cell_count(2)
}

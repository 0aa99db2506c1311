// Finds the header of a CSV file, and the separator that it uses.
import csv
import ./blanks { unpadded }
import ./sheet { Sheet, has_only_blank_rows }

// What a Sheet needs to read the file. Each line has the same number in `text` as in the file.
pub data Table { text: Text, separator: csv.Separator }

// A tab comes last, since it may only be a space beside the real separator.
const separators: [csv.Separator; 4] = [',', ';', '|', '\t']

// The separator is the first of those that find the most `known` headings in the header.
pub fn find_table(file: Str, known: [Str]) -> Table {
  text = with_top_lines_emptied(file)
  var best: csv.Separator? = none, most = 0
  for separator in separators {
    sheet = Sheet(text, separator) catch csv.ParseError(_) { continue }
    count = sheet.headings.count(heading => known.has(heading))
    if count > most {
      best = separator
      most = count
    }
  }

  separator = best else separator_for_refusal(text)
  Table { text, separator }
}

// Until the separator is known, a line is blank if a Sheet would skip it with any of them.
fn is_blank_line(line: Str) -> Bool {
  separators.any(separator => has_only_blank_rows(line, separator))
}

// The blank lines above the header needn't use its separator, so its Sheet couldn't skip them all.
fn with_top_lines_emptied(file: Str) -> Text {
  var lines = file.split('\n').list()
  for edit line in lines {
    if not is_blank_line(line.trim_suffix("\r")) { break }
    line = ""
  }

  lines.join("\n")
}

// A file with no known heading will be refused, but its separator still decides what the message
// quotes: "name", and not "name;count". The library can guess it, once it's rid of what would
// mislead it, which is blank lines, and tabs that only pad a cell.
fn separator_for_refusal(text: Str) -> csv.Separator {
  var lines = List<Text>()
  for line in text.lines() {
    if is_blank_line(line) { continue }
    var tidy: Text = line
    for mark in [",", ";", "|"] { tidy = tidy.split_text(mark).map(unpadded).join(mark) }
    lines.push(tidy)
  }

  csv.guess_separator(lines.join("\n"))
}

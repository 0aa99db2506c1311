// The characters that can't be seen in a cell: spaces of any kind, and a few invisible ones.
import unicode

pub fn is_invisible(char: Char) -> Bool {
  char is '\u{ad}' | '\u{200b}'..='\u{200d}' | '\u{2060}' | '\u{feff}'
}

pub fn unpadded(cell: Str) -> Str {
  unicode.trim_where(cell, char => char.is_space() or is_invisible(char))
}

// `Str.is_blank` won't do, since it doesn't count a soft hyphen.
pub fn is_blank_cell(cell: Str) -> Bool { unpadded(cell).is_empty() }

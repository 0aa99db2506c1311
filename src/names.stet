// Which names match, in the file or after --winner.
import unicode
import ./blanks { is_invisible }

// Two names are the same if their keys are. A key is only for comparing, and is never printed.
pub fn key_for(name: Str) -> Text {
  var visible = ""
  for char in name.chars {
    if not is_invisible(char) { visible.push_char(char) }
  }

  with_plain_i(unicode.name_key(unicode.words(visible).join(" ")))
}

const dot_above = '\u{307}'

// Turkish pairs i with İ and ı with I, where `name_key` pairs i with I. So all four have to be one
// letter. The key is already in lower case, in which İ is an i and a separate dot.
fn with_plain_i(key: Str) -> Text {
  var plain = "", is_on_i = false
  for char in unicode.nfd(key).chars {
    if char is 'i' | 'ı' {
      plain.push('i')
      is_on_i = true
    } else if not (is_on_i and char == dot_above) {
      plain.push_char(char)
      is_on_i = is_on_i and sorts_before_dot(char)
    }
  }

  plain
}

// NFD puts some accents, such as those below a letter, between the letter and its dot.
fn sorts_before_dot(char: Char) -> Bool { unicode.nfd("{dot_above}{char}") == "{char}{dot_above}" }

pub fn is_totals_name(name: Str) -> Bool {
  key_for(name).trim_suffix(":").trim_end() is "total" | "totals" | "subtotal" | "grand total"
}

import random
import ./council { Branch }
import ./sample_files { a_few_of, accepted, answer_for, blank_chars, invisibles, one_of, spaces }

// Another way to type the same name.
fn retyped(name: Str, edit rng: random.Rng) -> Text {
  spelling = if rng.below(2) == 0 { unicode.nfc(name) } else { unicode.nfd(name) }
  var typed = a_few_of(blank_chars, edit rng)
  for char in spelling.chars {
    if char == ' ' {
      typed.push_char(one_of(spaces, edit rng))
      typed.add(a_few_of(blank_chars, edit rng))
    } else {
      typed.push_char(if rng.below(2) == 0 { char } else { unicode.upper_char(char) })
      typed.add(a_few_of(invisibles, edit rng))
    }
  }

  typed + a_few_of(blank_chars, edit rng)
}

test "a name that's only spaces and invisible characters is no name" (seed: Int) {
  var rng = random.new(seed)
  expect answer_for("branch,members\n{retyped("", edit rng)},1")
    == :refused(2, "the branch has no name")
}

// ## Repeated branches

// These are all different branches.
table Place  | spelling: Str {
  north_east | "north east"
  northeast  | "northeast"
  hyphenated | "north-east"
  accented   | "évry"
  plain      | "evry"
}

test "a file is refused just if a branch is repeated, however and wherever it's typed" (
  first: Place,
  others: [Place?; 4],
  seed: Int,
) {
  places = [first] + others.filter_map(other => other)
  var rng = random.new(seed), text = "branch,members\n", branches = List<Branch>()
  for place in places {
    typed = retyped(place.spelling, edit rng)
    text.add("{typed},1\n")
    branches.push(Branch { name: unicode.trim(typed), members: 1 })
  }

  for at, place in places {
    if places[..at].has(place) {
      expect answer_for(text) == :refused(at + 2, "{branches[at].name} is listed twice")
      return
    }
  }

  expect answer_for(text) == accepted(branches)
}

// The name in capitals and in small letters, by the usual rules and by the Turkish ones.
fn cases_of(name: Str) -> List<Text> {
  [
    unicode.upper(name),
    unicode.lower(name),
    unicode.upper(name.replace("i", "İ")),
    unicode.lower(name.replace("I", "ı").replace("İ", "i")),
  ]
}

fn check_every_case_repeats(name: Str) {
  for spelling in [unicode.nfc(name), unicode.nfd(name)] {
    for recased in cases_of(spelling) {
      for repeat in [unicode.nfc(recased), unicode.nfd(recased)] {
        expect answer_for("branch,members\n{name},1\n{repeat},1")
          == :refused(3, "{repeat} is listed twice")
      }
    }
  }
}

test "no letter in Unicode makes a new branch by changing its case" {
  for code in u32(0)..=0x10ffff {
    letter = Char.of(code) else continue
    if unicode.is_upper(letter) or unicode.is_lower(letter) { check_every_case_repeats("{letter}") }
  }
}

test "no name with accents on its letters makes a new branch by changing its case" (seed: Int) {
  var rng = random.new(seed), name = ""
  for _ in 0..3 {
    name.push_char(one_of("iIİıíÏįịzŞ", edit rng))
    name.add(a_few_of("\u{301}\u{307}\u{323}\u{328}", edit rng))
  }

  check_every_case_repeats(name)
}

test "the four i's are one letter, and every other accent counts" {
  letters: List<List<Text>> = [
    ["i", "I", "İ", "ı", "I\u{307}", "i\u{307}", "ı\u{307}", "I\u{200b}\u{307}"],
    ["í", "Í", "ı\u{301}", "İ\u{301}"],
    ["ị", "İ\u{323}", "I\u{323}\u{307}"],
    ["í\u{307}"],  // This dot is on the accent.
    ["ï"],
    ["iz"],
    ["iż", "İZ\u{307}"],
  ]
  for i, spellings in letters {
    for j, others in letters {
      for first in spellings {
        for second in others {
          answer = answer_for("branch,members\nV{first}k,1\nV{second}k,1")
          if i == j {
            expect answer == :refused(3, "V{second}k is listed twice")
          } else {
            expect answer is :accepted(_)
          }
        }
      }
    }
  }
}

// ## Totals rows

const totals_names = ["total", "totals", "subtotal", "grand total"]

test "a totals row is refused, whatever its name's form, its figures and its line" (seed: Int) {
  advice = "looks like a totals row, so remove it or rename the branch"
  var rng = random.new(seed)

  // The last three of these make the row too long or too short.
  for figures in [",150,", ",7,1", ",,", ",#REF!,x", ",\"1,500\",", ",1,500,", ",150", ""] {
    for name in totals_names {
      for colon in ["", ":", " :"] {
        typed = retyped(name + colon, edit rng)
        var rows: List<Text> = ["A,100,", "B,50,"]
        at = rng.below(3)
        rows.insert(at, typed + figures)
        expect answer_for("branch,members,cap\n{rows.join("\n")}")
          == :refused(at + 2, "{unicode.trim(typed)} {advice}")
      }
    }
  }
}

test "a name that only resembles a totals row's is an ordinary branch" (seed: Int) {
  var rng = random.new(seed)
  for name in ["total energy", "total: north", "east total", "totalston", "grand", "sub total"] {
    typed = retyped(name, edit rng)
    expect answer_for("branch,members\n{typed},1")
      == accepted([Branch { name: unicode.trim(typed), members: 1 }])
  }
}

import ./council { Branch }
import ./sample_files { Separator, accepted, answer_for, file_of, unknown_column }

// ## Above the header

test "a blank row above the header may have another separator than the table" {
  blank = each(" ", `""`)
  above = file_of(List.filled(30, ["", blank, ""]), each(Separator.all))
  table = file_of([["branch", "members"], ["A", "5"]], each(Separator.all))
  expect answer_for("{above}\n{table}") == accepted([Branch { name: "A", members: 5 }])
}

test "a row of empty quotes is blank, though it's broken CSV with any separator but its own" {
  expect answer_for("\"\"|\"\"\n") == :refused(1, "there's no column named branch")
}

test "nothing that's typed above the header is skipped" {
  typed = each("council 2027", "-", "0", ";")
  expect answer_for(",\n,{typed}\nbranch,members\nA,5") == unknown_column(2, typed)
}

// ## The separator

test "stray tabs aren't taken for the separator, even if no column is known" {
  expect answer_for("\tbranch\t,\tmembers\t\nA,\t5\t")
    == accepted([Branch { name: "A", members: 5 }])
  expect answer_for("name,\tcount\t\nA,\t5\t") == answer_for("name,count\nA,5")
}

test "a comma in a wrong heading isn't taken for the separator" {
  expect answer_for("branch;members;minimum, cap\nA;5;1") == unknown_column(1, "minimum, cap")
}

test "a header with no known column is refused for its first heading" {
  expect answer_for(file_of([["name", "count"], ["A", "5"]], each(Separator.all)))
    == unknown_column(1, "name")
}

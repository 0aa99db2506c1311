// Phrases that name several branches, for the report and for the refusal of a draw.
import ./council { Council, Count }

// Some of the council's branches have to be tied.
pub fn tie_text(council: Council, is_tied: [Bool], open_places: Count) -> Text {
  var names = List<Text>()
  for at, branch in council.branches {
    if is_tied[at] { names.push(branch.name) }
  }

  "{list_text(names)} are tied for {open_places.with_noun("place")}"
}

// Joins the items as in "A, B and C".
pub fn list_text(items: [Text]) -> Text {
  require items.size > 0

  last = items.size - 1
  if last == 0 { items[0] } else { "{items[..last].join(", ")} and {items[last]}" }
}

// The report that the secretary reads.
import unicode
import ./allocation { Allocation }
import ./council { Council }
import ./methods { Method, Share }

pub fn write(council: Council) -> Text {
  allocations = Method.all.map(method => Allocation.of(council, method))
  [places_section(council, allocations), ties_section(allocations)].join("\n")
}

fn places_section(council: Council, allocations: [Allocation]) -> Text {
  var rows: List<List<Text>> = [["Branch", "Members", "Minimum", "Cap"] + titles(allocations)]
  for at, branch in council.branches {
    minimum = if branch.minimum > 0 { branch.minimum.with_commas() } else { "" }
    cap = branch.cap.map(cap => cap.with_commas()) else ""
    shares = allocations.map(allocation => share_text(allocation.shares[at]))
    rows.push([branch.name, branch.members.with_commas(), minimum, cap] + shares)
  }

  totals = allocations.map(allocation => total_text(allocation))
  rows.push(["Total", council.members().with_commas(), "", ""] + totals)

  "Places in a council of {council.size.with_commas()}\n{table_text(rows)}"
}

fn total_text(allocation: Allocation) -> Text {
  won = allocation.shares.sum(share => share.places).with_commas()
  if allocation.open_places == 0 {
    won
  } else {
    "{won} + {allocation.open_places.with_commas()} tied"
  }
}

fn ties_section(allocations: [Allocation]) -> Text {
  var lines = List<Text>()
  for allocation in allocations {
    if allocation.open_places == 0 { continue }
    var names = List<Text>()
    for at, share in allocation.shares {
      if share.is_tied { names.push(allocation.council.branches[at].name) }
    }

    places = allocation.open_places.with_noun("place")
    lines.push("{allocation.method.title}: {list_text(names)} are tied for {places}.")
  }

  section("Exact ties, which the association has to settle", lines, "There are none.")
}

fn share_text(share: Share) -> Text {
  places = share.places.with_commas()
  if share.is_tied { "{places} or {share.most().with_commas()}" } else { places }
}

fn titles(allocations: [Allocation]) -> List<Text> {
  allocations.map(allocation => "{allocation.method.title}")
}

// The first column has names, and the others have numbers.
fn table_text(rows: [List<Text>]) -> Text {
  alignments = List.filled_by(rows[0].size, at => if at == 0 { unicode.Align.left } else { :right })
  unicode.format_table(rows, alignments)
}

fn list_text(items: [Text]) -> Text {
  require items.size > 0

  last = items.size - 1
  if last == 0 { items[0] } else { "{items[..last].join(", ")} and {items[last]}" }
}

fn section(heading: Str, lines: [Text], if_empty: Str) -> Text {
  "{heading}\n  {if lines.is_empty() { "{if_empty}" } else { lines.join("\n  ") }}\n"
}

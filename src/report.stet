// The report that the secretary reads.
import unicode
import ./allocation { Allocation }
import ./contests { Contest }
import ./council { Council, Count, Refusal }
import ./growth
import ./margins { Margin, Margins, are_true_margins }
import ./methods { Method, Share }
import ./moves { Moves }
import ./ties { Range }
import ./wording { list_text, tie_text }

const contests_per_method = 3

// The change from the sitting council is only shown if the file had a `held` column.
pub fn write(council: Council, has_held_column: Bool = false) -> Text {
  allocations = Method.all.map(method => Allocation.of(council, method))
  all_margins = allocations.map(allocation => margins.of(allocation))
  var sections: List<Text> = [places_section(council, allocations)]
  if has_held_column { sections.push(change_section(council, allocations)) }
  sections.append([
    ties_section(allocations),
    margins_section(council, all_margins),
    contests_section(allocations, all_margins),
    growth_section(council, allocations),
  ])
  sections.join("\n")
}

fn places_section(council: Council, allocations: [Allocation]) -> Text {
  var rows: List<List<Text>> = [["Branch", "Members", "Minimum", "Cap"] + titles()]
  for at, branch in council.branches {
    minimum = blank_if_zero(branch.minimum)
    cap = branch.cap.map(cap => cap.with_commas()) else ""
    shares = allocations.map(allocation => share_text(allocation.shares[at]))
    rows.push([branch.name, branch.members.with_commas(), minimum, cap] + shares)
  }

  totals = allocations.map(allocation => total_text(allocation))
  rows.push(["Total", council.members().with_commas(), "", ""] + totals)

  "Places in a council of {council.size.with_commas()}\n{table_text(rows)}"
}

fn total_text(allocation: Allocation) -> Text {
  won = allocation.shares.sum(share => share.places).with_commas()
  if allocation.open_places == 0 {
    won
  } else {
    "{won} + {allocation.open_places.with_commas()} tied"
  }
}

fn change_section(council: Council, allocations: [Allocation]) -> Text {
  var rows: List<List<Text>> = [["Branch", "Held", "Protected"] + titles()]
  for at, branch in council.branches {
    held = branch.held
    changes = allocations.map(allocation => change_text(allocation.shares[at], held))
    rows.push([branch.name, held.with_commas(), blank_if_zero(branch.protected_places())] + changes)
  }

  sitting = council.branches.sum(branch => i128(branch.held))
  "Change from the sitting council of {sitting.text().with_commas()}\n{table_text(rows)}"
}

fn change_text(share: Share, held: Count) -> Text {
  least = signed_text(share.places - held)
  if share.is_tied { "{least} or {signed_text(share.most() - held)}" } else { least }
}

fn signed_text(change: Int) -> Text { "{if change > 0 { "+" } else { "" }}{change.with_commas()}" }

fn ties_section(allocations: [Allocation]) -> Text {
  var lines = List<Text>()
  for allocation in allocations {
    if allocation.open_places == 0 { continue }
    is_tied = allocation.shares.map(share => share.is_tied)
    tie = tie_text(allocation.council, is_tied, allocation.open_places)
    lines.push("{allocation.method.title}: {tie}.")
  }

  section("Exact ties, which the association has to settle", lines, "There are none.")
}

// `all_margins` has a list for each method.
fn margins_section(council: Council, all_margins: [List<Margins>]) -> Text {
  var rows: List<List<Text>> = [["Branch"] + titles()]
  for at, branch in council.branches {
    rows.push([branch.name] + all_margins.map(column => margins_text(column[at])))
  }

  "Members from gaining / losing a place, if no other branch changes\n{table_text(rows)}"
    + key_text(all_margins)
}

fn key_text(all_margins: [List<Margins>]) -> Text {
  key = "(* a change of one member less makes an exact tie; never: no change would do it)\n"
  has_tie_only = all_margins.any(
    column => column.any(both => both.to_gain is :tie_only or both.to_lose is :tie_only)
  )
  if not has_tie_only { return key }

  "{key}(tie only: a change could put the place in a tie, but none would win or lose it outright)\n"
}

fn margins_text(both: Margins) -> Text {
  "{margin_text("+", both.to_gain)} / {margin_text("-", both.to_lose)}"
}

fn margin_text(sign: Str, margin: Margin) -> Text {
  match margin {
    :outright(members, passes_tie) =>
      "{sign}{members.with_commas()}{if passes_tie { "*" } else { "" }}"
    :tie_only => "tie only"
    :out_of_reach => "never"
  }
}

fn contests_section(allocations: [Allocation], all_margins: [List<Margins>]) -> Text {
  proved require all_margins.size == allocations.size
    and every index, allocation in allocations { are_true_margins(allocation, all_margins[index]) }

  var lines = List<Text>()
  for index, allocation in allocations {
    closest = contests.closest(allocation, all_margins[index], contests_per_method)
    if closest.contests.is_empty() { continue }

    lines.push(allocation.method.title)
    for contest in closest.contests { lines.push("  {contest_text(allocation.council, contest)}") }
    if closest.others_as_close > 0 {
      lines.push("  ({closest.others_as_close.with_commas()} more as close as that)")
    }
  }

  section("Closest contests", lines, "No change in one branch's members would move a place.")
}

fn contest_text(council: Council, contest: Contest) -> Text {
  name = council.branches[contest.change.at].name
  verb = if contest.change.members > 0 { "gains" } else { "loses" }
  members = contest.change.members.abs().with_noun("member")
  "If {name} {verb} {members}: {moves_text(council, contest.moves)}"
}

fn growth_section(council: Council, allocations: [Allocation]) -> Text {
  heading = "Who would lose out in a council of {(council.size + 1).with_commas()}"
  var lines = List<Text>()
  for allocation in allocations {
    larger = growth.grown(allocation) catch Refusal(refusal) {
      return section(heading, [], "That council would be refused: {refusal.reason()}.")
    }

    losses = growth.losses(allocation, larger)
    if not losses.is_empty() {
      lines.push("{allocation.method.title}: {moves_text(council, losses)}")
    }
  }

  section(heading, lines, "Nobody, under any method.")
}

fn moves_text(council: Council, moves: Moves) -> Text {
  var parts = moves.single.map(
    move => "{council.branches[move.at].name} {share_text(move.before)} → {share_text(move.after)}"
  )
  if moves.joint is some(move) {
    names = list_text(move.branches.map(at => council.branches[at].name))
    parts.push("{names} together {range_text(move.before)} → {range_text(move.after)}")
  }

  parts.join(", ")
}

fn share_text(share: Share) -> Text {
  range_text(Range { least: share.places, most: share.most() })
}

fn range_text(range: Range) -> Text {
  (least, most) = (range.least.with_commas(), range.most.with_commas())
  match range.most - range.least {
    0 => least
    1 => "{least} or {most}"
    else => "{least} to {most}"
  }
}

fn blank_if_zero(places: Count) -> Text {
  if places > 0 { places.with_commas() } else { "" }
}

fn titles() -> List<Text> { Method.all.map(method => "{method.title}") }

// The first column has names, and the others have numbers.
fn table_text(rows: [List<Text>]) -> Text {
  alignments = List.filled_by(rows[0].size, at => if at == 0 { unicode.Align.left } else { :right })
  unicode.format_table(rows, alignments)
}

fn section(heading: Str, lines: [Text], if_empty: Str) -> Text {
  "{heading}\n  {if lines.is_empty() { "{if_empty}" } else { lines.join("\n  ") }}\n"
}

// The smallest changes in one branch's membership that would move a place, and who'd be affected.
import ./allocation { Allocation, Move }
import ./margins { Margins }

// `members` is negative if the branch loses them.
pub data Change { at: Size, members: Int }
pub data Contest { change: Change, moves: List<Move> }

// `others_as_close` counts the contests left out that have the same margin as the last one listed.
pub data Closest { contests: List<Contest>, others_as_close: Size }

// Returns up to `count` contests, closest first. `all_margins` are the allocation's.
pub fn closest(allocation: Allocation, all_margins: [Margins], count: Size) -> Closest {
  var changes = List<Change>()
  for at, margins in all_margins {
    if margins.to_gain is some(gain) { changes.push(Change { at, members: gain.members }) }
    if margins.to_lose is some(loss) { changes.push(Change { at, members: -loss.members }) }
  }

  changes.sort_by(change => change.members.abs())
  listed = changes.first_items(count)
  last_margin = listed.last()?.members.abs()
  Closest {
    contests: listed.map(change => play_out(allocation, change)),
    others_as_close: changes[listed.size..].count(change => change.members.abs() == last_margin),
  }
}

fn play_out(allocation: Allocation, change: Change) -> Contest {
  members = allocation.council.branches[change.at].members + change.members
  changed =
    allocation.council.with_members(change.at, members) else panic("a margin can be reached")
  Contest { change, moves: allocation.moves_to(Allocation.of(changed, allocation.method)) }
}

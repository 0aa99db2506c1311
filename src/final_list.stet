// One method's allocation with no place left open, which the secretary gets as CSV.
import ./allocation { Allocation }
import ./council { Council, Count, fills }
import ./report

pub type FinalList { council: Council, places: List<Count> }
  // **It adds up, within every minimum, cap and limit on losses.**
  claim fills(@council.size, @council.branches, @places)

pub type DrawRefusal = unsettled(Allocation)

pub fn DrawRefusal.reason(self) -> Text {
  match self {
    :unsettled(allocation) => report.tie_text(allocation)
  }
}

pub fn FinalList.new(allocation: Allocation) -> FinalList {
  claim succeeds == (allocation.open_places == 0)

  if allocation.open_places > 0 { fail DrawRefusal.unsettled(allocation) }
  FinalList { council: allocation.council, places: allocation.shares.map(share => share.places) }
}

pub fn FinalList.csv(self) -> Text {
  var text = "branch,members,held,places,change,lot\n"
  for at, branch in @council.branches {
    places = @places[at]
    held = branch.held.map(count => "{count}") else ""
    change = branch.held.map(count => "{places - count}") else ""
    text.add("{name_cell(branch.name)},{branch.members},{held},{places},{change},\n")
  }

  text
}

// The csv library won't do, since it also quotes a name that starts with U+FEFF.
fn name_cell(name: Str) -> Text {
  if name.has(',') or name.has('"') { `"` + name.replace(`"`, `""`) + `"` } else { name }
}

// Councils for the tests.
import ./council { Branch, Council, Count }

// Branches with these memberships and no limits, named A, B, C and so on.
pub fn unlimited(memberships: [Count]) -> List<Branch> {
  List.filled_by(memberships.size, at => Branch { name: name_for(at), members: memberships[at] })
}

fn name_for(at: Int) -> Text { "{Char(u8('A' + at))}" }

// The numbers are small, so that ties are common and limits often matter.
type Members = Int where 0 <= it <= 12
type Places = Int where 0 <= it <= 3
type Held = Int where 0 <= it <= 5
type Spare = Int where 0 <= it <= 9
pub data SmallBranch { members: Members, minimum: Places?, room: Places?, held: Held }

pub data SmallCouncil {
  first: SmallBranch,
  others: [SmallBranch?; 4],
  spare_places: Spare,
  max_loss: Places?,
}

// A LargeBranch can have small figures too, so both kinds of council are built the same way.
pub fn SmallCouncil.build(self) -> Council {
  drawn = ([@first] + @others.filter_map(other => other)).map(small => LargeBranch {
    members: small.members,
    minimum: small.minimum else 0,
    room: small.room,
    held: small.held,
  })

  council_of(drawn, @spare_places, @max_loss)
}

// Any of these may be huge, as long as the totals fit.
type Huge = Int where 0 <= it <= Int.max_value() / 8
pub data LargeBranch { members: Huge, minimum: Huge, room: Huge?, held: Huge }
pub data LargeCouncil { branches: [LargeBranch; 4], spare_places: Count, max_loss: Huge? }

pub fn LargeCouncil.build(self) -> Council { council_of(@branches, @spare_places, @max_loss) }

// A council with that many places beyond the floors, or as many as the branches can hold.
fn council_of(drawn: [LargeBranch], spare_places: Count, max_loss: Count?) -> Council {
  var branches = List<Branch>()
  for at, figures in drawn {
    branches.push(Branch {
      name: name_for(at),
      members: figures.members,
      minimum: figures.minimum,
      cap: figures.room.map(room => figures.minimum + room),
      held: figures.held,
      max_loss,
    })
  }

  wanted = branches.sum(branch => i128(branch.floor())) + spare_places
  room = branches.sum(branch => i128(branch.ceiling()))
  Council(Int(min(min(wanted, room), Int.max_value())), branches)
}

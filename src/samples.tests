// Councils for the tests.
import ./council { Branch, Council, Count }

// Branches with these memberships and no limits, named A, B, C and so on.
pub fn unlimited(memberships: [Count]) -> List<Branch> {
  List.filled_by(memberships.size, at => Branch { name: name_for(at), members: memberships[at] })
}

fn name_for(at: Int) -> Text { "{Char(u8('A' + at))}" }

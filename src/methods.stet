// The methods of apportionment. methods.py answers the port, in exact fractions.
import ./council { Branch, Count }

pub table Method    | title: Str {
  largest_remainder | "Largest remainder"
  dhondt            | "D'Hondt"
  sainte_lague      | "Sainte-Laguë"
  huntington_hill   | "Huntington-Hill"
  adams             | "Adams"
}

// The places that a branch has won outright, and whether it's in an exact tie for one more.
pub data Share { places: Count, is_tied: Bool = false }

// The branch's places if it wins its tie.
pub fn Share.most(self) -> Count {
  if @is_tied { @places + 1 } else { @places }
}

pub port Methods {
  // Returns a share for each branch. The size and the branches have to be a Council's.
  apportion(method: Method, size: Count, branches: [Branch]) readonly -> List<Share>
}

// A council and its branches. Only a council whose places can all be shared out can be built.

pub type Count = Int where it >= 0

pub data Branch {
  name: Text,
  members: Count,
  minimum: Count = 0,
  cap: Count? = none,
  held: Count = 0,          // its places in the sitting council
  max_loss: Count? = none,  // how many of those it may lose
}

// The places that the limit on losses keeps for the branch whenever it has members.
pub fn Branch.protection(self) -> Count {
  max_loss = @max_loss else return 0
  min(max(@held - max_loss, 0), @cap else @held)
}

pub fn Branch.protected_places(self) -> Count {
  if @members == 0 { 0 } else { @protection() }
}

// The fewest places that the branch may get, which every method treats as its minimum.
pub fn Branch.floor(self) -> Count { max(@minimum, @protected_places()) }

// Whether a branch with members would lose no more than the limit, unless its cap forces that.
pub spec fn obeys_max_loss(branch: Branch, places: Int) -> Bool {
  if branch.members > 0 and branch.max_loss is some(max_loss) {
    branch.held - places <= max_loss or (branch.cap is some(cap) and places >= cap)
  }
}

// **The floor is all that the minimum and the limit on losses call for, and no more.**
pub proof fn floor_is_exact(branch: Branch, places: Int) {
  claim (places >= branch.floor()) == (places >= branch.minimum and obeys_max_loss(branch, places))
}

// Whether only their names and members set two branches apart.
pub spec fn have_same_limits(a: Branch, b: Branch) -> Bool {
  a.minimum == b.minimum and a.cap == b.cap and a.protection() == b.protection()
}

// The most places that the branch may get. Without members, it has no claim beyond its minimum.
pub fn Branch.ceiling(self) -> Count {
  if @members == 0 { @minimum } else { @cap else Int.max_value() }
}

pub fn Branch.has_minimum_above_cap(self) -> Bool { @cap is some(cap) and @minimum > cap }

pub type Council { pub readonly size: Count, pub readonly branches: List<Branch> }
  claim every branch in @branches { not branch.has_minimum_above_cap() }
  claim @branches.sum(branch => branch.floor()) <= @size
  claim @size <= @branches.sum(branch => branch.ceiling())
  claim @branches.sum(branch => branch.members) <= Int.max_value()

pub type Refusal =
  | minimum_above_cap(name: Text)
  | minimums_exceed_size(minimums: i128, size: Count)
  | ceilings_below_size(ceilings: i128, size: Count)
  | too_many_members
  | floors_exceed_size(floors: i128, size: Count)

pub fn Refusal.reason(self) -> Text {
  match self {
    :minimum_above_cap(name) => "{name} has a minimum above its cap"
    :minimums_exceed_size(minimums, size) =>
      "the minimums add up to {minimums}, but the council's size is only {size}"
    :ceilings_below_size(ceilings, size) =>
      "the council's size is {size}, but the branches can hold only {ceilings}"
        + " (none goes above its cap, or above its minimum if it has no members)"
    :too_many_members => "the memberships add up to more than {Int.max_value().with_commas()}"
    :floors_exceed_size(floors, size) =>
      "the minimums and protected places need {floors}, but the council's size is only {size}"
  }
}

// Whether giving each branch these places would fill the council within everyone's limits.
pub spec fn fills(size: Int, branches: [Branch], places: [Int]) -> Bool {
  places.size == branches.size and places.sum() == size and every i, branch in branches {
    branch.minimum <= places[i]
      and (if branch.cap is some(cap) { places[i] <= cap })
      and (if branch.members == 0 { places[i] == branch.minimum })
      and obeys_max_loss(branch, places[i])
  }
}

// Whether what the refusal says is so, figures included.
pub spec fn is_true_of(refusal: Refusal, size: Int, branches: [Branch]) -> Bool {
  match refusal {
    :minimum_above_cap(name) => any branch in branches {
      branch.name == name and branch.cap is some(cap) and branch.minimum > cap
    }
    :minimums_exceed_size(minimums, stated_size) =>
      minimums == branches.sum(branch => branch.minimum) and minimums > size and stated_size == size
    :ceilings_below_size(ceilings, stated_size) => ceilings
        == branches.sum(branch => stated_limit(branch))
      and ceilings < size
      and stated_size == size
      and every branch in branches { branch.members == 0 or branch.cap is not none }
    :too_many_members => branches.sum(branch => branch.members) >= 1 << 63
    // This one is only given if none of the others applies.
    :floors_exceed_size(floors, stated_size) => floors == branches.sum(branch => branch.floor())
      and floors > size
      and stated_size == size
      and branches.sum(branch => branch.minimum) <= size <= branches.sum(branch => branch.ceiling())
      and branches.sum(branch => branch.members) < 1 << 63
      and every branch in branches { not branch.has_minimum_above_cap() }
  }
}

// The most that a refusal says a branch can hold. It never speaks of one that has no limit.
spec fn stated_limit(branch: Branch) -> Int {
  if branch.members > 0 and branch.cap is some(cap) { cap } else { branch.minimum }
}

pub fn Council.new(size: Count, take branches: List<Branch>) -> Council {
  claim if succeeds { result.size == size and result.branches == old branches }

  // Nobody is turned away who could have had an allocation, if their members can be counted.
  claim if fails and (old branches).sum(branch => branch.members) <= Int.max_value() {
    every places: List<Int> { not fills(size, old branches, places) }
  }

  // The reason that's given is a true one.
  claim if fails refusal { is_true_of(refusal, size, old branches) }

  if branches.first_where(branch => branch.has_minimum_above_cap()) is some(branch) {
    fail Refusal.minimum_above_cap(branch.name)
  }

  minimums = branches.sum(branch => i128(branch.minimum))
  if minimums > size { fail Refusal.minimums_exceed_size(minimums, size) }
  ceilings = branches.sum(branch => i128(branch.ceiling()))
  if ceilings < size { fail Refusal.ceilings_below_size(ceilings, size) }
  if branches.sum(branch => i128(branch.members)) > Int.max_value() {
    fail Refusal.too_many_members
  }

  floors = branches.sum(branch => i128(branch.floor()))
  if floors > size { fail Refusal.floors_exceed_size(floors, size) }

  Council { size, branches }
}

pub fn Council.members(self) -> Count { @branches.sum(branch => branch.members) }

// Whether the council would still be accepted if one branch had this many members.
pub spec fn can_have(council: Council, at: Int, members: Int) -> Bool {
  if not (0 <= at < council.branches.size and 0 <= members <= Int.max_value()) { return false }
  branches = council.branches.with_item_at(at, Branch { ..council.branches[at], members })
  branches.sum(branch => branch.members) <= Int.max_value()
    and branches.sum(branch => branch.floor()) <= council.size
    and council.size <= branches.sum(branch => branch.ceiling())
}

// The council with one branch's membership changed, or none if it would then be refused.
pub fn Council.with_members(self, at: Size, members: Count) -> Council? {
  claim (result is not none) == can_have(self, at, members)
  claim if result is some(changed) {
    changed.size == @size
      and differ_only_in_members(@branches, changed.branches, at)
      and changed.branches[at].members == members
  }

  var branches = @branches
  branches[at].members = members
  Council(@size, branches) catch _ { none }
}

// Whether the two lists are alike, except perhaps for one branch's members.
pub spec fn differ_only_in_members(a: [Branch], b: [Branch], at: Int) -> Bool {
  a.size == b.size
    and 0 <= at < a.size
    and b[at] == Branch { ..a[at], members: b[at].members }
    and every i in 0..a.size { i == at or a[i] == b[i] }
}

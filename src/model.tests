// A slow, plain version of the methods, for small councils. It shares no code with the program. It
// awards one place at a time, and follows every way of settling each tie.
import ./allocation { Allocation }
import ./council { Branch, Council }
import ./methods { Method, Share }
import ./moves { JointMove, Move, Moves }
import ./samples { SmallCouncil }
import ./ties { Range }

test "every method agrees with the plain version" (small: SmallCouncil) {
  council = small.build()
  for method in Method.all {
    expect Allocation.of(council, method).shares == shares(method, council.size, council.branches)
  }
}

pub fn shares(method: Method, size: Int, branches: [Branch]) -> List<Share> {
  shares_in(possible_outcomes(method, size, branches))
}

fn shares_in(outcomes: [List<Int>]) -> List<Share> {
  List.filled_by(outcomes[0].size, at => {
    Range { least, most } = range_in(outcomes, [at])
    Share { places: least, is_tied: most > least }
  })
}

fn range_in(outcomes: [List<Int>], branches: [Size]) -> Range {
  totals = outcomes.map(outcome => branches.sum(at => outcome[at])).sorted()
  Range { least: totals[0], most: totals[totals.size - 1] }
}

// How two councils differ, given the possible outcomes of each.
pub fn differences(before: [List<Int>], after: [List<Int>]) -> Moves {
  (now, then) = (shares_in(before), shares_in(after))
  pairs = List.filled_by(now.size, at => Move { at, before: now[at], after: then[at] })
  branches =
    pairs.filter(pair => pair.before == pair.after and pair.after.is_tied).map(pair => pair.at)
  joint = JointMove {
    branches,
    before: range_in(before, branches),
    after: range_in(after, branches),
  }

  Moves {
    single: pairs.filter(pair => pair.before != pair.after),
    joint: if joint.before != joint.after { joint } else { none },
  }
}

pub fn possible_outcomes(method: Method, size: Int, typed: [Branch]) -> List<List<Int>> {
  branches =
    typed.map(branch => Branch { ..branch, minimum: max(branch.minimum, protected(branch)) })
  quotas = exact_quotas(size, branches)
  var outcomes: List<List<Int>> = [branches.map(branch => Int(branch.minimum))]
  for _ in branches.sum(branch => branch.minimum)..size {
    var next = Set<List<Int>>()
    for awarded in outcomes {
      priorities =
        List.filled_by(awarded.size, at => priority(method, branches[at], quotas[at], awarded[at]))
      open =
        List.filled_by(awarded.size, at => at).filter(at => awarded[at] < most(branches[at], size))
      for at in open {
        if open.any(other => is_above(priorities[other], priorities[at])) { continue }
        var won = copy awarded
        won[at] += 1
        next.add(won)
      }
    }

    outcomes = next.keys()
  }

  outcomes
}

// The outcomes in which no branch that holds its tied place loses the tie to one that doesn't.
pub fn keeping_held(outcomes: [List<Int>], branches: [Branch]) -> List<List<Int>> {
  ranges = List.filled_by(branches.size, at => range_in(outcomes, [at]))
  tied = List.filled_by(branches.size, at => at).filter(at => ranges[at].least < ranges[at].most)
  holders = tied.filter(at => branches[at].held >= ranges[at].most)
  others = tied.filter(at => not holders.has(at))
  outcomes.filter(outcome => {
    holders.all(at => outcome[at] == ranges[at].most)
      or others.all(at => outcome[at] == ranges[at].least)
  })
}

pub fn protected(branch: Branch) -> Int {
  max_loss = branch.max_loss else return 0
  places = branch.held - max_loss
  if places < 0 or branch.members == 0 { return 0 }
  if branch.cap is some(cap) and places > cap { cap } else { places }
}

// Whether the branch has no members, and the council has no room for what its first would protect.
pub fn is_shut_out(council: Council, at: Size) -> Bool {
  if council.branches[at].members > 0 { return false }
  var branches = copy council.branches
  branches[at].members = 1
  branches.sum(branch => max(branch.minimum, protected(branch))) > council.size
}

data Fraction { top: Int, bottom: Int }

// A fraction over 0 is above all the others, and two of those compare by their tops.
fn is_above(a: Fraction, b: Fraction) -> Bool {
  if a.bottom == 0 and b.bottom == 0 { a.top > b.top } else { a.top * b.bottom > b.top * a.bottom }
}

fn priority(method: Method, branch: Branch, quota: Fraction, awarded: Int) -> Fraction {
  members = branch.members
  match method {
    :largest_remainder => Fraction { top: quota.top - awarded * quota.bottom, bottom: quota.bottom }
    :dhondt => Fraction { top: members, bottom: awarded + 1 }
    :sainte_lague => Fraction { top: 2 * members, bottom: 2 * awarded + 1 }
    :huntington_hill => Fraction { top: members * members, bottom: awarded * (awarded + 1) }
    :adams => Fraction { top: members, bottom: awarded }
  }
}

fn most(branch: Branch, size: Int) -> Int {
  if branch.members == 0 { branch.minimum } else { branch.cap else size }
}

// Tries every rate of places to members, until the quotas add up.
fn exact_quotas(size: Int, branches: [Branch]) -> List<Fraction> {
  for bottom in 1..=1 + branches.sum(branch => branch.members) {
    for places in 0..=size {
      tops = branches.map(branch => {
        (branch.members * places).clamp(branch.minimum * bottom, most(branch, size) * bottom)
      })

      if tops.sum() == size * bottom { return tops.map(top => Fraction { top, bottom }) }
    }
  }

  panic("some rate fits")
}

// One method's allocation with its tie settled, which the secretary gets as CSV.
import ./allocation { Allocation }
import ./council { Branch, Council, fills }
import ./draws { Draw, holds_tied_place, is_in_draw, keeps_place, places_to_draw }
import ./names { key_for }
import ./ties { is_settlement }
import ./wording { tie_text }

type Lot = kept | won | lost

// `lots` has none for a branch that wasn't in the tie.
pub type FinalList { council: Council, places: List<Int>, lots: List<Lot?> }
  // **It adds up, within every minimum, cap and limit on losses.**
  claim fills(@council.size, @council.branches, @places)
  claim @lots.size == @places.size

pub type WrongWinner = not_a_branch(Text) | named_twice(Text)

pub fn WrongWinner.reason(self) -> Text {
  match self {
    :not_a_branch(name) => "--winner \"{name}\" isn't one of the branches"
    :named_twice(name) => "--winner \"{name}\" is named twice"
  }
}

// Returns whether each of the branches is named.
pub fn find_winners(branches: [Branch], names: [Text]) -> List<Bool> {
  claim if succeeds {
    result.size == branches.size and every at, branch in branches {
      result[at] == any name in names { key_for(name) == key_for(branch.name) }
    }
  }

  keys = branches.map(branch => key_for(branch.name))
  known = Set.of(keys)
  var named = Set<Text>()
  for done, name in names {
    invariant every branch in branches {
      named.has(key_for(branch.name))
        == any earlier in names[..done] { key_for(earlier) == key_for(branch.name) }
    }

    key = key_for(name)
    if not known.has(key) { fail WrongWinner.not_a_branch(name) }
    if not named.add(key) { fail WrongWinner.named_twice(name) }
  }

  keys.map(key => named.has(key))
}

pub type DrawRefusal = no_tie | unsettled(Council, Draw)

pub fn DrawRefusal.reason(self) -> Text {
  match self {
    :no_tie => "there is no tie to settle"
    :unsettled(council, draw) => tie_text(council, draw.is_entered, draw.open_places)
      + ", so name {draw.open_places.with_commas()} of them with --winner"
  }
}

pub fn FinalList.new(
  allocation: Allocation,
  is_winner: [Bool],
  keep_held: Bool = false,
) -> FinalList {
  require is_winner.size == allocation.shares.size

  // **A draw is accepted just if it has a winner from those in it for each place that's still
  // open.**
  claim succeeds
    == (is_winner.count(has_won => has_won) == places_to_draw(allocation, keep_held)
      and every at, has_won in is_winner {
        if has_won { is_in_draw(allocation, keep_held, at) }
      })

  claim if fails refusal {
    (refusal is :no_tie) == (places_to_draw(allocation, keep_held) == 0)
  }

  // A refusal has just the branches and the places that are still in the draw.
  claim if fails refusal and refusal is :unsettled(council, asked) {
    council == allocation.council
      and asked.open_places == places_to_draw(allocation, keep_held)
      and asked.is_entered.size == is_winner.size
      and every at, is_entered in asked.is_entered {
        is_entered == is_in_draw(allocation, keep_held, at)
      }
  }

  // **A branch that holds its tied place never loses the tie to one that doesn't.**
  claim if succeeds and keep_held {
    every i, loser in allocation.shares {
      every j, winner in allocation.shares {
        if holds_tied_place(allocation, i)
            and result.places[i] == loser.places
            and result.places[j] > winner.places {
          holds_tied_place(allocation, j)
        }
      }
    }
  }

  // **Each winner and each keeper gets its tied place, and nothing else changes.**
  claim if succeeds {
    result.council == allocation.council
      and is_settlement(allocation, result.places)
      and every at, share in allocation.shares {
        has_place = is_winner[at] or keeps_place(allocation, keep_held, at)
        result.places[at] == (if has_place { share.places + 1 } else { share.places })
          and (result.lots[at] is some(:kept)) == keeps_place(allocation, keep_held, at)
          and (result.lots[at] is some(:won)) == is_winner[at]
          and (result.lots[at] is some(:lost)) == (share.is_tied and not has_place)
      }
  }

  shares = allocation.shares
  draw = Draw(allocation, keep_held)
  var is_settled = is_winner.count(has_won => has_won) == draw.open_places
  for at, has_won in is_winner {
    if has_won and not draw.is_entered[at] { is_settled = false }
  }

  if not is_settled {
    if draw.open_places == 0 { fail DrawRefusal.no_tie }
    fail DrawRefusal.unsettled(allocation.council, draw)
  }

  places =
    List.filled_by(shares.size, at => shares[at].places + Int(draw.keeps[at]) + Int(is_winner[at]))
  lots =
    List.filled_by(shares.size, at => lot_for(shares[at].is_tied, draw.keeps[at], is_winner[at]))
  FinalList { council: allocation.council, places, lots }
}

fn lot_for(is_tied: Bool, has_kept: Bool, has_won: Bool) -> Lot? {
  if not is_tied { none } else if has_kept { :kept } else if has_won { :won } else { :lost }
}

// The cells for `held` and `change` are empty unless the file had a `held` column.
pub fn FinalList.csv(self, has_held_column: Bool = false) -> Text {
  var text = "branch,members,held,places,change,lot\n"
  for at, branch in @council.branches {
    places = @places[at]
    held = if has_held_column { "{branch.held}" } else { "" }
    change = if has_held_column { "{places - branch.held}" } else { "" }
    lot = @lots[at]?.name else ""
    text.add("{name_cell(branch.name)},{branch.members},{held},{places},{change},{lot}\n")
  }

  text
}

// The csv library won't do, since it also quotes a name that starts with U+FEFF.
fn name_cell(name: Str) -> Text {
  if name.has(',') or name.has('"') { `"` + name.replace(`"`, `""`) + `"` } else { name }
}

// How many usual turns are planned for the first side, which the chase then gets too. A latecomer's
// turn isn't planned here: `Innings.settle_turn` adds it when it begins.
import ./house_rules { HouseRules }
import ./innings { Innings }
import ./setup { Setup }
import ./specs/equal_turns

pub fn opening_turns(setup: Setup) -> Int {
  claim result == equal_turns.at_the_start(setup)

  batting = setup.players.count(it => it.can_bat_for(setup.bats_first))
  fielding = setup.players.count(it => it.can_bat_for(setup.bats_first.other()))
  turns_for(batting, fielding, setup.rules)
}

// The plan once `first` has its new players. A side that has grown earns turns. If someone crossed
// sides, the turns that were added are given back, unless they've begun or are still needed.
pub fn revised(first: Innings, setup: Setup, has_crossed: Bool) -> Int {
  kept = if has_crossed {
    max(opening_turns(setup), first.usual_turns_begun())
  } else {
    first.usual_turns
  }

  max(kept, turns_needed(first))
}

fn turns_needed(first: Innings) -> Int {
  claim result == equal_turns.for_larger_side(first)

  batting = first.players.count(
    it => it.team.includes(first.side) and (it.is_here or first.has_batted(it.name))
  )
  fielding = first.players.count(it => it.can_bat_for(first.side.other()))
  turns_for(batting, fielding, first.rules)
}

// Both sides get as many turns as the larger one needs, so the smaller one's players bat again.
fn turns_for(batting: Int, fielding: Int, rules: HouseRules) -> Int {
  max(1, max(batting, fielding).ceil_div(2)) * rules.rounds
}

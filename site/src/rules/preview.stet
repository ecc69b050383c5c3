// How a game will go if nobody comes or goes, so that a quarrel can be had before it starts.
import ./forecast { Forecast }
import ./game { Game }
import ./players { Side }
import ./setup { Setup }

pub data Plan { key side: Side, forecast: Forecast }

// The first two stop a game from starting.
pub type Snag = no_batter(Side) | no_bowler_to(Side) | unequal_balls | takes_whole_turn(name: Text)

pub data Preview { plans: List<Plan>, snag: Snag? }

pub fn Preview.new(setup: Setup) -> Preview {
  opening = Game(setup)
  at_break = forecast.played_out(opening)
  first = Plan { side: setup.bats_first, forecast: Forecast.between(opening, at_break) }
  second = Plan { side: setup.bats_first.other(), forecast: forecast.chase_after(at_break) }
  Preview { snag: worst_snag(setup, first, second), plans: [first, second] }
}

pub fn Preview.can_start(self) -> Bool { @snag is not some(:no_batter(_) | :no_bowler_to(_)) }

fn worst_snag(setup: Setup, first: Plan, second: Plan) -> Snag? {
  for side in Side.all {
    if not setup.players.any(player => player.can_bat_for(side)) { return Snag.no_batter(side) }
  }

  if not first.forecast.is_complete { return Snag.no_bowler_to(first.side) }
  if not second.forecast.is_complete { return Snag.no_bowler_to(second.side) }
  if first.forecast.balls_left != second.forecast.balls_left { return Snag.unequal_balls }
  child =
    setup.players.first_where(it => it.allowance.guaranteed_balls >= setup.rules.balls_per_turn)
  Snag.takes_whole_turn((try child).name)
}

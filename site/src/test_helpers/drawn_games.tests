// Draws whole games at random, in which people keep coming, going and changing sides.
import random { Rng }
import ../rules/balls { Call }
import ../rules/changes { Change }
import ../rules/corrections { Correction, Delivery }
import ../rules/game { Game }
import ../rules/house_rules { HouseRules }
import ../rules/players { Allowance, Player, Team }
import ../rules/scorebook { Entry }
import ../rules/setup { Setup }

pub data Step { before: Game, entry: Entry, after: Game }

pub fn any_player(edit rng: Rng, number: Int) -> Player {
  Player {
    name: "Cousin {number}",
    team: if rng.chance(0.1) { :both } else { Team.all[rng.below(2)] },
    allowance: Allowance {
      guaranteed_balls: if rng.chance(0.4) { 1 + rng.below(4) } else { 0 },
      free_misses: rng.below(2),
      doubles_runs: rng.chance(0.2),
    },
    bowls: rng.chance(0.8),
  }
}

// One of the pair keeps their side and gets another allowance, which can hand a child the strike.
fn any_new_allowance(edit rng: Rng, game: Game) -> Player? {
  name = try (try game.stage.positions()).pair.get(rng.below(2))
  batter = try game.innings.players.first_where(it => it.name == name)
  Player { ..batter, allowance: any_player(edit rng, 0).allowance }
}

// It's mostly someone on the batting side, for someone who's in.
pub fn any_send_in(edit rng: Rng, game: Game) -> Change {
  (here, pair) = (game.innings.batters(), game.stage.positions()?.pair else [])
  name = here.get(rng.below(here.size + 1)) else "Cousin {rng.below(10)}"
  :send_in(name, pair.get(rng.below(3)) else "Cousin {rng.below(10)}")
}

pub fn any_entry(edit rng: Rng, game: Game) -> Entry {
  number = rng.below(10)
  player = any_player(edit rng, number)
  match rng.below(25) {
    0..=2 => :change(:leave(player.name))
    3..=6 => :change(:come_back(player.name))
    7 | 8 => :change(:join(player))
    9 | 10 => :change(:amend(player))
    11 => :change(:give_ball(player.name))
    12 => :change(:swap_ends)
    13 | 14 => :ball(:wide)
    15 => :ball(if rng.chance(0.7) { :out } else { :partner_run_out })
    16 => :change(:amend(any_new_allowance(edit rng, game) else player))
    17..=20 => :change(any_send_in(edit rng, game))
    else => :ball(:runs(rng.below(7)))
  }
}

// Half of them are to one of an innings' last three balls, whose over may still be under way.
pub fn any_correction(edit rng: Rng, game: Game) -> Correction {
  innings = if rng.chance(0.2) { game.chased else game.innings } else { game.innings }
  back = rng.below(if rng.chance(0.5) { 3 } else { innings.balls.size + 1 })
  calls = [Call.runs(rng.below(7)), :wide, :out, :partner_run_out]
  Correction {
    delivery: Delivery { side: innings.side, at: innings.balls.size - 1 - back },
    call: calls[rng.below(4)],
  }
}

// The turns are short, so that many of the changes come between two of them. The scorer may end the
// first innings, at any point. A tap is sometimes followed by a correction.
pub fn any_game(seed: u32) -> List<Step> {
  var rng = random.new(seed)
  players = List.filled_by(3 + rng.below(6), number => any_player(edit rng, number))
  rules = HouseRules {
    balls_per_turn: 1 + rng.below(4),
    balls_per_over: 1 + rng.below(3),
    rounds: if rng.chance(0.2) { 2 } else { 1 },
    rebowls_every_wide: rng.chance(0.5),
  }

  var game = Game(Setup { players, rules }), steps = List<Step>()
  dark_at = rng.below(60)
  for tap in 0..150 {
    before = copy game
    entry = if game.is_at_break() and rng.chance(0.5) {
      Entry.start_chase
    } else if tap == dark_at and game.chased is none {
      Entry.close_innings
    } else {
      any_entry(edit rng, game)
    }

    is_taken = match entry {
      :ball(call) => game.score(call)
      :change(change) => game.rearrange(change)
      :close_innings => game.close_innings()
      :start_chase => game.start_chase()
      :correct(correction) => game.correct(correction)
    }

    if not is_taken { continue }
    steps.push(Step { before, entry, after: game })
    if rng.chance(0.4) {
      (tapped, correction) = (copy game, any_correction(edit rng, game))
      if game.correct(correction) {
        steps.push(Step { before: tapped, entry: :correct(correction), after: game })
      }
    }
  }

  steps
}

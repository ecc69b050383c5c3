// What a family agrees on before the first ball.
import json { Json }

pub type TurnLength = Int where 1 <= it <= 24
pub type OverLength = Int where 1 <= it <= 8
pub type Rounds = Int where 1 <= it <= 2
pub type Penalty = Int where 0 <= it <= 10
pub type WideRuns = Int where 0 <= it <= 2

pub data HouseRules {
  balls_per_turn: TurnLength = 12,
  balls_per_over: OverLength = 6,
  // How many times the larger side goes through its batting order.
  rounds: Rounds = 1,
  out_penalty: Penalty = 5,
  wide_runs: WideRuns = 1,
  // A wide to a child is bowled again whatever this says.
  rebowls_every_wide: Bool = false,
}

pub HouseRules is Json

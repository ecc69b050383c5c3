// Where an innings has got to, and who is in the middle.
import ./balls { Crease }

// Where people are standing, which may have gaps, or name someone who has just left. The striker
// comes first in `pair`.
pub data Positions { turn: Int = 0, pair: List<Text> = [], bowler: Text? = none }

// Play is held up while there's nobody to bat, or nobody to bowl to them.
pub type Stage = playing(turn: Int, crease: Crease) | held_up(Positions) | closed

pub fn Stage.positions(self) -> Positions? {
  match self {
    :playing(turn, crease) => Positions { turn, pair: crease.pair(), bowler: crease.bowler }
    :held_up(positions) => positions
    :closed => none
  }
}

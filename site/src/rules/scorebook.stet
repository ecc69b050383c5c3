// A game as it's saved: its setup, and each thing that the scorer did. The game is replayed from
// those, so Undo only has to drop the last, and no saved text can make a Game that breaks a rule.
import json { Json }
import ./balls { Call }
import ./changes { Change }
import ./game { Game }
import ./setup { Setup }

pub type Entry = ball(Call) | change(Change) | close_innings | start_chase
pub Entry is Json

pub data Scorebook { setup: Setup, entries: List<Entry> = [] }
pub Scorebook is Json

pub fn Scorebook.replay(self) -> Game {
  var played = Game(@setup)
  for entry in @entries { _ = apply(edit played, entry) }

  played
}

// Writes an entry down, unless the game refuses it.
pub fn Scorebook.write(edit self, entry: Entry) -> ignorable Bool {
  claim @entries == if result { old @entries + [entry] } else { old @entries }

  if not is_allowed(@replay(), entry) { return false }
  @entries.push(entry)
  true
}

pub fn is_allowed(take played: Game, entry: Entry) -> Bool { apply(edit played, entry) }

fn apply(edit played: Game, entry: Entry) -> Bool {
  match entry {
    :ball(call) => played.score(call)
    :change(change) => played.rearrange(change)
    :close_innings => played.close_innings()
    :start_chase => played.start_chase()
  }
}

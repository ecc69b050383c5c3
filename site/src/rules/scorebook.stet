// A game as it's saved: its setup, and each thing that the scorer did. The game is replayed from
// those, so Undo only has to drop the last, and no saved text can make a Game that breaks a rule.
import json { Json }
import ./balls { Call }
import ./changes { Change }
import ./corrections { Correction }
import ./game { Game, corrects_only, keeps_completed_play }
import ./setup { Setup }

pub type Entry = ball(Call) | change(Change) | close_innings | start_chase | correct(Correction)
pub Entry is Json

pub data Scorebook { setup: Setup, entries: List<Entry> = [] }
pub Scorebook is Json

pub fn Scorebook.replay(self) -> Game {
  claim game_after(@setup, @entries) is some(expected) and identical(result, expected)

  var played = Game(@setup)
  for at, entry in @entries {
    invariant game_after(@setup, @entries[..at]) is some(expected) and identical(played, expected)

    _ = apply(edit played, entry)
  }

  played
}

// Writes an entry down, unless the game refuses it.
pub fn Scorebook.write(edit self, entry: Entry) -> ignorable Bool {
  claim @entries == if result { old @entries + [entry] } else { old @entries }
  claim identical(@setup, old @setup)

  // The game that's shown moves on by just this tap, so all that Game claims of it holds here too.
  spec before = (old self).replay()
  claim tapped(before, entry) is some((after, is_taken))
    and result == is_taken
    and if @replay() returns now { identical(now, after) }
  claim if entry is not :correct(_) and @replay() returns now { keeps_completed_play(before, now) }
  claim if result and entry is :correct(correction) and @replay() returns now {
    corrects_only(correction.delivery, before, now)
  }

  if not is_allowed(@replay(), entry) { return false }
  @entries.push(entry)
  true
}

// Takes back the last entry, if there is one. That leaves the book as it was before `write`.
pub fn Scorebook.undo(edit self) {
  claim @entries == (old @entries)[..max(0, old @entries.size - 1)]
  claim identical(@setup, old @setup)

  @entries.pop()
}

// A game that was saved under older rules may end with entries that are now refused.
pub fn Scorebook.drop_refused_tail(edit self) {
  var played = Game(@setup), kept = 0
  for at, entry in @entries {
    if apply(edit played, entry) { kept = at + 1 }
  }

  @entries.truncate(kept)
}

pub fn is_allowed(take played: Game, entry: Entry) -> Bool { apply(edit played, entry) }

fn apply(edit played: Game, entry: Entry) -> Bool {
  claim tapped(old played, entry) is some((after, is_taken))
    and result == is_taken
    and identical(played, after)

  match entry {
    :ball(call) => played.score(call)
    :change(change) => played.rearrange(change)
    :close_innings => played.close_innings()
    :start_chase => played.start_chase()
    :correct(correction) => played.correct(correction)
  }
}

// The rest is only for claims, so `tapped` stays apart from `apply`, which it checks. The results
// are optional so that a proof needn't show that a call returns.
spec fn game_after(setup: Setup, entries: [Entry]) -> Game? {
  last = entries.last() else return opened(setup)
  before = try game_after(setup, entries[..entries.size - 1])
  (after, _) = try tapped(before, last)
  after
}

fn opened(setup: Setup) -> Game? { Game(setup) }

// The game after a tap, and whether it took it.
fn tapped(take played: Game, entry: Entry) -> (Game, Bool)? {
  is_taken = match entry {
    :ball(call) => played.score(call)
    :change(change) => played.rearrange(change)
    :close_innings => played.close_innings()
    :start_chase => played.start_chase()
    :correct(correction) => played.correct(correction)
  }

  (played, is_taken)
}

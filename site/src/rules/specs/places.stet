// Who may stand where in the middle, and who has to stay there. These are only for claims.
import ../balls { Crease }
import ../innings { Innings }
import ../stage { Positions, Stage }
import ./equal_turns

pub spec fn is_free_to_bat(innings: Innings, name: Str) -> Bool {
  innings.players.any(p => p.name == name and p.is_here and p.team.includes(innings.side))
}

pub spec fn is_free_to_bowl(innings: Innings, name: Str) -> Bool {
  innings.players.any(p => p.name == name and p.is_here and p.bowls)
}

pub spec fn is_pair(names: [Text]) -> Bool {
  names.size < 2 or (names is [first, second] and first != second)
}

// Everyone in the middle is still here, and the batters belong to the side that's in.
pub spec fn is_in_order(stage: Stage, innings: Innings) -> Bool {
  :playing(_, crease) = stage else return true
  is_free_to_bat(innings, crease.striker)
    and is_free_to_bat(innings, crease.partner else crease.striker)
    and is_free_to_bowl(innings, crease.bowler)
}

pub spec fn nobody_can_bowl_to(pair: [Text], innings: Innings) -> Bool {
  innings.players.all(p => not (p.is_here and p.bowls) or pair.has(p.name))
}

// Play is held up only if the side has nobody here, or everyone here who bowls is one of its pair.
pub spec fn waits_only_for_people(stage: Stage, innings: Innings) -> Bool {
  :held_up(waiting) = stage else return true
  if waiting.pair.is_empty() {
    return not innings.players.any(p => p.is_here and p.team.includes(innings.side))
  }

  is_pair(waiting.pair)
    and (every name in waiting.pair { is_free_to_bat(innings, name) })
    and nobody_can_bowl_to(waiting.pair, innings)
}

// `first` faces, unless `second` is the only one who's owed balls, and needs all that are left.
pub spec fn is_facing(
  first: Str,
  second: Str,
  crease: Crease,
  innings: Innings,
  turn: Int,
) -> Bool {
  is_usual = not innings.catch_up_turns.has(turn) and equal_turns.is_due(innings, turn)
  left = if is_usual {
    equal_turns.length_of(innings, turn) - innings.balls_used_in(turn)
  } else {
    0
  }

  if innings.balls_owed_to(first) == 0 and innings.balls_owed_to(second) >= max(1, left) {
    crease.striker == second and crease.partner == first
  } else {
    crease.striker == first and crease.partner == second
  }
}

// Two who are partway through a turn stay in, for as long as it lasts and both can bat.
pub spec fn keeps_its_pair(stage: Stage, was: Positions, innings: Innings) -> Bool {
  :playing(turn, crease) = stage else return true
  [first, second] = was.pair else return true
  if turn != was.turn or not innings.has_begun(turn) or first == second { return true }
  if not is_free_to_bat(innings, first) or not is_free_to_bat(innings, second) { return true }
  is_facing(first, second, crease, innings, turn)
}

// Those who can bat and have a ball to come stay in, if the turn has begun or the scorer picked
// them.
pub spec fn leaves_in_place(stage: Stage, was: Positions, innings: Innings) -> Bool {
  if not was.pair.all(name => is_free_to_bat(innings, name)) { return true }
  if not innings.has_begun(was.turn) and innings.picked != was.pair { return true }
  if innings.balls_left_in(was.turn, was.pair) == 0 { return true }
  now = stage.positions() else return false
  if now.turn != was.turn or not was.pair.all(name => now.pair.has(name)) { return false }
  [first, second] = was.pair else return true
  :playing(turn, crease) = stage else return now.pair == was.pair
  is_facing(first, second, crease, innings, turn)
}

// `name` is waiting and `out` is in, while play is on.
pub spec fn are_waiting_and_in(name: Str, out: Str, stage: Stage, innings: Innings) -> Bool {
  :playing(_, crease) = stage else return false
  is_free_to_bat(innings, name) and not crease.has_batter(name) and crease.has_batter(out)
}

// In the same turn, `name` is at the end where `out` was, unless a child needs the strike.
pub spec fn has_gone_in(
  name: Str,
  out: Str,
  before: Stage,
  after: Stage,
  innings: Innings,
) -> Bool {
  :playing(turn, was) = before else return false
  now = after.positions() else return false
  if now.turn != turn or not now.pair.has(name) or now.pair.has(out) { return false }
  partner = was.partner else return true
  (first, second) = if was.striker == out { (name, partner[..]) } else { (was.striker[..], name) }
  :playing(_, crease) = after else return now.pair is [a, b] and a == first and b == second
  is_facing(first, second, crease, innings, turn)
}

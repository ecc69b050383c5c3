// Who has the right to go in next, and when there's room for a child. These are only for claims.
import ../innings { Innings }
import ../stage { Positions, Stage }
import ./equal_turns { added_balls_for, usual_balls_for }
import ./places { is_free_to_bat }

// A turn that hasn't had its first delivery. A catch-up turn goes by who is owed balls instead.
pub spec fn is_open(innings: Innings, turn: Int) -> Bool {
  not innings.balls.any(ball => ball.turn == turn) and not innings.is_catch_up(turn)
}

pub spec fn has_batted_least(innings: Innings, name: Str, apart_from: [Text]) -> Bool {
  every other in innings.batters() { apart_from.has(other) or may_go_before(innings, name, other) }
}

// Whoever has been in for fewer usual balls goes first, and then for fewer added ones. Of two who
// are level on both, one who batted for the other side waits.
spec fn may_go_before(innings: Innings, name: Str, other: Str) -> Bool {
  (usual, other_usual) = (usual_balls_for(innings, name), usual_balls_for(innings, other))
  (added, other_added) = (added_balls_for(innings, name), added_balls_for(innings, other))
  if usual != other_usual { return usual < other_usual }
  if added != other_added { return added < other_added }
  innings.batted_for_other_side.has(other) or not innings.batted_for_other_side.has(name)
}

// Until a turn's first delivery, nobody who's left waiting has a better right to be in than either
// of its pair, unless the scorer picked that one.
pub spec fn nobody_is_passed_over(stage: Stage, innings: Innings) -> Bool {
  :playing(turn, crease) = stage else return true
  if not is_open(innings, turn) { return true }
  every player in innings.players {
    if player.can_bat_for(innings.side) and not crease.has_batter(player.name) {
      crease.partner is some(partner)
        and (innings.picked.has(crease.striker)
          or may_go_before(innings, crease.striker, player.name))
        and (innings.picked.has(partner) or may_go_before(innings, partner, player.name))
    }
  }
}

// Until a usual turn's first delivery, each of the scorer's pair is in if they can bat.
pub spec fn has_the_scorers_picks(stage: Stage, innings: Innings) -> Bool {
  now = stage.positions() else return true
  if not is_open(innings, now.turn) { return true }
  every name in innings.picked { now.pair.has(name) == is_free_to_bat(innings, name) }
}

// While someone on the chasing side waits for their first bat of the game, a turn isn't started by
// anyone who batted for the other side, unless the scorer picked them.
pub spec fn first_bats_come_first(stage: Stage, chase: Innings, first: Innings) -> Bool {
  :playing(turn, crease) = stage else return true
  if not is_open(chase, turn) { return true }
  every player in chase.players {
    has_had_a_bat = first.has_batted(player.name) or chase.has_batted(player.name)
    if player.can_bat_for(chase.side) and not crease.has_batter(player.name) and not has_had_a_bat {
      partner = crease.partner else crease.striker
      (chase.picked.has(crease.striker) or not first.has_batted(crease.striker))
        and (chase.picked.has(partner) or not first.has_batted(partner))
    }
  }
}

// Someone who's waiting for their first bat has been in for no balls, so they can't be passed over.
pub proof fn puts_first_bats_first(stage: Stage, chase: Innings, first: Innings) {
  require nobody_is_passed_over(stage, chase)
  require every name: Text {
    chase.batted_for_other_side.has(name) == first.has_batted(name)
  }

  claim first_bats_come_first(stage, chase, first)
}

pub spec fn is_any_owed(innings: Innings, names: [Text]) -> Bool {
  names.any(name => innings.balls_owed_to(name) > 0)
}

// With a usual turn to come, the turn that's under way would have to run on for `name` to join in.
pub spec fn would_add_balls(name: Str, left_in: Str, innings: Innings, turn: Int) -> Bool {
  opaque

  claim if result { innings.has_begun(turn) }

  owed = innings.balls_owed_to(name)
  innings.has_begun(turn)
    and equal_turns.has_turn_to_come(innings, left_in)
    and owed > 0
    and owed + innings.balls_owed_to(left_in) > equal_turns.balls_to_go(innings, turn)
}

pub spec fn has_all_who_may_go_in(innings: Innings, turn: Int, pair: [Text]) -> Bool {
  every player in innings.players {
    if player.can_bat_for(innings.side) {
      pair.has(player.name)
        or (pair is [left_in] and would_add_balls(player.name, left_in, innings, turn))
    }
  }
}

pub spec fn is_whole_pair(innings: Innings, turn: Int, pair: [Text]) -> Bool {
  pair.size == 2 or (pair.size < 2 and has_all_who_may_go_in(innings, turn, pair))
}

// Nobody who would add balls joins a batter who was already in.
pub spec fn fills_gap_without_extra_balls(stage: Stage, was: Positions, innings: Innings) -> Bool {
  now = stage.positions() else return true
  [first, second] = now.pair else return true
  if was.pair.has(first) == was.pair.has(second) { return true }
  if was.pair.has(first) {
    not would_add_balls(second, first, innings, now.turn)
  } else {
    not would_add_balls(first, second, innings, now.turn)
  }
}

// A batter has no partner only if everyone else who's here on the side would add balls.
pub spec fn is_alone_only_if_none_fits(stage: Stage, innings: Innings) -> Bool {
  :playing(turn, crease) = stage else return true
  if crease.partner is not none { return true }
  every player in innings.players {
    if player.can_bat_for(innings.side) and player.name != crease.striker {
      would_add_balls(player.name, crease.striker, innings, turn)
    }
  }
}

// A turn is no longer for having `name` in place of `out`.
pub spec fn is_owed_no_more(name: Str, out: Str, innings: Innings) -> Bool {
  innings.balls_owed_to(name) <= innings.balls_owed_to(out)
}

// Someone who's owed no balls needs the turn to have usual ones left. For a child, once the turn
// has begun, the new pair's owed balls fit in all that it has left, with any that it's running on
// for.
pub spec fn has_room_for(name: Str, out: Str, stays: Str, innings: Innings, turn: Int) -> Bool {
  (owed, kept) = (innings.balls_owed_to(name), innings.balls_owed_to(stays))
  if owed == 0 {
    return equal_turns.is_due(innings, turn) and not equal_turns.is_full(innings, turn)
  }

  left = max(equal_turns.balls_to_go(innings, turn), innings.balls_owed_to(out) + kept)
  not innings.has_begun(turn) or owed + kept <= left
}

// What it means for a side to have had its turns. These are only for claims, and they go by the
// balls that were bowled, so that they share no slip with the rotation.
import ../innings { Innings }
import ../setup { Setup }
import ../stage { Stage }

pub spec fn turns_begun(innings: Innings) -> Int {
  last = innings.balls.last() else return 0
  last.turn + 1
}

pub spec fn usual_turns_begun(innings: Innings) -> Int {
  turns_begun(innings) - innings.catch_up_turns.size
}

// How many balls a usual turn has.
pub spec fn length_of(innings: Innings, turn: Int) -> Int {
  is_last = turn + 1 == innings.usual_turns
  innings.rules.balls_per_turn - if is_last { innings.last_turn_short_by } else { 0 }
}

// Whether a turn has had all its usual balls. A catch-up turn has none.
pub spec fn is_full(innings: Innings, turn: Int) -> Bool {
  innings.catch_up_turns.has(turn)
    or innings.balls.count(it => it.turn == turn and it.counts()) >= length_of(innings, turn)
}

// How many usual balls a turn that has begun has yet to have.
pub spec fn balls_to_go(innings: Innings, turn: Int) -> Int {
  if is_full(innings, turn) { return 0 }
  length_of(innings, turn) - innings.balls.count(it => it.turn == turn and it.counts())
}

// The balls that a side has used, leaving out those that were added for a child.
pub spec fn usual_balls(innings: Innings) -> Int {
  innings.balls.count(it => it.counts() and not it.is_added)
}

// The usual balls for which someone has been in the middle, at either end.
pub spec fn usual_balls_for(innings: Innings, name: Str) -> Int {
  innings.balls.count(it => it.counts() and not it.is_added and it.crease.has_batter(name))
}

// The balls that were added for a child, for which someone has been in the middle.
pub spec fn added_balls_for(innings: Innings, name: Str) -> Int {
  innings.balls.count(it => it.counts() and it.is_added and it.crease.has_batter(name))
}

// The balls in all the usual turns that are planned.
pub spec fn balls_due(innings: Innings) -> Int {
  innings.usual_turns * innings.rules.balls_per_turn - innings.last_turn_short_by
}

// The usual turns that have begun have had all their balls and no more, but for those still to go.
pub spec fn balls_add_up(innings: Innings) -> Bool {
  begun = turns_begun(innings)
  to_go = if begun == 0 { 0 } else { balls_to_go(innings, begun - 1) }
  short_by = if begun >= innings.usual_turns { innings.last_turn_short_by } else { 0 }
  usual_balls(innings) + to_go
    == usual_turns_begun(innings) * innings.rules.balls_per_turn - short_by
}

// No ball is added for a child until its turn has had all the usual ones.
pub spec fn adds_only_to_full_turns(innings: Innings) -> Bool {
  every ball in innings.balls {
    if ball.is_added { is_full(innings, ball.turn) }
  }
}

// Only the chase has a short turn, and its catch-up turns come after that.
pub spec fn is_short_only_at_the_end(innings: Innings) -> Bool {
  if not innings.is_chase { return innings.last_turn_short_by == 0 }
  0 <= innings.last_turn_short_by < innings.rules.balls_per_turn
    and innings.catch_up_turns.size == max(0, turns_begun(innings) - innings.usual_turns)
    and every turn in innings.catch_up_turns { turn >= innings.usual_turns }
}

// The side has had just the usual turns that were planned, and none of them was cut short.
pub spec fn has_had_its_turns(innings: Innings) -> Bool {
  usual_turns_begun(innings) == innings.usual_turns
    and every turn in 0..turns_begun(innings) { is_full(innings, turn) }
}

// Each catch-up turn is one that was played, and is listed once. The rest stay within the plan.
pub spec fn are_counted(innings: Innings) -> Bool {
  catch_ups = innings.catch_up_turns
  (every ball in innings.balls { 0 <= ball.turn < turns_begun(innings) })
    and (every turn in catch_ups { 0 <= turn < turns_begun(innings) })
    and (every at in 1..catch_ups.size { catch_ups[at - 1] < catch_ups[at] })
    and usual_turns_begun(innings) <= innings.usual_turns
}

// This is the turn that's under way or the next one, and all those before it are full.
pub spec fn has_reached(innings: Innings, turn: Int) -> Bool {
  turn >= 0
    and turns_begun(innings) - 1 <= turn <= turns_begun(innings)
    and every earlier in 0..turn { is_full(innings, earlier) }
}

pub spec fn none_is_skipped(stage: Stage, innings: Innings) -> Bool {
  match stage {
    :playing(turn, _) => has_reached(innings, turn)
    :held_up(waiting) => has_reached(innings, waiting.turn)
    :closed => true
  }
}

// The next ball is one of a usual turn's own, or else it's bowled to a child who is still owed it.
pub spec fn runs_on_only_for_a_child(stage: Stage, innings: Innings) -> Bool {
  :playing(turn, crease) = stage else return true
  (is_due(innings, turn) and not is_full(innings, turn))
    or innings.balls_owed_to(crease.striker) > 0
}

// Whether the side is due another usual turn, having reached this one.
pub spec fn is_due(innings: Innings, turn: Int) -> Bool {
  turn - innings.catch_up_turns.size < innings.usual_turns or has_latecomer(innings)
}

// Whether a usual turn will follow the one that has begun, if `left_in` finishes it alone.
pub spec fn has_turn_to_come(innings: Innings, left_in: Str) -> Bool {
  if usual_turns_begun(innings) < innings.usual_turns { return true }
  not innings.is_chase
    and innings.players.any(
      it => it.can_bat_for(innings.side) and it.name != left_in and not innings.has_batted(it.name)
    )
}

pub spec fn has_latecomer(innings: Innings) -> Bool {
  not innings.is_chase and not everyone_has_been_in(innings)
}

// Each child who is here, on the batting side, has faced their guaranteed balls without the wides.
pub spec fn no_child_is_owed(innings: Innings) -> Bool {
  every player in innings.players {
    if player.can_bat_for(innings.side) {
      innings.balls.count(b => b.crease.striker == player.name and b.outcome is not :wide(_, _))
        >= innings.allowance_of(player.name).guaranteed_balls
    }
  }
}

// Everyone who is here, on the batting side, has been at one end or the other for a delivery.
pub spec fn everyone_has_been_in(innings: Innings) -> Bool {
  every player in innings.players {
    if player.is_here and player.team.includes(innings.side) {
      innings.balls.any(b => b.crease.striker == player.name or b.crease.partner == player.name)
    }
  }
}

// In each round, there's a turn for every two on the larger side. Those who batted and left count,
// but those who batted and crossed over count only for their new side.
pub spec fn for_larger_side(first: Innings) -> Int {
  batting = first.players.count(
    it => it.team.includes(first.side) and (it.is_here or first.has_batted(it.name))
  )
  fielding = first.players.count(it => it.is_here and it.team.includes(first.side.other()))
  (max(1, max(batting, fielding)) + 1) / 2 * first.rules.rounds
}

// The turns that a game starts with.
pub spec fn at_the_start(setup: Setup) -> Int {
  batting = setup.players.count(it => it.is_here and it.team.includes(setup.bats_first))
  fielding = setup.players.count(it => it.is_here and it.team.includes(setup.bats_first.other()))
  (max(1, max(batting, fielding)) + 1) / 2 * setup.rules.rounds
}

// While a usual turn is under way, either it's the opening one or that has had all its balls.
pub proof fn has_used_a_usual_ball(innings: Innings) {
  require are_counted(innings) and balls_add_up(innings) and is_short_only_at_the_end(innings)
  require not innings.catch_up_turns.has(0)
    and not innings.catch_up_turns.has(turns_begun(innings) - 1)
  claim if innings.balls_used() > 0 { usual_balls(innings) > 0 }

  // The catch-up turns rise from 1, so there are too few to cover the first turn and the last.
  prove every at, turn in innings.catch_up_turns { turn > at }
  prove if turns_begun(innings) > 1 { usual_turns_begun(innings) > 1 }
}

// Fills the middle, after every ball and every change. pairs.stet says who bats and bowling.stet
// who bowls, so what's decided here is when a turn or the innings ends, and who faces.
import ./balls { Crease }
import ./bowling
import ./innings { Innings }
import ./pairs { is_next_to_join }
import ./specs/equal_turns
import ./specs/next_in {
  fills_gap_without_extra_balls, has_batted_least, has_the_scorers_picks,
  is_alone_only_if_none_fits, is_any_owed, is_open, is_whole_pair, nobody_is_passed_over,
  would_add_balls,
}
import ./specs/places {
  is_facing, is_free_to_bat, is_in_order, is_pair, keeps_its_pair, leaves_in_place,
  waits_only_for_people,
}
import ./stage { Positions, Stage }

// Chooses the pair afresh until their turn begins, apart from those whom the scorer has picked.
// Otherwise it leaves people where they are as far as the rules allow, and fills the gaps.
pub fn arrange(innings: Innings, positions: Positions) -> Stage {
  proved require is_pair(positions.pair) and equal_turns.is_short_only_at_the_end(innings)
  proved require is_pair(innings.picked)
  proved require equal_turns.are_counted(innings)
    and equal_turns.has_reached(innings, positions.turn)
  claim is_in_order(result, innings)
  claim nobody_is_passed_over(result, innings)
  claim has_the_scorers_picks(result, innings)
  claim waits_only_for_people(result, innings)
  claim keeps_its_pair(result, positions, innings)
  claim leaves_in_place(result, positions, innings)
  claim fills_gap_without_extra_balls(result, positions, innings)
  claim is_alone_only_if_none_fits(result, innings)
  claim equal_turns.none_is_skipped(result, innings)
  claim equal_turns.runs_on_only_for_a_child(result, innings)
  claim if result is :closed { equal_turns.has_had_its_turns(innings) }
  claim if result is :closed { equal_turns.no_child_is_owed(innings) }
  claim if result is :closed and not innings.is_chase { equal_turns.everyone_has_been_in(innings) }

  // Only the next in joins a lone batter partway through a turn.
  claim if positions.pair is [only]
      and is_free_to_bat(innings, only)
      and innings.has_begun(positions.turn)
      and result.positions() is some(now)
      and now.turn == positions.turn {
    every name in now.pair {
      name == only or is_next_to_join(name, only, innings, now.turn)
    }
  }

  var turn = positions.turn
  var staying = pairs.still_able_to_bat(innings, positions.pair)
  if innings.has_begun(turn) and innings.balls_left_in(turn, staying) == 0 {
    turn += 1
    staying = []
  }

  is_any_child_owed = innings.batters().any(name => innings.balls_owed_to(name) > 0)
  if not innings.has_usual_turn_left(turn) and not is_any_child_owed { return :closed }

  has_begun = innings.has_begun(turn)
  prove equal_turns.has_reached(innings, turn)
  prove if has_begun { turn == positions.turn }
  prove if has_begun and innings.usual_balls_left_in(turn) == 0 { is_any_owed(innings, staying) }
  pair = if has_begun {
    pairs.fill_pair(innings, turn, staying)
  } else {
    pairs.choose_pair(innings, turn, if turn == positions.turn { positions.pair } else { [] })
  }

  prove is_pair(pair) and is_whole_pair(innings, turn, pair)
  prove if pair is [first, second] and positions.pair.has(first) != positions.pair.has(second) {
    not has_begun
      or (positions.pair.has(first) and not would_add_balls(second, first, innings, turn))
  }

  prove every name in pair { is_free_to_bat(innings, name) }
  prove if is_open(innings, turn) {
    every name in pair {
      innings.picked.has(name) or has_batted_least(innings, name, pair)
    }
  }

  prove innings.usual_balls_left_in(turn) > 0 or is_any_owed(innings, pair)
  bowler = bowling.choose_bowler(innings, pair, positions.bowler)
  if take_guard(innings, turn, pair, bowler) is some(crease) {
    // Everyone at the crease is one of those who were just chosen.
    prove pair.has(crease.striker) and pair.has(crease.partner else crease.striker)
    prove bowler == crease.bowler
    prove is_in_order(:playing(turn, crease), innings)
    return :playing(turn, crease)
  }

  // Whoever is to start a turn keeps the ball while waiting for a batter.
  :held_up(Positions { turn, pair, bowler: if has_begun { none } else { bowler } })
}

// Puts the pair at their ends, or returns none if there aren't enough people for a ball.
fn take_guard(innings: Innings, turn: Int, pair: [Text], chosen_bowler: Text?) -> Crease? {
  proved require turn >= 0
  proved require if chosen_bowler is some(name) { not pair.has(name) }
  claim if result is some(crease) and pair.size <= 2 {
    every name: Text { crease.has_batter(name) == pair.has(name) }
  }

  claim (result is none) == (pair.is_empty() or chosen_bowler is none)
  claim if result is some(crease) and pair.size <= 2 and innings.usual_balls_left_in(turn) == 0 {
    if is_any_owed(innings, pair) { innings.balls_owed_to(crease.striker) > 0 }
  }

  claim if result is some(crease) and pair is [first, second] and first != second {
    is_facing(first, second, crease, innings, turn)
  }

  (first, bowler) = (try pair.first(), try chosen_bowler)
  second = pair.first_where(name => name != first) else return Crease(first, none, bowler)
  if must_face(innings, turn, second, first) { return Crease(second, first, bowler) }
  Crease(first, second, bowler)
}

// Whether `child` needs every ball that's left in the turn, so that `other` mustn't face.
pub fn must_face(innings: Innings, turn: Int, child: Str, other: Str) -> Bool {
  owed = innings.balls_owed_to(child)
  owed > 0 and owed >= innings.usual_balls_left_in(turn) and innings.balls_owed_to(other) == 0
}

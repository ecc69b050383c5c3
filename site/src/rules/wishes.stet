// The scorer's wishes for the middle: another bowler, a swap of ends, or a change of batter. Each
// is vetted by `is_granted` before anyone moves.
import ./balls { Crease }
import ./bowling
import ./changes { Change }
import ./innings { Innings }
import ./pairs { is_next_to_join }
import ./rotation
import ./specs/equal_turns
import ./specs/next_in {
  fills_gap_without_extra_balls, has_room_for, is_alone_only_if_none_fits, is_owed_no_more, would_add_balls,
}
import ./specs/places { are_waiting_and_in, has_gone_in, is_in_order }
import ./stage { Positions, Stage }

// A change of players asks nothing of the middle, so it's always granted.
pub fn is_granted(change: Change, innings: Innings, stage: Stage) -> Bool {
  proved require equal_turns.are_counted(innings) and equal_turns.none_is_skipped(stage, innings)

  match change {
    :give_ball(name) => may_take_ball(innings, stage, name)
    :swap_ends => may_swap_ends(innings, stage)
    :send_in(name, out) =>
      stage is :playing(turn, crease) and may_send_in(innings, turn, crease, name, out)
    :leave(_) | :come_back(_) | :join(_) | :amend(_) => true
  }
}

// Changing a batter before a turn's first delivery makes the pair the scorer's own.
pub fn picks_after(change: Change, innings: Innings, stage: Stage) -> List<Text> {
  if change is :send_in(name, out)
      and stage is :playing(turn, crease)
      and not innings.has_begun(turn) {
    return replaced(crease.pair(), name, out)
  }

  innings.picked
}

// Where the scorer wants people, for the rotation to start from.
pub fn positions_wanted(now: Positions, change: Change) -> Positions {
  match change {
    :give_ball(name) => Positions { ..now, bowler: name }
    :swap_ends => Positions { ..now, pair: now.pair.reversed() }
    :send_in(name, out) => Positions { ..now, pair: replaced(now.pair, name, out) }
    else => now
  }
}

// While play is held up, only a turn that has yet to begin has a bowler.
fn may_take_ball(innings: Innings, stage: Stage, name: Str) -> Bool {
  now = stage.positions() else return false
  if stage is :held_up(_) and innings.has_begun(now.turn) { return false }
  now.bowler != name and bowling.bowlers(innings, now.pair).has(name)
}

// The strike can't be taken from a child who needs it. Nobody is facing while play is held up.
fn may_swap_ends(innings: Innings, stage: Stage) -> Bool {
  now = stage.positions() else return false
  [striker, partner] = now.pair else return false
  stage is :held_up(_) or not rotation.must_face(innings, now.turn, striker, partner)
}

// Those who are here on the batting side, and aren't in.
pub fn waiting_to_bat(innings: Innings, crease: Crease) -> List<Text> {
  innings.batters().filter(name => not crease.has_batter(name))
}

// Whether the scorer may send `name` in for `out`.
fn may_send_in(innings: Innings, turn: Int, crease: Crease, name: Str, out: Str) -> Bool {
  proved require equal_turns.are_counted(innings) and equal_turns.has_reached(innings, turn)
  claim if result {
    are_waiting_and_in(name, out, :playing(turn, crease), innings)
  }

  claim if crease.partner is some(partner)
      and are_waiting_and_in(name, out, :playing(turn, crease), innings) {
    stays = if out == partner { crease.striker } else { partner }
    if result {
      not would_add_balls(name, stays, innings, turn) or is_owed_no_more(name, out, innings)
    } else {
      not has_room_for(name, out, stays, innings, turn)
    }
  }

  claim if result and crease.partner is none { not is_next_to_join(out, name, innings, turn) }

  crease.has_batter(out)
    and waiting_to_bat(innings, crease).has(name)
    and bar_to_sending_in(innings, turn, crease, name, out) is none
}

// Why someone who's waiting can't be sent in.
pub type Bar = would_not_fit | only_for_a_child | called_back

// `name` mustn't lengthen the turn while a usual one is to come, or leave it with no ball to bowl,
// as they would if the rest were only for `out`. Nor is a lone batter taken out just to go back in.
pub fn bar_to_sending_in(innings: Innings, turn: Int, crease: Crease, name: Str, out: Str) -> Bar? {
  proved require equal_turns.are_counted(innings) and equal_turns.has_reached(innings, turn)
  claim if crease.partner is some(partner) and crease.has_batter(out) {
    stays = if out == partner { crease.striker } else { partner }
    (result is some(:would_not_fit))
      == (would_add_balls(name, stays, innings, turn) and not is_owed_no_more(name, out, innings))
  }

  claim if result is some(:only_for_a_child) and crease.has_batter(out) {
    innings.balls_owed_to(name) == 0 and innings.usual_balls_left_in(turn) == 0
  }

  claim if result is some(:called_back) { crease.partner is none }

  left = innings.balls_left_in(turn, crease.pair())
  staying = crease.pair().filter(it => it != out)
  prove if crease.partner is some(partner) and crease.has_batter(out) {
    staying == [if out == partner { crease.striker } else { partner }]
  }

  if pairs.must_wait(innings, turn, staying, name, left) { return :would_not_fit }
  if innings.balls_left_in(turn, replaced(crease.pair(), name, out)) == 0 {
    return :only_for_a_child
  }

  if crease.partner is none and pairs.next_batter(innings, turn, [name]) == out {
    return :called_back
  }

  none
}

// The pair, with `name` at the end where `out` was.
fn replaced(pair: [Text], name: Str, out: Str) -> List<Text> {
  claim if pair is [only] {
    result == [if only == out { name } else { only }]
  }

  claim if pair is [first, second] {
    result == [if first == out { name } else { first }, if second == out { name } else { second }]
  }

  pair.map(it => if it == out { Text(name) } else { it })
}

// The rotation never overrules a change of batter that has been granted.
pub proof fn is_carried_out(change: Change, innings: Innings, before: Stage, after: Stage) {
  require equal_turns.are_counted(innings) and equal_turns.none_is_skipped(before, innings)
  require is_in_order(before, innings) and is_alone_only_if_none_fits(before, innings)
  require is_granted(change, innings, before)
  require innings.picked == picks_after(change, innings, before)
  require before.positions() is some(now)
    and after == rotation.arrange(innings, positions_wanted(now, change))
  claim if change is :send_in(name, out) {
    are_waiting_and_in(name, out, before, innings)
      and has_gone_in(name, out, before, after, innings)
  }

  claim if change is :send_in(name, out) and before.positions() is some(was) {
    fills_gap_without_extra_balls(after, was, innings) or is_owed_no_more(name, out, innings)
  }

  :send_in(name, out) = change else return
  was = before.positions() else return
  wanted = positions_wanted(was, change)
  prove if was.pair.size == 1 { innings.has_begun(was.turn) }
  prove wanted.pair.has(name) and not wanted.pair.has(out)
  prove innings.balls_left_in(was.turn, wanted.pair) > 0
  prove after.positions() is some(now) and now.turn == was.turn and now.pair.has(name)
  prove after.positions() is some(now) and not now.pair.has(out) by { cases was.pair.size == 1 }
}

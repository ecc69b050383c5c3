// Whether the scorer may change a batter.
import ./balls { Crease }
import ./innings { Innings }
import ./pairs { is_next_to_join }
import ./specs/equal_turns
import ./specs/next_in { has_room_for, is_owed_no_more, would_add_balls }
import ./specs/places { are_waiting_and_in }

// Those who are here on the batting side, and aren't in.
pub fn waiting_to_bat(innings: Innings, crease: Crease) -> List<Text> {
  innings.batters().filter(name => not crease.has_batter(name))
}

// Whether the scorer may send `name` in for `out`.
pub fn may_send_in(innings: Innings, turn: Int, crease: Crease, name: Str, out: Str) -> Bool {
  proved require equal_turns.are_counted(innings) and equal_turns.has_reached(innings, turn)
  claim if result {
    are_waiting_and_in(name, out, :playing(turn, crease), innings)
  }

  claim if crease.partner is some(partner)
      and are_waiting_and_in(name, out, :playing(turn, crease), innings) {
    stays = if out == partner { crease.striker } else { partner }
    if result {
      not would_add_balls(name, stays, innings, turn) or is_owed_no_more(name, out, innings)
    } else {
      not has_room_for(name, out, stays, innings, turn)
    }
  }

  claim if result and crease.partner is none { not is_next_to_join(out, name, innings, turn) }

  crease.has_batter(out)
    and waiting_to_bat(innings, crease).has(name)
    and bar_to_sending_in(innings, turn, crease, name, out) is none
}

// Why someone who's waiting can't be sent in.
pub type Bar = would_not_fit | only_for_a_child | called_back

// `name` mustn't lengthen the turn while a usual one is to come, or leave it with no ball to bowl,
// as they would if the rest were only for `out`. Nor is a lone batter taken out just to go back in.
pub fn bar_to_sending_in(innings: Innings, turn: Int, crease: Crease, name: Str, out: Str) -> Bar? {
  proved require equal_turns.are_counted(innings) and equal_turns.has_reached(innings, turn)
  claim if crease.partner is some(partner) and crease.has_batter(out) {
    stays = if out == partner { crease.striker } else { partner }
    (result is some(:would_not_fit))
      == (would_add_balls(name, stays, innings, turn) and not is_owed_no_more(name, out, innings))
  }

  left = innings.balls_left_in(turn, crease.pair())
  staying = crease.pair().filter(it => it != out)
  prove if crease.partner is some(partner) and crease.has_batter(out) {
    staying == [if out == partner { crease.striker } else { partner }]
  }

  if pairs.must_wait(innings, turn, staying, name, left) { return :would_not_fit }
  if innings.balls_left_in(turn, replaced(crease.pair(), name, out)) == 0 {
    return :only_for_a_child
  }

  if crease.partner is none and pairs.next_batter(innings, turn, [name]) == out {
    return :called_back
  }

  none
}

// The pair, with `name` at the end where `out` was.
pub fn replaced(pair: [Text], name: Str, out: Str) -> List<Text> {
  claim if pair is [only] {
    result == [if only == out { name } else { only }]
  }

  claim if pair is [first, second] {
    result == [if first == out { name } else { first }, if second == out { name } else { second }]
  }

  pair.map(it => if it == out { Text(name) } else { it })
}

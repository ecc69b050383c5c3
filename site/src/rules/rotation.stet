// Who bats, who faces and who bowls. `arrange` decides all three, after every ball and after every
// change of players.
import ./balls { Crease }
import ./innings { Innings }
import ./specs/equal_turns { added_balls_for, usual_balls_for }
import ./specs/next_in {
  fills_gap_without_extra_balls, has_all_who_may_go_in, has_batted_least, has_room_for,
  has_the_scorers_picks, is_alone_only_if_none_fits, is_any_owed, is_open, is_owed_no_more,
  is_whole_pair, nobody_is_passed_over, would_add_balls,
}
import ./specs/places {
  are_waiting_and_in, is_facing, is_free_to_bat, is_free_to_bowl, is_in_order, is_pair,
  keeps_its_pair, leaves_in_place, nobody_can_bowl_to, waits_only_for_people,
}
import ./stage { Positions, Stage }

// Those who are here on the batting side, and aren't in.
pub fn waiting_to_bat(innings: Innings, crease: Crease) -> List<Text> {
  innings.batters().filter(name => not crease.has_batter(name))
}

// Whether the scorer may send `name` in for `out`.
pub fn may_send_in(innings: Innings, turn: Int, crease: Crease, name: Str, out: Str) -> Bool {
  proved require equal_turns.are_counted(innings) and equal_turns.has_reached(innings, turn)
  claim if result {
    are_waiting_and_in(name, out, :playing(turn, crease), innings)
  }

  claim if crease.partner is some(partner)
      and are_waiting_and_in(name, out, :playing(turn, crease), innings) {
    stays = if out == partner { crease.striker } else { partner }
    if result {
      not would_add_balls(name, stays, innings, turn) or is_owed_no_more(name, out, innings)
    } else {
      not has_room_for(name, out, stays, innings, turn)
    }
  }

  claim if result and crease.partner is none { not is_next_to_join(out, name, innings, turn) }

  crease.has_batter(out)
    and waiting_to_bat(innings, crease).has(name)
    and bar_to_sending_in(innings, turn, crease, name, out) is none
}

// Why someone who's waiting can't be sent in.
pub type Bar = would_not_fit | only_for_a_child | called_back

// `name` mustn't lengthen the turn while a usual one is to come, or leave it with no ball to bowl,
// as they would if the rest were only for `out`. Nor is a lone batter taken out just to go back in.
pub fn bar_to_sending_in(innings: Innings, turn: Int, crease: Crease, name: Str, out: Str) -> Bar? {
  proved require equal_turns.are_counted(innings) and equal_turns.has_reached(innings, turn)
  claim if crease.partner is some(partner) and crease.has_batter(out) {
    stays = if out == partner { crease.striker } else { partner }
    (result is some(:would_not_fit))
      == (would_add_balls(name, stays, innings, turn) and not is_owed_no_more(name, out, innings))
  }

  left = innings.balls_left_in(turn, crease.pair())
  staying = crease.pair().filter(it => it != out)
  prove if crease.partner is some(partner) and crease.has_batter(out) {
    staying == [if out == partner { crease.striker } else { partner }]
  }

  if would_run_on(innings, turn, staying, name, left) { return :would_not_fit }
  if innings.balls_left_in(turn, replaced(crease.pair(), name, out)) == 0 {
    return :only_for_a_child
  }

  if crease.partner is none and next_batter(innings, turn, [name]) == out { return :called_back }
  none
}

// The pair, with `name` at the end where `out` was.
pub fn replaced(pair: [Text], name: Str, out: Str) -> List<Text> {
  claim if pair is [only] {
    result == [if only == out { name } else { only }]
  }

  claim if pair is [first, second] {
    result == [if first == out { name } else { first }, if second == out { name } else { second }]
  }

  pair.map(it => if it == out { Text(name) } else { it })
}

// Those who may bowl to this pair. If the fielding side has nobody, the batting side lends someone.
pub fn bowlers(innings: Innings, pair: [Text]) -> List<Text> {
  claim every name in result { not pair.has(name) and is_free_to_bowl(innings, name) }
  claim result.is_empty() == nobody_can_bowl_to(pair, innings)

  free = innings.players.filter(player => player.can_bowl() and not pair.has(player.name))
  fielders = free.filter(player => player.team.includes(innings.side.other()))
  (if fielders.is_empty() { free } else { fielders }).map(player => player.name)
}

// Whether `child` needs every ball that's left in the turn, so that `other` mustn't face.
pub fn must_face(innings: Innings, turn: Int, child: Str, other: Str) -> Bool {
  owed = innings.balls_owed_to(child)
  owed > 0 and owed >= innings.usual_balls_left_in(turn) and innings.balls_owed_to(other) == 0
}

// Chooses the pair afresh until their turn begins, apart from those whom the scorer has picked.
// Otherwise it leaves people where they are as far as the rules allow, and fills the gaps.
pub fn arrange(innings: Innings, positions: Positions) -> Stage {
  proved require is_pair(positions.pair) and equal_turns.is_short_only_at_the_end(innings)
  proved require is_pair(innings.picked)
  proved require equal_turns.are_counted(innings)
    and equal_turns.has_reached(innings, positions.turn)
  claim is_in_order(result, innings)
  claim nobody_is_passed_over(result, innings)
  claim has_the_scorers_picks(result, innings)
  claim waits_only_for_people(result, innings)
  claim keeps_its_pair(result, positions, innings)
  claim leaves_in_place(result, positions, innings)
  claim fills_gap_without_extra_balls(result, positions, innings)
  claim is_alone_only_if_none_fits(result, innings)
  claim equal_turns.none_is_skipped(result, innings)
  claim equal_turns.runs_on_only_for_a_child(result, innings)
  claim if result is :closed { equal_turns.has_had_its_turns(innings) }
  claim if result is :closed { equal_turns.no_child_is_owed(innings) }
  claim if result is :closed and not innings.is_chase { equal_turns.everyone_has_been_in(innings) }

  // Only the next in joins a lone batter partway through a turn.
  claim if positions.pair is [only]
      and is_free_to_bat(innings, only)
      and innings.has_begun(positions.turn)
      and result.positions() is some(now)
      and now.turn == positions.turn {
    every name in now.pair {
      name == only or is_next_to_join(name, only, innings, now.turn)
    }
  }

  var turn = positions.turn
  var staying = still_able_to_bat(innings, positions.pair)
  if innings.has_begun(turn) and innings.balls_left_in(turn, staying) == 0 {
    turn += 1
    staying = []
  }

  is_any_child_owed = innings.batters().any(name => innings.balls_owed_to(name) > 0)
  if not innings.has_usual_turn_left(turn) and not is_any_child_owed { return :closed }

  has_begun = innings.has_begun(turn)
  prove equal_turns.has_reached(innings, turn)
  prove if has_begun { turn == positions.turn }
  prove if has_begun and innings.usual_balls_left_in(turn) == 0 { is_any_owed(innings, staying) }
  pair = if has_begun {
    fill_pair(innings, turn, staying)
  } else {
    choose_pair(innings, turn, if turn == positions.turn { positions.pair } else { [] })
  }

  prove is_pair(pair) and is_whole_pair(innings, turn, pair)
  prove if pair is [first, second] and positions.pair.has(first) != positions.pair.has(second) {
    not has_begun
      or (positions.pair.has(first) and not would_add_balls(second, first, innings, turn))
  }

  prove every name in pair { is_free_to_bat(innings, name) }
  prove if is_open(innings, turn) {
    every name in pair {
      innings.picked.has(name) or has_batted_least(innings, name, pair)
    }
  }

  prove innings.usual_balls_left_in(turn) > 0 or is_any_owed(innings, pair)
  bowler = choose_bowler(innings, pair, positions.bowler)
  if take_guard(innings, turn, pair, bowler) is some(crease) {
    // Everyone at the crease is one of those who were just chosen.
    prove pair.has(crease.striker) and pair.has(crease.partner else crease.striker)
    prove bowler == crease.bowler
    prove is_in_order(:playing(turn, crease), innings)
    return :playing(turn, crease)
  }

  // Whoever is to start a turn keeps the ball while waiting for a batter.
  :held_up(Positions { turn, pair, bowler: if has_begun { none } else { bowler } })
}

fn still_able_to_bat(innings: Innings, pair: [Text]) -> List<Text> {
  proved require is_pair(pair)
  claim is_pair(result)
  claim every name: Text {
    result.has(name) == (pair.has(name) and is_free_to_bat(innings, name))
  }

  claim if pair.all(name => is_free_to_bat(innings, name)) { result == pair }

  pair.filter(name => innings.batters().has(name))
}

// If the choice falls on the two who are standing there already, they keep their ends. Once the
// scorer has picked a pair, so does one who stays while the other place changes hands.
fn choose_pair(innings: Innings, turn: Int, standing: [Text]) -> List<Text> {
  proved require equal_turns.are_counted(innings) and equal_turns.has_reached(innings, turn)
  proved require not innings.has_begun(turn) and equal_turns.is_short_only_at_the_end(innings)
  proved require is_pair(innings.picked)
  claim every name in result { is_free_to_bat(innings, name) }
  claim is_whole_pair(innings, turn, result)
  claim if result is [first, second] { first != second }
  claim if is_open(innings, turn) {
    every name in result {
      innings.picked.has(name) or has_batted_least(innings, name, result)
    }
  }

  claim if is_open(innings, turn) {
    every name in innings.picked { result.has(name) == is_free_to_bat(innings, name) }
  }

  claim if innings.is_catch_up(turn) and is_any_owed(innings, innings.batters()) {
    is_any_owed(innings, result)
  }

  claim if standing == innings.picked
      and standing.all(name => is_free_to_bat(innings, name))
      and innings.balls_left_in(turn, standing) > 0 {
    standing.all(name => result.has(name)) and (standing.size < 2 or result == standing)
  }

  picked = picks_that_stand(innings, turn)
  first = picked.first() else next_batter(innings, turn, []) else return []
  second = picked.get(1) else next_batter(innings, turn, [first]) else return [first]
  is_reversed = if innings.picked.is_empty() {
    standing == [second, first]
  } else {
    standing.first() == second or standing.get(1) == first
  }

  if is_reversed { [second, first] } else { [first, second] }
}

// Those of the scorer's pair who can bat. A catch-up turn keeps a place for someone who's owed
// balls.
fn picks_that_stand(innings: Innings, turn: Int) -> List<Text> {
  proved require is_pair(innings.picked)

  var picked = still_able_to_bat(innings, innings.picked)
  if picked.size == 2 and innings.balls_left_in(turn, picked) == 0 { picked.pop() }
  picked
}

fn fill_pair(innings: Innings, turn: Int, take pair: List<Text>) -> List<Text> {
  proved require equal_turns.are_counted(innings) and equal_turns.has_reached(innings, turn)
  proved require every name in pair { is_free_to_bat(innings, name) }
  proved require is_pair(pair)
  claim is_pair(result)
  claim every name in result { is_free_to_bat(innings, name) }
  claim is_whole_pair(innings, turn, result)
  claim every name in old pair { result.has(name) }
  claim if old pair.size == 2 { result == old pair }
  claim if old pair is [only] and result is [_, second] {
    is_next_to_join(second, only, innings, turn)
  }

  claim if result is [first, second] and old pair.size < 2 {
    not would_add_balls(second, first, innings, turn) and (old pair).all(name => name == first)
  }

  while pair.size < 2 { pair.push(next_batter(innings, turn, pair) else break) }

  pair
}

// The next in is whoever has had the least time in the middle. Ties go by the batting order.
fn next_batter(innings: Innings, turn: Int, pair: [Text]) -> Text? {
  proved require equal_turns.are_counted(innings) and equal_turns.has_reached(innings, turn)
  claim if result is some(name) { is_free_to_bat(innings, name) }
  claim if result is some(name) and is_open(innings, turn) { has_batted_least(innings, name, pair) }
  claim if result is some(name) {
    not pair.has(name) and not (pair is [left_in] and would_add_balls(name, left_in, innings, turn))
  } else {
    has_all_who_may_go_in(innings, turn, pair)
  }

  claim if pair.is_empty()
      and innings.is_catch_up(turn)
      and is_any_owed(innings, innings.batters()) {
    result is some(name) and innings.balls_owed_to(name) > 0
  }

  waiting = innings.batters()
    .filter(name => not pair.has(name) and not must_wait(innings, turn, pair, name))
  waiting.min_by(
    name => (
      not suits_turn(innings, turn, pair, name),
      time_in_middle(innings, name),
      moves_down(innings, name),
    )
  )
}

// While a usual turn is to come, a child doesn't join a batter if that would lengthen this one.
fn must_wait(innings: Innings, turn: Int, pair: [Text], name: Str) -> Bool {
  claim if result { pair.size == 1 and innings.has_begun(turn) }
  claim if equal_turns.are_counted(innings) and equal_turns.has_reached(innings, turn) {
    result == (pair is [left_in] and would_add_balls(name, left_in, innings, turn))
  }

  pair.size == 1 and would_run_on(innings, turn, pair, name, innings.balls_left_in(turn, pair))
}

// Whether `name` would take a turn that has begun past the balls that it has `left`, with a usual
// one still to come.
fn would_run_on(innings: Innings, turn: Int, staying: [Text], name: Str, left: Int) -> Bool {
  innings.has_begun(turn)
    and innings.balls_owed_to(name) + staying.sum(other => innings.balls_owed_to(other)) > left
    and innings.has_usual_turn_after(turn, staying)
}

// Those who play for both sides come last in the order, whenever they began to. Below even them is
// anyone who has already batted for the other side.
fn moves_down(innings: Innings, name: Str) -> (Bool, Bool) {
  (innings.batted_for_other_side.has(name), is_on_both_sides(innings, name))
}

fn is_on_both_sides(innings: Innings, name: Str) -> Bool {
  innings.players.any(player => player.name == name and player.team == :both)
}

// A catch-up turn is for those who are owed balls. A turn that's under way only suits a child if
// their balls will fit in it, or the side would get more balls than its opponents.
fn suits_turn(innings: Innings, turn: Int, pair: [Text], name: Str) -> Bool {
  owed = innings.balls_owed_to(name)
  if innings.is_catch_up(turn) { return owed > 0 }
  if owed == 0 or innings.balls_used_in(turn) == 0 { return true }
  owed + pair.sum(other => innings.balls_owed_to(other)) <= innings.usual_balls_left_in(turn)
}

// The usual balls that someone has been in for. Those that were added for a child come second, so
// they only break a tie, and a turn that ran on doesn't cost its pair another.
fn time_in_middle(innings: Innings, name: Str) -> (Int, Int) {
  claim result == (usual_balls_for(innings, name), added_balls_for(innings, name))

  usual = innings.balls.count(it => not it.is_added and it.counts() and it.crease.has_batter(name))
  added = innings.balls.count(it => it.is_added and it.counts() and it.crease.has_batter(name))
  (usual, added)
}

// A new bowler is whoever has bowled the least, but not for two overs running if there's a choice.
// A tie goes to someone who plays for both sides, since they may be batting later.
fn choose_bowler(innings: Innings, pair: [Text], current: Text?) -> Text? {
  claim if result is some(name) { not pair.has(name) and is_free_to_bowl(innings, name) }
  claim (result is none) == nobody_can_bowl_to(pair, innings)

  choices = bowlers(innings, pair)
  if current is some(name) and choices.has(name) { return name }
  over = innings.over()
  resting = innings.balls.last_where(ball => ball.over < over)?.crease.bowler
  choices.min_by(
    name => (resting == name, innings.balls_bowled_by(name), not is_on_both_sides(innings, name))
  )
}

// Puts the pair at their ends, or returns none if there aren't enough people for a ball.
fn take_guard(innings: Innings, turn: Int, pair: [Text], chosen_bowler: Text?) -> Crease? {
  proved require turn >= 0
  proved require if chosen_bowler is some(name) { not pair.has(name) }
  claim if result is some(crease) and pair.size <= 2 {
    every name: Text { crease.has_batter(name) == pair.has(name) }
  }

  claim (result is none) == (pair.is_empty() or chosen_bowler is none)
  claim if result is some(crease) and pair.size <= 2 and innings.usual_balls_left_in(turn) == 0 {
    if is_any_owed(innings, pair) { innings.balls_owed_to(crease.striker) > 0 }
  }

  claim if result is some(crease) and pair is [first, second] and first != second {
    is_facing(first, second, crease, innings, turn)
  }

  (first, bowler) = (try pair.first(), try chosen_bowler)
  second = pair.first_where(name => name != first) else return Crease(first, none, bowler)
  if must_face(innings, turn, second, first) { return Crease(second, first, bowler) }
  Crease(first, second, bowler)
}

spec fn is_next_to_join(name: Str, left_in: Str, innings: Innings, turn: Int) -> Bool {
  next_batter(innings, turn, [left_in]) == name
}

// Who bats, who faces and who bowls. `arrange` decides all three, after every ball and after every
// change of players.
import ./balls { Crease }
import ./equal_turns { added_balls_for, usual_balls_for }
import ./innings { Innings }

// Where people are standing, which may have gaps, or name someone who has just left. The striker
// comes first in `pair`.
pub data Positions { turn: Int = 0, pair: List<Text> = [], bowler: Text? = none }

// Play is held up while there's nobody to bat, or nobody to bowl to them.
pub type Stage = playing(turn: Int, crease: Crease) | held_up(Positions) | closed

pub fn Stage.positions(self) -> Positions? {
  match self {
    :playing(turn, crease) => Positions { turn, pair: crease.pair(), bowler: crease.bowler }
    :held_up(positions) => positions
    :closed => none
  }
}

pub fn batters(innings: Innings) -> List<Text> {
  innings.players.filter(player => player.can_bat_for(innings.side)).map(player => player.name)
}

// Those who are here on the batting side, and aren't in.
pub fn waiting_to_bat(innings: Innings, crease: Crease) -> List<Text> {
  batters(innings).filter(name => not crease.has_batter(name))
}

// Whether the scorer may send `name` in for `out`.
pub fn may_send_in(innings: Innings, turn: Int, crease: Crease, name: Str, out: Str) -> Bool {
  proved require equal_turns.are_counted(innings) and equal_turns.has_reached(innings, turn)
  claim if result {
    are_waiting_and_in(name, out, :playing(turn, crease), innings)
  }

  claim if crease.partner is some(partner)
      and are_waiting_and_in(name, out, :playing(turn, crease), innings) {
    stays = if out == partner { crease.striker } else { partner }
    if result {
      not would_add_balls(name, stays, innings, turn) or is_owed_no_more(name, out, innings)
    } else {
      not has_room_for(name, out, stays, innings, turn)
    }
  }

  claim if result and crease.partner is none { not is_next_to_join(out, name, innings, turn) }

  crease.has_batter(out)
    and waiting_to_bat(innings, crease).has(name)
    and bar_to_sending_in(innings, turn, crease, name, out) is none
}

// Why someone who's waiting can't be sent in.
pub type Bar = would_not_fit | only_for_a_child | called_back

// `name` mustn't lengthen the turn while a usual one is to come, or leave it with no ball to bowl,
// as they would if the rest were only for `out`. Nor is a lone batter taken out just to go back in.
pub fn bar_to_sending_in(innings: Innings, turn: Int, crease: Crease, name: Str, out: Str) -> Bar? {
  proved require equal_turns.are_counted(innings) and equal_turns.has_reached(innings, turn)
  claim if crease.partner is some(partner) and crease.has_batter(out) {
    stays = if out == partner { crease.striker } else { partner }
    (result is some(:would_not_fit))
      == (would_add_balls(name, stays, innings, turn) and not is_owed_no_more(name, out, innings))
  }

  left = innings.balls_left_in(turn, crease.pair())
  staying = crease.pair().filter(it => it != out)
  prove if crease.partner is some(partner) and crease.has_batter(out) {
    staying == [if out == partner { crease.striker } else { partner }]
  }

  if would_run_on(innings, turn, staying, name, left) { return :would_not_fit }
  if innings.balls_left_in(turn, replaced(crease.pair(), name, out)) == 0 {
    return :only_for_a_child
  }

  if crease.partner is none and next_batter(innings, turn, [name]) == out { return :called_back }
  none
}

// The pair, with `name` at the end where `out` was.
pub fn replaced(pair: [Text], name: Str, out: Str) -> List<Text> {
  claim if pair is [only] {
    result == [if only == out { name } else { only }]
  }

  claim if pair is [first, second] {
    result == [if first == out { name } else { first }, if second == out { name } else { second }]
  }

  pair.map(it => if it == out { Text(name) } else { it })
}

// Those who may bowl to this pair. If the fielding side has nobody, the batting side lends someone.
pub fn bowlers(innings: Innings, pair: [Text]) -> List<Text> {
  claim every name in result { not pair.has(name) and is_free_to_bowl(innings, name) }
  claim result.is_empty() == nobody_can_bowl_to(pair, innings)

  free = innings.players.filter(player => player.can_bowl() and not pair.has(player.name))
  fielders = free.filter(player => player.team.includes(innings.side.other()))
  (if fielders.is_empty() { free } else { fielders }).map(player => player.name)
}

// Whether `child` needs every ball that's left in the turn, so that `other` mustn't face.
pub fn must_face(innings: Innings, turn: Int, child: Str, other: Str) -> Bool {
  owed = innings.balls_owed_to(child)
  owed > 0 and owed >= innings.usual_balls_left_in(turn) and innings.balls_owed_to(other) == 0
}

// Chooses the pair afresh until their turn begins, apart from those whom the scorer has picked.
// Otherwise it leaves people where they are as far as the rules allow, and fills the gaps.
pub fn arrange(innings: Innings, positions: Positions) -> Stage {
  proved require is_pair(positions.pair) and equal_turns.is_short_only_at_the_end(innings)
  proved require is_pair(innings.picked)
  proved require equal_turns.are_counted(innings)
    and equal_turns.has_reached(innings, positions.turn)
  claim is_in_order(result, innings)
  claim nobody_is_passed_over(result, innings)
  claim has_the_scorers_picks(result, innings)
  claim waits_only_for_people(result, innings)
  claim keeps_its_pair(result, positions, innings)
  claim leaves_in_place(result, positions, innings)
  claim fills_gap_without_extra_balls(result, positions, innings)
  claim is_alone_only_if_none_fits(result, innings)
  claim equal_turns.none_is_skipped(result, innings)
  claim equal_turns.runs_on_only_for_a_child(result, innings)
  claim if result is :closed { equal_turns.has_had_its_turns(innings) }
  claim if result is :closed { no_child_is_owed(innings) }
  claim if result is :closed and not innings.is_chase { everyone_has_been_in(innings) }

  // Only the next in joins a lone batter partway through a turn.
  claim if positions.pair is [only]
      and is_free_to_bat(innings, only)
      and innings.has_begun(positions.turn)
      and result.positions() is some(now)
      and now.turn == positions.turn {
    every name in now.pair {
      name == only or is_next_to_join(name, only, innings, now.turn)
    }
  }

  var turn = positions.turn
  var staying = still_able_to_bat(innings, positions.pair)
  if innings.has_begun(turn) and innings.balls_left_in(turn, staying) == 0 {
    turn += 1
    staying = []
  }

  is_any_child_owed = batters(innings).any(name => innings.balls_owed_to(name) > 0)
  if not innings.has_usual_turn_left(turn) and not is_any_child_owed { return :closed }

  has_begun = innings.has_begun(turn)
  prove equal_turns.has_reached(innings, turn)
  prove if has_begun { turn == positions.turn }
  prove if has_begun and innings.usual_balls_left_in(turn) == 0 { is_any_owed(innings, staying) }
  pair = if has_begun {
    fill_pair(innings, turn, staying)
  } else {
    choose_pair(innings, turn, if turn == positions.turn { positions.pair } else { [] })
  }

  prove is_pair(pair) and is_whole_pair(innings, turn, pair)
  prove if pair is [first, second] and positions.pair.has(first) != positions.pair.has(second) {
    not has_begun
      or (positions.pair.has(first) and not would_add_balls(second, first, innings, turn))
  }

  prove every name in pair { is_free_to_bat(innings, name) }
  prove if is_open(innings, turn) {
    every name in pair {
      innings.picked.has(name) or has_batted_least(innings, name, pair)
    }
  }

  prove innings.usual_balls_left_in(turn) > 0 or is_any_owed(innings, pair)
  bowler = choose_bowler(innings, pair, positions.bowler)
  if take_guard(innings, turn, pair, bowler) is some(crease) {
    // Everyone at the crease is one of those who were just chosen.
    prove pair.has(crease.striker) and pair.has(crease.partner else crease.striker)
    prove bowler == crease.bowler
    prove is_in_order(:playing(turn, crease), innings)
    return :playing(turn, crease)
  }

  // Whoever is to start a turn keeps the ball while waiting for a batter.
  :held_up(Positions { turn, pair, bowler: if has_begun { none } else { bowler } })
}

fn still_able_to_bat(innings: Innings, pair: [Text]) -> List<Text> {
  proved require is_pair(pair)
  claim is_pair(result)
  claim every name: Text {
    result.has(name) == (pair.has(name) and is_free_to_bat(innings, name))
  }

  claim if pair.all(name => is_free_to_bat(innings, name)) { result == pair }

  pair.filter(name => batters(innings).has(name))
}

// If the choice falls on the two who are standing there already, they keep their ends. Once the
// scorer has picked a pair, so does one who stays while the other place changes hands.
fn choose_pair(innings: Innings, turn: Int, standing: [Text]) -> List<Text> {
  proved require equal_turns.are_counted(innings) and equal_turns.has_reached(innings, turn)
  proved require not innings.has_begun(turn) and equal_turns.is_short_only_at_the_end(innings)
  proved require is_pair(innings.picked)
  claim every name in result { is_free_to_bat(innings, name) }
  claim is_whole_pair(innings, turn, result)
  claim if result is [first, second] { first != second }
  claim if is_open(innings, turn) {
    every name in result {
      innings.picked.has(name) or has_batted_least(innings, name, result)
    }
  }

  claim if is_open(innings, turn) {
    every name in innings.picked { result.has(name) == is_free_to_bat(innings, name) }
  }

  claim if innings.is_catch_up(turn) and is_any_owed(innings, batters(innings)) {
    is_any_owed(innings, result)
  }

  claim if standing == innings.picked
      and standing.all(name => is_free_to_bat(innings, name))
      and innings.balls_left_in(turn, standing) > 0 {
    standing.all(name => result.has(name)) and (standing.size < 2 or result == standing)
  }

  picked = picks_that_stand(innings, turn)
  first = picked.first() else next_batter(innings, turn, []) else return []
  second = picked.get(1) else next_batter(innings, turn, [first]) else return [first]
  is_reversed = if innings.picked.is_empty() {
    standing == [second, first]
  } else {
    standing.first() == second or standing.get(1) == first
  }

  if is_reversed { [second, first] } else { [first, second] }
}

// Those of the scorer's pair who can bat. A catch-up turn keeps a place for someone who's owed
// balls.
fn picks_that_stand(innings: Innings, turn: Int) -> List<Text> {
  proved require is_pair(innings.picked)

  var picked = still_able_to_bat(innings, innings.picked)
  if picked.size == 2 and innings.balls_left_in(turn, picked) == 0 { picked.pop() }
  picked
}

fn fill_pair(innings: Innings, turn: Int, take pair: List<Text>) -> List<Text> {
  proved require equal_turns.are_counted(innings) and equal_turns.has_reached(innings, turn)
  proved require every name in pair { is_free_to_bat(innings, name) }
  proved require is_pair(pair)
  claim is_pair(result)
  claim every name in result { is_free_to_bat(innings, name) }
  claim is_whole_pair(innings, turn, result)
  claim every name in old pair { result.has(name) }
  claim if old pair.size == 2 { result == old pair }
  claim if old pair is [only] and result is [_, second] {
    is_next_to_join(second, only, innings, turn)
  }

  claim if result is [first, second] and old pair.size < 2 {
    not would_add_balls(second, first, innings, turn) and (old pair).all(name => name == first)
  }

  while pair.size < 2 { pair.push(next_batter(innings, turn, pair) else break) }

  pair
}

// The next in is whoever has had the least time in the middle. Ties go by the batting order.
fn next_batter(innings: Innings, turn: Int, pair: [Text]) -> Text? {
  proved require equal_turns.are_counted(innings) and equal_turns.has_reached(innings, turn)
  claim if result is some(name) { is_free_to_bat(innings, name) }
  claim if result is some(name) and is_open(innings, turn) { has_batted_least(innings, name, pair) }
  claim if result is some(name) {
    not pair.has(name) and not (pair is [left_in] and would_add_balls(name, left_in, innings, turn))
  } else {
    has_all_who_may_go_in(innings, turn, pair)
  }

  claim if pair.is_empty()
      and innings.is_catch_up(turn)
      and is_any_owed(innings, batters(innings)) {
    result is some(name) and innings.balls_owed_to(name) > 0
  }

  waiting =
    batters(innings).filter(name => not pair.has(name) and not must_wait(innings, turn, pair, name))
  waiting.min_by(
    name => (
      not suits_turn(innings, turn, pair, name),
      time_in_middle(innings, name),
      moves_down(innings, name),
    )
  )
}

// While a usual turn is to come, a child doesn't join a batter if that would lengthen this one.
fn must_wait(innings: Innings, turn: Int, pair: [Text], name: Str) -> Bool {
  claim if result { pair.size == 1 and innings.has_begun(turn) }
  claim if equal_turns.are_counted(innings) and equal_turns.has_reached(innings, turn) {
    result == (pair is [left_in] and would_add_balls(name, left_in, innings, turn))
  }

  pair.size == 1 and would_run_on(innings, turn, pair, name, innings.balls_left_in(turn, pair))
}

// Whether `name` would take a turn that has begun past the balls that it has `left`, with a usual
// one still to come.
fn would_run_on(innings: Innings, turn: Int, staying: [Text], name: Str, left: Int) -> Bool {
  innings.has_begun(turn)
    and innings.balls_owed_to(name) + staying.sum(other => innings.balls_owed_to(other)) > left
    and innings.has_usual_turn_after(turn, staying)
}

// Those who play for both sides come last in the order, whenever they began to. Below even them is
// anyone who has already batted for the other side.
fn moves_down(innings: Innings, name: Str) -> (Bool, Bool) {
  (innings.batted_for_other_side.has(name), is_on_both_sides(innings, name))
}

fn is_on_both_sides(innings: Innings, name: Str) -> Bool {
  innings.players.any(player => player.name == name and player.team == :both)
}

// A catch-up turn is for those who are owed balls. A turn that's under way only suits a child if
// their balls will fit in it, or the side would get more balls than its opponents.
fn suits_turn(innings: Innings, turn: Int, pair: [Text], name: Str) -> Bool {
  owed = innings.balls_owed_to(name)
  if innings.is_catch_up(turn) { return owed > 0 }
  if owed == 0 or innings.balls_used_in(turn) == 0 { return true }
  owed + pair.sum(other => innings.balls_owed_to(other)) <= innings.usual_balls_left_in(turn)
}

// The usual balls that someone has been in for. Those that were added for a child come second, so
// they only break a tie, and a turn that ran on doesn't cost its pair another.
fn time_in_middle(innings: Innings, name: Str) -> (Int, Int) {
  claim result == (usual_balls_for(innings, name), added_balls_for(innings, name))

  usual = innings.balls.count(it => not it.is_added and it.counts() and it.crease.has_batter(name))
  added = innings.balls.count(it => it.is_added and it.counts() and it.crease.has_batter(name))
  (usual, added)
}

// A new bowler is whoever has bowled the least, but not for two overs running if there's a choice.
// A tie goes to someone who plays for both sides, since they may be batting later.
fn choose_bowler(innings: Innings, pair: [Text], current: Text?) -> Text? {
  claim if result is some(name) { not pair.has(name) and is_free_to_bowl(innings, name) }
  claim (result is none) == nobody_can_bowl_to(pair, innings)

  choices = bowlers(innings, pair)
  if current is some(name) and choices.has(name) { return name }
  over = innings.over()
  resting = innings.balls.last_where(ball => ball.over < over)?.crease.bowler
  choices.min_by(
    name => (resting == name, innings.balls_bowled_by(name), not is_on_both_sides(innings, name))
  )
}

// Puts the pair at their ends, or returns none if there aren't enough people for a ball.
fn take_guard(innings: Innings, turn: Int, pair: [Text], chosen_bowler: Text?) -> Crease? {
  proved require turn >= 0
  proved require if chosen_bowler is some(name) { not pair.has(name) }
  claim if result is some(crease) and pair.size <= 2 {
    every name: Text { crease.has_batter(name) == pair.has(name) }
  }

  claim (result is none) == (pair.is_empty() or chosen_bowler is none)
  claim if result is some(crease) and pair.size <= 2 and innings.usual_balls_left_in(turn) == 0 {
    if is_any_owed(innings, pair) { innings.balls_owed_to(crease.striker) > 0 }
  }

  claim if result is some(crease) and pair is [first, second] and first != second {
    is_facing(first, second, crease, innings, turn)
  }

  (first, bowler) = (try pair.first(), try chosen_bowler)
  second = pair.first_where(name => name != first) else return Crease(first, none, bowler)
  if must_face(innings, turn, second, first) { return Crease(second, first, bowler) }
  Crease(first, second, bowler)
}

spec fn is_free_to_bat(innings: Innings, name: Str) -> Bool {
  innings.players.any(p => p.name == name and p.is_here and p.team.includes(innings.side))
}

spec fn has_all_who_may_go_in(innings: Innings, turn: Int, pair: [Text]) -> Bool {
  every player in innings.players {
    if player.can_bat_for(innings.side) {
      pair.has(player.name)
        or (pair is [left_in] and would_add_balls(player.name, left_in, innings, turn))
    }
  }
}

pub spec fn is_pair(names: [Text]) -> Bool {
  names.size < 2 or (names is [first, second] and first != second)
}

spec fn is_whole_pair(innings: Innings, turn: Int, pair: [Text]) -> Bool {
  pair.size == 2 or (pair.size < 2 and has_all_who_may_go_in(innings, turn, pair))
}

spec fn is_any_owed(innings: Innings, names: [Text]) -> Bool {
  names.any(name => innings.balls_owed_to(name) > 0)
}

spec fn is_free_to_bowl(innings: Innings, name: Str) -> Bool {
  innings.players.any(p => p.name == name and p.is_here and p.bowls)
}

// Everyone in the middle is still here, and the batters belong to the side that's in.
pub spec fn is_in_order(stage: Stage, innings: Innings) -> Bool {
  :playing(_, crease) = stage else return true
  is_free_to_bat(innings, crease.striker)
    and is_free_to_bat(innings, crease.partner else crease.striker)
    and is_free_to_bowl(innings, crease.bowler)
}

spec fn nobody_can_bowl_to(pair: [Text], innings: Innings) -> Bool {
  innings.players.all(p => not (p.is_here and p.bowls) or pair.has(p.name))
}

// Play is held up only if the side has nobody here, or everyone here who bowls is one of its pair.
pub spec fn waits_only_for_people(stage: Stage, innings: Innings) -> Bool {
  :held_up(waiting) = stage else return true
  if waiting.pair.is_empty() {
    return not innings.players.any(p => p.is_here and p.team.includes(innings.side))
  }

  is_pair(waiting.pair)
    and (every name in waiting.pair { is_free_to_bat(innings, name) })
    and nobody_can_bowl_to(waiting.pair, innings)
}

// `first` faces, unless `second` is the only one who's owed balls, and needs all that are left.
pub spec fn is_facing(
  first: Str,
  second: Str,
  crease: Crease,
  innings: Innings,
  turn: Int,
) -> Bool {
  is_usual = not innings.catch_up_turns.has(turn) and equal_turns.is_due(innings, turn)
  left = if is_usual {
    equal_turns.length_of(innings, turn) - innings.balls_used_in(turn)
  } else {
    0
  }

  if innings.balls_owed_to(first) == 0 and innings.balls_owed_to(second) >= max(1, left) {
    crease.striker == second and crease.partner == first
  } else {
    crease.striker == first and crease.partner == second
  }
}

// Two who are partway through a turn stay in, for as long as it lasts and both can bat.
pub spec fn keeps_its_pair(stage: Stage, was: Positions, innings: Innings) -> Bool {
  :playing(turn, crease) = stage else return true
  [first, second] = was.pair else return true
  if turn != was.turn or not innings.has_begun(turn) or first == second { return true }
  if not is_free_to_bat(innings, first) or not is_free_to_bat(innings, second) { return true }
  is_facing(first, second, crease, innings, turn)
}

// Those who can bat and have a ball to come stay in, if the turn has begun or the scorer picked
// them.
spec fn leaves_in_place(stage: Stage, was: Positions, innings: Innings) -> Bool {
  if not was.pair.all(name => is_free_to_bat(innings, name)) { return true }
  if not innings.has_begun(was.turn) and innings.picked != was.pair { return true }
  if innings.balls_left_in(was.turn, was.pair) == 0 { return true }
  now = stage.positions() else return false
  if now.turn != was.turn or not was.pair.all(name => now.pair.has(name)) { return false }
  [first, second] = was.pair else return true
  :playing(turn, crease) = stage else return now.pair == was.pair
  is_facing(first, second, crease, innings, turn)
}

// With a usual turn to come, the turn that's under way would have to run on for `name` to join in.
spec fn would_add_balls(name: Str, left_in: Str, innings: Innings, turn: Int) -> Bool {
  opaque

  claim if result { innings.has_begun(turn) }

  owed = innings.balls_owed_to(name)
  innings.has_begun(turn)
    and equal_turns.has_turn_to_come(innings, left_in)
    and owed > 0
    and owed + innings.balls_owed_to(left_in) > equal_turns.balls_to_go(innings, turn)
}

spec fn is_next_to_join(name: Str, left_in: Str, innings: Innings, turn: Int) -> Bool {
  next_batter(innings, turn, [left_in]) == name
}

// Nobody who would add balls joins a batter who was already in.
pub spec fn fills_gap_without_extra_balls(stage: Stage, was: Positions, innings: Innings) -> Bool {
  now = stage.positions() else return true
  [first, second] = now.pair else return true
  if was.pair.has(first) == was.pair.has(second) { return true }
  if was.pair.has(first) {
    not would_add_balls(second, first, innings, now.turn)
  } else {
    not would_add_balls(first, second, innings, now.turn)
  }
}

// A batter has no partner only if everyone else who's here on the side would add balls.
pub spec fn is_alone_only_if_none_fits(stage: Stage, innings: Innings) -> Bool {
  :playing(turn, crease) = stage else return true
  if crease.partner is not none { return true }
  every player in innings.players {
    if player.can_bat_for(innings.side) and player.name != crease.striker {
      would_add_balls(player.name, crease.striker, innings, turn)
    }
  }
}

// A turn that hasn't had its first delivery. A catch-up turn goes by who is owed balls instead.
spec fn is_open(innings: Innings, turn: Int) -> Bool {
  not innings.balls.any(ball => ball.turn == turn) and not innings.is_catch_up(turn)
}

spec fn has_batted_least(innings: Innings, name: Str, apart_from: [Text]) -> Bool {
  every other in batters(innings) { apart_from.has(other) or may_go_before(innings, name, other) }
}

// Whoever has been in for fewer usual balls goes first, and then for fewer added ones. Of two who
// are level on both, one who batted for the other side waits.
spec fn may_go_before(innings: Innings, name: Str, other: Str) -> Bool {
  (usual, other_usual) = (usual_balls_for(innings, name), usual_balls_for(innings, other))
  (added, other_added) = (added_balls_for(innings, name), added_balls_for(innings, other))
  if usual != other_usual { return usual < other_usual }
  if added != other_added { return added < other_added }
  innings.batted_for_other_side.has(other) or not innings.batted_for_other_side.has(name)
}

// Until a turn's first delivery, nobody who's left waiting has a better right to be in than either
// of its pair, unless the scorer picked that one.
pub spec fn nobody_is_passed_over(stage: Stage, innings: Innings) -> Bool {
  :playing(turn, crease) = stage else return true
  if not is_open(innings, turn) { return true }
  every player in innings.players {
    if player.can_bat_for(innings.side) and not crease.has_batter(player.name) {
      crease.partner is some(partner)
        and (innings.picked.has(crease.striker)
          or may_go_before(innings, crease.striker, player.name))
        and (innings.picked.has(partner) or may_go_before(innings, partner, player.name))
    }
  }
}

// Until a usual turn's first delivery, each of the scorer's pair is in if they can bat.
pub spec fn has_the_scorers_picks(stage: Stage, innings: Innings) -> Bool {
  now = stage.positions() else return true
  if not is_open(innings, now.turn) { return true }
  every name in innings.picked { now.pair.has(name) == is_free_to_bat(innings, name) }
}

// `name` is waiting and `out` is in, while play is on.
pub spec fn are_waiting_and_in(name: Str, out: Str, stage: Stage, innings: Innings) -> Bool {
  :playing(_, crease) = stage else return false
  is_free_to_bat(innings, name) and not crease.has_batter(name) and crease.has_batter(out)
}

// A turn is no longer for having `name` in place of `out`.
pub spec fn is_owed_no_more(name: Str, out: Str, innings: Innings) -> Bool {
  innings.balls_owed_to(name) <= innings.balls_owed_to(out)
}

// Someone who's owed no balls needs the turn to have usual ones left. For a child, once the turn
// has begun, the new pair's owed balls fit in all that it has left, with any that it's running on
// for.
pub spec fn has_room_for(name: Str, out: Str, stays: Str, innings: Innings, turn: Int) -> Bool {
  (owed, kept) = (innings.balls_owed_to(name), innings.balls_owed_to(stays))
  if owed == 0 {
    return equal_turns.is_due(innings, turn) and not equal_turns.is_full(innings, turn)
  }

  left = max(equal_turns.balls_to_go(innings, turn), innings.balls_owed_to(out) + kept)
  not innings.has_begun(turn) or owed + kept <= left
}

// In the same turn, `name` is at the end where `out` was, unless a child needs the strike.
pub spec fn has_gone_in(
  name: Str,
  out: Str,
  before: Stage,
  after: Stage,
  innings: Innings,
) -> Bool {
  :playing(turn, was) = before else return false
  now = after.positions() else return false
  if now.turn != turn or not now.pair.has(name) or now.pair.has(out) { return false }
  partner = was.partner else return true
  (first, second) = if was.striker == out { (name, partner[..]) } else { (was.striker[..], name) }
  :playing(_, crease) = after else return now.pair is [a, b] and a == first and b == second
  is_facing(first, second, crease, innings, turn)
}

// While someone on the chasing side waits for their first bat of the game, a turn isn't started by
// anyone who batted for the other side, unless the scorer picked them.
pub spec fn first_bats_come_first(stage: Stage, chase: Innings, first: Innings) -> Bool {
  :playing(turn, crease) = stage else return true
  if not is_open(chase, turn) { return true }
  every player in chase.players {
    has_had_a_bat = first.has_batted(player.name) or chase.has_batted(player.name)
    if player.can_bat_for(chase.side) and not crease.has_batter(player.name) and not has_had_a_bat {
      partner = crease.partner else crease.striker
      (chase.picked.has(crease.striker) or not first.has_batted(crease.striker))
        and (chase.picked.has(partner) or not first.has_batted(partner))
    }
  }
}

// Each child who is here, on the batting side, has faced their guaranteed balls without the wides.
pub spec fn no_child_is_owed(innings: Innings) -> Bool {
  every player in innings.players {
    if player.can_bat_for(innings.side) {
      innings.balls.count(b => b.crease.striker == player.name and b.outcome is not :wide(_, _))
        >= innings.allowance_of(player.name).guaranteed_balls
    }
  }
}

// Everyone who is here, on the batting side, has been at one end or the other for a delivery.
pub spec fn everyone_has_been_in(innings: Innings) -> Bool {
  every player in innings.players {
    if player.is_here and player.team.includes(innings.side) {
      innings.balls.any(b => b.crease.striker == player.name or b.crease.partner == player.name)
    }
  }
}

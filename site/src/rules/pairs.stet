// Who goes in: the pair for a turn that's about to begin, and whoever fills a gap in one that has.
import ./innings { Innings }
import ./specs/equal_turns { added_balls_for, usual_balls_for }
import ./specs/next_in {
  has_all_who_may_go_in, has_batted_least, is_any_owed, is_open, is_whole_pair, would_add_balls,
}
import ./specs/places { is_free_to_bat, is_pair }

pub fn still_able_to_bat(innings: Innings, pair: [Text]) -> List<Text> {
  proved require is_pair(pair)
  claim is_pair(result)
  claim every name: Text {
    result.has(name) == (pair.has(name) and is_free_to_bat(innings, name))
  }

  claim if pair.all(name => is_free_to_bat(innings, name)) { result == pair }

  pair.filter(name => innings.batters().has(name))
}

// If the choice falls on the two who are standing there already, they keep their ends. Once the
// scorer has picked a pair, so does one who stays while the other place changes hands.
pub fn choose_pair(innings: Innings, turn: Int, standing: [Text]) -> List<Text> {
  proved require equal_turns.are_counted(innings) and equal_turns.has_reached(innings, turn)
  proved require not innings.has_begun(turn) and equal_turns.is_short_only_at_the_end(innings)
  proved require is_pair(innings.picked)
  claim every name in result { is_free_to_bat(innings, name) }
  claim is_whole_pair(innings, turn, result)
  claim if result is [first, second] { first != second }
  claim if is_open(innings, turn) {
    every name in result {
      innings.picked.has(name) or has_batted_least(innings, name, result)
    }
  }

  claim if is_open(innings, turn) {
    every name in innings.picked { result.has(name) == is_free_to_bat(innings, name) }
  }

  claim if innings.is_catch_up(turn) and is_any_owed(innings, innings.batters()) {
    is_any_owed(innings, result)
  }

  claim if standing == innings.picked
      and standing.all(name => is_free_to_bat(innings, name))
      and innings.balls_left_in(turn, standing) > 0 {
    standing.all(name => result.has(name)) and (standing.size < 2 or result == standing)
  }

  picked = picks_that_stand(innings, turn)
  first = picked.first() else next_batter(innings, turn, []) else return []
  second = picked.get(1) else next_batter(innings, turn, [first]) else return [first]
  is_reversed = if innings.picked.is_empty() {
    standing == [second, first]
  } else {
    standing.first() == second or standing.get(1) == first
  }

  if is_reversed { [second, first] } else { [first, second] }
}

// Those of the scorer's pair who can bat. A catch-up turn keeps a place for someone who's owed
// balls, so the one who was picked for the partner's end may have to make way.
fn picks_that_stand(innings: Innings, turn: Int) -> List<Text> {
  proved require is_pair(innings.picked)

  var picked = still_able_to_bat(innings, innings.picked)
  if picked.size == 2 and innings.balls_left_in(turn, picked) == 0 { picked.pop() }
  picked
}

pub fn fill_pair(innings: Innings, turn: Int, take pair: List<Text>) -> List<Text> {
  proved require equal_turns.are_counted(innings) and equal_turns.has_reached(innings, turn)
  proved require every name in pair { is_free_to_bat(innings, name) }
  proved require is_pair(pair)
  claim is_pair(result)
  claim every name in result { is_free_to_bat(innings, name) }
  claim is_whole_pair(innings, turn, result)
  claim every name in old pair { result.has(name) }
  claim if old pair.size == 2 { result == old pair }
  claim if old pair is [only] and result is [_, second] {
    is_next_to_join(second, only, innings, turn)
  }

  claim if result is [first, second] and old pair.size < 2 {
    not would_add_balls(second, first, innings, turn) and (old pair).all(name => name == first)
  }

  while pair.size < 2 { pair.push(next_batter(innings, turn, pair) else break) }

  pair
}

// Who joins `pair`, leaving out a child who must wait. Three things decide it, in this order:
// whether the turn suits them, who has had the least time in the middle, and who moves down the
// order for being on both sides or having batted for the other. Ties go by the batting order.
pub fn next_batter(innings: Innings, turn: Int, pair: [Text]) -> Text? {
  proved require equal_turns.are_counted(innings) and equal_turns.has_reached(innings, turn)
  claim if result is some(name) { is_free_to_bat(innings, name) }
  claim if result is some(name) and is_open(innings, turn) { has_batted_least(innings, name, pair) }
  claim if result is some(name) {
    not pair.has(name) and not (pair is [left_in] and would_add_balls(name, left_in, innings, turn))
  } else {
    has_all_who_may_go_in(innings, turn, pair)
  }

  claim if pair.is_empty()
      and innings.is_catch_up(turn)
      and is_any_owed(innings, innings.batters()) {
    result is some(name) and innings.balls_owed_to(name) > 0
  }

  left = innings.balls_left_in(turn, pair)

  // With nobody in the middle, someone has to go in, whether they fit or not.
  waiting = innings.batters().filter(
    name => not pair.has(name)
      and (pair.size != 1 or not must_wait(innings, turn, pair, name, left))
  )
  waiting.min_by(
    name => (
      not suits_turn(innings, turn, pair, name, left),
      time_in_middle(innings, name),
      moves_down(innings, name),
    )
  )
}

// This lets other files' claims name `next_batter`'s choice. It doesn't say what that should be.
pub spec fn is_next_to_join(name: Str, left_in: Str, innings: Innings, turn: Int) -> Bool {
  next_batter(innings, turn, [left_in]) == name
}

// Whether `name` and those who are `staying` are owed no more balls than the turn has `left`. It's
// asked for two purposes: `must_wait` is a rule, and `suits_turn` is only a preference.
fn fits(innings: Innings, staying: [Text], name: Str, left: Int) -> Bool {
  innings.balls_owed_to(name) + staying.sum(other => innings.balls_owed_to(other)) <= left
}

// The rule, which binds the scorer too. A child who doesn't fit stays out of a turn that has begun,
// even if that leaves a batter alone, so long as there's a usual turn to come.
pub fn must_wait(innings: Innings, turn: Int, staying: [Text], name: Str, left: Int) -> Bool {
  claim if result { innings.has_begun(turn) }
  claim if equal_turns.are_counted(innings)
      and equal_turns.has_reached(innings, turn)
      and staying is [left_in]
      and left == innings.balls_left_in(turn, staying) {
    result == would_add_balls(name, left_in, innings, turn)
  }

  innings.has_begun(turn)
    and not fits(innings, staying, name, left)
    and innings.has_usual_turn_after(turn, staying)
}

// The page's preference, among those whom the rule lets in. Once a turn has used a ball, a child
// who doesn't fit is the last resort. A catch-up turn is for those who are owed balls.
fn suits_turn(innings: Innings, turn: Int, staying: [Text], name: Str, left: Int) -> Bool {
  if innings.is_catch_up(turn) { return innings.balls_owed_to(name) > 0 }
  innings.balls_used_in(turn) == 0 or fits(innings, staying, name, left)
}

// The usual balls that someone has been in for. Those that were added for a child come second, so
// they only break a tie, and a turn that ran on doesn't cost its pair another.
fn time_in_middle(innings: Innings, name: Str) -> (Int, Int) {
  claim result == (usual_balls_for(innings, name), added_balls_for(innings, name))

  usual = innings.balls.count(it => not it.is_added and it.counts() and it.crease.has_batter(name))
  added = innings.balls.count(it => it.is_added and it.counts() and it.crease.has_batter(name))
  (usual, added)
}

// Those who play for both sides come last in the order, whenever they began to. Below even them is
// anyone who has already batted for the other side.
fn moves_down(innings: Innings, name: Str) -> (Bool, Bool) {
  (innings.batted_for_other_side.has(name), innings.is_on_both_sides(name))
}

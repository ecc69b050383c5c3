// The pairs, the bowler and the turns, checked after every tap of randomly drawn games.
import random
import ../test_helpers/drawn_games {
  Step, any_correction, any_entry, any_game, any_player, any_send_in,
}
import ./bowling
import ./changes { Change }
import ./forecast { Forecast }
import ./game { Game }
import ./house_rules { HouseRules }
import ./innings { Innings }
import ./players { Team }
import ./rotation
import ./setup { Setup }
import ./stage { Positions }

fn has_begun(innings: Innings, turn: Int) -> Bool { innings.balls.last()?.turn == turn }

// The usual balls that someone has been in for, and then those that were added for a child.
fn time_in(innings: Innings, name: Str) -> (Int, Int) {
  seen = innings.balls.filter(ball => ball.counts() and ball.crease.pair().has(name))
  added = seen.count(ball => ball.is_added)
  (seen.size - added, added)
}

// Those of the scorer's pair who are here, and then whoever has batted least.
fn pair_to_begin(game: Game, picked: [Text]) -> List<Text> {
  innings = game.innings
  here = innings.players.filter(it => it.can_bat_for(innings.side))
  listed = here.filter(it => it.team != :both) + here.filter(it => it.team == :both)
  order = listed.map(it => it.name).sorted_by(name => game.chased?.has_batted(name) else false)
  queue = order.sorted_by(name => (not picked.has(name), time_in(innings, name)))
  queue[..min(2, order.size)]
}

test "until a turn begins, its pair is the scorer's, or else those who have batted least" (
  seed: u32,
) {
  var picked = List<Text>()
  for step in any_game(seed) {
    innings = step.after.innings
    if step.entry is :ball(_) | :start_chase { picked.clear() }
    if step.entry is :change(:send_in(name, out)) and step.before.stage is :playing(turn, crease) {
      if not has_begun(innings, turn) { picked = crease.pair().filter(it => it != out) + [name] }
    }

    now = step.after.stage.positions() else continue
    if has_begun(innings, now.turn) or innings.usual_balls_left_in(now.turn) == 0 { continue }

    expect now.pair.sorted() == pair_to_begin(step.after, picked).sorted()
  }
}

// The children here are often owed several turns' worth of balls.
test "with no change of players or batters, nobody has two more usual turns than a teammate" (
  seed: u32,
) {
  var rng = random.new(seed)
  var players = List.filled_by(3 + rng.below(12), number => any_player(edit rng, number))
  for edit player in players { player.allowance.guaranteed_balls *= 1 + rng.below(3) }
  rules = HouseRules { balls_per_turn: 1 + rng.below(8), rounds: 1 + rng.below(2) }
  var game = Game(Setup { players, rules })
  while game.stage is :playing(_, _) or game.start_chase() {
    match any_entry(edit rng, game) {
      :ball(call) => game.score(call)
      :change(change) if change is :give_ball(_) | :swap_ends => game.rearrange(change)
      else => if rng.chance(0.1) { game.correct(any_correction(edit rng, game)) }
    }

    innings = game.innings
    usual = innings.balls.filter(ball => not innings.catch_up_turns.has(ball.turn))
    turns = innings.batters().map(
      name => Set.of(usual.filter(ball => ball.crease.has_batter(name)).map(ball => ball.turn)).size
    )
    expect turns.all(mine => turns.all(theirs => mine - theirs < 2))
  }
}

// Returns how many of the changes handed a child the strike.
fn check_comings_and_goings(steps: [Step]) -> Int {
  var handed_over = 0
  for step in steps {
    if step.entry is not :change(:leave(_) | :come_back(_) | :join(_) | :amend(_)) { continue }
    innings = step.after.innings
    was = step.before.stage.positions() else continue
    now = step.after.stage.positions() else continue

    // A turn only ends here if it was running on for a child who is no longer owed anything.
    staying = was.pair.filter(name => innings.batters().has(name))
    if now.turn != was.turn {
      expect innings.balls_left_in(was.turn, staying) == 0
      continue
    }

    if has_begun(innings, now.turn) { expect staying.all(name => now.pair.has(name)) }
    if now.pair is [striker, partner] and was.pair == [partner, striker] {
      expect rotation.must_face(innings, now.turn, striker, partner)
      handed_over += 1
    }

    if has_begun(innings, now.turn) and now.pair.is_empty() { continue }
    if was.bowler is some(bowler) and bowling.bowlers(innings, now.pair).has(bowler) {
      expect now.bowler == bowler
    }
  }

  handed_over
}

test "coming and going moves no batter or bowler who can stay" (seed: u32) {
  _ = check_comings_and_goings(any_game(seed))
}

// Every run has these seeds, and fails if their games stop reaching the case.
test "in the drawn games, changes of players do hand a child the strike, and only when it's due" {
  var handed_over = 0
  for seed in 0..200 { handed_over += check_comings_and_goings(any_game(u32(seed))) }

  expect handed_over >= 10
}

test "a gap is filled if it can be, but never with extra balls while a turn is to come" (
  seed: u32,
) {
  for step in any_game(seed) {
    innings = step.after.innings
    was = step.before.stage.positions() else continue
    now = step.after.stage.positions() else continue
    if not has_begun(innings, now.turn) { continue }
    here = innings.batters()
    standing = match step.entry {
      :change(:send_in(name, out)) => was.pair.filter(it => it != out) + [name]
      else => was.pair
    }

    [left_in] = standing.filter(name => here.has(name)) else {
      expect now.pair.is_empty() == here.is_empty()
      continue
    }

    waiting = here.filter(name => name != left_in)
    has_latecomer = step.after.chased is none and waiting.any(name => not innings.has_batted(name))
    usual_turns_begun = now.turn + 1 - innings.catch_up_turns.size
    is_turn_to_come = usual_turns_begun < innings.usual_turns or has_latecomer
    alone = innings.balls_left_in(now.turn, [left_in])
    allowed = waiting.filter(
      name => not is_turn_to_come or innings.balls_left_in(now.turn, [left_in, name]) == alone
    )
    match now.pair.first_where(name => name != left_in) {
      some(partner) => expect allowed.has(partner)
      none => expect allowed.is_empty()
    }
  }
}

fn turns_for_larger_side(first: Innings) -> Int {
  on_side = first.players.filter(it => it.team.includes(first.side))
  batting = on_side.count(it => it.is_here or first.has_batted(it.name))
  fielding = first.players.count(it => it.can_bat_for(first.side.other()))
  (max(1, max(batting, fielding)) + 1) / 2 * first.rules.rounds
}

test "the first side gets just the turns that it needs, and the chase the balls it used" (
  seed: u32,
) {
  // `due` and `begun` count the usual turns of the innings that's being played, and `used` counts
  // the balls in the first side's.
  var due = 0, begun = 0, used = 0, is_usual = true
  steps = any_game(seed)
  for step in steps {
    (earlier, innings) = (step.before.innings, step.after.innings)
    (is_first, whole_turn) = (step.after.chased is none, Int(innings.rules.balls_per_turn))
    if step.entry is :close_innings { continue }
    if step.entry is :start_chase {
      (due, begun) = (max(1, used.ceil_div(whole_turn)), 0)
    } else {
      was = step.before.stage.positions() else continue
      if step.entry is :ball(_) and is_usual and not has_begun(earlier, was.turn) { begun += 1 }
      if is_first and is_usual and earlier.balls_used_in(was.turn) < whole_turn {
        used += innings.balls_used() - earlier.balls_used()
      }
    }

    if is_first {
      due = max(due, turns_for_larger_side(earlier))
      if innings.players.any(
        now => earlier.players.any(was => was.name == now.name and was.team != now.team)
      ) {
        due = max(begun, turns_for_larger_side(steps[0].before.innings))
      }

      due = max(due, turns_for_larger_side(innings))
    }

    is_anyone_waiting =
      innings.players.any(it => it.can_bat_for(innings.side) and not innings.has_batted(it.name))
    is_another_due = begun < due or (is_first and is_anyone_waiting)
    now = step.after.stage.positions() else {
      expect not is_another_due
      continue
    }

    if not has_begun(innings, now.turn) { is_usual = is_another_due }
    var length = if is_usual { whole_turn } else { 0 }
    if not is_first and used > 0 { length = (used - now.turn * whole_turn).clamp(0, length) }
    expect innings.usual_balls_left_in(now.turn) == max(0, length - innings.balls_used_in(now.turn))
  }
}

test "the chase has no more balls than the first side had, but for a child's" (seed: u32) {
  // A correction can change whether one of these deliveries counts.
  var owed_to_nobody = List<Int>()
  for step in any_game(seed) {
    first = step.before.chased else continue
    (earlier, chase) = (step.before.innings, step.after.innings)
    if step.entry is :ball(_) and step.before.stage is :playing(_, crease) {
      if earlier.balls_owed_to(crease.striker) == 0 { owed_to_nobody.push(earlier.balls.size) }
    }

    used = owed_to_nobody.count(at => chase.balls[at].counts())
    expect used <= first.balls_used() or first.balls_used() == 0
  }
}

fn may_bowl_to(pair: [Text], innings: Innings) -> List<Text> {
  batting_team: Team = if innings.side == :red { :red } else { :blue }
  free = innings.players.filter(it => it.is_here and it.bowls and not pair.has(it.name))
  is_lending = free.all(it => it.team == batting_team)
  free.filter(it => is_lending or it.team != batting_team).map(it => it.name)
}

test "a bowler finishes the over, and the next is whoever is rested and has bowled least" (
  seed: u32,
) {
  for step in any_game(seed) {
    innings = step.after.innings
    :playing(_, crease) = step.after.stage else continue
    choices = may_bowl_to(crease.pair(), innings)
    expect choices.has(crease.bowler)
    if step.entry is :change(:give_ball(name)) {
      expect crease.bowler == name
      continue
    }

    bowled = innings.balls.filter(it => it.counts()).map(it => it.crease.bowler)
    into_over = bowled.size % innings.rules.balls_per_over
    is_new_over = into_over == 0 and bowled.size > step.before.innings.balls_used()
    if step.before.stage.positions()?.bowler is some(was) and choices.has(was) and not is_new_over {
      expect crease.bowler == was
      continue
    }

    // After a correction, an over's last delivery may be a wide that didn't count.
    overs_done = bowled.size / innings.rules.balls_per_over
    resting = innings.balls.filter(it => it.over == overs_done - 1).last()?.crease.bowler
    rested = choices.filter(name => resting != name or choices.size == 1)
    both = innings.players.filter(it => it.team == :both).map(it => it.name)
    in_line = rested.filter(name => both.has(name)) + rested.filter(name => not both.has(name))
    expect crease.bowler == in_line.sorted_by(name => bowled.count(it => it == name))[0]
  }
}

test "the plan comes true from any point in a game, until somebody comes or goes" (seed: u32) {
  for step in any_game(seed) {
    if step.entry is not :ball(_) { continue }
    (was, now) = (Forecast(step.before), Forecast(step.after))
    used = step.after.innings.balls_used() - step.before.innings.balls_used()
    expect (now.balls_left, now.is_complete) == (was.balls_left - used, was.is_complete)
    expect now.turns.map(it => (it.batters, it.length))
      == was.turns.map(it => (it.batters, it.length))
  }
}

// Wishes are vetted before anyone moves, so this tries each on the rotation to see if it would
// hold.
test "the ball changes hands, or the batters swap ends, just when the rotation would leave it so" (
  seed: u32,
) {
  for step in any_game(seed) {
    (innings, was) = (step.after.innings, step.after.stage)
    now = was.positions() else continue
    var tries =
      innings.players.map(it => (Change.give_ball(it.name), Positions { ..now, bowler: it.name }))
    tries.push((:swap_ends, Positions { ..now, pair: now.pair.reversed() }))
    for (wish, wanted) in tries {
      tried = rotation.arrange(innings, wanted)
      holds = tried != was and tried.positions() == wanted
      var game = copy step.after
      expect game.rearrange(wish) == holds and game.stage == if holds { tried } else { was }
    }
  }
}

// `name` goes in for `out` unless that's against a rule about extra balls.
fn may_go_in(name: Text, out: Text, game: Game) -> Bool {
  innings = game.innings
  :playing(turn, crease) = game.stage else return false
  here = innings.players.filter(it => it.can_bat_for(innings.side)).map(it => it.name)
  if not here.has(name) or crease.has_batter(name) or not crease.has_batter(out) { return false }
  staying = crease.pair().filter(it => it != out)
  length = innings.balls_left_in(turn, staying + [name])
  if length == 0 { return false }
  if not has_begun(innings, turn) { return true }

  is_planned = turn + 1 - innings.catch_up_turns.size < innings.usual_turns
  late =
    here.filter(it => game.chased is none and not innings.has_batted(it) and not staying.has(it))
  if not is_planned and late.is_empty() { return true }
  shown = Forecast(game).current_turn() else panic("no turn is under way")
  owed = (staying + [name]).sum(it => innings.balls_owed_to(it))
  if owed > shown.length - shown.balls_used { return false }
  if not staying.is_empty() or is_planned or late != [name] { return true }

  // With no turn left to come, a lone batter is called back unless someone else is first in line.
  others = here.filter(it => it != name)
  both = innings.players.filter(it => it.team == :both).map(it => it.name)
  out != others.min_by(
    it => (innings.balls_left_in(turn, [name, it]) > length, time_in(innings, it), both.has(it))
  )
}

test "a batter can be changed just when the rules say, and play carries on from there" (seed: u32) {
  var rng = random.new(seed)
  for step in any_game(seed) {
    :send_in(name, out) = any_send_in(edit rng, step.after) else panic("not drawn")
    var game = copy step.after
    is_taken = game.rearrange(:send_in(name, out))
    expect is_taken == may_go_in(name, out, step.after) and is_taken == (game != step.after)
    if not is_taken { continue }
    was = step.after.stage.positions() else panic("no play")
    now = game.stage.positions() else panic("the innings ended")
    expect now.turn == was.turn and game.innings.balls == step.after.innings.balls
    expect not now.pair.has(out)
    for end, batter in was.pair {
      expect now.pair[end] == (if batter == out { name } else { batter })
        or (now.pair[1 - end] == (if batter == out { name } else { batter })
          and rotation.must_face(game.innings, now.turn, now.pair[0], now.pair[1]))
    }
  }
}

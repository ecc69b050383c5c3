// A game of two innings, from its first ball to its result.
import ./balls { Ball, Call }
import ./changes { Change }
import ./corrections { Correction, Delivery, Obstacle }
import ./innings { Innings, are_all_fair, is_judged_fairly, keeps_its_moment }
import ./players { Side, Team, have_own_names }
import ./rotation
import ./setup { Setup }
import ./specs/equal_turns
import ./specs/next_in
import ./specs/places
import ./stage { Positions, Stage }
import ./turn_plan
import ./wishes

pub type Event = change(Change) | correction(Correction, was: Call)

// What happened between two balls, and how many balls of which side's innings came before it.
pub data Note { side: Side, after_balls: Int, event: Event }

pub type Game {
  pub readonly setup: Setup,
  // The innings that's being played, or else the last one that was.
  pub readonly innings: Innings,
  // The first innings moves here when the second starts.
  pub readonly chased: Innings?,
  pub readonly stage: Stage,
  pub readonly notes: List<Note> = [],
}
  // THE SIDES
  // Each side bats once, in the order and by the house rules that were agreed.
  claim @innings.is_chase == (@chased is not none)
  claim (@innings.side == @setup.bats_first) == (@chased is none) and @innings.rules == @setup.rules
  claim if @chased is some(first) {
    (first.side, first.rules) == (@setup.bats_first, @setup.rules)
  }
  claim if have_own_names(@setup.players) { have_own_names(@innings.players) }

  // THE SCORE
  claim every method except [correct] { keeps_completed_play(old self, self) }
  // Corrected or not, a ball goes by the allowances of its time, and free misses by who came first.
  claim are_all_fair(@innings.balls, @innings.rules)
  claim if @chased is some(first) { are_all_fair(first.balls, first.rules) }

  // THE MIDDLE
  // Only people who are here stand in it, and play waits only for want of them.
  claim places.is_in_order(@stage, @innings)
  claim places.waits_only_for_people(@stage, @innings)
  // Nobody waits who has a better right to be in.
  claim next_in.nobody_is_passed_over(@stage, @innings)
  claim next_in.is_alone_only_if_none_fits(@stage, @innings)
  claim if @chased is some(first) { next_in.first_bats_come_first(@stage, @innings, first) }
  claim if @chased is some(first) {
    every name: Text {
      @innings.batted_for_other_side.has(name) == first.has_batted(name)
    }
  }
  // The scorer's pair stands until its turn begins, and only changing a batter picks one.
  claim places.is_pair(@innings.picked) and next_in.has_the_scorers_picks(@stage, @innings)
  claim if @stage.positions() is some(now) and @innings.has_begun(now.turn) {
    @innings.picked.is_empty()
  }
  claim every method except [rearrange] {
    @innings.picked.is_empty() or @innings.picked == old @innings.picked
  }

  // THE TURNS
  // They're played in order and in full, and go beyond their usual balls only for a child.
  claim equal_turns.are_counted(@innings) and equal_turns.none_is_skipped(@stage, @innings)
  claim equal_turns.balls_add_up(@innings) and equal_turns.is_short_only_at_the_end(@innings)
  claim equal_turns.adds_only_to_full_turns(@innings)
  claim equal_turns.runs_on_only_for_a_child(@stage, @innings)
  // An innings opens with a usual turn, so a side that has used a ball has used a usual one.
  claim @innings.usual_turns >= 1 and not @innings.catch_up_turns.has(0)
  claim if @innings.balls_used() > 0 { equal_turns.usual_balls(@innings) > 0 }
  claim if @chased is some(first) and first.balls_used() > 0 { equal_turns.usual_balls(first) > 0 }
  // No change leaves the first side with fewer turns than the game started with.
  claim if @chased is none { @innings.usual_turns >= equal_turns.at_the_start(@setup) }

  // THE END OF AN INNINGS
  // Only the scorer can end an innings before it's had its turns, and all their balls.
  claim if @innings.was_ended_early { @stage is :closed }
  claim if @stage is :closed and not @innings.was_ended_early {
    equal_turns.usual_balls(@innings) == equal_turns.balls_due(@innings)
  }
  claim every method except [close_innings] {
    if @innings.was_ended_early { old @innings.was_ended_early }
  }
  claim every method except [close_innings] {
    if @stage is :closed and old @stage is not :closed { equal_turns.has_had_its_turns(@innings) }
  }

  // THE CHASE
  // The chase is due the usual balls that the first side used, or one turn if there were none.
  // Unless the scorer ended the first innings, that's the same number of whole turns.
  claim if @chased is some(first) {
    used = equal_turns.usual_balls(first)
    equal_turns.balls_due(@innings)
      == if used == 0 { Int(first.rules.balls_per_turn) } else { used }
  }
  claim if @chased is some(first) and not first.was_ended_early {
    @innings.usual_turns == first.usual_turns and @innings.last_turn_short_by == 0
  }
  // Balls for a child apart, the chase never has more than the first side, if that had any.
  claim if @chased is some(first) and first.balls_used() > 0 {
    equal_turns.usual_balls(@innings) <= first.balls_used()
  }

// Every ball is still there, in its own side's innings, and none is added once that has closed.
pub spec fn keeps_completed_play(before: Game, after: Game) -> Bool {
  if not identical(after.setup, before.setup) { return false }
  if before.chased is none and after.chased is some(first) {
    return before.stage is :closed and identical(first, before.innings)
  }

  (earlier, now) = (before.innings.balls, after.innings.balls)
  identical(after.chased, before.chased)
    and earlier.size <= now.size
    and now[..earlier.size] == earlier
    and (before.stage is not :closed or (after.stage is :closed and now == earlier))
}

// A correction touches only one innings' balls, and leaves everyone where they stood for each.
pub spec fn corrects_only(delivery: Delivery, before: Game, after: Game) -> Bool {
  is_current = delivery.side == before.innings.side
  was = (if is_current { some(before.innings) } else { before.chased }) else return false
  now = (if is_current { some(after.innings) } else { after.chased }) else return false
  identical(after.setup, before.setup)
    and identical(now, Innings { ..was, balls: now.balls })
    and corrections.keeps_who_stood_where(was.balls, now.balls)
    and corrections.only_moves_free_misses(was.balls, now.balls, delivery.at)
    and if is_current {
      identical(after.chased, before.chased)
    } else {
      identical(after.innings, before.innings) and after.stage == before.stage
    }
}

pub type Verdict = won(side: Side, margin: Int) | tied

// After a tie, everyone celebrates.
pub fn Verdict.is_shared_by(self, team: Team) -> Bool {
  if self is :won(side, _) { team.includes(side) } else { true }
}

pub fn Game.new(setup: Setup) -> Game {
  // Everyone starts with the side and allowances that they were given.
  claim identical(result.setup, setup) and is_permutation(result.innings.players, setup.players)
  claim result.innings.balls.is_empty() and result.chased is none and result.stage is not :closed
  claim result.innings.picked.is_empty()
  claim result.innings.usual_turns == equal_turns.for_larger_side(result.innings)
  claim result.innings.usual_turns == equal_turns.at_the_start(setup)

  innings = Innings {
    rules: setup.rules,
    side: setup.bats_first,
    players: setup.batting_order(),
    usual_turns: turn_plan.opening_turns(setup),
  }

  Game { setup, stage: rotation.arrange(innings, Positions {}), innings, chased: none }
}

// Scores a ball, and moves everyone on for the next. Returns false if it can't be bowled now.
pub fn Game.score(edit self, call: Call) -> ignorable Bool {
  claim if not result { identical(self, old self) }
  claim result
    == (old @stage is :playing(_, crease)
      and (call is not :partner_run_out or crease.partner is not none))

  // One ball is added. That those before it stay as they were is `keeps_completed_play`.
  claim if result { @innings.balls.size == old @innings.balls.size + 1 }
  claim identical(@chased, old @chased)

  // It's recorded against the turn, batters and bowler that were shown, for what it's worth.
  claim if result {
    old @stage is :playing(turn, crease)
      and @innings.balls.last() is some(ball)
      and (ball.turn, ball.over, ball.crease) == (turn, (old @innings).over(), crease)
      and is_judged_fairly(ball, call, old @innings)
      and keeps_its_moment(ball, call, old @innings)
      and @innings.total() == (old @innings).total() + ball.runs() + ball.extras() - ball.penalty()
  }

  // No ball changes anyone's side, allowances or presence.
  claim identical(@innings.players, old @innings.players) and identical(@notes, old @notes)

  // The page picks the next turn's pair, whoever picked this one's.
  claim if result { @innings.picked.is_empty() }

  // Within a turn the same two stay in, and the strike goes by the ball, unless a child needs it.
  claim if result and @innings.balls.last() is some(ball) {
    if ball.counts() { strike_follows(ball, @stage, @innings) } else { @stage == old @stage }
  }

  // A ball adds a turn only by beginning one for someone on the first side who hasn't been in.
  claim if @innings.usual_turns != old @innings.usual_turns {
    equal_turns.has_latecomer(old @innings)
      and @innings.usual_turns == old @innings.usual_turns + 1
      and @innings.usual_turns == equal_turns.usual_turns_begun(@innings)
  }

  // A turn that the side was due is never written off as a catch-up, which would earn it another.
  claim if @innings.catch_up_turns != old @innings.catch_up_turns {
    old @stage is :playing(turn, _)
      and not equal_turns.is_due(old @innings, turn)
      and @innings.catch_up_turns == old @innings.catch_up_turns + [turn]
  }

  // A ball is marked as added just when it's beyond the usual ones, and is then a child's due.
  claim if result and @innings.balls.last() is some(ball) {
    is_usual = equal_turns.is_due(old @innings, ball.turn)
      and not equal_turns.is_full(old @innings, ball.turn)
    ball.is_added != is_usual
      and (is_usual or (old @innings).balls_owed_to(ball.crease.striker) > 0)
  }

  // No wide uses up anyone's guaranteed balls, whoever it's bowled to.
  claim if call is :wide {
    every name: Text {
      @innings.balls_owed_to(name) == (old @innings).balls_owed_to(name)
    }
  }

  // After a wide to a child, the same child faces again, with as many balls to come as before.
  claim if call is :wide and old @stage is :playing(turn, crease) {
    if @innings.allowance_of(crease.striker).guaranteed_balls > 0 {
      @stage == old @stage and @innings.balls_used_in(turn) == (old @innings).balls_used_in(turn)
    }
  }

  // An innings never runs out on a child, nor the first on anyone who hasn't been in.
  claim if result and @stage is :closed { equal_turns.no_child_is_owed(@innings) }
  claim if result and @is_at_break() { equal_turns.everyone_has_been_in(@innings) }

  :playing(turn, crease) = @stage else return false
  if not crease.allows(call) { return false }
  prove if @innings.balls_used() == 0 { turn == 0 and @innings.balls_used_in(0) == 0 }
  @innings.settle_turn(turn)
  ball = @innings.add_ball(turn, crease, call)
  if ball.counts() {
    prove equal_turns.balls_add_up(@innings)
    prove if ball.is_added { (old @innings).balls_used() > 0 }
    prove equal_turns.usual_balls(@innings) > 0
    prove if @innings.is_chase {
      equal_turns.usual_balls(@innings) <= equal_turns.balls_due(@innings)
    }

    @stage = rotation.arrange(@innings, positions_after(ball, @innings.over() > ball.over))
  }

  true
}

// The batters change ends for an odd number of runs, and again when the over ends. Whoever has just
// been out doesn't face the next ball.
fn positions_after(ball: Ball, ends_over: Bool) -> Positions {
  changes_ends = match ball.outcome {
    :hit(runs, _) => (runs % 2 == 1) != ends_over
    :out(_) => ball.batter == ball.crease.striker
    :wide(_, _) | :free_miss => ends_over
  }

  Positions {
    turn: ball.turn,
    pair: if changes_ends { ball.crease.pair().reversed() } else { ball.crease.pair() },
    bowler: if ends_over { none } else { ball.crease.bowler },
  }
}

spec fn strike_follows(ball: Ball, stage: Stage, innings: Innings) -> Bool {
  :playing(turn, crease) = stage else return true
  partner = ball.crease.partner else return true
  if turn != ball.turn { return true }
  striker = ball.crease.striker
  ran = if ball.outcome is :hit(runs, _) { Int(runs) } else { 0 }
  crossings = ran + if innings.over() > ball.over { 1 } else { 0 }
  is_dismissal = ball.outcome is :out(_)
  if (is_dismissal and ball.batter == striker) or (not is_dismissal and crossings % 2 == 1) {
    places.is_facing(partner, striker, crease, innings, turn)
  } else {
    places.is_facing(striker, partner, crease, innings, turn)
  }
}

// Makes a change between balls, and refills the middle. Returns false if it can't be made.
pub fn Game.rearrange(edit self, change: Change) -> ignorable Bool {
  claim if not result { identical(self, old self) }

  // Completed play is untouched, so nobody's total moves.
  claim identical(@innings.balls, old @innings.balls) and identical(@chased, old @chased)
  claim identical(@innings.catch_up_turns, old @innings.catch_up_turns)

  // It changes just the player that it names. Whoever leaves is gone from the middle too.
  claim if result and have_own_names(@setup.players) {
    changes.is_all_that_changed(change, old @innings.players, @innings.players)
  }

  claim if result and have_own_names(@setup.players) and @stage is :playing(_, crease) {
    if change is :leave(name) { not crease.has_batter(name) and crease.bowler != name }
  }

  // While a usual turn is to come, nobody who joins a batter makes this one any longer.
  claim if result and (old @stage).positions() is some(was) {
    next_in.fills_gap_without_extra_balls(@stage, was, @innings)
      or (change is :send_in(name, out) and next_in.is_owed_no_more(name, out, @innings))
  }

  // Only someone who's waiting is sent in. They take the other's end, in the same turn.
  claim if result and change is :send_in(name, out) {
    places.are_waiting_and_in(name, out, old @stage, old @innings)
      and places.has_gone_in(name, out, old @stage, @stage, @innings)
  }

  // Either of a pair can be changed for anyone who's waiting, if the turn has room for them.
  claim if change is :send_in(name, out)
      and places.are_waiting_and_in(name, out, old @stage, old @innings)
      and old @stage is :playing(turn, crease)
      and crease.partner is some(partner) {
    stays = if out == partner { crease.striker } else { partner }
    result or not next_in.has_room_for(name, out, stays, old @innings, turn)
  }

  // Before a turn's first delivery, it makes the pair the scorer's own. No other change does.
  claim if result
      and change is :send_in(name, out)
      and old @stage is :playing(turn, crease)
      and not @innings.has_begun(turn) {
    every it: Text {
      @innings.picked.has(it) == (it == name or (it != out and crease.has_batter(it)))
    }
  } else {
    @innings.picked == old @innings.picked
  }

  // A side that grows during the first innings earns turns. When someone changes sides, those that
  // haven't begun stay only if they're still needed. No other change takes one away.
  spec is_crossing = change is :amend(amended)
    and (old @innings).players.any(it => it.name == amended.name and it.team != amended.team)
  spec kept = if is_crossing {
    max(equal_turns.at_the_start(old @setup), equal_turns.usual_turns_begun(old @innings))
  } else {
    old @innings.usual_turns
  }

  claim @innings.usual_turns
    == if result and @chased is none and old @stage is not :closed {
      max(kept, equal_turns.for_larger_side(@innings))
    } else {
      old @innings.usual_turns
    }

  // Anyone can leave and come back, and that never cuts short a child who stays.
  claim if change is :leave(name) and not (old self).is_over() {
    result == (old @innings).players.any(player => player.name == name and player.is_here)
  }

  claim if change is :come_back(name) and not (old self).is_over() {
    result == (old @innings).players.any(player => player.name == name and not player.is_here)
  }

  claim if @stage is :closed and old @stage is not :closed {
    equal_turns.no_child_is_owed(@innings)
  }

  // No change ends the first innings on anyone who hasn't been in.
  claim if @is_at_break() and old @stage is not :closed {
    equal_turns.everyone_has_been_in(@innings)
  }

  if @is_over() { return false }
  players = change.applied_to(@innings.players) else return false
  var innings = Innings {
    ..@innings,
    players,
    picked: wishes.picks_after(change, @innings, @stage),
  }

  // Once the first side has finished, it's too late to change either side's turns.
  if @chased is none and @stage is not :closed {
    innings.usual_turns = turn_plan.revised(innings, @setup, change.crosses_sides(@innings.players))
    prove innings.usual_turns == max(kept, equal_turns.for_larger_side(innings))
  }

  prove if change is :send_in(_, _) { identical(innings.players, @innings.players) }
  if not wishes.is_granted(change, innings, @stage) { return false }
  if @stage.positions() is some(now) {
    @stage = rotation.arrange(innings, wishes.positions_wanted(now, change))
    proof if change is :send_in(_, _) { wishes.is_carried_out(change, innings, old @stage, @stage) }
    proof if @chased is some(first) { next_in.puts_first_bats_first(@stage, innings, first) }
  }

  @notes.push(Note { side: innings.side, after_balls: innings.balls.size, event: :change(change) })
  @innings = innings
  true
}

// Changes the call of an earlier ball. Returns false if it can't be, or if that's its call already.
pub fn Game.correct(edit self, correction: Correction) -> ignorable Bool {
  spec which = correction.delivery
  claim if result { corrects_only(which, old self, self) } else { identical(self, old self) }

  // It's refused just when the rules say. Otherwise the ball has the new call, and there's a note.
  claim result
    == (balls_of(old self, which.side).get(which.at) is some(ball)
      and correction.call != ball.call()
      and (correction.call is not :partner_run_out or ball.crease.partner is not none)
      and if corrections.alters_count(ball, correction.call, @setup.rules) {
        which.side == @innings.side and corrections.is_under_way(ball, old @innings, old @stage)
      })

  claim if result {
    balls_of(self, which.side).get(which.at)?.call() == correction.call
      and balls_of(old self, which.side).get(which.at) is some(ball)
      and @notes.size == old @notes.size + 1
      and @notes[..old @notes.size] == old @notes
      and @notes.last() is some(note)
      and (note.side, note.after_balls) == (@innings.side, @innings.balls.size)
      and note.event == :correction(correction, ball.call())
  }

  // It never reopens an innings, or changes the length of a chase once that's settled.
  claim if old @stage is :closed {
    @stage is :closed and @innings.balls_for_chase() == (old @innings).balls_for_chase()
  }

  // Nor does it end one on a child, or the first on anyone who hasn't been in.
  claim if @stage is :closed and old @stage is not :closed {
    equal_turns.no_child_is_owed(@innings)
  }

  claim if @is_at_break() and old @stage is not :closed {
    equal_turns.everyone_has_been_in(@innings)
  }

  // A pair keep their ends, unless a child needs the strike, and filling a gap adds no balls.
  claim if result and which.side == @innings.side and (old @stage).positions() is some(was) {
    places.keeps_its_pair(@stage, was, @innings)
      and next_in.fills_gap_without_extra_balls(@stage, was, @innings)
  }

  // A ball that becomes a wide no longer counts as faced, so it uses up no guaranteed ball.
  claim if result and correction.call is :wide and which.side == @innings.side {
    every name: Text {
      @innings.balls_faced_by(name) + Int(@innings.balls[which.at].crease.striker == name)
          == (old @innings).balls_faced_by(name)
        and @innings.balls_owed_to(name) >= (old @innings).balls_owed_to(name)
    }
  }

  (delivery, call) = (correction.delivery, correction.call)
  played = @innings_of(delivery.side) else return false
  was = played.balls.get(delivery.at) else return false
  if call == was.call() or not was.crease.allows(call) { return false }
  innings = corrections.with_call(played, delivery.at, call)
  is_recount = innings.balls[delivery.at].counts() != was.counts()
  if is_recount and @obstacle_to_recount(delivery) is not none { return false }

  event = Event.correction(correction, was.call())
  @notes.push(Note { side: @innings.side, after_balls: @innings.balls.size, event })
  if delivery.side != @innings.side {
    @chased = innings
    return true
  }

  proof if is_recount { equal_turns.has_used_a_usual_ball(innings) }

  // The batters don't change ends, even if this completes the over.
  if @stage.positions() is some(now) {
    bowler = if innings.over() > @innings.over() { none } else { now.bowler }
    @stage = rotation.arrange(innings, Positions { ..now, bowler })
  }

  @innings = innings
  true
}

// Why a ball can no longer be changed to or from a wide that's bowled again, if it can't.
pub fn Game.obstacle_to_recount(self, delivery: Delivery) -> Obstacle? {
  if delivery.side != @innings.side { return :innings_ended }
  corrections.obstacle_to_recount(@ball(delivery), @innings, @stage)
}

// Gives up the rest of the innings, as when it gets dark.
pub fn Game.close_innings(edit self) -> ignorable Bool {
  claim result == (old @stage is not :closed) and @stage is :closed
  claim if not result { identical(self, old self) }

  // It touches no ball and no player.
  claim if result {
    identical(@innings, Innings { ..old @innings, was_ended_early: true })
  }

  claim identical(@chased, old @chased) and identical(@notes, old @notes)

  if @stage is :closed { return false }
  @innings.was_ended_early = true
  @stage = :closed
  true
}

pub fn Game.start_chase(edit self) -> ignorable Bool {
  claim if result { @chased == old @innings } else { identical(self, old self) }
  claim result == (old @stage is :closed and old @chased is none)

  // The chase starts from nothing, with everyone as they were at the break.
  claim if result { @innings.balls.is_empty() and @stage is not :closed }
  claim if result { @innings.picked.is_empty() }
  claim identical(@innings.players, old @innings.players) and identical(@notes, old @notes)

  if not @is_at_break() { return false }
  (due, whole_turn) = (@innings.balls_for_chase(), @innings.rules.balls_per_turn)
  usual_turns = due.ceil_div(whole_turn)
  @chased = @innings
  @innings = Innings {
    ..@innings,
    side: @innings.side.other(),
    is_chase: true,
    batted_for_other_side: @innings.everyone_who_batted(),
    usual_turns,
    last_turn_short_by: usual_turns * whole_turn - due,
    catch_up_turns: [],
    picked: [],
    balls: [],
    was_ended_early: false,
  }

  @stage = rotation.arrange(@innings, Positions {})
  true
}

pub fn Game.is_at_break(self) -> Bool { @stage is :closed and @chased is none }

pub fn Game.is_over(self) -> Bool { @stage is :closed and @chased is not none }

// The innings that have begun, in order.
pub fn Game.all_innings(self) -> List<Innings> {
  if @chased is some(first) { [first, @innings] } else { [@innings] }
}

// It's none for a side that has yet to bat.
pub fn Game.innings_of(self, side: Side) -> read Innings? {
  if @innings.side == side { return @innings }
  try @chased
}

// The innings of a delivery that has been bowled.
pub fn Game.innings_with(self, delivery: Delivery) -> read Innings {
  @innings_of(delivery.side) else panic("that side hasn't batted")
}

pub fn Game.ball(self, delivery: Delivery) -> Ball { @innings_with(delivery).balls[delivery.at] }

// What the second side has to finish on to win. It's known once the first innings is over.
pub fn Game.target(self) -> Int? {
  claim (result is none) == (@chased is none and @stage is not :closed)
  claim if result is some(target) { target == total_of(self, @setup.bats_first) + 1 }

  if @is_at_break() { return @innings.total() + 1 }
  (try @chased).total() + 1
}

// Passing the target doesn't end the game, since an out can take the runs back.
pub fn Game.verdict(self) -> Verdict? {
  spec red_lead = total_of(self, :red) - total_of(self, :blue)
  claim (result is not none) == (@chased is not none and @stage is :closed)
  claim match result {
    some(:won(:red, margin)) => margin == red_lead and margin > 0
    some(:won(:blue, margin)) => margin == -red_lead and margin > 0
    some(:tied) => red_lead == 0
    none => true
  }

  // The chase wins if it finishes on or past the target that it was shown, and only then.
  claim if result is some(verdict) {
    @target() is some(target)
      and (verdict is :won(side, _) and side == @innings.side) == (@innings.total() >= target)
  }

  if @stage is not :closed { return none }
  first = try @chased
  lead = @innings.total() - first.total()
  if lead == 0 { return Verdict.tied }
  if lead > 0 { Verdict.won(@innings.side, lead) } else { Verdict.won(first.side, -lead) }
}

spec fn balls_of(game: Game, side: Side) -> [Ball] {
  if game.innings.side == side { return game.innings.balls }
  first = game.chased else return []
  first.balls
}

// A side's runs, plus its extras, minus its penalties.
spec fn total_of(game: Game, side: Side) -> Int {
  innings = (if game.innings.side == side { some(game.innings) } else { game.chased }) else return 0
  played = innings.balls
  played.sum(it => it.runs()) + played.sum(it => it.extras()) - played.sum(it => it.penalty())
}

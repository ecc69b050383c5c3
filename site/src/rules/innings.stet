// One side's innings. Every figure is worked out from the list of balls, so none can drift.
import ./balls { Ball, Call, Crease, Outcome }
import ./house_rules { HouseRules }
import ./players { Allowance, Player, Side }

// `players` has everyone, on both sides.
pub data Innings {
  rules: HouseRules,
  side: Side,
  players: List<Player>,
  is_chase: Bool = false,
  // In the chase, those who were in during the first innings.
  batted_for_other_side: Set<Text> = Set(),
  // How many turns the side gets, not counting catch-up turns. A latecomer's counts once it begins.
  usual_turns: Int,
  // How many balls short the chase's last usual turn is, after a first innings that was ended
  // early.
  last_turn_short_by: Int = 0,
  // The turns that began only for a child to catch up, which the other side doesn't get.
  catch_up_turns: List<Int> = [],
  // The scorer's own pair for the turn that's about to begin, if they've changed a batter.
  picked: List<Text> = [],
  balls: List<Ball> = [],
  was_ended_early: Bool = false,
}

// Those who are here on the batting side.
pub fn Innings.batters(self) -> List<Text> {
  @players.filter(player => player.can_bat_for(@side)).map(player => player.name)
}

pub fn Innings.is_on_both_sides(self, name: Str) -> Bool {
  @players.any(player => player.name == name and player.team == :both)
}

pub fn Innings.total(self) -> Int { @balls.sum(ball => ball.worth()) }

// The total before the first ball, and then after each.
pub fn Innings.running_totals(self) -> List<Int> {
  claim result.size == @balls.size + 1 and result[0] == 0 and result[@balls.size] == @total()
  claim every at, ball in @balls { result[at + 1] == result[at] + ball.worth() }

  List.filled_by(@balls.size + 1, count => @balls[..count].sum(ball => ball.worth()))
}

pub fn Innings.balls_used(self) -> Int { @balls.count(ball => ball.counts()) }

pub fn Innings.usual_balls_used(self) -> Int {
  @balls.count(ball => ball.counts() and not ball.is_added)
}

// How many balls the chase gets if this innings goes no further, before any for its children.
pub fn Innings.balls_for_chase(self) -> Int {
  used = @usual_balls_used()
  if used == 0 { @rules.balls_per_turn } else { used }
}

// The over that the next ball belongs to.
pub fn Innings.over(self) -> Int {
  claim result == @balls.count(ball => ball.outcome is not :wide(_, true)) / @rules.balls_per_over

  @balls_used() / @rules.balls_per_over
}

// A turn begins with its first delivery, even a wide that's bowled again.
pub fn Innings.has_begun(self, turn: Int) -> Bool { @balls.any(ball => ball.turn == turn) }

// Turns are numbered from 0, with the catch-up turns among them. This counts just the usual ones,
// up to and including `turn`. That's the one under way, or else the next, which is taken as usual.
fn Innings.usual_turns_through(self, turn: Int) -> Int { turn + 1 - @catch_up_turns.size }

pub fn Innings.usual_turns_begun(self) -> Int {
  last = @balls.last() else return 0
  @usual_turns_through(last.turn)
}

pub fn Innings.balls_used_in(self, turn: Int) -> Int {
  @balls.count(ball => ball.turn == turn and ball.counts())
}

pub fn Innings.balls_faced_by(self, name: Str) -> Int {
  @balls.count(ball => ball.was_faced_by(name))
}

pub fn Innings.balls_bowled_by(self, name: Str) -> Int {
  @balls.count(ball => ball.crease.bowler == name and ball.counts())
}

pub fn Innings.has_batted(self, name: Str) -> Bool {
  claim result == @balls.any(ball => ball.crease.striker == name or ball.crease.partner == name)

  @balls.any(ball => ball.crease.has_batter(name))
}

pub fn Innings.everyone_who_batted(self) -> Set<Text> {
  claim every name: Text { result.has(name) == @has_batted(name) }

  Set.of(@balls.flat_map(ball => ball.crease.pair()))
}

// In the first innings, that's anyone on the batting side who is here and hasn't been in.
pub fn Innings.is_owed_a_turn(self, player: Player) -> Bool {
  not @is_chase and player.can_bat_for(@side) and not @has_batted(player.name)
}

// Whether the side still has a usual turn to play, now that it has reached `turn`.
pub fn Innings.has_usual_turn_left(self, turn: Int) -> Bool {
  @usual_turns_through(turn) <= @usual_turns or @players.any(it => @is_owed_a_turn(it))
}

// Whether a usual turn will follow this one, which has begun, if `pair` finish it.
pub fn Innings.has_usual_turn_after(self, turn: Int, pair: [Text]) -> Bool {
  @usual_turns_through(turn) < @usual_turns
    or @players.any(it => @is_owed_a_turn(it) and not pair.has(it.name))
}

// A turn that began as a catch-up stays one, whoever arrives during it.
pub fn Innings.is_catch_up(self, turn: Int) -> Bool {
  @catch_up_turns.has(turn) or not @has_usual_turn_left(turn)
}

// The balls in a turn, before any that are added for a child. A catch-up turn has none.
pub fn Innings.usual_length(self, turn: Int) -> Int {
  if @is_catch_up(turn) { return 0 }
  @rules.balls_per_turn - if turn == @usual_turns - 1 { @last_turn_short_by } else { 0 }
}

// The balls left in a turn, before any that are added for a child.
pub fn Innings.usual_balls_left_in(self, turn: Int) -> Int {
  max(0, @usual_length(turn) - @balls_used_in(turn))
}

// A turn runs on past its usual length if its children are still owed balls.
pub fn Innings.balls_left_in(self, turn: Int, pair: [Text]) -> Int {
  max(@usual_balls_left_in(turn), pair.sum(name => @balls_owed_to(name)))
}

// Settles which kind of turn this is, so that comings and goings no longer change it. The next turn
// has no pair picked for it.
pub fn Innings.settle_turn(edit self, turn: Int) {
  @picked.clear()
  if @is_catch_up(turn) {
    @catch_up_turns.push_unique(turn)
  } else {
    @usual_turns = max(@usual_turns, @usual_turns_through(turn))
  }
}

pub fn Innings.allowance_of(self, name: Str) -> Allowance {
  claim if @players.any(player => player.name == name) {
    @players.any(player => player.name == name and player.allowance == result)
  }

  @players.first_where(player => player.name == name)?.allowance else Allowance {}
}

// How many of a child's guaranteed balls are still to come.
pub fn Innings.balls_owed_to(self, name: Str) -> Int {
  spec fair = @balls.count(ball => ball.crease.striker == name and ball.outcome is not :wide(_, _))
  claim result == max(0, @allowance_of(name).guaranteed_balls - fair)

  max(0, @allowance_of(name).guaranteed_balls - @balls_faced_by(name))
}

pub fn Innings.free_misses_left(self, name: Str) -> Int {
  max(0, @allowance_of(name).free_misses - free_misses_used(@balls, name))
}

fn free_misses_used(played: [Ball], name: Str) -> Int {
  played.count(ball => ball.outcome is :free_miss and ball.batter == name)
}

// Applies the house rules, and this batter's allowance, to what the scorer tapped.
pub fn Innings.judge(self, call: Call, batter: Str) -> Outcome {
  spec is_dismissal = call is :out | :partner_run_out
  claim (result is :free_miss) == (is_dismissal and @free_misses_left(batter) > 0)
  claim (result is :out(_)) == (is_dismissal and @free_misses_left(batter) == 0)

  outcome_of(call, batter, @allowance_of(batter), @rules, @balls)
}

// What a call comes to for a batter who has this allowance, after the `earlier` balls.
pub fn outcome_of(
  call: Call,
  batter: Str,
  allowance: Allowance,
  rules: HouseRules,
  earlier: [Ball],
) -> Outcome {
  match call {
    :runs(runs) => :hit(runs, allowance.doubles_runs)
    :wide => :wide(u8(rules.wide_runs), rules.rebowls_every_wide or allowance.is_for_child())
    :out | :partner_run_out if free_misses_used(earlier, batter) < allowance.free_misses =>
      :free_miss
    :out | :partner_run_out => :out(u8(rules.out_penalty) * allowance.out_cost.times)
  }
}

// Writes down one more ball, and returns it.
pub fn Innings.add_ball(edit self, turn: Int, crease: Crease, call: Call) -> ignorable Ball {
  claim identical(self, Innings { ..old self, balls: @balls })
  claim @balls == old @balls + [result] and result.crease == crease
  claim result.turn == turn and result.over == (old self).over()
  claim is_judged_fairly(result, call, old self)
  claim keeps_its_moment(result, call, old self)
  claim if are_all_fair(old @balls, @rules) and crease.allows(call) { are_all_fair(@balls, @rules) }
  claim result.is_added == ((old self).balls_used_in(turn) >= (old self).usual_length(turn))

  // A wide never uses up anyone's guaranteed balls.
  claim if call is :wide {
    every name: Text { @balls_owed_to(name) == (old self).balls_owed_to(name) }
  }

  batter = crease.batter_for(call)
  ball = Ball {
    turn,
    over: @over(),
    crease,
    batter,
    outcome: @judge(call, batter),
    is_added: @balls_used_in(turn) >= @usual_length(turn),
    first_call: call,
    striker_allowance: @allowance_of(crease.striker),
    partner_allowance: @allowance_of(crease.batter_for(:partner_run_out)),
  }

  @balls.push(ball)
  ball
}

// The ball has the call that was tapped, and the allowances that its batters have now.
pub spec fn keeps_its_moment(ball: Ball, call: Call, innings: Innings) -> Bool {
  ball.first_call == call
    and (ball.call() == call or not ball.crease.allows(call))
    and ball.striker_allowance == innings.allowance_of(ball.crease.striker)
    and if ball.crease.partner is some(name) {
      ball.partner_allowance == innings.allowance_of(name)
    }
}

// Each ball is judged by the allowance of its own time, and the free misses used before it.
pub spec fn are_all_fair(played: [Ball], rules: HouseRules) -> Bool {
  opaque

  every at, ball in played { is_fair_after(played[..at], ball, rules) }
}

pub spec fn is_fair_after(earlier: [Ball], ball: Ball, rules: HouseRules) -> Bool {
  is_strikers = ball.batter == ball.crease.striker
  allowance = if is_strikers { ball.striker_allowance } else { ball.partner_allowance }
  is_judged_by(allowance, ball, ball.call(), rules, earlier)
}

// A tap is judged by the allowance that its batter has now, if it comes next in this innings.
pub spec fn is_judged_fairly(ball: Ball, call: Call, innings: Innings) -> Bool {
  is_judged_by(innings.allowance_of(ball.batter), ball, call, innings.rules, innings.balls)
}

// Whose card a call goes on, what it's worth, and whether it uses up a ball. It spells out the
// figures, so that it shares no slip with `outcome_of` or `OutCost`.
spec fn is_judged_by(
  allowance: Allowance,
  ball: Ball,
  call: Call,
  rules: HouseRules,
  earlier: [Ball],
) -> Bool {
  let_off = earlier.count(it => it.outcome is :free_miss and it.batter == ball.batter)
  is_dismissal = call is :out | :partner_run_out
  is_out = is_dismissal and let_off >= allowance.free_misses
  is_bowled_again = call is :wide and (rules.rebowls_every_wide or allowance.guaranteed_balls > 0)
  run_out = if call is :partner_run_out { ball.crease.partner } else { none }
  ran = if call is :runs(runs) { Int(runs) } else { 0 }
  cost = match allowance.out_cost {
    :nothing => 0
    :usual => Int(rules.out_penalty)
    :double => 2 * rules.out_penalty
  }

  ball.batter == (run_out else ball.crease.striker)
    and ball.runs() == (if allowance.doubles_runs { 2 * ran } else { ran })
    and ball.extras() == (if call is :wide { rules.wide_runs } else { 0 })
    and ball.penalty() == (if is_out { cost } else { 0 })
    and ball.is_wide() == (call is :wide)
    and ball.is_out() == is_out
    and (ball.outcome is :free_miss) == (is_dismissal and not is_out)
    and ball.counts() != is_bowled_again
}

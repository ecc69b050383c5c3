// Putting one earlier ball right, while everyone stays where they stood.
import json { Json }
import ./balls { Ball, Call }
import ./house_rules { HouseRules }
import ./innings { Innings, are_all_fair, is_fair_after, outcome_of }
import ./players { Side }
import ./specs/equal_turns
import ./stage { Stage }

// A ball's place in a side's innings, counting from 0, with the wides.
pub data Delivery { side: Side, at: Int }
pub Delivery is Json

pub data Correction { delivery: Delivery, call: Call }
pub Correction is Json

// The innings with one call changed. Every ball is judged again, since a free miss may move.
pub fn with_call(innings: Innings, at: Int, call: Call) -> Innings {
  proved require 0 <= at < innings.balls.size and innings.balls[at].crease.allows(call)
  proved require are_all_fair(innings.balls, innings.rules)
  claim identical(result, Innings { ..innings, balls: result.balls })
  claim keeps_who_stood_where(innings.balls, result.balls)
  claim result.balls[at].call() == call and are_all_fair(result.balls, innings.rules)
  claim only_moves_free_misses(innings.balls, result.balls, at)

  // No count of balls moves, except by that one ball.
  spec was = innings.balls[at]
  spec gain = Int(result.balls[at].counts()) - Int(was.counts())
  claim (gain != 0) == alters_count(was, call, innings.rules)
  claim result.balls_used() == innings.balls_used() + gain
  claim equal_turns.usual_balls(result)
    == equal_turns.usual_balls(innings) + if was.is_added { 0 } else { gain }
  claim every turn: Int {
    result.balls_used_in(turn)
      == innings.balls_used_in(turn) + if turn == was.turn { gain } else { 0 }
  }

  claim every name: Text { result.has_batted(name) == innings.has_batted(name) }
  claim every name: Text {
    result.balls_faced_by(name) - Int(result.balls[at].was_faced_by(name))
      == innings.balls_faced_by(name) - Int(was.was_faced_by(name))
  }

  var balls = List<Ball>()
  for place, ball in innings.balls {
    invariant balls.size == place
    invariant every i, now in balls {
      is_same_delivery(innings.balls[i], now)
        and is_fair_after(balls[..i], now, innings.rules)
        and if i == at {
          now.call() == call
        } else {
          is_same_but_for_a_free_miss(innings.balls[i], now)
        }
    }

    balls.push(
      judged_again(ball, if place == at { call } else { ball.call() }, innings.rules, balls)
    )
  }

  proof faces_the_same(innings.balls, balls, at)
  Innings { ..innings, balls }
}

fn judged_again(ball: Ball, call: Call, rules: HouseRules, earlier: [Ball]) -> Ball {
  batter = ball.crease.batter_for(call)
  allowance = if call is :partner_run_out { ball.partner_allowance } else { ball.striker_allowance }
  Ball { ..ball, batter, outcome: outcome_of(call, batter, allowance, rules, earlier) }
}

// Why it's too late to change whether a ball is bowled again, which alters the count of balls.
pub type Obstacle = innings_ended | turn_ended | over_ended | turn_ran_on

// `stage` is where the ball's own innings has got to.
pub fn obstacle_to_recount(ball: Ball, innings: Innings, stage: Stage) -> Obstacle? {
  now = stage.positions() else return :innings_ended
  if ball.turn != now.turn { return :turn_ended }
  if ball.over != innings.over() { return :over_ended }
  if innings.usual_balls_left_in(now.turn) == 0 { return :turn_ran_on }
  none
}

// The same people stood in the same places for it, and had the same allowances.
spec fn is_same_delivery(was: Ball, now: Ball) -> Bool {
  now == Ball { ..was, batter: now.batter, outcome: now.outcome }
}

pub spec fn keeps_who_stood_where(before: [Ball], after: [Ball]) -> Bool {
  after.size == before.size and every at, was in before { is_same_delivery(was, after[at]) }
}

spec fn is_same_but_for_a_free_miss(was: Ball, now: Ball) -> Bool {
  now.batter == was.batter and match (was.outcome, now.outcome) {
    (:free_miss, :out(_)) | (:out(_), :free_miss) => true
    else => now.call() == was.call()
      and now.counts() == was.counts()
      and (now.runs(), now.extras(), now.penalty()) == (was.runs(), was.extras(), was.penalty())
  }
}

// Every ball but the corrected one is as it was, unless it has gained or lost a free miss.
pub spec fn only_moves_free_misses(before: [Ball], after: [Ball], corrected: Int) -> Bool {
  after.size == before.size and every at, was in before {
    at == corrected or is_same_but_for_a_free_miss(was, after[at])
  }
}

// The change is to or from a wide that's bowled again.
pub spec fn alters_count(ball: Ball, call: Call, rules: HouseRules) -> Bool {
  (call is :wide) != ball.is_wide()
    and (rules.rebowls_every_wide or ball.striker_allowance.guaranteed_balls > 0)
}

// The ball's over and turn are both still under way, and the turn has usual balls left.
pub spec fn is_under_way(ball: Ball, innings: Innings, stage: Stage) -> Bool {
  stage.positions()?.turn == ball.turn
    and ball.over == innings.balls.count(it => it.counts()) / innings.rules.balls_per_over
    and not equal_turns.is_full(innings, ball.turn)
}

proof fn faces_the_same(before: [Ball], after: [Ball], at: Int) {
  require after.size == before.size and 0 <= at < before.size
  require every i, was in before {
    i == at or (after[i].crease, after[i].is_wide()) == (was.crease, was.is_wide())
  }

  claim every name: Text {
    after.count(it => it.was_faced_by(name)) - Int(after[at].was_faced_by(name))
      == before.count(it => it.was_faced_by(name)) - Int(before[at].was_faced_by(name))
  }
}

// Putting one earlier ball right, while everyone stays where they stood.
import json { Json }
import ./balls { Ball, Call }
import ./house_rules { HouseRules }
import ./innings { Innings, outcome_of }
import ./players { Side }
import ./rotation { Stage }

// A ball's place in a side's innings, counting from 0, with the wides.
pub data Delivery { side: Side, at: Int }
pub Delivery is Json

pub data Correction { delivery: Delivery, call: Call }
pub Correction is Json

// The innings with one call changed. Every ball is judged again, since a free miss may move.
pub fn with_call(innings: Innings, at: Int, call: Call) -> Innings {
  var balls = List<Ball>()
  for place, ball in innings.balls {
    balls.push(
      judged_again(ball, if place == at { call } else { ball.call() }, innings.rules, balls)
    )
  }

  Innings { ..innings, balls }
}

fn judged_again(ball: Ball, call: Call, rules: HouseRules, earlier: [Ball]) -> Ball {
  batter = ball.crease.batter_for(call)
  allowance = if call is :partner_run_out { ball.partner_allowance } else { ball.striker_allowance }
  Ball { ..ball, batter, outcome: outcome_of(call, batter, allowance, rules, earlier) }
}

// Why it's too late to change whether a ball is bowled again, which alters the count of balls.
pub table Obstacle | reason: Str {
  innings_ended    | "its innings has ended"
  turn_ended       | "its turn has ended"
  over_ended       | "its over has ended"
  turn_ran_on      | "its turn has no usual balls left"
}

// `stage` is where the ball's own innings has got to.
pub fn obstacle_to_recount(ball: Ball, innings: Innings, stage: Stage) -> Obstacle? {
  now = stage.positions() else return :innings_ended
  if ball.turn != now.turn { return :turn_ended }
  if ball.over != innings.over() { return :over_ended }
  if rotation.usual_balls_left(innings, now.turn) == 0 { return :turn_ran_on }
  none
}

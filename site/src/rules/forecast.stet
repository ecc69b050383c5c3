// What's still to come in an innings. It's found by playing the rest out on a copy of the game,
// with a dot for every ball, so the plan that's shown comes from the rules that will be followed.
import ./balls { Ball }
import ./game { Game }
import ./innings { Innings }

pub type Progress = done | under_way | to_come

// `batters` has more than two names if someone was replaced.
pub data Turn {
  key number: Int,
  batters: List<Text>,
  progress: Progress,
  balls_used: Int,
  length: Int,
  score: Int,
}

// `next_over` counts from 1, and is none if the innings will end, or be held up, first.
pub data Bowler { key name: Text, balls: Int, next_over: Int?, is_bowling: Bool, is_owed: Bool }

// `turns` has the catch-up turns too, and `balls_left` is the whole innings'. `is_complete` is
// false if play will be held up, so that there's no telling what comes after.
pub data Forecast { turns: List<Turn>, bowlers: List<Bowler>, balls_left: Int, is_complete: Bool }

// The game once its innings has gone as far as it can.
pub fn played_out(take game: Game) -> Game {
  while game.score(:runs(0)) {}

  game
}

pub fn Forecast.new(game: Game) -> Forecast { Forecast.between(game, played_out(game)) }

// For a caller that has already played the game out.
pub fn Forecast.between(game: Game, imagined: Game) -> Forecast {
  (played, whole) = (game.innings.balls, imagined.innings.balls)
  to_come = whole[played.size..]
  turns_in_all = (whole.last()?.turn else -1) + 1
  Forecast {
    turns: List.filled_by(turns_in_all, turn => sum_up_turn(turn, played, whole)),
    bowlers: bowling_queue(game.innings, to_come),
    balls_left: to_come.size,
    is_complete: imagined.stage is :closed,
  }
}

// How the chase will go if the first innings stops here.
pub fn chase_after(take game: Game) -> Forecast {
  game.close_innings()
  game.start_chase()
  Forecast(game)
}

pub fn Forecast.current_turn(self) -> Turn? { @turns.first_where(it => it.progress == :under_way) }

fn sum_up_turn(turn: Int, played: [Ball], whole: [Ball]) -> Turn {
  so_far = played.filter(ball => ball.turn == turn)
  in_all = whole.filter(ball => ball.turn == turn)
  var batters = List<Text>()
  for name in in_all.flat_map(ball => ball.crease.pair()) { batters.push_unique(name) }

  Turn {
    number: turn + 1,
    batters,
    progress: match whole.get(played.size) {
      some(next) if next.turn == turn => :under_way
      some(next) if next.turn < turn => :to_come
      else => :done
    },
    balls_used: so_far.count(ball => ball.counts()),
    length: in_all.count(ball => ball.counts()),
    score: so_far.sum(ball => ball.worth()),
  }
}

// The fielders who bowl, in the order that they'll come on. One is owed a bowl if, by the end of
// this over, they'll be more than half an over behind whichever of them has bowled the most.
fn bowling_queue(innings: Innings, to_come: [Ball]) -> List<Bowler> {
  over = innings.over()
  soon = Innings { ..innings, balls: innings.balls + to_come.filter(ball => ball.over == over) }
  fielders = innings.players.filter(it => it.can_bowl() and it.team.includes(innings.side.other()))
  most = fielders.map(it => soon.balls_bowled_by(it.name)).max() else 0
  queue = fielders.map(it => Bowler {
    name: it.name,
    balls: innings.balls_bowled_by(it.name),
    next_over: to_come.first_where(ball => ball.crease.bowler == it.name).map(b => b.over + 1),
    is_bowling: to_come.first()?.crease.bowler == it.name,
    is_owed: (most - soon.balls_bowled_by(it.name)) * 2 > innings.rules.balls_per_over,
  })

  queue.sorted_by(it => (not it.is_bowling, it.next_over is none, it.next_over else it.balls))
}

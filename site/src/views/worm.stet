// Each side's total, ball by ball, so that the chase can be compared with the first innings.
import ../rules/game { Game }
import ../rules/innings { Innings }
import ../rules/players { Side }
import ../words

// The edges of the plot, within a picture that's 400 by 150.
const left = 34
const right = 390
const top = 10
const bottom = 128

data Point { balls: Int, total: Int, is_out: Bool = false }

data Scale { balls: Int, lowest: Int, highest: Int } where balls > 0 and lowest < highest

fn Scale.x(self, balls: Int) -> Int { left + (right - left) * balls / @balls }

fn Scale.y(self, total: Int) -> Int {
  bottom - (bottom - top) * (total - @lowest) / (@highest - @lowest)
}

// A wide that's bowled again moves the line up, but not along.
fn points_of(innings: Innings) -> List<Point> {
  var points: List<Point> = [Point { balls: 0, total: 0 }]
  var balls = 0, total = 0
  for ball in innings.balls {
    if ball.counts() { balls += 1 }
    total += ball.worth()
    points.push(Point { balls, total, is_out: ball.is_out() })
  }

  points
}

fn scale_for(game: Game, balls_left: Int) -> Scale {
  totals = game.all_innings().flat_map(innings => innings.running_totals())
  Scale {
    balls: max(1, max(game.chased?.balls_used() else 0, game.innings.balls_used() + balls_left)),
    lowest: (totals.min() else 0).floor_div(10) * 10,
    highest: max(10, (totals.max() else 0).ceil_div(10) * 10),
  }
}

pub view Worm(game: Game, balls_left: Int) {
  live scale = scale_for(game, balls_left)

  <section class="panel worm">
    <header class="row">
      <h2>"The race"</h2>
      for side in Side.all {
        <span class="legend side-{side.name}">{game.setup.name_of(side)}</span>
      }
      <span class="muted">"○ Out"</span>
    </header>
    <svg viewBox="0 0 400 150" role="img" aria-label="Each side's total, ball by ball">
      <path class="axis" d="M{left} {top}V{bottom}M{left} {@scale.y(0)}H{right}"/>
      <text x={left - 6} y={top + 4}>{words.number(@scale.highest)}</text>
      <text x={left - 6} y={bottom + 4}>{words.number(@scale.lowest)}</text>
      <text x={right} y={bottom + 17}>{words.balls(@scale.balls)}</text>
      for innings in game.all_innings() key innings.side {
        <Line innings={innings} scale={@scale}/>
      }
    </svg>
  </section>
}

view Line(innings: Innings, scale: Scale) {
  live points = points_of(innings)

  <g class="side-{innings.side.name}">
    <polyline points={@points.map(it => "{scale.x(it.balls)},{scale.y(it.total)}").join(" ")}/>
    for at, point in @points key at {
      if point.is_out {
        <circle cx={scale.x(point.balls)} cy={scale.y(point.total)} r="3.5"/>
      }
    }
  </g>
}

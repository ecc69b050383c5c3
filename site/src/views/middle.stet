// Who is in the middle for the next ball, and how the pair's turn is going.
import ../evening
import ../rules/balls { Ball, Crease }
import ../rules/forecast { Forecast, Turn }
import ../rules/game { Game }
import ../rules/innings { Innings }
import ../rules/scorecard
import ../words
import ./ball_mark { BallMark, BallToCome }
import ./scenery { Figure, Lineup, Pose, Scenery }

pub view Middle(game: Game, forecast: Forecast) {
  innings = game.innings

  if game.stage is :playing(_, crease) {
    <Scenery lateness={lateness(game, forecast)} label="{crease.bowler} bowls to {crease.striker}">
      if crease.partner is some(partner) {
        <Person innings={innings} name={partner} pose={:backing_up} x={190} y={158}/>
      }
      <Person innings={innings} name={crease.bowler} pose={:bowling} x={95} y={190}/>
      <Person innings={innings} name={crease.striker} pose={:facing} x={468} y={188}/>
      if evening.has_just_scored and innings.balls.last() is some(ball) {
        <Replay key={innings.balls.size} ball={ball}/>
      }
    </Scenery>
    <People innings={innings} crease={crease}/>
    if forecast.current_turn() is some(turn) {
      <TurnSoFar
        innings={innings}
        turn={turn}
        pair={crease.pair()}
        turns_in_all={max(innings.usual_turns, forecast.turns.size)}
      />
    }
  } else if game.verdict() is some(verdict) {
    <Scenery lateness={1.0} label="The winners celebrate at sunset">
      <Lineup players={innings.players.filter(player => verdict.is_shared_by(player.team))}/>
    </Scenery>
  } else {
    <Scenery lateness={lateness(game, forecast)} label="The dog has the lawn to itself"/>
  }
}

// How far through the game we are, from 0 to 1.
fn lateness(game: Game, forecast: Forecast) -> F64 {
  used = game.innings.balls_used()
  part = F64(used) / F64(max(1, used + forecast.balls_left))
  if game.chased is none { part / 2.0 } else { 0.5 + part / 2.0 }
}

view Person(innings: Innings, name: Str, pose: Pose, x: Int, y: Int) {
  player = innings.players.first_where(it => it.name == name) else return

  <Figure player={player} pose={pose} x={x} y={y}/>
}

// Plays the last ball over the picture, so that the scorer can see that the tap was taken.
view Replay(ball: Ball) {
  <g class={flight(ball)}>
    <circle class="tennis-ball" cx="440" cy="172" r="5"/>
    <text class="shout" x="300" y="72">{words.shout(ball)}</text>
  </g>
}

fn flight(ball: Ball) -> Literal {
  match ball.outcome {
    :hit(0, _) => "blocked"
    :hit(6, _) => "lofted"
    :hit(_, _) => "driven"
    :wide(_, _) => "astray"
    :out(_) | :free_miss => "into-bin"
  }
}

view People(innings: Innings, crease: Crease) {
  <div class="people">
    <div class="bowler">
      <small>"Bowling"</small>
      <strong>{crease.bowler}</strong>
      <span>
        "Over {innings.over() + 1}, ball {innings.balls_used() % innings.rules.balls_per_over + 1}"
      </span>
    </div>
    <div class="partner">
      <small>"Partner"</small>
      <strong>{crease.partner else "Nobody"}</strong>
      if crease.partner is some(partner) { <span>{score_of(innings, partner)}</span> }
    </div>
    <div class="striker side-{innings.side.name}">
      <small>"Facing"</small>
      <strong>{crease.striker}</strong>
      <span>{score_of(innings, crease.striker)}</span>
    </div>
  </div>
}

fn score_of(innings: Innings, name: Str) -> Text {
  net = scorecard.batting(innings).first_where(line => line.name == name)?.net else 0
  "{words.number(net)} off {words.balls(innings.balls_faced_by(name))}"
}

view TurnSoFar(innings: Innings, turn: Turn, turns_in_all: Int, pair: [Text]) {
  <div class="turn">
    <p>
      <span class="which">"Turn {turn.number} of {turns_in_all}"</span>
      <span class="owed">
        {pair.filter_map(name => words.help_left(innings, name)).join(" · ")}
      </span>
    </p>
    so_far = innings.balls.filter(ball => ball.turn + 1 == turn.number)
    across = marks_per_row(so_far.size + turn.length - turn.balls_used)
    <ol class="marks" aria-label="This turn's balls" style.--across="{across}">
      for at, ball in so_far key at { <li><BallMark ball={ball}/></li> }
      for at in turn.balls_used..turn.length {
        <li><BallToCome/></li>
      }
    </ol>
  </div>
}

// The marks are squeezed before they take another row, so a wide seldom shrinks the picture.
fn marks_per_row(count: Int) -> Int { count.ceil_div(max(1, count.ceil_div(17))) }

// Every ball and every change, with the newest first. This is what settles a dispute.
import ../rules/balls { Ball }
import ../rules/game { Game }
import ../rules/innings { Innings }
import ../words
import ./ball_mark { BallMark }

pub view Commentary(game: Game) {
  for innings in game.all_innings().reversed() key innings.side {
    <section class="commentary side-{innings.side.name}">
      <h2>{game.setup.name_of(innings.side)}</h2>
      if innings.balls.is_empty() { <p class="muted">"No balls have been bowled to them."</p> }
      <Log game={game} innings={innings}/>
    </section>
  }
}

view Log(game: Game, innings: Innings) {
  live notes = game.notes.filter(note => note.side == innings.side)
  live totals = innings.running_totals()

  <ol class="list">
    for count in reverse 0..=innings.balls.size {
      for at, note in @notes.filter(it => it.after_balls == count).reversed() key at {
        <li class="note">{words.about_note(game.setup, note)}</li>
      }
      if innings.balls.get(count - 1) is some(ball) {
        <BallRow ball={ball} total={@totals[count]}/>
      }
    }
  </ol>
}

view BallRow(ball: Ball, total: Int) {
  <li>
    <BallMark ball={ball}/>
    <div>
      <span class="what">{words.about_ball(ball)}</span>
      <small>"Over {ball.over + 1}, {ball.crease.bowler} to {ball.crease.striker}"</small>
    </div>
    <b><span class="sr-only">"Total "</span>{words.number(total)}</b>
  </li>
}

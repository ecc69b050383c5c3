// Every ball, change and correction, with the newest first. This is what settles a dispute.
import ../evening
import ../rules/balls { Ball }
import ../rules/corrections { Delivery }
import ../rules/game { Game }
import ../rules/innings { Innings }
import ../words
import ./ball_mark { BallMark }

pub view Commentary(game: Game) {
  for innings in game.all_innings().reversed() key innings.side {
    <section class="commentary side-{innings.side.name}">
      <h2>{game.setup.name_of(innings.side)}</h2>
      if innings.balls.is_empty() { <p class="muted">"No balls have been bowled to them."</p> }
      <Log game={game} innings={innings}/>
    </section>
  }
}

view Log(game: Game, innings: Innings) {
  live notes = game.notes.filter(note => note.side == innings.side)
  live totals = innings.running_totals()

  <ol class="list">
    for count in reverse 0..=innings.balls.size {
      for at, note in @notes.filter(it => it.after_balls == count).reversed() key at {
        <li class="note">{words.about_note(game.setup, note)}</li>
      }
      if innings.balls.get(count - 1) is some(ball) {
        delivery = Delivery { side: innings.side, at: count - 1 }
        <BallRow
          delivery={delivery}
          label={words.delivery(game.setup, delivery)}
          ball={ball}
          total={@totals[count]}
        />
      }
    }
  </ol>
}

view BallRow(delivery: Delivery, label: Str, ball: Ball, total: Int) {
  <li>
    <span class="numbered">
      <span class="place"><span class="sr-only">"Delivery "</span>"{delivery.at + 1}"</span>
      <BallMark ball={ball}/>
    </span>
    <div>
      <span class="what">{words.about_ball(ball)}</span>
      <small>{words.where_bowled(ball)}</small>
      if ball.call() != ball.first_call {
        <span class="corrected">"Corrected, was {words.call(ball.first_call)}"</span>
      }
    </div>
    <b><span class="sr-only">"Total "</span>{words.number(total)}</b>
    <button class="small" aria-label="Correct {label}" on.click={evening.open_dispute(delivery)}>
      "Correct"
    </button>
  </li>
}

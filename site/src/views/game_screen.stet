import ../evening
import ../rules/forecast { Forecast }
import ../rules/game { Game }
import ../words
import ./book_tabs { BookTabs }
import ./keypad { Keypad, UndoButton }
import ./middle { Middle }
import ./scoreboard { Scoreboard }

pub view GameScreen(game: Game) {
  live forecast = Forecast(game)

  <main class="halves">
    <section class="scoring" aria-label="Scoring" tabindex="-1">
      <div class="ground">
        <Scoreboard game={game} forecast={@forecast}/>
        <Middle game={game} forecast={@forecast}/>
      </div>
      <p class="umpire" role="status">
        <span>{words.latest(game)}</span>
        " "
        <strong>{words.heads_up(game)}</strong>
      </p>
      match game.stage {
        :playing(_, crease) => <Keypad game={game} crease={crease}/>
        :held_up(positions) => <HeldUp has_batter={not positions.pair.is_empty()}/>
        :closed => <Closed game={game}/>
      }
    </section>
    <BookTabs game={game} forecast={@forecast}/>
  </main>
}

view HeldUp(has_batter: Bool) {
  <div class="panel pause">
    <h2>
      if has_batter { "There's nobody to bowl" } else { "There's nobody to bat" }
    </h2>
    <p>"Under Players, bring someone back, add someone, or move someone to the other side."</p>
    <div class="row"><UndoButton/></div>
  </div>
}

view Closed(game: Game) {
  <div class="panel pause">
    <h2>
      if game.is_over() { "That's stumps" } else { "Drinks break" }
    </h2>
    <div class="row">
      <UndoButton/>
      if game.is_at_break() {
        <button class="primary" on.click={evening.write(:start_chase)}>"Start the chase"</button>
      }
    </div>
  </div>
}

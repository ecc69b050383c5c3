import ../evening
import ../rules/forecast { Forecast }
import ../rules/game { Game }
import ../words
import ./book_tabs { BookTabs }
import ./keypad { Keypad }
import ./middle { Middle }
import ./pauses { DrinksBreak, HeldUp, Result }
import ./scoreboard { Scoreboard }
import ./worm { Worm }

pub view GameScreen(game: Game) {
  live forecast = Forecast(game)

  <main class="halves">
    <section class="scoring" aria-label="Scoring" tabindex="-1">
      <div class="outlook" class.in-play={game.stage is :playing(_, _)}>
        <div class="ground">
          <Scoreboard game={game} forecast={@forecast}/>
          <Middle game={game} forecast={@forecast}/>
        </div>
        <p class="umpire" role="status">
          <span>{words.latest(game)}</span>
          " "
          <strong>{words.heads_up(game)}</strong>
        </p>
      </div>
      match game.stage {
        :playing(_, crease) => <Keypad game={game} crease={crease}/>
        :held_up(positions) => <HeldUp has_batter={not positions.pair.is_empty()}/>
        :closed if game.is_over() => <Result game={game}/>
        :closed => <DrinksBreak game={game}/>
      }
    </section>
    <div class="sections">
      <BookTabs game={game} forecast={@forecast}/>
      <Worm game={game} balls_left={@forecast.balls_left}/>
    </div>
  </main>
}

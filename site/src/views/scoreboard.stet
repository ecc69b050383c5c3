import ../rules/forecast { Forecast }
import ../rules/game { Game }
import ../words

pub view Scoreboard(game: Game, forecast: Forecast) {
  innings = game.innings

  <div class="scoreboard side-{innings.side.name}">
    <header>
      <h2>{game.setup.name_of(innings.side)}</h2>
      <p class="situation">{words.situation(game)}</p>
    </header>
    <dl>
      <Plates class="total" label="Total" text={words.number(innings.total())}/>
      <Plates label="Outs" text="{innings.balls.count(ball => ball.is_out())}"/>
      <Plates
        label="Balls left"
        text={if forecast.is_complete { "{forecast.balls_left}" } else { "?" }}
      />
      if game.target() is some(target) {
        <Plates class="target" label="Target" text={words.number(target)}/>
      }
    </dl>
  </div>
}

// A figure on tin plates. A plate's key has its digit, so only those that change are hung anew.
view Plates(label: Str, text: Str, ...div) {
  <div ...>
    <dt>{label}</dt>
    <dd>
      for place, digit in text.chars.list() key "{place}{digit}" {
        <span class="plate">"{digit}"</span>
      }
    </dd>
  </div>
}

// The innings' batting turns, and the queue for the ball.
import widgets/menus
import ../evening
import ../rules/balls { Crease }
import ../rules/bowling
import ../rules/forecast { Bowler, Forecast, Turn }
import ../rules/game { Game }
import ../rules/wishes
import ../words
import ./batter_dialog { BatterDialog }

pub view Turns(game: Game, forecast: Forecast) {
  side = game.innings.side

  <section>
    <header class="row">
      <h2>"{game.setup.name_of(side)} batting"</h2>
      if game.stage is :playing(_, crease) { <ChangeBatter game={game} crease={crease}/> }
    </header>
    <ol class="list turns side-{side.name}">
      for turn in forecast.turns { <TurnRow turn={turn}/> }
    </ol>
    if not forecast.is_complete {
      <p class="muted">"There aren't enough people to finish this innings."</p>
    } else if forecast.turns.is_empty() {
      <p class="muted">"Nobody batted."</p>
    }
  </section>
  <section>
    <header class="row">
      <h2>"Who's owed a bowl"</h2>
      <ChangeBowler game={game}/>
    </header>
    <ol class="list bowlers side-{side.other().name}">
      for bowler in forecast.bowlers {
        <BowlerRow bowler={bowler} is_end_known={forecast.is_complete}/>
      }
    </ol>
    if forecast.bowlers.is_empty() {
      <p class="muted">"No fielder can bowl, so the batting side lends anyone who isn't in."</p>
    }
  </section>
}

view ChangeBatter(game: Game, crease: Crease) {
  var is_open = false

  is_nobody_waiting = wishes.waiting_to_bat(game.innings, crease).is_empty()

  <button class="small end" disabled={is_nobody_waiting} on.click={@is_open = true}>
    "Change batter"
  </button>
  if @is_open {
    <BatterDialog game={game} crease={crease} on.close={@is_open = false}/>
  }
}

view ChangeBowler(game: Game) {
  :playing(_, crease) = game.stage else return
  others = bowling.bowlers(game.innings, crease.pair()).filter(name => name != crease.bowler)

  <menus.Menu class="small end" disabled={others.is_empty()}>
    view label() { "Change bowler" }
    for name in others {
      <menus.MenuItem on.click={evening.write(:change(:give_ball(name)))}>{name}</menus.MenuItem>
    }
  </menus.Menu>
}

view TurnRow(turn: Turn) {
  <li class.now={turn.progress == :under_way}>
    <span class="order">"{turn.number}"</span>
    <div>
      <strong>{words.names(turn.batters)}</strong>
      <small>
        match turn.progress {
          :done => "Had {words.balls(turn.length)}"
          :under_way => "In now, {words.balls(turn.length - turn.balls_used)} left"
          :to_come => "{words.balls(turn.length)} to come"
        }
      </small>
    </div>
    if turn.progress != :to_come { <b class="score">{words.number(turn.score)}</b> }
  </li>
}

view BowlerRow(bowler: Bowler, is_end_known: Bool) {
  <li class.now={bowler.is_bowling}>
    <div>
      <strong>{bowler.name}</strong>
      <small>
        if bowler.balls == 0 { "No balls yet" } else { "{words.balls(bowler.balls)} bowled" }
      </small>
    </div>
    if bowler.is_owed and not bowler.is_bowling { <span class="badge warning">"Owed a bowl"</span> }
    <span class="when">
      match bowler.next_over {
        _ if bowler.is_bowling => "Bowling"
        some(over) => "Over {over}"
        none => if is_end_known { "No over left" }
      }
    </span>
  </li>
}

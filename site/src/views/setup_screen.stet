import ../evening
import ../rules/preview { Preview }
import ../rules/setup { Setup }
import ../words
import ./honours { Honours }
import ./rules_form { RulesForm }
import ./scenery { Lineup, Scenery }
import ./sides { Sides }

pub view SetupScreen(setup: Setup) {
  live planned = Preview(setup)

  <main class="sections">
    if evening.is_save_unreadable {
      <p class="alert warning" role="alert">
        "What was saved couldn't be read, so this is a fresh start."
      </p>
    }
    <section class="welcome">
      <div>
        <h2>"Everyone bats. Nobody argues."</h2>
        <p>
          "Pairs bat for a set number of balls. Getting out costs you runs, but never your turn, "
          "and the small ones always get their share of the strike."
        </p>
        <Start setup={setup} planned={@planned} label="Start the game"/>
      </div>
      <Scenery lateness={0.0} label="The players, lined up on the lawn">
        <Lineup players={setup.players.sorted_by(player => Int(player.team))}/>
      </Scenery>
    </section>
    <Sides setup={setup}/>
    <div class="halves">
      <RulesForm rules={setup.rules}/>
      <OrderOfPlay setup={setup} planned={@planned}/>
    </div>
    if not evening.past_games.is_empty() { <Honours games={evening.past_games}/> }
  </main>
}

view OrderOfPlay(setup: Setup, planned: Preview) {
  <section class="panel">
    <h2>"Order of play"</h2>
    if planned.can_start() {
      <div class="fields">
        for plan in planned.plans {
          <div class="plan side-{plan.side.name}">
            <h3>"{setup.name_of(plan.side)}: {words.balls(plan.forecast.balls_left)}"</h3>
            <ol>
              for turn in plan.forecast.turns { <li>{words.names(turn.batters)}</li> }
            </ol>
          </div>
        }
      </div>
    }
    <Start setup={setup} planned={planned} label="Play in this order"/>
  </section>
}

view Start(setup: Setup, planned: Preview, label: Str) {
  fn start() {
    evening.start_game()
    Window.scroll_to("top")
  }

  if planned.snag is some(snag) {
    <div class="alert warning snag">{words.about_snag(snag, setup)}</div>
  }
  <button class="primary start" disabled={not planned.can_start()} on.click={start()}>
    {label}
  </button>
}

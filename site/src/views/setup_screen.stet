import ../evening
import ../rules/setup { Setup }
import ./scenery { Lineup, Scenery }
import ./sides { Sides }

pub view SetupScreen(setup: Setup) {
  <main class="sections">
    <section class="welcome">
      <div>
        <h2>"Everyone bats. Nobody argues."</h2>
        <p>
          "Pairs bat for a set number of balls. Getting out costs you runs, but never your turn, "
          "and the small ones always get their share of the strike."
        </p>
        <button class="start" on.click={evening.start_game()}>"Start the game"</button>
      </div>
      <Scenery lateness={0.0} label="The players, lined up on the lawn">
        <Lineup players={setup.players.sorted_by(player => Int(player.team))}/>
      </Scenery>
    </section>
    <Sides setup={setup}/>
  </main>
}

import ./evening
import ./views/game_screen { GameScreen }

view Page() {
  <div class="page">
    <header class="masthead">
      <img src="/ball.svg" alt="" width="26" height="26"/>
      <h1>"Backyard Cricket Scorer"</h1>
    </header>
    if evening.game is some(game) {
      <GameScreen game={game}/>
    } else {
      <button class="primary" on.click={evening.start_game()}>"Start the game"</button>
    }
  </div>
}

import widgets/dialog
import ./evening
import ./views/game_screen { GameScreen }
import ./views/setup_screen { SetupScreen }

view Page() {
  <div class="page">
    <header id="top" class="masthead">
      <img src="/ball.svg" alt="" width="26" height="26"/>
      <h1>"Backyard Cricket Scorer"</h1>
    </header>
    if evening.game is some(game) {
      <GameScreen game={game}/>
    } else {
      <SetupScreen setup={evening.draft}/>
    }
    <dialog.ConfirmDialog/>
  </div>
}

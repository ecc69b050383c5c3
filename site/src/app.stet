import widgets/dialog
import widgets/toasts
import ./evening
import ./keys
import ./views/game_menu { GameMenu }
import ./views/game_screen { GameScreen }
import ./views/setup_screen { SetupScreen }

view Page() {
  <div class="page" on.keydown={keys.press(event)}>
    <header id="top" class="masthead">
      <img src="/ball.svg" alt="" width="26" height="26"/>
      <h1>"Backyard Cricket Scorer"</h1>
      if evening.game is some(game) { <GameMenu game={game}/> }
    </header>
    if evening.game is some(game) {
      <GameScreen game={game}/>
    } else {
      <SetupScreen setup={evening.draft}/>
    }
    <dialog.ConfirmDialog/>
    <toasts.ToastList/>
  </div>
}

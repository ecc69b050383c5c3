import icons { Icon }
import widgets/dialog
import widgets/toasts
import ./evening
import ./keys
import ./views/correction_dialog { CorrectionDialog }
import ./views/game_menu { GameMenu }
import ./views/game_screen { GameScreen }
import ./views/setup_screen { SetupScreen }

// No button or key puts a game away, ends an innings early or removes everyone without asking
// first.
claim before evening.end_game() { evening.confirm returned true }
claim before evening.remove_everyone() { evening.confirm returned true }

claim before evening.write(entry) {
  if entry is :close_innings { evening.confirm returned true }
}

// Nor is a ball corrected without a check that no other tab has saved meanwhile.
claim before evening.write(entry) {
  if entry is :correct(_) { evening.is_still_saved returned true }
}

// Any other way of asking would take a yes that has gone stale.
claim never uses dialog.confirm except [evening.confirm]

view Page() {
  <div id="top" class="page" on.keydown={keys.press(event)}>
    <header class="masthead" class.pinned={evening.game is not none}>
      <img src="/ball.svg" alt="" width="26" height="26"/>
      <h1>"Backyard Cricket Scorer"</h1>
      if evening.game is some(game) {
        <button class="undo" disabled={not evening.can_undo} on.click={evening.undo()}>
          <Icon name={icons.undo_2}/>
          "Undo"
        </button>
        <GameMenu game={game}/>
      }
    </header>
    if evening.game is some(game) {
      <GameScreen game={game}/>
    } else {
      <SetupScreen setup={evening.draft}/>
    }
    if evening.dispute is some(dispute) {
      <CorrectionDialog game={dispute.game} delivery={dispute.delivery}/>
    }
    <dialog.ConfirmDialog/>
    <toasts.ToastList/>
  </div>
}

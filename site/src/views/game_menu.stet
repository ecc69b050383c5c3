// The things that a scorer seldom does, kept away from the keypad.
import icons { Icon }
import widgets/dialog
import widgets/menus
import widgets/shortcuts
import ../evening
import ../keys
import ../rules/game { Game }
import ../words

pub view GameMenu(game: Game) {
  var shows_keys = false

  <menus.Menu aria-label="Game menu" class="icon ghost">
    view label() { <Icon name={icons.ellipsis}/> }
    <menus.MenuItem disabled={game.stage is :closed} on.click={ask_to_end_innings()}>
      "End this innings"
    </menus.MenuItem>
    <menus.MenuItem on.click={ask_for_new_game()}>"New game"</menus.MenuItem>
    <menus.MenuItem on.click={@shows_keys = true}>"Keyboard shortcuts"</menus.MenuItem>
  </menus.Menu>
  if @shows_keys {
    <dialog.Dialog aria-label="Keyboard shortcuts" on.close={@shows_keys = false}>
      <h2>"Keyboard shortcuts"</h2>
      <shortcuts.Sheet commands={keys.commands()}/>
      <footer><button type="button" on.click={@shows_keys = false}>"Close"</button></footer>
    </dialog.Dialog>
  }
}

action ask_to_end_innings() {
  skip if running

  detail = words.about_ending(evening.game else return)
  if await evening.confirm("End this innings now?", detail: detail, accept: "End it") {
    evening.write(:close_innings)
  }
}

pub action ask_for_new_game() {
  skip if running

  is_over = evening.game?.is_over() else return
  is_sure = await evening.confirm(
    if is_over { "Put this game away?" } else { "Abandon this game?" },
    detail: "Its scorecards will be cleared for good. The players and the house rules are kept.",
    accept: if is_over { "Put it away" } else { "Abandon it" },
    is_destructive: not is_over,
  )

  if is_sure {
    evening.end_game()
    Window.scroll_to("top")
  }
}

// Asks which batter comes out, and who goes in. Nothing changes until both are chosen and sent.
import widgets/dialog
import ../evening
import ../rules/balls { Crease }
import ../rules/game { Game }
import ../rules/scorebook
import ../rules/wishes
import ../words

pub view BatterDialog(game: Game, crease: Crease, on.close) {
  var out = crease.striker
  var chosen: Text? = none
  live waiting = wishes.waiting_to_bat(game.innings, crease)
  live allowed = @waiting.filter(name => scorebook.is_allowed(game, :change(:send_in(name, @out))))

  // Another tab may have played on since these were pressed.
  live is_out_in = crease.has_batter(@out)
  live going_in = @allowed.first_where(name => @chosen == name)

  fn send_in() {
    evening.write(:change(:send_in(@going_in else return, @out)))
    on.close()
  }

  <dialog.Dialog class="chooser" aria-label="Change a batter" on.close={on.close()}>
    <h2>"Change a batter"</h2>
    <fieldset class="coming-out">
      <legend>"Who comes out?"</legend>
      <div class="choices names">
        for name in crease.pair() {
          <button
            type="button"
            aria-label="{name} comes out"
            aria-pressed={name == @out}
            on.click={@out = name}
          >
            {name}
          </button>
        }
      </div>
    </fieldset>
    <fieldset class="going-in">
      <legend>"Who goes in?"</legend>
      <div class="choices names">
        for name in @waiting {
          <button
            type="button"
            aria-label="{name} goes in"
            aria-pressed={@going_in == name}
            disabled={not @allowed.has(name)}
            on.click={@chosen = name}
          >
            {name}
          </button>
        }
      </div>
    </fieldset>
    <div role="status">
      if @going_in is some(name) and words.about_sending_in(game, name, @out) is some(line) {
        <p class="effect alert warning">{line}</p>
      }
      if @is_out_in {
        for line in words.about_barred(game, @waiting, @out) {
          <p class="why muted">{line}</p>
        }
      }
    </div>
    <footer>
      <button type="button" on.click={on.close()}>"Cancel"</button>
      <button type="button" class="primary" disabled={@going_in is none} on.click={send_in()}>
        "Send in"
      </button>
    </footer>
  </dialog.Dialog>
}

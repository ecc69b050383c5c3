// Asks what an earlier ball should have been. Nothing changes until the scorer says yes.
import widgets/dialog
import ../evening
import ../rules/balls { Call, all_calls }
import ../rules/corrections { Correction, Delivery }
import ../rules/game { Game }
import ../rules/scorebook
import ../words

pub view CorrectionDialog(game: Game, delivery: Delivery) {
  var chosen = game.ball(delivery).call()
  live ball = game.ball(delivery)
  live calls = all_calls.filter(call => @ball.crease.allows(call))
  live barred = @calls.filter(call => call != @ball.call() and not can_be(call, game, delivery))
  live effects = words.about_correction(game, Correction { delivery, call: @chosen })

  title = "Correct {words.delivery(game.setup, delivery)}"

  <dialog.Dialog class="chooser" aria-label={title} on.close={evening.drop_dispute()}>
    <hgroup>
      <h2>{title}</h2>
      <p class="named">"{words.where_bowled(@ball)}. {words.about_ball(@ball)}"</p>
    </hgroup>
    <div class="choices calls" role="group" aria-label="What it should have been">
      for call in @calls key words.call(call) {
        <button
          type="button"
          class.long={call is :partner_run_out}
          aria-label={words.call_in_full(call)}
          aria-pressed={call == @chosen}
          autofocus={call == @ball.call()}
          disabled={@barred.has(call)}
          on.click={@chosen = call}
        >
          {words.call(call)}
        </button>
      }
    </div>
    if not @barred.is_empty() and game.obstacle_to_recount(delivery) is some(obstacle) {
      <p class="why muted">{words.about_obstacle(@ball, obstacle)}</p>
    }
    <div class="effects" role="status">
      for line in @effects { <p>{line}</p> }
    </div>
    <footer>
      <button type="button" on.click={evening.drop_dispute()}>"Cancel"</button>
      <button
        type="button"
        class="primary"
        disabled={@chosen == @ball.call()}
        on.click={evening.settle_dispute(@chosen)}
      >
        "Correct it"
      </button>
    </footer>
  </dialog.Dialog>
}

fn can_be(call: Call, game: Game, delivery: Delivery) -> Bool {
  scorebook.is_allowed(game, :correct(Correction { delivery, call }))
}

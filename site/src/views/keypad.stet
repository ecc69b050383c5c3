import icons { Icon }
import ../evening
import ../rules/balls { Crease, Outcome, all_calls }
import ../rules/game { Game }
import ../rules/scorebook
import ../words

pub view Keypad(game: Game, crease: Crease) {
  live can_swap = scorebook.is_allowed(game, :change(:swap_ends))

  <div class="keypad" role="group" aria-label="Score this ball">
    for call in all_calls key words.call(call) {
      // That one is seldom needed, so it's in the row below.
      if call is :partner_run_out { continue }
      <button
        class.boundary={call is :runs(4 | 6)}
        class.wide-key={call is :wide}
        class.out-key={call is :out}
        aria-label={words.call_in_full(call)}
        on.click={evening.write(:ball(call))}
      >
        {words.call(call)}
        if call is :wide | :out {
          <small>{hint(game.innings.judge(call, crease.striker))}</small>
        }
      </button>
    }
  </div>
  <div class="more-keys">
    <button disabled={not @can_swap} on.click={evening.write(:change(:swap_ends))}>
      <Icon name={icons.arrow_left_right}/>
      "Swap ends"
    </button>
    <button disabled={crease.partner is none} on.click={evening.write(:ball(:partner_run_out))}>
      {words.call(:partner_run_out)}
    </button>
  </div>
}

// Says what a key will do for this batter, before anyone can argue about it.
fn hint(outcome: Outcome) -> Text {
  match outcome {
    :wide(extras, true) => "+{extras}, bowl again"
    :wide(extras, false) => "+{extras}"
    :out(0) => "no cost"
    :out(penalty) => "−{penalty}"
    :free_miss => "free miss"
    :hit(_, _) => ""
  }
}

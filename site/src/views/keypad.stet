import icons { Icon }
import ../evening
import ../rules/balls { Crease, Outcome }
import ../rules/game { Game }
import ../rules/scorebook

pub view Keypad(game: Game, crease: Crease) {
  live can_swap = scorebook.is_allowed(game, :change(:swap_ends))

  <div class="keypad" role="group" aria-label="Score this ball">
    for runs in 0..=6 {
      <button
        class.boundary={runs is 4 | 6}
        aria-label={runs.with_noun("run", "runs")}
        on.click={evening.write(:ball(:runs(runs)))}
      >
        "{runs}"
      </button>
    }
    <button class="wide-key" aria-label="Wide" on.click={evening.write(:ball(:wide))}>
      "Wide"
      <small>{hint(game.innings.judge(:wide, crease.striker))}</small>
    </button>
    <button class="out-key" aria-label="Out" on.click={evening.write(:ball(:out))}>
      "Out"
      <small>{hint(game.innings.judge(:out, crease.striker))}</small>
    </button>
  </div>
  <div class="more-keys">
    <button disabled={not @can_swap} on.click={evening.write(:change(:swap_ends))}>
      <Icon name={icons.arrow_left_right}/>
      "Swap ends"
    </button>
    <button disabled={crease.partner is none} on.click={evening.write(:ball(:partner_run_out))}>
      "Partner run out"
    </button>
  </div>
}

// Says what a key will do for this batter, before anyone can argue about it.
fn hint(outcome: Outcome) -> Text {
  match outcome {
    :wide(extras, true) => "+{extras}, bowl again"
    :wide(extras, false) => "+{extras}"
    :out(0) => "no cost"
    :out(penalty) => "−{penalty}"
    :free_miss => "free miss"
    :hit(_, _) => ""
  }
}

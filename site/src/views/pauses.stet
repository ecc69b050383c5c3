// What takes the keypad's place while no ball can be bowled.
import icons { Icon }
import widgets/toasts
import ../evening
import ../rules/awards { Award }
import ../rules/game { Game }
import ../words
import ./game_menu

pub view HeldUp(has_batter: Bool) {
  <div class="panel pause">
    <h2>
      if has_batter { "There's nobody to bowl" } else { "There's nobody to bat" }
    </h2>
    <p>
      "Under Players, bring someone back, add someone, or move someone to the other side. "
      "Or end the innings, from the menu at the top."
    </p>
  </div>
}

pub view DrinksBreak(game: Game) {
  <div class="panel pause">
    <h2>"Drinks break"</h2>
    <p>"{words.totals(game)}. The chase goes to its last ball, since an out can take runs back."</p>
    <button class="primary" on.click={evening.write(:start_chase)}>"Start the chase"</button>
  </div>
}

pub view Result(game: Game) {
  <div class="panel pause">
    <h2>{words.situation(game)}</h2>
    <p class="totals">{words.totals(game)}</p>
    <dl class="awards">
      for award in awards.of(game) {
        <div>
          <dt><Icon name={icons.trophy}/>{award.feat.title}</dt>
          <dd>{winners(award)}</dd>
        </div>
      }
    </dl>
    <div class="row">
      <button on.click={await share(report(game))}>
        <Icon name={icons.clipboard}/>"Copy the result"
      </button>
      <button class="primary" on.click={game_menu.ask_for_new_game()}>"Play again"</button>
    </div>
  </div>
}

fn winners(award: Award) -> Text { "{words.names(award.winners)} ({award.amount})" }

// A few lines for the family's group chat.
fn report(game: Game) -> Text {
  honours = awards.of(game).map(award => "\n{award.feat.title}: {winners(award)}")
  "{words.situation(game)}\n{words.totals(game)}{honours.join("")}"
}

fn share(text: Text) {
  if await Clipboard.write(text) {
    toasts.show("Copied, for the family chat.", kind: :success)
  } else {
    toasts.show("This browser wouldn't copy it.", kind: :error)
  }
}

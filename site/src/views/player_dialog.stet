import widgets/dialog
import ../example { Preset }
import ../rules/players { Allowance, Player }
import ../rules/setup { Setup }
import ../words

// Edits a copy of the player, so nothing changes until it's saved. `others` are those whose names
// can't be used, or none if the name is fixed.
pub view PlayerDialog(
  setup: Setup,
  player: Player,
  others: List<Player>?,
  on.save: Player,
  on.close,
) {
  var draft = player
  var objection: players.Objection? = none

  fn save() {
    name = players.tidy_name(@draft.name)
    @objection = if others is some(rest) { players.objection_to(name, rest) } else { none }
    if @objection is none { on.save(Player { ..@draft, name }) }
  }

  title = if player.name.is_empty() { "New player" } else { player.name }

  <dialog.Dialog aria-label={title} on.close={on.close()}>
    <form on.submit={save()}>
      <h2>{title}</h2>
      if others is not none {
        <label>
          "Name"
          <input value={edit @draft.name} autocomplete="off" on.input={@objection = none}/>
        </label>
      }
      if @objection is some(objection) {
        <p class="danger" role="alert">{words.about_objection(objection)}</p>
      }
      <label>
        "Side"
        <select value={edit @draft.team}>
          <option value="red">{setup.name_of(:red)}</option>
          <option value="blue">{setup.name_of(:blue)}</option>
          <option value="both">"Both sides"</option>
        </select>
      </label>
      <AllowanceFields allowance={edit @draft.allowance}/>
      <label>
        <input type="checkbox" role="switch" checked={edit @draft.bowls}/>"Takes a turn to bowl"
      </label>
      <footer>
        <button type="button" on.click={on.close()}>"Cancel"</button>
        <button class="primary">"Save"</button>
      </footer>
    </form>
  </dialog.Dialog>
}

view AllowanceFields(edit allowance: Allowance) {
  <div class="segmented" role="group" aria-label="Usual allowances">
    for preset in Preset.all {
      <button
        type="button"
        aria-pressed={@allowance == preset.allowance}
        on.click={@allowance = preset.allowance}
      >
        {preset.label}
      </button>
    }
  </div>
  <div class="fields">
    <label>
      "Guaranteed balls"
      <select aria-label="Guaranteed balls" value={edit @allowance.guaranteed_balls}>
        for count in 0..=12 { <option value="{count}">"{count}"</option> }
      </select>
      <small>"Wides don't count."</small>
    </label>
    <label>
      "Free misses"
      <select aria-label="Free misses" value={edit @allowance.free_misses}>
        for count in 0..=3 { <option value="{count}">"{count}"</option> }
      </select>
      <small>"Outs that are let off."</small>
    </label>
  </div>
  <label>
    "Being out costs"
    <select value={edit @allowance.out_cost}>
      <option value="nothing">"Nothing"</option>
      <option value="usual">"The usual penalty"</option>
      <option value="double">"Double the penalty"</option>
    </select>
  </label>
  <label>
    <input type="checkbox" role="switch" checked={edit @allowance.doubles_runs}/>
    "Runs count double"
  </label>
}

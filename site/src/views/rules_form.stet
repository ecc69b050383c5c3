import ../evening
import ../rules/house_rules { HouseRules }

pub view RulesForm(rules: HouseRules) {
  <section class="panel">
    <h2>"House rules"</h2>
    <div class="fields">
      <Choice
        label="Each pair bats for"
        noun="ball"
        choices={[6, 8, 10, 12, 18, 24]}
        chosen={rules.balls_per_turn}
        on.choose={evening.set_rules(HouseRules { ..rules, balls_per_turn: value })}
      />
      <Choice
        label="An over has"
        noun="ball"
        choices={[3, 4, 5, 6, 8]}
        chosen={rules.balls_per_over}
        on.choose={evening.set_rules(HouseRules { ..rules, balls_per_over: value })}
      />
      <Choice
        label="An out costs"
        noun="run"
        choices={[0, 1, 2, 3, 4, 5, 10]}
        chosen={rules.out_penalty}
        on.choose={evening.set_rules(HouseRules { ..rules, out_penalty: value })}
      />
      <Choice
        label="A wide gives"
        noun="run"
        choices={[0, 1, 2]}
        chosen={rules.wide_runs}
        on.choose={evening.set_rules(HouseRules { ..rules, wide_runs: value })}
      />
      <Choice
        label="The game lasts"
        noun="round"
        choices={[1, 2]}
        chosen={rules.rounds}
        on.choose={evening.set_rules(HouseRules { ..rules, rounds: value })}
      />
    </div>
    <label>
      <input
        type="checkbox"
        role="switch"
        checked={rules.rebowls_every_wide}
        on.change={evening.set_rules(HouseRules { ..rules, rebowls_every_wide: checked })}
      />
      "Bowl wides again to grown-ups too"
    </label>
    <small class="muted">
      "Everyone bats in each round. A wide to a child is always bowled again."
    </small>
  </section>
}

view Choice(label: Str, noun: Str, choices: [Int], chosen: Int, on.choose: Int) {
  <label>
    {label}
    <select value={chosen} on.change={on.choose(value)}>
      for choice in choices {
        <option value="{choice}">{choice.with_noun(noun, "{noun}s")}</option>
      }
    </select>
  </label>
}

// Scoring from a keyboard.
import widgets/shortcuts { Command }
import ./evening
import ./rules/scorebook { Entry }

pub type Action = write(Entry) | undo

pub fn commands() -> List<Command<Action>> {
  var all =
    List.filled_by(7, runs => key("{runs}", runs.with_noun("run", "runs"), :ball(:runs(runs))))
  all.push(key("w", "Wide", :ball(:wide)))
  all.push(key("x", "Out", :ball(:out)))
  all.push(key("r", "Partner run out", :ball(:partner_run_out)))
  all.push(key("s", "Swap ends", :change(:swap_ends)))
  all.push(Command { id: Action.undo, label: "Undo", keys: "u" })
  all
}

fn key(keys: Text, label: Text, entry: Entry) -> Command<Action> {
  Command { id: Action.write(entry), label, keys }
}

var listener = shortcuts.Listener()

pub fn press(event: KeyEvent) {
  if evening.game is none or evening.dispute is not none { return }

  // A key that's held down would otherwise score a whole over.
  if event.repeat { return }
  match @listener.press(event, commands()) {
    some(:write(entry)) => evening.write(entry)
    some(:undo) => evening.undo()
    none => {}
  }
}

// Scoring from a keyboard.
import widgets/shortcuts { Command }
import ./evening
import ./rules/balls { Call, all_calls }
import ./rules/scorebook { Entry }
import ./words

pub type Action = write(Entry) | undo

pub fn commands() -> List<Command<Action>> {
  var all = all_calls.map(call => key(key_for(call), words.call_in_full(call), :ball(call)))
  all.push(key("s", "Swap ends", :change(:swap_ends)))
  all.push(Command { id: Action.undo, label: "Undo", keys: "u" })
  all
}

fn key_for(call: Call) -> Text {
  match call {
    :runs(runs) => "{runs}"
    :wide => "w"
    :out => "x"
    :partner_run_out => "r"
  }
}

fn key(keys: Text, label: Text, entry: Entry) -> Command<Action> {
  Command { id: Action.write(entry), label, keys }
}

var listener = shortcuts.Listener()

pub fn press(event: KeyEvent) {
  if evening.game is none or evening.dispute is not none { return }

  // A key that's held down would otherwise score a whole over.
  if event.repeat { return }
  match @listener.press(event, commands()) {
    some(:write(entry)) => evening.write(entry)
    some(:undo) => evening.undo()
    none => {}
  }
}

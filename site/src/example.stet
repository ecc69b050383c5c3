// The family that a first visit starts with, so that there's something to try at once.
import ./rules/players { Allowance, Player }
import ./rules/setup { Setup }

// The usual allowances, which can be adjusted for each player.
pub table Preset | label: Str   | allowance: Allowance {
  grown_up       | "Grown-up"   | Allowance {}
  child          | "Child"      | Allowance { guaranteed_balls: 6, free_misses: 1 }
  little_one     | "Little one" | Allowance { guaranteed_balls: 6, free_misses: 2, doubles_runs: true }
  show_off       | "Show-off"   | Allowance { out_cost: :double }
}

pub fn family() -> Setup {
  Setup {
    red_name: "Galahs",
    blue_name: "Blue Wrens",
    players: [
      Player { name: "Mum", team: :red },
      Player { name: "Ivy", team: :red, allowance: Preset.child.allowance },
      Player { name: "Grandpa", team: :red },
      Player { name: "Ollie", team: :red, allowance: Preset.little_one.allowance, bowls: false },
      Player { name: "Nana", team: :red },
      Player { name: "Uncle Raj", team: :blue, allowance: Preset.show_off.allowance },
      Player { name: "Priya", team: :blue, allowance: Preset.child.allowance },
      Player { name: "Dad", team: :blue },
    ],
  }
}

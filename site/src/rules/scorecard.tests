import ./balls { Call, Crease }
import ./house_rules { HouseRules }
import ./players { Allowance, Player }

fn short_innings() -> Innings {
  allowance = Allowance { guaranteed_balls: 4, free_misses: 1, doubles_runs: true }
  players: List<Player> = [Player { name: "Kit", team: :red, allowance }]
  var innings = Innings { rules: HouseRules { wide_runs: 2 }, side: :red, players, usual_turns: 1 }
  for call in [Call.runs(4), :wide, :out] { innings.add_ball(0, Crease("Ann", "Kit", "Xan"), call) }
  for call in [Call.wide, :out, :runs(3), :partner_run_out] {
    innings.add_ball(0, Crease("Kit", "Ann", "Yas"), call)
  }

  innings
}

test "each batter's line has their own runs and outs" {
  expect batting(short_innings()) == [
    BattingLine { name: "Ann", balls: 2, runs: 4, outs: 2, lost: 10, net: -6 },
    BattingLine { name: "Kit", balls: 3, runs: 6, outs: 0, lost: 0, net: 6 },
  ]
}

test "a bowler gets no wicket for a free miss or a run out" {
  expect bowling(short_innings()) == [
    BowlingLine { name: "Xan", balls: 3, wides: 1, runs: 6, wickets: 1 },
    BowlingLine { name: "Yas", balls: 3, wides: 1, runs: 8, wickets: 0 },
  ]
}

test "the total is runs plus extras minus penalties" {
  expect breakdown(short_innings()) == Breakdown { runs: 10, extras: 4, penalties: 10 }
  expect short_innings().total() == 4
}

import ../test_helpers/people { adults }
import ./balls { Call }
import ./players { Allowance, Player }
import ./setup { Setup }

// Kit bats alone, with double runs and a free miss.
fn awards_after(calls: [Call]) -> List<(Feat, Int)> {
  allowance = Allowance { doubles_runs: true, free_misses: 1 }
  var game =
    Game(Setup { players: adults(:blue, "Xan") + [Player { name: "Kit", team: :red, allowance }] })
  for call in calls { game.score(call) }

  of(game).map(award => (award.feat, award.amount))
}

test "a boundary goes by the hit, and not by what it's doubled to" {
  expect awards_after([:runs(2), :runs(3), :runs(4)]) == [(Feat.score, 18), (Feat.boundaries, 1)]
}

test "a dot and a free miss win nobody anything" {
  expect awards_after([:runs(0), :out]).is_empty()
}

import ../test_helpers/people { adults }
import ./players { Player }

test "a game can't start if one side has nobody to bowl to it, whichever bats first" {
  players = adults(:blue, "Xan") + [Player { name: "Kit", team: :red, bowls: false }]
  preview = Preview(Setup { players, bats_first: each(Side.red, Side.blue) })
  expect preview.snag == Snag.no_bowler_to(:blue) and not preview.can_start()
}

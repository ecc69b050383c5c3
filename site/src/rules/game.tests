import ./house_rules { HouseRules }
import ./people { adults, child }
import ./players { Player }

fn game_of(players: [Player], balls_per_turn: Int = 12) -> Game {
  Game(Setup { players, rules: HouseRules { balls_per_turn } })
}

fn next_ball(game: Game) -> Text {
  match game.stage {
    :playing(_, crease) => "{crease.bowler} to {crease.pair().join(", with ")}"
    :held_up(_) => "held up"
    :closed => "closed"
  }
}

fn bowl_dots(edit game: Game, count: Int) {
  for _ in 0..count { expect game.score(:runs(0)) }
}

test "the strike changes for odd runs, an out and the end of an over" {
  var game = game_of(adults(:red, "Ann Bob") + adults(:blue, "Xan Yas"))
  for call in [Call.runs(1), :runs(2), :out, :runs(3), :wide, :runs(0), :partner_run_out, :out] {
    game.score(call)
  }

  strikers = game.innings.balls.map(ball => ball.crease.striker)
  expect strikers.join(" ") == "Ann Bob Bob Ann Bob Bob Ann Ann"
  expect next_ball(game) == "Yas to Bob, with Ann"
}

test "a single off an over's last ball keeps the strike, and an out gives it up" {
  var game = game_of(adults(:red, "Ann Bob") + adults(:blue, "Xan Yas"))
  bowl_dots(edit game, 5)
  (call, next) = each((Call.runs(1), "Yas to Ann, with Bob"), (Call.out, "Yas to Bob, with Ann"))
  game.score(call)
  expect next_ball(game) == next
}

test "uneven sides get the same number of balls, and the chase is played to its end" {
  var game = game_of(adults(:red, "Ann Bob Cy Di Ed") + adults(:blue, "Xan Yas"), balls_per_turn: 2)
  game.score(:runs(3))
  bowl_dots(edit game, 5)
  expect game.is_at_break() and game.target() == 4 and not game.score(:runs(1))
  game.start_chase()
  game.score(:runs(6))
  bowl_dots(edit game, 4)
  expect game.verdict() is none
  (last, verdict) = each((Call.out, Verdict.won(:red, 2)), (Call.runs(1), Verdict.won(:blue, 4)))
  game.score(last)
  expect game.verdict() == verdict and not game.start_chase()
}

test "equal totals are a tie" {
  var game = game_of(adults(:red, "Ann") + adults(:blue, "Xan"), balls_per_turn: 1)
  game.score(:out)
  game.start_chase()
  game.score(:out)
  expect game.verdict() == Verdict.tied
}

test "a turn runs on for two children whose balls don't fit in it" {
  players = child(:red, "Kit", 4) + child(:red, "Lu", 4) + adults(:blue, "Xan")
  var game = game_of(players, balls_per_turn: 6)
  bowl_dots(edit game, 8)
  expect game.is_at_break()
  expect (game.innings.balls_faced_by("Kit"), game.innings.balls_faced_by("Lu")) == (4, 4)
}

import random
import ../test_helpers/people { adults, child }
import ./balls { Call }
import ./house_rules { HouseRules, Rounds }
import ./players { GuaranteedBalls, Player }
import ./setup { Setup }

fn three_against_five() -> Game {
  players = adults(:red, "Ann Bob Cy") + adults(:blue, "Vi Wes Xan Yas Zed")
  Game(Setup { players, rules: HouseRules { balls_per_turn: 6 } })
}

test "the smaller side shares out its second turns" {
  pairs = Forecast(three_against_five()).turns.map(turn => turn.batters.join(" "))
  expect pairs == ["Ann Bob", "Cy Ann", "Bob Cy"]
}

test "the plan changes when someone leaves, but a finished turn doesn't" {
  var game = three_against_five()
  for _ in 0..7 { game.score(:runs(2)) }
  game.rearrange(:leave("Ann"))
  expect Forecast(game).turns.map(it => (it.batters.join(" "), it.progress, it.score)) == [
    ("Ann Bob", Progress.done, 12),
    ("Cy Ann Bob", Progress.under_way, 2),
    ("Cy Bob", Progress.to_come, 0),
  ]
}

test "someone who only finished off an over is still owed a bowl" {
  var game = three_against_five()
  for _ in 0..5 { game.score(:runs(0)) }
  game.rearrange(:give_ball("Zed"))
  game.score(:runs(0))
  queue = Forecast(game).bowlers
  expect queue.map(it => it.name) == ["Wes", "Xan", "Yas", "Zed", "Vi"]
  expect queue.filter(it => it.is_owed).map(it => it.name) == ["Xan", "Yas", "Zed"]
  expect queue.filter_map(it => it.next_over) == [2, 3]
}

test "the plan comes true, whatever is scored" (
  rules: HouseRules,
  calls: List<Call>,
  kit: GuaranteedBalls,
  lu: GuaranteedBalls,
) {
  reds = adults(:red, "Ann") + child(:red, "Kit", kit) + child(:red, "Lu", lu)
  players = reds + adults(:red, "Bob") + adults(:both, "Jo") + adults(:blue, "Xan Yas")
  var game = Game(Setup { players, rules })
  planned = Forecast(game)
  for call in calls { game.score(call) }
  while game.score(:runs(1)) {}

  actual = Forecast(game)
  expect game.innings.balls_used() == planned.balls_left
  expect actual.turns.map(it => (it.batters, it.length))
    == planned.turns.map(it => (it.batters, it.length))
}

type SideSize = Int where 1 <= it <= 11

fn cousins(reds: Int, blues: Int) -> List<Player> {
  List.filled_by(reds + blues, n => Player {
    name: "Cousin {n}",
    team: if n < reds { :red } else { :blue },
  })
}

test "sides of any size get the same balls, and everyone bats" (reds: SideSize, blues: SideSize) {
  players = cousins(reds, blues)
  var game = Game(Setup { players, rules: HouseRules { balls_per_turn: 2 } })
  while game.score(:runs(0)) or game.start_chase() {}

  [first, second] = game.all_innings() else panic("there was no chase")
  expect first.balls_used() == second.balls_used()
  expect players.all(player => first.has_batted(player.name) != second.has_batted(player.name))
}

test "half an over behind isn't enough to be owed a bowl" {
  var game = three_against_five()
  for _ in 0..3 { game.score(:runs(0)) }
  game.rearrange(:give_ball("Zed"))
  for _ in 0..3 { game.score(:runs(0)) }
  expect Forecast(game).bowlers.filter(it => it.is_owed).map(it => it.name) == ["Xan", "Yas"]
}

test "someone who has left isn't owed a bowl" {
  var game = three_against_five()
  game.rearrange(:leave("Xan"))
  expect Forecast(game).bowlers.filter(it => it.is_owed).map(it => it.name) == ["Wes", "Yas", "Zed"]
}

// With fewer than two others on a side, the odd one out would open the batting.
type OthersOnSide = Int where 2 <= it <= 10

test "the odd one out gets a bowl in each innings, before anyone's second over" (
  reds: OthersOnSide,
  blues: OthersOnSide,
  place: u8,
  rules: HouseRules,
) {
  var players = cousins(reds, blues)
  players.insert(Int(place) % players.size, Player { name: "Jo", team: :both })
  var game = Game(Setup { players, rules })
  while game.score(:runs(0)) or game.start_chase() {}

  expect game.is_over()
  for innings in game.all_innings() {
    bowlers = innings.balls.map(ball => ball.crease.bowler)
    earlier = bowlers[..bowlers.find("Jo") else panic("Jo never bowled")]
    expect earlier.all(name => earlier.count(it => it == name) <= rules.balls_per_over)
  }
}

test "swapping two players at any ball adds no turn, but one for somebody's first bat" (
  reds: SideSize,
  blues: SideSize,
  rounds: Rounds,
  seed: u32,
) {
  var rng = random.new(seed)
  players = cousins(reds, blues)
  var game = Game(Setup { players, rules: HouseRules { balls_per_turn: 2, rounds } })
  planned = Forecast(game)
  for _ in 0..rng.below(planned.balls_left) { game.score(:runs(0)) }

  var moved = [
    Player { ..players[rng.below(reds)], team: :blue },
    Player { ..players[reds + rng.below(blues)], team: :red },
  ]
  rng.shuffle(edit moved)
  for player in moved { expect game.rearrange(:amend(player)) }

  turns = Forecast(game).turns
  have_batted = turns[..planned.turns.size].flat_map(turn => turn.batters)
  is_anyone_left = game.innings.players.any(it => it.team == :red and not have_batted.has(it.name))
  expect turns.size == planned.turns.size + Int(is_anyone_left)
  expect chase_after(played_out(game)).turns.size == turns.size
}

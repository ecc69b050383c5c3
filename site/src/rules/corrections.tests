import ../test_helpers/games { next_ball }
import ../test_helpers/people { adults, child }
import ./game { Game }
import ./players { Allowance, Player }
import ./setup { Setup }

const usual_rules = HouseRules {}

// "w" is a wide, "x" is an out and "r" runs the partner out.
fn call_for(word: Str) -> Call {
  match word {
    "w" => :wide
    "x" => :out
    "r" => :partner_run_out
    else => :runs(word.to_int() else panic("not a call"))
  }
}

fn tap(edit game: Game, calls: Str) {
  for word in calls.words() { expect game.score(call_for(word)) }
}

// The reds bat first, to Xan and Yas.
fn game_after(calls: Str, reds: [Player], rules: HouseRules = usual_rules) -> Game {
  var game = Game(Setup { players: reds + adults(:blue, "Xan Yas"), rules })
  tap(edit game, calls)
  game
}

// Corrects one of the reds' deliveries, counting from 1.
fn correct(edit game: Game, number: Int, word: Str) -> Bool {
  game.correct(Correction {
    delivery: Delivery { side: :red, at: number - 1 },
    call: call_for(word),
  })
}

fn obstacle(game: Game, number: Int) -> Obstacle? {
  game.obstacle_to_recount(Delivery { side: :red, at: number - 1 })
}

fn worths(game: Game) -> List<Int> { game.innings.balls.map(ball => ball.worth()) }

fn kit_with(allowance: Allowance) -> Player { Player { name: "Kit", team: :red, allowance } }

test "a ball that isn't there, its own call, and a run out with no partner are refused" {
  before = game_after("1 x", adults(:red, "Ann"))
  var game = copy before
  (number, word) = each((0, "2"), (3, "2"), (1, "1"), (2, "x"), (1, "r"))
  expect not correct(edit game, number, word)
  expect not game.correct(Correction { delivery: Delivery { side: :blue, at: 0 }, call: :wide })
  expect game == before
}

test "a free miss passes only to an out that had one to use at the time" {
  var game = game_after("x", [kit_with(Allowance { free_misses: 1 })])
  game.rearrange(:amend(kit_with(Allowance { out_cost: :double })))
  tap(edit game, "x")
  game.rearrange(:amend(kit_with(Allowance { free_misses: 1 })))
  tap(edit game, "x x")
  expect worths(game) == [0, -10, -5, -5]
  expect correct(edit game, 1, "2") and worths(game) == [2, -10, 0, -5]
}

test "a free miss that's lost costs what an out did then" {
  var game = game_after("0", [kit_with(Allowance { free_misses: 1 })])
  game.rearrange(:amend(kit_with(Allowance { free_misses: 1, out_cost: :double })))
  tap(edit game, "x")
  game.rearrange(:amend(kit_with(Allowance { free_misses: 3, out_cost: :nothing })))
  expect correct(edit game, 1, "x") and worths(game) == [0, -10]
}

test "a run out goes by what the partner had then, and can move two free misses" {
  ann = Player { name: "Ann", team: :red, allowance: Allowance { free_misses: 1 } }
  var game = game_after("x x x", [ann, kit_with(Allowance { free_misses: 1 })])
  game.rearrange(:amend(kit_with(Allowance {})))
  expect worths(game) == [0, -5, 0]
  expect correct(edit game, 1, "r") and worths(game) == [0, 0, -5]
  expect game.innings.balls.map(ball => ball.batter) == ["Kit", "Ann", "Kit"]
}

test "a correction that completes the turn brings on the next pair, or ends the innings" {
  rules = HouseRules { balls_per_turn: 2, rebowls_every_wide: true }
  var game = game_after("w 0", adults(:red, "Ann Bob Cy Di"), rules: rules)
  expect correct(edit game, 1, "1") and next_ball(game) == "Xan to Cy, with Di"
  expect obstacle(game, 1) == :turn_ended and not correct(edit game, 1, "w")
  tap(edit game, "0 w")
  expect correct(edit game, 4, "4") and game.is_at_break() and game.target() == 6
  expect obstacle(game, 4) == :innings_ended and not correct(edit game, 4, "w")
}

test "when a correction completes the over, whoever bowled its last delivery rests" {
  rules = HouseRules { balls_per_over: 2, rebowls_every_wide: true }
  var game = game_after("w 0", adults(:red, "Ann Bob"), rules: rules)
  game.rearrange(:give_ball("Yas"))
  tap(edit game, "w")
  expect correct(edit game, 1, "0") and next_ball(game) == "Xan to Ann, with Bob"
  expect obstacle(game, 3) == :over_ended and not correct(edit game, 3, "0")
}

test "a child takes the strike when a correction leaves just the balls that they're owed" {
  rules = HouseRules { balls_per_turn: 4, rebowls_every_wide: true }
  var game = game_after("w 0", adults(:red, "Ann") + child(:red, "Kit", 2), rules: rules)
  expect next_ball(game) == "Xan to Ann, with Kit"
  expect correct(edit game, 1, "0") and next_ball(game) == "Xan to Kit, with Ann"
  expect correct(edit game, 1, "w") and next_ball(game) == "Xan to Kit, with Ann"
}

test "the count can't be altered once a turn is running on for a child" {
  var game = game_after("w 0 0", child(:red, "Kit", 4), rules: HouseRules { balls_per_turn: 2 })
  expect obstacle(game, 2) == :turn_ran_on
  expect not correct(edit game, 1, "0") and not correct(edit game, 2, "w")
  expect correct(edit game, 2, "6")
}

test "the count can be altered while play is held up" {
  var game = game_after("0 0", child(:red, "Kit", 4))
  game.rearrange(:leave("Kit"))
  expect correct(edit game, 2, "w") and game.stage is :held_up(_)
  expect (game.innings.balls_used(), game.innings.balls_owed_to("Kit")) == (1, 3)
}

test "a wide to someone who wasn't yet a child uses up a ball, but not a guaranteed one" {
  var game = game_after("0", [kit_with(Allowance {})], rules: HouseRules { balls_per_turn: 2 })
  game.rearrange(:amend(child(:red, "Kit", 2)[0]))
  expect correct(edit game, 1, "w")
  expect (game.innings.balls_used(), game.innings.balls_owed_to("Kit")) == (1, 2)
}

test "an innings stays closed, even if a correction leaves a child owed a ball" {
  var game = game_after("0", [kit_with(Allowance {})], rules: HouseRules { balls_per_turn: 2 })
  game.rearrange(:amend(child(:red, "Kit", 2)[0]))
  tap(edit game, "0")
  expect correct(edit game, 1, "w") and game.is_at_break()
  expect (game.innings.balls_owed_to("Kit"), game.innings.balls_for_chase()) == (1, 2)
}

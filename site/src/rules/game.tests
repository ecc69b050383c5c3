import ../test_helpers/games { next_ball }
import ../test_helpers/people { adults, child }
import ./house_rules { HouseRules }
import ./players { Player }

fn game_of(players: [Player], balls_per_turn: Int = 12) -> Game {
  Game(Setup { players, rules: HouseRules { balls_per_turn } })
}

fn bowl_dots(edit game: Game, count: Int) {
  for _ in 0..count { expect game.score(:runs(0)) }
}

test "the strike changes for odd runs, an out and the end of an over" {
  var game = game_of(adults(:red, "Ann Bob") + adults(:blue, "Xan Yas"))
  for call in [Call.runs(1), :runs(2), :out, :runs(3), :wide, :runs(0), :partner_run_out, :out] {
    game.score(call)
  }

  strikers = game.innings.balls.map(ball => ball.crease.striker)
  expect strikers.join(" ") == "Ann Bob Bob Ann Bob Bob Ann Ann"
  expect next_ball(game) == "Yas to Bob, with Ann"
}

test "a single off an over's last ball keeps the strike, and an out gives it up" {
  var game = game_of(adults(:red, "Ann Bob") + adults(:blue, "Xan Yas"))
  bowl_dots(edit game, 5)
  (call, next) = each((Call.runs(1), "Yas to Ann, with Bob"), (Call.out, "Yas to Bob, with Ann"))
  game.score(call)
  expect next_ball(game) == next
}

test "uneven sides get the same number of balls, and the chase is played to its end" {
  var game = game_of(adults(:red, "Ann Bob Cy Di Ed") + adults(:blue, "Xan Yas"), balls_per_turn: 2)
  game.score(:runs(3))
  bowl_dots(edit game, 5)
  expect game.is_at_break() and game.target() == 4 and not game.score(:runs(1))
  game.start_chase()
  game.score(:runs(6))
  bowl_dots(edit game, 4)
  expect game.verdict() is none
  (last, verdict) = each((Call.out, Verdict.won(:red, 2)), (Call.runs(1), Verdict.won(:blue, 4)))
  game.score(last)
  expect game.verdict() == verdict and not game.start_chase()
}

test "equal totals are a tie" {
  var game = game_of(adults(:red, "Ann") + adults(:blue, "Xan"), balls_per_turn: 1)
  game.score(:out)
  game.start_chase()
  game.score(:out)
  expect game.verdict() == Verdict.tied
}

test "everyone celebrates a tie, and someone who plays for both sides shares any win" {
  expect Team.all.all(team => Verdict.tied.is_shared_by(team))
  expect Team.all.filter(team => Verdict.won(:blue, 1).is_shared_by(team)) == [:blue, :both]
}

test "a turn runs on for two children whose balls don't fit in it" {
  players = child(:red, "Kit", 4) + child(:red, "Lu", 4) + adults(:blue, "Xan")
  var game = game_of(players, balls_per_turn: 6)
  bowl_dots(edit game, 8)
  expect game.is_at_break()
  expect (game.innings.balls_faced_by("Kit"), game.innings.balls_faced_by("Lu")) == (4, 4)
}

test "a batter who leaves is replaced for the rest of the turn, and keeps their runs" {
  var game = game_of(adults(:red, "Ann Bob Cy Di") + adults(:blue, "Xan"), balls_per_turn: 4)
  game.score(:runs(4))
  expect game.rearrange(:leave("Ann")) and not game.rearrange(:leave("Ann"))
  expect next_ball(game) == "Xan to Bob, with Cy" and game.innings.total() == 4
  bowl_dots(edit game, 3)
  expect next_ball(game) == "Xan to Di, with Cy"
}

test "a bowler who leaves has the over finished by someone who then rests" {
  var game = game_of(adults(:red, "Ann Bob") + adults(:blue, "Xan Yas Zed"))
  bowl_dots(edit game, 5)
  game.rearrange(:leave("Xan"))
  expect next_ball(game) == "Yas to Ann, with Bob"
  bowl_dots(edit game, 1)
  expect next_ball(game) == "Zed to Bob, with Ann"
}

test "a bowler who changes sides to partner a lone batter stops bowling" {
  var game = game_of(adults(:red, "Ann") + adults(:blue, "Xan Yas"))
  expect not game.score(:partner_run_out)
  game.rearrange(:amend(Player { name: "Xan", team: :red }))
  expect next_ball(game) == "Yas to Ann, with Xan"
}

test "play is held up with nobody to bowl, and goes on from the same ends" {
  var game = game_of(adults(:red, "Ann Bob") + adults(:blue, "Xan"))
  game.score(:runs(1))
  game.rearrange(:leave("Xan"))
  expect next_ball(game) == "held up" and not game.score(:wide)
  game.rearrange(:come_back("Xan"))
  expect next_ball(game) == "Xan to Bob, with Ann"
}

test "the ball can't be given to a batter, or the strike taken from a child who needs it" {
  players = adults(:red, "Ann") + child(:both, "Kit", 6) + adults(:blue, "Xan Yas")
  var game = game_of(players, balls_per_turn: 6)
  expect game.rearrange(:give_ball("Yas"))
  expect not game.rearrange(:give_ball("Kit")) and not game.rearrange(:swap_ends)
  expect next_ball(game) == "Yas to Kit, with Ann"
}

test "a latecomer in the first innings earns both sides another turn" {
  var game = game_of(adults(:red, "Ann Bob") + adults(:blue, "Xan Yas"))
  expect not game.rearrange(:join(Player { name: "ann", team: :blue }))
  game.rearrange(:join(Player { name: "Zed", team: :blue }))
  expect game.innings.usual_turns == 2
}

test "a child who comes during the chase gets a turn to catch up" {
  var game = game_of(adults(:red, "Ann Bob") + adults(:blue, "Xan Yas"), balls_per_turn: 2)
  bowl_dots(edit game, 2)
  game.start_chase()
  game.rearrange(:join(child(:blue, "Kit", 3)[0]))
  bowl_dots(edit game, 5)
  expect game.is_over() and game.innings.balls_faced_by("Kit") == 3
}

test "whoever finished an over doesn't start the next, however little they've bowled" {
  var game = game_of(adults(:red, "Ann Bob") + adults(:blue, "Xan Yas"))
  bowl_dots(edit game, 5)
  game.rearrange(:give_ball("Yas"))
  bowl_dots(edit game, 1)
  expect next_ball(game) == "Xan to Bob, with Ann"
}

test "someone who batted and left doesn't cost a latecomer their turn" {
  var game = game_of(adults(:red, "Ann Bob Cy Di") + adults(:blue, "Xan"), balls_per_turn: 2)
  bowl_dots(edit game, 2)
  game.rearrange(:leave("Ann"))
  game.rearrange(:join(Player { name: "Ed", team: :red }))
  bowl_dots(edit game, 2)
  expect next_ball(game) == "Xan to Ed, with Bob"
}

test "a catch-up turn goes to the child, and not to grown-ups who came late too" {
  var game = game_of(adults(:red, "Ann Bob") + adults(:blue, "Xan Yas"), balls_per_turn: 2)
  bowl_dots(edit game, 2)
  game.start_chase()
  for player in adults(:blue, "Vi Wes") + child(:blue, "Kit", 3) { game.rearrange(:join(player)) }
  bowl_dots(edit game, 2)
  expect next_ball(game) == "Ann to Kit, with Vi"
}

test "the bowler who was to start a turn still does, after a wait for someone to bat" {
  var game = game_of(adults(:red, "Ann") + adults(:blue, "Xan Yas"))
  for change in [Change.give_ball("Yas"), :leave("Ann"), :come_back("Ann")] {
    expect game.rearrange(change)
  }

  expect next_ball(game) == "Yas to Ann"
}

// Plays the game out with dots, and gives the turn that each ball was in.
fn turns_of_balls(take game: Game) -> Text {
  while game.score(:runs(0)) or game.start_chase() {}

  game.all_innings().map(it => it.balls.map(ball => "{ball.turn + 1}").join("")).join(" v ")
}

test "a child who crosses to the first side in its last turn earns both sides a whole turn" {
  players = adults(:red, "Ann Bob Cy") + adults(:blue, "Xan") + child(:blue, "Kit", 1)
  var game = game_of(players, balls_per_turn: 2)
  bowl_dots(edit game, 3)
  game.rearrange(:amend(child(:red, "Kit", 1)[0]))
  expect turns_of_balls(game) == "112233 v 112233"
}

test "turns are added as often as they're needed, and one that has begun is kept" {
  var game = game_of(adults(:red, "Ann Bob Cy") + adults(:blue, "Xan"), balls_per_turn: 2)
  bowl_dots(edit game, 3)
  for player in adults(:red, "Di Ed") {
    game.rearrange(:join(player))
    bowl_dots(edit game, 2)
    game.rearrange(:leave(player.name))
  }

  expect turns_of_balls(game) == "11223344 v 11223344"
}

test "a turn that's earned during a catch-up turn comes after it, and only it is matched" {
  reds = child(:red, "Kit", 2) + adults(:red, "Ann Bob Cy")
  var game = game_of(reds + adults(:blue, "Wes Xan Yas Zed"), balls_per_turn: 3)
  game.rearrange(:leave("Cy"))
  game.score(:wide)
  game.rearrange(:leave("Kit"))
  bowl_dots(edit game, 4)
  game.rearrange(:come_back("Kit"))
  bowl_dots(edit game, 3)

  // Kit faced only a wide in the usual turns, and is now one ball into catching up.
  expect game.rearrange(
    each(
      Change.come_back("Cy"),
      Change.join(Player { name: "Di", team: :red }),
      Change.join(Player { name: "Di", team: :blue }),
    )
  )

  expect turns_of_balls(game) == "111122233444 v 111222333"
}

test "a side that has grown keeps its turn when the latecomer goes" {
  var game = game_of(adults(:red, "Ann Bob") + adults(:blue, "Xan"), balls_per_turn: 2)
  bowl_dots(edit game, 1)
  game.rearrange(:join(Player { name: "Cy", team: :red }))
  game.rearrange(:leave("Cy"))
  expect turns_of_balls(game) == "1122 v 1122"
}

test "someone who comes at the break is too late to earn a turn" {
  var game = game_of(adults(:red, "Ann Bob") + adults(:blue, "Xan"), balls_per_turn: 2)
  bowl_dots(edit game, 2)
  expect game.rearrange(:join(Player { name: "Cy", team: :red }))
  expect turns_of_balls(game) == "11 v 11"
}

test "a turn that has had only a wide, which was bowled again, gives the chase no balls" {
  players = adults(:red, "Ann Bob") + child(:both, "Kit", 1) + adults(:blue, "Xan")
  var game = game_of(players, balls_per_turn: 2)
  bowl_dots(edit game, 2)
  game.score(:wide)
  game.rearrange(:leave("Kit"))
  game.rearrange(:come_back("Kit"))
  for player in adults(:red, "Di Ed") { game.rearrange(:join(player)) }
  game.close_innings()
  expect turns_of_balls(game) == "112 v 11"
}

fn five_against_two() -> Game {
  game_of(adults(:red, "Ann Bob Cy Di Ed") + adults(:blue, "Xan Yas"), balls_per_turn: 4)
}

fn make(edit game: Game, wanted: [Change]) {
  for change in wanted { expect game.rearrange(change) }
}

test "whoever is sent in takes the other's end, before a turn's first ball or partway through" {
  var game = five_against_two()
  bowl_dots(edit game, each(0, 1))
  (out, next) = each(("Ann", "Xan to Ed, with Bob"), ("Bob", "Xan to Ann, with Ed"))
  expect game.rearrange(:send_in("Ed", out)) and next_ball(game) == next
}

test "only someone who's waiting can be sent in, for someone who's in, while play is on" {
  var game = five_against_two()
  game.rearrange(:leave("Di"))
  for name in ["Ann", "Bob", "Di", "Xan", "Nobody"] {
    expect not game.rearrange(:send_in(name, "Ann"))
  }

  expect not game.rearrange(:send_in("Ed", "Cy"))
  make(edit game, ["Cy", "Xan", "Yas"].map(name => Change.leave(name)))
  game.rearrange(:amend(Player { name: "Ed", team: :red, bowls: false }))
  expect next_ball(game) == "held up" and not game.rearrange(:send_in("Ed", "Ann"))
  game.close_innings()
  expect not game.rearrange(:send_in("Ed", "Ann"))
}

test "the page fills just the place of a picked batter who leaves, until they return" {
  var game = five_against_two()
  make(edit game, [:send_in("Ed", "Ann"), :send_in("Di", "Bob"), :leave("Ann"), :leave("Ed")])
  expect next_ball(game) == "Xan to Bob, with Di"
  game.rearrange(:come_back("Ann"))
  expect next_ball(game) == "Xan to Ann, with Di"
  make(edit game, [:swap_ends, :come_back("Ed")])
  expect next_ball(game) == "Xan to Di, with Ed"
}

test "a picked pair is for that turn alone, and isn't carried into the chase" {
  var game = game_of(adults(:red, "Ann Bob") + adults(:both, "Jo") + adults(:blue, "Xan Yas"))
  game.rearrange(:send_in("Jo", "Ann"))
  game.close_innings()
  game.start_chase()
  expect next_ball(game) == "Jo to Xan, with Yas"
}

test "a bowler who is sent in hands over the ball, or else play waits" {
  can_bowl = each(true, false)
  players = [Player { name: "Ann", team: :red, bowls: can_bowl }] + adults(:red, "Bob")
  var game = game_of(players + adults(:both, "Jo"))
  bowl_dots(edit game, each(0, 1))
  expect game.rearrange(:send_in("Jo", "Ann"))
  expect next_ball(game) == if can_bowl { "Ann to Jo, with Bob" } else { "held up" }
  game.rearrange(:join(Player { name: "Xan", team: :blue }))
  expect next_ball(game) == "Xan to Jo, with Bob"
}

test "a child who is sent in takes the strike if they need it, and can't make the turn run on" {
  players = adults(:red, "Ann Bob") + child(:red, "Kit", 3) + adults(:blue, "Xan")
  var game = game_of(players, balls_per_turn: 4)
  (dots, next) = each((0, "Xan to Ann, with Kit"), (1, "Xan to Kit, with Ann"), (2, "refused"))
  bowl_dots(edit game, dots)
  expect (if game.rearrange(:send_in("Kit", "Bob")) { next_ball(game) } else { "refused" }) == next
}

test "with no usual turn to come, a child can be sent in, and the turn runs on" {
  var game = game_of(adults(:red, "Ann") + adults(:blue, "Xan Yas"), balls_per_turn: 2)
  bowl_dots(edit game, 2)
  game.start_chase()
  bowl_dots(edit game, 1)
  make(edit game, [:join(child(:blue, "Kit", 3)[0]), :send_in("Kit", "Xan")])
  expect turns_of_balls(game) == "11 v 1111"
}

test "a child who is taken out still gets their balls, and only a child can take their place then" {
  players = child(:red, "Kit", 3) + adults(:red, "Ann Bob Cy") + adults(:blue, "Xan")
  var game = game_of(players, balls_per_turn: 4)
  bowl_dots(edit game, 1)
  game.rearrange(:send_in("Bob", "Kit"))
  bowl_dots(edit game, 3)
  expect game.rearrange(:send_in("Ann", "Kit"))
  bowl_dots(edit game, 4 + each(0, 1))
  expect next_ball(game) == "Xan to Kit, with Bob" and not game.rearrange(:send_in("Cy", "Kit"))
  expect game.rearrange(:send_in("Cy", "Bob")) and turns_of_balls(game) == "1111222233 v 11112222"
}

test "a picked pair makes room for a child, if the turn is only for catching up after all" {
  var game = game_of(adults(:red, "Ann") + adults(:blue, "Xan Yas"), balls_per_turn: 1)
  bowl_dots(edit game, 1)
  game.start_chase()
  for player in child(:blue, "Kit", 1) + child(:blue, "Lu", 1) { game.rearrange(:join(player)) }
  bowl_dots(edit game, 1)
  make(edit game, [:send_in("Yas", "Lu"), :amend(Player { name: "Kit", team: :blue })])
  expect next_ball(game) == "Ann to Lu, with Kit"
}

test "someone who is taken out before they've been in is still owed a turn" {
  var game = game_of(adults(:red, "Ann Bob Cy") + adults(:blue, "Xan"), balls_per_turn: 2)
  bowl_dots(edit game, 2)
  expect game.rearrange(:send_in("Bob", "Cy")) and turns_of_balls(game) == "112233 v 112233"
}

test "a lone batter can be changed, unless the turn would run on with or without them" {
  (lus_balls, has_third_turn, next) = each(
    (3, true, "Xan to Lu"),
    (4, true, "refused"),
    // The next turn is only for Lu. Once she's in, none is to come, and Kit would be called back.
    (3, false, "refused"),
  )
  reds = adults(:red, "Ann Bob") + child(:red, "Kit", 3) + child(:red, "Lu", lus_balls)
  var game = game_of(reds + adults(:blue, "Xan"), balls_per_turn: 4)
  game.rearrange(:leave("Lu"))
  bowl_dots(edit game, 5)
  game.rearrange(:come_back("Lu"))
  if has_third_turn {
    make(edit game, [:join(Player { name: "Cy", team: :red }), :leave("Cy")])
  }

  make(edit game, [:leave("Bob"), :leave("Ann")])
  expect next_ball(game) == "Xan to Kit"
  expect (if game.rearrange(:send_in("Lu", "Kit")) { next_ball(game) } else { "refused" }) == next
}

const kit_facing = Crease("Kit", "Ann", "Xan")
const ann_facing = Crease("Ann", "Kit", "Xan")

// Kit has the allowance, and Ann has none.
fn innings_with(allowance: Allowance, rules: HouseRules = HouseRules {}) -> Innings {
  kit = Player { name: "Kit", team: :red, allowance }
  Innings { rules, side: :red, players: [Player { name: "Ann", team: :red }, kit], usual_turns: 1 }
}

test "runs and wides add to the total, and an out can take it below zero" {
  var innings = innings_with(Allowance {})
  for call in [Call.runs(3), :wide, :out] { innings.add_ball(0, ann_facing, call) }
  expect innings.total() == -1
}

test "the first miss is free, and the second isn't" {
  var innings = innings_with(Allowance { free_misses: 1 })
  expect innings.add_ball(0, kit_facing, :out).outcome == :free_miss
  expect innings.add_ball(0, kit_facing, :out).outcome == :out(5)
  expect innings.balls_faced_by("Kit") == 2
}

test "a run out goes by the partner's allowance, and not the striker's" {
  var innings = innings_with(Allowance { free_misses: 1 })
  expect innings.add_ball(0, kit_facing, :partner_run_out).outcome == :out(5)
  expect innings.free_misses_left("Kit") == 1
  expect innings.add_ball(0, ann_facing, :partner_run_out).outcome == :free_miss
  expect innings.free_misses_left("Kit") == 0
}

test "double runs don't double a wide" {
  var innings = innings_with(Allowance { doubles_runs: true })
  expect innings.add_ball(0, kit_facing, :runs(3)).worth() == 6
  expect innings.add_ball(0, kit_facing, :wide).worth() == 1
}

test "an out can cost one player nothing, or double" {
  expect innings_with(Allowance { out_cost: :nothing }).judge(:out, "Kit") == :out(0)
  expect innings_with(Allowance { out_cost: :double }).judge(:out, "Kit") == :out(10)
}

test "a wide is bowled again to a child, but not to a grown-up" {
  var innings = innings_with(Allowance { guaranteed_balls: 4 })
  innings.add_ball(0, kit_facing, :wide)
  expect (innings.balls_used(), innings.balls_owed_to("Kit")) == (0, 4)
  innings.add_ball(0, ann_facing, :wide)
  expect (innings.balls_used(), innings.balls_owed_to("Kit")) == (1, 4)
  innings.add_ball(0, kit_facing, :runs(0))
  expect (innings.balls_used(), innings.balls_owed_to("Kit")) == (2, 3)
}

test "a house rule has every wide bowled again" {
  var innings = innings_with(Allowance {}, rules: HouseRules { rebowls_every_wide: true })
  innings.add_ball(0, ann_facing, :wide)
  expect innings.balls_used() == 0
}

test "a ball keeps its call, and the allowances that both batters had at the time" (call: Call) {
  allowance = Allowance { free_misses: 1, doubles_runs: true }
  var innings = innings_with(allowance)
  for crease in [kit_facing, ann_facing] { innings.add_ball(0, crease, call) }
  innings.players[1].allowance = Allowance {}
  expect innings.balls.all(ball => ball.call() == call and ball.first_call == call)
  expect innings.balls.map(ball => (ball.striker_allowance, ball.partner_allowance))
    == [(allowance, Allowance {}), (Allowance {}, allowance)]
}

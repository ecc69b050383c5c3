import ../test_helpers/people { adults, child }
import ./house_rules { HouseRules }
import ./players { Player }

// Red has two turns of six balls, and Ann has faced the first `dots` of them.
fn innings_of(players: [Player], dots: Int = 0) -> Innings {
  rules = HouseRules { balls_per_turn: 6 }
  var innings = Innings { rules, side: :red, players, usual_turns: 2 }
  for _ in 0..dots { innings.add_ball(0, Crease("Ann", "Bob", "Xan"), :runs(0)) }

  innings
}

const opening = Positions { pair: ["Ann", "Bob"], bowler: "Xan" }

test "the first two in the order open, against the first who bowls" {
  toddler = Player { name: "Wes", team: :blue, bowls: false }
  innings = innings_of(adults(:red, "Ann Bob Cy") + [toddler] + adults(:blue, "Xan Yas"))
  expect arrange(innings, Positions {}) == :playing(0, Crease("Ann", "Bob", "Xan"))
}

test "the odd one out is partnered by someone who has batted" {
  innings = innings_of(adults(:red, "Ann Bob Cy") + adults(:blue, "Xan Yas"), dots: 6)
  after_over = Positions { ..opening, bowler: none }
  expect arrange(innings, after_over) == :playing(1, Crease("Cy", "Ann", "Yas"))
}

test "a child takes the strike once the rest of the turn is theirs, and no sooner" {
  players = adults(:red, "Ann") + child(:red, "Bob", 4) + adults(:blue, "Xan")
  expect arrange(innings_of(players, dots: 1), opening) == :playing(0, Crease("Ann", "Bob", "Xan"))
  expect arrange(innings_of(players, dots: 2), opening) == :playing(0, Crease("Bob", "Ann", "Xan"))
}

test "a child isn't sent in for the tail of a turn that's too short for them" {
  players = adults(:red, "Ann") + child(:red, "Kit", 4) + adults(:red, "Cy") + adults(:blue, "Xan")
  expect arrange(innings_of(players, dots: 2), opening) == :playing(0, Crease("Kit", "Ann", "Xan"))
  expect arrange(innings_of(players, dots: 3), opening) == :playing(0, Crease("Ann", "Cy", "Xan"))
}

test "a child isn't sent in for balls that the child who's staying needs" {
  reds = child(:red, "Ann", 4) + child(:red, "Kit", 3) + adults(:red, "Cy")
  innings = innings_of(reds + adults(:blue, "Xan"), dots: 1)
  expect arrange(innings, opening) == :playing(0, Crease("Ann", "Cy", "Xan"))
}

test "someone who plays for both sides hands over the ball when they come in" {
  players = adults(:red, "Ann Bob") + adults(:both, "Xan") + adults(:blue, "Yas")
  expect arrange(innings_of(players, dots: 6), opening) == :playing(1, Crease("Xan", "Ann", "Yas"))
}

test "the batting side lends a bowler, but never one of the pair" {
  lent = arrange(innings_of(adults(:red, "Ann Bob Cy")), opening)
  expect lent == :playing(0, Crease("Ann", "Bob", "Cy"))
  stuck = arrange(innings_of(adults(:red, "Ann Bob")), opening)
  expect stuck == :held_up(Positions { pair: ["Ann", "Bob"] })
}

test "the last one on a side bats alone" {
  innings = innings_of(adults(:red, "Bob") + adults(:blue, "Xan"))
  expect arrange(innings, opening) == :playing(0, Crease("Bob", none, "Xan"))
}

import test_tabs { BrowserTab, css, role }
import ../example
import ../rules/players { Player }
import ../rules/setup { Setup }
import ../test_helpers/scorer { dots, start_game, tap, text_of, under_players }

with test_tabs

test "each pair is listed with its balls and its score" {
  tab = start_game()
  tap(tab, "4 w x " + "0 ".repeat(9) + "6 2")
  expect text_of(tab, ".turns strong") == "Mum & Ivy | Grandpa & Ollie | Nana & Mum"
  expect text_of(tab, ".turns small") == "Had 12 balls | In now, 10 balls left | 12 balls to come"
  expect text_of(tab, ".turns .score") == "0 | 8"
}

test "the queue shows who is owed a bowl, and when they'll get it" {
  tab = start_game()
  tap(tab, "0 ".repeat(8))
  expect text_of(tab, ".bowlers strong") == "Priya | Dad | Uncle Raj"
  expect text_of(tab, ".bowlers small") == "2 balls bowled | No balls yet | 6 balls bowled"
  expect text_of(tab, ".bowlers .when") == "Bowling | Over 3 | Over 4"
  expect text_of(tab, ".bowlers li:has(.badge) strong") == "Dad"
}

test "in the chase the smaller side bats twice each, and Ollie isn't asked to bowl" {
  tab = start_game()
  tap(tab, "0 ".repeat(36))
  tab.click("Start the chase")
  expect text_of(tab, ".turns strong") == "Uncle Raj & Priya | Dad & Uncle Raj | Priya & Dad"
  expect text_of(tab, ".bowlers strong") == "Mum | Ivy | Grandpa | Nana"
}

test "the ball can be handed to another fielder, which leaves the first one owed a bowl" {
  tab = start_game()
  tap(tab, "0")
  tab.click("Change bowler")
  expect text_of(tab, "[role=menuitem]") == "Priya | Dad"
  tab.click(role(:menuitem, "Dad"))
  expect text_of(tab, ".bowler strong") == "Dad"
  expect text_of(tab, ".bowlers li:has(.badge) strong") == "Priya | Uncle Raj"
}

test "no bowler's next over is shown while there's nobody to bat" {
  tab = start_game()
  dots(tab, 3)
  for name in ["Mum", "Ivy", "Grandpa", "Ollie", "Nana"] { under_players(tab, "{name} leaves") }
  tab.click("Turns")
  expect text_of(tab, ".bowlers li")
    == "Priya No balls yet | Dad No balls yet | Uncle Raj 3 balls bowled"
  under_players(tab, "Mum returns")
  tab.click("Turns")
  expect text_of(tab, ".bowlers .when") == "Bowling | Over 2 | Over 3"
}

test "whoever has gone, a bowler has no over left only if the innings can be played to its end" {
  set_time_limit(120s)

  // Dad and Raj bat second, and then can't bowl, so play is held up without Priya.
  everyone = [
    Player { name: "Mum", team: :red, bowls: false },
    Player { name: "Nana", team: :red, bowls: false },
    Player { name: "Dad", team: :both },
    Player { name: "Raj", team: :both },
    Player { name: "Priya", team: :blue },
  ]
  tab = scorer.start_with(Setup { ..example.family(), players: everyone })
  dots(tab, each(6, 12))
  for gone in 0..1 << everyone.size {
    for at, player in everyone {
      if (gone >> at) & 1 == 1 { under_players(tab, "{player.name} leaves") }
    }

    tab.click("Turns")
    is_known = scorer.balls_left(tab) != "?"
    for row in tab.texts(css(".bowlers li")) {
      has_over = row.ends_with("Bowling") or row.contains("Over ")
      expect row.ends_with("No over left") == (is_known and not has_over)
    }

    for _ in 0..gone.count_ones() { tab.click("Undo") }
  }
}

// Taps dots through an innings of four overs, and gives each one's bowler.
fn bowl_four_overs(tab: BrowserTab) -> Text {
  var bowlers = List<Text>()
  for _ in 0..4 {
    bowlers.push(text_of(tab, ".bowler strong"))
    dots(tab, 6)
  }

  bowlers.join(" ")
}

test "the odd one out opens the bowling in each innings, and still bats last" {
  var setup = scorer.sides("Al, Bo", "Cy, Di")
  setup.put("Sam", Player { name: "Sam", team: :both })
  tab = scorer.start_with(setup)
  expect bowl_four_overs(tab) == "Sam Cy Di Cy" and scorer.turns(tab) == "Al & Bo | Sam & Al"
  tab.click("Start the chase")
  expect bowl_four_overs(tab) == "Sam Al Bo Al" and scorer.turns(tab) == "Cy & Di | Sam & Cy"
}

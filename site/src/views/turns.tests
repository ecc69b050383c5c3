import test_tabs { role }
import ../scorer { dots, start_game, tap, text_of, under_players }

with test_tabs

test "each pair is listed with its balls and its score" {
  tab = start_game()
  tap(tab, "4 w x " + "0 ".repeat(9) + "6 2")
  expect text_of(tab, ".turns strong") == "Mum & Ivy | Grandpa & Ollie | Nana & Mum"
  expect text_of(tab, ".turns small") == "Had 12 balls | In now, 10 balls left | 12 balls to come"
  expect text_of(tab, ".turns .score") == "0 | 8"
}

test "the queue shows who is owed a bowl, and when they'll get it" {
  tab = start_game()
  tap(tab, "0 ".repeat(8))
  expect text_of(tab, ".bowlers strong") == "Priya | Dad | Uncle Raj"
  expect text_of(tab, ".bowlers small") == "2 balls bowled | No balls yet | 6 balls bowled"
  expect text_of(tab, ".bowlers .when") == "Bowling | Over 3 | Over 4"
  expect text_of(tab, ".bowlers li:has(.badge) strong") == "Dad"
}

test "in the chase the smaller side bats twice each, and Ollie isn't asked to bowl" {
  tab = start_game()
  tap(tab, "0 ".repeat(36))
  tab.click("Start the chase")
  expect text_of(tab, ".turns strong") == "Uncle Raj & Priya | Dad & Uncle Raj | Priya & Dad"
  expect text_of(tab, ".bowlers strong") == "Mum | Ivy | Grandpa | Nana"
}

test "the ball can be handed to another fielder, which leaves the first one owed a bowl" {
  tab = start_game()
  tap(tab, "0")
  tab.click("Change bowler")
  expect text_of(tab, "[role=menuitem]") == "Priya | Dad"
  tab.click(role(:menuitem, "Dad"))
  expect text_of(tab, ".bowler strong") == "Dad"
  expect text_of(tab, ".bowlers li:has(.badge) strong") == "Priya | Uncle Raj"
}

test "no bowler's next over is shown while there's nobody to bat" {
  tab = start_game()
  dots(tab, 3)
  for name in ["Mum", "Ivy", "Grandpa", "Ollie", "Nana"] { under_players(tab, "{name} leaves") }
  tab.click("Turns")
  expect text_of(tab, ".bowlers li")
    == "Priya No balls yet | Dad No balls yet | Uncle Raj 3 balls bowled"
  under_players(tab, "Mum returns")
  tab.click("Turns")
  expect text_of(tab, ".bowlers .when") == "Bowling | Over 2 | Over 3"
}

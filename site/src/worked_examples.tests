// Short games that reach the page's odd corners. The first is the example in README.md.
import test_tabs { css }
import ./rules/players { Player }
import ./test_helpers/scorer {
  add_latecomer, balls_left, board, dots, move_to, next_ball, sides, start_four_a_side, start_game,
  start_with, tap, text_of, turns, under_players,
}

with test_tabs

test "a four, a single, a wide and two outs come to 1" {
  tab = start_game()
  tap(tab, "4 1 w x x")
  expect board(tab) == "1 | 1 | 32" and text_of(tab, ".striker strong") == "Mum"
  expect text_of(tab, ".owed") == "Ivy: 4 balls owed"
  tab.click("Scores")
  expect text_of(tab, ".sum") == "5 runs + 1 extra − 5 for outs = 1"
}

test "the bowler is chosen anew if every batter leaves partway through a turn, but not before it" {
  (bowled, bowler, ball, left) =
    each((3, "Priya", "Over 1, ball 4", "33"), (0, "Uncle Raj", "Over 1, ball 1", "36"))
  tab = start_game()
  dots(tab, bowled)
  for name in ["Mum", "Ivy", "Grandpa", "Ollie", "Nana"] { under_players(tab, "{name} leaves") }
  under_players(tab, "Mum returns")
  expect next_ball(tab) == "{bowler} to Mum, with Nobody"
  expect text_of(tab, ".bowler span") == ball and balls_left(tab) == left
}

test "Turns says when a bowler is lent, and when the innings can't be finished" {
  lent = "No fielder can bowl, so the batting side lends anyone who isn't in."
  stuck = "There aren't enough people to finish this innings."
  tab = start_game()
  for name in ["Uncle Raj", "Priya", "Dad"] { under_players(tab, "{name} leaves") }
  tab.click("Turns")
  expect text_of(tab, ".bowler strong") == "Grandpa"
  expect tab.is_visible(lent) and not tab.is_visible(stuck)
  for name in ["Grandpa", "Nana"] { under_players(tab, "{name} leaves") }
  tab.click("Turns")
  expect balls_left(tab) == "?" and tab.is_visible(lent) and tab.is_visible(stuck)
}

test "Balls lists each kind of change, and an out that costs nothing" {
  tab = start_game()
  for button in ["Nana leaves", "Nana returns"] { under_players(tab, button) }
  add_latecomer(tab, "Jo", side: "Blue Wrens")
  tab.click("Edit Mum")
  tab.type("Being out costs", "Nothing")
  tab.click("Save")
  expect text_of(tab, ".roster.side-red li:first-child :is(strong, small)")
    == "Mum | Outs cost nothing"
  for button in ["Turns", "Change bowler"] { tab.click(button) }
  tab.click(css("[role=menuitem]", text: "Dad"))
  expect text_of(tab, ".out-key small") == "no cost"
  tap(tab, "x")
  expect board(tab) == "0 | 1 | 35"
  tab.click("Balls")
  expect tab.texts(css(".commentary :is(.what, .note)")) == [
    "Mum is out, at no cost.",
    "Dad was given the ball.",
    "Mum's side or allowances were changed.",
    "Jo has joined in.",
    "Nana is back.",
    "Nana has left.",
  ]
}

test "an innings that's ended before its first ball sets a target of 1" {
  tab = start_game()
  scorer.end_innings(tab)
  expect tab.is_visible("Nobody batted.")
  expect text_of(tab, ".situation") == "Blue Wrens need 1 to win"
}

test "in a catch-up turn, whoever was picked for the partner's end makes way for a child" {
  tab = start_with(sides("Mum, Nana", "Dad, Raj"))
  dots(tab, 12)
  tab.click("Start the chase")
  dots(tab, 1)
  for name in ["Kit", "Lu"] { add_latecomer(tab, name, side: "Blue Wrens", is_child: true) }
  dots(tab, 11)
  expect text_of(tab, ".partner strong, .striker strong") == "Lu | Kit"
  scorer.send_in(tab, "Raj", "Kit")
  for button in ["Players", "Edit Lu", "Grown-up", "Save"] { tab.click(button) }
  expect text_of(tab, ".partner strong, .striker strong") == "Raj | Kit" and balls_left(tab) == "6"
}

test "someone who batted and crossed over counts only for their new side" {
  tab = start_four_a_side()
  dots(tab, 12)
  move_to(tab, "Dad", "Galahs")
  move_to(tab, "Mum", "Blue Wrens")
  expect balls_left(tab) == "24"
  under_players(tab, "Dad leaves")
  expect balls_left(tab) == "12" and turns(tab) == "Mum & Ivy | Grandpa & Ollie"
}

test "with only three players, the odd one out bats all through and can't bowl" {
  var setup = sides("Al", "Bo")
  setup.put("Sam", Player { name: "Sam", team: :both })
  tab = start_with(setup)
  expect next_ball(tab) == "Bo to Al, with Sam" and balls_left(tab) == "12"
  expect text_of(tab, ".bowlers li:last-child :is(strong, .badge, .when)")
    == "Sam | Owed a bowl | No over left"
  dots(tab, 12)
  tab.click("Start the chase")
  expect next_ball(tab) == "Al to Bo, with Sam"
}

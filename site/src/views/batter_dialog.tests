import test_tabs { css, open_tab }
import ../test_helpers/scorer {
  board, dots, next_ball, overwrite_save, saved, send_in, start_game, tap, text_of, under_players,
}

with test_tabs

test "it offers the two who are in, and those who are here and waiting on their side" {
  tab = start_game()
  tap(tab, "1")
  under_players(tab, "Grandpa leaves")
  tab.click("Turns")
  tab.click("Change batter")
  expect text_of(tab, ".coming-out button") == "Ivy | Mum"
  expect text_of(tab, ".going-in button") == "Ollie | Nana"
  expect text_of(tab, "dialog [aria-pressed=true]") == "Ivy" and tab.is_disabled("Send in")
}

test "nothing changes before Send in, whatever keys are pressed, and they work again after it" {
  tab = start_game()
  tap(tab, "4")
  before = saved(tab)
  tab.click("Change batter")
  tab.click("Nana goes in")
  for pressed in ["0", "6", "w", "x", "r", "s", "u"] { tab.press(pressed) }
  expect saved(tab) == before
  (button, striker) = each(("Cancel", "Mum"), ("Send in", "Nana"))
  tab.click(button)
  tab.press("2")
  expect board(tab) == "6 | 0 | 34" and next_ball(tab) == "Uncle Raj to {striker}, with Ivy"
}

test "the page says why a child can't go in, which may depend on who comes out" {
  tab = start_game()
  dots(tab, 2)
  tab.click("Change batter")
  expect text_of(tab, ".going-in button:disabled") == "Ollie"
  expect text_of(tab, ".why")
    == "Ollie can't go in for Mum now. The guaranteed balls wouldn't fit in what's left of this turn."
  tab.click("Ivy comes out")
  tab.click("Ollie goes in")
  expect tab.count(css(".why")) == 0 and not tab.is_disabled("Send in")
  tab.click("Mum comes out")
  expect tab.is_disabled("Send in")
}

test "the page says why a grown-up can't have the balls that are only for a child" {
  tab = scorer.start_with(scorer.sides("Ivy*, Mum, Nana, Grandpa", "Dad", balls_per_turn: 4))
  dots(tab, 4)
  tab.click("Change batter")
  expect text_of(tab, ".going-in button:disabled") == "Nana | Grandpa"
  expect text_of(tab, ".why")
    == "Nana & Grandpa can't go in for Ivy now. This turn's balls are only for a child who's owed them."
  tab.click("Cancel")
  send_in(tab, "Nana", "Mum")
  expect next_ball(tab) == "Dad to Ivy, with Nana"
}

test "it follows another tab that plays on, and goes when play stops" {
  stale = start_game()
  stale.click("Change batter")
  stale.click("Nana goes in")
  tab = open_tab("/")
  send_in(tab, "Grandpa", "Mum")
  expect text_of(stale, ".coming-out button") == "Grandpa | Ivy"
  expect stale.is_disabled("Send in") and stale.count(css(".why")) == 0
  scorer.end_innings(tab)
  tab.click("Start the chase")
  expect stale.count(css("dialog")) == 0
}

test "a tab that hasn't heard that the batter is out already changes nothing" {
  tab = start_game()
  send_in(tab, "Grandpa", "Mum")
  meanwhile = saved(tab) else panic("nothing was saved")
  tab.click("Undo")
  overwrite_save(tab, meanwhile, is_heard: false)
  send_in(tab, "Nana", "Mum")
  expect saved(tab) == meanwhile and next_ball(tab) == "Uncle Raj to Grandpa, with Ivy"
}

test "one child can be changed for another, if the new pair's balls fit in what Turns shows" {
  tab = scorer.start_with(scorer.sides("Ivy*, Ollie*, Kit*, Mum", "Raj, Dad", balls_per_turn: 8))
  dots(tab, 1)
  lengths = "In now, 11 balls left | 8 balls to come"
  expect text_of(tab, ".turns small") == lengths and scorer.balls_left(tab) == "19"
  tab.click("Change batter")
  expect text_of(tab, ".going-in button:disabled") == "Kit"
  expect text_of(tab, ".why")
    == "Kit can't go in for Ivy now. The guaranteed balls wouldn't fit in what's left of this turn."
  tab.click("Ollie comes out")
  expect text_of(tab, ".why") == ""
  for button in ["Kit goes in", "Send in"] { tab.click(button) }
  expect next_ball(tab) == "Raj to Ivy, with Kit"
  expect text_of(tab, ".turns small") == lengths and scorer.balls_left(tab) == "19"
  expect scorer.turns(tab) == "Ivy, Ollie & Kit | Mum & Ollie"
}

test "the page says when a lone batter would go straight back in" {
  tab = scorer.start_with(scorer.sides("Al, Bo, Ivy*, Kit*", "Raj, Dad"))
  under_players(tab, "Kit leaves")
  dots(tab, 12)
  under_players(tab, "Bo leaves")
  tab.click("Swap ends")
  dots(tab, 4)
  for button in ["Kit returns", "Al leaves", "Turns", "Change batter"] { tab.click(button) }
  expect text_of(tab, ".coming-out button") == "Ivy"
  expect text_of(tab, ".turns .now small") == "In now, 8 balls left"
  expect text_of(tab, ".going-in button:disabled") == "Kit"
  expect text_of(tab, ".why") == "Kit can't go in for Ivy now. Ivy would go straight back in."
}

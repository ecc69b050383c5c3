// Changing a batter in the example family's game, from the taps to what's shown.
import test_tabs { BrowserTab }
import ./example
import ./rules/house_rules { HouseRules }
import ./rules/players { Player }
import ./rules/scorebook { Scorebook }
import ./rules/setup { Setup }
import ./test_helpers/scorer {
  balls_left, board, choose_batter, dots, next_ball, put_game_away, send_in, start_game, tap,
  text_of, turns, under_players,
}

with test_tabs

test "Nana opens in place of Mum, which outlasts a reload, and one Undo takes it back" {
  tab = start_game()
  send_in(tab, "Nana", "Mum")
  expect next_ball(tab) == "Uncle Raj to Nana, with Ivy" and balls_left(tab) == "36"
  expect text_of(tab, ".umpire") == "Nana goes in for Mum."
  expect turns(tab) == "Nana & Ivy | Mum & Grandpa | Ollie & Mum"
  tab.reload()
  expect next_ball(tab) == "Uncle Raj to Nana, with Ivy"
  tab.click("Undo")
  expect next_ball(tab) == "Uncle Raj to Mum, with Ivy"
  expect turns(tab) == "Mum & Ivy | Grandpa & Ollie | Nana & Mum"
}

test "Grandpa carries on Mum's over, and her runs stay hers even when they're corrected" {
  tab = start_game()
  tap(tab, "4 0")
  send_in(tab, "Grandpa", "Mum")
  expect next_ball(tab) == "Uncle Raj to Grandpa, with Ivy" and board(tab) == "4 | 0 | 34"
  expect text_of(tab, ".bowler span") == "Over 1, ball 3"
  expect turns(tab) == "Mum, Ivy & Grandpa | Ollie & Nana | Mum & Grandpa"
  tab.click("Scores")
  expect text_of(tab, ".batting td") == "Mum | 2 | 4 | 0 | 4 | Ivy | 0 | 0 | 0 | 0"
  scorer.correct(tab, 1, "6")
  tab.click("Scores")
  expect text_of(tab, ".batting td") == "Mum | 2 | 6 | 0 | 6 | Ivy | 0 | 0 | 0 | 0"
  expect next_ball(tab) == "Uncle Raj to Grandpa, with Ivy"
}

test "Nana takes the partner's end, Balls says so, and she is the one who's run out" {
  tab = start_game()
  tap(tab, "1")
  send_in(tab, "Nana", "Mum")
  expect next_ball(tab) == "Uncle Raj to Ivy, with Nana"
  tap(tab, "r")
  tab.click("Balls")
  expect text_of(tab, ".commentary :is(.what, .note)")
    == "Nana is run out, and loses 5 runs. | Nana goes in for Mum. | Mum scores 1."
  tab.click("Scores")
  expect text_of(tab, ".batting td:first-child, .batting td:last-child")
    == "Mum | 1 | Ivy | 0 | Nana | −5"
  expect board(tab) == "−4 | 1 | 34"
}

test "the scorer's pair stands, even when someone who has batted less comes back" {
  tab = start_game()
  dots(tab, 12)
  send_in(tab, "Mum", "Grandpa")
  under_players(tab, "Nana leaves")
  under_players(tab, "Nana returns")
  expect next_ball(tab) == "Dad to Mum, with Ollie" and balls_left(tab) == "24"
  expect turns(tab) == "Mum & Ivy | Mum & Ollie | Grandpa & Nana"
}

test "when one of the scorer's two leaves, the page fills just that place" {
  tab = start_game()
  send_in(tab, "Nana", "Mum")
  under_players(tab, "Ivy leaves")
  expect next_ball(tab) == "Uncle Raj to Nana, with Mum"
}

test "a batter can be changed in the chase, but not at the break or with nobody waiting" {
  tab = start_game()
  dots(tab, 36)
  expect not tab.is_visible("Change batter")
  tab.click("Start the chase")
  send_in(tab, "Dad", "Uncle Raj")
  expect next_ball(tab) == "Mum to Dad, with Priya" and balls_left(tab) == "36"
  under_players(tab, "Uncle Raj leaves")
  tab.click("Turns")
  expect tab.is_disabled("Change batter")
}

test "nor can one be changed while play is held up, or once the game is over" {
  tab = scorer.start_with(scorer.sides("Mum, Nana, Grandpa", "Dad"))
  for name in ["Dad", "Grandpa"] { under_players(tab, "{name} leaves") }
  tab.click("Turns")
  expect next_ball(tab) == "no play" and not tab.is_visible("Change batter")
  scorer.play_short_game(tab, "", "")
  expect not tab.is_visible("Change batter")
}

fn start_with_eight_balls_a_pair() -> BrowserTab {
  scorer.start_with(Setup { ..example.family(), rules: HouseRules { balls_per_turn: 8 } })
}

fn what_is_said(tab: BrowserTab) -> Text { text_of(tab, "dialog [role=status] p") }

test "Change batter says that Ollie brings four more balls, and that Nana brings none" {
  tab = start_with_eight_balls_a_pair()
  for button in ["Change batter", "Nana goes in"] { tab.click(button) }
  expect what_is_said(tab) == ""
  tab.click("Ollie goes in")
  expect what_is_said(tab) == "Balls left goes from 24 to 28." and balls_left(tab) == "24"
  tab.click("Ivy comes out")
  expect what_is_said(tab) == ""
  for button in ["Mum comes out", "Send in"] { tab.click(button) }
  expect balls_left(tab) == "28"
}

test "the result, its copy and its past result give the balls that Ollie's side gained" {
  tab = start_with_eight_balls_a_pair()
  send_in(tab, "Ollie", "Mum")
  tap(tab, "4")
  dots(tab, 27)
  tab.click("Start the chase")
  dots(tab, 24)
  totals = "Galahs 8 off 28 balls, Blue Wrens 0 off 24 balls"
  expect text_of(tab, ".pause h2, .totals") == "Galahs win by 8 runs | {totals}"
  tab.click("Copy the result")
  expect tab.copied()
    == "Galahs win by 8 runs\n{totals}\nTop score: Ollie (8)\nMost boundaries: Ollie (1)"
  put_game_away(tab)
  expect text_of(tab, ".honours small") == totals
}

test "Change batter says that Nana would still be owed a turn, and Cancel leaves the sides level" {
  tab = start_game()
  dots(tab, 24)
  choose_batter(tab, "Grandpa", "Nana")
  expect what_is_said(tab) == "Balls left goes from 12 to 24."
  tab.click("Cancel")
  dots(tab, 12)
  tab.click("Start the chase")
  dots(tab, 36)
  expect text_of(tab, ".totals") == "Galahs 0, Blue Wrens 0"
}

test "Change batter says nothing of Balls left if either figure isn't known" {
  // Only Di and Jo bowl, so play will be held up if they bat together.
  everyone = [
    Player { name: "Mum", team: :red, bowls: false },
    Player { name: "Nana", team: :red, bowls: false },
    Player { name: "Di", team: :red },
    Player { name: "Jo", team: :both },
  ]
  tab = test_tabs.open_tab("/")
  scorer.load(tab, Scorebook { setup: Setup { players: everyone } })
  for (name, out, was, now) in [("Di", "Mum", "?", "24"), ("Mum", "Di", "24", "?")] {
    choose_batter(tab, name, out)
    expect what_is_said(tab) == "" and balls_left(tab) == was
    tab.click("Send in")
    expect balls_left(tab) == now
  }
}

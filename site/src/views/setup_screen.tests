import test_tabs { css, open_tab }
import ../rules/house_rules { HouseRules }
import ../test_helpers/scorer { abandon_game, add_player, board, tap, text_of }

with test_tabs

test "the order of play gives uneven sides the same number of balls" {
  tab = open_tab("/")
  expect text_of(tab, ".plan h3") == "Galahs: 36 balls | Blue Wrens: 36 balls"
  expect text_of(tab, ".plan.side-blue li") == "Uncle Raj & Priya | Dad & Uncle Raj | Priya & Dad"
  expect text_of(tab, ".snag") == ""
}

test "each house rule is followed in the game" {
  tab = open_tab("/")
  tab.type("Each pair bats for", "8 balls")
  tab.type("An over has", "3 balls")
  tab.type("An out costs", "10 runs")
  tab.type("A wide gives", "2 runs")
  tab.type("The game lasts", "2 rounds")
  tab.click("Bowl wides again to grown-ups too")
  tab.click("Play in this order")
  tap(tab, "w x 0 0")
  expect board(tab) == "−8 | 1 | 45"
  expect text_of(tab, ".bowler span") == "Over 2, ball 1"
}

test "a game can't start until each side has a batter, and someone else to bowl to them" {
  tab = open_tab("/")
  tab.click("Remove everyone")
  tab.click("Remove them")
  add_player(tab, "Ann")
  expect text_of(tab, ".welcome .snag") == "Blue Wrens need at least one player."
  expect tab.is_disabled("Start the game") and tab.is_disabled("Play in this order")
  tab.click("Edit Ann")
  tab.type("Side", "Both sides")
  tab.click("Save")
  expect text_of(tab, ".welcome .snag") == "Galahs need someone to bowl to every pair."
  expect tab.is_disabled("Start the game")
  add_player(tab, "Bob")
  add_player(tab, "Xan")
  tab.click("Start the game")
  expect text_of(tab, ".people strong") == "Xan | Ann | Bob"
}

test "allowances that crowd others out get a warning, but can be played" {
  tab = open_tab("/")
  tab.type("Each pair bats for", "6 balls")
  expect tab.has_text(css(".welcome .snag"), "Ivy's guaranteed balls fill a whole turn")
  tab.click("Edit Priya")
  tab.type("Guaranteed balls", "8")
  tab.click("Save")
  expect tab.has_text(css(".welcome .snag"), "One side gets more balls")
  expect text_of(tab, ".plan h3") == "Galahs: 18 balls | Blue Wrens: 20 balls"
  expect not tab.is_disabled("Start the game")
}

test "two children bat in each round, even though their first turn runs on" {
  setup = scorer.sides("Mum, Nana, Ivy*, Ollie*", "Raj, Dad")
  tab = scorer.start_with(Setup { ..setup, rules: HouseRules { balls_per_turn: 6, rounds: 2 } })
  pairs = "Mum & Nana | Ivy & Ollie | Mum & Nana | Ivy & Ollie"
  expect scorer.turns(tab) == pairs
  scorer.dots(tab, 30)
  expect text_of(tab, ".turns small") == "Had 6 balls | Had 12 balls | Had 6 balls | Had 6 balls"
  tab.click("Start the chase")
  expect scorer.balls_left(tab) == "24"
  abandon_game(tab)
  expect text_of(tab, ".plan.side-red li") == pairs
  expect text_of(tab, ".plan h3") == "Galahs: 30 balls | Blue Wrens: 24 balls"
}

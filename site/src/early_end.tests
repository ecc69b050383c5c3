// What follows when the scorer ends an innings early.
import test_tabs { BrowserTab }
import ./test_helpers/scorer {
  balls_left, board, dots, end_innings, sides, start_game, tap, text_of, turns,
}

with test_tabs

fn end_and_chase(tab: BrowserTab) {
  end_innings(tab)
  tab.click("Start the chase")
}

test "the chase gets the balls that the first side used, and Undo gives the rest back" {
  tab = start_game()
  tap(tab, "1 ".repeat(15))
  end_and_chase(tab)
  expect board(tab) == "0 | 0 | 15 | 17"
  expect turns(tab) == "Uncle Raj & Priya | Dad & Uncle Raj"
  expect text_of(tab, ".turns small") == "In now, 12 balls left | 3 balls to come"
  expect text_of(tab, ".which") == "Turn 1 of 2"
  dots(tab, 15)
  expect text_of(tab, ".pause h2") == "Galahs win by 16 runs"
  expect text_of(tab, ".totals") == "Galahs 16 off 15 balls, Blue Wrens 0 off 15 balls"
  for _ in 0..17 { tab.click("Undo") }
  expect board(tab) == "16 | 0 | 21"
}

test "a child gets their guaranteed balls in a chase that's shorter than those" {
  tab = start_game()
  dots(tab, 3)
  end_and_chase(tab)
  expect balls_left(tab) == "6"
  for _ in 0..6 {
    expect text_of(tab, ".striker strong") == "Priya"
    tap(tab, "1")
  }

  expect text_of(tab, ".pause h2") == "Blue Wrens win by 6 runs"
  expect text_of(tab, ".totals") == "Galahs 0 off 3 balls, Blue Wrens 6 off 6 balls"
}

test "the chase gets one turn if the first side used no ball" {
  tab = start_game()

  // A wide to Ivy is bowled again.
  tab.click("Swap ends")
  tap(tab, each("", "w"))
  end_and_chase(tab)
  expect balls_left(tab) == "12"
}

test "balls that were added for children aren't given to the chase" {
  tab = scorer.start_with(sides("Ivy*, Priya*, Mum, Grandpa", "Dad, Nana", balls_per_turn: 6))
  dots(tab, 14)
  end_and_chase(tab)
  expect balls_left(tab) == "8"
  expect text_of(tab, ".turns small") == "In now, 6 balls left | 2 balls to come"
}

const cost =
  "The side gives up all the balls that it has left, even a child's. Undo brings them back."

fn question_before_ending(tab: BrowserTab) -> Text {
  tab.click("Game menu")
  tab.click("End this innings")
  text_of(tab, "dialog p")
}

test "the question before ending the first innings says how long the chase will be" {
  (bowled, length) =
    each((15, "15 balls"), (0, "12 balls"), (3, "3 balls, and 3 more for children: 6 balls in all"))
  tab = start_game()
  dots(tab, bowled)
  expect question_before_ending(tab) == "{cost} The chase will have {length}."
  tab.click("End it")
  tab.click("Start the chase")
  expect question_before_ending(tab) == cost
}

test "the question gives the chase's length even if it has nobody to bat yet" {
  tab = scorer.start_with(sides("Mum, Nana", "Dad"))
  dots(tab, 1)
  scorer.under_players(tab, "Dad leaves")
  expect question_before_ending(tab) == "{cost} The chase will have 1 ball."
}

test "a result gives the balls if the chase was ended early, and not if that's undone" {
  tab = start_game()
  tap(tab, "1 ".repeat(36))
  tab.click("Start the chase")
  tap(tab, "1 ".repeat(23))
  end_innings(tab)
  expect text_of(tab, ".pause h2") == "Galahs win by 19 runs"
  expect text_of(tab, ".totals") == "Galahs 42 off 36 balls, Blue Wrens 23 off 23 balls"
  tab.click("Undo")
  tap(tab, "1 ".repeat(13))
  expect text_of(tab, ".totals") == "Galahs 42, Blue Wrens 36"
}

test "a wide that's bowled again isn't among a result's balls, and the break gives none" {
  tab = start_game()

  // The first wide is to Mum, and the second to Ivy.
  tap(tab, "w 1 w")
  end_innings(tab)
  expect text_of(tab, ".pause p").starts_with("Galahs 3. ")
  tab.click("Start the chase")
  tap(tab, "4")
  end_innings(tab)
  expect text_of(tab, ".totals") == "Galahs 3 off 2 balls, Blue Wrens 4 off 1 ball"
}

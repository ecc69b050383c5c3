// What follows when the scorer ends an innings early.
import test_tabs { BrowserTab }
import ./scorer { balls_left, board, dots, end_innings, sides, start_game, tap, text_of, turns }

with test_tabs

fn end_and_chase(tab: BrowserTab) {
  end_innings(tab)
  tab.click("Start the chase")
}

test "the chase gets the balls that the first side used, and Undo gives the rest back" {
  tab = start_game()
  tap(tab, "1 ".repeat(15))
  end_and_chase(tab)
  expect board(tab) == "0 | 0 | 15 | 17"
  expect turns(tab) == "Uncle Raj & Priya | Dad & Uncle Raj"
  expect text_of(tab, ".turns small") == "In now, 12 balls left | 3 balls to come"
  expect text_of(tab, ".which") == "Turn 1 of 2"
  dots(tab, 15)
  expect text_of(tab, ".pause h2") == "Galahs win by 16 runs"
  for _ in 0..17 { tab.click("Undo") }
  expect board(tab) == "16 | 0 | 21"
}

test "a child gets their guaranteed balls in a chase that's shorter than those" {
  tab = start_game()
  dots(tab, 3)
  end_and_chase(tab)
  expect balls_left(tab) == "6"
  for _ in 0..6 {
    expect text_of(tab, ".striker strong") == "Priya"
    tap(tab, "1")
  }

  expect text_of(tab, ".pause h2") == "Blue Wrens win by 6 runs"
}

test "the chase gets one turn if the first side used no ball" {
  tab = start_game()

  // A wide to Ivy is bowled again.
  tab.click("Swap ends")
  tap(tab, each("", "w"))
  end_and_chase(tab)
  expect balls_left(tab) == "12"
}

test "balls that were added for children aren't given to the chase" {
  tab = scorer.start_with(sides("Ivy*, Priya*, Mum, Grandpa", "Dad, Nana", balls_per_turn: 6))
  dots(tab, 14)
  end_and_chase(tab)
  expect balls_left(tab) == "8"
  expect text_of(tab, ".turns small") == "In now, 6 balls left | 2 balls to come"
}

import test_tabs
import ../test_helpers/scorer { start_game, tap, text_of }

with test_tabs

test "the cards show each player's figures, and how they make the total" {
  tab = start_game()
  tab.click("Scores")
  expect tab.is_visible("No balls have been bowled to them.")
  tap(tab, "4 w x w x 3 6 r 2 x")
  expect text_of(tab, ".batting td") == "Mum | 3 | 10 | 2 (−10) | 0 | Ivy | 5 | 5 | 1 (−5) | 0"
  expect text_of(tab, ".sum") == "15 runs + 2 extras − 15 for outs = 2"
  expect text_of(tab, ".bowling td") == "Uncle Raj | 6 | 2 | 15 | 1 | Priya | 3 | 0 | 2 | 1"
}

test "the first side's card stays during the chase" {
  tab = start_game()
  tap(tab, "6 " + "0 ".repeat(35))
  tab.click("Start the chase")
  tap(tab, "2 x")
  tab.click("Scores")
  expect text_of(tab, ".scorecard.side-red .sum") == "6 runs + 0 extras − 0 for outs = 6"
  expect text_of(tab, ".scorecard.side-blue .batting td")
    == "Uncle Raj | 2 | 2 | 1 (−10) | −8 | Priya | 0 | 0 | 0 | 0"
}

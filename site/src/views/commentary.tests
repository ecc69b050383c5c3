import test_tabs
import ../test_helpers/scorer { end_innings, start_game, tap, text_of }

with test_tabs

test "balls and changes are listed with the newest first, beside the total at the time" {
  tab = start_game()
  tap(tab, "4")
  tab.click("Swap ends")
  tap(tab, "w r")
  tab.click("Balls")
  expect text_of(tab, ".commentary .what, .commentary .note")
    == [
      "Mum is run out, and loses 5 runs.",
      "Wide to Ivy. It's bowled again.",
      "The batters swapped ends.",
      "Mum scores 4.",
    ].join(" | ")
  expect text_of(tab, ".commentary b") == "Total 0 | Total 5 | Total 4"
  expect text_of(tab, ".commentary li:first-child small") == "Over 1, Uncle Raj to Ivy"
}

test "a change in the first innings isn't reported again in the second" {
  tab = start_game()
  tab.click("Swap ends")
  expect text_of(tab, ".umpire") == "The batters swapped ends."
  end_innings(tab)
  tab.click("Start the chase")
  tab.click("Balls")
  expect text_of(tab, ".umpire") == "Tap what happens to each ball."
  expect text_of(tab, ".commentary .note") == "The batters swapped ends."
}

import test_tabs { css }
import ../test_helpers/scorer { play_short_game, start_game, text_of }

with test_tabs

test "each side's line follows its own total, on one scale" {
  tab = start_game()

  // The totals are 6, 1, 2, 6 and 10, where the 2 is a wide that's bowled again. In the chase
  // they're 0, after a free miss, then −5 and −10.
  play_short_game(tab, "6 x w 4 4", "x x x")
  expect text_of(tab, ".worm text") == "10 | −10 | 4 balls"
  expect tab.attribute(css(".side-red polyline"), "points")
    == "34,69 123,34 212,64 212,58 301,34 390,10"
  expect tab.attribute(css(".side-blue polyline"), "points") == "34,69 123,69 212,99 301,128"
  expect tab.attribute(css(".worm .side-red circle"), "cx") == "212"
}

import test_tabs
import ./test_helpers/scorer { board, start_game, text_of }

with test_tabs

test "keys score and undo, and one that's held down counts once" {
  tab = start_game()
  for pressed in ["4", "s", "w", "x", "r", "6", "u"] { tab.press(pressed) }
  expect board(tab) == "0 | 1 | 33"
  tab.key_down("2")
  tab.key_repeat("2")
  tab.key_up("2")
  expect board(tab) == "2 | 1 | 32"
}

test "typing a latecomer's name scores nothing" {
  tab = start_game()
  tab.click("Players")
  tab.click("Add a latecomer")
  tab.press_in("Name", "w")
  tab.press_in("Free misses", "2")
  tab.click("Cancel")
  expect board(tab) == "0 | 0 | 36"
}

test "the menu lists the keys" {
  tab = start_game()
  tab.click("Game menu")
  tab.click("Keyboard shortcuts")
  expect tab.count(test_tabs.css("dl.shortcuts dt")) == 12
  expect text_of(tab, "dl.shortcuts dt")
    == "0 runs | 1 run | 2 runs | 3 runs | 4 runs | 5 runs | 6 runs | "
      + "Wide | Out | Partner run out | Swap ends | Undo"
  expect text_of(tab, "dl.shortcuts dd") == "0 | 1 | 2 | 3 | 4 | 5 | 6 | W | X | R | S | U"
}

test "keys still score after Undo has been pressed until there's nothing to take back" {
  tab = start_game()
  tab.press("4")
  tab.click("Undo")
  tab.press("6")
  expect board(tab) == "6 | 0 | 35"
}

import test_tabs { open_tab }
import ../test_helpers/scorer { board, start_game, tap, text_of }

with test_tabs

test "the board follows runs, wides, free misses and outs" {
  tab = start_game()
  expect board(tab) == "0 | 0 | 36"
  tap(tab, "2 w x")
  expect board(tab) == "−2 | 1 | 33"
  expect text_of(tab, ".umpire") == "Mum is out, and loses 5 runs."
  tap(tab, "w w x")
  expect board(tab) == "0 | 1 | 32"
  expect text_of(tab, ".umpire") == "Not out! Ivy uses a free miss."
}

test "the keys say what they'll do for the batter who is facing" {
  tab = start_game()
  expect text_of(tab, ".keypad small") == "+1 | −5"
  tab.click("Swap ends")
  expect text_of(tab, ".keypad small") == "+1, bowl again | free miss"
  tap(tab, "x")
  expect text_of(tab, ".keypad small") == "+1, bowl again | −5"
}

test "a grown-up can't keep the strike from a child" {
  tab = start_game()
  tap(tab, "0 0 0 0 0 1 1")
  expect text_of(tab, ".umpire") == "Ivy scores 1. Ivy faces the rest of this turn."
  expect tab.is_disabled("Swap ends")
}

test "Undo takes back one tap at a time, even after a reload" {
  tab = start_game()
  tap(tab, "4 x")
  tab.reload()
  expect board(tab) == "−1 | 1 | 34"
  tab.click("Undo")
  expect board(tab) == "4 | 0 | 35"
  tab.click("Undo")
  expect board(tab) == "0 | 0 | 36" and tab.is_disabled("Undo")
}

test "two tabs keep one score" {
  first = start_game()
  second = open_tab("/")
  tap(first, "4")
  tap(second, "2")
  tap(first, "6")
  second.click("Undo")
  expect board(first) == "6 | 0 | 34" and board(second) == "6 | 0 | 34"
}

test "the chase has a target, which an out can put out of reach again" {
  tab = start_game()
  tap(tab, "4 " + "0 ".repeat(35))
  expect board(tab) == "4 | 0 | 0 | 5"
  expect text_of(tab, ".situation") == "Blue Wrens need 5 to win"
  tab.click("Start the chase")
  tap(tab, "4")
  expect text_of(tab, ".situation") == "1 run to win"
  tap(tab, "w")
  expect text_of(tab, ".situation") == "Ahead by 1. Now stay in!"
  tap(tab, "x")
  expect board(tab) == "−5 | 1 | 33 | 5" and text_of(tab, ".situation") == "10 runs to win"
  tap(tab, "0 ".repeat(33))
  expect text_of(tab, ".situation") == "Galahs win by 9 runs"
}

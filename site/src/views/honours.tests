import test_tabs
import ../test_helpers/scorer { abandon_game, play_short_game, put_game_away, start_game, text_of }

with test_tabs

test "finished games are remembered with the newest first, and an abandoned one isn't" {
  tab = start_game()
  for first in ["4", "6 6"] {
    play_short_game(tab, first, "3")
    put_game_away(tab)
    tab.click("Start the game")
  }

  abandon_game(tab)
  tab.reload()
  expect text_of(tab, ".honours strong") == "Blue Wrens win by 9 runs | Galahs win by 1 run"
  expect text_of(tab, ".honours small")
    == "Blue Wrens 12 off 2 balls, Galahs 3 off 1 ball | Galahs 4 off 1 ball, Blue Wrens 3 off 1 ball"
}

test "a game that's put away days later keeps the day that it was played" {
  tab = start_game()
  for pause in [0s, 72h] {
    play_short_game(tab, "4", "3")
    test_tabs.wait(pause)
    put_game_away(tab)
    if pause == 0s { tab.click("Start the game") }
  }

  days = tab.texts(test_tabs.css(".honours .muted"))
  expect days.size == 2 and days[0] == days[1]
}

test "the eleventh result pushes out the first" {
  set_time_limit(120s)
  tab = test_tabs.open_tab("/")
  for number in 1..=11 {
    tab.click("Start the game")
    play_short_game(tab, "{number / 2} {number - number / 2}", "")
    put_game_away(tab)
  }

  results = tab.texts(test_tabs.css(".honours strong"))
  expect results.size == 10
  expect (results[0], results[9]) == ("Galahs win by 11 runs", "Blue Wrens win by 2 runs")
}

import test_tabs { css }
import ../test_helpers/scorer {
  add_latecomer, board, play_short_game, put_game_away, start_game, tap, text_of,
}

with test_tabs

test "the result names the winners and the best players, and can be copied" {
  tab = start_game()
  play_short_game(tab, "6 4 x 2" + " 0".repeat(8), "4 4 x x r 5")
  expect text_of(tab, ".pause h2") == "Galahs win by 14 runs"
  expect text_of(tab, ".awards dd") == "Mum & Priya (5) | Uncle Raj & Mum (1) | Mum & Uncle Raj (2)"
  expect (tab.count(css(".figure.side-red")), tab.count(css(".figure.side-blue"))) == (5, 0)
  tab.click("Copy the result")
  expect tab.copied() == """
    Galahs win by 14 runs
    Galahs 7 off 12 balls, Blue Wrens −7 off 6 balls
    Top score: Mum & Priya (5)
    Most wickets: Uncle Raj & Mum (1)
    Most boundaries: Mum & Uncle Raj (2)
    """
}

test "a game in which nothing happens is a tie with no awards, and can be reopened" {
  tab = start_game()
  play_short_game(tab, "", "")
  expect text_of(tab, ".pause h2") == "It's a tie" and text_of(tab, ".awards dd") == ""
  for _ in 0..3 { tab.click("Undo") }
  expect board(tab) == "0 | 0 | 36"
}

test "the other side bats first in a rematch, and those who left are back" {
  tab = start_game()
  tab.click("Players")
  tab.click("Mum leaves")
  play_short_game(tab, "4", "6")
  put_game_away(tab)
  tab.click("Start the game")
  expect board(tab) == "0 | 0 | 36" and text_of(tab, ".people strong") == "Mum | Priya | Uncle Raj"
}

test "a latecomer is kept for the next game" {
  tab = start_game()
  add_latecomer(tab, "Tom")
  play_short_game(tab, "", "")
  put_game_away(tab)
  expect text_of(tab, ".team.side-blue .player strong") == "Uncle Raj | Priya | Dad | Tom"
}

test "a game is only abandoned if the scorer is sure" {
  tab = start_game()
  tap(tab, "4")
  for answer in ["Cancel", "Abandon it"] {
    expect board(tab) == "4 | 0 | 35"
    tab.click("Game menu")
    tab.click("New game")
    tab.click(answer)
  }

  expect tab.is_visible("Start the game")
}

import test_tabs { open_tab }
import ./scorer { board, tap }

with test_tabs

test "a damaged save is owned up to, and a new game can be played" {
  tab = scorer.start_game()
  tab.store(:unsent, "backyard-cricket", `{"draft":{"rules":{"balls_per_over":0}}}`)
  tab.reload()
  expect tab.is_visible("What was saved couldn't be read, so this is a fresh start.")
  tab.click("Start the game")
  expect board(tab) == "0 | 0 | 36"
}

test "the longest game of eleven a side can be scored to its end" {
  set_time_limit(120s)
  players = List.filled_by(22, n => Player { name: "Cousin {n}", team: Team.all[n % 2] })
  setup = Setup { players, rules: HouseRules { balls_per_turn: 24, rounds: 2 } }
  singles = List.filled(288, Entry.ball(:runs(1)))
  book = Scorebook { setup, entries: singles + [Entry.start_chase] + singles[20..] }
  tab = open_tab("/")
  tab.store(:unsent, "backyard-cricket", json.encode(Saved { draft: setup, book }))
  tap(tab, "2 ".repeat(20))
  expect board(tab) == "308 | 0 | 0 | 289"
}

test "a yes to putting one game away doesn't wipe the next, which another tab has begun" {
  stale = scorer.start_game()
  scorer.play_short_game(stale, "4", "3")
  stale.click("Play again")
  tab = open_tab("/")
  for button in ["Play again", "Put it away", "Start the game"] { tab.click(button) }
  tap(tab, "6 6")
  stale.click("Put it away")
  expect board(tab) == "12 | 0 | 34"
}

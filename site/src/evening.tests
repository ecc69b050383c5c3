import test_tabs { open_tab }
import ./test_helpers/scorer { board, overwrite_save, put_game_away, saved, tap }

with test_tabs

test "a damaged save is owned up to, and a new game can be played" {
  tab = scorer.start_game()
  overwrite_save(tab, `{"draft":{"rules":{"balls_per_over":0}}}`)
  tab.reload()
  expect tab.is_visible("What was saved couldn't be read, so this is a fresh start.")
  tab.click("Start the game")
  expect board(tab) == "0 | 0 | 36"
}

test "the longest game of eleven a side can be scored to its end" {
  set_time_limit(120s)
  players = List.filled_by(22, n => Player { name: "Cousin {n}", team: Team.all[n % 2] })
  setup = Setup { players, rules: HouseRules { balls_per_turn: 24, rounds: 2 } }
  singles = List.filled(288, Entry.ball(:runs(1)))
  book = Scorebook { setup, entries: singles + [Entry.start_chase] + singles[20..] }
  tab = open_tab("/")
  overwrite_save(tab, json.encode(Saved { draft: setup, book }))
  tap(tab, "2 ".repeat(20))
  expect board(tab) == "308 | 0 | 0 | 289"
}

test "a yes to putting one game away doesn't wipe the next, which another tab has begun" {
  stale = scorer.start_game()
  scorer.play_short_game(stale, "4", "3")
  stale.click("Play again")
  tab = open_tab("/")
  put_game_away(tab)
  tab.click("Start the game")
  tap(tab, "6 6")
  stale.click("Put it away")
  expect board(tab) == "12 | 0 | 34"
  expect stale.is_visible("Nothing was done, since things have changed in another tab.")
}

test "an innings can be ended, with all its runs, while the browser has no room to save" {
  tab = scorer.start_game()
  tab.set_storage_full(true)
  tap(tab, "6 2")
  scorer.end_innings(tab)
  expect board(tab) == "8 | 0 | 0 | 9"
}

// What's saved at each stage of an evening.
fn stages() -> List<Text> {
  setup = example.family()
  taps: List<Entry> = [:ball(:runs(4)), :close_innings, :start_chase, :close_innings]
  books = List.filled_by(5, count => Scorebook { setup, entries: taps[..count] })
  drafts = [setup, Setup { ..setup, players: setup.everyone_but("Mum") }]
  saves = books.map(book => Saved { draft: setup, book }) + drafts.map(it => Saved { draft: it })
  saves.map(saved => json.encode(saved))
}

test "a yes counts only if what's saved is still what was asked about" {
  set_time_limit(120s)
  (asked_at, buttons, yes) = each(
    (0, "Game menu, End this innings", "End it"),
    (0, "Game menu, New game", "Abandon it"),
    (4, "Play again", "Put it away"),
    (5, "Remove everyone", "Remove them"),
  )
  before = stages()[asked_at]

  // A tab that has been asleep may not have heard what the other did.
  is_heard = each(true, false)
  tab = open_tab("/")
  for meanwhile in stages() {
    overwrite_save(tab, before)
    for button in buttons.split_text(", ") { tab.click(button) }
    overwrite_save(tab, meanwhile, is_heard: is_heard)
    tab.click(yes)
    expect (saved(tab) != meanwhile) == (meanwhile == before)
  }
}

test "Start the game, in a tab that hasn't heard that one has begun, joins that game" {
  tab = open_tab("/")
  overwrite_save(tab, stages()[1], is_heard: false)
  tab.click("Start the game")
  expect board(tab) == "4 | 0 | 35"
}

test "a game that was saved with a longer chase opens, and one Undo takes back its last ball" {
  setup = example.family()
  first = List.filled(15, Entry.ball(:runs(1))) + [Entry.close_innings, :start_chase]
  book = Scorebook { setup, entries: first + List.filled(36, Entry.ball(:runs(1))) }
  tab = open_tab("/")
  overwrite_save(tab, json.encode(Saved { draft: setup, book }))
  expect scorer.text_of(tab, ".totals") == "Galahs 16 off 15 balls, Blue Wrens 15 off 15 balls"
  tab.click("Undo")
  expect board(tab) == "14 | 0 | 1 | 17"
}

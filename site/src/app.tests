import test_tabs { open_tab }
import ./test_helpers/scorer { start_game, tap }

with test_tabs

test "no tapping around breaks the setup" {
  set_time_limit(120s)
  open_tab("/").run_random_steps(60)
}

test "no tapping around breaks a game" {
  set_time_limit(120s)
  tab = start_game()
  tap(tab, "1 ".repeat(each(0, 34)))
  tab.run_random_steps(100)
}

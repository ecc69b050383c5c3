import test_tabs { BrowserTab, css, open_tab, role }
import ./scorer { start_game, tap }

with test_tabs

fn fits(tab: BrowserTab, selector: Str) -> Bool { not tab.overflows_horizontally(css(selector)) }

test "long names and a long turn fit a small phone, with the keypad in sight" {
  set_time_limit(120s)
  tab = open_tab("/")
  tab.resize(360, 740)
  tab.type("Name of the red side", "Wollongong Wanderers")
  tab.type("Each pair bats for", "24 balls")
  tab.click("Edit Mum")
  tab.type("Name", "Grandmother Jo")
  tab.click("Save")
  expect fits(tab, "html")
  tab.click("Play in this order")
  out_key = tab.bounding_box(css(".out-key"))
  expect out_key.y > 0.0 and out_key.y + out_key.height < 740.0
  tap(tab, "6 6 w x x x x")
  for name in ["Turns", "Players", "Balls", "Scores"] {
    tab.click(role(:tab, name))
    expect fits(tab, "html")
  }

  expect fits(tab, ".batting") and fits(tab, ".bowling") and fits(tab, ".scoreboard")
}

test "no tapping around breaks the setup" {
  set_time_limit(120s)
  open_tab("/").run_random_steps(60)
}

test "no tapping around breaks a game" {
  set_time_limit(120s)
  tab = start_game()
  tap(tab, "1 ".repeat(each(0, 34)))
  tab.run_random_steps(100)
}

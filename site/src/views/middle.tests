import test_tabs { BrowserTab, css, open_tab }
import ../test_helpers/scorer { overwrite_save, saved, start_game, tap, text_of }

with test_tabs

test "the middle shows who bowls and who faces, with each batter's own score" {
  tab = start_game()
  tap(tab, "4 w 1 w x 2 r")
  expect text_of(tab, ".people strong") == "Priya | Mum | Ivy"
  expect text_of(tab, ".people span") == "Over 2, ball 1 | 0 off 2 balls | 2 off 3 balls"
  expect tab.attribute(css(".scenery"), "aria-label") == "Priya bowls to Ivy"
  expect text_of(tab, ".umpire") == "Mum is run out, and loses 5 runs. New over: Priya bowls."
}

test "a wide takes nothing from a child's balls, or from the turn's" {
  tab = start_game()
  tap(tab, "1 w w w")
  expect text_of(tab, ".owed") == "Ivy: 6 balls owed, 1 free miss"
  expect tab.count(css(".marks .to-come")) == 11
  tap(tab, "x 0 x")
  expect text_of(tab, ".owed") == "Ivy: 3 balls owed"
  expect text_of(tab, ".marks .mark:not(.to-come)") == "1 | wd | wd | wd | ★ | • | X"
}

test "the next pair comes in after twelve balls, and a little one's runs are doubled" {
  tab = start_game()
  tap(tab, "0 ".repeat(12))
  expect text_of(tab, ".umpire strong") == "Next in: Grandpa & Ollie. New over: Dad bowls."
  tap(tab, "1 3")
  expect text_of(tab, ".which") == "Turn 2 of 3"
  expect text_of(tab, ".marks .mark:not(.to-come)") == "1 | 6"
  expect text_of(tab, ".striker strong") == "Grandpa"
}

test "a ball is cheered when it's scored, and not again after Undo" {
  tab = start_game()
  tap(tab, "4 6")
  expect tab.count(css(".lofted")) == 1
  tab.click("Undo")
  expect tab.count(css(".shout")) == 0
}

// Mum is left to bat alone, so that R and S are refused.
fn start_with_lone_batter() -> BrowserTab {
  tab = start_game()
  tab.click("Players")
  for name in ["Ivy", "Grandpa", "Ollie", "Nana"] { tab.click("{name} leaves") }
  tap(tab, "4 6")
  tab
}

test "a tap that's refused doesn't cheer the ball before it" {
  tab = start_with_lone_batter()
  tab.click("Undo")
  tab.press("r")
  expect text_of(tab, ".shout") == ""
}

fn balls_in_turn(tab: BrowserTab) -> Int { tab.count(css(".marks .mark:not(.to-come)")) }

fn check_shouts_after(key: Str, tab: BrowserTab, other: BrowserTab) {
  (bowled, before) = (balls_in_turn(tab), saved(tab))
  tab.press(key)
  expect (tab.count(css(".shout")) == 1) == (balls_in_turn(tab) > bowled)
  if saved(tab) != before { expect other.count(css(".shout")) == 0 }
}

test "after any two keys, a tab shouts only for a ball that it has just added" {
  set_time_limit(120s)
  (first, second) = (start_with_lone_batter(), open_tab("/"))
  (tab, other) = if each(true, false) { (first, second) } else { (second, first) }
  start = saved(first)
  keys = ["4", "r", "s", "u"]
  for earlier in keys {
    for later in keys {
      overwrite_save(first, start)
      check_shouts_after(earlier, first, second)
      check_shouts_after(later, tab, other)
    }
  }
}

// What has to stay still under the scorer's thumb.
import test_tabs { BoundingBox, BrowserTab, css, wait }
import ./scorer { board, start_game, tap }

with test_tabs

// Presses whatever is now at the middle of this part of the screen.
fn press_spot(tab: BrowserTab, spot: BoundingBox) {
  page = tab.bounding_box(css("html"))
  (x, y) = (spot.x + spot.width / 2.0, spot.y + spot.height / 2.0)
  tab.point_at(css("html"), x - page.x, y - page.y)
  tab.pointer_down()
  tab.pointer_up()
}

test "pressing the result's Undo three times, a second apart, takes back three balls" {
  set_time_limit(120s)
  tab = start_game()
  tab.resize(390, 800)
  for _ in 0..36 { tab.press("1") }
  tab.click("Start the chase")
  for _ in 0..36 { tab.press("1") }
  spot = tab.bounding_box("Undo")
  for _ in 0..3 {
    wait(1s)
    press_spot(tab, spot)
  }

  expect board(tab) == "33 | 0 | 3 | 43"
}

// What the page tests do, as a scorer would.
import test_tabs { BrowserTab, css, open_tab }

// The example family's game. Mum and Ivy open for the Galahs, who have three turns of 12 balls.
pub fn start_game() -> BrowserTab {
  tab = open_tab("/")
  tab.click("Start the game")
  tab
}

// Taps a key for each word, where "w" is a wide, "x" is an out and "r" runs the partner out.
pub fn tap(tab: BrowserTab, calls: Str) {
  for call in calls.words() {
    tab.click(match call {
      "w" => "Wide"
      "x" => "Out"
      "r" => "Partner run out"
      "1" => "1 run"
      else => "{call} runs"
    })
  }
}

// The total, the outs, the balls left, and the target if there is one.
pub fn board(tab: BrowserTab) -> Text { tab.texts(css(".scoreboard dd")).join(" | ") }

pub fn text_of(tab: BrowserTab, selector: Str) -> Text { tab.texts(css(selector)).join(" | ") }

pub fn add_player(tab: BrowserTab, name: Str) {
  tab.click("Add a player")
  tab.type("Name", name)
  tab.press("enter")
}

pub fn end_innings(tab: BrowserTab) {
  tab.click("Game menu")
  tab.click("End this innings")
  tab.click("End it")
}

// Each innings is ended early, after these taps.
pub fn play_short_game(tab: BrowserTab, first: Str, second: Str) {
  tap(tab, first)
  end_innings(tab)
  tab.click("Start the chase")
  tap(tab, second)
  end_innings(tab)
}

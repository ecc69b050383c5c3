// What the page tests do, as a scorer would.
import json { Json }
import test_tabs { BrowserTab, css, open_tab }
import ../example { Preset }
import ../rules/house_rules { HouseRules }
import ../rules/players { Player, Team }
import ../rules/scorebook { Scorebook }
import ../rules/setup { Setup }

// It's spelled out here, apart from evening.stet, since a new key would lose everyone's saved game.
const storage_key = "backyard-cricket"

pub fn saved(tab: BrowserTab) -> Text? { tab.stored(:unsent, storage_key) }

// Saves as another tab would. A tab that has been asleep may not have heard of it.
pub fn overwrite_save(tab: BrowserTab, text: Str?, is_heard: Bool = true) {
  tab.store(:unsent, storage_key, text, is_heard: is_heard)
}

// The example family's game. Mum and Ivy open for the Galahs, who have three turns of 12 balls.
pub fn start_game() -> BrowserTab {
  tab = open_tab("/")
  tab.click("Start the game")
  tab
}

pub fn start_with(setup: Setup) -> BrowserTab {
  tab = open_tab("/")
  overwrite_save(tab, "\{\"draft\":{json.encode(setup)}}")
  tab.click("Start the game")
  tab
}

// Mum, Ivy, Grandpa and Ollie have two turns against Nana, Uncle Raj, Priya and Dad.
pub fn start_four_a_side(rounds: Int = 1) -> BrowserTab {
  var setup = example.family()
  setup.rules.rounds = rounds
  setup.put("Nana", Player { name: "Nana", team: :blue })
  start_with(setup)
}

// The part of a save that the tests write and read.
pub data Save { draft: Setup, book: Scorebook }
pub Save is Json

pub fn load(tab: BrowserTab, book: Scorebook) {
  overwrite_save(tab, json.encode(Save { draft: book.setup, book }))
}

// Each side is a list of names, and a name that ends in * has the Child preset.
pub fn sides(galahs: Str, wrens: Str, balls_per_turn: Int = 12) -> Setup {
  var players = List<Player>()
  for (team, names) in [(Team.red, galahs), (Team.blue, wrens)] {
    for name in names.split_text(", ") {
      preset: Preset = if name.ends_with("*") { :child } else { :grown_up }
      players.push(Player { name: name.replace("*", ""), team, allowance: preset.allowance })
    }
  }

  Setup { ..example.family(), players, rules: HouseRules { balls_per_turn } }
}

// Taps a key for each word, where "w" is a wide, "x" is an out and "r" runs the partner out.
pub fn tap(tab: BrowserTab, calls: Str) {
  for call in calls.words() { tab.click(key_for(call)) }
}

fn key_for(call: Str) -> Text {
  match call {
    "w" => "Wide"
    "x" => "Out"
    "r" => "Partner run out"
    "1" => "1 run"
    else => "{call} runs"
  }
}

// Deliveries count from 1.
pub fn press_correct(tab: BrowserTab, number: Int, side: Str = "Galahs") {
  tab.click("Balls")
  tab.click("Correct delivery {number} to {side}")
}

// Chooses a new call, and stops before the yes.
pub fn propose(tab: BrowserTab, number: Int, call: Str, side: Str = "Galahs") {
  press_correct(tab, number, side: side)
  tap(tab, call)
}

pub fn correct(tab: BrowserTab, number: Int, call: Str, side: Str = "Galahs") {
  propose(tab, number, call, side: side)
  tab.click("Correct it")
}

// Chooses who comes out and who goes in, and stops before Send in.
pub fn choose_batter(tab: BrowserTab, name: Str, out: Str) {
  for button in ["Turns", "Change batter", "{out} comes out", "{name} goes in"] {
    tab.click(button)
  }
}

pub fn send_in(tab: BrowserTab, name: Str, out: Str) {
  choose_batter(tab, name, out)
  tab.click("Send in")
}

pub fn dots(tab: BrowserTab, count: Int) { tap(tab, "0 ".repeat(count)) }

// The total, the outs, the balls left, and the target if there is one.
pub fn board(tab: BrowserTab) -> Text { tab.texts(css(".scoreboard dd")).join(" | ") }

pub fn text_of(tab: BrowserTab, selector: Str) -> Text { tab.texts(css(selector)).join(" | ") }

pub fn balls_left(tab: BrowserTab) -> Text { tab.texts(css(".scoreboard dd"))[2] }

pub fn next_ball(tab: BrowserTab) -> Text {
  [bowler, partner, striker] = tab.texts(css(".people strong")) else return "no play"
  "{bowler} to {striker}, with {partner}"
}

pub fn turns(tab: BrowserTab) -> Text {
  tab.click("Turns")
  text_of(tab, ".turns strong")
}

pub fn under_players(tab: BrowserTab, button: Str) {
  tab.click("Players")
  tab.click(button)
}

pub fn add_player(tab: BrowserTab, name: Str) {
  tab.click("Add a player")
  tab.type("Name", name)
  tab.press("enter")
}

// With no `side`, they join the one that the page suggests.
pub fn add_latecomer(tab: BrowserTab, name: Str, side: Str? = none, is_child: Bool = false) {
  under_players(tab, "Add a latecomer")
  tab.type("Name", name)
  if side is some(chosen) { tab.type("Side", chosen) }
  if is_child { tab.click("Child") }
  tab.click("Save")
}

pub fn move_to(tab: BrowserTab, name: Str, side: Str) {
  under_players(tab, "Edit {name}")
  tab.type("Side", side)
  tab.click("Save")
}

pub fn put_game_away(tab: BrowserTab) {
  for button in ["Play again", "Put it away"] { tab.click(button) }
}

pub fn abandon_game(tab: BrowserTab) {
  for button in ["Game menu", "New game", "Abandon it"] { tab.click(button) }
}

pub fn end_innings(tab: BrowserTab) {
  tab.click("Game menu")
  tab.click("End this innings")
  tab.click("End it")
}

// Each innings is ended early, after these taps.
pub fn play_short_game(tab: BrowserTab, first: Str, second: Str) {
  tap(tab, first)
  end_innings(tab)
  tab.click("Start the chase")
  tap(tab, second)
  end_innings(tab)
}

// What has to fit on a phone, and stay still under the scorer's thumb.
import json
import test_tabs { BoundingBox, BrowserTab, css, open_tab, role, wait }
import ./rules/players
import ./rules/scorebook { Entry, Scorebook }
import ./rules/setup { Setup }
import ./test_helpers/scorer { Save, board, dots, load, next_ball, saved, sides, start_game, tap }

with test_tabs

// Presses whatever is now at the middle of this part of the screen.
fn press_spot(tab: BrowserTab, spot: BoundingBox) {
  page = tab.bounding_box(css("html"))
  (x, y) = (spot.x + spot.width / 2.0, spot.y + spot.height / 2.0)
  tab.point_at(css("html"), x - page.x, y - page.y)
  tab.pointer_down()
  tab.pointer_up()
}

test "pressing the result's Undo three times, a second apart, takes back three balls" {
  set_time_limit(120s)
  tab = start_game()
  tab.resize(390, 800)
  for _ in 0..36 { tab.press("1") }
  tab.click("Start the chase")
  for _ in 0..36 { tab.press("1") }
  spot = tab.bounding_box("Undo")
  for _ in 0..3 {
    wait(1s)
    press_spot(tab, spot)
  }

  expect board(tab) == "33 | 0 | 3 | 43"
}

test "the spot where Undo is takes back each tap in turn, on any screen, scrolled or not" {
  set_time_limit(120s)
  (width, height) = each((360, 740), (390, 800), (740, 360), (1280, 720), (1440, 900))
  tab = open_tab("/")
  tab.resize(width, height)

  // This goes through play, waits for a batter and a bowler, the break and the result.
  entries: List<Entry> = [
    :change(:leave("Mum")),
    :change(:come_back("Mum")),
    :ball(:runs(4)),
    :start_chase,
    :change(:leave("Mum")),
    :change(:come_back("Mum")),
    :ball(:runs(6)),
  ]
  for scroll in [0.0, 2000.0] {
    load(tab, Scorebook { setup: sides("Mum", "Dad", balls_per_turn: 1), entries })
    tab.scroll_by(css(".scoreboard"), 0.0, scroll)
    spot = tab.bounding_box("Undo")
    expect spot.y >= 0.0 and spot.y + spot.height <= F64(height)

    // The last press finds nothing left to take back.
    for presses in 1..=entries.size + 1 {
      wait(1s)
      press_spot(tab, spot)
      save = json.decode<Save>(saved(tab) else "")
      expect save.book.entries == entries[..max(0, entries.size - presses)]
      expect tab.bounding_box("Undo") == spot
    }
  }
}

fn fits(tab: BrowserTab, selector: Str) -> Bool { not tab.overflows_horizontally(css(selector)) }

test "long names and a long turn fit a small phone, with the keypad in sight" {
  set_time_limit(120s)
  tab = open_tab("/")
  tab.resize(360, 740)
  tab.type("Name of the red side", "Wollongong Wanderers")
  tab.type("Each pair bats for", "24 balls")
  tab.click("Edit Mum")
  tab.type("Name", "Grandmother Jo")
  tab.click("Save")
  expect fits(tab, "html")
  tab.click("Play in this order")
  out_key = tab.bounding_box(css(".out-key"))
  expect out_key.y > 0.0 and out_key.y + out_key.height < 740.0
  tap(tab, "6 6 w x x x x")
  for name in ["Turns", "Players", "Balls", "Scores"] {
    tab.click(role(:tab, name))
    expect fits(tab, "html")
  }

  expect fits(tab, ".batting") and fits(tab, ".bowling") and fits(tab, ".scoreboard")
}

// Nothing of a name is cut off, or lies outside its own part of the card.
fn shows_names_whole(tab: BrowserTab) -> Bool {
  card = tab.bounding_box(css(".ground"))
  cells = tab.bounding_boxes(css(".people > div"))
  names = tab.bounding_boxes(css(".people strong"))
  not tab.overflows_horizontally(css("html, .people strong"))
    and [0, 1, 2].all(at => holds(cells[at], names[at]) and holds(card, names[at]))
}

fn holds(outer: BoundingBox, inner: BoundingBox) -> Bool {
  outer.x <= inner.x
    and outer.y <= inner.y
    and inner.x + inner.width <= outer.x + outer.width
    and inner.y + inner.height <= outer.y + outer.height
}

test "long names show whole on a small phone, and the keypad stays when they go" {
  set_time_limit(120s)
  tab = scorer.start_with(sides("Grandmother Jo, Grandmother Al, Mum, Nana", "Grandfather Ed, Dad"))
  tab.resize(360, 740)
  expect next_ball(tab) == "Grandfather Ed to Grandmother Jo, with Grandmother Al"
  expect shows_names_whole(tab)
  keypad = tab.bounding_box(css(".keypad"))
  dots(tab, 12)
  expect next_ball(tab) == "Grandfather Ed to Mum, with Nana"
  expect tab.bounding_box(css(".keypad")) == keypad
}

// Names of the greatest length, in the widest letters, and with spaces where they waste most room.
// Each player puts a letter of their own in place of the ?.
fn awkward_names() -> List<Text> {
  rest = players.max_name_length - 1
  ["W", "🏏", "‱"].flat_map(wide => [
    "?{wide.repeat(rest)}",
    "? {wide.repeat(rest - 3)} {wide}",
    "? {wide.repeat(7)} {wide.repeat(4)}",
  ])
}

// Four children with the most help, in turns of two rows, give the names the most to stand beside.
fn children_called(pattern: Str) -> Setup {
  var setup = sides("A, B, C, D", "E, F", balls_per_turn: 24)
  for edit player in setup.players {
    player.name = pattern.replace("?", player.name)
    player.allowance = players.Allowance { guaranteed_balls: 12, free_misses: 3 }
  }

  setup
}

test "any name shows whole, and moves no key, on any screen from 360 pixels wide" {
  set_time_limit(120s)
  tab = open_tab("/")
  (width, scroll) = each((360, 0.0), (390, 220.0), (600, 0.0), (900, 0.0), (1280, 0.0))
  tab.resize(width, 740)
  load(tab, Scorebook { setup: children_called("?") })
  tab.scroll_by(css(".scoreboard"), 0.0, scroll)
  keypad = tab.bounding_box(css(".keypad"))
  for pattern in ["?", "Grandmother ?"] + awkward_names() {
    // At the change of turn, the umpire names four people.
    for bowled in [0, 24] {
      entries = List.filled(bowled, Entry.ball(:out))
      load(tab, Scorebook { setup: children_called(pattern), entries })
      expect shows_names_whole(tab)
      expect tab.bounding_box(css(".keypad")) == keypad
    }
  }
}

test "the picture gives up its room before the umpire's words are cut off" {
  set_time_limit(120s)
  tab = open_tab("/")
  tab.resize(360, 740)
  entries = List.filled(24, Entry.ball(:out))
  load(tab, Scorebook { setup: children_called("Grandmother ?"), entries })
  expect holds(tab.bounding_box(css(".umpire")), tab.bounding_box(css(".umpire strong")))
}

test "a correction fits a small phone, and its calls stay still as the effects are listed" {
  set_time_limit(120s)
  tab = open_tab("/")
  tab.resize(360, 740)
  side = each("Galahs", "W".repeat(20))
  setup = Setup {
    ..children_called(if side == "Galahs" { "?" } else { awkward_names()[0] }),
    red_name: side,
  }

  ending: List<Entry> = [:close_innings, :start_chase, :close_innings]
  load(tab, Scorebook { setup, entries: List.filled(12, Entry.ball(:out)) + ending })
  scorer.press_correct(tab, 1, side: side)
  calls = tab.bounding_box(css(".calls"))
  tap(tab, "r")
  expect tab.count(css(".effects p")) == 5 and tab.bounding_box(css(".calls")) == calls
  expect holds(
    BoundingBox { x: 0.0, y: 0.0, width: 360.0, height: 740.0 },
    tab.bounding_box(css("dialog")),
  )
  expect not tab.overflows_horizontally(css("dialog, dialog button"))
  tab.click("Correct it")
  expect tab.is_visible("Corrected, was Out")
  expect not tab.overflows_horizontally(css("html, .commentary li, .umpire"))
}

test "changing a batter fits a small phone, with any names, and moves no key" {
  set_time_limit(120s)
  tab = open_tab("/")
  tab.resize(360, 740)
  (pattern, side) = each(("?", "Galahs"), (awkward_names()[0], "W".repeat(20)))
  var setup = Setup { ..children_called(pattern), red_name: side }
  setup.players[2].allowance = players.Allowance {}
  [out, _, grown_up, ..] = setup.players.map(it => it.name) else panic("too few players")
  load(tab, Scorebook { setup, entries: List.filled(13, Entry.ball(:runs(0))) })
  keypad_top = tab.bounding_box(css(".keypad")).y - tab.bounding_box(css("html")).y
  tab.click("Change batter")
  expect tab.count(css(".why")) == 1
  expect holds(
    BoundingBox { x: 0.0, y: 0.0, width: 360.0, height: 740.0 },
    tab.bounding_box(css("dialog")),
  )
  expect not tab.overflows_horizontally(css("html, dialog, dialog button"))
  for button in ["{out} comes out", "{grown_up} goes in", "Send in"] { tab.click(button) }
  expect scorer.text_of(tab, ".umpire span") == "{grown_up} goes in for {out}."
  expect not tab.overflows_horizontally(css("html, .umpire"))
  expect tab.bounding_box(css(".keypad")).y - tab.bounding_box(css("html")).y == keypad_top
}

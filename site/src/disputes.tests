// Arguments about an earlier ball, in the example family's game, from the taps to what's shown.
import json
import test_tabs { BrowserTab, css, open_tab }
import ./example
import ./test_helpers/scorer {
  balls_left, board, correct, dots, next_ball, overwrite_save, press_correct, propose,
  put_game_away, start_game, tap, text_of,
}

with test_tabs

fn effects(tab: BrowserTab) -> Text { tab.texts(css(".effects p")).join(" ") }

fn marks(tab: BrowserTab) -> Text {
  tab.click("Balls")
  text_of(tab, ".corrected")
}

// The cells of each card under Scores.
fn cards(tab: BrowserTab, table: Str) -> Text {
  tab.click("Scores")
  text_of(tab, "{table} td")
}

fn barred_calls(tab: BrowserTab, number: Int) -> Text {
  press_correct(tab, number)
  text_of(tab, ".calls button:disabled")
}

test "a single becomes a two, later runs stay with Ivy, and Undo takes it back in its turn" {
  tab = start_game()
  tap(tab, "1 4 2")
  propose(tab, 1, "2")
  expect effects(tab) == "Mum scores 2. The total for Galahs goes from 7 to 8."
  expect board(tab) == "7 | 0 | 33"
  tab.click("Correct it")
  expect board(tab) == "8 | 0 | 33" and next_ball(tab) == "Uncle Raj to Ivy, with Mum"
  expect text_of(tab, ".partner span, .striker span") == "2 off 1 ball | 6 off 2 balls"
  expect marks(tab) == "Corrected, was 1"
  tap(tab, "0")
  tab.reload()
  tab.click("Undo")
  expect board(tab) == "8 | 0 | 33" and marks(tab) == "Corrected, was 1"
  tab.click("Undo")
  expect board(tab) == "7 | 0 | 33" and marks(tab) == "" and text_of(tab, ".note") == ""
}

test "an overturned free miss passes to the next out, and can be put back" {
  tab = start_game()
  tap(tab, "1 x x 4")
  propose(tab, 2, "0")
  expect effects(tab)
    == "No run for Ivy. The total for Galahs goes from 0 to 5. Delivery 3 becomes a free miss for Ivy."
  tab.click("Correct it")
  expect board(tab) == "5 | 0 | 32" and marks(tab) == "Corrected, was Out"
  expect cards(tab, ".bowling") == "Uncle Raj | 4 | 0 | 5 | 0"
  expect cards(tab, ".batting") == "Mum | 2 | 5 | 0 | 5 | Ivy | 2 | 0 | 0 | 0"
  correct(tab, 2, "x")
  expect board(tab) == "0 | 1 | 32" and marks(tab) == ""
  expect tab.texts(css(".note")) == [
    "Correction: delivery 2 to Galahs was 0, and is now Out.",
    "Correction: delivery 2 to Galahs was Out, and is now 0.",
  ]
}

test "an earlier run out takes the free miss, and the cards, turn and chart follow" {
  tab = start_game()
  tap(tab, "1 0 x 4")
  propose(tab, 1, "r")
  expect effects(tab)
    == "Not out! Ivy uses a free miss. The total for Galahs goes from 5 to −1. "
      + "Delivery 3 becomes an out, and costs Ivy 5 runs."
  tab.click("Correct it")
  expect board(tab) == "−1 | 1 | 32" and next_ball(tab) == "Uncle Raj to Ivy, with Mum"
  expect cards(tab, ".bowling") == "Uncle Raj | 4 | 0 | 4 | 1"
  expect cards(tab, ".batting") == "Mum | 1 | 0 | 0 | 0 | Ivy | 3 | 4 | 1 (−5) | −1"
  expect text_of(tab, ".sum") == "4 runs + 0 extras − 5 for outs = −1"
  tab.click("Turns")
  expect text_of(tab, ".turns .score") == "−1"
  expect tab.attribute(css(".side-red polyline"), "points") == "34,69 43,69 53,69 63,99 73,75"
}

test "a child's wide gives the ball back while the over lasts, and a grown-up's never does" {
  tab = start_game()
  tap(tab, "1 0 0")
  expect (balls_left(tab), text_of(tab, ".owed")) == ("33", "Ivy: 4 balls owed, 1 free miss")
  correct(tab, 2, "w")
  expect (board(tab), text_of(tab, ".owed")) == ("2 | 0 | 34", "Ivy: 5 balls owed, 1 free miss")
  expect text_of(tab, ".bowler span") == "Over 1, ball 3"
  dots(tab, 4)
  expect barred_calls(tab, 3) == "Wide"
  tab.click("Cancel")
  expect barred_calls(tab, 2) == "0 | 1 | 2 | 3 | 4 | 5 | 6 | Out | Partner run out"
  expect text_of(tab, ".why")
    == "This wide was bowled again, so any other call alters the count of balls. "
      + "It's too late for that, since its over has ended. Undo can still go back there."
  tab.click("Cancel")
  propose(tab, 1, "w")
  expect effects(tab) == "Wide to Mum. The total for Galahs stays 2."
  tab.click("Correct it")
  expect board(tab) == "2 | 0 | 30" and text_of(tab, ".striker span") == "0 off 0 balls"
  expect next_ball(tab) == "Priya to Mum, with Ivy"
}

test "taking out a child's wide completes the over, and she still faces" {
  tab = start_game()
  tap(tab, "1 w 0 0 0 0")
  expect board(tab) == "2 | 0 | 31"
  correct(tab, 2, "2")
  expect board(tab) == "3 | 0 | 30" and next_ball(tab) == "Priya to Ivy, with Mum"
  expect text_of(tab, ".bowler span, .owed") == "Over 2, ball 1 | Ivy: 1 ball owed, 1 free miss"
}

test "runs are still doubled for a batter who has lost that allowance, and left" {
  tab = start_game()
  dots(tab, 12)
  tap(tab, "1 2")
  expect board(tab) == "5 | 0 | 22"
  scorer.under_players(tab, "Edit Ollie")
  tab.click("Runs count double")
  tab.click("Save")
  tab.click("Ollie leaves")
  correct(tab, 14, "3")
  expect board(tab) == "7 | 0 | 22"
  expect cards(tab, ".batting").ends_with("Ollie | 1 | 6 | 0 | 6")
}

test "correcting the first innings moves the target, and nothing else in the chase" {
  tab = start_game()
  tap(tab, "1 ".repeat(36))
  tab.click("Start the chase")
  tap(tab, "1 ".repeat(10))
  propose(tab, 1, "4")
  expect effects(tab)
    == "Mum scores 4. The total for Galahs goes from 42 to 45. The target goes from 43 to 46."
  tab.click("Correct it")
  expect board(tab) == "10 | 0 | 26 | 46" and next_ball(tab) == "Ivy to Priya, with Uncle Raj"
  expect text_of(tab, ".commentary.side-blue li:first-child, .umpire span")
    == List.filled(2, "Correction: delivery 1 to Galahs was 1, and is now 4.").join(" | ")
}

test "corrections on the result change the winner, the awards, the copy and the past result" {
  tab = start_game()
  tap(tab, "1 ".repeat(36))
  tab.click("Start the chase")
  tap(tab, "1 ".repeat(36))
  expect text_of(tab, ".pause h2") == "Galahs win by 6 runs"
  propose(tab, 1, "x")
  expect effects(tab).ends_with("The target goes from 43 to 37. The result becomes: It's a tie.")
  tab.click("Correct it")
  expect text_of(tab, ".pause h2, .totals") == "It's a tie | Galahs 36, Blue Wrens 36"
  correct(tab, 1, "2", side: "Blue Wrens")
  tab.click("Copy the result")
  expect tab.copied()
    == "Blue Wrens win by 1 run\nGalahs 36, Blue Wrens 37\nTop score: Uncle Raj (13)\n"
      + "Most wickets: Uncle Raj (1)"
  put_game_away(tab)
  expect text_of(tab, ".honours strong, .honours small")
    == "Blue Wrens win by 1 run | Galahs 36, Blue Wrens 37"
}

test "a game that was saved before there were corrections opens, and can be corrected" {
  setup = json.encode(example.family())
  entries = `[{"ball":{"runs":1}},{"ball":"wide"},{"change":"swap_ends"},{"ball":{"runs":0}}]`
  tab = open_tab("/")
  book = "\{\"setup\":{setup},\"entries\":{entries}}"
  overwrite_save(tab, "\{\"draft\":{setup},\"book\":{book}}")
  expect board(tab) == "2 | 0 | 34" and marks(tab) == ""
  correct(tab, 1, "6")
  expect board(tab) == "7 | 0 | 34"
}

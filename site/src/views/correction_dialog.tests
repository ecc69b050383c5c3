import test_tabs { css, open_tab }
import ../test_helpers/scorer {
  board, correct, dots, overwrite_save, press_correct, propose, saved, start_game, tap, text_of,
}

with test_tabs

test "it names the ball, and offers Partner run out only if that ball had a partner" {
  tab = scorer.start_with(scorer.sides("Mum, Nana", "Dad"))
  tap(tab, "1")
  scorer.under_players(tab, "Mum leaves")
  tap(tab, "x")
  press_correct(tab, 1)
  expect text_of(tab, "dialog h2, .named")
    == "Correct delivery 1 to Galahs | Over 1, Dad to Mum. Mum scores 1."
  expect text_of(tab, ".calls button") == "0 | 1 | 2 | 3 | 4 | 5 | 6 | Wide | Out | Partner run out"
  tab.click("Cancel")
  tab.click("Players")
  tab.click("Mum returns")
  press_correct(tab, 2)
  expect text_of(tab, ".calls button") == "0 | 1 | 2 | 3 | 4 | 5 | 6 | Wide | Out"
  expect text_of(tab, ".calls [aria-pressed=true]") == "Out" and tab.count(css(".why")) == 0
}

test "cancelling, or choosing the call that the ball has, changes nothing" {
  tab = start_game()
  tap(tab, "1 4")
  before = saved(tab)
  propose(tab, 1, "6")
  expect not tab.is_disabled("Correct it")
  tab.click("Cancel")
  propose(tab, 1, "6")
  tab.press("escape")
  propose(tab, 1, "6 1")
  expect tab.is_disabled("Correct it") and saved(tab) == before
}

test "no key does anything to the game during a correction, and they work again after it" {
  tab = start_game()
  tap(tab, "1 4")
  before = saved(tab)
  propose(tab, 1, "2")
  for pressed in ["0", "6", "w", "x", "r", "s", "u"] { tab.press(pressed) }
  expect saved(tab) == before
  (button, after) = each(("Cancel", "8 | 0 | 33"), ("Correct it", "9 | 0 | 33"))
  tab.click(button)
  tab.press("3")
  expect board(tab) == after
}

test "nothing is done if another tab has saved since Correct was pressed" {
  stale = start_game()
  tap(stale, "1 4")
  press_correct(stale, 2)
  tab = open_tab("/")
  buttons = each("6 runs", "Undo", "Undo, 2 runs", "Game menu, New game, Abandon it")
  for button in buttons.split_text(", ") { tab.click(button) }
  meanwhile = saved(tab)
  tap(stale, "3")
  stale.click("Correct it")
  expect saved(tab) == meanwhile and stale.count(css("dialog")) == 0
  expect stale.is_visible("Nothing was done, since things have changed in another tab.")
}

test "nor is it in a tab that hasn't heard what the other did" {
  tab = start_game()
  tap(tab, "1 4")
  meanwhile = saved(tab) else panic("nothing was saved")
  tap(tab, "2")
  overwrite_save(tab, meanwhile, is_heard: false)
  correct(tab, 1, "6")
  expect saved(tab) == meanwhile and board(tab) == "5 | 0 | 34"
}

test "a ball is marked with its first call, and each correction is noted where it was made" {
  tab = start_game()
  tap(tab, "1 4")
  correct(tab, 1, "x")
  expect text_of(tab, ".umpire") == "Correction: delivery 1 to Galahs was 1, and is now Out."
  tap(tab, "2")
  correct(tab, 1, "3")
  expect text_of(tab, ".commentary :is(.place, .what, .corrected, .note)")
    == [
      "Correction: delivery 1 to Galahs was Out, and is now 3.",
      "Delivery 3 | Ivy scores 2.",
      "Correction: delivery 1 to Galahs was 1, and is now Out.",
      "Delivery 2 | Ivy scores 4.",
      "Delivery 1 | Mum scores 3. | Corrected, was 1",
    ].join(" | ")
  expect text_of(tab, ".commentary b") == "Total 9 | Total 7 | Total 3"
}

test "a ball can be corrected while play is held up, and at the break" {
  tab = scorer.start_with(scorer.sides("Mum", "Dad"))
  tap(tab, "1")
  scorer.under_players(tab, "Dad leaves")
  correct(tab, 1, "4")
  expect board(tab) == "4 | 0 | ?" and tab.is_visible("There's nobody to bowl")
  scorer.end_innings(tab)
  correct(tab, 1, "6")
  expect board(tab) == "6 | 0 | 0 | 7" and tab.is_visible("Drinks break")
}

test "the page says why a wide that's bowled again can't be put in" {
  tab = scorer.start_with(scorer.sides("Ivy*", "Dad", balls_per_turn: 4))
  (count, reason) = each((4, "its turn has no usual balls left"), (6, "its innings has ended"))
  dots(tab, count)
  press_correct(tab, 1)
  expect text_of(tab, ".calls button:disabled") == "Wide"
  expect text_of(tab, ".why")
    == "A wide here would be bowled again, which alters the count of balls. "
      + "It's too late for that, since {reason}. Undo can still go back there."
}

test "it says when a correction will end the innings, or the game" {
  tab = scorer.start_with(scorer.sides("Ivy*", "Priya*", balls_per_turn: 6))
  tap(tab, "w 0 0 0 0 0")
  propose(tab, 1, "4")
  expect text_of(tab, ".effects p")
    == "Ivy scores 4. | The total for Galahs goes from 1 to 4. | The innings ends, and the target is 5."
  tab.click("Correct it")
  tab.click("Start the chase")
  tap(tab, "w 0 0 0 0 0")
  propose(tab, 1, "0", side: "Blue Wrens")
  expect text_of(tab, ".effects p:last-child") == "The result becomes: Galahs win by 4 runs."
  tab.click("Correct it")
  propose(tab, 2, "x")
  expect text_of(tab, ".effects p")
    == [
      "Not out! Ivy uses a free miss.",
      "The total for Galahs stays 4.",
      "The result stays: Galahs win by 4 runs.",
    ].join(" | ")
}

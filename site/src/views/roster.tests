import test_tabs { role }
import ../test_helpers/scorer { board, move_to, start_game, tap, text_of }

with test_tabs

test "when a batter leaves, the turns are rearranged and the scorecard isn't" {
  tab = start_game()
  tap(tab, "4 1 x")
  tab.click("Players")
  tab.click("Mum leaves")
  expect board(tab) == "5 | 0 | 33"
  expect text_of(tab, ".people strong") == "Uncle Raj | Grandpa | Ivy"
  tab.click("Scores")
  expect text_of(tab, ".batting td") == "Mum | 2 | 5 | 0 | 5 | Ivy | 1 | 0 | 0 | 0"
  tab.click("Turns")
  expect text_of(tab, ".turns strong") == "Mum, Ivy & Grandpa | Ollie & Nana | Grandpa & Ivy"
  tab.click("Undo")
  expect text_of(tab, ".turns strong") == "Mum & Ivy | Grandpa & Ollie | Nana & Mum"
}

test "as the fielders go, a bowler is lent, and then play waits for someone to return" {
  tab = start_game()
  tab.click("Players")
  for name in ["Uncle Raj", "Priya", "Dad"] { tab.click("{name} leaves") }
  expect text_of(tab, ".bowler strong") == "Grandpa"
  for name in ["Grandpa", "Nana"] { tab.click("{name} leaves") }
  expect tab.is_visible("There's nobody to bowl") and not tab.is_visible(role(:button, "Out"))
  tab.click("Dad returns")
  expect text_of(tab, ".people strong") == "Dad | Ivy | Mum"
    and tab.is_visible(role(:button, "Out"))
}

test "a bowler who is moved over to bat gives up the ball" {
  tab = start_game()
  tab.click("Players")
  for name in ["Mum", "Ivy", "Grandpa", "Ollie", "Nana"] { tab.click("{name} leaves") }
  expect tab.is_visible("There's nobody to bat")
  move_to(tab, "Uncle Raj", "Both sides")
  expect text_of(tab, ".people strong") == "Priya | Nobody | Uncle Raj"
  expect tab.is_disabled("Partner run out")
}

test "a new allowance starts from the next ball" {
  tab = start_game()
  tap(tab, "4")
  tab.click("Players")
  tab.click("Edit Mum")
  tab.click("Runs count double")
  tab.click("Save")
  tap(tab, "6")
  expect board(tab) == "16 | 0 | 34"
}

test "a latecomer needs a name of their own, and joins the smaller side" {
  tab = start_game()
  tab.click("Players")
  tab.click("Add a latecomer")
  tab.click("Save")
  expect tab.is_visible("Give this player a name.")
  tab.type("Name", " uncle  raj")
  tab.click("Save")
  expect tab.is_visible("Someone already has that name. Add an initial.")
  tab.type("Name", "Tom")
  tab.click("Child")
  tab.click("Save")
  expect text_of(tab, ".roster.side-blue strong") == "Uncle Raj | Priya | Dad | Tom"
  expect text_of(tab, ".roster.side-blue li:last-child small") == "6 balls guaranteed · 1 free miss"
}

test "a form that's abandoned changes nothing, and isn't there next time" {
  tab = start_game()
  tab.click("Players")
  tab.click("Edit Ivy")
  tab.click("Grown-up")
  tab.press("escape")
  expect tab.is_disabled("Undo")
  tab.click("Edit Ivy")
  expect text_of(tab, "[aria-pressed=true]") == "Child"
}

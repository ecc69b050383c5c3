import test_tabs { css, open_tab }
import ../test_helpers/scorer { add_player, text_of }

with test_tabs

test "a family replaces the example with its own players, who are dealt to each side in turn" {
  tab = open_tab("/")
  tab.click("Remove everyone")
  tab.click("Remove them")
  for name in ["Ann", "Xan", "Bob"] { add_player(tab, name) }
  tab.type("Name of the red side", "Old Boots")
  tab.reload()
  expect text_of(tab, ".team.side-red .player strong") == "Ann | Bob"
  tab.click("Start the game")
  expect text_of(tab, ".scoreboard h2") == "Old Boots"
  expect text_of(tab, ".people strong") == "Xan | Bob | Ann"
}

test "a renamed player keeps their place and allowance, but can't take another's name" {
  tab = open_tab("/")
  tab.click("Edit Priya")
  tab.type("Name", "ivy")
  tab.click("Save")
  expect tab.is_visible("Someone already has that name. Add an initial.")
  tab.type("Name", "Pri")
  tab.click("Save")
  tab.click("Remove Uncle Raj")
  tab.click(css(".side-blue [type=radio]"))
  tab.click("Start the game")
  expect text_of(tab, ".people strong") == "Mum | Dad | Pri"
  expect text_of(tab, ".owed") == "Pri: 6 balls owed, 1 free miss"
}

test "a player can be dragged to the other side" {
  tab = open_tab("/")
  tab.resize(1200, 1200)
  tab.drag(css(".player strong", text: "Nana"), css(".player strong", text: "Priya"))
  expect text_of(tab, ".team.side-red .player strong") == "Mum | Ivy | Grandpa | Ollie"
  expect tab.texts(css(".team.side-blue .player strong")).has("Nana")
}

test "a name can't be used twice by typing its space or its accent another way" {
  tab = open_tab("/")
  add_player(tab, "Zo\u{eb}")
  add_player(tab, each("Uncle\u{a0}Raj", "Zoe\u{308}"))
  expect tab.is_visible("Someone already has that name. Add an initial.")
}

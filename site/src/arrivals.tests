// Who bats, and for how long, when people come and go.
import test_tabs { BrowserTab }
import ./test_helpers/scorer {
  add_latecomer, balls_left, dots, move_to, next_ball, sides, start_four_a_side, tap, turns,
  under_players,
}

with test_tabs

// Plays an innings' first turn, and has someone leave with one ball of it to go.
fn miss_twelfth_ball(tab: BrowserTab, name: Str) {
  dots(tab, 11)
  under_players(tab, "{name} leaves")
  dots(tab, 1)
}

fn start_chase_after(tab: BrowserTab, dot_count: Int) {
  dots(tab, dot_count)
  tab.click("Start the chase")
}

test "a grown-up or a child who is back before the turn's first ball goes in" {
  name = each("Grandpa", "Ollie")
  tab = start_four_a_side()
  miss_twelfth_ball(tab, name)
  under_players(tab, "{name} returns")
  expect turns(tab) == "Mum & Ivy | Grandpa & Ollie"
  expect next_ball(tab) == "Priya to Grandpa, with Ollie"
  expect balls_left(tab) == "12"
  start_chase_after(tab, 12)
  expect balls_left(tab) == "24"
}

test "someone who joins between turns goes in ahead of anyone's second bat" {
  tab = scorer.start_game()
  dots(tab, 24)
  add_latecomer(tab, "Jo", side: "Galahs")
  expect turns(tab) == "Mum & Ivy | Grandpa & Ollie | Nana & Jo"
  expect balls_left(tab) == "12"
  start_chase_after(tab, 12)
  expect balls_left(tab) == "36"
}

test "in the chase, a grown-up has until the last turn's first ball to be back" {
  (late_by, pair, left) = each((0, "Priya & Dad", "12"), (1, "Priya & Nana", "11"))
  tab = start_four_a_side()
  start_chase_after(tab, 24)
  miss_twelfth_ball(tab, "Dad")
  dots(tab, late_by)
  under_players(tab, "Dad returns")
  expect turns(tab) == "Nana & Uncle Raj | {pair}"
  expect balls_left(tab) == left
}

test "a pair that's chosen again keeps its ends and its bowler" {
  tab = start_four_a_side()
  dots(tab, 12)
  tab.click("Swap ends")
  under_players(tab, "Mum leaves")
  under_players(tab, "Mum returns")
  expect next_ball(tab) == "Priya to Ollie, with Grandpa"
}

test "someone who is back after the last turn began earns both sides another, while they stay" {
  tab = start_four_a_side()
  miss_twelfth_ball(tab, "Grandpa")
  dots(tab, 3)
  under_players(tab, "Grandpa returns")
  expect turns(tab) == "Mum & Ivy | Ollie & Mum | Grandpa & Ivy"
  expect balls_left(tab) == "21" and tab.is_visible("Turn 2 of 3")
  stays = each(true, false)
  if not stays {
    under_players(tab, "Grandpa leaves")
    expect turns(tab) == "Mum & Ivy | Ollie & Mum"
    expect balls_left(tab) == "9" and tab.is_visible("Turn 2 of 2")
  }

  start_chase_after(tab, if stays { 21 } else { 9 })
  expect balls_left(tab) == if stays { "36" } else { "24" }
}

test "a wide begins a turn, even if it's bowled again" {
  tab = start_four_a_side()
  miss_twelfth_ball(tab, "Grandpa")
  tap(tab, "w")
  under_players(tab, "Grandpa returns")
  expect turns(tab) == "Mum & Ivy | Ollie & Mum | Grandpa & Ivy"
  expect scorer.board(tab) == "1 | 0 | 24"
}

test "someone who joins during the first side's last turn earns both sides another" {
  tab = scorer.start_game()
  dots(tab, 26)
  add_latecomer(tab, "Jo", side: "Galahs")
  expect turns(tab) == "Mum & Ivy | Grandpa & Ollie | Nana & Mum | Jo & Ivy"
  expect balls_left(tab) == "22"
  start_chase_after(tab, 22)
  expect balls_left(tab) == "48"
}

test "ending the innings gives up a latecomer's turn, and the chase doesn't get it either" {
  tab = scorer.start_game()
  dots(tab, 26)
  add_latecomer(tab, "Jo", side: "Galahs")
  scorer.end_innings(tab)
  tab.click("Start the chase")
  expect balls_left(tab) == "26"
}

test "swapping two players takes back the turn that the first move added, until Undo" {
  tab = start_four_a_side()
  move_to(tab, "Dad", "Galahs")
  expect balls_left(tab) == "36"
  move_to(tab, "Grandpa", "Blue Wrens")
  expect balls_left(tab) == "24" and turns(tab) == "Mum & Ivy | Ollie & Dad"
  if each(true, false) {
    tab.click("Undo")
    expect balls_left(tab) == "36"
  } else {
    start_chase_after(tab, 24)
    expect balls_left(tab) == "24"
  }
}

test "someone who is swapped for one who has batted earns a turn, if they need one, and no more" {
  (rounds, left, later) = each((1, "24", "Dad & Ivy"), (2, "36", "Dad & Ivy | Grandpa & Ollie"))
  tab = start_four_a_side(rounds: rounds)
  dots(tab, 12)
  move_to(tab, "Dad", "Galahs")
  move_to(tab, "Mum", "Blue Wrens")
  expect balls_left(tab) == left and turns(tab) == "Mum & Ivy | Grandpa & Ollie | {later}"
}

test "leaving doesn't take back a grown side's turn, nor does a new allowance, but a swap does" {
  tab = start_four_a_side()
  add_latecomer(tab, "Jo", side: "Blue Wrens")
  under_players(tab, "Jo leaves")
  expect balls_left(tab) == "36"
  for button in ["Edit Dad", "Show-off", "Save"] { tab.click(button) }
  expect balls_left(tab) == "36"
  move_to(tab, "Dad", "Galahs")
  move_to(tab, "Grandpa", "Blue Wrens")
  expect balls_left(tab) == "24"
}

test "evening up the sides leaves the turns that the game started with" {
  tab = scorer.start_game()
  move_to(tab, "Nana", "Blue Wrens")
  expect balls_left(tab) == "36"
}

test "someone who crosses to the chase doesn't take the bat from one who hasn't had it" {
  tab = start_four_a_side()
  dots(tab, 24)
  move_to(tab, "Mum", each("Both sides", "Blue Wrens"))
  tab.click("Start the chase")
  expect turns(tab) == "Nana & Uncle Raj | Priya & Dad"
}

test "a gap in the chase is filled by someone who hasn't batted for either side" {
  tab = start_four_a_side()
  start_chase_after(tab, 24)
  dots(tab, 11)
  move_to(tab, "Mum", "Blue Wrens")
  under_players(tab, "Nana leaves")
  expect next_ball(tab) == "Ivy to Uncle Raj, with Dad"
}

test "someone who is moved to both sides comes last, even after a latecomer" {
  tab = scorer.start_game()
  move_to(tab, "Grandpa", "Both sides")
  add_latecomer(tab, "Jo", side: "Galahs")
  expect turns(tab) == "Mum & Ivy | Ollie & Nana | Jo & Grandpa"
}

test "a child who's in next waits for that turn, unless their balls fit in this one" {
  (bowled, ball, left) = each(
    (11, "Uncle Raj to Grandpa, with Nobody", "13"),
    (7, "Uncle Raj to Grandpa, with Nobody", "17"),
    (6, "Uncle Raj to Ivy, with Grandpa", "18"),
  )
  tab = scorer.start_with(sides("Mum, Grandpa, Ivy*", "Dad, Uncle Raj, Nana"))
  dots(tab, bowled)
  under_players(tab, "Mum leaves")
  expect (next_ball(tab), balls_left(tab)) == (ball, left)
  dots(tab, 12 - bowled)
  expect next_ball(tab) == "Nana to Ivy, with Grandpa" and balls_left(tab) == "12"
  start_chase_after(tab, 12)
  expect balls_left(tab) == "24"
}

test "a child who comes late to the first side keeps the turn that they've earned" {
  tab = scorer.start_with(sides("Mum, Grandpa, Nana", "Dad, Priya*"))
  dots(tab, 23)
  move_to(tab, "Priya", "Galahs")
  for name in ["Grandpa", "Mum"] { under_players(tab, "{name} leaves") }
  expect (next_ball(tab), balls_left(tab)) == ("Dad to Nana, with Nobody", "13")
  expect turns(tab) == "Mum & Grandpa | Nana & Mum | Priya & Nana"
}

test "a child fills a gap if no usual turn is to come" {
  tab = scorer.start_with(sides("Mum, Grandpa", "Dad, Nana"))
  start_chase_after(tab, 12)
  dots(tab, 11)
  add_latecomer(tab, "Priya", side: "Blue Wrens", is_child: true)
  under_players(tab, "Dad leaves")
  expect (next_ball(tab), balls_left(tab)) == ("Grandpa to Priya, with Nana", "6")
}

test "one child fills a gap if nobody is left in the middle, and the next waits" {
  tab = scorer.start_with(sides("Mum, Grandpa, Ivy*, Ollie*", "Dad"))
  dots(tab, 11)
  for name in ["Mum", "Grandpa"] { under_players(tab, "{name} leaves") }
  expect (next_ball(tab), balls_left(tab)) == ("Dad to Ivy, with Nobody", "18")
}

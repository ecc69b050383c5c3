// What the page says in randomly drawn games, against what then happens in them.
import test_tabs { BrowserTab, css, open_tab }
import ./rules/forecast { Forecast }
import ./rules/game { Game }
import ./rules/scorebook { Scorebook }
import ./test_helpers/drawn_games { Step, any_game }
import ./test_helpers/scorer { balls_left, choose_batter, load, put_game_away, text_of }

with test_tabs

fn book_of(steps: [Step]) -> Scorebook {
  Scorebook { setup: steps[0].before.setup, entries: steps.map(step => step.entry) }
}

// The rest is dots, and the scorer ends an innings only if it's held up.
fn finished(take book: Scorebook) -> Scorebook {
  while book.write(:ball(:runs(0))) or book.write(:close_innings) or book.write(:start_chase) {}

  book
}

test "no result hides that the sides used different numbers of balls" {
  set_time_limit(120s)
  tab = open_tab("/")
  var played_in_full = 0
  for seed in 0..40 {
    book = finished(book_of(any_game(u32(seed))))
    [first, chase] = book.replay().all_innings() else panic("there was no chase")
    used = [first, chase].map(it => it.balls.count(ball => ball.outcome is not :wide(_, true)))
    was_ended = first.was_ended_early or chase.was_ended_early
    if used[0] != used[1] and not was_ended { played_in_full += 1 }

    load(tab, book)
    totals = text_of(tab, ".totals")
    for at, side in totals.split_text(", ").list() {
      given = side.cut_text(" off ").1?.cut(' ').0.to_int()
      expect given == if was_ended or used[0] != used[1] { some(used[at]) } else { none }
    }

    tab.click("Copy the result")
    expect tab.copied()?.lines().get(1) == totals
    put_game_away(tab)
    expect text_of(tab, ".honours small") == totals
  }

  expect played_in_full >= 5
}

fn is_anyone_waiting(game: Game) -> Bool {
  :playing(_, crease) = game.stage else return false
  game.innings.players.count(it => it.can_bat_for(game.innings.side)) > crease.pair().size
}

// Books that stop where someone is waiting to go in. Few of those will be held up later, so more
// games are searched for them.
fn books_with_someone_waiting() -> List<Scorebook> {
  var books = List<Scorebook>()
  for seed in 0..200 {
    steps = any_game(u32(seed))
    stops = List.filled_by(steps.size, at => at).filter(at => is_anyone_waiting(steps[at].after))
    if seed < 20 {
      for at in stops.filter(it => it % 20 == 0) { books.push(book_of(steps[..at + 1])) }
    }

    if stops.first_where(at => not Forecast(steps[at].after).is_complete) is some(at) {
      books.push(book_of(steps[..at + 1]))
    }
  }

  books
}

// Each change of batter that the page allows, as who comes out and who goes in.
fn changes_on_offer(tab: BrowserTab) -> List<(Text, Text)> {
  var offered = List<(Text, Text)>()
  tab.click("Change batter")
  for out in tab.texts(css(".coming-out button")) {
    tab.click("{out} comes out")
    for name in tab.texts(css(".going-in button:not(:disabled)")) { offered.push((out, name)) }
  }

  tab.click("Cancel")
  offered
}

test "Change batter says just what Send in will do to Balls left" {
  set_time_limit(120s)
  tab = open_tab("/")
  var rises = 0, falls = 0, unknown = 0
  for book in books_with_someone_waiting() {
    load(tab, book)
    for (out, name) in changes_on_offer(tab) {
      was = balls_left(tab).to_int()
      choose_batter(tab, name, out)
      said = text_of(tab, "dialog [role=status] p:not(.why)")
      tab.click("Send in")
      match (was, balls_left(tab).to_int()) {
        (some(from), some(to)) => {
          expect said == if from == to { "" } else { "Balls left goes from {from} to {to}." }
          if to > from { rises += 1 }
          if to < from { falls += 1 }
        }
        else => {
          expect said == ""
          unknown += 1
        }
      }

      tab.click("Undo")
    }
  }

  expect rises >= 3 and falls >= 3 and unknown >= 3
}

// The page's state, which is saved in the browser at every change.
import json { Json }
import locale
import storage
import time
import extra/sortable
import widgets/dialog
import widgets/toasts
import ./example
import ./rules/balls { Call }
import ./rules/corrections { Correction, Delivery }
import ./rules/game { Game }
import ./rules/house_rules { HouseRules }
import ./rules/players { Player, Side, Team }
import ./rules/scorebook { Entry, Scorebook }
import ./rules/setup { Setup }
import ./words

const results_kept = 10

pub data PastGame { day: time.Date?, result: Text, totals: Text }

// `draft` is the setup for the next game, and `book` is the game that's being played.
data Saved {
  draft: Setup,
  book: Scorebook? = none,
  started_on: time.Date? = none,
  past_games: List<PastGame> = [],
}

Saved is Json

// A phone may kill the browser in the middle of an over, and `:unsent` outlasts that.
live store = storage.slot(
  "backyard-cricket",
  Saved { draft: example.family() },
  area: :unsent,
  on.outside_change: @has_just_scored = false,
)

pub live draft = @store.value.draft
pub live game = @store.value.book?.replay()
pub live past_games = @store.value.past_games
pub live is_save_unreadable = @store.is_unreadable
pub live can_undo = @store.value.book is some(book) and not book.entries.is_empty()

// Whether this tab's last tap added a ball, and the game hasn't moved since.
pub var has_just_scored = false

// A ball that's being corrected, and how things stood when Correct was pressed.
pub type Dispute { pub readonly delivery: Delivery, pub readonly game: Game, asked_about: Saved }

pub var dispute: Dispute? = none

// Asks before something is given up.
pub fn confirm(title: Str, detail: Str = "", accept: Str, is_destructive: Bool = false) -> Bool {
  claim if result { dialog.confirm returned true }

  asked_about = @store.value
  is_sure =
    await dialog.confirm(title, detail: detail, accept: accept, is_destructive: is_destructive)
  is_sure and is_still_saved(asked_about)
}

// A question may stay open while another tab plays on, so a yes counts only if what's saved is
// still what was asked about.
pub fn is_still_saved(asked_about: Saved) -> Bool {
  @store.read_again()
  if @store.value == asked_about { return true }
  toasts.show("Nothing was done, since things have changed in another tab.", kind: :warning)
  false
}

pub fn save_player(old_name: Str, player: Player) {
  @store.change(saved => saved.draft.put(old_name, player))
}

pub fn remove_player(name: Str) {
  @store.change(saved => saved.draft.players = saved.draft.everyone_but(name))
}

pub fn remove_everyone() { @store.change(saved => saved.draft.players.clear()) }

pub fn move_player(move: sortable.Move<Text>) {
  @store.change(saved => {
    move.apply(edit saved.draft.players, player => player.name)
    if edit saved.draft.players.first_where(player => player.name == move.id) is some(moved) {
      moved.team = Team.all[move.to.list]
    }
  })
}

pub fn name_side(side: Side, name: Str) {
  @store.change(saved => match side {
    :red => saved.draft.red_name = name
    :blue => saved.draft.blue_name = name
  })
}

pub fn set_bats_first(side: Side) { @store.change(saved => saved.draft.bats_first = side) }

pub fn set_rules(rules: HouseRules) { @store.change(saved => saved.draft.rules = rules) }

pub fn start_game() {
  today = locale.local_date(Clock.now())
  @store.change(saved => {
    // Another tab may have started one already.
    if saved.book is not none { return }
    saved.book = Scorebook { setup: saved.draft }
    saved.started_on = today
  })
}

pub fn write(entry: Entry) {
  is_taken =
    @store.change(saved => if edit saved.book is some(book) { book.write(entry) } else { false })
  @has_just_scored = is_taken and entry is :ball(_)
}

pub fn open_dispute(delivery: Delivery) {
  @dispute = Dispute { delivery, game: @game else return, asked_about: @store.value }
}

pub fn drop_dispute() { @dispute = none }

pub fn settle_dispute(call: Call) {
  // With `@dispute.take()` here, every tap of a long game measured a third slower.
  settled = @dispute else return
  @dispute = none
  if is_still_saved(settled.asked_about) {
    write(:correct(Correction { delivery: settled.delivery, call }))
  }
}

pub fn undo() {
  @store.change(saved => if edit saved.book is some(book) {
    book.drop_refused_tail()
    book.undo()
  })

  @has_just_scored = false
}

// Goes back to the setup. It keeps any latecomers and new allowances, and if the game was finished,
// the other side will bat first.
pub fn end_game() {
  @store.change(saved => {
    ended = saved.book.take()?.replay() else return
    saved.draft.players = ended.innings.players.map(player => Player { ..player, is_here: true })
    if not ended.is_over() { return }
    saved.draft.bats_first = ended.innings.side
    (result, totals) = (words.situation(ended), words.totals(ended))
    saved.past_games.insert(0, PastGame { day: saved.started_on, result, totals })
    saved.past_games.truncate(results_kept)
  })
}

// What the page says about a game, in the umpire's words. The rules give the reason for a refusal
// as a plain case, and it's put into words here.
import ./rules/balls { Ball, Call }
import ./rules/changes { Change }
import ./rules/corrections { Correction, Delivery, Obstacle }
import ./rules/forecast { Forecast }
import ./rules/game { Game, Note }
import ./rules/innings { Innings }
import ./rules/players { Objection, Player, Team }
import ./rules/preview { Snag }
import ./rules/rotation
import ./rules/setup { Setup }
import ./rules/wishes { Bar }

// Uses a real minus sign, which is easier to see than a hyphen.
pub fn number(value: Int) -> Text {
  if value < 0 { "−{-value}" } else { "{value}" }
}

pub fn balls(count: Int) -> Text { count.with_noun("ball", "balls") }

pub fn runs(count: Int) -> Text { count.with_noun("run", "runs") }

fn free_misses(count: Int) -> Text { count.with_noun("free miss", "free misses") }

pub fn names(people: [Text]) -> Text {
  if people.size < 2 { return people.join("") }
  "{people[..people.size - 1].join(", ")} & {people[people.size - 1]}"
}

pub fn team_name(setup: Setup, team: Team) -> Text {
  match team {
    :red => setup.name_of(:red)
    :blue => setup.name_of(:blue)
    :both => "Both sides"
  }
}

pub fn about_player(player: Player) -> Text {
  allowance = player.allowance
  var parts = List<Text>()
  if allowance.is_for_child() { parts.push("{balls(allowance.guaranteed_balls)} guaranteed") }
  if allowance.free_misses > 0 { parts.push(free_misses(allowance.free_misses)) }
  if allowance.doubles_runs { parts.push("Double runs") }
  if allowance.out_cost == :nothing { parts.push("Outs cost nothing") }
  if allowance.out_cost == :double { parts.push("Outs cost double") }
  if not player.bowls { parts.push("Doesn't bowl") }
  parts.join(" · ")
}

pub fn about_objection(objection: Objection) -> Text {
  match objection {
    :blank => "Give this player a name."
    :too_long => "That's too long for the scoreboard. Try a nickname."
    :taken => "Someone already has that name. Add an initial."
    :full => "Eleven a side is all that the yard will hold."
  }
}

pub fn about_snag(snag: Snag, setup: Setup) -> Text {
  match snag {
    :no_batter(side) => "{setup.name_of(side)} need at least one player."
    :no_bowler_to(side) => "{setup.name_of(side)} need someone to bowl to every pair."
    :unequal_balls => "One side gets more balls, since its children's don't fit in their turns."
    :takes_whole_turn(name) =>
      "{name}'s guaranteed balls fill a whole turn, so a partner won't face."
  }
}

pub fn about_ball(ball: Ball) -> Text {
  batter = ball.batter
  how_out = if batter == ball.crease.striker { "out" } else { "run out" }
  match ball.outcome {
    :hit(0, _) => "No run for {batter}."
    :hit(ran, true) => "{batter} scores {ran}, doubled to {ball.runs()}."
    :hit(ran, false) => "{batter} scores {ran}."
    :wide(_, true) => "Wide to {batter}. It's bowled again."
    :wide(_, false) => "Wide to {batter}."
    :out(0) => "{batter} is {how_out}, at no cost."
    :out(penalty) => "{batter} is {how_out}, and loses {runs(penalty)}."
    :free_miss => "Not out! {batter} uses a free miss."
  }
}

pub fn where_bowled(ball: Ball) -> Text {
  "Over {ball.over + 1}, {ball.crease.bowler} to {ball.crease.striker}"
}

pub fn shout(ball: Ball) -> Text {
  match ball.outcome {
    :hit(0, _) => "No run"
    :hit(ran, true) => "{ran} × 2"
    :hit(4, _) => "Four!"
    :hit(6, _) => "Six!"
    :hit(ran, _) => runs(ran)
    :wide(_, _) => "Wide"
    :out(_) => "Howzat!"
    :free_miss => "Not out!"
  }
}

// What's left of a batter's allowance, if anything is.
pub fn help_left(innings: Innings, name: Str) -> Text? {
  (owed, misses) = (innings.balls_owed_to(name), innings.free_misses_left(name))
  var parts = List<Text>()
  if owed > 0 { parts.push("{balls(owed)} owed") }
  if misses > 0 { parts.push(free_misses(misses)) }
  if parts.is_empty() { none } else { "{name}: {parts.join(", ")}" }
}

fn about_change(change: Change) -> Text {
  match change {
    :leave(name) => "{name} has left."
    :come_back(name) => "{name} is back."
    :join(player) => "{player.name} has joined in."
    :amend(player) => "{player.name}'s side or allowances were changed."
    :give_ball(name) => "{name} was given the ball."
    :swap_ends => "The batters swapped ends."
    :send_in(name, out) => "{name} goes in for {out}."
  }
}

// A call, as it's written on its key.
pub fn call(tapped: Call) -> Text {
  match tapped {
    :runs(ran) => "{ran}"
    :wide => "Wide"
    :out => "Out"
    :partner_run_out => "Partner run out"
  }
}

// A call, as a screen reader or the list of keys gives it.
pub fn call_in_full(tapped: Call) -> Text {
  if tapped is :runs(ran) { runs(ran) } else { call(tapped) }
}

pub fn delivery(setup: Setup, which: Delivery) -> Text {
  "delivery {which.at + 1} to {setup.name_of(which.side)}"
}

pub fn about_note(setup: Setup, note: Note) -> Text {
  match note.event {
    :change(change) => about_change(change)
    :correction(it, was) =>
      "Correction: {delivery(setup, it.delivery)} was {call(was)}, and is now {call(it.call)}."
  }
}

// What a correction will do, which is found by making it on a copy of the game.
pub fn about_correction(game: Game, correction: Correction) -> List<Text> {
  var after = copy game
  if not after.correct(correction) {
    return ["That's its call now. Choose what it should have been."]
  }

  which = correction.delivery
  (was, now) = (game.innings_with(which), after.innings_with(which))
  var lines: List<Text> = [
    about_ball(now.balls[which.at]),
    "The total for {game.setup.name_of(which.side)} {moves(was.total(), now.total())}.",
  ]

  for at, ball in now.balls {
    if at == which.at or ball.outcome == was.balls[at].outcome { continue }
    lines.push(
      if ball.is_out() {
        "Delivery {at + 1} becomes an out, and costs {ball.batter} {runs(ball.penalty())}."
      } else {
        "Delivery {at + 1} becomes a free miss for {ball.batter}."
      }
    )
  }

  match (game.target(), after.target()) {
    (none, some(target)) => lines.push("The innings ends, and the target is {number(target)}.")
    (some(from), some(to)) if from != to => lines.push("The target {moves(from, to)}.")
    else => {}
  }

  if after.is_over() {
    verb = if after.verdict() == game.verdict() { "stays" } else { "becomes" }
    lines.push("The result {verb}: {situation(after)}.")
  }

  lines
}

fn moves(from: Int, to: Int) -> Text {
  if from == to { "stays {number(from)}" } else { "goes from {number(from)} to {number(to)}" }
}

// Why some calls can't be chosen for this ball.
pub fn about_obstacle(ball: Ball, obstacle: Obstacle) -> Text {
  change = if ball.counts() {
    "A wide here would be bowled again, which alters the count of balls."
  } else {
    "This wide was bowled again, so any other call alters the count of balls."
  }

  reason = match obstacle {
    :innings_ended => "its innings has ended"
    :turn_ended => "its turn has ended"
    :over_ended => "its over has ended"
    :turn_ran_on => "its turn has no usual balls left"
  }

  "{change} It's too late for that, since {reason}. Undo can still go back there."
}

// What sending `name` in will do to Balls left, if that's known and it will move.
pub fn about_sending_in(game: Game, name: Str, out: Str) -> Text? {
  var after = copy game
  after.rearrange(:send_in(name, out))
  (was, now) = (Forecast(game), Forecast(after))
  if not was.is_complete or not now.is_complete or was.balls_left == now.balls_left { return none }
  "Balls left {moves(was.balls_left, now.balls_left)}."
}

// Why some of these people, who are waiting, can't be sent in for `out`.
pub fn about_barred(game: Game, waiting: [Text], out: Str) -> List<Text> {
  :playing(turn, crease) = game.stage else return []
  var lines = List<Text>()
  for bar in Bar.all {
    barred =
      waiting.filter(name => wishes.bar_to_sending_in(game.innings, turn, crease, name, out) == bar)
    if not barred.is_empty() {
      lines.push("{names(barred)} can't go in for {out} now. {about_bar(bar, out)}")
    }
  }

  lines
}

fn about_bar(bar: Bar, out: Str) -> Text {
  match bar {
    :would_not_fit => "The guaranteed balls wouldn't fit in what's left of this turn."
    :only_for_a_child => "This turn's balls are only for a child who's owed them."
    :called_back => "{out} would go straight back in."
  }
}

// The last thing that happened in this innings.
pub fn latest(game: Game) -> Text {
  innings = game.innings
  note =
    game.notes.last_where(it => it.side == innings.side and it.after_balls == innings.balls.size)
  if note is some(found) { return about_note(game.setup, found) }
  about_ball(innings.balls.last() else return "Tap what happens to each ball.")
}

// Whatever is unusual about the next ball, which may be nothing.
pub fn heads_up(game: Game) -> Text {
  :playing(turn, crease) = game.stage else return ""
  innings = game.innings
  last = innings.balls.last() else return ""
  var parts = List<Text>()
  if last.turn != turn { parts.push("Next in: {names(crease.pair())}.") }
  if last.over != innings.over() { parts.push("New over: {crease.bowler} bowls.") }
  if crease.partner is some(partner)
      and rotation.must_face(innings, turn, crease.striker, partner) {
    parts.push("{crease.striker} faces the rest of this turn.")
  }

  parts.join(" ")
}

// How the game stands, for the foot of the scoreboard.
pub fn situation(game: Game) -> Text {
  if game.verdict() is some(verdict) {
    :won(side, margin) = verdict else return "It's a tie"
    return "{game.setup.name_of(side)} win by {runs(margin)}"
  }

  fielding = game.setup.name_of(game.innings.side.other())
  target = game.target() else return "{fielding} bat next"
  if game.is_at_break() { return "{fielding} need {number(target)} to win" }
  needed = target - game.innings.total()
  if needed > 0 { "{runs(needed)} to win" } else { "Ahead by {1 - needed}. Now stay in!" }
}

// What End this innings will do.
pub fn about_ending(game: Game) -> Text {
  cost = "The side gives up all the balls that it has left, even a child's. Undo brings them back."
  if game.chased is not none { return cost }
  usual = game.innings.balls_for_chase()
  in_all = forecast.chase_after(game).balls_left
  extra = if in_all > usual {
    ", and {in_all - usual} more for children: {balls(in_all)} in all"
  } else {
    ""
  }

  "{cost} The chase will have {balls(usual)}{extra}."
}

// A result gives each side's balls too, if they differ or the scorer ended either innings.
pub fn totals(game: Game) -> Text {
  is_uneven = game.chased?.balls_used() != game.innings.balls_used()
  shows_balls = game.is_over() and (is_uneven or game.all_innings().any(it => it.was_ended_early))
  scores = game.all_innings().map(it => {
    total = "{game.setup.name_of(it.side)} {number(it.total())}"
    if shows_balls { "{total} off {balls(it.balls_used())}" } else { total }
  })

  scores.join(", ")
}

import ./rules/scorebook
import ./rules/stage { Positions }
import ./test_helpers/drawn_games { any_game }

// The reason that's given for refusing a change of batter, once it's been checked against the game.
fn checked_reason(game: Game, name: Text, out: Text) -> Text {
  innings = game.innings
  :playing(turn, crease) = game.stage else panic("no play")
  shown = Forecast(game).current_turn() else panic("no turn is under way")
  new_pair = crease.pair().filter(it => it != out) + [name]
  owed = new_pair.sum(it => innings.balls_owed_to(it))
  fits = owed <= shown.length - shown.balls_used

  [line] = about_barred(game, [name], out) else panic("there isn't just one reason")
  why = line.strip_prefix("{name} can't go in for {out} now. ") else panic("it names someone else")
  if why == "The guaranteed balls wouldn't fit in what's left of this turn." {
    expect not fits
    return "no room"
  }

  if why == "This turn's balls are only for a child who's owed them." {
    expect owed == 0 and shown.balls_used >= innings.usual_length(turn)
    return "for a child"
  }

  expect why == "{out} would go straight back in." and fits
  expect rotation.arrange(innings, Positions { turn, pair: new_pair }).positions()?.pair.has(out)
    == true
  "called back"
}

// Every run has these seeds, and fails if their games stop reaching one of the reasons.
test "whenever a change of batter is refused, the reason that's given is true" {
  set_time_limit(120s)
  var reasons = Set<Text>()
  for seed in 0..1000 {
    for step in any_game(u32(seed)) {
      game = step.after
      :playing(_, crease) = game.stage else continue
      for out in crease.pair() {
        for name in wishes.waiting_to_bat(game.innings, crease) {
          if not scorebook.is_allowed(game, :change(:send_in(name, out))) {
            reasons.add(checked_reason(game, name, out))
          }
        }
      }
    }
  }

  expect reasons.size == 3
}

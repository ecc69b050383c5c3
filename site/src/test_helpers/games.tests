// What the tests of the rules read from a game, with no page.
import ../rules/game { Game }

pub fn next_ball(game: Game) -> Text {
  match game.stage {
    :playing(_, crease) => "{crease.bowler} to {crease.pair().join(", with ")}"
    :held_up(_) => "held up"
    :closed => "closed"
  }
}

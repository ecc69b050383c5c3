// Who did best in a game. An award is shared if there's a tie.
import ./balls { Ball }
import ./game { Game }

pub table Feat | title: Str {
  score        | "Top score"
  wickets      | "Most wickets"
  boundaries   | "Most boundaries"
}

pub data Award { key feat: Feat, winners: List<Text>, amount: Int }

// A feat that nobody managed has no award.
pub fn of(game: Game) -> List<Award> {
  balls = game.all_innings().flat_map(innings => innings.balls)
  Feat.all.filter_map(feat => award_for(feat, balls))
}

fn award_for(feat: Feat, played: [Ball]) -> Award? {
  var amounts = Map<Text, Int>()
  for ball in played {
    (name, amount) = credit(feat, ball)
    amounts.get_or_insert(name, 0) += amount
  }

  best = try amounts.values().max()
  if best <= 0 { return none }
  Award { feat, winners: amounts.keys().filter(name => amounts[name] == best), amount: best }
}

fn credit(feat: Feat, ball: Ball) -> (Text, Int) {
  match feat {
    :score => (ball.batter, ball.runs() - ball.penalty())
    :wickets => (ball.crease.bowler, if ball.is_wicket() { 1 } else { 0 })
    :boundaries => (ball.batter, if ball.outcome is :hit(4 | 6, _) { 1 } else { 0 })
  }
}

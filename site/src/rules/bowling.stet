// Who may bowl, and who comes on next.
import ./innings { Innings }
import ./specs/places { is_free_to_bowl, nobody_can_bowl_to }

// Those who may bowl to this pair. If the fielding side has nobody, the batting side lends someone.
pub fn bowlers(innings: Innings, pair: [Text]) -> List<Text> {
  claim every name in result { not pair.has(name) and is_free_to_bowl(innings, name) }
  claim result.is_empty() == nobody_can_bowl_to(pair, innings)

  free = innings.players.filter(player => player.can_bowl() and not pair.has(player.name))
  fielders = free.filter(player => player.team.includes(innings.side.other()))
  (if fielders.is_empty() { free } else { fielders }).map(player => player.name)
}

// A new bowler is whoever has bowled the least, but not for two overs running if there's a choice.
// A tie goes to someone who plays for both sides, since they may be batting later.
pub fn choose_bowler(innings: Innings, pair: [Text], current: Text?) -> Text? {
  claim if result is some(name) { not pair.has(name) and is_free_to_bowl(innings, name) }
  claim (result is none) == nobody_can_bowl_to(pair, innings)

  choices = bowlers(innings, pair)
  if current is some(name) and choices.has(name) { return name }
  over = innings.over()
  resting = innings.balls.last_where(ball => ball.over < over)?.crease.bowler
  choices.min_by(
    name => (resting == name, innings.balls_bowled_by(name), not innings.is_on_both_sides(name))
  )
}

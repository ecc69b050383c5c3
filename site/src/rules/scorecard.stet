// An innings, added up player by player.
import fields
import ./balls { Ball }
import ./innings { Innings }

pub data BattingLine {
  key name: Text,
  balls: Int = 0,
  runs: Int = 0,
  outs: Int = 0,
  lost: Int = 0,
  net: Int = 0,
}

pub BattingLine is fields.Fields

// `runs` is all that the bowler gave away, with the wides. A run out isn't one of their `wickets`.
pub data BowlingLine {
  key name: Text,
  balls: Int = 0,
  wides: Int = 0,
  runs: Int = 0,
  wickets: Int = 0,
}

pub BowlingLine is fields.Fields

// The three figures that a total is made of.
pub data Breakdown { runs: Int, extras: Int, penalties: Int }

// A line for everyone who has been in the middle for a ball, in the order that they came in.
pub fn batting(innings: Innings) -> List<BattingLine> {
  claim add_up_to(result, innings.balls)

  var lines = Map<Text, BattingLine>()
  for at, ball in innings.balls {
    invariant add_up_to(lines.values(), innings.balls[..at])

    line_for(edit lines, ball.crease.striker).balls += if ball.is_wide() { 0 } else { 1 }
    if ball.crease.partner is some(partner) { _ = line_for(edit lines, partner) }
    line_for(edit lines, ball.batter).credit(ball)
  }

  lines.values()
}

fn line_for(edit lines: Map<Text, BattingLine>, name: Str) -> edit BattingLine {
  lines.get_or_insert(name, BattingLine { name })
}

fn BattingLine.credit(edit self, ball: Ball) {
  @runs += ball.runs()
  @lost += ball.penalty()
  @net = @runs - @lost
  if ball.is_out() { @outs += 1 }
}

spec fn add_up_to(lines: [BattingLine], balls: [Ball]) -> Bool {
  lines.sum(line => line.runs) == balls.sum(ball => ball.runs())
    and lines.sum(line => line.lost) == balls.sum(ball => ball.penalty())
    and lines.all(line => line.net == line.runs - line.lost)
}

// A line for everyone who has bowled, in the order that they came on.
pub fn bowling(innings: Innings) -> List<BowlingLine> {
  var lines = Map<Text, BowlingLine>()
  for ball in innings.balls {
    edit line = lines.get_or_insert(ball.crease.bowler, BowlingLine { name: ball.crease.bowler })
    line.runs += ball.runs() + ball.extras()
    if ball.counts() { line.balls += 1 }
    if ball.is_wide() { line.wides += 1 }
    if ball.is_wicket() { line.wickets += 1 }
  }

  lines.values()
}

pub fn breakdown(innings: Innings) -> Breakdown {
  // The scoreboard always agrees with the batters' own cards.
  claim innings.total() == result.runs + result.extras - result.penalties
  claim result.runs == batting(innings).sum(line => line.runs)
  claim result.penalties == batting(innings).sum(line => line.lost)

  // A side that was never out loses nothing.
  claim if not innings.balls.any(ball => ball.is_out()) { result.penalties == 0 }

  lines = batting(innings)
  Breakdown {
    runs: lines.sum(line => line.runs),
    extras: innings.balls.sum(ball => ball.extras()),
    penalties: lines.sum(line => line.lost),
  }
}

// An innings, added up player by player.
import fields
import ./balls { Ball }
import ./innings { Innings }

pub data BattingLine {
  key name: Text,
  balls: Int = 0,
  runs: Int = 0,
  outs: Int = 0,
  lost: Int = 0,
  net: Int = 0,
}

pub BattingLine is fields.Fields

// `runs` is all that the bowler gave away, with the wides. A run out isn't one of their `wickets`.
pub data BowlingLine {
  key name: Text,
  balls: Int = 0,
  wides: Int = 0,
  runs: Int = 0,
  wickets: Int = 0,
}

pub BowlingLine is fields.Fields

// The three figures that a total is made of.
pub data Breakdown { runs: Int, extras: Int, penalties: Int }

// A line for everyone who has been in the middle for a ball, in the order that they came in.
pub fn batting(innings: Innings) -> List<BattingLine> {
  claim add_up_to(result, innings.balls)

  // Everyone who has been in has one card, and it has their own figures and nobody else's.
  claim every line in result { is_batters_own(line, innings.balls) }
  claim every name: Text {
    result.any(line => line.name == name) == was_in(name, innings.balls)
  }

  claim every later, line in result { result[..later].all(other => other.name != line.name) }

  var lines = Map<Text, BattingLine>()
  for at, ball in innings.balls {
    invariant add_up_to(lines.values(), innings.balls[..at])
    invariant every name, line in lines {
      line.name == name and is_batters_own(line, innings.balls[..at])
    }

    invariant every name: Text { lines.has(name) == was_in(name, innings.balls[..at]) }

    line_for(edit lines, ball.crease.striker).balls += if ball.is_wide() { 0 } else { 1 }
    if ball.crease.partner is some(partner) { _ = line_for(edit lines, partner) }
    line_for(edit lines, ball.batter).credit(ball)
  }

  lines.values()
}

fn line_for(edit lines: Map<Text, BattingLine>, name: Str) -> edit BattingLine {
  lines.get_or_insert(name, BattingLine { name })
}

fn BattingLine.credit(edit self, ball: Ball) {
  @runs += ball.runs()
  @lost += ball.penalty()
  @net = @runs - @lost
  if ball.is_out() { @outs += 1 }
}

spec fn add_up_to(lines: [BattingLine], balls: [Ball]) -> Bool {
  lines.sum(line => line.runs) == balls.sum(ball => ball.runs())
    and lines.sum(line => line.lost) == balls.sum(ball => ball.penalty())
    and lines.all(line => line.net == line.runs - line.lost)
}

spec fn was_in(name: Str, balls: [Ball]) -> Bool {
  balls.any(it => it.batter == name or it.crease.striker == name or it.crease.partner == name)
}

spec fn is_batters_own(line: BattingLine, balls: [Ball]) -> Bool {
  line.runs == balls.sum(it => if it.batter == line.name { it.runs() } else { 0 })
    and line.lost == balls.sum(it => if it.batter == line.name { it.penalty() } else { 0 })
    and line.outs == balls.count(it => it.batter == line.name and it.is_out())
    and line.balls == balls.count(it => it.crease.striker == line.name and not it.is_wide())
}

// A line for everyone who has bowled, in the order that they came on.
pub fn bowling(innings: Innings) -> List<BowlingLine> {
  claim every line in result { is_bowlers_own(line, innings.balls) }
  claim every name: Text {
    result.any(line => line.name == name) == has_bowled(name, innings.balls)
  }

  claim every later, line in result { result[..later].all(other => other.name != line.name) }

  var lines = Map<Text, BowlingLine>()
  for at, ball in innings.balls {
    invariant every name, line in lines {
      line.name == name and is_bowlers_own(line, innings.balls[..at])
    }

    invariant every name: Text { lines.has(name) == has_bowled(name, innings.balls[..at]) }

    edit line = lines.get_or_insert(ball.crease.bowler, BowlingLine { name: ball.crease.bowler })
    line.runs += ball.runs() + ball.extras()
    if ball.counts() { line.balls += 1 }
    if ball.is_wide() { line.wides += 1 }
    if ball.is_wicket() { line.wickets += 1 }
  }

  lines.values()
}

spec fn has_bowled(name: Str, balls: [Ball]) -> Bool { balls.any(it => it.crease.bowler == name) }

spec fn is_bowlers_own(line: BowlingLine, balls: [Ball]) -> Bool {
  name = line.name
  line.runs == balls.sum(it => if it.crease.bowler == name { it.runs() + it.extras() } else { 0 })
    and line.balls == balls.count(it => it.crease.bowler == name and it.counts())
    and line.wides == balls.count(it => it.crease.bowler == name and it.is_wide())
    and line.wickets == balls.count(
      it => it.crease.bowler == name and it.is_out() and it.batter == it.crease.striker
    )
}

pub fn breakdown(innings: Innings) -> Breakdown {
  // The scoreboard always agrees with the batters' own cards.
  claim innings.total() == result.runs + result.extras - result.penalties
  claim result.runs == batting(innings).sum(line => line.runs)
  claim result.penalties == batting(innings).sum(line => line.lost)

  // A side that was never out loses nothing.
  claim if not innings.balls.any(ball => ball.is_out()) { result.penalties == 0 }

  lines = batting(innings)
  Breakdown {
    runs: lines.sum(line => line.runs),
    extras: innings.balls.sum(ball => ball.extras()),
    penalties: lines.sum(line => line.lost),
  }
}

// One delivery: who was in the middle, what the scorer tapped, and what that was worth.
import json { Json }
import ./players { Allowance }

// The people in the middle. A batter has no partner when nobody else on the side may go in.
pub type Crease {
  pub readonly striker: Text,
  pub readonly partner: Text?,
  pub readonly bowler: Text,
}
  // Nobody bowls to themselves or to their own partner, and nobody bats at both ends.
  claim @bowler != @striker and @partner != @bowler and @partner != @striker

pub fn Crease.new(striker: Text, partner: Text?, bowler: Text) -> Crease {
  proved require bowler != striker and partner != bowler and partner != striker

  Crease { striker, partner, bowler }
}

// The batters, with the one who is facing first.
pub fn Crease.pair(self) -> List<Text> {
  if @partner is some(partner) { [@striker, partner] } else { [@striker] }
}

pub fn Crease.has_batter(self, name: Str) -> Bool { @striker == name or @partner == name }

// Nobody can be run out at an empty end.
pub fn Crease.allows(self, call: Call) -> Bool {
  call is not :partner_run_out or @partner is not none
}

// Whose card a call goes on.
pub fn Crease.batter_for(self, call: Call) -> Text {
  if call is :partner_run_out { @partner else @striker } else { @striker }
}

pub type Runs = Int where 0 <= it <= 6

// What the scorer taps.
pub type Call = runs(Runs) | wide | out | partner_run_out
pub Call is Json

// The page offers them in this order: on the keypad, on the keyboard and for a correction.
pub const all_calls: List<Call> =
  List.filled_by(7, runs => Call.runs(runs)) + [Call.wide, :out, :partner_run_out]

// What a call comes to, once the house rules and the batter's allowance have been applied.
pub type Outcome =
  | hit(runs: Runs, is_doubled: Bool)
  | wide(extras: u8, is_bowled_again: Bool)
  | out(penalty: u8)
  | free_miss

// `batter` is whose scorecard the outcome goes on. That's the striker, unless the partner was run
// out. Turns and overs count from 0. A ball `is_added` for a child once its turn has had all its
// usual balls. It keeps the allowances of its own time, by which any correction is judged.
pub data Ball {
  turn: Int,
  over: Int,
  crease: Crease,
  batter: Text,
  outcome: Outcome,
  is_added: Bool,
  first_call: Call,
  striker_allowance: Allowance,
  partner_allowance: Allowance,
}

// The call that stands, which is `first_call` unless the ball has been corrected.
pub fn Ball.call(self) -> Call {
  match @outcome {
    :hit(runs, _) => :runs(runs)
    :wide(_, _) => :wide
    :out(_) | :free_miss => if @batter == @crease.striker { :out } else { :partner_run_out }
  }
}

pub fn Ball.runs(self) -> Int {
  :hit(runs, is_doubled) = @outcome else return 0
  if is_doubled { runs * 2 } else { runs }
}

pub fn Ball.extras(self) -> Int {
  if @outcome is :wide(extras, _) { extras } else { 0 }
}

pub fn Ball.penalty(self) -> Int {
  if @outcome is :out(penalty) { penalty } else { 0 }
}

// How far this ball moves the scoreboard.
pub fn Ball.worth(self) -> Int {
  match @outcome {
    :hit(runs, false) => runs
    :hit(runs, true) => runs * 2
    :wide(extras, _) => extras
    :out(penalty) => -Int(penalty)
    :free_miss => 0
  }
}

pub fn Ball.is_wide(self) -> Bool { @outcome is :wide(_, _) }

pub fn Ball.is_out(self) -> Bool { @outcome is :out(_) }

// A run out isn't the bowler's doing.
pub fn Ball.is_wicket(self) -> Bool { @is_out() and @batter == @crease.striker }

// Whether it used up one of the pair's balls, and one of the over's.
pub fn Ball.counts(self) -> Bool { @outcome is not :wide(_, true) }

// Whether this player had a fair chance to hit it.
pub fn Ball.was_faced_by(self, name: Str) -> Bool { @crease.striker == name and not @is_wide() }

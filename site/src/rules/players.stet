// Who is playing, for which side, and with what help.
import json { Json }
import unicode

pub const max_players = 22
pub const max_name_length = 14

pub type Side = red | blue
pub Side is Json

pub fn Side.other(self) -> Side {
  if self == :red { :blue } else { :red }
}

// With an odd number of people, one of them often plays for both sides.
pub type Team = red | blue | both
pub Team is Json

pub table Team.includes(self, side: Side) -> Bool {
  :red  | :red  => true
  :blue | :blue => true
  :both | _     => true
  _     | _     => false
}

pub type GuaranteedBalls = Int where 0 <= it <= 12
pub type FreeMisses = Int where 0 <= it <= 3

// How many times the house penalty a player pays for being out.
pub table OutCost | times: u8 {
  nothing         | 0
  usual           | 1
  double          | 2
}

pub OutCost is Json

pub data Allowance {
  guaranteed_balls: GuaranteedBalls = 0,
  free_misses: FreeMisses = 0,
  doubles_runs: Bool = false,
  out_cost: OutCost = :usual,
}

pub Allowance is Json

// To the rules, a child is anyone who has guaranteed balls.
pub fn Allowance.is_for_child(self) -> Bool { @guaranteed_balls > 0 }

// No two players have the same name, so the rest of the rules know a player by it.
pub data Player {
  key name: Text,
  team: Team,
  allowance: Allowance = Allowance {},
  bowls: Bool = true,
  is_here: Bool = true,
}

pub Player is Json

pub fn Player.can_bat_for(self, side: Side) -> Bool {
  claim result == (@is_here and (@team == :both or (@team == :red) == (side == :red)))

  @is_here and @team.includes(side)
}

pub fn Player.can_bowl(self) -> Bool { @is_here and @bowls }

pub spec fn have_own_names(everyone: [Player]) -> Bool {
  every later in 0..everyone.size {
    every earlier in 0..later { everyone[earlier].name != everyone[later].name }
  }
}

pub type Objection = blank | too_long | taken | full

// Why someone who has this name can't join the others, if they can't.
pub fn objection_to(name: Str, others: [Player]) -> Objection? {
  claim if result is none { others.all(other => other.name != name) }

  if name.is_blank() { return :blank }
  if name.char_count() > max_name_length { return :too_long }
  if others.any(other => unicode.name_key(other.name) == unicode.name_key(name)) { return :taken }
  if others.size >= max_players { return :full }
  none
}

// A page shows any run of spaces as one, so names mustn't differ only by those.
pub fn tidy_name(typed: Str) -> Text { unicode.words(typed).join(" ") }

// Someone who has no name yet, on the side that needs them more.
pub fn newcomer(others: [Player]) -> Player {
  is_red_short =
    others.count(it => it.can_bat_for(:red)) <= others.count(it => it.can_bat_for(:blue))
  Player { name: "", team: if is_red_short { :red } else { :blue } }
}

// Players for the other tests to use.
import ../rules/players { Allowance, Player, Team }

pub fn adults(team: Team, names: Str) -> List<Player> {
  names.words().list().map(name => Player { name, team })
}

pub fn child(team: Team, name: Str, guaranteed_balls: Int) -> List<Player> {
  [Player { name, team, allowance: Allowance { guaranteed_balls } }]
}

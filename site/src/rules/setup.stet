// All that's settled before a game: the sides, the batting order and the house rules.
import json { Json }
import ./house_rules { HouseRules }
import ./players { Player, Side, have_own_names }

pub data Setup {
  red_name: Text = "",
  blue_name: Text = "",
  bats_first: Side = :red,
  players: List<Player> = [],
  rules: HouseRules = HouseRules {},
}

pub Setup is Json

pub fn Setup.name_of(self, side: Side) -> Text {
  match side {
    :red => if @red_name.is_blank() { "Reds" } else { @red_name.trim() }
    :blue => if @blue_name.is_blank() { "Blues" } else { @blue_name.trim() }
  }
}

// Those who play for both sides come last for each.
pub fn Setup.batting_order(self) -> List<Player> {
  claim is_permutation(result, @players)
  claim if have_own_names(@players) { have_own_names(result) }

  @players.sorted_by(player => player.team == :both)
}

pub fn Setup.everyone_but(self, name: Str) -> List<Player> {
  @players.filter(player => player.name != name)
}

// Puts a player in place of the one called `old_name`, or else at the end of the order. It does
// nothing if the new name can't be used.
pub fn Setup.put(edit self, old_name: Str, player: Player) {
  claim if have_own_names(old @players) { have_own_names(@players) }

  if players.objection_to(player.name, @everyone_but(old_name)) is not none { return }
  match @players.find_where(other => other.name == old_name) {
    some(at) => @players[at] = player
    none => @players.push(player)
  }
}

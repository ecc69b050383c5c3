// What can happen between two balls.
import json { Json }
import ./players { Player, have_own_names }

pub type Change =
  | leave(name: Text)
  | come_back(name: Text)
  | join(Player)
  // Gives the player who has this name a new side or allowance, from the next ball on.
  | amend(Player)
  | give_ball(name: Text)
  | swap_ends
  // `name` has been waiting, and takes the place of `out`, who is batting.
  | send_in(name: Text, out: Text)

pub Change is Json

// The players after a change, or none if it makes no sense, as when someone leaves twice.
pub fn Change.applied_to(self, take everyone: List<Player>) -> List<Player>? {
  claim if result is some(after) and have_own_names(old everyone) {
    have_own_names(after) and is_all_that_changed(self, old everyone, after)
  }

  match self {
    :leave(name) | :come_back(name) => {
      is_here = self is :come_back(_)
      edit player = try everyone.first_where(it => it.name == name and it.is_here != is_here)
      player.is_here = is_here
    }
    :join(player) => {
      if players.objection_to(player.name, everyone) is not none { return none }
      everyone.push(player)
    }
    :amend(amended) => {
      edit player = try everyone.first_where(it => it.name == amended.name and it != amended)
      player = Player { ..amended, is_here: player.is_here }
    }
    :give_ball(_) | :swap_ends | :send_in(_, _) => {}
  }

  everyone
}

// Whether it moves someone to the other side, or to or from both.
pub fn Change.crosses_sides(self, everyone: [Player]) -> Bool {
  self is :amend(amended)
    and everyone.any(it => it.name == amended.name and it.team != amended.team)
}

// The change has been made, and everyone is otherwise as they were, and in the same order.
pub spec fn is_all_that_changed(change: Change, before: [Player], after: [Player]) -> Bool {
  if change is :join(newcomer) { return after == before + [newcomer] }
  after.size == before.size and every at, was in before { after[at] == as_changed(was, change) }
}

spec fn as_changed(player: Player, change: Change) -> Player {
  match change {
    :leave(name) if name == player.name => Player { ..player, is_here: false }
    :come_back(name) if name == player.name => Player { ..player, is_here: true }
    :amend(amended) if amended.name == player.name => Player { ..amended, is_here: player.is_here }
    else => player
  }
}

import avatar { Avatar }
import ../rules/players { Player }
import ../words

// A player's name, over a summary of their allowances.
pub view PlayerLabel(player: Player) {
  <div class="player" class.gone={not player.is_here}>
    <Avatar name={player.name}/>
    <div>
      <strong>{player.name}</strong>
      <small>
        if player.is_here { {words.about_player(player)} } else { "Has left" }
      </small>
    </div>
  </div>
}

// The players of a game that's under way, who may come, go and change sides.
import icons { Icon }
import ../evening
import ../rules/game { Game }
import ../rules/players { Player, Team }
import ../words
import ./player_dialog { PlayerDialog }
import ./player_label { PlayerLabel }

pub view Roster(game: Game) {
  // Someone who is joining has no name yet.
  var editing: Player? = none

  everyone = game.innings.players

  for team in Team.all {
    members = everyone.filter(player => player.team == team)
    if members.is_empty() { continue }
    <section class="roster side-{team.name}">
      <h2>{words.team_name(game.setup, team)}</h2>
      <ul class="list">
        for player in members {
          <Member player={player} is_locked={game.is_over()} on.edit={@editing = player}/>
        }
      </ul>
    </section>
  }
  if not game.is_over() {
    <button on.click={@editing = players.newcomer(everyone)}>
      <Icon name={icons.user_plus}/>
      "Add a latecomer"
    </button>
  }
  if @editing is some(player) {
    is_new = player.name.is_empty()
    <PlayerDialog
      key={player.name}
      setup={game.setup}
      player={player}
      others={if is_new { copy everyone } else { none }}
      on.save={
        evening.write(:change(if is_new { :join(value) } else { :amend(value) }))
        @editing = none
      }
      on.close={@editing = none}
    />
  }
}

view Member(player: Player, is_locked: Bool, on.edit) {
  name = player.name
  verb = if player.is_here { "Leaves" } else { "Returns" }

  <li>
    <PlayerLabel player={player}/>
    if not is_locked {
      <button class="icon ghost" aria-label="Edit {name}" on.click={on.edit()}>
        <Icon name={icons.pencil}/>
      </button>
      <button
        aria-label="{name} {verb.lower_ascii()}"
        on.click={evening.write(
          :change(if player.is_here { :leave(name) } else { :come_back(name) })
        )}
      >
        {verb}
      </button>
    }
  </li>
}

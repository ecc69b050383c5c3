// Picking the sides, before a game.
import icons { Icon }
import extra/sortable
import ../evening
import ../rules/players { Player, Side, Team }
import ../rules/setup { Setup }
import ../words
import ./player_dialog { PlayerDialog }
import ./player_label { PlayerLabel }

pub view Sides(setup: Setup) {
  // Someone who is being added has no name yet.
  var editing: Player? = none

  live lists = Team.all.map(team => setup.players.filter(player => player.team == team))
  live board =
    sortable.board(@lists, it => it.name, it => it.name, on.move: evening.move_player(value))

  <section class="panel">
    <header class="row">
      <div>
        <h2>"Who's playing"</h2>
        <p class="muted">"Drag people into batting order, or across. The sides can be uneven."</p>
      </div>
      <button class="ghost" disabled={setup.players.is_empty()} on.click={await clear()}>
        "Remove everyone"
      </button>
      <button class="primary" on.click={@editing = players.newcomer(setup.players)}>
        <Icon name={icons.user_plus}/>
        "Add a player"
      </button>
    </header>
    <div class="teams">
      for at, team in Team.all key team {
        <div class="team side-{team.name}">
          match team {
            :red => <SideHeading setup={setup} side={:red} typed={setup.red_name}/>
            :blue => <SideHeading setup={setup} side={:blue} typed={setup.blue_name}/>
            :both => <p>
              <strong>"Both sides"</strong>" An odd one out can bat and bowl for each."
            </p>
          }
          <sortable.Column board={@board} index={at} label={words.team_name(setup, team)}>
            view row(player) { <Member player={player} on.edit={@editing = player}/> }
          </sortable.Column>
        </div>
      }
    </div>
  </section>
  if @editing is some(player) {
    <PlayerDialog
      key={player.name}
      setup={setup}
      player={player}
      others={setup.everyone_but(player.name)}
      on.save={
        evening.save_player(player.name, value)
        @editing = none
      }
      on.close={@editing = none}
    />
  }
}

fn clear() {
  if await evening.confirm("Remove all the players?", accept: "Remove them", is_destructive: true) {
    evening.remove_everyone()
  }
}

view SideHeading(setup: Setup, side: Side, typed: Text) {
  <div class="heading">
    <input
      class="team-name"
      aria-label="Name of the {side.name} side"
      placeholder={setup.name_of(side)}
      maxlength="20"
      value={typed}
      on.input={evening.name_side(side, value)}
    />
    <label>
      <input
        type="radio"
        name="bats-first"
        checked={setup.bats_first == side}
        on.change={evening.set_bats_first(side)}
      />
      "Bats first"
    </label>
  </div>
}

view Member(player: Player, on.edit) {
  <div class="member">
    <PlayerLabel player={player}/>
    <button class="icon ghost" aria-label="Edit {player.name}" on.click={on.edit()}>
      <Icon name={icons.pencil}/>
    </button>
    <button
      class="icon ghost"
      aria-label="Remove {player.name}"
      on.click={evening.remove_player(player.name)}
    >
      <Icon name={icons.x}/>
    </button>
  </div>
}

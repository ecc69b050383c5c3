import extra/data_table
import ../rules/game { Game }
import ../rules/innings { Innings }
import ../rules/scorecard
import ../words

// The innings that's being played comes first.
pub view Scorecards(game: Game) {
  for innings in game.all_innings().reversed() key innings.side {
    team = game.setup.name_of(innings.side)
    <section class="scorecard side-{innings.side.name}">
      <h2>{team}</h2>
      if innings.balls.is_empty() {
        <p class="muted">"No balls have been bowled to them."</p>
      } else {
        <Batting innings={innings} team={team}/>
        <Sum innings={innings}/>
        <Bowling innings={innings} team={team}/>
      }
    </section>
  }
}

view Batting(innings: Innings, team: Str) {
  live columns = [
    column("name", "Batter"),
    column("balls", "Faced"),
    column("runs", "Runs"),
    column("outs", "Outs"),
    column("net", "Score"),
  ]
  live table = data_table.table(scorecard.batting(innings), line => line.name, @columns)

  <data_table.Table table={@table} label="{team} batting" cards={false} class="batting">
    view cell(line, field) {
      match field {
        "outs" if line.lost > 0 => "{line.outs} (−{line.lost})"
        "net" => <strong>{words.number(line.net)}</strong>
        else => "{@table.cell_text(line, field)}"
      }
    }
  </data_table.Table>
}

view Bowling(innings: Innings, team: Str) {
  live columns = [
    column("name", "Bowler"),
    column("balls", "Balls"),
    column("wides", "Wides"),
    column("runs", "Runs"),
    column("wickets", "Wkts"),
  ]
  live table = data_table.table(scorecard.bowling(innings), line => line.name, @columns)

  <data_table.Table table={@table} label="Bowling to {team}" cards={false} class="bowling"/>
}

// Shows the working, for whoever doubts the total.
view Sum(innings: Innings) {
  parts = scorecard.breakdown(innings)

  <p class="sum">
    "{words.runs(parts.runs)} + {parts.extras.with_noun("extra", "extras")}"
    " − {parts.penalties} for outs = "
    <strong>{words.number(innings.total())}</strong>
  </p>
}

// A scorecard stays in the order of play. Without sort buttons, all its columns fit on a phone.
fn column(field: Str, label: Str) -> data_table.Column {
  data_table.column(field, label, sortable: false)
}

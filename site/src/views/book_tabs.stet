// The pages of the scorebook, which lie beside the keypad, or below it on a phone.
import widgets/tabs
import ../rules/forecast { Forecast }
import ../rules/game { Game }
import ./commentary { Commentary }
import ./roster { Roster }
import ./scorecards { Scorecards }
import ./turns { Turns }

table Tab | label: Str {
  turns   | "Turns"
  scores  | "Scores"
  balls   | "Balls"
  players | "Players"
}

pub view BookTabs(game: Game, forecast: Forecast) {
  var open = Tab.turns

  <div class="panel">
    <tabs.Tabs
      id="book"
      aria-label="Scorebook"
      items={Tab.all}
      selected={@open}
      on.select={@open = value}
    >
      view label(tab) { {tab.label} }
    </tabs.Tabs>
    <tabs.Panel id="book" class="sections">
      match @open {
        :turns => <Turns game={game} forecast={forecast}/>
        :scores => <Scorecards game={game}/>
        :balls => <Commentary game={game}/>
        :players => <Roster game={game}/>
      }
    </tabs.Panel>
  </div>
}

import locale
import ../evening { PastGame }

pub view Honours(games: [PastGame]) {
  <section class="panel honours">
    <h2>"Recent results"</h2>
    <ol class="list">
      for at, game in games key at {
        <li>
          <div><strong>{game.result}</strong><small>{game.totals}</small></div>
          if game.day is some(day) { <span class="muted">{locale.date(day)}</span> }
        </li>
      }
    </ol>
  </section>
}

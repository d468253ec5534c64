// The key to Compare: which change it's about, and the land that this has won and lost.
import ../play
import ../rules/diary { Deed }
import ../rules/effect { Effect, hectares }
import ../rules/weather
import ../rules/world { ticks_per_season }

pub view Comparison() {
  live effect = play.history.other_world()
    .map(other => Effect.between(play.world.shore.ground, other.shore.ground))
  act = play.history.diary.first_acts().last() else return

  <section class="panel key" aria-label="Comparison">
    <p>"Your {noun(act.deed)}, {weather.date(act.ticks / ticks_per_season)}"</p>
    <dl>
      <Area label="Gained" cells={@effect?.gained} class="gained"/>
      <Area label="Forgone" cells={@effect?.forgone} class="forgone"/>
    </dl>
    <p class="waterline">"The coast without it"</p>
  </section>
}

view Area(label: Str, cells: Size?, ...div) {
  <div ...><dt>{label}</dt><dd>{cells.map(hectares) else "…"}</dd></div>
}

table noun(deed: Deed) -> Str {
  :turn(_)        => "swell"
  :headland(_, _) => "headland"
  :jetty(_, _)    => "jetty"
  :river(_)       => "river"
  :barge(_)       => "barge"
}

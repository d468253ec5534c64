// The title, the date and the news from the coast.
import ../play
import ../rules/weather

pub view Almanac() {
  live season = play.world.season()
  live lagoons = play.world.waves.waters.lagoons
  live is_starved = not play.world.rivers.any(river => river.is_supplying(play.world.waves))

  <header class="almanac">
    <h1>"Ridges Along the Shore"</h1>
    <p class="date">{weather.date(@season)}</p>
    <p class="news">
      if @lagoons > 0 { <span>{@lagoons.with_noun("lagoon", "lagoons")}</span> }
      if weather.has_gales(@season) { <span>"Gales swing the waves toward the north"</span> }
      if @is_starved {
        <span>"No waves reach a river, so its sand stays upstream"</span>
      }
    </p>
  </header>
}

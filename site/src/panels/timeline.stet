// The slider that turns back the years, with its marks for the gales and the walker's changes.
import icons { Icon }
import ../hand
import ../keeper
import ../play
import ../rules/weather
import ../rules/world { ticks_per_season }

pub view Timeline() {
  live stop = play.history.stop()
  live last_stop = play.history.last_stop()

  // The browser would ignore a key that leads to the stop that the slider is on, though a replay
  // may have gone on from it.
  fn press_key(event: KeyEvent) {
    if event.ctrl or event.alt or event.meta { return }

    is_past_stop = @stop < @last_stop and play.history.goal().ticks % ticks_per_season > 0
    play.go_to(match event.key {
      "Home" => 0
      "End" => @last_stop
      "ArrowLeft" | "ArrowDown" => if is_past_stop { @stop } else { @stop - 1 }
      "ArrowRight" | "ArrowUp" => @stop + 1
      else => return
    })

    event.prevent_default()
  }

  <div class="panel buttons timeline" role="group" aria-label="History">
    <div class="track">
      <Marks last_stop={@last_stop}/>
      <input
        type="range"
        aria-label="Timeline"
        title="Blue marks the gales, and gold your changes."
        aria-valuetext={if @stop == @last_stop { "latest moment" } else { weather.date(@stop) }}
        min="0"
        max={@last_stop}
        value={@stop}
        on.input={play.go_to(value)}
        on.pointerdown={if event.button == 0 { play.go_to(@stop) }}
        on.keydown={press_key(event)}
      />
    </div>
    <button
      class="ghost"
      aria-keyshortcuts="Control+Z Meta+Z"
      disabled={not play.has_changes}
      on.click={hand.take_back()}
    >
      <Icon name={icons.undo_2}/>
      "Take back"
    </button>
    <label class="compare">
      <input
        type="checkbox"
        role="switch"
        disabled={not play.has_changes}
        checked={play.history.is_comparing}
        on.change={play.set_comparing(checked)}
      />
      "Compare"
    </label>
  </div>
}

// These are measured in seasons.
view Marks(last_stop: Int) {
  live seasons = play.history.furthest_season() + 1
  live changes = play.history.diary.first_acts().map(act => F64(act.ticks) / F64(ticks_per_season))

  <svg viewBox="0 0 {last_stop} 24" preserveAspectRatio="none" aria-hidden="true">
    <rect class="years" y="10" width={last_stop} height="4"/>
    for season in 0..@seasons if weather.has_gales(season) {
      <rect class="gale" x={season} y="8" width="1" height="8"/>
    }
    for k, season in @changes key k {
      <line class="change" x1={season} x2={season} y1="1" y2="23"/>
    }
  </svg>
}

// Says what the page is busy with.
pub view CatchingUp() {
  <div class="catching-up" role="status">
    if not play.history.is_at_goal() {
      goal = weather.date(play.history.goal().ticks / ticks_per_season)
      <p class="hint">"Catching up to the {goal}. You can draw again then."</p>
    } else if play.history.is_behind() {
      <p class="hint">"Catching up…"</p>
    }
  </div>
}

// This isn't a toast, since it has to stay for as long as it's true.
pub view OtherTab() {
  <div class="other-tab" role="alert">
    if keeper.is_anothers_kept {
      <p>
        "Another tab's history is the kept one. A reload opens it, and a change here replaces it."
      </p>
    }
  </div>
}

// A compass whose arrow is the swell, or where she's turning it to. The faint needle shows how this
// season's weather has turned it.
import vectors { vec2 }
import ../play
import ../rules/weather
import ../steering

pub view Dial() {
  var is_held = false
  live bearing = whole_degrees(play.world.swell)

  fn aim(event: PointerEvent) {
    if @is_held {
      steering.send_swell(vec2(event.x - event.width / 2.0, event.y - event.height / 2.0))
    }
  }

  fn let_go() {
    @is_held = false
    steering.follow_aim()
  }

  // A key that's held down is one change, as a drag is. With Alt, Ctrl or Cmd it's the browser's,
  // but she may let go of that and hold on to the arrow.
  fn press_key(event: KeyEvent) {
    turn = turn_for(event.key) else return
    if not event.repeat { play.end_change() }
    if event.ctrl or event.alt or event.meta { return }

    steering.turn_swell(F64(whole_degrees(steering.aim) + turn))
  }

  <div class="panel dial">
    <div
      role="slider"
      tabindex="0"
      aria-label="Bearing of the swell"
      aria-valuemin="0"
      aria-valuemax="359"
      aria-valuenow={@bearing}
      on.pointerdown={
        @is_held = event.button == 0
        if @is_held { play.end_change() }
        aim(event)
      }
      on.pointermove={aim(event)}
      on.pointerup={let_go()}
      on.pointercancel={let_go()}
      on.keydown={press_key(event)}
      on.keyup={steering.follow_aim()}
    >
      <Compass swell={steering.aim} waves={weather.bearing(play.world.swell, play.world.season())}/>
    </div>
    <p>"Swell from {compass_point(@bearing)}"</p>
  </div>
}

view Compass(swell: F64, waves: F64) {
  <svg viewBox="-50 -50 100 100" aria-hidden="true">
    <circle class="rim" r="47"/>
    for tick in 1..16 {
      <line
        class="tick"
        y1="-47"
        y2={if tick % 4 == 0 { -39 } else { -43 }}
        transform="rotate({F64(tick) * 22.5})"
      />
    }
    <text y="-35">"N"</text>
    <path class="needle" d="M0 -34V36M-4 30L0 36L4 30" transform="rotate({waves})"/>
    <path
      class="arrow"
      d="M0 -8V34M-9 24L0 34L9 24M-15 -19Q0 -11 15 -19M-11 -28Q0 -22 11 -28"
      transform="rotate({swell})"
    />
  </svg>
}

table turn_for(key: Str) -> Int? {
  "ArrowRight" or "ArrowUp"  => 5
  "ArrowLeft" or "ArrowDown" => -5
  else                       => none
}

fn whole_degrees(bearing: F64) -> Int { bearing.round().to_int_clamped(0, 360) % 360 }

fn compass_point(bearing: Int) -> Str {
  points = "N NNE NE ENE E ESE SE SSE S SSW SW WSW W WNW NW NNW".words().list()
  points[(bearing * 16 + 180) / 360 % 16]
}

expect [0, 12, 281, 315, 355].map(compass_point) == ["N", "NNE", "W", "NW", "N"]

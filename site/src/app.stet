// The page: it finds a GPU, moves the world on, and draws it on each frame.
import browser
import gpu
import graphics
import widgets/toasts { ToastList }
import widgets/tooltips { Tooltips }
import ./changes
import ./hand
import ./keeper
import ./paint/scene { Scene }
import ./panels/almanac { Almanac }
import ./panels/comparison { Comparison }
import ./panels/dial { Dial }
import ./panels/ledger { Ledger }
import ./panels/pace { Pace }
import ./panels/timeline { CatchingUp, OtherTab, Timeline }
import ./panels/toolbar { Sketch, Toolbar }
import ./play

// Watching never costs her a kept history. Only a change, Take back, New coast or Undo may replace
// one that another tab has kept. `keep_unless_anothers` and `keep_if_still_ours` each claim that
// they look first.
claim never uses Storage.set except [keeper.keep_even_over_anothers]

claim never uses keeper.keep_even_over_anothers except [
  changes.make,
  play.take_back,
  hand.start_coast,
  keeper.keep_unless_anothers,
  keeper.keep_if_still_ours,
]

var screen: HTMLCanvasElement? = none
var has_gpu: Bool? = none

// A browser may take its GPU away, as after a long sleep, and then have none for a while.
task find_gpu {
  loop {
    @has_gpu = await gpu.start()
    if @has_gpu == true {
      await gpu.lost()
      @has_gpu = none
    }

    await sleep(2s)
  }
}

task animate {
  run while play.is_ready and @has_gpu == true and @screen is some(canvas)

  var scene = Scene(play.world), jumps_seen = play.jumps
  var last_frame = await Window.next_frame()
  loop {
    now = await Window.next_frame()

    // A hidden tab gets no frames, so the gap is limited.
    seconds = min((now - last_frame) / 1000.0, 0.25)
    last_frame = now
    play.pass_time(seconds)

    graphics.resize_to_display(canvas)
    if replace(edit jumps_seen, play.jumps) != play.jumps { scene.jump_to(play.world) }
    scene.update(play.world, F32(seconds), hand.season_underfoot)
    scene.compare_with(play.history.other_world())
    scene.draw(play.world, canvas, hand.shown.camera())
  }
}

view Page() {
  <main class="dark" on.keydown={hand.press_shortcut(event)}>
    <canvas
      role="application"
      tabindex="0"
      aria-label="A map of a coast, where waves build a sand spit ridge by ridge."
      on.mount={@screen = element}
      on.pointerdown={hand.press(event)}
      on.pointermove={hand.move(event)}
      on.pointerup={hand.lift(event)}
      on.pointercancel={hand.cancel(event)}
      on.wheel={hand.turn_wheel(event)}
      on.keydown={hand.press_key(event)}
      on.keyup={hand.lift_key(event)}
      on.blur={hand.lose_focus()}
      on.contextmenu={event.prevent_default()}
    ></canvas>
    <Sketch/>
    <div class="overlay">
      <Almanac/>
      <Ledger/>
      if play.history.is_comparing { <Comparison/> }
      <Dial/>
      <Toolbar/>
      <Timeline/>
      <Pace/>
      <CatchingUp/>
      <OtherTab/>
    </div>
    <ToastList/>
    <Tooltips/>
    if @has_gpu == false { <p class="no-gpu">"This page needs WebGPU."</p> }
  </main>
}

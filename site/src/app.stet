// The page: it finds a GPU, moves the world on, and draws it on each frame.
import browser
import gpu
import graphics
import shading { Camera2d, vec2 }
import widgets/tooltips { Tooltips }
import ./paint/scene { Scene }
import ./paint/terrain { map_size }
import ./panels/almanac { Almanac }
import ./panels/ledger { Ledger }
import ./panels/pace { Pace }
import ./play

var screen: HTMLCanvasElement? = none
var has_gpu: Bool? = none

// A browser may take its GPU away, as after a long sleep, and then have none for a while.
task find_gpu {
  loop {
    @has_gpu = await gpu.start()
    if @has_gpu == true {
      await gpu.lost()
      @has_gpu = none
    }

    await sleep(2s)
  }
}

task animate {
  run while @has_gpu == true and @screen is some(canvas)
  restart on play.worlds_begun

  var scene = Scene(play.world)
  var last_frame = await Window.next_frame()
  loop {
    now = await Window.next_frame()

    // A hidden tab gets no frames, so the gap is limited.
    seconds = min((now - last_frame) / 1000.0, 0.25)
    last_frame = now
    play.pass_time(seconds)

    graphics.resize_to_display(canvas)
    window = vec2(F32(canvas.width), F32(canvas.height))
    size = window * min(map_size.x / window.x, map_size.y / window.y)
    scene.update(play.world, F32(seconds))
    scene.draw(play.world, canvas, Camera2d { top_left: (map_size - size) / 2, size })
  }
}

view Page() {
  <main class="dark">
    <canvas
      role="img"
      aria-label="A map of a coast, where waves build a sand spit ridge by ridge."
      on.mount={@screen = element}
    ></canvas>
    <div class="overlay">
      <Almanac/>
      <Ledger/>
      <Pace/>
    </div>
    <Tooltips/>
    if @has_gpu == false { <p class="no-gpu">"This page needs WebGPU."</p> }
  </main>
}

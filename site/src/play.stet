// The world that's on the page, and the passing of its time.
import widgets/toasts
import ./rules/grid { Point }
import ./rules/world { RiverRefusal, World, most_rivers, ticks_per_season }

const ticks_per_second = 30.0

// The page opens on a spit that's already growing.
const head_start_seasons = 24

pub table Speed | label: Str | factor: F64 {
  paused        | "Pause"    | 0.0
  normal        | "Play"     | 1.0
  fast          | "Fast"     | 5.0
}

pub var speed = Speed.normal

// This counts the worlds, so that the page can tell when there's a new one to draw.
pub var worlds_begun = 1

pub var world = World(:bay)
var ticks_due = 0.0

// Only the first world has a head start, and it isn't drawn until that's over.
pub live is_ready = @worlds_begun > 1 or @world.season() >= head_start_seasons

// This goes a season at a time. All at once, it would hold up the page's load on a busy machine.
task take_head_start {
  run while not @is_ready

  loop {
    await sleep(1ms)
    for _ in 0..ticks_per_season { @world.tick() }
  }
}

pub fn set_speed(chosen: Speed) { @speed = chosen }

// Returns the world that was on the page.
pub fn switch_to(take next: World) -> World {
  @worlds_begun += 1
  replace(edit @world, next)
}

pub fn turn_swell(bearing: F64) {
  @world.turn_swell(bearing - (bearing / 360.0).floor() * 360.0)
}

// Turns the swell so that it travels this way.
pub fn send_swell(heading: Point) { turn_swell((-heading.x).atan2(heading.y).to_degrees()) }

pub fn add_headland(from: Point, to: Point) { @world.add_headland(from, to) }

pub fn add_jetty(from: Point, to: Point) { @world.add_jetty(from, to) }

pub fn add_river(line: [Point]) {
  @world.add_river(line) catch RiverRefusal(refusal) {
    match refusal {
      :all_at_sea => toasts.show("A river has to start on land.")
      :too_many => toasts.show("This coast has room for only {most_rivers} rivers.")
    }
  }
}

pub fn pass_time(seconds: F64) {
  @ticks_due += seconds * ticks_per_second * @speed.factor
  while @ticks_due >= 1.0 {
    @world.tick()
    @ticks_due -= 1.0
  }
}

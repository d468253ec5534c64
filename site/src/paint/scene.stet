// Draws a world. A Scene only holds what the GPU needs, so a new one can always be made from the
// world if the browser takes its GPU away.
import browser
import graphics { Frame }
import shading { Camera2d, Rgb, Vec2, black, saturate, smoothstep }
import ../rules/world { World, ticks_per_season }
import ../rules/weather
import ./birds
import ./channels { Channels }
import ./chart { Chart }
import ./dunes
import ./grains
import ./headland
import ./jetties
import ./light
import ./pines
import ./sea
import ./swell { Swell }
import ./terrain { Terrain }
import ./tints

// `time` is in seconds, and `now` is the time that's shown, in seasons. `gloom` rises to 1.0 in a
// gale. `other` is the coast that this one is being compared with.
pub type Scene {
  terrain: Terrain,
  other: Terrain,
  chart: Chart,
  channels: Channels,
  swell: Swell,
  waves_seen: (Int, F64),
  time: F32 = 0,
  now: F32 = 0,
  gloom: F32 = 0,
  is_looking_back: Bool = false,
  is_comparing: Bool = false,
}

pub fn Scene.new(world: World) -> Scene {
  Scene {
    terrain: Terrain(),
    other: Terrain(),
    chart: Chart(),
    channels: Channels(world.rivers),
    swell: Swell(world.waves),
    waves_seen: world.waves_version(),
  }
}

// Forgets the last world, for one that hasn't simply grown from it. The birds and the clouds fly
// on.
pub fn Scene.jump_to(edit self, world: World) {
  (@chart, @channels, @swell) = (Chart(), Channels(world.rivers), Swell(world.waves))
  @waves_seen = world.waves_version()
  @gloom = if weather.has_gales(world.season()) { 1 } else { 0 }
}

// Catches up with the world, `seconds` after the last frame. With a `past_season`, the ridges are
// shown as they were at its end.
pub fn Scene.update(edit self, world: World, seconds: F32, past_season: Int?) {
  @time += seconds
  @gloom =
    saturate(@gloom + (if weather.has_gales(world.season()) { seconds } else { -seconds }) * 0.6)
  @now = past_season.map(season => F32(season + 1)) else (F32(world.ticks) / F32(ticks_per_season))
  @is_looking_back = past_season is not none
  @terrain.update(world.shore.ground)
  @chart.update(world.shore.ridges, world.season())
  if replace(edit @waves_seen, world.waves_version()) != world.waves_version() {
    @swell.change_to(world.waves)
    @channels = Channels(world.rivers)
  }

  @swell.pass_time(seconds)
}

pub fn Scene.compare_with(edit self, other: read World?) {
  @is_comparing = other is not none
  if other is some(world) { @other.update(world.shore.ground) }
}

pub fn Scene.draw(self, world: World, canvas: HTMLCanvasElement, camera: Camera2d) {
  frame = Frame.new(canvas)
  pixel_size = camera.size.y / F32(frame.height)
  frame.render_to_screen(black, (edit pass) => {
    pass.camera = camera
    pass.fill(pixel => @map_color(pixel.position_2d(), pixel_size))
    grains.draw(edit pass, world.shore)
    birds.draw_swans(edit pass, @terrain, @swell, @time)
    jetties.draw(edit pass, world.jetties)
    pines.draw(edit pass, @terrain, @chart, @channels, @now, pixel_size)
    if @is_comparing {
      pass.fill_with_alpha(
        :alpha,
        pixel => tints.color(pixel.position_2d(), @terrain, @other, pixel_size),
      )
    }

    birds.draw_gulls(edit pass, @time)
    pass.fill_with_alpha(
      :multiply,
      pixel => light.under_clouds(pixel.position_2d(), @time, @gloom).opaque(),
    )
  })
}

fn Scene.map_color(self, point: Vec2, pixel_size: F32) -> Rgb {
  site = @terrain.at(point)
  surface = @swell.at(point, site.inland, @time)
  (land, rock) = (cover(site.fullness, pixel_size), cover(site.rock, pixel_size))

  var color = black
  if land < 1 { color = sea.color(point, site, surface, @time) }
  if land > 0 and rock < 1 {
    var sand = dunes.color(point, site, @chart, @now)
    if @is_looking_back {
      sand = dunes.look_back(sand, point, @chart, @now, pixel_size)
    }

    color = color.mix(sand, land)
  }

  if rock > 0 {
    color = color.mix(headland.color(point, site, @terrain), rock)
  }

  color.mix(@channels.paint_over(color, point, @time), smoothstep(0.35, 0.55, site.fullness))
}

// How much of a pixel is above the water, where the ground has this level.
fn cover(level: F32, pixel_size: F32) -> F32 { smoothstep(-0.2, 0.2, (level - 0.5) / pixel_size) }

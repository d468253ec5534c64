// Pines. A seed lies waiting in every part of the map, and sprouts if it finds itself on the crest
// of an old ridge. So the forest has no state of its own, and stands in the ridges' own rows.
import graphics { RenderPass }
import shading { Quad, Rgba, Vec2, Vec4, fract, random, smoothstep, srgb, vec2 }
import ../rules/grid
import ./channels { Channels }
import ./chart { Chart }
import ./terrain { Terrain }

const seeds_per_cell = 2
const columns = grid.width * seeds_per_cell
const seed_count = columns * grid.height * seeds_per_cell

// The age, in seasons, at which a ridge gets its first pines.
const first_sprouts: F32 = 10

const sunlit = srgb(0x5c9450)
const shaded = srgb(0x143c31)
const shadow = srgb(0x16302c)

// `at` is a place on the tree's picture, where its foot is (0, 0) and its top is (0, -1).
data Sprig { at: Vec2, height: F32, tint: F32 }

// A triangle that holds a tree and its shadow.
const corners = [vec2(0, -1.4), vec2(-0.65, 0.4), vec2(1.1, 0.4)]

// The seeds are numbered from north to south, so nearer trees cover those behind them.
pub fn draw(
  edit pass: RenderPass,
  terrain: Terrain,
  chart: Chart,
  channels: Channels,
  now: F32,
  pixel_size: F32,
) {
  camera = pass.camera
  pass.draw(
    :triangles,
    seed_count * 3,
    1,
    :alpha,
    (vertex, _) => {
      (seed, at) = (u32.wrap(vertex) / 3, corners[u32.wrap(vertex) % 3])
      foot = place(seed)
      height = height_of(seed, foot, terrain, chart, now)
      if height < 0.05 or channels.nearness(foot) > 0.1 { return none }
      (
        camera.project(foot + (at + vec2(0, 0.3)) * height),
        Sprig { at, height, tint: luck(seed, 4) },
      )
    },
    (_, sprig, _) => sprig.color(pixel_size),
  )
}

// One of a seed's random numbers.
fn luck(seed: u32, which: u32) -> F32 { random(seed *% 8 +% which) }

fn place(seed: u32) -> Vec2 {
  (vec2(F32(seed % columns), F32(seed / columns)) + vec2(luck(seed, 0), luck(seed, 1)))
    / F32(seeds_per_cell)
}

fn height_of(seed: u32, foot: Vec2, terrain: Terrain, chart: Chart, now: F32) -> F32 {
  (site, dune) = (terrain.at(foot), chart.dune_at(foot, now))
  if dune.crest < 0.7 or site.fullness < 0.82 or site.rock > 0.42 { return 0 }
  seasons_grown = dune.age - first_sprouts - luck(seed, 2).powi(2) * 22
  smoothstep(0, 6, seasons_grown) * (0.8 + luck(seed, 3) * 0.4)
}

fn Sprig.color(self, pixel_size: F32) -> Rgba {
  blur = pixel_size / @height * 0.6
  from_top = @at.y + 1
  half_width = from_top * 0.3 + fract(from_top * 3) * 0.12
  crown = smoothstep(-blur, blur, min(half_width - @at.x.abs(), min(-@at.y, from_top)))
  sun = smoothstep(0.12, -0.25, @at.x) * (0.45 + @tint * 0.55)
  cast = smoothstep(0.5, 0.25, ((@at - vec2(0.3, 0.06)) * vec2(1, 1.9)).length()) * 0.4
  shadow.mix(shaded.mix(sunlit, sun), crown).with_alpha(max(crown, cast))
}

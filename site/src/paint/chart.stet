// A fine map of the ridges. Each piece is drawn on it once, when its season ends.
import gpu
import graphics { Sampler, Texture }
import math { tau }
import shading {
  Quad, Rgba, Vec2, Vec4, cos, floor, log2, mix, rgba, smoothstep, transparent, vec2, vec4,
}
import ../rules/grid
import ../rules/ground { full }
import ../rules/ridges { Piece, Ridges }
import ../rules/squares { Corners }
import ./terrain { map_size }

const pixels_per_cell = 8
const width = grid.width * pixels_per_cell
const height = grid.height * pixels_per_cell

// Crests that lie closer than about this many cells can't be told apart.
const least_spacing: F32 = 1.6

// `dates` has the moment at which each pixel rose from the sea, in seasons, or 0.0 if it hasn't.
// `relief` is worked out from that, and its ages are as of the start of `season`.
pub type Chart { dates: Texture, relief: Texture, pieces_drawn: Size = 0, season: F32 = 0 }

// `crest` runs from 0.0 in a hollow to 1.0 on top of a ridge, and `age` is in seasons.
pub data Dune { crest: F32, age: F32 }

// A channel of the relief has only three digits, so an age takes two: eras, and what's left over.
const seasons_per_era: F32 = 64

fn Dune.texel(self) -> Rgba {
  eras = floor(@age / seasons_per_era + 0.5)
  rgba(@crest, eras, @age - eras * seasons_per_era, 1)
}

// The dune in a texel of the relief, some seasons after that was worked out.
fn Dune.of(texel: Rgba, seasons_later: F32) -> Dune {
  Dune { crest: texel.r, age: texel.g * seasons_per_era + seasons_later * texel.a + texel.b }
}

// A Piece, in numbers that suit a shader.
data Patch { middle: Vec2, season: F32, before: Vec4, after: Vec4, rock: Vec4 }

pub fn Chart.new() -> Chart {
  Chart {
    dates: graphics.create_writable_texture(width, height, :r32_float),
    relief: graphics.create_writable_texture(width, height),
  }
}

pub fn Chart.update(edit self, ridges: Ridges, season: Int) {
  if ridges.pieces.size == @pieces_drawn { return }
  patches = gpu.Buffer.of(ridges.pieces[@pieces_drawn..].map(piece => Patch(piece)))
  (@pieces_drawn, @season) = (ridges.pieces.size, F32(season))

  @dates.redraw(none, (edit pass) => {
    pass.camera = terrain.whole_map
    pass.draw_quads(
      patches,
      :replace,
      patch => Quad.square(patch.middle, 0.5),
      (pixel, patch) => patch.date_at(pixel.uv),
    )
  })

  (dates, now) = (@dates, @season)
  @relief.fill((x, y) => relief_at(dates, x, y, now))
}

// `now` is in seasons.
pub fn Chart.dune_at(self, point: Vec2, now: F32) -> Dune {
  Dune.of(@relief.sample(point / map_size), now - @season)
}

pub fn Chart.slope_at(self, point: Vec2) -> Vec2 {
  (across, down) = (vec2(0.15, 0), vec2(0, 0.15))
  vec2(
    @crest_at(point + across) - @crest_at(point - across),
    @crest_at(point + down) - @crest_at(point - down),
  ) / 0.3
}

// How much of the ground within `radius` of a point had become a ridge by this time.
pub fn Chart.share_risen(self, point: Vec2, radius: F32, then: F32) -> F32 {
  var share: F32 = 0
  for offset in [vec2(1, 0.4), vec2(-0.4, 1), vec2(-1, -0.4), vec2(0.4, -1)] {
    share += smoothstep(0, 0.05, @dune_at(point + offset * radius, then).age) / 4
  }

  share
}

fn Chart.crest_at(self, point: Vec2) -> F32 { @relief.sample(point / map_size).r }

fn Patch.new(piece: Piece) -> Patch {
  Patch {
    middle: grid.center(piece.square).to_f32() + 0.5,
    season: F32(piece.season),
    before: as_vector(piece.before),
    after: as_vector(piece.after),
    rock: as_vector(piece.rock),
  }
}

fn as_vector(corners: Corners) -> Vec4 {
  Corners { top_left, top_right, bottom_left, bottom_right } = corners
  vec4(F32(top_left), F32(top_right), F32(bottom_left), F32(bottom_right)) / F32(full)
}

fn Patch.date_at(self, uv: Vec2) -> Rgba? {
  (before, after) = (blend(@before, uv), blend(@after, uv))
  if not (before < 0.5 <= after) or blend(@rock, uv) >= 0.5 { return none }
  rgba(@season + (0.5 - before) / (after - before), 0, 0, 1)
}

fn blend(corners: Vec4, uv: Vec2) -> F32 {
  mix(mix(corners.x, corners.y, uv.x), mix(corners.z, corners.w, uv.x), uv.y)
}

// Where the coast moved slowly, ridges run together. There only every second crest stands out, or
// every fourth, as a map leaves out contours on a steep hill.
fn relief_at(dates: Texture, x: Size, y: Size, now: F32) -> Rgba {
  date = dates.load(x, y).r
  if date == 0 { return transparent }

  thinning = log2(max(seasons_per_cell(dates, x, y) * least_spacing, 1))
  period = F32(2).pow(floor(thinning))
  turns = (date - 0.5) / period
  wave =
    mix(cos(turns * tau), cos(turns * tau / 2), smoothstep(0.2, 0.8, thinning - floor(thinning)))
  Dune { crest: wave * 0.5 + 0.5, age: now - date }.texel()
}

// How fast the date changes around a pixel. This averages logarithms, so that one long gap in the
// record, where a new beach was laid against an old one, counts for little.
fn seasons_per_cell(dates: Texture, x: Size, y: Size) -> F32 {
  date = dates.load(x, y).r
  var sum: F32 = 0, count: F32 = 0.001
  for (across, down) in ring {
    other = dates.load(x + across, y + down).r
    if other == 0 { continue }
    sum += log2((other - date).abs() + 1)
    count += 1
  }

  (F32(2).pow(sum / count) - 1) * 1.7
}

// Twelve pixels that are about a cell away.
const ring: [(i8, i8); _] = [
  (8, 0), (7, 4), (4, 7), (0, 8), (-4, 7), (-7, 4), (-8, 0), (-7, -4), (-4, -7), (0, -8), (4, -7),
  (7, -4),
]

// Geometry that several shaders share.
import shading { Vec2, floor, random, saturate, vec2 }

// The way from the nearest place on a line to the point.
pub fn offset_from_line(point: Vec2, from: Vec2, to: Vec2) -> Vec2 {
  line = to - from
  point - from - line * saturate((point - from).dot(line) / max(line.length_squared(), 1e-6))
}

// A point's place in a pattern of irregular tiles, each about 1.0 across. `luck` is the tile's own
// random number, `offset` is from its middle, and `margin` is 0.0 at its edge.
pub data Tile { luck: F32, offset: Vec2, margin: F32 }

pub fn tile_at(point: Vec2) -> Tile {
  var luck: F32 = 0, nearest = vec2(9, 9), second: F32 = 9
  for down in -1..=1 {
    for across in -1..=1 {
      square = point.map(floor) + vec2(F32(across), F32(down))
      seed = (square.x * 3 + square.y * 3001).to_int_clamped(-9_999_999, 9_999_999)
      offset = point - square - vec2(random(seed), random(seed + 1)) * 0.7 - 0.15
      second = min(second, max(offset.length(), nearest.length()))
      if offset.length() < nearest.length() { (luck, nearest) = (random(seed + 2), offset) }
    }
  }

  Tile { luck, offset: nearest, margin: second - nearest.length() }
}

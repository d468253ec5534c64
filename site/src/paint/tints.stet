// What Compare lays over the map: the other coast's waterline, and a tint on the sand that only one
// of the two coasts has.
import shading { Rgba, Vec2, fract, smoothstep, srgb, vec2, white }
import ./terrain { Terrain }

// The key in style.css has the same two colors.
const gained = srgb(0xff8a1e)
const forgone = srgb(0xe05cff)
const dash_edge = srgb(0x0d2b3e)

// The ridges show through a tint this strong.
const opacity: F32 = 0.36

// A dash and its gap, in cells.
const dash_period: F32 = 2.4

pub fn color(point: Vec2, mine: Terrain, other: Terrain, pixel_size: F32) -> Rgba {
  (here, there) = (mine.at(point), other.at(point))
  slope = slope_at(other, point)

  // The dashes are cut across whichever way the shore runs most.
  along = if slope.x.abs() > slope.y.abs() { point.y } else { point.x }
  pixels_off = (there.fullness - 0.5).abs() / max(slope.length(), 0.01) / pixel_size
  if pixels_off < 2.2 and fract(along / dash_period) < 0.6 {
    return dash_edge.mix(white, smoothstep(1.4, 0.8, pixels_off))
      .with_alpha(smoothstep(2.2, 1.6, pixels_off))
  }

  differs = (here.fullness >= 0.5) != (there.fullness >= 0.5) and max(here.rock, there.rock) < 0.5
  (if here.fullness >= 0.5 { gained } else { forgone }).with_alpha(
    if differs { opacity } else { 0 }
  )
}

fn slope_at(terrain: Terrain, point: Vec2) -> Vec2 {
  (across, down) = (vec2(0.5, 0), vec2(0, 0.5))
  vec2(
    terrain.at(point + across).fullness - terrain.at(point - across).fullness,
    terrain.at(point + down).fullness - terrain.at(point - down).fullness,
  )
}

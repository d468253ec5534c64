// The color of the old land: gray cliffs, a strip of moor, and then fields.
import shading { Rgb, Vec2, floor, fract, noise, sin, smoothstep, srgb, vec2 }
import ./light { mottle }
import ./terrain { Site, Terrain }

const wet_rock = srgb(0x45464b)
const dry_rock = srgb(0xa39c93)
const heather = srgb(0x857468)
const bracken = srgb(0x8c8c5c)
const pasture = srgb(0x6c8c55)
const clover = srgb(0x648653)
const barley = srgb(0xa5a46c)
const hedge = srgb(0x2f5238)

pub fn color(point: Vec2, site: Site, terrain: Terrain) -> Rgb {
  grain = mottle(point * 1.3)
  moor = pasture
    .mix(bracken, smoothstep(0.45, 0.7, mottle(point * 0.12) + grain * 0.15))
    .mix(heather, smoothstep(0.66, 0.8, mottle(point * 0.16 + 40) + grain * 0.2))
  cliff = wet_rock.mix(dry_rock, smoothstep(0.48, 0.68, site.rock))
  cover = smoothstep(0.5, 0.6, site.rock - mottle(point * 0.5) * 0.7)

  here = height(point, terrain)
  slope = vec2(height(point + vec2(0.2, 0), terrain), height(point + vec2(0, 0.2), terrain)) - here
  top = farm(moor, point, terrain)
  cliff.mix(top, cover) * light.on_slope(slope * 5) * (0.88 + grain * 0.24)
}

const field_size = vec2(6, 3.8)
const field_slant = vec2(0.94, 0.34)

// Fields lie in wandering rows, wherever there's room for one well back from the cliffs.
fn farm(moor: Rgb, point: Vec2, terrain: Terrain) -> Rgb {
  plan = point.rotate(field_slant) / field_size + noise(point * 0.06) * 1.1
  row = floor(plan.y)
  along = plan.x + noise(vec2(plan.x * 0.5, row)) + row * 0.37
  offset = (vec2(along, plan.y).map(fract) - 0.5) * field_size
  middle = point - offset.rotate(vec2(field_slant.x, -field_slant.y))
  if terrain.at(middle).rock < 1.6 { return moor }

  ripeness = noise(vec2(floor(along), row)).powi(3)
  crop = clover.mix(barley, ripeness) * (1 + sin(offset.y * 9) * ripeness * 0.12)
  margins = field_size / 2 - offset.abs()
  crop.mix(
    hedge,
    smoothstep(0.1, -0.1, min(margins.x, margins.y) - noise(point * 1.6).powi(2) * 0.4),
  )
}

fn height(point: Vec2, terrain: Terrain) -> F32 {
  rock = terrain.at(point).rock
  crags = (mottle(point * 0.6) - 0.5).abs() * smoothstep(1.3, 0.8, rock)
  hills = mottle(point * 0.1) * smoothstep(0.6, 2, rock)
  smoothstep(0.45, 1.05, rock) * 1.1 - crags * 2 + hills * 4
}

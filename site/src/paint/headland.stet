// The color of the old land: gray cliffs, with moor and pasture above them.
import shading { Rgb, Vec2, noise, smoothstep, srgb, vec2 }
import ./light { mottle }
import ./terrain { Site, Terrain }

const wet_rock = srgb(0x45464b)
const dry_rock = srgb(0xa39c93)
const heather = srgb(0x85706f)
const bracken = srgb(0x98905a)
const pasture = srgb(0x6f8f4e)

pub fn color(point: Vec2, site: Site, terrain: Terrain) -> Rgb {
  grain = mottle(point * 1.3)
  moor = pasture
    .mix(bracken, smoothstep(0.45, 0.7, mottle(point * 0.12) + grain * 0.15))
    .mix(heather, smoothstep(0.66, 0.8, mottle(point * 0.16 + 40) + grain * 0.2))
  cliff = wet_rock.mix(dry_rock, smoothstep(0.48, 0.68, site.rock))
  cover = smoothstep(0.5, 0.6, site.rock - mottle(point * 0.5) * 0.7)

  here = height(point, terrain)
  slope = vec2(height(point + vec2(0.2, 0), terrain), height(point + vec2(0, 0.2), terrain)) - here
  cliff.mix(moor, cover) * light.on_slope(slope * 5) * (0.85 + grain * 0.3)
}

fn height(point: Vec2, terrain: Terrain) -> F32 {
  rock = terrain.at(point).rock
  crags = (mottle(point * 0.6) - 0.5).abs() * smoothstep(1.3, 0.8, rock)
  hills = mottle(point * 0.1) * smoothstep(0.6, 2, rock)
  smoothstep(0.45, 1.05, rock) * 1.1 - crags * 2 + hills * 4
}

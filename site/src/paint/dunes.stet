// The color of land that's made of sand. A bare beach rises into a ridge, grass takes its crest,
// and the hollows turn slowly to meadow.
import shading { Rgb, Vec2, noise, smoothstep, srgb, white }
import ./chart { Chart }
import ./light { mottle }
import ./terrain { Site }

const dry_sand = srgb(0xf1dfae)
const damp_sand = srgb(0xdcc48f)
const wet_sand = srgb(0xbfae84)
const marram = srgb(0xa9bb5f)
const turf = srgb(0x5f8c45)
const forest_floor = srgb(0x3c6339)
const meadow = srgb(0xc3c67c)
const former_sea = srgb(0x3fa3bd)
const rushes = srgb(0x8fb57a)

// `now` is in seasons.
pub fn color(point: Vec2, site: Site, chart: Chart, now: F32) -> Rgb {
  dune = chart.dune_at(point, now)
  above_spray = smoothstep(0.58, 0.85, site.fullness)
  risen = smoothstep(0.6, 2, dune.age) * above_spray
  (tufts, patches) = (mottle(point * 2.6), mottle(point * 0.25))
  sand = wet_sand.mix(
    dry_sand.mix(damp_sand, (1 - dune.crest) * risen),
    smoothstep(0.52, 0.64, site.fullness),
  )

  // Grass spreads down from the crests, tuft by tuft.
  growth = smoothstep(2, 28, dune.age) * 0.6 + dune.crest * smoothstep(1.5, 7, dune.age) * 0.62
  grass = smoothstep(-0.15, 0.15, growth * above_spray - tufts * 0.7 - 0.16)
  on_crest =
    marram.mix(turf, smoothstep(6, 16, dune.age)).mix(forest_floor, smoothstep(12, 40, dune.age))
  in_hollow = meadow.mix(rushes, smoothstep(0.35, 0.65, patches) * smoothstep(10, 40, dune.age))
  plants = in_hollow.mix(on_crest, smoothstep(0.2, 0.8, dune.crest)) * (0.85 + tufts * 0.3)

  grain = 0.97 + noise(point * 9) * 0.06
  sand.mix(plants, grass) * light.on_slope(chart.slope_at(point) * risen * 0.27) * grain
}

// Floods the ridges that were still to come at that time, and outlines the coast as it was.
pub fn look_back(land: Rgb, point: Vec2, chart: Chart, then: F32, pixel_size: F32) -> Rgb {
  risen = chart.share_risen(point, pixel_size * 1.5, then)
  flooded = former_sea * (0.9 + chart.dune_at(point, then).crest * 0.25)
  flooded.mix(land, risen).mix(white, risen * (1 - risen) * 4)
}

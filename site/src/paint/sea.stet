// The color of the water.
import shading { Rgb, Vec2, noise, smoothstep, srgb, vec2 }
import ./light { mottle }
import ./swell { Surface }
import ./terrain { Site }

const deep = srgb(0x123f66)
const shelf = srgb(0x1c7395)
const shallows = srgb(0x43b9bb)
const sandbank = srgb(0xb4e0cb)
const lagoon = srgb(0x2b8586)
const eelgrass = srgb(0x287c7b)
const mudflat = srgb(0x86b598)
const foam = srgb(0xf7fcfa)

pub fn color(point: Vec2, site: Site, surface: Surface, time: F32) -> Rgb {
  patches = mottle(point * 0.13)
  water =
    still_water(site, patches).mix(open_water(site, patches), smoothstep(0, 0.6, surface.strength))
  ripples = noise(point * vec2(1.1, 2.6) + time * 0.5) * noise(point * vec2(1.7, 2.1) - time * 0.4)
  lit = water * (1 + surface.rise * 0.55)
    + foam * (ripples.powi(3) * 0.035 + surface.wash.powi(4) * 0.07)
  lit.mix(foam, foam_cover(point, site, surface, time))
}

fn open_water(site: Site, patches: F32) -> Rgb {
  shelf
    .mix(deep, smoothstep(-0.3, 1.1, site.depth + (patches - 0.5) * 0.45))
    .mix(shallows, smoothstep(-0.02, 0.42, site.inland * (0.7 + patches * 0.6)))
    .mix(sandbank, smoothstep(0, 0.55, site.fullness))
}

fn still_water(site: Site, patches: F32) -> Rgb {
  lagoon
    .mix(eelgrass, smoothstep(0.45, 0.65, patches))
    .mix(mudflat, smoothstep(0, 1, site.inland * (0.4 + patches) + site.fullness * 0.7))
}

// Waves break as they near the coast, and leave lace behind them.
fn foam_cover(point: Vec2, site: Site, surface: Surface, time: F32) -> F32 {
  surf_zone = smoothstep(0.04, 0.4, site.inland + site.fullness)
  swash = smoothstep(0.25, 0.5, site.fullness) * surface.strength * 0.55
  lace = mottle(point * 1.5 + time * 0.15)
  smoothstep(0, 0.35, surface.wash * (0.28 + surf_zone * 1.1) + swash - 0.08 - lace * 0.7) * 0.92
}

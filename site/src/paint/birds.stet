// Gulls wheel over the coast, and swans settle on sheltered water. Neither has any state, since the
// time alone says where each bird is.
import gpu
import graphics { RenderPass }
import shading { Quad, Rgba, Vec2, direction, fract, random, sin, smoothstep, srgb, vec2, white }
import ./swell { Swell }
import ./terrain { Terrain, map_size }

const wingtip = srgb(0x39434d)
const beak = srgb(0xf08a2b)

data Bird { at: Vec2, heading: Vec2, flap: F32 = 0 }

pub fn draw_gulls(edit pass: RenderPass, time: F32) {
  gulls = gpu.Buffer.of(List.filled_by(15, k => gull(k, time)))
  pass.draw_quads(
    gulls,
    :alpha,
    bird => Bird { ..bird, at: bird.at + vec2(2, 1.5) }.quad(1.1),
    (pixel, bird) => wingtip.with_alpha(gull_color(pixel.uv * 2 - 1, bird.flap).a * 0.3),
  )
  pass.draw_quads(
    gulls,
    :alpha,
    bird => bird.quad(1.1),
    (pixel, bird) => gull_color(pixel.uv * 2 - 1, bird.flap),
  )
}

pub fn draw_swans(edit pass: RenderPass, terrain: Terrain, swell: Swell, time: F32) {
  swans = gpu.Buffer.of(List.filled_by(120, k => swan(k, time)))
  pass.draw_quads(
    swans,
    :alpha,
    bird => {
      unrest = swell.at(bird.at, 0, time).strength * 20 + terrain.at(bird.at).fullness * 4
      bird.quad(smoothstep(1, 0.3, unrest) * 0.75)
    },
    (pixel, _) => swan_color(pixel.uv * 2 - 1),
  )
}

// A bird's picture has its head to the right.
fn Bird.quad(self, radius: F32) -> Quad {
  Quad { center: @at, across: @heading * radius, down: @heading.perpendicular() * radius }
}

// Gulls circle in flocks of five, and each flock roams the whole map.
fn gull(k: Int, time: F32) -> Bird {
  flock = F32(k / 5) * 2.1
  roaming = vec2(sin(time * 0.021 + flock), sin(time * 0.033 + flock * 1.7))
  outward = direction(time * (0.4 + random(k) * 0.3) + F32(k) * 2.4)
  Bird {
    at: map_size * (roaming * 0.33 + 0.5) + outward * (4 + random(k + 50) * 5),
    heading: outward.perpendicular(),
    flap: sin(time * 9 + F32(k)) * smoothstep(0, 0.5, sin(time * 0.8 + F32(k))),
  }
}

// Swans paddle in lines of three, around homes that are spread evenly over the map.
fn swan(k: Int, time: F32) -> Bird {
  family = k / 3
  home = map_size * (vec2(0.7549, 0.5698) * F32(family)).map(fract)
  outward = direction(time * 0.07 + F32(family) + F32(k % 3) * 0.4)
  Bird { at: home + outward * (4 + random(k + 200) * 1.5), heading: outward.perpendicular() }
}

fn gull_color(at: Vec2, flap: F32) -> Rgba {
  out = at.y.abs() * (1.15 + flap * 0.15)
  wings = (1 - out) * 0.2 - (at.x - sin(out * 4) * 0.16).abs()
  body = 0.12 - (at * vec2(0.28, 1)).length()
  white.mix(wingtip, smoothstep(0.7, 0.85, out))
    .with_alpha(smoothstep(-0.05, 0.05, max(wings, body)))
}

fn swan_color(at: Vec2) -> Rgba {
  body = 0.33 - ((at + vec2(0.25, 0)) * vec2(0.55, 1)).length()
  neck = 0.1 - ((at - vec2(0.5, 0)) * vec2(0.25, 1)).length()
  white.mix(beak, smoothstep(0.7, 0.8, at.x)).with_alpha(smoothstep(-0.06, 0.06, max(body, neck)))
}

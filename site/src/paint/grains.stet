// The sand that's in transit: a golden puff in the surf for each parcel.
import gpu
import graphics { RenderPass }
import shading { Quad, Rgba, Vec2, direction, random, smoothstep, srgb }
import ../rules/parcel { Parcel, fresh_load }
import ../rules/shore { Shore }

const gold = srgb(0xffd560)

data Puff { at: Vec2, radius: F32, turn: F32 }

pub fn draw(edit pass: RenderPass, shore: Shore) {
  puffs = gpu.Buffer.of(shore.parcels.map(parcel => Puff(parcel, shore)))
  pass.draw_quads(
    puffs,
    :alpha,
    puff => Quad.square(puff.at, puff.radius),
    (pixel, puff) => puff.color(pixel.uv * 2 - 1),
  )
}

// A few grains tumble in a faint cloud. `offset` is 1.0 long at the cloud's edge.
fn Puff.color(self, offset: Vec2) -> Rgba {
  var nearest: F32 = 1
  for k in 0..4 {
    grain = direction(@turn + F32(k) * 2.4) * (0.2 + F32(k) * 0.19)
    nearest = min(nearest, (offset - grain).length() + F32(k) * 0.03)
  }

  gold.with_alpha(max(smoothstep(0.24, 0.14, nearest), smoothstep(1, 0, offset.length()) * 0.25))
}

// Parcels all follow the water's edge, so each is drawn in a lane of its own just off it.
fn Puff.new(parcel: Parcel, shore: Shore) -> Puff {
  point = parcel.spot.point()
  lane = 0.5 + random(parcel.tag) * 2
  Puff {
    at: point.to_f32() + shore.ground.seaward(point).to_f32() * lane,
    radius: (F32(parcel.load) / F32(fresh_load)).sqrt() * 1.1,
    turn: F32(parcel.tag % 7) + F32(point.x) * 0.3,
  }
}

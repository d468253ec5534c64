// The sand that's in transit: a golden speck in the surf for each parcel.
import gpu
import graphics { RenderPass }
import shading { Quad, Vec2, random, smoothstep, srgb }
import ../rules/parcel { Parcel, fresh_load }
import ../rules/shore { Shore }

const gold = srgb(0xffd257)
const amber = srgb(0xd99a2b)

data Grain { at: Vec2, radius: F32 }

pub fn draw(edit pass: RenderPass, shore: Shore) {
  grains = shore.parcels.map(parcel => Grain(parcel, shore))
  pass.draw_quads(
    gpu.Buffer.of(grains),
    :alpha,
    grain => Quad.square(grain.at, grain.radius),
    (pixel, _) => {
      distance = (pixel.uv * 2 - 1).length()
      gold.mix(amber, distance * distance).with_alpha(smoothstep(1, 0.65, distance))
    },
  )
}

// Parcels all follow the water's edge, so each is drawn in a lane of its own just off it.
fn Grain.new(parcel: Parcel, shore: Shore) -> Grain {
  point = parcel.spot.point()
  lane = 0.5 + random(parcel.tag) * 2
  Grain {
    at: point.to_f32() + shore.ground.seaward(point).to_f32() * lane,
    radius: (F32(parcel.load) / F32(fresh_load)).sqrt() * 0.34,
  }
}

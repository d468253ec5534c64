// A jetty is a bank of boulders, with a paved walk along its top.
import gpu
import graphics { RenderPass }
import shading { Quad, Rgba, Vec2, fract, smoothstep, srgb }
import ../rules/ground { Stroke, jetty_radius }
import ./light
import ./shapes

// The boulders reach a little past the rock that they stand for, and so hide its edge.
const radius = F32(jetty_radius) + 0.15
const boulder_size: F32 = 0.62

const granite = srgb(0x9a9ca1)
const crevice = srgb(0x30363f)
const paving = srgb(0xe6e1d5)

data Wall { from: Vec2, to: Vec2 }

pub fn draw(edit pass: RenderPass, jetties: [Stroke]) {
  walls = jetties.map(jetty => Wall { from: jetty.from.to_f32(), to: jetty.to.to_f32() })
  pass.draw_quads(
    gpu.Buffer.of(walls),
    :alpha,
    wall => Quad.stroke(wall.from, wall.to, radius + 0.1),
    (pixel, wall) => wall.color(pixel.position_2d()),
  )
}

fn Wall.color(self, point: Vec2) -> Rgba {
  offset = shapes.offset_from_line(point, @from, @to)
  boulder = shapes.tile_at(point / boulder_size)
  stone = crevice.mix(granite * (0.6 + boulder.luck * 0.6), smoothstep(0, 0.25, boulder.margin))
  bank = stone * light.on_slope(-boulder.offset - offset * 0.3)
  slab = paving * (0.8 + smoothstep(0, 0.15, fract((point - offset - @from).length())) * 0.2)
  slab.mix(bank, smoothstep(0.32, 0.42, offset.length()))
    .with_alpha(smoothstep(0.08, -0.08, offset.length() - radius))
}

// The rivers, as a texture that says how near each place is to the middle of one.
import gpu
import graphics { Sampler, Texture }
import shading { Quad, Rgb, Vec2, gray, noise, saturate, smoothstep, srgb, transparent }
import ../rules/grid { Point }
import ../rules/river { River }
import ./shapes
import ./terrain { map_size }

const bank = srgb(0x4c6b43)
const shallow = srgb(0x8fd0c4)
const midstream = srgb(0x3598ad)

// A stretch of river between two bends. Its radius takes in the banks.
data Reach { from: Vec2, to: Vec2, radius: F32 }

pub type Channels { texture: Texture }

pub fn Channels.new(rivers: [River]) -> Channels {
  reaches = gpu.Buffer.of(rivers.flat_map(reaches_of))
  texture = graphics.create_texture_by_drawing(
    grid.width * 4,
    grid.height * 4,
    transparent,
    (edit pass) => {
      pass.camera = terrain.whole_map
      pass.draw_quads(
        reaches,
        :max,
        reach => Quad.stroke(reach.from, reach.to, reach.radius),
        (pixel, reach) => gray(reach.nearness(pixel.position_2d())).opaque(),
      )
    },
    format: :r8,
    sampler: Sampler { repeats: false, mipmaps: false },
  )
  Channels { texture }
}

// From 0.0 beyond the banks to 1.0 in midstream.
pub fn Channels.nearness(self, point: Vec2) -> F32 { @texture.sample(point / map_size).r }

pub fn Channels.paint_over(self, land: Rgb, point: Vec2, time: F32) -> Rgb {
  nearness = @nearness(point)
  water =
    shallow.mix(midstream, smoothstep(0.35, 0.9, nearness)) * (0.9 + noise(point * 2 + time) * 0.2)
  land.mix(bank, smoothstep(0, 0.4, nearness) * 0.7).mix(water, smoothstep(0.35, 0.45, nearness))
}

// A river widens as it goes.
fn reaches_of(river: River) -> List<Reach> {
  List.filled_by(river.course.size - 1, k => Reach {
    from: rounded_bend(river.course, k),
    to: rounded_bend(river.course, k + 1),
    radius: min(0.8 + F32(k) * 0.03, 1.5),
  })
}

// A mouth advances cell by cell, so each bend is drawn up to a cell nearer to those around it.
fn rounded_bend(course: [Point], k: Size) -> Vec2 {
  span = min(3, min(k, course.size - 1 - k))
  var pull = Point.zero()
  for point in course[k - span..=k + span] { pull += (point - course[k]) / F64(span * 2 + 1) }
  (course[k] + pull / max(pull.length(), 1.0)).to_f32()
}

fn Reach.nearness(self, point: Vec2) -> F32 {
  saturate(1 - shapes.offset_from_line(point, @from, @to).length() / @radius)
}

// The waves, as the shaders see them. When they're worked out anew, the old crests fade into the
// new ones, so that the sea never jumps.
import gpu
import graphics { Texture }
import shading { Vec2, fract, noise, rgba, smoothstep, vec2 }
import ../rules/grid { cell_count, height, width }
import ../rules/waves { Waves }
import ./terrain { map_size }

const wavelength: F32 = 4.6
const crests_per_second: F32 = 0.6
const fade_seconds: F32 = 0.9

type Train { texture: Texture, heading: Vec2 }

// `fade` goes from 0.0, where only the older train shows, to 1.0.
pub type Swell { older: Train, newer: Train, fade: F32 = 1 }

// `rise` is above 0.0 on a crest and below it in a trough. `wash` is 1.0 just as a full wave
// breaks, and dies away behind it.
pub data Surface { strength: F32, rise: F32, wash: F32 }
pub Surface is vector

pub fn Swell.new(waves: Waves) -> Swell { Swell { older: Train(waves), newer: Train(waves) } }

pub fn Swell.change_to(edit self, waves: Waves) {
  if @fade > 0.5 { (@older, @fade) = (@newer, 1 - @fade) }
  @newer = Train(waves)
}

pub fn Swell.pass_time(edit self, seconds: F32) { @fade = min(@fade + seconds / fade_seconds, 1) }

// `shoal` is how near the coast is. Crests slow down there, and so turn to face the beach.
pub fn Swell.at(self, point: Vec2, shoal: F32, time: F32) -> Surface {
  lag = shoal * 9 + noise(point * 0.07 + time * 0.03) * 3.5 + noise(point * 0.3) * 0.7
  older = @older.at(point, lag, time)
  older + (@newer.at(point, lag, time) - older) * smoothstep(0, 1, @fade)
}

fn Train.new(waves: Waves) -> Train {
  strengths = gpu.Buffer.of(List.filled_by(cell_count, cell => F32(waves.strength(cell))))
  detours = gpu.Buffer.of(waves.cells.map(wave => F32(wave?.detour else 0.0)))
  texture = graphics.create_writable_texture(width, height)
  texture.fill(
    (x, y) => rgba(strengths.items()[grid.cell_at(x, y)], detours.items()[grid.cell_at(x, y)], 0, 1)
  )
  Train { texture, heading: waves.swell.to_f32() }
}

fn Train.at(self, point: Vec2, lag: F32, time: F32) -> Surface {
  texel = @texture.sample(point / map_size)
  (strength, detour) = (texel.r, texel.g)
  crests = time * crests_per_second - (point.dot(@heading) + detour + lag) / wavelength

  // Each crest is higher in some stretches than in others.
  size =
    strength * (2 - strength) * (0.35 + noise(vec2(point.cross(@heading) * 0.09, crests * 0.8)))
  since_crest = fract(crests)
  wash = smoothstep(0, 0.1, since_crest) * (1 - since_crest).powi(2)
  Surface { strength, rise: (wash - 0.28) * size, wash: wash * size }
}

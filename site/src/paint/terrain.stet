// The ground, as a texture with a pixel for each cell.
import gpu
import graphics { Grid, Texture }
import shading { Camera2d, Vec2, rgba, vec2 }
import ../rules/grid { cell_count, height, width }
import ../rules/ground { Ground, full }
import ../rules/seabed

pub const map_size = vec2(F32(width), F32(height))
pub const whole_map = Camera2d { top_left: Vec2.zero(), size: map_size }

pub type Terrain { pub readonly texture: Texture, depths: gpu.Buffer<F32> }

// `fullness` is 0.5 at the coast, and `rock` is 0.5 at the foot of a cliff. `inland` is the share
// of land in the cells around, and `depth` is 1.0 beyond the shelf.
pub data Site { fullness: F32, rock: F32, inland: F32, depth: F32 }

pub fn Terrain.new() -> Terrain {
  depths = List.filled_by(cell_count, cell => F32(seabed.depth(grid.center(cell))))
  Terrain {
    texture: graphics.create_writable_texture(width, height),
    depths: gpu.Buffer.of(depths),
  }
}

pub fn Terrain.update(self, ground: Ground) {
  levels = gpu.Buffer.of(List.filled_by(cell_count, cell => F32(ground.level(cell)) / F32(full)))
  rock = gpu.Buffer.of(ground.rock)
  depths = @depths
  @texture.fill((x, y) => {
    cell = grid.cell_at(x, y)
    rgba(
      levels.items()[cell],
      F32(rock.items()[cell]) / F32(full),
      blurred(levels, x, y),
      depths.items()[cell],
    )
  })
}

fn blurred(levels: gpu.Buffer<F32>, x: Size, y: Size) -> F32 {
  var sum: F32 = 0, weights: F32 = 0
  for down in -4..=4 {
    for across in -4..=4 {
      weight = (F32(across * across + down * down) * -0.16).exp()
      sum += levels.items()[grid.cell_at(x + across * 2, y + down * 2)] * weight
      weights += weight
    }
  }

  sum / weights
}

pub fn Terrain.at(self, point: Vec2) -> Site {
  texel = @texture.sample(point / map_size)
  Site { fullness: texel.r, rock: texel.g, inland: texel.b, depth: texel.a }
}

// The rock and the settled sand in each cell. Both are counted in whole liters, and neither is ever
// taken away. The coast runs wherever they fill a cell halfway.
import shading { noise }
import vectors { vec2 }
import ./chunks { Chunks }
import ./grid { Cell, Point, cell_count }

pub const full = 1_000_000
pub const sea_level = full / 2

pub type Level = Int where 0 <= it <= full

// A stroke of rock with round ends. Headlands and jetties are both made of these. Coves and crags
// take its edge in and out by up to `roughness` cells.
pub data Stroke { from: Point, to: Point, radius: F64, roughness: F64 = 0.0 }

// A jetty is the thinnest rock that can be drawn. It's wider than a parcel can spread its sand, or
// some would settle on the far side.
pub const jetty_radius = 1.6

// Inland, the rock goes on rising past `full`, which makes the hills.
pub type Ground { pub readonly rock: List<u32>, pub readonly sand: List<Level> }
  where rock.size == cell_count and sand.size == cell_count

pub spec fn has_kept(before: Ground, after: Ground) -> Bool {
  every cell in 0..cell_count {
    after.sand[cell] >= before.sand[cell] and after.rock[cell] >= before.rock[cell]
  }
}

pub fn Ground.new() -> Ground {
  Ground { rock: List.filled(cell_count, 0), sand: List.filled(cell_count, 0) }
}

pub fn Ground.level(self, cell: Cell) -> Level { min(Int(@rock[cell]) + @sand[cell], full) }

pub fn Ground.is_land(self, cell: Cell) -> Bool { @level(cell) >= sea_level }

pub fn Ground.is_rock(self, cell: Cell) -> Bool { @rock[cell] >= sea_level }

// How full the ground is at a point: 0.0 offshore, 0.5 on the coast and 1.0 inland.
pub fn Ground.fullness(self, point: Point) -> F64 {
  grid.blend(point, cell => F64(@level(cell))) / F64(full)
}

// The same for the rock alone, which goes on past 1.0 inland.
pub fn Ground.rock_fullness(self, point: Point) -> F64 {
  grid.blend(point, cell => F64(@rock[cell])) / F64(full)
}

// The direction in which the ground falls toward the water. It's zero far from any coast.
pub fn Ground.seaward(self, point: Point) -> Point {
  (across, down) = (vec2(1.5, 0.0), vec2(0.0, 1.5))
  vec2(
    @fullness(point - across) - @fullness(point + across),
    @fullness(point - down) - @fullness(point + down),
  ).normalize_or_zero()
}

// Lays as much of the sand as the cell has room for, and returns how much that was.
pub fn Ground.lay_sand(edit self, cell: Cell, liters: Size) -> Size {
  claim result == min(liters, full - old @level(cell))
  claim @sand.sum() == old @sand.sum() + result

  laid = min(liters, full - @level(cell))
  @sand[cell] += laid
  laid
}

// Rock rises by a full cell in this distance, so that a coast can lie anywhere between two cells.
const rock_slope = 4.0

pub fn Ground.raise_rock(edit self, stroke: Stroke) {
  claim @sand == old @sand
  claim every cell in 0..cell_count { @rock[cell] >= (old @rock)[cell] }

  for cell in 0..cell_count {
    inland = stroke.depth_of(grid.center(cell))
    liters = ((0.5 + inland / rock_slope) * F64(full)).to_int_clamped(0, 8 * full)
    @rock[cell] = max(@rock[cell], u32(liters))
  }
}

// How many cells inside the stroke's edge a point is.
fn Stroke.depth_of(self, point: Point) -> F64 {
  line = @to - @from
  share = ((point - @from).dot(line) / max(line.length_squared(), 1e-9)).clamp(0.0, 1.0)
  depth = @radius - (point - @from - line * share).length()
  if depth + @roughness < -rock_slope { return depth }

  crags = noise(point.to_f32() * 0.11) * 1.3 + noise(point.to_f32() * 0.3) * 0.7 - 1
  depth + F64(crags) * @roughness
}

// ## Packed away, for a snapshot

pub type PackedGround {
  rock: Chunks<u32>,
  sand: Chunks<Level>,
  pub readonly whole: ProofOnly<Ground>,
}
  claim @rock.items() == @whole.rock and @sand.items() == @whole.sand

pub fn Ground.pack(self, earlier: read PackedGround?) -> PackedGround {
  claim result.whole == self

  PackedGround {
    rock: Chunks.of(@rock, earlier?.rock),
    sand: Chunks.of(@sand, earlier?.sand),
    whole: proof_only(self),
  }
}

pub fn PackedGround.unpack(self) -> Ground {
  claim result == @whole

  Ground { rock: @rock.list(), sand: @sand.list() }
}

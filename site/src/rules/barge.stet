// The round bank of sand that a barge tips.
import ./grid { Cell, Point }
import ./ground { Level, full, sea_level }

// A bank is full out to the edge of its top, and falls evenly from there to its foot.
const top_radius = 2.0
const foot_radius = 6.0

// How full the bank around `middle` makes a cell.
pub fn bank_level(middle: Point, cell: Cell) -> Level {
  spec cells_off = (grid.center(cell) - middle).length()
  claim if cells_off <= 2.0 { result == full }
  claim if cells_off <= 4.0 { result >= sea_level }
  claim if cells_off >= 6.0 { result == 0 }

  distance = (grid.center(cell) - middle).length()
  ((foot_radius - distance) / (foot_radius - top_radius) * F64(full)).to_int_clamped(0, full)
}

expect [0, 2, 3, 4, 5, 6, 7].map(x => bank_level(grid.center(0), x))
  == [1_000_000, 1_000_000, 750_000, 500_000, 250_000, 0, 0]

expect bank_level(grid.center(0), grid.cell_at(3, 4)) == 250_000

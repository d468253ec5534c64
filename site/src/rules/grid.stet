// The map is a grid of square cells, 20 meters on a side. North is at the top.
import vectors { vec2 }

pub const width = 192
pub const height = 120
pub const cell_count = width * height

// Cells are numbered in rows, from the top left.
pub type Cell = Int where 0 <= it < cell_count

// A place on the map, measured in cells from its top left corner.
pub type Point = vectors.Vec2<F64>

// Past an edge of the map, this is the nearest cell inside.
pub fn cell_at(column: Int, row: Int) -> Cell {
  row.clamp(0, height - 1) * width + column.clamp(0, width - 1)
}

pub fn cell_under(point: Point) -> Cell {
  point.y.to_int_clamped(0, height - 1) * width + point.x.to_int_clamped(0, width - 1)
}

pub fn center(cell: Cell) -> Point { vec2(F64(cell % width) + 0.5, F64(cell / width) + 0.5) }

pub fn contains(point: Point) -> Bool {
  0.0 <= point.x < F64(width) and 0.0 <= point.y < F64(height)
}

pub fn is_on_edge(cell: Cell) -> Bool {
  not (0 < cell % width < width - 1 and 0 < cell / width < height - 1)
}

// The cells to the west, east, north and south. At an edge, the cell stands in for the missing one.
pub fn neighbors(cell: Cell) -> [Cell; 4] {
  (x, y) = (cell % width, cell / width)
  [cell_at(x - 1, y), cell_at(x + 1, y), cell_at(x, y - 1), cell_at(x, y + 1)]
}

// A cell and the eight that touch it. At an edge, some of these are repeated.
pub fn block_around(cell: Cell) -> [Cell; 9] {
  claim every other in 0..cell_count { result.has(other) == touches(cell, other) }

  (x, y) = (cell % width, cell / width)
  [
    cell_at(x - 1, y - 1), cell_at(x, y - 1), cell_at(x + 1, y - 1),
    cell_at(x - 1, y), cell, cell_at(x + 1, y),
    cell_at(x - 1, y + 1), cell_at(x, y + 1), cell_at(x + 1, y + 1),
  ]
}

pub spec fn touches(a: Cell, b: Cell) -> Bool { is_within(1, a, b) }

pub spec fn is_within(cells: Int, a: Cell, b: Cell) -> Bool {
  (a % width - b % width).abs() <= cells and (a / width - b / width).abs() <= cells
}

// The cells whose centers are less than `radius` from a point.
pub fn cells_around(point: Point, radius: u8) -> List<Cell> {
  claim every cell in result { is_within(radius, cell_under(point), cell) }

  middle = cell_under(point)
  (column, row) = (middle % width, middle / width)
  var cells = List<Cell>()
  for y in max(row - radius, 0)..min(row + radius + 1, height) {
    for x in max(column - radius, 0)..min(column + radius + 1, width) {
      (across, down) = (F64(x) + 0.5 - point.x, F64(y) + 0.5 - point.y)
      if across * across + down * down < F64(radius) * F64(radius) { cells.push(y * width + x) }
    }
  }

  cells
}

// Blends the values of the four cells whose centers are nearest to a point.
pub inline fn blend(point: Point, value: fn(Cell) -> F64) -> F64 {
  (x, y) = ((point.x - 0.5).floor(), (point.y - 0.5).floor())
  (across, down) = (point.x - 0.5 - x, point.y - 0.5 - y)
  (left, top) = (x.to_int_clamped(-1, width), y.to_int_clamped(-1, height))
  upper = mix(value(cell_at(left, top)), value(cell_at(left + 1, top)), across)
  lower = mix(value(cell_at(left, top + 1)), value(cell_at(left + 1, top + 1)), across)
  mix(upper, lower, down)
}

fn mix(from: F64, to: F64, share: F64) -> F64 { from + (to - from) * share }

expect cell_under(center(cell_at(7, 9))) == 9 * 192 + 7
expect cell_under(vec2(-3.0, 500.0)) == 119 * 192
expect cells_around(vec2(0.5, 0.5), 2) == [0, 1, 192, 193]
expect neighbors(0) == [0, 1, 0, 192]
expect block_around(193) == [0, 1, 2, 192, 193, 194, 384, 385, 386]
expect blend(vec2(3.25, 8.0), cell => center(cell).x + center(cell).y * 10.0) == 83.25

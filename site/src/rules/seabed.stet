// The shelf that the beaches stand on ends in the north. Sand that's carried past its edge slides
// into deep water, and never comes back.
import ./grid { Cell, Point }

// From 0.0 on the shelf to 1.0 in deep water.
pub fn depth(point: Point) -> F64 {
  edge = 18.0 + point.x * 0.02 + (point.x * 0.05 + 3.0).sin() * 3.0
  ((edge - point.y) / 12.0).clamp(0.0, 1.0)
}

pub fn is_beyond_shelf(cell: Cell) -> Bool { depth(grid.center(cell)) > 0.0 }

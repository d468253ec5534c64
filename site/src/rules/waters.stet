// Which water is open sea, and which is closed off. The sea goes on beyond the map, so any water
// that reaches an edge is open.
import ./grid { Cell, cell_count }
import ./ground { Ground }

// Closed water with fewer cells than this is only a pond.
const least_lagoon = 30

pub type Waters { pub readonly is_open: List<Bool>, pub readonly lagoons: Int }
  where is_open.size == cell_count

pub fn Waters.new(ground: Ground) -> Waters {
  var is_unseen = List.filled_by(cell_count, cell => not ground.is_land(cell))
  var is_open = List.filled(cell_count, false), lagoons = 0
  for first in 0..cell_count {
    if not is_unseen[first] { continue }
    body = flood(first, edit is_unseen)
    if body.any(grid.is_on_edge) {
      for cell in body { is_open[cell] = true }
    } else if body.size >= least_lagoon {
      lagoons += 1
    }
  }

  Waters { is_open, lagoons }
}

// All of the water that's joined to one cell.
fn flood(first: Cell, edit is_unseen: [Bool]) -> List<Cell> {
  var body: List<Cell> = [first], visited = 0
  is_unseen[first] = false
  while visited < body.size {
    for neighbor in grid.neighbors(body[visited]) {
      if replace(edit is_unseen[neighbor], false) { body.push(neighbor) }
    }

    visited += 1
  }

  body
}

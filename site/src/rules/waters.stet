// Which water is open sea, and which is closed off. The sea goes on beyond the map, so any water
// that reaches an edge is open.
import ./grid { Cell, cell_count }
import ./ground { Ground }
import ./lagoon { is_in_lagoon }

// Closed water with fewer cells than this is only a pond.
const least_lagoon = 30

pub type Waters { pub readonly is_open: List<Bool>, pub readonly lagoons: Int }
  where is_open.size == cell_count

pub fn Waters.new(ground: Ground) -> Waters {
  claim every cell in 0..cell_count {
    if is_in_lagoon(cell, ground) { not result.is_open[cell] }
  }

  var is_unseen = List.filled_by(cell_count, cell => not ground.is_land(cell))
  var is_open = List.filled(cell_count, false), lagoons = 0
  for first in 0..cell_count {
    if not is_unseen[first] { continue }
    body = flood(first, edit is_unseen, proof_only(ground))
    if body.any(grid.is_on_edge) {
      for cell in body { is_open[cell] = true }
    } else if body.size >= least_lagoon {
      lagoons += 1
    }
  }

  Waters { is_open, lagoons }
}

// All of the water that's joined to one cell.
fn flood(first: Cell, edit is_unseen: [Bool], ground: ProofOnly<Ground>) -> List<Cell> {
  proved require is_unseen.size == cell_count and is_unseen[first]
  proved require every cell in 0..cell_count {
    if is_unseen[cell] { not ground.is_land(cell) }
  }

  claim every cell in 0..cell_count {
    if is_unseen[cell] { not ground.is_land(cell) }
  }

  claim every cell in result { is_in_lagoon(cell, ground) == is_in_lagoon(first, ground) }

  var body: List<Cell> = [first], visited = 0
  is_unseen[first] = false
  while visited < body.size {
    invariant every cell in body {
      not ground.is_land(cell) and is_in_lagoon(cell, ground) == is_in_lagoon(first, ground)
    }

    for neighbor in grid.neighbors(body[visited]) {
      if replace(edit is_unseen[neighbor], false) { body.push(neighbor) }
    }

    visited += 1
  }

  body
}

import vectors { vec2 }
import ./sample_coasts { coast_with_lagoon, coast_with_wall, thin_bar }

// The claims take the shelf, the map and shelter from the code. These tests have their own figures.
fn loss_at(x: F64, y: F64, waves: Waves) -> Int { Parcel(vec2(x, y), 0).loss(waves) }

// The shelf's edge lies at these places, to a tenth of a cell.
const shelf_edge = [
  (0.0, 18.4), (30.0, 15.7), (60.0, 18.4), (90.0, 22.6), (120.0, 21.6), (150.0, 18.4),
  (190.0, 21.6),
]

test "in the open, sand loses only silt as far as the shelf's edge, and slides faster past it" {
  waves = Waves(Ground(), 315.0)
  for (x, edge) in shelf_edge {
    for south in 0..97 { expect loss_at(x, edge + 0.1 + F64(south), waves) == 100 }
    expect loss_at(x, edge - 0.3, waves) > 100
    expect 109_000 < loss_at(x, edge - 6.0, waves) < 116_000
    expect loss_at(x, edge - 12.1, waves) == fresh_load
  }
}

test "sand is on the map right up to each edge" {
  waves = Waves(Ground(), 315.0)
  expect [(0.0, 60.0), (191.99, 60.0), (96.0, 119.99)].all(((x, y)) => loss_at(x, y, waves) == 100)
  expect [(-0.01, 60.0), (192.0, 60.0), (96.0, 120.0)].all(((x, y)) => loss_at(x, y, waves) > 100)
}

test "on the shelf, sand is ground to silt just where there's surf" {
  waves = Waves(coast_with_wall(thin_bar), F64(each(0..8) * 45))
  for cell in 25 * grid.width..cell_count {
    point = grid.center(cell)
    expect loss_at(point.x, point.y, waves) == if waves.strength(cell) < 0.12 { 0 } else { 100 }
  }
}

test "sand in a lagoon isn't ground by the waves that run up the far side of its bar" {
  waves = Waves(coast_with_lagoon(thin_bar), 270.0)
  expect waves.strength(grid.cell_at(96, 70)) > 0.9 and loss_at(96.9, 70.5, waves) == 0
}

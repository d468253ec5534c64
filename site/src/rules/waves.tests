import random
import ./ground { Stroke }
import ./sample_coasts { coast_with_lagoon, coast_with_wall, straight_coast, thin_bar }

test "on an empty sea, every wave runs with the swell at its full strength" {
  waves = Waves(Ground(), each(0.0, 37.0, 90.0, 180.0, 225.0, 290.0))
  expect waves.cells.all(cell => cell is some(wave) and (wave.push - waves.swell).length() < 0.001)
}

test "a swell from the west travels east" {
  expect (Waves(Ground(), 270.0).swell - vec2(1.0, 0.0)).length() < 1e-9
}

test "waves bend around the end of a wall, and fade behind it" {
  waves = Waves(coast_with_wall(thin_bar), 290.0)
  behind = waves.push_at(vec2(98.5, 56.0))
  expect behind.y > behind.x.abs() * 2.0 and 0.2 < behind.length() < 0.7
  expect waves.strength(grid.cell_at(93, 78)) > 0.99
  expect waves.reach(grid.cell_at(98, 78)) and waves.is_sheltered(grid.cell_at(98, 78))
}

test "waves run two cells up a beach" {
  waves = Waves(straight_coast(), 0.0)
  expect waves.reach(grid.cell_at(50, 81)) and not waves.reach(grid.cell_at(50, 82))
}

test "no swell gets into a lagoon, however thin its bar" {
  ground = coast_with_lagoon(thin_bar)
  waves = Waves(ground, F64(each(0..12) * 30))
  for y in 52..80 {
    for x in 97..46 + y {
      expect ground.is_land(grid.cell_at(x, y)) or not waves.reach(grid.cell_at(x, y))
    }
  }
}

test "waves can't build on a pond's banks, but can fill the sea at its corner" {
  var ground = Ground()
  (pond, corner) = (grid.cell_at(50, 50), grid.cell_at(49, 49))
  for cell in grid.block_around(pond) {
    if cell != pond and cell != corner { _ = ground.lay_sand(cell, 600_000) }
  }

  waves = Waves(ground, 315.0)
  expect not waves.is_sheltered(grid.cell_at(50, 49))
    and not waves.is_sheltered(grid.cell_at(51, 49))
  expect grid.block_around(pond).filter(cell => waves.can_build(cell)) == [corner]
}

test "water that's open to the sea isn't closed off, even if no wave gets there" {
  (water, beach) = (grid.cell_at(50, 79), grid.cell_at(50, 80))
  var ground = straight_coast()
  ground.raise_rock(Stroke { from: vec2(96.0, 82.0), to: vec2(96.0, -2.0), radius: 1.6 })
  waves = Waves(ground, 100.0)
  expect not waves.reach(water) and not waves.is_still[water] and not waves.is_still[beach]
}

test "waves wind through a channel between staggered walls, and bend around the last one too" {
  var ground = straight_coast()
  for (x, root, tip) in [(60.0, 82.0, 61.0), (80.0, -2.0, 59.0), (100.0, 82.0, 61.0)] {
    ground.raise_rock(Stroke { from: vec2(x, root), to: vec2(x, tip), radius: 1.6 })
  }

  waves = Waves(ground, 260.0)
  expect not waves.is_sheltered(grid.cell_at(120, 57))
  expect not waves.is_sheltered(grid.cell_at(120, 63))
}

// A sea that's strewn with walls, which lie every way.
fn maze(seed: Int) -> Ground {
  var ground = Ground(), rng = random.new(seed)
  for _ in 0..20 {
    from = vec2(rng.float() * 192.0, rng.float() * 120.0)
    to = from + vec2(rng.float() - 0.5, rng.float() - 0.5) * 100.0
    ground.raise_rock(Stroke { from, to, radius: 1.6 })
  }

  ground
}

test "only land stops a wave, or holds it back" (seed: Int, bearing: u16) {
  ground = maze(seed)
  waves = Waves(ground, F64(bearing))
  for cell, here in waves.cells {
    wave = here else continue
    if ground.is_land(cell) { continue }
    for neighbor in grid.neighbors(cell) {
      if ground.is_land(neighbor) { continue }

      // At worst it goes a cell against the swell, and so falls two cells further behind.
      expect waves.cells[neighbor] is some(next) and next.detour < wave.detour + 2.001
    }
  }
}

import ./sample_coasts { straight_coast }

test "a stroke of rock makes land out to its radius" {
  ground = straight_coast()
  expect ground.is_rock(grid.cell_at(40, 80)) and not ground.is_land(grid.cell_at(40, 79))
  expect ground.fullness(vec2(40.0, 80.0)) == 0.5
  expect ground.seaward(vec2(40.0, 80.0)) == vec2(0.0, -1.0)
}

test "a stroke of no length makes a round island" {
  var ground = Ground()
  ground.raise_rock(Stroke { from: vec2(50.5, 50.5), to: vec2(50.5, 50.5), radius: 1.2 })
  expect ground.rock.count(liters => liters >= sea_level) == 5
}

test "sand turns a cell into land, and stops when the cell is full" {
  var ground = Ground()
  expect ground.lay_sand(7, 499_999) == 499_999 and not ground.is_land(7)
  expect ground.lay_sand(7, 1) == 1 and ground.is_land(7) and not ground.is_rock(7)
  expect ground.lay_sand(7, 900_000) == 500_000
}

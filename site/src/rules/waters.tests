import vectors { vec2 }
import ./ground { Stroke }
import ./sample_coasts { coast_with_lagoon, coast_with_wall, thin_bar }

test "a bay becomes a lagoon when it's closed off" {
  (bay, closed) = (Waters(coast_with_wall(thin_bar)), Waters(coast_with_lagoon(thin_bar)))
  expect bay.lagoons == 0 and bay.is_open[grid.cell_at(105, 74)]
  expect closed.lagoons == 1 and not closed.is_open[grid.cell_at(105, 74)]
  expect closed.is_open[grid.cell_at(80, 74)] and not closed.is_open[grid.cell_at(80, 90)]
}

test "a pond isn't counted" {
  var ground = coast_with_wall(thin_bar)
  ground.raise_rock(Stroke { from: vec2(96.0, 73.0), to: vec2(104.0, 81.0), radius: thin_bar })
  waters = Waters(ground)
  expect not ground.is_land(grid.cell_at(98, 79)) and not waters.is_open[grid.cell_at(98, 79)]
  expect waters.lagoons == 0
}

import vectors { vec2 }

pub fn pass_seasons(edit world: World, seasons: Int) {
  for _ in 0..seasons * ticks_per_season { world.tick() }
}

test "a spit grows from the headland with the swell, and gains a ridge each season" {
  var world = World(:bay)
  pass_seasons(edit world, 8)
  ridges = world.shore.ridges
  for season in 0..8 { expect ridges.pieces.any(piece => piece.season == season) }

  seasons = [49.0, 53.0, 57.0].filter_map(x => ridges.season_at(vec2(x, x + 1.0)))
  expect seasons is [root, middle, tip] and root < middle < tip
}

test "each coast's river is bringing sand from the start" {
  world = World(each(Coast.all))
  expect world.rivers[0].is_supplying(world.waves)
}

test "the spit closes off a lagoon, whose shores then stand still while the outer beach grows" {
  set_time_limit(120s)
  var world = World(:bay)
  pass_seasons(edit world, 24)
  expect world.waters.lagoons == 0
  pass_seasons(edit world, 26)
  expect world.waters.lagoons == 1

  before = copy world.shore
  lagoon = closed_water(world)
  pass_seasons(edit world, 12)
  expect lagoon.size > 2000
  expect lagoon.all(cell => world.shore.ground.sand[cell] == before.ground.sand[cell])
  expect world.shore.budget().in_ridges > before.budget().in_ridges + 200_000_000
}

fn closed_water(world: World) -> List<grid.Cell> {
  var cells = List<grid.Cell>()
  for cell in 0..cell_count {
    if not world.waters.is_open[cell] and not world.shore.ground.is_land(cell) { cells.push(cell) }
  }

  cells
}

import vectors { vec2 }

pub fn pass_seasons(edit world: World, seasons: Int) {
  for _ in 0..seasons * ticks_per_season { world.tick() }
}

test "a spit grows from the headland with the swell, and gains a ridge each season" {
  var world = World(:bay)
  pass_seasons(edit world, 8)
  ridges = world.shore.ridges
  for season in 0..8 { expect ridges.pieces.any(piece => piece.season == season) }

  seasons = [49.0, 53.0, 57.0].filter_map(x => ridges.season_at(vec2(x, x + 1.0)))
  expect seasons is [root, middle, tip] and root < middle < tip
}

test "each coast's river is bringing sand from the start" {
  world = World(each(Coast.all))
  expect world.rivers[0].is_supplying(world.waves)
}

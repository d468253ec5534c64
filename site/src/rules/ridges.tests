import vectors { vec2 }
import ./grid { width }
import ./ground { Stroke }
import ./sample_coasts { straight_coast }

// Moves the straight coast north by about a cell.
fn widen(edit ground: Ground) {
  for cell in 70 * width..90 * width { _ = ground.lay_sand(cell, 200_000) }
}

test "each season's ridge lies between that season's two coasts" {
  var ground = straight_coast()
  var ridges = Ridges(ground)
  for season in 0..2 {
    widen(edit ground)
    ridges.add(ground, season)
  }

  // The coast has gone from y = 80 to 79.2, and then to 78.5.
  seasons = [80.1, 79.9, 79.3, 79.1, 78.6, 78.0].map(y => ridges.season_at(vec2(40.3, y)))
  expect seasons == [none, 0, 0, 1, 1, none]
}

test "a coast that stands still leaves no ridge" {
  var ridges = Ridges(straight_coast())
  ridges.add(straight_coast(), 0)
  expect ridges.pieces.is_empty()
}

test "where rock and sand rise in one season, only the sand is a ridge" {
  var ground = straight_coast()
  var ridges = Ridges(ground)
  ground.raise_rock(Stroke { from: vec2(40.0, 82.0), to: vec2(40.0, 60.0), radius: 2.0 })
  widen(edit ground)
  ridges.add(ground, 0)

  // The rock ends at x = 42, and its beach at 42.8.
  seasons = [40.0, 41.9, 42.1, 42.7, 42.9].map(x => ridges.season_at(vec2(x, 74.0)))
  expect seasons == [none, none, 0, 0, none]
}

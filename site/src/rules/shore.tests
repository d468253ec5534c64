import vectors { vec2 }
import ./ground { jetty_radius }
import ./sample_coasts { coast_with_lagoon, coast_with_wall, straight_coast }

fn shore_on(ground: Ground) -> Shore { Shore { ground, ridges: Ridges(ground) } }

// Supplies a parcel at each tick, under a swell from the northwest.
fn feed(edit shore: Shore, source: Point, ticks: Int) {
  for _ in 0..ticks by 25 {
    waves = Waves(shore.ground, 315.0)
    for _ in 0..25 {
      shore.supply(source)
      shore.wash(waves, 1.0)
    }
  }
}

test "sand piles up against a wall, and none gets to its lee or goes against the swell" {
  var shore = shore_on(coast_with_wall(jetty_radius))
  feed(edit shore, vec2(70.0, 80.0), 150)
  expect shore.ground.is_land(grid.cell_at(93, 77))
  for cell, liters in shore.ground.sand { expect liters == 0 or 66 < cell % grid.width < 97 }

  budget = shore.budget()
  expect budget.supplied == 135_000_000
  expect budget.in_ridges > 40_000_000 and budget.in_transit > 0 and budget.lost < 5_000_000
}

test "sand that's shut in a lagoon never settles, and is never lost" {
  var shore = shore_on(coast_with_lagoon(jetty_radius))
  shore.supply(vec2(110.0, 80.0))
  waves = Waves(shore.ground, 315.0)
  for _ in 0..450 { shore.wash(waves, 1.0) }
  expect shore.budget() == Budget { supplied: 900_000, in_ridges: 0, in_transit: 900_000, lost: 0 }
}

test "sand that's shut in a lagoon or buried under rock is in transit, but leaves no parcels" {
  var shore = shore_on(coast_with_lagoon(jetty_radius))
  feed(edit shore, each(vec2(110.0, 80.0), vec2(97.6, 70.0), vec2(60.0, 90.0)), 100)
  expect shore.parcels.is_empty() and shore.budget().in_transit == 90_000_000
}

test "sand that stalls in open shelter settles there, whether or not a faint wave gets in" {
  var shore = shore_on(coast_with_wall(jetty_radius))
  shore.raise_rock(Stroke { from: vec2(96.0, 50.0), to: vec2(96.0, each(50.0, -2.0)), radius: 2.0 })
  waves = Waves(shore.ground, 260.0)
  lee = vec2(101.0, 80.0)
  shore.supply(lee)
  for _ in 0..90 { shore.wash(waves, 1.0) }
  expect shore.budget() == Budget { supplied: 900_000, in_ridges: 900_000, in_transit: 0, lost: 0 }
  expect grid.cells_around(lee, 4).sum(cell => shore.ground.sand[cell]) == 900_000
}

test "stalled sand that hasn't settled yet goes on when the waves come back" {
  var shore = shore_on(straight_coast())
  shore.supply(vec2(70.0, 80.0))
  (calm, surf) = (Waves(shore.ground, 180.0), Waves(shore.ground, 315.0))
  for _ in 0..3 { shore.wash(calm, 1.0) }
  expect shore.parcels is [waiting] and (waiting.spot.point().x - 70.0).abs() < 0.01
  for _ in 0..10 { shore.wash(surf, 1.0) }
  expect shore.parcels is [moving] and moving.spot.point().x > 75.0
}

test "a beach just inside the shelf's edge loses only a little silt" {
  var shore = shore_on(straight_coast(y: 27.0))
  feed(edit shore, vec2(70.0, 27.0), 150)
  expect shore.supplied == 135_000_000 and 0 < shore.lost < 2_000_000
}

test "no beach can be built in deep water" {
  var shore = shore_on(straight_coast(y: 5.0))
  feed(edit shore, vec2(70.0, 5.0), 25)
  expect shore.lost == shore.supplied
}

test "sand slides away in deep water even from a lagoon" {
  var shore = shore_on(straight_coast(y: 14.0))
  shore.raise_rock(Stroke { from: vec2(60.0, 16.0), to: vec2(70.0, 3.0), radius: jetty_radius })
  shore.raise_rock(Stroke { from: vec2(70.0, 3.0), to: vec2(80.0, 16.0), radius: jetty_radius })
  shore.supply(vec2(70.0, 14.0))
  waves = Waves(shore.ground, 315.0)
  for _ in 0..90 { shore.wash(waves, 1.0) }

  // The rest has settled on the land behind the bank.
  expect waves.waters.lagoons == 1 and shore.budget().in_transit == 0 and shore.lost > 750_000
}

test "sand that drifts off the map is lost" {
  var shore = shore_on(straight_coast())
  feed(edit shore, vec2(190.0, 80.0), 25)
  expect shore.parcels.size < 5 and shore.lost > 18_000_000
}

// The barge's rule in its ticket's own words, as a share of a full cell.
fn plain_bank(tap: Point, cell: Int) -> F64 {
  (across, down) = (F64(cell % 192) + 0.5 - tap.x, F64(cell / 192) + 0.5 - tap.y)
  distance = (across * across + down * down).sqrt()
  if distance <= 2.0 { 1.0 } else if distance >= 6.0 { 0.0 } else { 1.0 - (distance - 2.0) / 4.0 }
}

type Taps = List<(u8, u8)> where it.size <= 4

test "banks top up a coast, a wall and each other as the plain rule says" (taps: Taps) {
  set_time_limit(120s)
  var shore = shore_on(coast_with_wall(jetty_radius))
  waves = Waves(shore.ground, 315.0)
  for (x, y) in taps {
    tap = vec2(88.0 + F64(x *% 83) / 16.0, 66.0 + F64(y *% 83) / 16.0)
    before = copy shore.ground
    shore.tip_bank(tap, waves)
    for cell in 0..cell_count {
      wanted = max(F64(before.level(cell)), plain_bank(tap, cell) * 1e6)
      expect (F64(shore.ground.level(cell)) - wanted).abs() <= 1.0
    }
  }

  expect shore.supplied == shore.ground.sand.sum()
}

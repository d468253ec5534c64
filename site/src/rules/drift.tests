import random
import ./ground { Stroke, jetty_radius }
import ./sample_coasts { straight_coast }

// How far one tick moves sand that lies at this point.
fn travel(point: Point, ground: Ground, bearing: F64) -> Point {
  spot = Spot.near(point)
  Surf.at(spot, ground, Waves(ground, bearing), 1.0).carry(spot).point() - spot.point()
}

test "sand drifts away from the side that the swell comes from" {
  (ground, beach) = (straight_coast(), vec2(60.0, 80.0))
  expect travel(beach, ground, 315.0).x > 0.5
  expect travel(beach, ground, 45.0).x < -0.5
}

test "whichever way a beach faces, its sand goes with a slanting swell" {
  (facing, slant) = (F64(each(0..7) * 52), each(-60.0, -15.0, 15.0, 60.0))
  seaward = vec2(facing.to_radians().sin(), -facing.to_radians().cos())
  beach = vec2(96.0, 60.0)
  inland = beach - seaward * 500.0
  var ground = Ground()
  ground.raise_rock(Stroke { from: inland, to: inland, radius: 500.0 })

  // To someone who looks out to sea, a swell from the right sends the sand to the left.
  left = vec2(seaward.y, -seaward.x)
  leftward = travel(beach, ground, facing + slant).dot(left)
  expect if slant > 0.0 { leftward > 0.2 } else { leftward < -0.2 }
}

test "sand lies still under a swell that comes straight in, or from behind the land" {
  expect travel(vec2(60.0, 80.0), straight_coast(), each(0.0, 180.0)).length() < 0.005
}

test "sand goes around both sides of an island, toward its lee" {
  var ground = Ground()
  ground.raise_rock(Stroke { from: vec2(90.0, 60.0), to: vec2(90.0, 60.0), radius: 10.0 })
  (northern, southern) = (vec2(96.0, 52.0), vec2(96.0, 68.0))
  expect travel(northern, ground, 270.0).dot(vec2(0.8, 0.6)) > 0.2
  expect travel(southern, ground, 270.0).dot(vec2(0.8, -0.6)) > 0.2
}

test "sand returns to the water's edge from either side" {
  expect travel(vec2(60.0, 81.0), straight_coast(), 0.0) == vec2(0.0, -0.5)
  expect travel(vec2(60.0, 79.0), straight_coast(), 0.0) == vec2(0.0, 0.5)
}

test "however the sand lies around a jetty, none gets through it" (seed: Int) {
  var ground = Ground(), rng = random.new(seed)
  angle = rng.float() * 7.0
  (middle, along) = (vec2(96.0, 60.0 + rng.float()), vec2(angle.cos(), angle.sin()))
  ground.raise_rock(Stroke {
    from: middle - along * 200.0,
    to: middle + along * 200.0,
    radius: jetty_radius,
  })

  // Some cells are left bare, as those beside a pond are.
  for cell in grid.cells_around(middle, 40) {
    if rng.below(2) == 0 { _ = ground.lay_sand(cell, rng.below(2_000_000)) }
  }

  waves = Waves(ground, rng.float() * 360.0)
  for k in -40..=40 {
    var spot = Spot.near(middle + along * F64(k) + along.perpendicular() * jetty_radius)
    for _ in 0..20 {
      spot = Surf.at(spot, ground, waves, 1.2).carry(spot)
      expect (spot.point() - middle).dot(along.perpendicular()) > 0.0
    }
  }
}

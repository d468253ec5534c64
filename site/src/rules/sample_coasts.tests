// The plain coasts that the rules' tests share.
import vectors { vec2 }
import ./ground { Ground, Stroke }

// The tests of waves have walls of this radius. They're thinner than any jetty, so that a wave runs
// right over one, as it can over a bar of sand. A parcel would spread its sand across that too, so
// the tests that move sand have walls of `jetty_radius`.
pub const thin_bar = 1.2

// Land to the south of a straight coast, which runs along this y.
pub fn straight_coast(y: F64 = 80.0) -> Ground {
  var ground = Ground()
  ground.raise_rock(Stroke { from: vec2(-50.0, y + 99.0), to: vec2(250.0, y + 99.0), radius: 99.0 })
  ground
}

// A wall runs north from the straight coast, to (96, 50).
pub fn coast_with_wall(radius: F64) -> Ground {
  var ground = straight_coast()
  ground.raise_rock(Stroke { from: vec2(96.0, 82.0), to: vec2(96.0, 50.0), radius })
  ground
}

// A second wall closes off the water around (105, 74).
pub fn coast_with_lagoon(radius: F64) -> Ground {
  var ground = coast_with_wall(radius)
  ground.raise_rock(Stroke { from: vec2(96.0, 50.0), to: vec2(130.0, 82.0), radius })
  ground
}

// How the waves carry a parcel of sand along a shore. Places and directions are whole numbers here,
// so that no rounding can ever send sand against the waves.
import vectors { vec2 }
import ./grid { Point }
import ./ground { Ground }
import ./waves { Waves }

// A place on the map, in 65,536ths of a cell.
pub data Spot { x: i32, y: i32 }

// A vector whose length is at most 1.0, in 256ths.
pub data Arrow { x: Part, y: Part }
pub type Part = Int where -256 <= it <= 256

const spot_scale = 65536.0

// No sand goes into rock that's fuller than this. Even in a jetty, that leaves a core which is
// wider than a parcel's longest step.
const solid_rock = 0.7

pub fn Spot.near(point: Point) -> Spot { Spot { x: to_fine(point.x), y: to_fine(point.y) } }
pub fn Spot.point(self) -> Point { vec2(F64(@x), F64(@y)) / spot_scale }
pub fn Arrow.near(vector: Point) -> Arrow { Arrow { x: to_part(vector.x), y: to_part(vector.y) } }
pub fn Arrow.vector(self) -> Point { vec2(F64(@x), F64(@y)) / 256.0 }

fn to_fine(cells: F64) -> i32 {
  i32((cells * spot_scale).to_int_clamped(-(1 << 30), 1 << 30))
}

fn to_part(share: F64) -> Part { (share * 256.0).to_int_clamped(-256, 256) }

// What a parcel feels where it lies. `along` runs along the shore, with the water on its left, and
// `push` is the wave's. `stir` is how well that wave lifts sand, and `inland` is how far the parcel
// is above the water's edge. Both are 0 if there's rock in its way.
pub data Surf { along: Arrow, push: Arrow, stir: u16, inland: Part }

pub fn Surf.at(spot: Spot, ground: Ground, waves: Waves, vigor: F64) -> Surf {
  point = spot.point()
  seaward = ground.seaward(point)
  push = waves.push_at(point + seaward)

  // A wave that breaks on the beach lifts more sand than one that only runs past it.
  facing = max(-push.normalize_or_zero().dot(seaward), 0.0)
  surf = Surf {
    along: Arrow.near(seaward.perpendicular()),
    push: Arrow.near(push),
    stir: u16(((0.45 + 0.7 * facing) * vigor * 256.0).to_int_clamped(0, 512)),
    inland: to_part((ground.fullness(point) - 0.5) * 2.0),
  }

  rock_ahead = ground.rock_fullness(surf.carry(spot).point())
  is_blocked = rock_ahead > solid_rock and rock_ahead > ground.rock_fullness(point)
  if is_blocked { Surf { ..surf, stir: 0, inland: 0 } } else { surf }
}

// How far the sand goes along the shore in one tick, in 256ths of a cell.
pub fn Surf.speed(self) -> i32 {
  claim sign(result) == 0 or sign(result) == sign(push_along(self))
  claim if push_along(self).abs() * @stir >= 65536 { result != 0 }

  i32((@push.x * @along.x + @push.y * @along.y) * @stir / 65536)
}

// Moves sand along the shore, and back to the water's edge as that advances.
pub fn Surf.carry(self, from: Spot) -> Spot {
  claim goes_with_waves(from, result, self)

  speed = Int(@speed())
  Spot {
    x: i32(from.x + @along.x * speed + @along.y * @inland),
    y: i32(from.y + @along.y * speed - @along.x * @inland),
  }
}

// The sand has gone along the shore the way that the wave pushes, or that's too weak to move it.
pub spec fn goes_with_waves(from: Spot, to: Spot, surf: Surf) -> Bool {
  travel = travel_along(from, to, surf)
  is_weak = push_along(surf).abs() * surf.stir < 65536
  sign(travel) == sign(push_along(surf)) or (travel == 0 and is_weak)
}

spec fn travel_along(from: Spot, to: Spot, surf: Surf) -> Int {
  (to.x - from.x) * surf.along.x + (to.y - from.y) * surf.along.y
}

spec fn push_along(surf: Surf) -> Int { surf.push.x * surf.along.x + surf.push.y * surf.along.y }

spec fn sign(n: Int) -> Int {
  if n > 0 { 1 } else if n < 0 { -1 } else { 0 }
}

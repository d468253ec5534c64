import random
import ./ground { Stroke }
import ./sample_coasts { straight_coast }

fn draw(line: [Point]) -> River? {
  River.along(line, straight_coast(), Waters(straight_coast()))
}

test "a river ends where it meets the sea, whichever way it was drawn" {
  line = [vec2(50.0, 90.0), vec2(52.0, 82.0), vec2(52.0, 79.0), vec2(52.0, 70.0)]
  expect draw(line)?.course == line[..3].list()
  expect draw(line.reversed()) == draw(line)
}

test "a river that stops short winds on to the nearest coast" {
  expect draw([vec2(50.5, 110.0)])?.mouth() == vec2(50.5, 79.5)
}

test "a river has to have an end on land" {
  expect draw([vec2(50.0, 60.0), vec2(60.0, 60.0)]) is none
  expect draw([]) is none
}

test "a river cuts through land that closes its mouth" {
  var river = draw([vec2(50.5, 90.0)]) else panic("it starts on land")
  var ground = straight_coast()
  ground.raise_rock(Stroke { from: vec2(30.0, 80.0), to: vec2(70.0, 80.0), radius: 6.0 })
  waves = Waves(ground, 0.0)
  expect not river.is_supplying(waves)
  river.find_sea(Waters(ground), waves.swell)
  expect grid.cell_under(river.mouth()) == grid.cell_at(51, 73) and river.is_supplying(waves)
}

test "a river stays as it is when there's no sea left to find" {
  var ground = Ground()
  ground.raise_rock(Stroke { from: vec2(0.0, 0.0), to: vec2(0.0, 0.0), radius: 999.0 })
  expect River.along([vec2(9.0, 9.0)], ground, Waters(ground))?.mouth() == vec2(9.0, 9.0)
}

test "a river that's drawn in one quick stroke still ends at the coast" {
  expect draw([vec2(50.0, 110.0), vec2(50.0, 50.0)]) is some(river) and river.mouth().y > 78.0
}

test "a river that's drawn off the map has its mouth on it" {
  line = [vec2(5.0, 90.0), vec2(-9.0, 90.0), vec2(-9.0, 81.0), vec2(-9.0, 79.5)]
  expect draw(line) is some(river) and grid.contains(river.mouth())
}

test "a river on an island in deep water ends at the island's own coast" {
  var ground = Ground()
  island = vec2(120.0, 8.0)
  ground.raise_rock(Stroke { from: island, to: island, radius: 5.0 })
  expect River.along([island], ground, Waters(ground)) is some(river)
    and (river.mouth() - island).length() < 7.0
}

// A drag can leave the map, so these places can too.
fn anywhere(edit rng: random.Rng) -> Point {
  vec2(rng.float() * 232.0 - 20.0, rng.float() * 160.0 - 20.0)
}

// The mouth is in the sea and on the map, and the river has kept to the land all the way there.
fn check_course(river: River, ground: Ground) {
  expect grid.contains(river.mouth()) and Waters(ground).is_open[grid.cell_under(river.mouth())]
  for k in 1..river.course.size {
    for step in 0..=50 {
      cell = grid.cell_under(river.course[k - 1].mix(river.course[k], F64(step) / 50.0))
      expect grid.cells_around(grid.center(cell), 3).any(near => ground.is_land(near))
    }
  }
}

test "no river runs out to sea, as it's drawn or as its mouth is closed" (seed: Int) {
  var ground = straight_coast(), rng = random.new(seed)
  island = vec2(rng.float() * 192.0, rng.float() * 50.0)
  ground.raise_rock(Stroke { from: island, to: island, radius: 6.0 })
  for spring in [island, vec2(rng.float() * 192.0, 100.0)] {
    line = [spring] + List.filled_by(rng.below(4), _ => anywhere(edit rng))
    var river = River.along(line, ground, Waters(ground)) else panic("it starts on land")
    check_course(river, ground)

    var blocked = copy ground
    blocked.raise_rock(Stroke { from: river.mouth(), to: river.mouth(), radius: 4.0 })
    river.find_sea(Waters(blocked), vec2(1.0, 0.0))
    check_course(river, blocked)
  }
}

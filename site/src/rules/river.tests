import ./ground { Stroke, straight_coast }

fn draw(line: [Point]) -> River? {
  River.along(line, straight_coast(), Waters(straight_coast()))
}

test "a river ends where it meets the sea, whichever way it was drawn" {
  line = [vec2(50.0, 90.0), vec2(52.0, 82.0), vec2(52.0, 79.0), vec2(52.0, 70.0)]
  expect draw(line)?.course == line[..3].list()
  expect draw(line.reversed()) == draw(line)
}

test "a river that stops short winds on to the nearest coast" {
  expect draw([vec2(50.5, 110.0)])?.mouth() == vec2(50.5, 79.5)
}

test "a river has to have an end on land" {
  expect draw([vec2(50.0, 60.0), vec2(60.0, 60.0)]) is none
  expect draw([]) is none
}

test "a river cuts through land that closes its mouth" {
  var river = draw([vec2(50.5, 90.0)]) else panic("it starts on land")
  var ground = straight_coast()
  ground.raise_rock(Stroke { from: vec2(30.0, 80.0), to: vec2(70.0, 80.0), radius: 6.0 })
  waves = Waves(ground, 0.0)
  expect not river.is_supplying(waves)
  river.find_sea(Waters(ground), waves.swell)
  expect river.mouth() == vec2(50.5, 73.5) and river.is_supplying(waves)
}

test "a river stays as it is when there's no sea left to find" {
  var ground = Ground()
  ground.raise_rock(Stroke { from: vec2(0.0, 0.0), to: vec2(0.0, 0.0), radius: 999.0 })
  expect River.along([vec2(9.0, 9.0)], ground, Waters(ground))?.mouth() == vec2(9.0, 9.0)
}

test "a river that's drawn in one quick stroke still ends at the coast" {
  expect draw([vec2(50.0, 110.0), vec2(50.0, 50.0)]) is some(river) and river.mouth().y > 78.0
}

test "a river that's drawn off the map has its mouth on it" {
  line = [vec2(5.0, 90.0), vec2(-9.0, 90.0), vec2(-9.0, 81.0), vec2(-9.0, 79.5)]
  expect draw(line) is some(river) and grid.contains(river.mouth())
}

test "a river on an island in deep water ends at the island's own coast" {
  var ground = Ground()
  island = vec2(120.0, 8.0)
  ground.raise_rock(Stroke { from: island, to: island, radius: 5.0 })
  expect River.along([island], ground, Waters(ground)) is some(river)
    and (river.mouth() - island).length() < 7.0
}

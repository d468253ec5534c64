import vectors { vec2 }
import ./budget
import ./barge
import ./diary { Deed }

pub fn pass_seasons(edit world: World, seasons: Int) {
  for _ in 0..seasons * ticks_per_season { world.tick() }
}

// A jetty runs from each corner to the next.
fn build_pen(edit world: World, corners: [Point]) {
  for k in 1..corners.size { world.add_jetty(corners[k - 1], corners[k]) }
}

test "a spit grows from the headland with the swell, and gains a ridge each season" {
  var world = World(:bay)
  pass_seasons(edit world, 8)
  ridges = world.shore.ridges
  for season in 0..8 { expect ridges.pieces.any(piece => piece.season == season) }

  seasons = [49.0, 53.0, 57.0].filter_map(x => ridges.season_at(vec2(x, x + 1.0)))
  expect seasons is [root, middle, tip] and root < middle < tip
}

// The claims share their idea of a dry place with the record. This has one of its own.
test "the record agrees with someone who walks the coast at the end of each season" {
  var world = World(:bay)
  var coasts: List<ground.Ground> = [world.shore.ground]
  for _ in 0..5 {
    pass_seasons(edit world, 1)
    coasts.push(world.shore.ground)
  }

  var dated = 0
  for cell in grid.cells_around(vec2(45.0, 47.0), 16) {
    point = grid.center(cell) + vec2(0.25, 0.625)
    first_dry = coasts.find_where(coast => coast.fullness(point) >= 0.5) else 0
    expect world.season_at(point) == if first_dry > 0 { first_dry - 1 } else { none }
    if first_dry > 0 { dated += 1 }
  }

  expect dated > 100
}

// The spit of Hook Bay grows to the southeast, so its tip is its southernmost sand.
fn tip_of_spit(world: World) -> Point {
  land = grid.cells_around(vec2(72.0, 66.0), 24).filter(cell => world.shore.ground.is_land(cell))
  grid.center(land.last() else panic("there's no spit"))
}

test "in each third year's gales, the spit hooks back around its tip" {
  set_time_limit(120s)
  var world = World(:bay)
  for gales in [10, 22] {
    pass_seasons(edit world, 6)
    earlier_tip = tip_of_spit(world)
    pass_seasons(edit world, 4)
    tip = tip_of_spit(world)
    pass_seasons(edit world, 2)
    hook = tip_of_spit(world)

    // It was growing east, and now it has gone past its tip and turned back to the west.
    expect tip.x > earlier_tip.x + 3.0
    expect hook.x < tip.x - 3.0 and hook.y > tip.y + 3.0
    expect world.season_at(tip + vec2(-1.0, 1.0)) == gales and world.season_at(hook) == gales + 1

    // There's water in its crook, between its end and the spit's own inner shore.
    is_land =
      [7.0, 14.0].map(north => world.shore.ground.is_land(grid.cell_under(hook - vec2(2.0, north))))
    expect is_land == [false, true]
  }
}

test "a hook's inner shore stops growing once no sand reaches it, while the bay is still open" {
  set_time_limit(120s)
  var world = World(:bay)
  pass_seasons(edit world, 24)
  before = copy world.shore.ground
  crook = grid.cells_around(vec2(53.0, 69.0), 10)
  expect crook.any(cell => world.season_at(grid.center(cell)) == 11)
  expect crook.any(cell => world.waves.waters.is_open[cell])

  pass_seasons(edit world, 36)
  expect crook.all(cell => world.shore.ground.sand[cell] == before.sand[cell])
  expect world.waves.waters.lagoons > 0
}

test "a spit that's left alone keeps nearly all of its sand, and most of that settles" {
  set_time_limit(120s)
  var world = World(each(Coast.bay, Coast.skerries))
  for years in [6, 15] {
    pass_seasons(edit world, years * 4 - world.season())
    budget = world.shore.budget()
    expect budget.lost * 20 < budget.supplied and budget.in_transit * 5 < budget.supplied
  }
}

test "when the swell is turned offshore, the sand on its way stays on the coast" {
  set_time_limit(120s)
  var world = World(:bay)
  pass_seasons(edit world, 24)
  before = world.shore.budget()
  world.turn_swell(180.0)
  pass_seasons(edit world, 8)
  after = world.shore.budget()
  expect before.in_transit > 50_000_000 and after.lost - before.lost < 1_000_000
  expect after.in_ridges - before.in_ridges > before.in_transit * 9 / 10
}

test "waiting sand leaves no parcels behind, however many times a game strands some" {
  set_time_limit(120s)
  var world = World(:strand)
  for year in 0..12 {
    world.turn_swell(315.0)
    pass_seasons(edit world, 3)

    // Each year, a pen closes off another stretch of the beach with its drifting sand.
    east = 170.0 - F64(year) * 11.0
    west = east - 10.0
    build_pen(edit world, [
      vec2(west, 115.0),
      vec2(west, 65.0),
      vec2(east, 65.0),
      vec2(east, 115.0),
    ])
    world.turn_swell(180.0)
    pass_seasons(edit world, 1)
    expect world.shore.parcels.count(parcel => parcel.loss(world.waves) == 0) < 5
  }

  expect world.shore.budget().in_transit > 50_000_000
}

test "each coast's river is bringing sand from the start" {
  world = World(each(Coast.all))
  expect world.rivers[0].is_supplying(world.waves)
}

test "the spit closes off a lagoon, whose shores then stand still while the outer beach grows" {
  set_time_limit(120s)
  var world = World(:bay)
  pass_seasons(edit world, 24)
  expect world.waves.waters.lagoons == 0
  pass_seasons(edit world, 26)
  expect world.waves.waters.lagoons == 1

  before = copy world
  lagoon = closed_water(world)
  pass_seasons(edit world, 12)
  expect lagoon.size > 2000
  expect grown_around(lagoon, before, world) == []
  expect world.shore.budget().in_ridges > before.shore.budget().in_ridges + 200_000_000
}

test "a lagoon's shore stands still behind a thin bar that the waves run up" {
  set_time_limit(120s)
  var world = World(:bay)
  pass_seasons(edit world, 4)
  world.turn_swell(23.0)
  pass_seasons(edit world, 2)
  world.add_river([vec2(13.0, 55.0), vec2(21.0, 30.0)])
  while world.season() < 19 { pass_survey_with_still_lagoons(edit world) }
  expect world.waves.waters.lagoons > 0
}

fn pass_survey_with_still_lagoons(edit world: World) {
  (closed, before) = (closed_water(world), copy world)
  expect not closed.any(cell => world.waves.reach(cell))
  for _ in 0..ticks_per_survey { world.tick() }
  expect grown_around(closed, before, world) == []
}

// The column and row of each cell that has gained sand, in some water or on its banks.
fn grown_around(water: [grid.Cell], before: World, world: World) -> List<(Int, Int)> {
  water
    .flat_map(cell => grid.cells_around(grid.center(cell), 2))
    .filter(cell => not before.waves.waters.is_open[cell])
    .filter(cell => world.shore.ground.sand[cell] != before.shore.ground.sand[cell])
    .map(cell => (cell % grid.width, cell / grid.width))
}

fn closed_water(world: World) -> List<grid.Cell> {
  cells_where(cell => not world.waves.waters.is_open[cell] and not world.shore.ground.is_land(cell))
}

fn sand_between(world: World, west: Int, east: Int) -> Int {
  var liters = 0
  for cell, sand in world.shore.ground.sand {
    if west <= cell % grid.width < east { liters += sand }
  }

  liters
}

test "a jetty builds a beach on the side that the sand comes from, and starves the other" {
  var plain = World(:strand), walled = World(:strand)
  walled.add_jetty(vec2(70.0, 88.0), vec2(70.0, 66.0))
  pass_seasons(edit plain, 4)
  pass_seasons(edit walled, 4)
  expect sand_between(walled, 55, 70) > sand_between(plain, 55, 70) * 5
  expect sand_between(walled, 70, 192) < sand_between(plain, 70, 192) / 3
}

test "no sand passes through a jetty that leans into the swell" {
  var world = World(:strand)
  (root, tip) = (vec2(55.0, 95.0), vec2(51.0, 5.0))
  world.turn_swell(320.0)
  world.add_jetty(root, tip)
  var caught = Set<u16>()
  for _ in 0..2 * ticks_per_season {
    world.tick()
    for parcel in world.shore.parcels {
      is_west = (tip - root).cross(parcel.spot.point() - root) < 0.0
      if is_west { caught.add(parcel.tag) } else { expect not caught.has(parcel.tag) }
    }
  }

  expect caught.size >= 90
}

test "a jetty or a headland is never dated as a ridge" {
  var world = World(:strand)
  world.turn_swell(180.0)
  world.add_jetty(vec2(100.3, 60.0), vec2(100.3, 40.0))
  world.add_headland(vec2(140.0, 60.0), vec2(140.0, 50.0))
  pass_seasons(edit world, 1)
  expect world.shore.supplied == 0 and world.shore.ground.fullness(vec2(98.8, 50.0)) > 0.5
  expect world.season_at(vec2(98.8, 50.0)) is none
  expect world.shore.ridges.pieces.is_empty()
}

test "a jetty hides the ridges under it, just as far as its edge" {
  var world = World(:bay)
  pass_seasons(edit world, 4)
  world.add_jetty(vec2(49.3, 45.0), vec2(49.3, 60.0))
  is_dated = [47.6, 47.8, 50.8, 50.95].map(x => world.season_at(vec2(x, 52.0)) is not none)
  expect is_dated == [true, false, false, true]
}

test "turning the swell sends the river's sand the other way" {
  var world = World(:strand)
  world.turn_swell(55.0)
  pass_seasons(edit world, 1)
  expect sand_between(world, 0, 30) > sand_between(world, 40, 70) * 5
}

test "sand that's on its way turns back in the first tick after the swell is turned" {
  var world = World(:strand)
  for _ in 0..20 { world.tick() }
  for (bearing, goes_east) in [(55.0, false), (315.0, true)] {
    before = copy world.shore.parcels
    world.turn_swell(bearing)
    world.tick()
    expect before.size >= 10
    for k, parcel in before {
      expect (world.shore.parcels[k].spot.x > parcel.spot.x) == goes_east
    }
  }
}

test "a river is refused at sea, and so is a fifth" {
  var world = World(:bay)
  expect world.add_river([vec2(120.0, 40.0)]) fails RiverRefusal.all_at_sea
  for _ in 0..3 { world.add_river([vec2(140.0, 115.0)]) }
  expect world.add_river([vec2(140.0, 115.0)]) fails RiverRefusal.too_many
}

// ## The barge

// Tips a bank, and returns what it took, to the nearest cubic meter.
fn tip(edit world: World, x: F64, y: F64) -> Int {
  before = world.shore.budget()
  world.tip_bank(vec2(x, y))
  after = world.shore.budget()
  liters = after.supplied - before.supplied
  expect after
    == budget.Budget { ..before, supplied: after.supplied, in_ridges: before.in_ridges + liters }
  (liters + 500) / 1000
}

test "a barge makes a round island at once, and a second one only tops it up" {
  set_time_limit(120s)
  var world = World(:bay)
  pass_seasons(edit world, 24)
  lee = grid.cell_at(135, 40)
  expect world.waves.strength(lee) > 0.95
  expect tip(edit world, 130.0, 40.0) == 54_487
  expect world.waves.strength(lee) < 0.8

  island = grid.cells_around(vec2(130.0, 40.0), 9).filter(cell => world.shore.ground.is_land(cell))
  expect island == grid.cells_around(vec2(130.0, 40.0), 4)
  expect tip(edit world, 136.0, 40.0) == 42_126
  expect every x in 126..140 { world.shore.ground.is_land(grid.cell_at(x, 40)) }

  pass_seasons(edit world, 1)
  expect [127.0, 130.0, 133.0, 139.0].all(x => world.season_at(vec2(x, 40.0)) == 24)
}

test "calm water takes a whole bank, and a beach takes less and keeps its older ridges" {
  set_time_limit(120s)
  var world = World(:bay)
  pass_seasons(edit world, 24)
  var calm = copy world
  expect calm.waves.is_sheltered(grid.cell_at(30, 70)) and tip(edit calm, 30.0, 70.0) == 54_487

  places = grid.cells_around(vec2(72.0, 56.0), 8).map(cell => grid.center(cell) + vec2(0.3, 0.4))
  dates = places.map(place => world.season_at(place))
  expect tip(edit world, 72.0, 56.0) == 29_350
  pass_seasons(edit world, 1)
  expect dates.count(date => date is not none) > 40 and world.season_at(vec2(74.0, 54.0)) == 24
  for k, date in dates { expect date is none or world.season_at(places[k]) == date }
}

test "a bank counts the rock in a cell, and is cut off by the map's edge but not the shelf's" {
  var world = World(:strand)
  expect tip(edit world, 0.0, 40.0) == 27_244 and tip(edit world, 100.0, 23.0) == 54_487

  world.add_jetty(vec2(60.5, 30.0), vec2(60.5, 50.0))
  _ = tip(edit world, 63.5, 40.5)

  // The jetty's rock fills these cells to 0.4, 0.65, 0.9, 0.65, 0.4 and 0.15.
  sand =
    [58, 59, 60, 61, 62, 63].map(x => (world.shore.ground.sand[grid.cell_at(x, 40)] + 1) / 1000)
  expect sand == [0, 0, 0, 350, 600, 850]
}

test "a barge is refused on land, beyond the shelf's edge and off the map" {
  var world = World(:bay)
  _ = tip(edit world, 130.0, 40.0)
  before = copy world

  // At x = 110.5, the shelf's edge is at y = 22.55.
  for (x, y, refusal) in [
    (130.0, 40.0, BargeRefusal.on_land),
    (28.0, 47.0, :on_land),
    (110.0, 5.0, :too_deep),
    (110.0, 22.9, :too_deep),
    (192.0, 40.0, :off_map),
    (100.0, -0.1, :off_map),
    (100.0, 120.0, :off_map),
    (-0.1, 24.0, :off_map),
  ] {
    var found: BargeRefusal? = none
    world.tip_bank(vec2(x, y)) catch BargeRefusal(reason) { found = reason }
    expect found == refusal and are_same(world, before)
  }

  expect tip(edit world, 110.0, 23.0) == 54_487
}

test "a barge can't get into a lagoon, or spill into one from outside" {
  var world = World(:strand)
  build_pen(edit world, [vec2(60.5, 100.0), vec2(60.5, 50.0), vec2(90.5, 50.0), vec2(90.5, 100.0)])
  (lagoon, before) = (closed_water(world), copy world)
  expect world.tip_bank(vec2(75.0, 65.0)) fails BargeRefusal.in_lagoon

  // A whole bank would reach the lagoon's first cell, at x = 62.
  expect barge.bank_level(vec2(58.9, 65.5), grid.cell_at(62, 65)) > 500_000
  _ = tip(edit world, 58.9, 65.5)
  expect grown_around(lagoon, before, world) == [] and closed_water(world) == lagoon
  expect every x in 55..62 { world.shore.ground.is_land(grid.cell_at(x, 65)) }
}

test "banks can close off a lagoon of their own" {
  var world = World(:strand)
  for k in 0..12 {
    angle = (F64(k) * 30.0).to_radians()
    _ = tip(edit world, 100.0 + angle.cos() * 11.0, 50.0 + angle.sin() * 11.0)
  }

  expect world.waves.waters.lagoons == 1
  expect world.tip_bank(vec2(100.0, 50.0)) fails BargeRefusal.in_lagoon
}

test "a river cuts through a bank that's tipped on its mouth" {
  var world = World(:strand)
  mouth = world.rivers[0].mouth()
  world.tip_bank(mouth)
  expect (world.rivers[0].mouth() - mouth).length() > 3.0
  expect world.waves.waters.is_open[grid.cell_under(world.rivers[0].mouth())]
}

// ## Whatever is drawn

// These are only for generating deeds. Generated bytes lean toward small numbers, so `point`
// scatters them over the map, and a little beyond it, as a drag can go.
data Touch { x: u8, y: u8 }

type Move =
  | turn(u8)
  | headland(Touch, Touch)
  | jetty(Touch, Touch)
  | river(Touch, Touch)
  | barge(Touch)

type Moves = List<Move> where it.size <= 6

fn Touch.point(self) -> Point { vec2(F64(@x *% 83) - 30.0, F64(@y *% 83) * 0.6 - 15.0) }

fn Move.deed(self) -> Deed {
  match self {
    :turn(steps) => :turn(F64(steps) * 15.0)
    :headland(from, to) => :headland(from.point(), to.point())
    :jetty(from, to) => :jetty(from.point(), to.point())
    :river(from, to) => :river([from.point(), to.point()])
    :barge(at) => :barge(at.point())
  }
}

// It may be refused. A barge also has to leave closed water and its banks as they were.
fn do_deed(edit world: World, deed: Deed) {
  (closed, before) = (closed_water(world), copy world)
  deed.apply(edit world) catch _ {}
  if deed is :barge(_) { expect grown_around(closed, before, world) == [] }
}

fn check_lagoons_after_each(coast: Coast, deeds: [Deed]) {
  var world = World(coast)

  // This pen makes sure that there's some closed water from the start.
  build_pen(edit world, [vec2(28.0, 88.0), vec2(60.0, 60.0), vec2(90.0, 98.0), vec2(28.0, 88.0)])
  for deed in deeds {
    do_deed(edit world, deed)
    pass_survey_with_still_lagoons(edit world)
  }
}

test "whatever is drawn, closed water and its banks lie still" (coast: Coast, moves: Moves) {
  set_time_limit(120s)
  check_lagoons_after_each(coast, moves.map(Move.deed))
}

test "sand from a cliff doesn't settle on a jetty that has closed water behind it" {
  jetty = Deed.jetty(vec2(143.0, 44.4), vec2(45.0, 9.0))
  headland = Deed.headland(vec2(86.0, -1.2), vec2(192.0, 81.0))
  check_lagoons_after_each(:bay, [jetty, :turn(270.0), headland])
}

// A world holds values that only proofs can read, so `==` can't compare two.
pub fn are_same(one: World, other: World) -> Bool {
  one.shore.ground == other.shore.ground
    and one.cliffs == other.cliffs
    and one.shore.ridges.pieces == other.shore.ridges.pieces
    and one.shore.ridges.levels == other.shore.ridges.levels
    and one.shore.parcels == other.shore.parcels
    and one.shore.budget() == other.shore.budget()
    and one.waves.cells == other.waves.cells
    and (one.waves.waters, one.rivers, one.jetties)
      == (other.waves.waters, other.rivers, other.jetties)
    and (one.swell, one.ticks, one.surveys) == (other.swell, other.ticks, other.surveys)
    and next_random(one.rng) == next_random(other.rng)
}

fn next_random(take rng: random.Rng) -> u64 { rng.next() }

test "a snapshot gives back the very world, which then grows as it would have" {
  var world = World(:strand)
  first = world.snapshot(none)
  pass_seasons(edit world, 1)
  world.add_jetty(vec2(70.0, 88.0), vec2(70.0, 66.0))
  world.turn_swell(300.0)
  pass_seasons(edit world, 1)
  var restored = world.snapshot(first).world()
  expect are_same(restored, world) and are_same(first.world(), World(:strand))

  pass_seasons(edit world, 1)
  expect not are_same(restored, world)
  pass_seasons(edit restored, 1)
  expect are_same(restored, world)
}

// ## What sheds sand

fn sand_near(world: World, from: Point, to: Point) -> Int {
  var is_near = Set<grid.Cell>()
  for k in 0..=40 {
    for cell in grid.cells_around(from.mix(to, F64(k) / 40.0), 12) { is_near.add(cell) }
  }

  var liters = 0
  for cell in is_near { liters += world.shore.ground.sand[cell] }
  liters
}

test "a jetty that touches no shore makes no sand" {
  set_time_limit(120s)
  var world = World(:strand)
  (from, to) = (vec2(120.0, 60.0), vec2(150.0, 40.0))
  world.add_jetty(from, to)
  pass_seasons(edit world, 20)
  expect world.shore.supplied == 859_500_000 and sand_near(world, from, to) == 0
}

test "an island sheds sand, and grows a tail" {
  set_time_limit(120s)
  var world = World(:strand)
  island = vec2(130.0, 50.0)
  world.add_headland(island, island)
  pass_seasons(edit world, 20)
  expect world.shore.supplied == 871_200_000
  expect grid.cells_around(island, 12).any(cell => world.season_at(grid.center(cell)) is not none)
}

// The cells in which rock sheds sand, given time enough for every cell to have its turn.
fn shedding_cells(take world: World) -> List<grid.Cell> {
  for _ in 0..50_000 { world.supply_from_cliffs() }
  var sheds = List.filled(cell_count, false)
  for parcel in world.shore.parcels { sheds[grid.cell_under(parcel.spot.point())] = true }
  cells_where(cell => sheds[cell])
}

fn cells_where(test: fn(grid.Cell) -> Bool) -> List<grid.Cell> {
  var cells = List<grid.Cell>()
  for cell in 0..cell_count {
    if test(cell) { cells.push(cell) }
  }

  cells
}

fn check_shedding(coast: Coast, deeds: [Deed]) {
  var world = World(coast), unwalled = World(coast)
  for deed in deeds {
    do_deed(edit world, deed)
    if deed is :headland(_, _) { do_deed(edit unwalled, deed) }
  }

  expected = cells_where(cell => {
    not world.shore.ground.is_land(cell)
      and world.waves.strength(cell) >= 0.8
      and grid.neighbors(cell).any(near => unwalled.shore.ground.is_rock(near))
  })

  expect shedding_cells(world) == expected
  expect shedding_cells(world.snapshot(none).world()) == expected
}

test "whatever is drawn, sand is shed in just the rough water by rock that no jetty made" (
  coast: Coast,
  moves: Moves,
) {
  set_time_limit(120s)
  check_shedding(coast, moves.map(Move.deed))
}

test "a headland sheds where a jetty crosses it, whichever came first" {
  set_time_limit(120s)
  headland = Deed.headland(vec2(100.0, 51.0), vec2(140.0, 51.0))
  jetty = Deed.jetty(vec2(95.0, 51.0), vec2(140.0, 42.0))
  check_shedding(:strand, each([headland, jetty], [jetty, headland]))
}

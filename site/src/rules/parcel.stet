// Sand travels in parcels. Each one follows the water's edge, and drops whatever the waves there
// are too weak to carry.
import ./drift { Spot, Surf }
import ./grid { Cell, Point, cell_count }
import ./ground { Ground, Level }
import ./lagoon { is_bed_or_bank }
import ./seabed
import ./waves { Waves }

pub const fresh_load = 900_000

// A parcel can carry a fresh load while it moves this many cells in a tick.
const carrying_speed = 0.52

// The share of what it can't carry that a parcel drops in a tick.
const shedding_rate = 0.03

// The share of its load that a parcel drops in a tick once it has stalled in shelter. With much
// less, the weak waves there would spread it along a spit's inner shore, and fill in the hooks.
const settling_rate = 0.25

// The surf grinds this many liters of a parcel to silt in a tick.
const silt = 100

// Even a fast parcel leaves this many liters a tick, so every beach that it passes widens a little.
const trickle = 350.0

// Dropped sand is spread over this many cells in each direction.
const heap_radius = 3

// Only `wash` can move a parcel. `tag` lets a picture tell neighboring parcels apart.
pub type Parcel { pub readonly spot: Spot, pub load: Level, pub readonly tag: u16 }

pub fn Parcel.new(point: Point, tag: u16) -> Parcel {
  Parcel { spot: Spot.near(point), load: fresh_load, tag }
}

// Moves the parcel on by one tick, and lets some of its sand settle.
pub fn Parcel.wash(edit self, edit ground: Ground, waves: Waves, vigor: F64) {
  claim drift.goes_with_waves(old @spot, @spot, Surf.at(old @spot, old ground, waves, vigor))
  claim @load + ground.sand.sum() == old @load + old ground.sand.sum()
  claim spares_still_water(old ground, ground, waves)
  claim every cell in 0..cell_count {
    ground.sand[cell] == (old ground).sand[cell] or can_settle((old @spot).point(), cell, waves)
  }

  surf = Surf.at(@spot, ground, waves, vigor)
  point = @spot.point()
  @spot = surf.carry(@spot)
  @load = heap(edit ground, waves, point, liters_to_drop(@load, point, surf, ground, waves), @load)
}

// No rock has changed, no sand has gone, and none has settled in or by still water.
pub spec fn spares_still_water(before: Ground, after: Ground, waves: Waves) -> Bool {
  after.rock == before.rock and every cell in 0..cell_count {
    after.sand[cell] >= before.sand[cell]
      and (after.sand[cell] == before.sand[cell] or not waves.is_still[cell])
  }
}

// Sand settles within three cells of where it lies, and in shelter only if it has stalled there.
pub spec fn can_settle(point: Point, cell: Cell, waves: Waves) -> Bool {
  grid.is_within(3, grid.cell_under(point), cell)
    and (has_stalled(point, waves) or not waves.is_sheltered(cell))
}

fn has_stalled(point: Point, waves: Waves) -> Bool { waves.is_sheltered(grid.cell_under(point)) }

fn liters_to_drop(load: Level, point: Point, surf: Surf, ground: Ground, waves: Waves) -> F64 {
  if has_stalled(point, waves) { return F64(load) * settling_rate + trickle }

  // Waves spread out in a hollow of the coast, and gather on a point. That keeps beaches smooth.
  reach = surf.along.vector() * 3.0
  hollow =
    (ground.fullness(point + reach) + ground.fullness(point - reach)) / 2.0 - ground.fullness(point)

  speed = F64(surf.speed()).abs() / 256.0
  capacity = F64(fresh_load) * speed / carrying_speed * (1.0 - hollow)
  max(F64(load) - capacity, 0.0) * shedding_rate + trickle * max(1.0 + hollow * 10.0, 0.0)
}

// Takes about `liters` from a load, and heaps them around a point. Returns what's left of the load.
fn heap(edit ground: Ground, waves: Waves, point: Point, liters: F64, load: Level) -> Level {
  claim result + ground.sand.sum() == load + old ground.sand.sum()
  claim spares_still_water(old ground, ground, waves)
  claim every cell in 0..cell_count {
    ground.sand[cell] == (old ground).sand[cell] or can_settle(point, cell, waves)
  }

  is_stalled = has_stalled(point, waves)
  var left = load
  for cell in grid.cells_around(point, heap_radius) {
    is_allowed = if is_stalled { not waves.is_still[cell] } else { waves.can_build(cell) }
    if not is_allowed { continue }
    share = heap_share(grid.center(cell) - point)
    left -= ground.lay_sand(cell, (liters * share + 0.5).to_int_clamped(0, left))
  }

  left
}

// The shares of all the cells around a point add up to about 1.0.
fn heap_share(offset: Point) -> F64 {
  area = F64(heap_radius * heap_radius)
  height = max(1.0 - offset.length_squared() / area, 0.0)
  height * height * 0.955 / area
}

// How much of the load goes to deep water in a tick. It drifts off the map, past the shelf it
// slides away, and the surf grinds a little of it to silt.
pub fn Parcel.loss(self, waves: Waves) -> Level {
  claim result <= @load
  claim if not grid.contains(@spot.point()) { result == @load }
  claim if @is_on_shelf() { result <= 100 }
  claim if @is_on_shelf() and @is_in_shelter(waves) { result == 0 }

  point = @spot.point()
  if not grid.contains(point) { return @load }
  depth = seabed.depth(point)
  slid = (depth * depth * depth * F64(fresh_load)).to_int_clamped(0, fresh_load)
  ground_up = if waves.can_build(grid.cell_under(point)) { silt } else { 0 }
  min(slid + ground_up, @load)
}

// Whether the parcel lies in a lagoon, or is buried too far inland to reach the sea.
pub fn Parcel.is_shut_in(self, waves: Waves) -> Bool {
  claim every sea in 0..cell_count {
    if waves.waters.is_open[sea] and grid.touches(grid.cell_under(@spot.point()), sea) {
      not result
    }
  }

  point = @spot.point()
  cell = grid.cell_under(point)
  is_open = waves.waters.is_open
  if grid.block_around(cell).any(near => is_open[near]) { return false }
  waves.is_still[cell] or not grid.cells_around(point, heap_radius).any(near => is_open[near])
}

spec fn Parcel.is_on_shelf(self) -> Bool {
  grid.contains(@spot.point()) and seabed.depth(@spot.point()) == 0.0
}

// A lagoon's bank is shelter too, even where waves run up the other side of it.
spec fn Parcel.is_in_shelter(self, waves: Waves) -> Bool {
  cell = grid.cell_under(@spot.point())
  waves.is_sheltered(cell) or is_bed_or_bank(cell, waves.ground)
}

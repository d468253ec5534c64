// How a swell spreads over the sea. Its crests take the shortest way around the land, and the
// longer their detour, the weaker they arrive. So they bend around a tip and fade behind it, and
// they never reach water that's closed off.
import vectors { vec2 }
import ./grid { Cell, Point, cell_count, height, width }
import ./ground { Ground }
import ./lagoon { is_bed_or_bank, is_in_lagoon }
import ./waters { Waters }

// A wave loses about two thirds of its strength on a detour of this many cells.
const fading_detour = 8.0

// Waves weaker than this, out of 1.0 in the open, can't build a beach.
const least_strength = 0.12

// Waves run this many cells up a beach.
const run_up = 2

const never_arrives = 1e6

// A path that saves a crest fewer cells than this isn't worth another sweep.
const least_gain = 1e-4

// `push` points the way that the wave travels, and its length is the wave's strength. `detour` is
// how many cells the crest lags behind where it would be on an empty sea.
pub data Wave { push: Point, detour: F64 }

// `swell` is the direction of travel on the open sea. `is_still` marks the water that's closed off,
// and its banks. `ground` and `bearing` are what these waves were worked out from.
pub type Waves {
  pub readonly swell: Point,
  pub readonly cells: List<Wave?>,
  pub readonly waters: Waters,
  pub readonly is_still: List<Bool>,
  pub readonly ground: ProofOnly<Ground>,
  pub readonly bearing: ProofOnly<F64>,
} where cells.size == cell_count and is_still.size == cell_count
  // No wave gets into closed water, and none can build on its banks.
  claim every cell in 0..cell_count {
    if is_in_lagoon(cell, @ground) { @cells[cell] is none }
  }
  claim every cell in 0..cell_count {
    if is_bed_or_bank(cell, @ground) { @is_still[cell] }
  }

// `bearing` is where the swell comes from, in degrees clockwise from north.
pub fn Waves.new(ground: Ground, bearing: F64) -> Waves {
  claim result.ground == ground and identical(result.bearing, bearing)

  swell = vec2(-bearing.to_radians().sin(), bearing.to_radians().cos())
  is_land = List.filled_by(cell_count, cell => ground.is_land(cell))
  arrivals = find_arrivals(is_land, swell, proof_only(ground))
  var cells = List.filled_by(cell_count, cell => wave_in(cell, arrivals, swell))
  for _ in 0..run_up { run_up_beach(edit cells, is_land) }
  waters = Waters(ground)
  is_still = find_still_shores(waters, is_land)
  Waves { swell, cells, waters, is_still, ground: proof_only(ground), bearing: proof_only(bearing) }
}

pub fn Waves.reach(self, cell: Cell) -> Bool { @cells[cell] is not none }

pub fn Waves.strength(self, cell: Cell) -> F64 { @cells[cell]?.push.length() else 0.0 }

pub fn Waves.is_sheltered(self, cell: Cell) -> Bool {
  claim if not @reach(cell) { result }

  not @reach(cell) or @strength(cell) < least_strength
}

// Waves that run up one side of a thin bar get to the far bank. Sand that they left there would
// move the shore of the still water behind it.
pub fn Waves.can_build(self, cell: Cell) -> Bool {
  claim if result { not @is_sheltered(cell) }

  not @is_still[cell] and not @is_sheltered(cell)
}

pub fn Waves.push_at(self, point: Point) -> Point {
  vec2(
    grid.blend(point, cell => @cells[cell]?.push.x else 0.0),
    grid.blend(point, cell => @cells[cell]?.push.y else 0.0),
  )
}

// Whether the swell enters the map through this cell.
fn is_entrance(x: Int, y: Int, swell: Point) -> Bool {
  (x == 0 and swell.x > 0.0)
    or (x == width - 1 and swell.x < 0.0)
    or (y == 0 and swell.y > 0.0)
    or (y == height - 1 and swell.y < 0.0)
}

// Whether each sweep runs against the swell, across the map and down it.
const sweeps = [(false, false), (true, false), (true, true), (false, true)]

// How far one crest has traveled when it gets to each cell. This is the "fast sweeping" method: a
// sweep follows the paths that run its own way, so each bend of a channel takes another one. A cell
// is only due for a look if the swell enters there, or a neighbor has had an earlier crest.
fn find_arrivals(is_land: [Bool], swell: Point, ground: ProofOnly<Ground>) -> List<F64> {
  proved require is_land.size == cell_count
  proved require every cell in 0..cell_count { is_land[cell] == ground.is_land(cell) }
  claim stays_at_sea(result, ground)

  var arrivals = List.filled(cell_count, never_arrives)
  var is_due = List.filled_by(cell_count, cell => is_entrance(cell % width, cell / width, swell))
  var sweep = 0
  while is_due.has(true) {
    (against_x, against_y) = sweeps[sweep % sweeps.size]
    (goes_west, goes_north) = (against_x != (swell.x < 0.0), against_y != (swell.y < 0.0))
    for row in 0..height {
      y = if goes_north { height - 1 - row } else { row }
      for column in 0..width {
        x = if goes_west { width - 1 - column } else { column }
        cell = y * width + x
        if not replace(edit is_due[cell], false) or is_land[cell] { continue }

        // A crest comes from an edge or a neighbor, and neither can bring one into a lagoon.
        proof lagoon.has_no_inlet(cell, ground)
        arrival = if is_entrance(x, y, swell) {
          grid.center(cell).dot(swell)
        } else {
          arrival_from_neighbors(arrivals, x, y)
        }

        if arrival < arrivals[cell] - least_gain {
          arrivals[cell] = arrival
          for neighbor in grid.neighbors(cell) { is_due[neighbor] = true }
        }
      }
    }

    sweep += 1
  }

  arrivals
}

// No crest arrives on land, or in closed water.
spec fn stays_at_sea(arrivals: [F64], ground: Ground) -> Bool {
  arrivals.size == cell_count and every cell in 0..cell_count {
    if ground.is_land(cell) or is_in_lagoon(cell, ground) {
      identical(arrivals[cell], never_arrives)
    }
  }
}

// When a straight crest that has passed the cell's earliest neighbors gets to the cell itself.
fn arrival_from_neighbors(arrivals: [F64], x: Int, y: Int) -> F64 {
  proved require arrivals.size == cell_count and 0 <= x < width and 0 <= y < height
  claim if every cell in grid.neighbors(y * width + x) {
    identical(arrivals[cell], never_arrives)
  } {
    result > never_arrives
  }

  across = min(arrivals[grid.cell_at(x - 1, y)], arrivals[grid.cell_at(x + 1, y)])
  down = min(arrivals[grid.cell_at(x, y - 1)], arrivals[grid.cell_at(x, y + 1)])
  gap = (across - down).abs()
  if gap >= 1.0 {
    min(across, down) + 1.0
  } else {
    (across + down + (2.0 - gap * gap).sqrt()) / 2.0
  }
}

fn wave_in(cell: Cell, arrivals: [F64], swell: Point) -> Wave? {
  here = arrivals[cell]
  if here >= never_arrives { return none }
  if is_entrance(cell % width, cell / width, swell) { return Wave { push: swell, detour: 0.0 } }

  [west, east, north, south] = grid.neighbors(cell)
  heading =
    vec2(slope(arrivals[west], here, arrivals[east]), slope(arrivals[north], here, arrivals[south]))
  detour = max(here - grid.center(cell).dot(swell), 0.0)
  Wave { push: heading.normalize_or_zero() * (-detour / fading_detour).exp(), detour }
}

// The slope of three arrivals in a row, taken on the side that the wave comes from.
fn slope(before: F64, here: F64, after: F64) -> F64 {
  if before < after { max(here - before, 0.0) } else { -max(here - after, 0.0) }
}

// Carries each wave one cell further onto the land. It never goes on into water, so nothing washes
// over a thin bar into the lagoon behind it.
fn run_up_beach(edit cells: [Wave?], is_land: [Bool]) {
  proved require cells.size == cell_count and is_land.size == cell_count
  claim every cell in 0..cell_count {
    if not is_land[cell] and (old cells)[cell] is none { cells[cell] is none }
  }

  var washed = List<(Cell, Wave)>()
  for cell in 0..cell_count {
    if is_land[cell] and cells[cell] is none and mean_wave_beside(cell, cells) is some(wave) {
      washed.push((cell, wave))
    }
  }

  for (cell, wave) in washed { cells[cell] = wave }
}

fn mean_wave_beside(cell: Cell, cells: [Wave?]) -> Wave? {
  var push = Point.zero(), detour = 0.0, count = 0.0
  for neighbor in grid.neighbors(cell) {
    wave = cells[neighbor] else continue
    push += wave.push
    detour += wave.detour
    count += 1.0
  }

  if count == 0.0 { return none }
  Wave { push: push / count, detour: detour / count }
}

// Sea that only meets still water at a corner isn't marked. If it couldn't fill, it would become a
// pond in its turn, and a chain of those would cut through every later ridge.
fn find_still_shores(waters: Waters, is_land: [Bool]) -> List<Bool> {
  proved require is_land.size == cell_count
  claim result.size == cell_count
  claim every water in 0..cell_count {
    every near in 0..cell_count {
      if not is_land[water]
          and not waters.is_open[water]
          and grid.touches(water, near)
          and (is_land[near] or near == water) {
        result[near]
      }
    }
  }

  var is_still = List.filled(cell_count, false)
  for cell in 0..cell_count {
    if is_land[cell] or waters.is_open[cell] { continue }
    for near in grid.block_around(cell) {
      if is_land[near] or near == cell { is_still[near] = true }
    }
  }

  is_still
}

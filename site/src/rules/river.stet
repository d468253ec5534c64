// A river brings sand to the coast. When a beach grows across its mouth, it cuts a new way out.
import vectors { vec2 }
import ./grid { Point, cell_count }
import ./ground { Ground }
import ./seabed
import ./waters { Waters }
import ./waves { Waves }

// The most cells by which a river's course grows between two bends.
const reach_length = 1.2

// A straight stretch is checked for the sea every so many cells, so no mouth is further out.
const sounding_gap = 1.5

// The course runs from the spring to the mouth.
pub type River { pub readonly course: List<Point> } where course.size > 0

// The river that follows a drawn line, from its end on land until it meets the open sea. There's
// none if both ends are in the water.
pub fn River.along(line: [Point], ground: Ground, waters: Waters) -> River? {
  starts_on_land = ground.is_land(grid.cell_under(try line.first()))
  downstream = if starts_on_land { line.list() } else { line.reversed() }
  if not ground.is_land(grid.cell_under(downstream[0])) { return none }

  var river = River { course: [downstream[0]] }
  for point in downstream[1..] { river.run_toward(point, waters) }
  river.find_sea(waters, Point.zero())
  river
}

pub fn River.mouth(self) -> Point { @course[@course.size - 1] }

// A river only gives up its sand where there are waves to take it.
pub fn River.is_supplying(self, waves: Waves) -> Bool {
  not waves.is_sheltered(grid.cell_under(@mouth()))
}

// Winds on toward the nearest open sea, unless the mouth is there already.
pub fn River.find_sea(edit self, waters: Waters, swell: Point) {
  if @has_met_sea(waters) { return }

  // The drift pushes a river's mouth along the coast, by fits and starts.
  push = swell * (0.45 + (F64(@course.size) * 0.4).sin() * 0.4)
  goal = nearest_open_sea(@mouth() + push, waters) else return

  // No bend is sharp enough to lead away from the goal.
  while not @has_met_sea(waters) and (goal - @mouth()).length() > reach_length {
    bend = (F64(@course.size) * 0.55).sin() * 0.8
    heading = (goal - @mouth()).normalize_or_zero().rotate(vec2(bend.cos(), bend.sin()))
    @run_toward(@mouth() + heading * reach_length, waters)
  }

  @run_toward(goal, waters)
}

fn River.has_met_sea(self, waters: Waters) -> Bool { waters.is_open[grid.cell_under(@mouth())] }

// Adds a straight stretch, which stops short if it meets the open sea.
fn River.run_toward(edit self, point: Point, waters: Waters) {
  if @has_met_sea(waters) { return }

  from = @mouth()
  soundings = ((point - from).length() / sounding_gap).to_int_clamped(0, cell_count) + 1
  for k in 1..=soundings {
    next = from.mix(point, F64(k) / F64(soundings))
    cell = grid.cell_under(next)
    if waters.is_open[cell] {
      @course.push(if grid.contains(next) { next } else { grid.center(cell) })
      return
    }
  }

  @course.push(point)
}

// Deep water counts as further off, so a delta turns aside at the edge of the shelf.
fn nearest_open_sea(point: Point, waters: Waters) -> Point? {
  var nearest: Point? = none, least_distance = F64.infinity()
  for cell in 0..cell_count {
    if not waters.is_open[cell] { continue }
    distance = (grid.center(cell) - point).length() + seabed.depth(grid.center(cell)) * 60.0
    if distance < least_distance { (nearest, least_distance) = (grid.center(cell), distance) }
  }

  nearest
}

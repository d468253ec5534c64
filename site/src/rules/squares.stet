// The square between four cells' centers, and where the coast runs through it.
import ./grid { Cell, Point, width }
import ./ground { Ground, Level, full, has_kept, sea_level }

// The ground's levels at the corners of a square.
pub data Corners { top_left: Level, top_right: Level, bottom_left: Level, bottom_right: Level }

// A place inside a square, in 256ths of its side.
pub data Place { square: Cell, across: Offset, down: Offset }
pub type Offset = Int where 0 <= it < 256

pub fn Place.under(point: Point) -> Place {
  x = ((point.x - 0.5) * 256.0).to_int_clamped(0, width * 256)
  y = ((point.y - 0.5) * 256.0).to_int_clamped(0, grid.height * 256)
  Place { square: grid.cell_at(x / 256, y / 256), across: x % 256, down: y % 256 }
}

// Whether it would be land with no sand at all.
pub fn Place.is_rock(self, ground: Ground) -> Bool { rock_in(ground, @square).is_dry(self) }

// It was under water, and is now dry sand.
pub spec fn Place.rose(self, before: Ground, after: Ground) -> Bool {
  not levels_in(before, @square).is_dry(self)
    and levels_in(after, @square).is_dry(self)
    and not @is_rock(after)
}

// Whether any sand has settled in the four cells around it.
pub spec fn Place.has_sand(self, ground: Ground) -> Bool {
  corners(ground.sand, @square).highest() > 0
}

pub proof fn only_sand_rises(place: Place, before: Ground, after: Ground, now: Ground) {
  require place.rose(before, after) and has_kept(after, now)
  claim place.has_sand(now)
}

pub fn Corners.is_dry(self, place: Place) -> Bool {
  claim if result { @highest() >= sea_level } else { @lowest() < sea_level }

  top = @top_left * (256 - place.across) + @top_right * place.across
  bottom = @bottom_left * (256 - place.across) + @bottom_right * place.across

  // A blend lies between the levels that it's made from.
  prove @lowest() * 256 <= min(top, bottom) and max(top, bottom) <= @highest() * 256
  top * (256 - place.down) + bottom * place.down >= sea_level * 256 * 256
}

pub fn Corners.lowest(self) -> Level {
  min(min(@top_left, @top_right), min(@bottom_left, @bottom_right))
}

pub fn Corners.highest(self) -> Level {
  max(max(@top_left, @top_right), max(@bottom_left, @bottom_right))
}

pub fn corners(levels: [Level], square: Cell) -> Corners {
  Corners.of(square, cell => levels[cell])
}

pub fn levels_in(ground: Ground, square: Cell) -> Corners {
  Corners.of(square, cell => ground.level(cell))
}

pub fn rock_in(ground: Ground, square: Cell) -> Corners {
  Corners.of(square, cell => min(Int(ground.rock[cell]), full))
}

inline fn Corners.of(square: Cell, level: fn(Cell) -> Level) -> Corners {
  (x, y) = (square % width, square / width)
  Corners {
    top_left: level(square),
    top_right: level(grid.cell_at(x + 1, y)),
    bottom_left: level(grid.cell_at(x, y + 1)),
    bottom_right: level(grid.cell_at(x + 1, y + 1)),
  }
}

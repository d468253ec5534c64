// The record of every former coast. A season's ridge is the sand between the coast at its start and
// the coast at its end. It's kept in pieces, one for each square between four cells' centers.
import ./grid { Cell, Point, cell_count, width }
import ./ground { Ground, Level, full, sea_level }

// The ground's levels at the corners of a square.
pub data Corners { top_left: Level, top_right: Level, bottom_left: Level, bottom_right: Level }

// `square` is the cell at the square's top left corner. `rock` is `after` without its sand.
pub data Piece { square: Cell, season: Int, before: Corners, after: Corners, rock: Corners }

// `levels` is the ground as it stood when the last season ended.
pub type Ridges { pub readonly pieces: List<Piece> = [], pub readonly levels: List<Level> }
  where levels.size == cell_count
  // A later piece begins where the earlier ones in its square ended, or further out to sea.
  claim every later in 0..@pieces.size {
    every earlier in 0..later { follows(@pieces[earlier], @pieces[later]) }
  }
  claim every piece in @pieces { is_under(piece.after, corners(@levels, piece.square)) }

pub spec fn Ridges.continues(self, earlier: Ridges) -> Bool {
  @pieces.size >= earlier.pieces.size and @pieces[..earlier.pieces.size] == earlier.pieces
}

spec fn follows(earlier: Piece, later: Piece) -> Bool {
  earlier.square != later.square or is_under(earlier.after, later.before)
}

spec fn is_under(low: Corners, high: Corners) -> Bool {
  low.top_left <= high.top_left
    and low.top_right <= high.top_right
    and low.bottom_left <= high.bottom_left
    and low.bottom_right <= high.bottom_right
}

// Two ridges that crossed would share a place, and no two do.
pub proof fn ridges_never_cross(ridges: Ridges, earlier: Size, later: Size, place: Place) {
  require earlier < later < ridges.pieces.size
  claim not (ridges.pieces[earlier].covers(place) and ridges.pieces[later].covers(place))
}

pub fn Ridges.new(ground: Ground) -> Ridges { Ridges { levels: levels_of(ground) } }

// Records the ridge that has grown since the last one.
pub fn Ridges.add(edit self, ground: Ground, season: Int) {
  proved require every cell in 0..cell_count { @levels[cell] <= ground.level(cell) }
  claim every cell in 0..cell_count { @levels[cell] == ground.level(cell) }
  claim @continues(old self)

  levels = levels_of(ground)
  for square in 0..cell_count {
    // The squares that are still to come have only their old pieces.
    invariant every piece in @pieces {
      piece.square < square or is_under(piece.after, corners(@levels, piece.square))
    }

    (before, after) = (corners(@levels, square), corners(levels, square))
    if before.lowest() < sea_level <= after.highest() and before != after {
      rock = rock_in(ground, square)
      if rock != after { @pieces.push(Piece { square, season, before, after, rock }) }
    }
  }

  @levels = levels
}

// The season in which a point rose out of the sea, if it's part of a ridge.
pub fn Ridges.season_at(self, point: Point) -> Int? {
  place = Place.under(point)
  @pieces.last_where(piece => piece.covers(place))?.season
}

// A place inside a square, in 256ths of its side.
pub data Place { square: Cell, across: Offset, down: Offset }
pub type Offset = Int where 0 <= it < 256

pub fn Place.under(point: Point) -> Place {
  x = ((point.x - 0.5) * 256.0).to_int_clamped(0, width * 256)
  y = ((point.y - 0.5) * 256.0).to_int_clamped(0, grid.height * 256)
  Place { square: grid.cell_at(x / 256, y / 256), across: x % 256, down: y % 256 }
}

// Whether it would be land with no sand at all.
pub fn Place.is_rock(self, ground: Ground) -> Bool { rock_in(ground, @square).is_dry(self) }

fn Piece.covers(self, place: Place) -> Bool {
  @square == place.square
    and @after.is_dry(place)
    and not @before.is_dry(place)
    and not @rock.is_dry(place)
}

fn Corners.is_dry(self, place: Place) -> Bool {
  top = @top_left * (256 - place.across) + @top_right * place.across
  bottom = @bottom_left * (256 - place.across) + @bottom_right * place.across
  top * (256 - place.down) + bottom * place.down >= sea_level * 256 * 256
}

fn Corners.lowest(self) -> Level {
  min(min(@top_left, @top_right), min(@bottom_left, @bottom_right))
}

fn Corners.highest(self) -> Level {
  max(max(@top_left, @top_right), max(@bottom_left, @bottom_right))
}

fn corners(levels: [Level], square: Cell) -> Corners { Corners.of(square, cell => levels[cell]) }

fn rock_in(ground: Ground, square: Cell) -> Corners {
  Corners.of(square, cell => min(Int(ground.rock[cell]), full))
}

inline fn Corners.of(square: Cell, level: fn(Cell) -> Level) -> Corners {
  (x, y) = (square % width, square / width)
  Corners {
    top_left: level(square),
    top_right: level(grid.cell_at(x + 1, y)),
    bottom_left: level(grid.cell_at(x, y + 1)),
    bottom_right: level(grid.cell_at(x + 1, y + 1)),
  }
}

fn levels_of(ground: Ground) -> List<Level> {
  List.filled_by(cell_count, cell => ground.level(cell))
}

// The record of every former coast. A season's ridge is the sand between the coast at its start and
// the coast at its end. It's kept in pieces, one for each square between four cells' centers.
import ./grid { Cell, Point, cell_count, width }
import ./ground { Ground, Level, full, has_kept, sea_level }

// The ground's levels at the corners of a square.
pub data Corners { top_left: Level, top_right: Level, bottom_left: Level, bottom_right: Level }

// `square` is the cell at the square's top left corner. `rock` is `after` without its sand.
pub data Piece { square: Cell, season: Int, before: Corners, after: Corners, rock: Corners }

// `coasts` has the ground as it stood at the start of each season. `levels` is the last of those.
pub type Ridges {
  pub readonly pieces: List<Piece> = [],
  pub readonly levels: List<Level>,
  pub readonly coasts: ProofOnly<List<Ground>>,
} where levels.size == cell_count
  claim @coasts.size > 0
  claim every cell in 0..cell_count { @levels[cell] == @coasts[@coasts.size - 1].level(cell) }
  // Each piece is true to its season's two coasts.
  claim every piece in @pieces { piece.is_true_to(@coasts) }
  // No sand that rose from the sea is left out.
  claim every season in 0..@coasts.size - 1 {
    every square in 0..cell_count {
      if has_new_sand(square, @coasts[season], @coasts[season + 1]) {
        has_piece(@pieces, square, season)
      }
    }
  }
  // A later piece begins where the earlier ones in its square ended, or further out to sea.
  claim every later in 0..@pieces.size {
    every earlier in 0..later { follows(@pieces[earlier], @pieces[later]) }
  }
  claim every piece in @pieces { is_under(piece.after, corners(@levels, piece.square)) }

pub spec fn Ridges.continues(self, earlier: Ridges) -> Bool {
  @pieces.size >= earlier.pieces.size and @pieces[..earlier.pieces.size] == earlier.pieces
}

spec fn Piece.is_true_to(self, coasts: [Ground]) -> Bool {
  0 <= @season < coasts.size - 1
    and @before == levels_in(coasts[@season], @square)
    and @after == levels_in(coasts[@season + 1], @square)
    and @rock == rock_in(coasts[@season + 1], @square)
}

spec fn has_new_sand(square: Cell, before: Ground, after: Ground) -> Bool {
  opaque
  any place: Place { place.square == square and place.rose(before, after) }
}

spec fn has_piece(pieces: [Piece], square: Cell, season: Int) -> Bool {
  opaque
  any piece in pieces { piece.square == square and piece.season == season }
}

// Whether this is the season in which sand made the place dry, or none if there's no such season.
pub spec fn Ridges.is_date_of(self, place: Place, date: Int?) -> Bool {
  (if date is some(season) { 0 <= season < @coasts.size - 1 })
    and every season in 0..@coasts.size - 1 {
      (date == season) == place.rose(@coasts[season], @coasts[season + 1])
    }
}

spec fn follows(earlier: Piece, later: Piece) -> Bool {
  earlier.square != later.square or is_under(earlier.after, later.before)
}

spec fn is_under(low: Corners, high: Corners) -> Bool {
  low.top_left <= high.top_left
    and low.top_right <= high.top_right
    and low.bottom_left <= high.bottom_left
    and low.bottom_right <= high.bottom_right
}

// Two ridges that crossed would share a place, and no two do.
pub proof fn ridges_never_cross(ridges: Ridges, earlier: Size, later: Size, place: Place) {
  require earlier < later < ridges.pieces.size
  claim not (ridges.pieces[earlier].covers(place) and ridges.pieces[later].covers(place))
}

pub fn Ridges.new(ground: Ground) -> Ridges {
  claim result.coasts == [ground]

  Ridges { levels: levels_of(ground), coasts: proof_only([ground]) }
}

// Records the ridge that has grown since the last one.
pub fn Ridges.add(edit self, ground: Ground, season: Int) {
  proved require every cell in 0..cell_count { @levels[cell] <= ground.level(cell) }
  proved require season == @coasts.size - 1
  claim every cell in 0..cell_count { @levels[cell] == ground.level(cell) }
  claim @coasts == old @coasts + [ground]
  claim @continues(old self)

  levels = levels_of(ground)
  spec start = @coasts[season]
  spec coasts = @coasts + [ground]
  for square in 0..cell_count {
    invariant every done in 0..square {
      if has_new_sand(done, start, ground) { has_piece(@pieces, done, season) }
    }

    // The squares that are still to come have only their old pieces.
    invariant every piece in @pieces {
      piece.square < square or is_under(piece.after, corners(@levels, piece.square))
    }

    (before, after) = (corners(@levels, square), corners(levels, square))
    prove before == levels_in(start, square) and after == levels_in(ground, square)
    if before.lowest() < sea_level <= after.highest() and before != after {
      rock = rock_in(ground, square)
      if rock != after { @pieces.push(Piece { square, season, before, after, rock }) }
    }
  }

  @levels = levels
  @coasts = proof_only(coasts)
}

// The season in which a point rose out of the sea, if it's part of a ridge.
pub fn Ridges.season_at(self, point: Point) -> Int? {
  claim @is_date_of(Place.under(point), result)

  place = Place.under(point)

  // If the place rose in some season, then a piece of that season covers it.
  prove every season in 0..@coasts.size - 1 {
    if place.rose(@coasts[season], @coasts[season + 1]) {
      any piece in @pieces { piece.season == season and piece.covers(place) }
    }
  } by {
    prove has_piece(@pieces, place.square, season)
  }

  // No other piece does.
  prove every later in 0..@pieces.size {
    every earlier in 0..later {
      not (@pieces[earlier].covers(place) and @pieces[later].covers(place))
    }
  } by {
    ridges_never_cross(self, earlier, later, place)
  }

  @pieces.last_where(piece => piece.covers(place))?.season
}

// A place inside a square, in 256ths of its side.
pub data Place { square: Cell, across: Offset, down: Offset }
pub type Offset = Int where 0 <= it < 256

pub fn Place.under(point: Point) -> Place {
  x = ((point.x - 0.5) * 256.0).to_int_clamped(0, width * 256)
  y = ((point.y - 0.5) * 256.0).to_int_clamped(0, grid.height * 256)
  Place { square: grid.cell_at(x / 256, y / 256), across: x % 256, down: y % 256 }
}

// Whether it would be land with no sand at all.
pub fn Place.is_rock(self, ground: Ground) -> Bool { rock_in(ground, @square).is_dry(self) }

// It was under water, and is now dry sand.
spec fn Place.rose(self, before: Ground, after: Ground) -> Bool {
  not levels_in(before, @square).is_dry(self)
    and levels_in(after, @square).is_dry(self)
    and not @is_rock(after)
}

// Whether any sand has settled in the four cells around it.
pub spec fn Place.has_sand(self, ground: Ground) -> Bool {
  corners(ground.sand, @square).highest() > 0
}

pub proof fn only_sand_rises(place: Place, before: Ground, after: Ground, now: Ground) {
  require place.rose(before, after) and has_kept(after, now)
  claim place.has_sand(now)
}

fn Piece.covers(self, place: Place) -> Bool {
  @square == place.square
    and @after.is_dry(place)
    and not @before.is_dry(place)
    and not @rock.is_dry(place)
}

fn Corners.is_dry(self, place: Place) -> Bool {
  claim if result { @highest() >= sea_level } else { @lowest() < sea_level }

  top = @top_left * (256 - place.across) + @top_right * place.across
  bottom = @bottom_left * (256 - place.across) + @bottom_right * place.across

  // A blend lies between the levels that it's made from.
  prove @lowest() * 256 <= min(top, bottom) and max(top, bottom) <= @highest() * 256
  top * (256 - place.down) + bottom * place.down >= sea_level * 256 * 256
}

fn Corners.lowest(self) -> Level {
  min(min(@top_left, @top_right), min(@bottom_left, @bottom_right))
}

fn Corners.highest(self) -> Level {
  max(max(@top_left, @top_right), max(@bottom_left, @bottom_right))
}

fn corners(levels: [Level], square: Cell) -> Corners { Corners.of(square, cell => levels[cell]) }

fn levels_in(ground: Ground, square: Cell) -> Corners {
  Corners.of(square, cell => ground.level(cell))
}

fn rock_in(ground: Ground, square: Cell) -> Corners {
  Corners.of(square, cell => min(Int(ground.rock[cell]), full))
}

inline fn Corners.of(square: Cell, level: fn(Cell) -> Level) -> Corners {
  (x, y) = (square % width, square / width)
  Corners {
    top_left: level(square),
    top_right: level(grid.cell_at(x + 1, y)),
    bottom_left: level(grid.cell_at(x, y + 1)),
    bottom_right: level(grid.cell_at(x + 1, y + 1)),
  }
}

fn levels_of(ground: Ground) -> List<Level> {
  List.filled_by(cell_count, cell => ground.level(cell))
}

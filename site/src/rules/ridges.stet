// The record of every former coast. A season's ridge is the sand between the coast at its start and
// the coast at its end. It's kept in pieces, one for each square between four cells' centers.
import ./chunks { Chunks }
import ./grid { Cell, Point, cell_count }
import ./ground { Ground, Level, sea_level }
import ./squares { Corners, Place, corners, levels_in, rock_in }

// `square` is the cell at the square's top left corner. `rock` is `after` without its sand.
pub data Piece { square: Cell, season: Int, before: Corners, after: Corners, rock: Corners }

// `coasts` has the ground as it stood at the start of each season. `levels` is the last of those.
pub type Ridges {
  pub readonly pieces: List<Piece> = [],
  pub readonly levels: List<Level>,
  pub readonly coasts: ProofOnly<List<Ground>>,
} where levels.size == cell_count
  claim @coasts.size > 0
  claim every cell in 0..cell_count { @levels[cell] == @coasts[@coasts.size - 1].level(cell) }
  // Each piece is true to its season's two coasts.
  claim every piece in @pieces { piece.is_true_to(@coasts) }
  // No sand that rose from the sea is left out.
  claim every season in 0..@coasts.size - 1 {
    every square in 0..cell_count {
      if has_new_sand(square, @coasts[season], @coasts[season + 1]) {
        has_piece(@pieces, square, season)
      }
    }
  }
  // A later piece begins where the earlier ones in its square ended, or further out to sea.
  claim every later in 0..@pieces.size {
    every earlier in 0..later { follows(@pieces[earlier], @pieces[later]) }
  }
  claim every piece in @pieces { is_under(piece.after, corners(@levels, piece.square)) }

pub spec fn Ridges.continues(self, earlier: Ridges) -> Bool {
  @pieces.size >= earlier.pieces.size and @pieces[..earlier.pieces.size] == earlier.pieces
}

spec fn Piece.is_true_to(self, coasts: [Ground]) -> Bool {
  0 <= @season < coasts.size - 1
    and @before == levels_in(coasts[@season], @square)
    and @after == levels_in(coasts[@season + 1], @square)
    and @rock == rock_in(coasts[@season + 1], @square)
}

spec fn has_new_sand(square: Cell, before: Ground, after: Ground) -> Bool {
  opaque
  any place: Place { place.square == square and place.rose(before, after) }
}

spec fn has_piece(pieces: [Piece], square: Cell, season: Int) -> Bool {
  opaque
  any piece in pieces { piece.square == square and piece.season == season }
}

// Whether this is the season in which sand made the place dry, or none if there's no such season.
pub spec fn Ridges.is_date_of(self, place: Place, date: Int?) -> Bool {
  (if date is some(season) { 0 <= season < @coasts.size - 1 })
    and every season in 0..@coasts.size - 1 {
      (date == season) == place.rose(@coasts[season], @coasts[season + 1])
    }
}

spec fn follows(earlier: Piece, later: Piece) -> Bool {
  earlier.square != later.square or is_under(earlier.after, later.before)
}

spec fn is_under(low: Corners, high: Corners) -> Bool {
  low.top_left <= high.top_left
    and low.top_right <= high.top_right
    and low.bottom_left <= high.bottom_left
    and low.bottom_right <= high.bottom_right
}

// Two ridges that crossed would share a place, and no two do.
pub proof fn ridges_never_cross(ridges: Ridges, earlier: Size, later: Size, place: Place) {
  require earlier < later < ridges.pieces.size
  claim not (ridges.pieces[earlier].covers(place) and ridges.pieces[later].covers(place))
}

pub fn Ridges.new(ground: Ground) -> Ridges {
  claim result.coasts == [ground]

  Ridges { levels: levels_of(ground), coasts: proof_only([ground]) }
}

// Records the ridge that has grown since the last one.
pub fn Ridges.add(edit self, ground: Ground, season: Int) {
  proved require every cell in 0..cell_count { @levels[cell] <= ground.level(cell) }
  proved require season == @coasts.size - 1
  claim every cell in 0..cell_count { @levels[cell] == ground.level(cell) }
  claim @coasts == old @coasts + [ground]
  claim @continues(old self)

  levels = levels_of(ground)
  spec start = @coasts[season]
  spec coasts = @coasts + [ground]
  for square in 0..cell_count {
    invariant every done in 0..square {
      if has_new_sand(done, start, ground) { has_piece(@pieces, done, season) }
    }

    // The squares that are still to come have only their old pieces.
    invariant every piece in @pieces {
      piece.square < square or is_under(piece.after, corners(@levels, piece.square))
    }

    (before, after) = (corners(@levels, square), corners(levels, square))
    prove before == levels_in(start, square) and after == levels_in(ground, square)
    if before.lowest() < sea_level <= after.highest() and before != after {
      rock = rock_in(ground, square)
      if rock != after { @pieces.push(Piece { square, season, before, after, rock }) }
    }
  }

  @levels = levels
  @coasts = proof_only(coasts)
}

// The season in which a point rose out of the sea, if it's part of a ridge.
pub fn Ridges.season_at(self, point: Point) -> Int? {
  claim @is_date_of(Place.under(point), result)

  place = Place.under(point)

  // If the place rose in some season, then a piece of that season covers it.
  prove every season in 0..@coasts.size - 1 {
    if place.rose(@coasts[season], @coasts[season + 1]) {
      any piece in @pieces { piece.season == season and piece.covers(place) }
    }
  } by {
    prove has_piece(@pieces, place.square, season)
  }

  // No other piece does.
  prove every later in 0..@pieces.size {
    every earlier in 0..later {
      not (@pieces[earlier].covers(place) and @pieces[later].covers(place))
    }
  } by {
    ridges_never_cross(self, earlier, later, place)
  }

  @pieces.last_where(piece => piece.covers(place))?.season
}

fn Piece.covers(self, place: Place) -> Bool {
  @square == place.square
    and @after.is_dry(place)
    and not @before.is_dry(place)
    and not @rock.is_dry(place)
}

fn levels_of(ground: Ground) -> List<Level> {
  List.filled_by(cell_count, cell => ground.level(cell))
}

// ## Packed away, for a snapshot

pub type PackedRidges {
  pieces: Chunks<Piece>,
  levels: Chunks<Level>,
  pub readonly whole: ProofOnly<Ridges>,
}
  claim @pieces.items() == @whole.pieces and @levels.items() == @whole.levels

pub fn Ridges.pack(self, earlier: read PackedRidges?) -> PackedRidges {
  claim result.whole == self

  PackedRidges {
    pieces: Chunks.of(@pieces, earlier?.pieces),
    levels: Chunks.of(@levels, earlier?.levels),
    whole: proof_only(self),
  }
}

pub fn PackedRidges.unpack(self) -> Ridges {
  claim result == @whole

  Ridges { pieces: @pieces.list(), levels: @levels.list(), coasts: proof_only(@whole.coasts) }
}

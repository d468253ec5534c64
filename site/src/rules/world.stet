// A coast through the seasons: its sand, its waves and its rivers. Nothing here needs a GPU.
import random
import ./coasts { Coast }
import ./grid { Point, cell_count }
import ./ground { Ground, PackedGround, Stroke, has_kept, jetty_radius }
import ./lagoon { is_in_lagoon, lagoons_lie_still }
import ./parcel { spares_still_water }
import ./river { River }
import ./seabed
import ./shore { PackedShore, Shore }
import ./squares { Place }
import ./waves { Waves }
import ./weather

pub const ticks_per_season = 90

// A survey works out the waves. A coast moves slowly, so three in a season are enough.
const ticks_per_survey = 30
claim ticks_per_survey * 3 == ticks_per_season

// In each tick, this many cells are chosen at random. One that's beside a cliff sheds a parcel of
// sand if its waves have this share of the open sea's strength.
const cliff_tries_per_tick = 6
const strength_to_break_cliffs = 0.8

pub const headland_radius = 5.5

// Each river keeps a few hundred parcels moving, so there's a limit to them.
pub const most_rivers = 4

pub type RiverRefusal = all_at_sea | too_many
pub type BargeRefusal = off_map | on_land | too_deep | in_lagoon

// `swell` is the bearing that the waves come from, before the weather has its say. `surveys` counts
// the times that the waves have been worked out. `cliffs` is the bare rock as it would be without
// any jetty.
pub type World {
  pub readonly shore: Shore,
  pub readonly waves: Waves,
  pub readonly swell: F64,
  pub readonly rivers: List<River>,
  pub readonly jetties: List<Stroke> = [],
  pub readonly ticks: Size = 0,
  surveys: Int = 0,
  cliffs: Ground,
  rng: random.Rng,
}
  // The waves are always those of the present swell, season and rock.
  claim identical(@waves.bearing, weather.bearing(@swell, @ticks / ticks_per_season))
  claim @waves.ground.rock == @shore.ground.rock
  // They catch up with the sand three times a season, and never go back to an older coast.
  claim if @ticks % ticks_per_survey == 0 { identical(@waves, waves_on(@shore, @swell, @ticks)) }
  claim every method {
    identical(@waves, old @waves) or (@waves.ground == @shore.ground and @surveys > old @surveys)
  }
  // A lagoon that was closed at the last survey has gained no sand since, right up to the next one.
  claim lagoons_lie_still(@waves.ground, @shore.ground)
  claim every method { lagoons_lie_still(old @waves.ground, @shore.ground) }
  // The coast is recorded just as each season ends, and at no other time.
  claim @shore.ridges.coasts.size == @ticks / ticks_per_season + 1
  claim every method {
    @shore.ridges.coasts
      == if @season() == old @season() {
        old @shore.ridges.coasts
      } else {
        old @shore.ridges.coasts + [@shore.ground]
      }
  }
  // Nothing that a person does moves any sand, or the calendar, and only a barge lays any.
  claim every pub method except [tick] {
    @shore.parcels == old @shore.parcels and @shore.lost == old @shore.lost and @ticks == old @ticks
  }
  claim every pub method except [tick, tip_bank] { @shore.ground.sand == old @shore.ground.sand }
  // A jetty neither makes a cliff nor takes one away, and all other rock is cliff.
  claim every pub method except [add_headland] { @cliffs == old @cliffs }
  claim if @jetties.is_empty() { @cliffs.rock == @shore.ground.rock }

pub fn World.new(coast: Coast) -> World {
  claim result.shore.ridges.coasts == [result.shore.ground]

  shore = Shore(coast.rocks())
  waves = waves_on(shore, coast.swell, 0)
  river =
    River.along(coast.river(), shore.ground, waves.waters) else panic("a coast's river is at sea")
  cliffs = shore.ground
  World { shore, waves, swell: coast.swell, rivers: [river], cliffs, rng: random.new(1) }
}

pub fn World.season(self) -> Int { @ticks / ticks_per_season }

// This changes whenever the waves do. The count alone would miss a turn that replaces a turn, which
// diary.stet explains.
pub fn World.waves_version(self) -> (Int, F64) { (@surveys, @swell) }

// The season of the ridge at a point, unless rock has been drawn over it since.
pub fn World.season_at(self, point: Point) -> Int? {
  spec place = Place.under(point)
  claim if place.is_rock(@shore.ground) {
    result is none
  } else {
    @shore.ridges.is_date_of(place, result)
  }

  if Place.under(point).is_rock(@shore.ground) { return none }
  @shore.ridges.season_at(point)
}

pub proof fn a_ridge_is_made_of_sand(world: World, point: Point) {
  claim if world.season_at(point) is not none { Place.under(point).has_sand(world.shore.ground) }

  if world.season_at(point) is some(season) {
    coasts = world.shore.ridges.coasts
    squares.only_sand_rises(
      Place.under(point),
      coasts[season],
      coasts[season + 1],
      world.shore.ground,
    )
  }
}

// ## What a person can do

pub fn World.turn_swell(edit self, bearing: F64) {
  claim identical(@swell, bearing)

  @swell = bearing
  @waves = survey(@shore, @swell, @ticks, edit @rivers, edit @surveys)
}

pub fn World.add_headland(edit self, from: Point, to: Point) {
  headland = Stroke { from, to, radius: headland_radius, roughness: 3.0 }
  @shore.raise_rock(headland)
  @cliffs.raise_rock(headland)
  @waves = survey(@shore, @swell, @ticks, edit @rivers, edit @surveys)
}

pub fn World.add_jetty(edit self, from: Point, to: Point) {
  jetty = Stroke { from, to, radius: jetty_radius }
  @shore.raise_rock(jetty)
  @jetties.push(jetty)
  @waves = survey(@shore, @swell, @ticks, edit @rivers, edit @surveys)
}

pub fn World.add_river(edit self, line: [Point]) {
  if @rivers.size >= most_rivers { fail RiverRefusal.too_many }
  @rivers.push(River.along(line, @shore.ground, @waves.waters) else fail RiverRefusal.all_at_sea)
  @waves = survey(@shore, @swell, @ticks, edit @rivers, edit @surveys)
}

pub fn World.tip_bank(edit self, point: Point) {
  spec tapped = grid.cell_under(point)
  claim succeeds
    == (grid.contains(point)
      and not old @shore.ground.is_land(tapped)
      and not seabed.is_beyond_shelf(tapped)
      and not (old @waves).is_still[tapped])
  claim if is_in_lagoon(tapped, old @waves.ground) { fails }
  claim if fails { identical(self, old self) }
  claim if succeeds { @shore.has_bank_on(old @shore, point, old @waves) }

  // The waves meet it straight away.
  claim if succeeds { @waves.ground == @shore.ground }

  // It takes no sand away, and gives no old ridge another shape or date.
  claim has_kept(old @shore.ground, @shore.ground) and @shore.ridges == old @shore.ridges

  if not grid.contains(point) { fail BargeRefusal.off_map }
  cell = grid.cell_under(point)
  if @shore.ground.is_land(cell) { fail BargeRefusal.on_land }
  if seabed.is_beyond_shelf(cell) { fail BargeRefusal.too_deep }
  if @waves.is_still[cell] { fail BargeRefusal.in_lagoon }

  @shore.tip_bank(point, @waves)
  @waves = survey(@shore, @swell, @ticks, edit @rivers, edit @surveys)
}

// ## What happens by itself

pub fn World.tick(edit self) {
  claim @ticks == old @ticks + 1 and identical(@swell, old @swell)
  claim @shore.has_drifted_from(old @shore, old @waves, weather.quarter(old @season()).vigor)
  claim spares_still_water(old @shore.ground, @shore.ground, old @waves)

  @supply_from_rivers()
  @supply_from_cliffs()
  @shore.wash(@waves, weather.quarter(@season()).vigor)

  @ticks += 1
  if @ticks % ticks_per_season == 0 { @shore.end_season(@ticks / ticks_per_season - 1) }
  if @ticks % ticks_per_survey == 0 {
    @waves = survey(@shore, @swell, @ticks, edit @rivers, edit @surveys)
  }
}

fn waves_on(shore: Shore, swell: F64, ticks: Size) -> Waves {
  claim result.ground == shore.ground

  Waves(shore.ground, weather.bearing(swell, ticks / ticks_per_season))
}

// Works out new waves, has the rivers find their sea, and counts the survey. It can't be a method,
// since a World's claims have to hold when one is called, and stale waves break them.
fn survey(shore: Shore, swell: F64, ticks: Size, edit rivers: [River], edit surveys: Int) -> Waves {
  waves = waves_on(shore, swell, ticks)
  for edit river in rivers { river.find_sea(waves.waters, waves.swell) }
  surveys += 1
  waves
}

fn World.supply_from_rivers(edit self) {
  claim @shore.is_resupplied(old @shore)

  if @ticks % 2 == 1 { return }
  for river in @rivers {
    if river.is_supplying(@waves) { @shore.supply(river.mouth()) }
  }
}

// Strong waves now and then break a little sand from a cliff, so even an island grows a tail.
fn World.supply_from_cliffs(edit self) {
  claim @shore.is_resupplied(old @shore)

  for _ in 0..cliff_tries_per_tick {
    cell = @rng.below(cell_count)
    if @shore.ground.is_land(cell) or @waves.strength(cell) < strength_to_break_cliffs { continue }
    if grid.neighbors(cell).any(neighbor => @cliffs.is_rock(neighbor)) {
      @shore.supply(grid.center(cell))
    }
  }
}

// ## Snapshots

// A world at the turn of a season, in a small part of the room. Its waves are left out, since they
// had just been worked out from the rest.
pub type Snapshot {
  shore: PackedShore,
  swell: F64,
  rivers: List<River>,
  jetties: List<Stroke>,
  pub readonly ticks: Size,
  surveys: Int,
  cliffs: PackedGround,
  rng: random.Rng,
  pub readonly whole: ProofOnly<World>,
}
  claim @ticks == @whole.ticks and @ticks % ticks_per_season == 0
  claim @shore.whole == @whole.shore and identical(@swell, @whole.swell)
  claim identical(@rivers, @whole.rivers) and identical(@jetties, @whole.jetties)
  claim @surveys == @whole.surveys and @cliffs.whole == @whole.cliffs and @rng == @whole.rng

// It shares whatever hasn't changed since the `earlier` one.
pub fn World.snapshot(self, earlier: read Snapshot?) -> Snapshot {
  proved require @ticks % ticks_per_season == 0
  claim identical(result.whole, self)

  Snapshot {
    shore: @shore.pack(earlier?.shore),
    swell: @swell,
    rivers: @rivers,
    jetties: @jetties,
    ticks: @ticks,
    surveys: @surveys,
    cliffs: @cliffs.pack(earlier?.cliffs),
    rng: @rng,
    whole: proof_only(self),
  }
}

pub fn Snapshot.world(self) -> World {
  claim identical(result, @whole)

  shore = @shore.unpack()
  waves = waves_on(shore, @swell, @ticks)
  World {
    shore,
    waves,
    swell: @swell,
    rivers: @rivers,
    jetties: @jetties,
    ticks: @ticks,
    surveys: @surveys,
    cliffs: @cliffs.unpack(),
    rng: @rng,
  }
}

// All of the world's sand. Other modules can only change a Shore through these methods, so its
// rules hold whatever they do.
import ./budget { Budget }
import ./grid { Point, cell_count }
import ./ground { Ground, Stroke, has_kept }
import ./parcel { Parcel, fresh_load, grows_where_exposed }
import ./ridges { Ridges }
import ./waves { Waves }

pub type Shore {
  pub readonly ground: Ground,
  pub readonly ridges: Ridges,
  pub readonly parcels: List<Parcel> = [],
  pub readonly supplied: Int = 0,
  pub readonly lost: Int = 0,
}
  // Every liter that was supplied is in a ridge, in transit or lost to deep water.
  claim @supplied == @ground.sand.sum() + @parcels.sum(parcel => parcel.load) + @lost
  claim @lost >= 0
  // Land never goes back to the sea, and lost sand never returns.
  claim every method { has_kept(old @ground, @ground) and @lost >= old @lost }
  // So the coast is never behind a former one.
  claim every cell in 0..cell_count { @ridges.levels[cell] <= @ground.level(cell) }
  claim every coast in @ridges.coasts { has_kept(coast, @ground) }
  // A ridge stays as it was recorded.
  claim every method { @ridges.continues(old @ridges) }

// A shore of bare rock.
pub fn Shore.new(strokes: [Stroke]) -> Shore {
  var ground = Ground()
  for stroke in strokes { ground.raise_rock(stroke) }
  Shore { ground, ridges: Ridges(ground) }
}

// Where the sand is, in liters. Each part is counted from the sand itself, and none by subtracting
// the others.
pub fn Shore.budget(self) -> Budget {
  claim result.adds_up()

  Budget {
    supplied: @supplied,
    in_ridges: @ground.sand.sum(),
    in_transit: @parcels.sum(parcel => parcel.load),
    lost: @lost,
  }
}

pub fn Shore.raise_rock(edit self, stroke: Stroke) { @ground.raise_rock(stroke) }

pub fn Shore.end_season(edit self, season: Int) {
  proved require season == @ridges.coasts.size - 1

  @ridges.add(@ground, season)
}

pub fn Shore.supply(edit self, point: Point) {
  claim @supplied == old @supplied + fresh_load and identical(@ground, old @ground)

  @parcels.push(Parcel(point, u16.wrap(@supplied / fresh_load)))
  @supplied += fresh_load
}

// Lets the waves work for one tick. `vigor` is 1.0 in an ordinary season.
pub fn Shore.wash(edit self, waves: Waves, vigor: F64) {
  claim grows_where_exposed(old @ground, @ground, waves)
  claim @supplied == old @supplied

  for edit parcel in @parcels {
    loss = parcel.loss(waves)
    parcel.load -= loss
    @lost += loss
    parcel.wash(edit @ground, waves, vigor)
  }

  @parcels.retain(parcel => parcel.load > 0)
}

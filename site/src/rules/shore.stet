// All of the world's sand. Other modules can only change a Shore through these methods, so its
// rules hold whatever they do.
import ./barge { bank_level }
import ./budget { Budget }
import ./drift { Surf, goes_with_waves }
import ./grid { Point, cell_count }
import ./ground { Ground, PackedGround, Stroke, has_kept }
import ./parcel { Parcel, can_settle, fresh_load, spares_still_water }
import ./ridges { PackedRidges, Ridges }
import ./waves { Waves }

// One parcel's move, and the ground as that parcel found it.
pub data Step { from: Parcel, to: Parcel, ground: Ground }

// `shut_in` is the sand that waits in lagoons or under the land. Land never goes back to the sea,
// so no wave will come for it, and it needs no parcels. `steps` are those of the latest tick.
pub type Shore {
  pub readonly ground: Ground,
  pub readonly ridges: Ridges,
  pub readonly parcels: List<Parcel> = [],
  pub readonly shut_in: Int = 0,
  pub readonly supplied: Int = 0,
  pub readonly lost: Int = 0,
  steps: ProofOnly<List<Step>> = proof_only([]),
}
  // Every liter that was supplied is in a ridge, in transit or lost to deep water.
  claim @supplied == @ground.sand.sum() + @parcels.sum(parcel => parcel.load) + @shut_in + @lost
  claim @lost >= 0 and @shut_in >= 0
  // Land never goes back to the sea, and lost sand never returns.
  claim every method { has_kept(old @ground, @ground) and @lost >= old @lost }
  // So the coast is never behind a former one.
  claim every cell in 0..cell_count { @ridges.levels[cell] <= @ground.level(cell) }
  claim every coast in @ridges.coasts { has_kept(coast, @ground) }
  // A ridge stays as it was recorded.
  claim every method { @ridges.continues(old @ridges) }
  // Only the waves move sand or lose it, and only they and a barge lay any.
  claim every method except [wash] { (old @parcels).is_prefix_of(@parcels) and @lost == old @lost }
  claim every method except [wash, tip_bank] { @ground.sand == old @ground.sand }

// Each parcel of `earlier`, and each that was supplied since, has taken one step with these waves.
// The parcels go in turn, so each one finds the sand that those before it have just dropped.
// No sand has settled that one of them didn't bring, and none is lost but each one's own loss.
pub spec fn Shore.has_drifted_from(self, earlier: Shore, waves: Waves, vigor: F64) -> Bool {
  @supplied >= earlier.supplied
    and (@steps.size - earlier.parcels.size) * fresh_load == @supplied - earlier.supplied
    and (every k, parcel in earlier.parcels { @steps[k].from == parcel })
    and (every step in @steps { step.is_with(waves, vigor) })
    and (every step in @steps {
      has_kept(earlier.ground, step.ground) and has_kept(step.ground, @ground)
    })
    and is_built_by(@steps, earlier.ground, @ground, waves)
    and @lost == earlier.lost + @steps.sum(step => step.from.loss(waves))
    and @shut_in == earlier.shut_in + @steps.sum(step => step.liters_shut_in(waves))
    and @parcels == @steps.map(step => step.to).filter(parcel => parcel.load > 0)
}

// Nothing has happened to `earlier` but the supply of new parcels.
pub spec fn Shore.is_resupplied(self, earlier: Shore) -> Bool {
  @ground == earlier.ground
    and @ridges == earlier.ridges
    and @lost == earlier.lost
    and @shut_in == earlier.shut_in
    and earlier.parcels.is_prefix_of(@parcels)
    and (@parcels.size - earlier.parcels.size) * fresh_load == @supplied - earlier.supplied
}

// Nothing has happened to `earlier` but one bank, and every liter of that counts as supplied.
pub spec fn Shore.has_bank_on(self, earlier: Shore, middle: Point, waves: Waves) -> Bool {
  @supplied - earlier.supplied == @ground.sand.sum() - earlier.ground.sand.sum()
    and @ground.rock == earlier.ground.rock
    and @ridges == earlier.ridges
    and @parcels == earlier.parcels
    and @shut_in == earlier.shut_in
    and @lost == earlier.lost
    and every cell in 0..cell_count {
      level = if waves.is_still[cell] { 0 } else { bank_level(middle, cell) }
      @ground.sand[cell] == max(earlier.ground.sand[cell], level - Int(earlier.ground.rock[cell]))
    }
}

spec fn is_built_by(steps: [Step], before: Ground, after: Ground, waves: Waves) -> Bool {
  every cell in 0..cell_count {
    after.sand[cell] == before.sand[cell]
      or any step in steps { can_settle(step.from.spot.point(), cell, waves) }
  }
}

spec fn Step.is_with(self, waves: Waves, vigor: F64) -> Bool {
  goes_with_waves(@from.spot, @to.spot, Surf.at(@from.spot, @ground, waves, vigor))
}

// Sand that's still sliding off the shelf keeps its parcel, even in a lagoon.
spec fn Step.liters_shut_in(self, waves: Waves) -> Int {
  if @from.loss(waves) == 0 and @from.is_shut_in(waves) { @from.load } else { 0 }
}

// A shore of bare rock.
pub fn Shore.new(strokes: [Stroke]) -> Shore {
  var ground = Ground()
  for stroke in strokes { ground.raise_rock(stroke) }
  Shore { ground, ridges: Ridges(ground) }
}

// Where the sand is, in liters. Each part is counted from the sand itself, and none by subtracting
// the others.
pub fn Shore.budget(self) -> Budget {
  claim result.adds_up()
  claim result.lost == @lost and result.in_ridges == @ground.sand.sum()

  Budget {
    supplied: @supplied,
    in_ridges: @ground.sand.sum(),
    in_transit: @parcels.sum(parcel => parcel.load) + @shut_in,
    lost: @lost,
  }
}

pub fn Shore.raise_rock(edit self, stroke: Stroke) { @ground.raise_rock(stroke) }

pub fn Shore.end_season(edit self, season: Int) {
  proved require season == @ridges.coasts.size - 1
  claim @ridges.coasts == old @ridges.coasts + [@ground]

  @ridges.add(@ground, season)
}

pub fn Shore.supply(edit self, point: Point) {
  claim @supplied == old @supplied + fresh_load and identical(@ground, old @ground)
  claim @is_resupplied(old self)

  @parcels.push(Parcel(point, u16.wrap(@supplied / fresh_load)))
  @supplied += fresh_load
}

// Tops each cell up to a bank's level, and supplies just the sand that this takes. A lagoon's
// shores have stopped growing, so the bank leaves out still water and the land that touches it.
pub fn Shore.tip_bank(edit self, middle: Point, waves: Waves) {
  claim @has_bank_on(old self, middle, waves)
  claim spares_still_water(old @ground, @ground, waves)

  for cell in 0..cell_count {
    lack = bank_level(middle, cell) - @ground.level(cell)
    if lack > 0 and not waves.is_still[cell] { @supplied += @ground.lay_sand(cell, lack) }
  }
}

// Lets the waves work for one tick. `vigor` is 1.0 in an ordinary season.
pub fn Shore.wash(edit self, waves: Waves, vigor: F64) {
  claim spares_still_water(old @ground, @ground, waves)
  claim @supplied == old @supplied and @ridges == old @ridges
  claim @has_drifted_from(old self, waves, vigor)

  spec var steps: List<Step> = []
  for k, edit parcel in @parcels {
    invariant steps.size == k and @parcels.size == old @parcels.size
    invariant every done in 0..k {
      steps[done].from == (old @parcels)[done] and steps[done].to == @parcels[done]
    }

    invariant every next in k..@parcels.size { @parcels[next] == (old @parcels)[next] }
    invariant every step in steps { step.is_with(waves, vigor) }
    invariant every step in steps {
      has_kept(old @ground, step.ground) and has_kept(step.ground, @ground)
    }

    invariant is_built_by(steps, old @ground, @ground, waves)
    invariant @lost == old @lost + steps.sum(step => step.from.loss(waves))
    invariant @shut_in == old @shut_in + steps.sum(step => step.liters_shut_in(waves))

    spec from = parcel
    spec ground = @ground
    loss = parcel.loss(waves)
    parcel.load -= loss
    @lost += loss
    if loss == 0 and parcel.is_shut_in(waves) { @shut_in += replace(edit parcel.load, 0) }
    parcel.wash(edit @ground, waves, vigor)

    // The ground that this parcel found lies between the tick's first and its latest.
    prove has_kept(old @ground, ground) and has_kept(ground, @ground)
    spec steps = steps + [Step { from, to: parcel, ground }]
  }

  prove @parcels == steps.map(step => step.to)
  @steps = proof_only(steps)
  @parcels.retain(parcel => parcel.load > 0)
}

// ## Packed away, for a snapshot

pub type PackedShore {
  ground: PackedGround,
  ridges: PackedRidges,
  parcels: List<Parcel>,
  shut_in: Int,
  supplied: Int,
  lost: Int,
  pub readonly whole: ProofOnly<Shore>,
}
  claim @ground.whole == @whole.ground and @ridges.whole == @whole.ridges
  claim @parcels == @whole.parcels and @shut_in == @whole.shut_in
  claim @supplied == @whole.supplied and @lost == @whole.lost

pub fn Shore.pack(self, earlier: read PackedShore?) -> PackedShore {
  claim result.whole == self

  PackedShore {
    ground: @ground.pack(earlier?.ground),
    ridges: @ridges.pack(earlier?.ridges),
    parcels: @parcels,
    shut_in: @shut_in,
    supplied: @supplied,
    lost: @lost,
    whole: proof_only(self),
  }
}

pub fn PackedShore.unpack(self) -> Shore {
  claim result == @whole

  Shore {
    ground: @ground.unpack(),
    ridges: @ridges.unpack(),
    parcels: @parcels,
    shut_in: @shut_in,
    supplied: @supplied,
    lost: @lost,
    steps: proof_only(@whole.steps),
  }
}

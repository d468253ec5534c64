// Grows a coast by a script, and finds the world at any instant of it. It works in small steps, so
// that a page can go on answering meanwhile.
import ./coasts { Coast }
import ./diary { Act, Instant }
import ./world { RiverRefusal, Snapshot, World, ticks_per_season }

// Working out the waves, as an act does, takes about as long as this many ticks.
pub const survey_effort = 30

// A world that has had the first `acts` of the script.
data Playhead { world: World, acts: Size }

// The same at a season's first instant, packed away.
data Stop { snapshot: Snapshot, acts: Size }

// `front` is as far as the coast has been grown. That's the one that's shown, unless there's a
// `past`. Each season has a stop until there are `most_stops`, and then every second or fourth, and
// so on.
pub type Replay {
  pub readonly script: List<Act>,
  stops: List<Frozen<Stop>>,
  front: Playhead,
  past: Playhead? = none,
  most_stops: Size,
} where stops.size > 0 and most_stops > 0

fn Playhead.instant(self) -> Instant { Instant { ticks: @world.ticks, acts: @acts } }

fn Stop.instant(self) -> Instant { Instant { ticks: @snapshot.ticks, acts: @acts } }

fn Stop.playhead(self) -> Playhead { Playhead { world: @snapshot.world(), acts: @acts } }

// Does the next act if that's due, or else a tick. Returns the effort that it took, in ticks.
fn Playhead.step(edit self, script: [Act]) -> Int {
  act = diary.act_due(script, @instant()) else {
    @world.tick()
    return 1
  }

  // A river that's refused changes nothing. Only a script that was written by hand has one.
  act.deed.apply(edit @world) catch RiverRefusal(_) {}
  @acts += 1
  survey_effort
}

pub fn Replay.new(coast: Coast, take script: List<Act>, most_stops: Size = 800) -> Replay {
  world = World(coast)
  first = Stop { snapshot: world.snapshot(none), acts: 0 }
  Replay { script, stops: [Frozen.of(first)], front: Playhead { world, acts: 0 }, most_stops }
}

fn Replay.shown(self) -> read Playhead { @past else @front }

pub fn Replay.world(self) -> read World { @shown().world }

pub fn Replay.instant(self) -> Instant { @shown().instant() }

pub fn Replay.furthest(self) -> Instant { @front.instant() }

// Brings the world that's shown nearer to an instant of the script. Returns the effort.
pub fn Replay.step_toward(edit self, goal: Instant) -> ignorable Int {
  if @furthest().is_by(goal) {
    @past = none
    return if @furthest() == goal { 0 } else { @step_front() }
  }

  stop = @stops.last_where(stop => stop.instant().is_by(goal)) else @stops[0]
  if edit @past is some(past)
      and stop.instant().is_by(past.instant())
      and past.instant().is_by(goal) {
    return if past.instant() == goal { 0 } else { past.step(@script) }
  }

  @past = stop.playhead()
  survey_effort
}

// Grows the coast a step further, and goes on showing the same world. Returns the effort.
pub fn Replay.step_ahead(edit self) -> Int {
  if @past is none { @past = @front }
  @step_front()
}

fn Replay.step_front(edit self) -> Int {
  season = @front.world.season()
  effort = @front.step(@script)
  if @front.world.season() > season { @add_stop() }
  effort
}

fn Replay.add_stop(edit self) {
  var spacing = ticks_per_season
  while @front.world.ticks / spacing >= @most_stops { spacing *= 2 }
  if @front.world.ticks % spacing != 0 { return }

  snapshot = @front.world.snapshot(@stops[@stops.size - 1].snapshot)
  @stops.push(Frozen.of(Stop { snapshot, acts: @front.acts }))
  @stops.retain(stop => stop.snapshot.ticks % spacing == 0)
}

// Forgets all that came after `fork`, and goes on by a script that's the same up to there.
pub fn Replay.branch(edit self, fork: Instant, take script: List<Act>) {
  @script = script
  @stops.retain(stop => stop.instant().is_by(fork))
  if @furthest().is_by(fork) { return }

  last = @stops[@stops.size - 1]
  @front = match @past.take() {
    some(past) if last.instant().is_by(past.instant()) and past.instant().is_by(fork) => past
    else => last.playhead()
  }
}

// Grows a coast by a script, and finds the world at any instant of it. It works in small steps, so
// that a page can go on answering meanwhile.
import ./coasts { Coast }
import ./diary { Act, Deed, Instant }
import ./world { Snapshot, World, ticks_per_season }

// Working out the waves, as an act does, takes about as long as this many ticks.
pub const survey_effort = 30

// A world that has had the first `acts` of the script.
data Playhead { world: World, acts: Size }

// The same at a season's first instant, packed away.
data Stop { snapshot: Snapshot, acts: Size }

// `front` is as far as the coast has been grown. That's the one that's shown, unless there's a
// `past`. Each season has a stop until there are `most_stops`, and then every second or fourth, and
// so on. Only `branch` uses the `bookmark`.
pub type Replay {
  pub readonly coast: Coast,
  pub readonly script: List<Act>,
  stops: List<Frozen<Stop>>,
  front: Playhead,
  past: Playhead? = none,
  bookmark: Playhead? = none,
  most_stops: Size,
} where stops.size > 0 and most_stops > 0
  // However they were reached, these are all the worlds that the script grows.
  claim is_grown(@front.world, @coast, @script, @front.acts)
  claim if @past is some(past) { is_grown(past.world, @coast, @script, past.acts) }
  claim if @bookmark is some(mark) { is_grown(mark.world, @coast, @script, mark.acts) }
  claim every stop in @stops { is_grown(stop.snapshot.whole, @coast, @script, stop.acts) }
  claim every method { @coast == old @coast }
  claim every method except [branch] { identical(@script, old @script) }

// The world that grows from bare rock in this many ticks, with each act done in its own tick.
spec fn grown(coast: Coast, acts: [Act], ticks: Int) -> World? {
  decreases acts.size + max(ticks, 0)

  if acts.size > 0 and acts[acts.size - 1].ticks >= ticks {
    after_deed(try grown(coast, acts[..acts.size - 1], ticks), acts[acts.size - 1].deed)
  } else if ticks > 0 {
    after_tick(try grown(coast, acts, ticks - 1))
  } else {
    bare(coast)
  }
}

// Whether the world is the one that the script's first acts have grown, by its age.
pub spec fn is_grown(world: World, coast: Coast, script: [Act], acts: Size) -> Bool {
  acts <= script.size
    and (acts == 0 or script[acts - 1].ticks <= world.ticks)
    and identical(some(world), grown(coast, script[..acts], world.ticks))
}

pub spec fn Replay.follows(self, coast: Coast, script: [Act]) -> Bool {
  @coast == coast and identical(@script, script)
}

// These three are for `grown`. A proof reads a call that doesn't return as none.
fn bare(coast: Coast) -> World? { World(coast) }

fn after_tick(take world: World) -> World? {
  world.tick()
  world
}

fn after_deed(take world: World, deed: Deed) -> World? {
  deed.apply(edit world) catch _ {}
  world
}

fn Playhead.instant(self) -> Instant { Instant { ticks: @world.ticks, acts: @acts } }

fn Stop.instant(self) -> Instant { Instant { ticks: @snapshot.ticks, acts: @acts } }

fn Stop.playhead(self) -> Playhead { Playhead { world: @snapshot.world(), acts: @acts } }

// Does the next act if that's due, or else a tick. Returns the effort that it took, in ticks.
fn Playhead.step(edit self, coast: Coast, script: [Act]) -> Int {
  proved require is_grown(@world, coast, script, @acts)
  claim is_grown(@world, coast, script, @acts)
  claim old @world.ticks <= @world.ticks <= old @world.ticks + 1

  act = diary.act_due(script, @instant()) else {
    @world.tick()
    return 1
  }

  // A deed that's refused changes nothing. A script only has one if it was written by hand, or by
  // a version in which the coast grew differently.
  act.deed.apply(edit @world) catch _ {}
  @acts += 1
  survey_effort
}

pub fn Replay.new(coast: Coast, take script: List<Act>, most_stops: Size = 800) -> Replay {
  claim result.coast == coast and identical(result.script, script)

  world = World(coast)
  first = Stop { snapshot: world.snapshot(none), acts: 0 }
  Replay {
    coast,
    script,
    stops: [Frozen.of(first)],
    front: Playhead { world, acts: 0 },
    most_stops,
  }
}

fn Replay.shown(self) -> read Playhead { @past else @front }

pub fn Replay.world(self) -> read World {
  claim is_grown(result, @coast, @script, @instant().acts) and result.ticks == @instant().ticks

  @shown().world
}

pub fn Replay.instant(self) -> Instant { @shown().instant() }

pub fn Replay.furthest(self) -> Instant { @front.instant() }

// Brings the world that's shown nearer to an instant of the script. Returns the effort.
pub fn Replay.step_toward(edit self, goal: Instant) -> ignorable Int {
  if @furthest().is_by(goal) {
    @past = none
    return if @furthest() == goal { 0 } else { @step_front() }
  }

  stop = @stops.last_where(stop => stop.instant().is_by(goal)) else @stops[0]
  if edit @past is some(past)
      and stop.instant().is_by(past.instant())
      and past.instant().is_by(goal) {
    return if past.instant() == goal { 0 } else { past.step(@coast, @script) }
  }

  @past = stop.playhead()
  survey_effort
}

// Grows the coast a step further, and goes on showing the same world. Returns the effort.
pub fn Replay.step_ahead(edit self) -> Int {
  if @past is none { @past = @front }
  @step_front()
}

fn Replay.step_front(edit self) -> Int {
  season = @front.world.season()
  effort = @front.step(@coast, @script)
  if @front.world.season() > season { @add_stop() }
  effort
}

fn Replay.add_stop(edit self) {
  proved require @front.world.ticks % ticks_per_season == 0

  var spacing = ticks_per_season
  while @front.world.ticks / spacing >= @most_stops { spacing *= 2 }
  if @front.world.ticks % spacing != 0 { return }

  snapshot = @front.world.snapshot(@stops[@stops.size - 1].snapshot)
  @stops.push(Frozen.of(Stop { snapshot, acts: @front.acts }))
  @stops.retain(stop => stop.snapshot.ticks % spacing == 0)
}

// Forgets all that came after `fork`, and goes on by a script that's the same up to there. With
// `may_fork_again`, it bookmarks the world there, so that the next branch has nothing to grow again
// if it has the same fork.
pub fn Replay.branch(
  edit self,
  fork: Instant,
  take script: List<Act>,
  may_fork_again: Bool = false,
) {
  proved require fork.acts <= min(script.size, @script.size)
  proved require identical(script[..fork.acts], @script[..fork.acts])
  claim identical(@script, script)

  @stops.retain(stop => stop.instant().is_by(fork))
  if @bookmark.take() is some(mark) and mark.instant() == fork { @past = mark }
  if @past is some(past) and not past.instant().is_by(fork) { @past = none }
  if not @furthest().is_by(fork) {
    last = @stops[@stops.size - 1]
    @front = match @past.take() {
      some(past) if last.instant().is_by(past.instant()) => past
      else => last.playhead()
    }
  }

  @script = script
  if may_fork_again { @bookmark = @shown() }
}

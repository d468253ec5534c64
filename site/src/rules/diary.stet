// All that the walker has done to a coast, and when. The world has no luck of its own, so this is
// enough to grow it again.
import json { Json }
import ./coasts { Coast }
import ./grid { Point }
import ./world { World }

// A drag can leave the map, but not by this many cells.
const beyond_reach = 100_000.0

pub type Deed =
  | turn(F64)
  | headland(Point, Point)
  | jetty(Point, Point)
  | river(List<Point>)
  | barge(Point)

// A deed that was done when the world was this many ticks old.
pub data Act { ticks: Size, deed: Deed }

// A place on the timeline, after so many ticks and so many acts.
pub data Instant { ticks: Size, acts: Size }

// One use of a tool, which may be many acts. It began at `from`, and took the place of a future
// that had the `dropped` acts and ran to `earlier_end`.
pub data Change { from: Instant, dropped: List<Act>, earlier_end: Size }

// `script` has the acts of the present timeline, which runs to the tick `end`. `changes` are in the
// order that they were made, and include those that a later one has dropped.
pub type Diary {
  pub readonly coast: Coast,
  pub readonly script: List<Act> = [],
  pub readonly end: Size = 0,
  pub readonly changes: List<Change> = [],
}
  // Each change has an act of its own, once those after it have been taken back.
  claim if @changes.last() is some(change) { change.from.acts < @script.size }
  claim every k in 1..@changes.size {
    @changes[k - 1].from.acts < @changes[k].from.acts + @changes[k].dropped.size
  }

pub Diary is Json { is_saved = true }

// Fails if the world refuses it, and then changes nothing.
pub fn Deed.apply(self, edit world: World) {
  match self {
    :turn(bearing) => world.turn_swell(bearing)
    :headland(from, to) => world.add_headland(from, to)
    :jetty(from, to) => world.add_jetty(from, to)
    :river(line) => world.add_river(line)
    :barge(point) => world.tip_bank(point)
  }
}

// Fails just as `apply` would. Only a deed that can be refused is worth the time of a trial.
pub fn Deed.check_allowed(self, world: World) {
  match self {
    :turn(_) | :headland(_, _) | :jetty(_, _) => {}
    :river(_) | :barge(_) => {
      var trial = copy world
      @apply(edit trial)
    }
  }
}

// Whether this comes no later than the other, on one timeline.
pub fn Instant.is_by(self, other: Instant) -> Bool { @ticks <= other.ticks and @acts <= other.acts }

// The first instant of a tick, before any act that was made in it.
pub fn start_of(script: [Act], ticks: Size) -> Instant {
  Instant { ticks, acts: script.partition_point(act => act.ticks < ticks) }
}

// The act that comes next, unless a tick comes first.
pub fn act_due(script: [Act], now: Instant) -> read Act? {
  act = try script.get(now.acts)
  if act.ticks == now.ticks { act } else { none }
}

pub fn Diary.new(coast: Coast) -> Diary { Diary { coast } }

pub fn Diary.latest(self) -> Instant { Instant { ticks: @end, acts: @script.size } }

// The first act of each change that's on the timeline, from the earliest.
pub fn Diary.first_acts(self) -> List<Act> {
  var acts = List<Act>(), standing = @script.size
  for change in reverse @changes {
    if change.from.acts < standing {
      standing = change.from.acts
      acts.push(@script[standing])
    }
  }

  acts.reversed()
}

// The diary as it was just before the latest change, if there's been one.
pub fn Diary.taken_back(self) -> Diary {
  claim result.coast == @coast and identical(result.script, @earlier_script())

  change = @changes.last() else return self
  Diary {
    coast: @coast,
    script: @script[..change.from.acts].list() + change.dropped,
    end: change.earlier_end,
    changes: @changes[..@changes.size - 1].list(),
  }
}

pub spec fn Diary.earlier_script(self) -> [Act] {
  change = @changes.last() else return @script
  @script[..change.from.acts] + change.dropped
}

pub fn Diary.begin_change(edit self, from: Instant, take deed: Deed) {
  require from.acts <= @script.size

  // All that came before it stays, and all that came after it goes.
  claim identical(@script, (old @script)[..from.acts] + [Act { ticks: from.ticks, deed }])
  claim @end == from.ticks

  // Yet nothing is lost.
  claim identical(@taken_back(), old self)

  @changes.push(Change { from, dropped: @script[from.acts..].list(), earlier_end: @end })
  @script.truncate(from.acts)
  @script.push(Act { ticks: from.ticks, deed })
  @end = from.ticks
}

pub fn Diary.add_tick(edit self) {
  claim identical(self, Diary { ..old self, end: old @end + 1 })
  claim if not @changes.is_empty() { identical(@taken_back(), old @taken_back()) }

  @end += 1
}

// ## Continuing a change
//
// Within a change, a turn of the swell replaces a turn that was made just before it in the same
// tick, since that one has had no time to move any sand. So a drag in a pause is only its last
// turn. The replaced turn may have bent a river, so a replay has to go back to the world from
// before it, at the instant that `continue_change` returns.

// Adds an act to the latest change, in the latest tick. Returns the instant just before that act.
pub fn Diary.continue_change(edit self, take deed: Deed) -> ignorable Instant {
  require not @changes.is_empty()
  spec replaces_turn = (old deed) is :turn(_) and old @ticks_since_turn() == 0
  claim result.ticks == old @end
    and result.acts == old @script.size - (if replaces_turn { 1 } else { 0 })
  claim identical(@script, (old @script)[..result.acts] + [Act { ticks: @end, deed }])
    and @end == old @end
  claim identical(@taken_back(), old @taken_back())

  var from = @latest()
  if deed is :turn(_) and @can_replace_turn() { from.acts -= 1 }
  @script.truncate(from.acts)
  @script.push(Act { ticks: @end, deed })
  from
}

// Whether a turn that continued the change now would replace the last act.
pub fn Diary.can_replace_turn(self) -> Bool { @ticks_since_turn() == 0 }

// How long ago the last act was made, if it's a turn of the swell.
pub fn Diary.ticks_since_turn(self) -> Int? {
  last = try @script.last()
  if last.deed is :turn(_) { @end - last.ticks } else { none }
}

// ## Reading one that was kept

// There's none if the text isn't a diary that could have been made here.
pub fn Diary.read(text: Str) -> Diary? {
  diary = try json.try_decode<Diary>(text)
  if diary.is_sound() { diary } else { none }
}

// Every act belongs to a change, and each timeline that Take back can bring back is in order.
fn Diary.is_sound(self) -> Bool {
  if not are_in_order(@script, 0, @end) { return false }

  var script = copy @script
  for change in reverse @changes {
    if script[change.from.acts].ticks != change.from.ticks { return false }
    if not are_in_order(change.dropped, change.from.ticks, change.earlier_end) { return false }
    script.truncate(change.from.acts)
    script.extend(change.dropped)
  }

  script.is_empty()
}

fn are_in_order(acts: [Act], from: Size, to: Size) -> Bool {
  var ticks = from
  for act in acts {
    if act.ticks < ticks or not act.deed.is_possible() { return false }
    ticks = act.ticks
  }

  ticks <= to
}

fn Deed.is_possible(self) -> Bool {
  match self {
    :turn(bearing) => 0.0 <= bearing <= 360.0
    :headland(from, to) | :jetty(from, to) => is_in_reach(from) and is_in_reach(to)
    :river(line) => line.all(is_in_reach)
    :barge(point) => grid.contains(point)
  }
}

fn is_in_reach(point: Point) -> Bool { point.max_abs_component() < beyond_reach }

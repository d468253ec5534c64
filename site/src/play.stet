// The history that's on the page, and the passing of its time.
import widgets/toasts
import ./keeper
import ./rules/diary { Deed, Diary }
import ./rules/grid { Point }
import ./rules/history { History }
import ./rules/replay { survey_effort }
import ./rules/weather
import ./rules/world { BargeRefusal, RiverRefusal, most_rivers, ticks_per_season }

const ticks_per_second = 30.0

// The page opens on a spit that's already growing.
const head_start_seasons = 24

// A headland that was drawn in a pause is many acts in one tick. Its replay is spread over some
// frames.
const most_acts_per_frame = 4

// While time runs, the waves follow a drag only once in this many ticks, since a reload has to work
// them out again for each turn.
const ticks_per_turn = 12

pub table Speed | label: Str | factor: F64 {
  paused        | "Pause"    | 0.0
  normal        | "Play"     | 1.0
  fast          | "Fast"     | 5.0
}

var kept = keeper.kept_diary()

pub var speed = if @kept is none { Speed.normal } else { Speed.paused }

// This counts the times that the coast has been swapped for another, or for itself at another time,
// so that the page can tell when to draw it afresh.
pub var jumps = 0

pub var history = History(@kept else Diary(:bay))
var ticks_due = 0.0

pub live world = @history.world()

// The bearing that she has turned the swell to, until the waves follow. It's never left to begin a
// change by itself.
var turn_due: F64? = none
tested claim @turn_due is none or (@history.is_changing and @speed != :paused)

pub live aim = @turn_due else @world.swell

// Only a first visit's world has a head start, and it isn't drawn or kept until that's over.
pub live is_ready = @kept is not none or @jumps > 0 or @world.season() >= head_start_seasons

// This goes a season at a time. All at once, it would hold up the page's load on a busy machine.
task take_head_start {
  run while not @is_ready

  loop {
    await sleep(1ms)
    for _ in 0..ticks_per_season { @history.step() }
  }
}

// This goes a little at a time too, so that the page still responds.
task catch_up {
  run while @history.is_behind()

  loop {
    await sleep(1ms)
    @history.catch_up(survey_effort)
  }
}

pub fn set_speed(chosen: Speed) {
  follow_aim()
  @speed = chosen
  if chosen != :paused { keeper.keep_unless_anothers() }
}

// Returns the history that was on the page.
pub fn switch_to(take next: History) -> History {
  follow_aim()
  @jumps += 1
  earlier = replace(edit @history, next)
  keeper.keep_even_over_anothers()
  earlier
}

pub fn go_to(stop: Int) {
  follow_aim()
  @history.go_to(stop)
  (@speed, @jumps) = (:paused, @jumps + 1)
}

pub live has_changes = not @history.diary.changes.is_empty()

pub fn take_back() {
  @turn_due = none
  @history.take_back()
  (@speed, @jumps) = (:paused, @jumps + 1)
  keeper.keep_even_over_anothers()
}

pub fn set_comparing(is_on: Bool) { @history.set_comparing(is_on) }

// Whatever is done from now until the next call is one change.
pub fn begin_change() {
  follow_aim()
  @history.end_change()
}

pub fn turn_swell(degrees: F64) {
  bearing = degrees - (degrees / 360.0).floor() * 360.0
  if @speed != :paused and is_too_soon_to_turn() {
    @turn_due = bearing
  } else {
    @turn_due = none
    act(:turn(bearing))
  }
}

// A turn in the same tick as the last costs nothing, since it takes that one's place.
fn is_too_soon_to_turn() -> Bool {
  ticks = @history.diary.ticks_since_turn() else return false
  @history.is_changing and 0 < ticks < ticks_per_turn
}

// Has the waves follow her at once, as when she lets go.
pub fn follow_aim() {
  bearing = @turn_due.take() else return
  @history.act(:turn(bearing)) catch _ { panic("a turn is never refused") }
}

// Turns the swell so that it travels this way.
pub fn send_swell(heading: Point) { turn_swell((-heading.x).atan2(heading.y).to_degrees()) }

pub fn add_headland(from: Point, to: Point) { act(:headland(from, to)) }

pub fn add_jetty(from: Point, to: Point) { act(:jetty(from, to)) }

pub fn add_river(line: [Point]) { act(:river(line)) }

// A barge is a change of its own, even while another finger is turning the compass.
pub fn tip_bank(point: Point) {
  begin_change()
  act(:barge(point))
  begin_change()
}

// A coast that's only passing by, on the way to the chosen moment, can't be changed.
fn act(deed: Deed) {
  if not @history.is_at_goal() { return }

  is_in_past = @history.goal() != @history.diary.latest()
  is_first = not @history.is_changing
  @history.act(deed) catch refusal {
    toasts.show(match refusal {
      RiverRefusal(:all_at_sea) => "A river has to start on land."
      RiverRefusal(:too_many) => "This coast has room for only {most_rivers} rivers."
      BargeRefusal(:off_map) => "A barge can't tip its sand off the map."
      BargeRefusal(:on_land) => "A barge can't tip its sand on land."
      BargeRefusal(:too_deep) => "It's too deep for a bank beyond the shelf's edge."
      BargeRefusal(:in_lagoon) => "A barge can't get into water that's closed off from the sea."
    })

    return
  }

  if is_first { keeper.keep_even_over_anothers() }
  if is_in_past {
    date = weather.date(@world.season())
    toasts.show("Everything after this moment in the {date} is dropped. Take back restores it.")
  }
}

pub fn pass_time(seconds: F64) {
  if not @history.is_at_goal() { return }

  @ticks_due += seconds * ticks_per_second * @speed.factor
  var acts = 0
  while @ticks_due >= 1.0 {
    if @history.is_act_due() { acts += 1 } else { @ticks_due -= 1.0 }
    @history.step()
    if not is_too_soon_to_turn() { follow_aim() }
    if acts == most_acts_per_frame { @ticks_due %= 1.0 }
  }
}

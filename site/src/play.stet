// The history that's on the page, and the passing of its time. changes.stet makes her changes,
// steering.stet holds back turns of the swell, and keeper.stet keeps the history in the browser.
import ./keeper
import ./rules/diary { Deed, Diary }
import ./rules/history { History }
import ./rules/replay { survey_effort }
import ./rules/world { ticks_per_season }
import ./steering

const ticks_per_second = 30.0

// The page opens on a spit that's already growing.
const head_start_seasons = 24

// A headland that was drawn in a pause is many acts in one tick. Its replay is spread over some
// frames.
const most_acts_per_frame = 4

pub table Speed | label: Str | factor: F64 {
  paused        | "Pause"    | 0.0
  normal        | "Play"     | 1.0
  fast          | "Fast"     | 5.0
}

var kept = keeper.kept_diary()

pub var speed = if @kept is none { Speed.normal } else { Speed.paused }

// This counts the times that the coast has been swapped for another, or for itself at another time,
// so that the page can tell when to draw it afresh.
pub var jumps = 0

pub var history = History(@kept else Diary(:bay))
var ticks_due = 0.0

pub live world = @history.world()

pub live has_changes = not @history.diary.changes.is_empty()

// Only a first visit's world has a head start, and it isn't drawn or kept until that's over.
pub live is_ready = @kept is not none or @jumps > 0 or @world.season() >= head_start_seasons

// ## Passing time

// This goes a season at a time. All at once, it would hold up the page's load on a busy machine.
task take_head_start {
  run while not @is_ready

  loop {
    await sleep(1ms)
    for _ in 0..ticks_per_season { @history.step() }
  }
}

// This goes a little at a time too, so that the page still responds.
task catch_up {
  run while @history.is_behind()

  loop {
    await sleep(1ms)
    @history.catch_up(survey_effort)
  }
}

pub fn pass_time(seconds: F64) {
  if not @history.is_at_goal() { return }

  @ticks_due += seconds * ticks_per_second * @speed.factor
  var acts = 0
  while @ticks_due >= 1.0 {
    if @history.is_act_due() { acts += 1 } else { @ticks_due -= 1.0 }
    @history.step()
    steering.follow_aim_if_due()
    if acts == most_acts_per_frame { @ticks_due %= 1.0 }
  }
}

// ## Setting the speed, the moment or the history
//
// Only a var's own file can change it, so every action ends up in one of these. Before you add one,
// read at `steering.follow_aim` whether it has to call that first.

pub fn set_speed(chosen: Speed) {
  steering.follow_aim()
  @speed = chosen
  if chosen != :paused { keeper.keep_unless_anothers() }
}

pub fn go_to(stop: Int) {
  steering.follow_aim()
  @history.go_to(stop)
  (@speed, @jumps) = (:paused, @jumps + 1)
}

pub fn set_comparing(is_on: Bool) { @history.set_comparing(is_on) }

// This only adds the deed. A tool calls `changes.make`, which also keeps it and tells her of it.
pub fn record(deed: Deed) { @history.act(deed) }

// The next deed will begin a new change. A control calls this as it's pressed.
pub fn end_change() {
  steering.follow_aim()
  @history.end_change()
}

pub fn take_back() {
  steering.drop_aim()
  @history.take_back()
  (@speed, @jumps) = (:paused, @jumps + 1)
  keeper.keep_even_over_anothers()
}

// Returns the history that was on the page.
pub fn switch_to(take next: History) -> History {
  steering.follow_aim()
  @jumps += 1
  earlier = replace(edit @history, next)
  keeper.keep_even_over_anothers()
  earlier
}

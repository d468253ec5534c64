// The part of the map that's shown, and what the pointer and the keys do there.
import vectors { vec2 }
import extra/gestures
import widgets/shortcuts
import widgets/toasts
import ./changes
import ./play
import ./rules/coasts { Coast }
import ./rules/diary { Diary }
import ./rules/grid { Point }
import ./rules/history { History }
import ./steering
import ./viewport { Viewport }

// A drag shorter than this many cells has no clear direction.
const least_drag = 2.0

// With Shift, an arrow key goes this many times as far.
const long_step = 8.0

pub table Tool | label: Str | hint: Str {
  swell        | "Swell"    | "Drag across the sea, the way that the waves should run."
  headland     | "Headland" | "Draw a headland or an island, and see what grows in its lee."
  jetty        | "Jetty"    | "Drag out from a beach to catch the drifting sand."
  river        | "River"    | "Draw a river from the land to the sea, to bring more sand."
  barge        | "Barge"    | "Tap the sea to tip a bank of sand there."
  walk         | "Walk"     | "Point at a ridge, to see the coast that it once was."
}

pub var tool = Tool.swell

// After a reload, the coast may not be the one that a first visit has.
pub var shown = match play.history.diary.coast {
  :bay => Viewport()
  coast => Viewport.around(coast.first_ridges)
}

// The line that's being drawn, which is empty between drags.
pub var line: List<Point> = []

// The cross that the keys move, while they're in use.
pub var cursor: Point? = none

// Where the pointer or the cursor was last seen on the map.
var place: Point? = none

pub live walker = if @tool == :walk { @place } else { none }

// The season whose ridge the walker is standing on.
pub live season_underfoot = if @walker is some(point) { play.world.season_at(point) } else { none }

var pointers = gestures.Pointers()

pub fn choose(chosen: Tool) { (@tool, @line, @place) = (chosen, [], none) }

// How many new coasts she has chosen and not undone.
var new_coasts = 0

// A new coast has a view of its own, and Undo brings back the earlier coast and view together.
// That undoes every later new coast too, so their notices go.
pub action start_coast(coast: Coast) {
  overlap if running

  (earlier, earlier_view) = (play.switch_to(History(Diary(coast))), @shown)
  @shown.go_to(Viewport.around(coast.first_ridges))
  count_before = @new_coasts
  @new_coasts += 1
  await race(
    () => if await toasts.show_with_button("{coast.title} has replaced your coast.", "Undo") {
      _ = play.switch_to(earlier)
      @shown.go_to(earlier_view)
      @new_coasts = count_before
    },
    () => { await until @new_coasts <= count_before },
  )
}

// A line that's under way is given up, or its end would be a new change.
pub fn take_back() {
  @line = []
  play.take_back()
}

// A key that's held down takes back only one change, since there's no way to have it again.
pub fn press_shortcut(event: KeyEvent) {
  if shortcuts.keys_of(event) != "mod+z" or not play.has_changes { return }

  event.prevent_default()
  if not event.repeat { take_back() }
}

task fit_window {
  loop {
    (width, height) = Window.size()
    @shown.resize(width, height)
    await Window.wait_for(["resize"])
  }
}

pub fn turn_wheel(event: PointerEvent) {
  event.prevent_default()
  @shown.follow(gestures.wheel(event, always_zooms: true))
}

// A second finger or another button draws nothing, and moves the map.
pub fn press(event: PointerEvent) {
  @place = @shown.point_under(event.x, event.y)
  @pointers.press(event)
  (@line, @cursor) = ([], none)
  if @pointers.count() == 1 and event.button == 0 {
    start_line(@shown.point_under(event.x, event.y))
  }
}

pub fn move(event: PointerEvent) {
  point = @shown.point_under(event.x, event.y)
  @place = point
  motion = @pointers.move(event) else return
  match @line.last() {
    none => @shown.follow(motion)
    some(last) => if (point - last).length() >= 1.0 { extend_line(last, point) }
  }
}

pub fn lift(event: PointerEvent) {
  @pointers.lift(event)
  finish_line(@shown.point_under(event.x, event.y))
}

pub fn cancel(event: PointerEvent) {
  @pointers.cancel(event)
  @line = []
}

// The cursor stands in for a pointer, and Enter for its button.
pub fn press_key(event: KeyEvent) {
  if event.ctrl or event.alt or event.meta or @pointers.count() > 0 { return }

  point = @cursor else @shown.middle()
  (width, height) = Window.size()
  if heading_of(event.key) is some(heading) {
    next = @shown.step_from(point, heading * (if event.shift { long_step } else { 1.0 }))
    if @line.last() is some(last) { extend_line(last, next) }
    put_cursor(next)
  } else if event.key is "Enter" | " " {
    if not event.repeat { start_or_finish_line(point) }
    put_cursor(point)
  } else if event.key == "Escape" {
    @line = []
  } else {
    @shown.follow(gestures.key(event, F64(width), F64(height)) else return)
    put_cursor(point)
  }

  event.prevent_default()
}

// A Tab that's let go on the map has just brought the focus there.
pub fn lift_key(event: KeyEvent) {
  if event.key == "Tab" and @cursor is none { put_cursor(@shown.middle()) }
}

pub fn lose_focus() {
  if @cursor is not none { (@line, @cursor) = ([], none) }
}

table heading_of(key: Str) -> Point? {
  "ArrowLeft"  => vec2(-1.0, 0.0)
  "ArrowRight" => vec2(1.0, 0.0)
  "ArrowUp"    => vec2(0.0, -1.0)
  "ArrowDown"  => vec2(0.0, 1.0)
  else         => none
}

fn put_cursor(point: Point) {
  (@cursor, @place) = (point, point)
  @shown.center_on(point)
}

fn start_or_finish_line(point: Point) {
  if @line.is_empty() { start_line(point) } else { finish_line(point) }
}

fn start_line(point: Point) {
  play.end_change()
  @line = [point]
}

fn extend_line(last: Point, point: Point) {
  first = @line[0]
  if @tool is :swell | :jetty | :barge { @line = [first, point] } else { @line.push(point) }
  match @tool {
    :swell => if (point - first).length() >= least_drag { steering.send_swell(point - first) }
    :headland => changes.make(:headland(last, point))
    else => {}
  }
}

// A pointer's line may stop up to a cell short of its `end`.
fn finish_line(end: Point) {
  last = @line.last() else return
  first = @line[0]
  match @tool {
    :swell => steering.follow_aim()
    :headland => changes.make(:headland(last, last))  // So a tap makes an island.
    :jetty => if (last - first).length() >= least_drag { changes.make(:jetty(first, last)) }
    :river => changes.make(:river(@line))
    :barge => changes.tip_bank(end)
    else => {}
  }

  @line = []
}

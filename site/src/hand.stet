// What the pointer does on the map.
import extra/gestures
import ./play
import ./rules/grid { Point }
import ./viewport { Viewport }

// A drag shorter than this many cells has no clear direction.
const least_drag = 2.0

pub var shown = Viewport()

// The line that's being drawn, which is empty between drags.
pub var line: List<Point> = []

var pointers = gestures.Pointers()

pub fn fit_window() {
  (width, height) = Window.size()
  @shown.resize(width, height)
}

pub fn turn_wheel(event: PointerEvent) {
  event.prevent_default()
  @shown.follow(gestures.wheel(event, always_zooms: true))
}

// A second finger or another button draws nothing, and moves the map.
pub fn press(event: PointerEvent) {
  @pointers.press(event)
  @line = []
  if @pointers.count() == 1 and event.button == 0 { draw_to(@shown.point_under(event.x, event.y)) }
}

pub fn move(event: PointerEvent) {
  motion = @pointers.move(event) else return
  point = @shown.point_under(event.x, event.y)
  match @line.last() {
    none => @shown.follow(motion)
    some(last) => if (point - last).length() >= 1.0 { draw_to(point) }
  }
}

pub fn lift(event: PointerEvent) {
  @pointers.lift(event)
  @line = []
}

pub fn cancel(event: PointerEvent) {
  @pointers.cancel(event)
  @line = []
}

fn draw_to(point: Point) {
  @line.push(point)
  drag = point - @line[0]
  if drag.length() >= least_drag { play.send_swell(drag) }
}

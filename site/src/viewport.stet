// The part of the map that the window shows. The map always fills the window.
import shading { Camera2d }
import vectors { vec2 }
import extra/gestures { Motion }
import ./rules/grid { Point }

const map_size = vec2(F64(grid.width), F64(grid.height))
const most_zoom = 4.0

// `window` is in pixels. A narrow window starts on the spit.
pub type Viewport { window: Point = map_size, focus: Point = vec2(66.0, 60.0), zoom: F64 = 1.0 }

pub fn Viewport.new() -> Viewport { Viewport {} }

// Fully zoomed out, and as near to centered on the point as the map allows.
pub fn Viewport.around(point: Point) -> Viewport { Viewport { focus: point } }

// Shows the same place as `other`, at the same zoom, in this window.
pub fn Viewport.go_to(edit self, other: Viewport) { (@focus, @zoom) = (other.focus, other.zoom) }

pub fn Viewport.resize(edit self, width: Int, height: Int) {
  @window = vec2(F64(max(width, 1)), F64(max(height, 1)))
}

fn Viewport.pixels_per_cell(self) -> F64 { (@window / map_size).max_abs_component() * @zoom }

pub fn Viewport.size(self) -> Point { @window / @pixels_per_cell() }

pub fn Viewport.top_left(self) -> Point {
  (@focus - @size() / 2.0).min(map_size - @size()).max(Point.zero())
}

pub fn Viewport.camera(self) -> Camera2d {
  Camera2d { top_left: @top_left().to_f32(), size: @size().to_f32() }
}

pub fn Viewport.point_under(self, x: F64, y: F64) -> Point {
  @top_left() + vec2(x, y) / @pixels_per_cell()
}

pub fn Viewport.middle(self) -> Point { @top_left() + @size() / 2.0 }

pub fn Viewport.center_on(edit self, point: Point) { @focus = point }

// A step is a cell, or less as the map is zoomed. It stops at the map's edge.
pub fn Viewport.step_from(self, point: Point, steps: Point) -> Point {
  (point + steps / @zoom).min(map_size - 0.5).max(vec2(0.5, 0.5))
}

// Pans and zooms, so that what was under the gesture stays under it.
pub fn Viewport.follow(edit self, motion: Motion) {
  held = @point_under(motion.x - motion.dx, motion.y - motion.dy)
  @zoom = (@zoom * motion.scale).clamp(1.0, most_zoom)
  @focus = held + (@window / 2.0 - vec2(motion.x, motion.y)) / @pixels_per_cell()
}

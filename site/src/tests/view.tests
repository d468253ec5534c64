// Which part of the map the window shows.
import test_tabs { css }
import ./helpers/opening { open_page }
import ./helpers/pixels { Color, colors, wait_for_frame }
import ./helpers/readings { changes, view_box, walker_stands_at }
import ./helpers/steps { point_at }

with test_tabs

test "the pointer finds its place on the map before the first picture" {
  set_time_limit(8m)
  tab = open_page(:loading, :time_stands_still)
  tab.click("Walk")
  point_at(tab, 20.0, 30.0)
  expect walker_stands_at(tab, 20, 30)
}

test "the map fills the window whenever that's resized, even if nothing is being drawn" {
  set_time_limit(8m)
  tab = open_page(:loading, :time_stands_still)
  tab.click("Walk")
  for pixels_per_cell in [8, 4, 6] {
    tab.resize(192 * pixels_per_cell, 120 * pixels_per_cell)
    tab.point_at(css("canvas"), 96.0 * F64(pixels_per_cell), 40.0 * F64(pixels_per_cell))
    expect walker_stands_at(tab, 96, 40)
  }
}

test "two fingers zoom in on the spit, and leave the swell alone" {
  set_time_limit(32m)
  tab = open_page(:first_visit, :time_passes_drawn)
  expect not colors(tab, 22, 43, 18.0).any(Color.is_pine)

  // This makes everything three times as large, around (58, 60).
  tab.finger_down(css("canvas"), 290.0, 300.0)
  tab.finger_down(css("canvas"), 290.0, 340.0, finger: 2)
  tab.finger_move(css("canvas"), 290.0, 420.0, finger: 2)
  wait_for_frame()
  expect colors(tab, 22, 43, 18.0).any(Color.is_pine) and tab.is_visible("Swell from W")
}

test "the wheel zooms in to four times the size and out to the whole map, and neither is a change" {
  set_time_limit(8m)
  tab = open_page(:kept_bay(0), :time_stands_still)
  for _ in 0..20 { tab.scroll_by(css("canvas"), 0.0, -100.0) }
  expect view_box(tab) == [72.0, 45.0, 48.0, 30.0] and changes(tab) == 0
  for _ in 0..20 { tab.scroll_by(css("canvas"), 0.0, 100.0) }
  expect view_box(tab) == [0.0, 0.0, 192.0, 120.0] and changes(tab) == 0
}

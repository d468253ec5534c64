// Headland, Jetty, River and Walk, by pointer.
import test_tabs { css }
import ./helpers/opening { open_page }
import ./helpers/pixels { Color, color, colors, wait_for_frame }
import ./helpers/readings { areas, changes, compass, figures, sketched_lines, walker_stands_at }
import ./helpers/steps { catch_up, choose_stop, drag, hurry_to, point_at, scale, spring }

with test_tabs

test "a headland, a jetty and a river each appear where they're drawn" {
  set_time_limit(32m)
  tab = open_page(:first_visit, :time_passes_drawn)
  tab.click("Headland")
  drag(tab, [(110.0, 40.0), (120.0, 40.0), (120.0, 55.0)])
  wait_for_frame()
  expect color(tab, 120.0, 50.0).is_land() and color(tab, 112.0, 40.0).is_land()
  expect not color(tab, 108.0, 55.0).is_land()

  tab.click("Jetty")
  expect tab.is_visible("Drag out from a beach to catch the drifting sand.")
  drag(tab, [(30.0, 85.0), (45.0, 70.0), (30.0, 70.0)])
  wait_for_frame()
  expect color(tab, 30.0, 80.5).is_gray() and color(tab, 31.0, 75.0).is_gray()
  expect color(tab, 40.0, 70.0).is_still_water()

  tab.click("River")
  expect color(tab, 183.0, 95.0).is_land()
  drag(tab, [(190.0, 95.0), (165.0, 95.0)])
  wait_for_frame()
  expect color(tab, 183.0, 95.0).is_sea()
  drag(tab, [(140.0, 60.0), (150.0, 60.0)])
  wait_for_frame()
  expect tab.is_visible("A river has to start on land.")
}

test "three more rivers each bring sand, and then the coast has no room for another" {
  set_time_limit(32m)
  tab = open_page(:new_coast("Long Strand"), :time_passes_undrawn)
  choose_stop(tab, 0)
  for x in [60.0, 100.0, 140.0, 160.0] {
    drag(tab, [(x, 118.0), (x, 70.0)], tool: "River")
    expect tab.is_visible("This coast has room for only 4 rivers.") == (x == 160.0)
  }

  expect changes(tab) == 3
  hurry_to(tab, spring(2))
  choose_stop(tab, spring(2))
  expect figures(tab) == [665_100, 316_642, 332_802, 15_656]

  tab.click("Compare")
  catch_up(tab)
  expect tab.is_visible("Your river, spring of year 1")
  expect areas(tab) == ["Gained 4.6 ha", "Forgone 0.0 ha"]
}

test "a jetty takes a drag of two cells, and one that's shorter or interrupted is no change" {
  set_time_limit(8m)
  tab = open_page(:kept_bay(0), :time_stands_still)
  drag(tab, [(130.0, 40.0), (131.5, 40.0)], tool: "Jetty")
  expect changes(tab) == 0

  tab.finger_down(css("canvas"), 130.0 * scale, 40.0 * scale)
  tab.finger_move(css("canvas"), 150.0 * scale, 40.0 * scale)
  expect sketched_lines(tab) == 1
  tab.cancel_touch()
  expect changes(tab) == 0 and sketched_lines(tab) == 0

  drag(tab, [(130.0, 40.0), (132.0, 40.0)])
  expect changes(tab) == 1
}

test "only the main button changes the world, on the map or on the dial" {
  set_time_limit(8m)
  tab = open_page(:loading, :time_stands_still)
  tab.click("River")
  for (target, x, y) in [(css("canvas"), 600.0, 100.0), (compass, 100.0, 100.0)] {
    before = tab.screen()
    tab.point_at(target, x, y)
    tab.right_click(target)
    expect tab.screen() == before
    tab.pointer_down()
    tab.pointer_up()
    expect tab.screen() != before
  }
}

test "the walker sees the coast as it was when her ridge was the beach" {
  set_time_limit(32m)
  tab = open_page(:first_visit, :time_passes_drawn)
  tab.click("Walk")
  point_at(tab, 56.0, 56.0)
  wait_for_frame()
  expect tab.is_visible("This ridge was the beach in the spring of year 2.")
  expect walker_stands_at(tab, 56, 56)
  expect color(tab, 72.0, 62.0).is_sea() and color(tab, 55.5, 55.5).is_sand()
  expect not colors(tab, 46, 53, 46.0).any(Color.is_pine)

  point_at(tab, 130.0, 50.0)
  wait_for_frame()
  expect tab.is_visible("Point at a ridge, to see the coast that it once was.")
  expect color(tab, 72.0, 62.0).is_land()
}

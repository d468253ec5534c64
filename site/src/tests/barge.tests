// The Barge tool.
import test_tabs { BrowserTab, becomes_true, css }
import ./helpers/opening { open_page, reload }
import ./helpers/pixels { Color, color, colors, repaint, skip, wait_for_frame }
import ./helpers/readings { areas, changes, compass, figures, is_paused, kept_diary, shows_date }
import ./helpers/steps {
  catch_up, choose_stop, drag, hurry_to, point_at, spring, start_coast, tap_barge, use_keys,
  wall_off_bay,
}

with test_tabs

// Hook Bay at the first instant of year 7, with nothing more drawn.
fn open_paused_in_year_seven() -> BrowserTab {
  tab = open_page(:first_visit, :time_passes_drawn)
  tab.set_gpu_drawing(false)
  choose_stop(tab, spring(7))
  expect figures(tab) == [1_011_600, 909_032, 76_922, 25_646]
  tab
}

test "a barge tips an island at once, with surf on it, and in time it has pines" {
  set_time_limit(32m)
  tab = open_paused_in_year_seven()
  expect tab.texts(css(".tools button")) == ["Swell", "Headland", "Jetty", "River", "Barge", "Walk"]
  tap_barge(tab, 130.0, 40.0)
  skip(tab, 1s)
  expect is_paused(tab) and figures(tab) == [1_066_088, 963_520, 76_922, 25_646]
  for (x, y) in [(1.0, 0.0), (0.0, 1.0), (-1.0, 0.0), (0.0, -1.0), (0.7, 0.7), (-0.7, -0.7)] {
    expect color(tab, 130.0 + x * 3.4, 40.0 + y * 3.4).is_land()
    expect not color(tab, 130.0 + x * 4.6, 40.0 + y * 4.6).is_land()
  }

  expect colors(tab, 120, 126, 40.0).any(Color.is_white)
  expect colors(tab, 128, 132, 40.0).all(Color.is_sand)

  tab.set_gpu_drawing(false)
  drag(tab, [(140.0, 60.0), (136.0, 40.0)], tool: "Barge")
  hurry_to(tab, spring(12))
  latest = figures(tab)
  tab.click("Walk")
  point_at(tab, 130.0, 40.0)
  expect tab.is_visible("This ridge was the beach in the spring of year 7.")
  tab.click("Barge")
  tab.set_gpu_drawing(true)
  repaint(tab)
  expect [39.0, 40.0, 41.0].any(y => colors(tab, 128, 132, y).any(Color.is_pine))

  for (stop, is_there) in [(spring(7), false), (spring(7) + 1, true)] {
    choose_stop(tab, stop)
    wait_for_frame()
    expect [130.0, 136.0].all(x => color(tab, x, 40.0).is_land() == is_there)
  }

  tab.set_gpu_drawing(false)
  reload(tab, :time_passes_undrawn)
  tab.press_in("Timeline", "end")
  expect figures(tab) == latest
  for _ in 0..2 { tab.click("Take back") }
  catch_up(tab)
  expect shows_date(tab, "spring of year 7") and figures(tab)[0] == 1_011_600
}

test "a barge tips a whole bank in calm water, and less off a beach" {
  set_time_limit(32m)
  tab = open_paused_in_year_seven()
  for (x, y, supplied) in [(30.0, 70.0, 1_066_088), (72.0, 56.0, 1_040_950)] {
    tap_barge(tab, x, y)
    expect figures(tab)[0] == supplied and figures(tab)[2..] == [76_922, 25_646]
    tab.click("Take back")
    catch_up(tab)
  }
}

test "a barge is one change, and one that's refused is none, and the page says why" {
  set_time_limit(32m)
  tab = open_paused_in_year_seven()
  tap_barge(tab, 130.0, 40.0)
  tab.click("Compare")
  expect tab.is_visible("Your barge, spring of year 7")
  expect areas(tab) == ["Gained 2.1 ha", "Forgone 0.0 ha"]

  with_island = figures(tab)
  for (x, y, reason) in [
    (130.0, 40.0, "A barge can't tip its sand on land."),
    (28.0, 47.0, "A barge can't tip its sand on land."),
    (110.0, 5.0, "It's too deep for a bank beyond the shelf's edge."),
  ] {
    tap_barge(tab, x, y)
    expect tab.is_visible(reason) and figures(tab) == with_island and changes(tab) == 1
    expect becomes_true(20s, () => not tab.is_visible(reason))
  }

  // The drag's last move is less than a cell, and still counts.
  drag(tab, [(140.0, 60.0), (136.8, 40.0), (136.0, 40.0)], tool: "Barge")
  expect figures(tab)[0] - with_island[0] == 42_126 and changes(tab) == 2
  expect figures(tab)[2..] == with_island[2..]
}

test "a barge is refused in a lagoon, and at the end of a drag that leaves the map" {
  set_time_limit(8m)
  tab = open_page(:loading, :time_stands_still)
  wall_off_bay(tab)
  tap_barge(tab, 60.0, 85.0)
  expect tab.is_visible("A barge can't get into water that's closed off from the sea.")

  // A test's pointer can't leave the window, so the window shrinks away from it.
  point_at(tab, 180.0, 40.0)
  tab.pointer_down()
  tab.resize(880, 550)
  tab.pointer_up()
  expect tab.is_visible("A barge can't tip its sand off the map.")
  expect changes(tab) == 1 and figures(tab) == [0, 0, 0, 0]
}

test "by keyboard, Enter twice tips one bank, and Enter and then Escape tips none" {
  set_time_limit(8m)
  tab = open_page(:loading, :time_stands_still)
  use_keys(tab, "Barge", "shift+up*2 enter escape")
  expect changes(tab) == 0 and figures(tab) == [0, 0, 0, 0]
  tab.press("enter")
  expect changes(tab) == 0
  tab.press("enter")
  expect changes(tab) == 1 and figures(tab) == [54_488, 54_488, 0, 0]
}

test "a barge is a change of its own, even while another finger turns the compass" {
  set_time_limit(8m)
  tab = open_page(:loading, :time_stands_still)
  start_coast(tab, "Hook Bay")
  tab.click("Barge")
  tab.finger_down(css("canvas"), 650.0, 200.0)
  tab.finger_down(compass, 90.0, 90.0, finger: 2)
  tab.finger_up()
  tab.finger_move(compass, 56.0, 100.0, finger: 2)
  tab.finger_up(finger: 2)
  expect kept_diary(tab).first_acts().map(act => act.deed) is [:turn(_), :barge(_), :turn(_)]
}

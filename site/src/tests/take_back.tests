// What makes up one change, what a change in the past drops, and Take back.
import test_tabs
import ./helpers/opening { open_page }
import ./helpers/readings {
  changes, compass, ends_in, figures, is_paused, notices, shows_date, sketched_lines, swell_bearing,
}
import ./helpers/steps { catch_up, choose_stop, drag, nudge_swell, spring, use_keys, wall_off_bay }

with test_tabs

test "each use of a tool or the compass is one change to take back" {
  set_time_limit(8m)
  tab = open_page(:loading, :time_stands_still)
  drag(tab, [(130.0, 40.0)], tool: "Headland")
  drag(tab, [(140.0, 40.0), (140.0, 50.0), (150.0, 30.0), (110.0, 40.0)], tool: "Swell")
  for _ in 0..2 { nudge_swell(tab) }
  tab.point_at(compass, 90.0, 90.0)
  tab.pointer_down()
  tab.point_at(compass, 56.0, 100.0)
  tab.pointer_up()
  use_keys(tab, "Swell", "enter shift+up shift+right enter")
  expect changes(tab) == 6 and notices(tab) == []

  for (key, bearing) in [("ctrl+z", "0"), ("meta+z", "100"), ("ctrl+z", "95"), ("ctrl+z", "90")] {
    tab.press(key)
    catch_up(tab)
    expect swell_bearing(tab) == bearing
  }

  tab.click("Take back")
  catch_up(tab)
  expect swell_bearing(tab) == "281" and changes(tab) == 1
  tab.click("Take back")
  expect tab.is_disabled("Take back") and changes(tab) == 0
}

test "Ctrl+Z that's held down takes back only one change" {
  set_time_limit(8m)
  tab = open_page(:kept_bay(0), :time_stands_still)
  for _ in 0..3 { nudge_swell(tab) }
  expect swell_bearing(tab) == "296"

  for key in ["ctrl", "z"] { tab.key_down(key) }
  for _ in 0..4 { tab.key_repeat("z") }
  for key in ["z", "ctrl"] { tab.key_up(key) }
  catch_up(tab)
  expect swell_bearing(tab) == "291" and changes(tab) == 2
}

test "a drag that's taken back partway leaves nothing behind" {
  set_time_limit(8m)
  tab = open_page(:loading, :time_stands_still)
  use_keys(tab, "Headland", "enter shift+up")
  expect tab.is_enabled("Take back")
  tab.press("ctrl+z")
  expect sketched_lines(tab) == 0
  tab.press("shift+up")
  expect tab.is_disabled("Take back")
}

test "a change in the past drops the later years and says so, and Take back restores them" {
  set_time_limit(8m)
  tab = open_page(:first_visit, :time_stands_still)
  as_left = figures(tab)
  choose_stop(tab, spring(3))
  then = figures(tab)
  drag(tab, [(120.0, 40.0), (130.0, 40.0)], tool: "River")
  use_keys(tab, "Jetty", "enter shift+up escape")
  expect ends_in(tab, spring(7)) and tab.is_disabled("Take back")
  expect notices(tab).size == 1

  wall_off_bay(tab)
  expect ends_in(tab, spring(3)) and tab.is_visible("1 lagoon")
  expect tab.is_visible(
    "Everything after this moment in the spring of year 3 is dropped. Take back restores it."
  )
  choose_stop(tab, spring(3))
  expect not tab.is_visible("1 lagoon")
  tab.press_in("Timeline", "end")
  expect tab.is_visible("1 lagoon")

  tab.click("Play")
  tab.click("Take back")
  expect is_paused(tab) and figures(tab) == then and not tab.is_visible("1 lagoon")
  expect ends_in(tab, spring(7)) and tab.value("Timeline") == "{spring(3)}"
  expect tab.is_disabled("Take back")
  tab.press_in("Timeline", "end")
  expect figures(tab) == as_left
}

test "years that were dropped long ago grow again, and the page says so meanwhile" {
  set_time_limit(8m)
  tab = open_page(:first_visit, :time_stands_still)
  as_left = figures(tab)
  choose_stop(tab, spring(5))
  for _ in 0..2 { nudge_swell(tab) }
  for _ in 0..2 { tab.click("Take back") }
  expect shows_date(tab, "spring of year 5") and tab.is_visible("Catching up…")

  tab.press_in("Timeline", "end")
  expect tab.is_visible("Catching up to the spring of year 7. You can draw again then.")
  nudge_swell(tab)
  expect tab.is_disabled("Take back")
  catch_up(tab)
  expect figures(tab) == as_left
}
